# Notes

## Open questions
- **What is wagered?** SPEC.md doesn't say. Coins can't be split to pay odds, so wagers and scores
  are in marbles, against the shopkeeper. Coins only buy toys.
- **Where do the spare coins return to?** To the pig, since their owners are a secret.
- **When does the pig crack?** Just after the fourth coin, which still counts. The shaker can't stop
  early, so nobody can throw an attempt, and the true odds depend on the pig and the price alone.

## What must always hold
1. I get my toy exactly when some selection of the coins I shook out equals its price.
2. Every coin in the pig has the same chance of falling next.
3. Coins are never created or lost.
4. Nobody can place or change a wager once a coin has fallen.
5. Nobody is told what I put in the pig until the round is over.
6. The odds shown after an attempt are the true ones.
7. A player who stalls or leaves can't hold up my game.
