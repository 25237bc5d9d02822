# Shaking the China Pig

A wagering game for three to six players, served over TCP to any line-by-line client. Everyone
stuffs a piggy bank in secret, and then takes turns shaking out coins to pay a toy's exact price.

    stet build
    tmp/main --listen 127.0.0.1:9000

Each player connects, as with `nc 127.0.0.1 9000`, and types `join ann`, with their own name.
When three or more are seated, anyone types `start`.

## The game
You start with 50 marbles, and a purse of three coins each of 1, 3, 5, 7 and 9. In each of three
rounds, everyone slips four coins into the pig, and then each player has a turn:

1. **Name a toy.** Each can be bought once a round. The harder its price, the bigger its prize.
2. **The others wager** on whether you'll pay, with up to three slips. A right slip pays 10 marbles.
   If the shopkeeper guesses 30%, a yes slip costs 3 and a no slip costs 7. But the shopkeeper
   doesn't know what you all put in. Wagers are sealed until the last one is made.
3. **Shake,** one coin at a time. As soon as some of the fallen coins make the price, they go to the
   shop, the spare ones go back in the pig, and you win the toy and its prize in marbles. If four
   coins fall and none do, the pig cracks, and is glued with all its coins back inside.
4. **Everyone sees the true odds,** which are a clue for the next turn.

After each round, the shop keeps what's left in the pig, and everyone learns who put in what. The
most marbles at the end wins.

    Clink! Out falls a 1. On the table: 9 1.
      The crack spreads. A 9 would do it.
    Clink! Out falls a 9. On the table: 9 1 9.
    SOLD! bo pays 9 + 9 for the robot, and wins 40 marbles. Back in the pig: 1.
    The true odds were 35%, or 58 in 165. The shopkeeper guessed 30%.
      ann loses 14.

| Type | To |
|-|-|
| `join ann`, `join ann attic` | take a seat, in the room `parlor` or in one that you name |
| `start` | begin a game |
| `stuff 1 3 3 9` | put those coins in the pig |
| `buy kite` | name your toy |
| `bet yes 2`, `bet no 1`, `pass` | wager, or not |
| `shake` | shake out one coin |
| `look`, `help`, `quit` | see how things stand, read the rules, or leave |
| `back ROOM KEY` | return after being cut off, with the line that you got at the start |

A line from the server that starts with `>` asks you for something, and one with `!` is a refusal
or says why you're being disconnected. Each move has a time limit. If you miss it or leave, the
shopkeeper moves for you. Games live in memory and end with the server, and connections aren't
encrypted.

## What's proved and what's tested
Proved, of the game's rules:
- A shake wins the toy exactly when some selection of the fallen coins equals its price.
- A payment takes only fallen coins, adds up to the price, and returns the rest to the pig.
- Coins are never created or lost: the purses, the pig, the table and the shop's till always hold
  as many of each kind as were dealt.
- A shake draws one random position from the whole pig, and that coin falls. That each position is
  equally likely is the system generator's promise, and is only tested.
- No wager is accepted once a coin has fallen, and the wagers don't change until the attempt ends.
  A refused move changes nothing.
- A right wager is worth a gain, and a wrong one the loss of just what it cost. Crediting that to
  the player is only tested.

Only tested:
- The true odds, against a model that shakes out every order of coins.
- That nobody is told another's coins or sealed wager early.
- Whose turn it is, when the pig cracks, the prizes, time limits, leaving and coming back.
- Reading commands, and all that's printed. In test/play.py, bots play 40 games at once on the built
  server, and each sale and each statement of the odds is checked against the coins revealed later.

## The code
In src/, `payment`, `money`, `odds`, `shop` and `game` are the rules. `command` reads what players
type, and `words` writes what they're told. A `room` runs one game for its seats, the `hall` holds
all the rooms and outboxes, and `talk` serves one connection.
