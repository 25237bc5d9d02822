# Shaking the China Pig

A wagering game for three to six players, served over TCP to any line-by-line client. Everyone
stuffs a piggy bank in secret, and then takes turns shaking out coins to pay a toy's exact price.

    stet build
    tmp/main --listen 127.0.0.1:9000

Each player connects, as with `nc 127.0.0.1 9000`, and types `join ann`, with their own name.
When three or more are seated, anyone types `start`. To make up the number, `invite rex` seats a
computer player.

The server is for friends on a trusted network. It has no passwords, encryption or saving, so anyone
who can reach it can take a free seat, and a restart ends every game.

## The game
You start with 50 marbles, and a purse of three coins each of 1, 3, 5, 7 and 9. In each of three
rounds, everyone slips four coins into the pig, and then each player has a turn:

1. **Name a toy.** Each can be bought once a round. The harder its price, the bigger its prize.
2. **The others wager** on whether you'll pay, with up to three slips. A right slip pays 10 marbles.
   If the shopkeeper guesses 30%, a yes slip costs 3 and a no slip costs 7. But the shopkeeper
   doesn't know what you all put in. Wagers are sealed until the last one is made.
3. **Shake,** one coin at a time. As soon as some of the fallen coins make the price, they go to the
   shop, the spare ones go back in the pig, and you win the toy and its prize in marbles. If four
   coins fall and none do, the pig cracks, and is glued with all its coins back inside.
4. **Everyone sees the true odds,** as an exact fraction. They're a clue for the next turn, and
   working out the pig from them is fair play.

After each round, the shop keeps what's left in the pig, and everyone learns who put in what. The
most marbles at the end wins.

    Clink! Out falls a 1. On the table: 9 1.
      The crack spreads. A 9 would do it.
    Clink! Out falls a 9. On the table: 9 1 9.
    SOLD! bo pays 9 + 9 for the robot, and wins 40 marbles. Back in the pig: 1.
    The true odds were 35%, or 58 in 165. The shopkeeper guessed 30%.
      ann loses 14.

| Type | To |
|-|-|
| `join ann`, `join ann attic` | take a seat, in the room `parlor` or in one that you name |
| `invite rex`, `dismiss rex` | seat a computer player or remove one, between games |
| `start` | begin a game |
| `stuff 1 3 3 9` | put those coins in the pig |
| `buy kite` | name your toy |
| `bet yes 2`, `bet no 1`, `pass` | wager, or not |
| `shake` | shake out one coin |
| `look`, `help`, `quit` | see how things stand, read the rules, or leave |
| `back ROOM KEY` | return after being cut off, with the line that you got at the start |

During a game, `look` counts the other players' coins for you, and so does `back`. After the round
and the marbles comes a line for each of them, in seat order:

    Round 2 of 3. Marbles: ann 50, bo 74, cy 50.
    ann's purse: 3 3 5 5 5 7 7 7 9 9 9
    cy's purse: 1 1 1 3 3 5 5 7 7 9 9

These are their purses as the round began. The coins that they've put in since are secret, so they
stay listed until the round is over. "Your purse" always has just what you have left.

A bet goes to whichever attempt is open when it arrives, and is refused if none is. So that a late
one doesn't land on the next toy, the shopkeeper never names a toy in a turn's first 5 seconds.

A line from the server that starts with `>` asks you for something, and one with `!` is a refusal
or says why you're being disconnected. Each move has a time limit. If you miss it or leave, the
shopkeeper moves for you. If you're cut off, your seat is held for 90 seconds, and the time for your
move runs on.

## Computer players
A computer has the same purse, marbles and rules as anyone, knows only what a person in its seat
would, and can win. It plays by this rule:

- **It stuffs** random coins, drawn as the shopkeeper draws them.
- **It pictures the pig** as its own four coins of this round, plus a 1, 3, 5, 7 and 9 for each other
  player. For each coin paid for a toy this round, it takes one such coin out of the picture, if one
  is left there. Its chance for a toy is the exact odds of paying from the pictured pig.
- **It names** the toy on the shelf with the greatest chance times prize. A tie goes to the lower
  price.
- **It bets** yes if its chance is above the shopkeeper's guess, and no if below. It takes one slip
  for each whole 5 percentage points between the two, unrounded, up to three, or as many of those as
  it can afford. If that's none, it passes.

It stuffs and wagers at once, names its toy after 5 seconds, and shakes every 2. People come first:
a computer gives up its seat when a person joins a full room, and a room ends when its people have
all left.

## What's proved and what's tested
The proofs are about a game's moves and the events that they cause, in every round and for any
number of players. They cover calls that return, and don't rule out a panic.

Proved:
- **Moves.** A move is accepted exactly when the rules allow it, and a refused one changes nothing.
- **Buying.** A shake wins the toy exactly when some selection of the fallen coins equals its price.
  The pig cracks exactly when a fourth coin falls and none does.
- **Coins** are never created or lost, and each goes to the right place. A stuffing comes out of
  that player's own purse. A payment takes only fallen coins, adds up to the price, and returns the
  rest to the pig. A cracked pig gets all its coins back, and the shop empties it only after a
  round.
- **Nothing runs out.** There's always a coin in the pig for a player who has to shake, and four in
  the purse of one who has to stuff. No wager can lose more marbles than its player has.
- **Chance.** A shake draws one random position from the whole pig, and that coin falls. When the
  shopkeeper stuffs for a player, each coin is drawn in that way from what's left in their purse.
  That each position is equally likely is the system generator's promise, and is only tested.
- **Wagers** close when everyone but the shaker has made one, and no coin falls before that. None is
  accepted or changed afterward, and the event that closes them lists the ones that were made.
- **The true odds** after an attempt are exactly the share of all orders of shakes that would have
  paid, from the pig as it was before the first shake. Printing and rounding them is only tested.
- **Marbles** change only when an attempt ends, by just the shaker's prize and what each wager won
  or lost. The winners are those with the most. Printing these amounts and names is only tested.
- **Turns** go round the table once in each of three rounds, and each round starts one seat on.
- **Secrets.** No event tells who put in which coins before the round is over, or what was wagered
  before the wagers close. The words for an event, a prompt, `look` and a refused move don't depend
  on which coins anyone else has put in this round, or on their sealed wager, and nor does whether a
  move is refused, or why. The coins revealed after a round are the ones that each player put in.
  The coins that fall and the true odds are clues, as they're meant to be. The proof stops before
  the room, which sends those words to each player and adds its own lines about time-outs, leaving
  and keys.
- **Looking** changes nothing in the room or its game, and the room answers only the player who
  asked. The purses that the game keeps for others to see start full, lose just the coins that are
  revealed after each round, and never leave out a coin that their player still has. Printing them,
  under the right names and in order, is only tested.
- **Keys.** A person's key is made from 16 random bytes when they sit down. A room lets a
  player back exactly when they give the whole key of a seat, and no other seat changes hands. That
  a key is told only to its owner, and stops working with its seat, is only tested.
- **Time.** Being cut off or coming back changes neither the game nor its deadline. The shopkeeper
  moves for a player who is connected, or whose seat is held, only once that deadline has come, and
  never names a toy while more than 55 of the turn's 60 seconds are left. Setting the deadline, and
  checking it each second, are only tested.
- **Holds.** The seat of a player who is cut off in a game is held for 90 seconds. While the game is
  on, every seat stays and keeps its key, and a check of the time ends just the holds that have run
  out. Telling a cut-off from a `quit`, and keeping a game with nobody connected, are only tested.
- **Computers don't cheat.** A computer's move is one that the rules allow in its seat. It doesn't
  depend on what's in the pig, or on anyone else's coins or sealed wager, beyond the coins that the
  room was told were paid. Its own coins are drawn as the shopkeeper's are, and its moves cause the
  same events as anyone's, so they're as secret. Which toy it names and what it bets are only tested.
- **Computers' pace.** A computer never names a toy while more than 55 of its 60 seconds are left, or
  shakes while more than 13 of its 15 are. Its stuffing or wager doesn't change the deadline of those
  who have yet to make theirs, and the shopkeeper never moves for it. That it moves as soon as its
  wait is over is only tested.
- **People come first.** Between games, a room refuses a person only if the name is taken or six
  people are seated, and a refusal removes nobody. Neither a join nor a `dismiss` removes a person,
  and a computer has no key. Which computer makes way is only tested.

Only tested:
- That the room and the connections keep secrets. A random game is run twice with one stuffing or
  wager changed, through refusals, time-outs, cut-offs, leaving and coming back, and what the others
  hear is compared, with and without computers. How long a reply takes isn't checked.
- The four time limits, and that a stalled or absent player can't hold up a game. Random games check
  the deadline after each step, and others are compared each second with a plain model of time-outs,
  holds and the shopkeeper's moves, in src/model.tests.
- That computers play by their rule, and never stall a game or keep one. The same model checks each
  of their moves, and its time.
- The 30 silent minutes, and the limit of 1,000 games with nobody connected, which test/kept.py also
  reaches on the built server. It does so again with five computers playing on in each game, and
  times another player's `look`.
- That a payment uses the fewest coins.
- That a connection which is being closed can't take a seat or make a move.
- Seats, the limits on connections, reading commands, and all that's printed. In test/play.py, bots
  play 40 games at once on the built server, and audit each sale, the odds, the turns, everyone's
  marbles, the winners and who heard what.

## The code
In src/, `payment`, `money`, `odds`, `shop` and `game` are the rules, and `computer` picks a
computer player's moves. `command` reads what players type, and `words` writes what they're told. A
`room` runs one game for its seats, the `hall` holds all the rooms and outboxes, and `talk` serves
one connection.

`promises` states what each move is proved to do, `secrecy` proves that the words keep secrets, and
src/proofs/ has the steps for the odds.
