# Shaking the China Pig

This is a server for a wagering game, which three to six players reach with any line-by-line TCP
client. Everyone slips coins into a piggy bank in secret. The players then take turns shaking out
coins to pay a toy's exact price, while the others bet on the attempt. Computers can fill the spare
seats, so you can also play alone.

## Try it
Build the server and start it, from this folder:

    stet build
    tmp/main --listen 127.0.0.1:9000

In another terminal, connect to it:

    nc 127.0.0.1 9000

Type these lines. They seat you with two computers, start a game, put four of your coins in the pig,
name a toy and shake out the first coin.

    join ann
    invite rex
    invite sue
    start
    stuff 1 1 3 5
    buy kite
    shake

The server's last lines look like these, though the bets and the coin vary from game to game:

    Wagers are closed: rex passes, sue bets no x2.
    > Type: shake  [15s]
    Clink! Out falls a 9. On the table: 9.
      A hairline crack. No one coin will make 6.
    > Type: shake  [15s]

From there, follow the prompts. A line that starts with `>` asks you for something. One that starts
with `!` is a refusal, or says why you're being disconnected.

## How to play
Each player connects, and joins under their own name. When three or more are seated, anyone types
`start`.

You begin with 50 marbles, which are your score, and a purse with three coins of each kind:
1, 3, 5, 7 and 9. A game has three rounds. In each, everyone slips four coins into the pig, and then
each player has a turn:

1. **You name a toy.** Each can be bought once a round. The harder its price is to pay, the bigger
   its prize.
2. **The others wager** on whether you'll pay, with up to three slips that they can afford. A right
   slip pays 10 marbles. The server plays the shopkeeper, who prices the slips by guessing your
   chance. If the guess is 30%, a yes slip costs 3 and a no slip costs 7. But the shopkeeper doesn't
   know what you all put in. Wagers are final, and are sealed until the last one is made.
3. **You shake** out one coin at a time. As soon as some of the fallen coins make the price, you win
   the toy and its prize in marbles. The fewest coins that pay go to the shop, and the spare ones go
   back in the pig. If four coins fall and can't pay, the pig cracks, and is glued with all its
   coins back inside.
4. **Everyone sees the true odds,** as an exact fraction. They're a clue for the next turn, and
   working out the pig from them is fair play.

This is how a sale looks:

    Clink! Out falls a 9. On the table: 9 1 9.
    SOLD! bo pays 9 + 9 for the robot, and wins 40 marbles. Back in the pig: 1.
    The true odds were 35%, or 58 in 165. The shopkeeper guessed 30%.
      ann loses 14.

After each round, the shop keeps what's left in the pig, and everyone learns who put in what. The
next round starts one seat further on. Whoever has the most marbles at the end wins, and players who
tie share the win.

### Commands
| Type | To |
|-|-|
| `join ann`, `join ann attic` | take a seat, in the room `parlor` or in one that you name |
| `invite rex`, `dismiss rex` | seat a computer player or remove one, between games |
| `start` | begin a game |
| `stuff 1 3 3 9` | put those coins in the pig |
| `buy kite` | name your toy |
| `bet yes 2`, `bet no 1`, `pass` | wager, or not |
| `shake` | shake out one coin |
| `look`, `help`, `quit` | see how things stand, read the rules, or leave |
| `back ROOM KEY` | return on another connection, with the line that you got when you joined |

A name has 1 to 16 letters or digits, from a-z and 0-9. Capitals make no difference in any command.

During a game, `look` and `back` count the other players' coins for you, in seat order:

    Round 2 of 3. Marbles: ann 50, bo 74, cy 50.
    ann's purse: 3 3 5 5 5 7 7 7 9 9 9
    cy's purse: 1 1 1 3 3 5 5 7 7 9 9

These are their purses as the round began. The coins that they've put in since are secret, so they
stay listed until the round is over. "Your purse" always has just what you have left.

### Time limits
If you run out of time or leave the game, the shopkeeper moves for you.

| To | You have | Or the shopkeeper |
|-|-|-|
| stuff the pig | 90 seconds | puts in random coins from your purse |
| name a toy | 60 seconds | names the one with the best guess |
| wager | 45 seconds | passes |
| shake out a coin | 15 seconds | shakes |

If you run out of time for two moves in a row, you're cut off, and told how to return. Missed shakes
neither count nor break the run. A move of your own, a `back` or a new game starts the count again.

A bet goes to whichever attempt is open when it arrives, and is refused if none is. The shopkeeper
and the computers wait before they name a toy, so that a late bet doesn't land on it. A person can
name one at once.

### If you lose your connection
When you join, you're given a `back` line with your own key, and each `start` repeats it. Type that
line on a new connection to take your seat again.

- During a game, your seat is held for 90 seconds, and the time for your move runs on.
- If the game ends during that hold, your seat is given up, but your key gets you the result until
  your 90 seconds are up. That's so even if the others have left or begun another game. You stay
  connected, and can `join` again.
- Between games, no seat is held. Your key works until the server finds that your connection has
  ended, and after that you have to `join` again.

### Computer players
A computer takes a seat like anyone, and has the same purse, marbles and rules. It knows only what a
person in its seat would, and it can win.

- **It stuffs** random coins, drawn as the shopkeeper draws them.
- **It pictures the pig** as its own four coins of this round, plus a 1, 3, 5, 7 and 9 for each other
  player. For each coin paid for a toy this round, it takes one such coin out of the picture, if
  one is left there. Its chance for a toy is the exact odds of paying from the pictured pig.
- **It names** the toy on the shelf with the greatest chance times prize. A tie goes to the lower
  price.
- **It bets** yes if its chance is above the shopkeeper's guess, and no if below. It takes one slip
  for each whole 5 percentage points between the two, unrounded, up to three, or as many of those as
  it can afford. If that's none, it passes.

It stuffs and wagers at once, names its toy after 5 seconds, and waits 2 before each shake. People
come first: a computer gives up its seat when a person joins a full room, and a room ends when its
people have all left.

## Hosting a server
The server is for friends on a trusted network. It has no passwords, encryption or saving, so anyone
who can reach it can take a free seat, and a restart ends every game. For friends on other machines,
give `--listen` an address that they can reach.

**Places.** The server has as many places for connections as its file descriptors and memory allow,
such as 160 with 256 descriptors. A tenth are kept for players who return. If more than nine tenths
are in use, counting the newcomer's own, `join` gets "! The server is full. Try again later.", and
the connection ends. `back` works while there's a place for it, but a completely full server refuses
even a key.

**Games with nobody connected.** The server keeps up to 1,000 of these, with their clocks running
and their computers playing, for as long as a seat is held. If it already has that many, a game is
dropped as soon as its last connection ends.

**Results.** It keeps the results of at most the latest 1,000 games that ended with a seat held.

**Pauses.** If the server is paused, as by SIGSTOP, its clock runs on. A move or a `back` that was
sent in time still counts. When it resumes, it may take up to 5 seconds more to end holds and time
players out.

NOTES.md has the finer rules, such as the limits on each connection.

## What's proved and what's tested
A rule that's proved holds for every round, and for three to six players. One that's only tested has
been tried on examples or on random games.

In short, the game's main rules are proved, and so is much of what a room does with its seats and
its time. The work around them is only tested: reading commands, sending the right text to the right
person, and running the clock and the connections. The proved rules rely on that work, and the
proofs don't rule out a panic.

### Playing the game
These rules are proved:
- **Moves.** A game accepts a move exactly when the rules allow it, and a refused one changes
  nothing.
- **Buying.** A shake wins the toy exactly when some selection of the fallen coins equals its price.
  The pig cracks exactly when a fourth coin falls and no selection does.
- **Coins** are never created or lost. A stuffing comes out of that player's own purse. A payment
  takes fallen coins that add up to the price, and the rest go back in the pig. A cracked pig gets
  all its coins back, and the shop empties it only after a round.
- **Chance.** Each shake draws one coin at random from the whole pig. When the shopkeeper or a
  computer stuffs, each coin is drawn at random from what's left in the purse.
- **Wagers** close when everyone but the shaker has bet or passed, and no coin falls before that.
  None is accepted or changed afterward, and the room is told just the ones that were made.
- **Odds.** The true odds are exactly the chance of paying within four shakes, from the pig as it
  was before the first one.
- **Marbles** change only when an attempt ends, by just the shaker's prize and what each wager won
  or lost. The winners are those with the most.
- **Turns** go round the table once in each of three rounds, and each round starts one seat on.
- **Nothing runs out.** There's always a coin to shake out, and four to stuff. No wager can lose
  more marbles than its player has.

These are only tested:
- Each command is read correctly, and played for the person who typed it.
- Names, coins, purses, marbles and rounded odds are written out correctly. In test/play.py, bots
  play 40 games at once on the built server, and audit what they're told.
- Every coin is equally likely in a random draw, as the system's generator promises.
- A payment uses the fewest coins.

### Keeping secrets
These rules are proved:
- **Secrets.** The game's announcements, prompts, refusals and answers to `look` don't give away who
  else put in which coins until the round is over, or anyone else's wager until the wagers close.
  That covers computers too. The coins that fall and the true odds are clues, as they're meant to
  be. The coins revealed after a round are the ones that each player put in.
- **Looking** changes nothing, and the room answers only the player who asked.
- **Purses** that others see start full, lose just the coins that are revealed after each round, and
  never leave out a coin that their player still has.

These are only tested:
- A player's key, prompts and coins are sent to them alone.
- The lines about time-outs, leaving and coming back keep secrets. A random game is run twice with
  one stuffing or wager changed, and what the others hear is compared.

Nothing checks whether the time that a reply takes gives a secret away.

### Seats and time
These rules are proved, within one room:
- **Keys.** A person's key is made from 16 random bytes when they sit down. A room lets a player
  back exactly when they give the whole key of one of its seats, and no other seat changes hands.
  Every seat stays and keeps its key while a game is on.
- **Holds.** A player who is cut off in a game gets a hold of 90 seconds. While the game goes on,
  the clock ends that hold no sooner. But a hold goes with its game, if that ends or is dropped.
  Being cut off or coming back makes no move, and wins no time.
- **Time limits.** The shopkeeper doesn't move for a player who is connected, or whose seat is held,
  until their time is up. It never names a toy in a turn's first 5 seconds.
- **Missed moves.** When a time-out is counted, a connected player is cut off exactly if it isn't
  for a shake and they already have one against them. No other seat changes, and a `back` clears the
  count.
- **Staying connected.** While a game goes on, a check of the time leaves a connected player on the
  same connection. Only if a move's time is up may it cut them off instead, and then their seat is
  held.
- **Results.** When a game ends, a result is made for every seat that's held. It matches only that
  room's name and the whole key of such a seat, for just the rest of that seat's hold.

These are only tested:
- The room notes when each wait begins, which the proofs about time go by, and the time is checked
  each second. Random games are compared each second with a plain model, in src/model.tests.
- Each time-out is counted, and the count starts again after a move or in a new game.
- A stalled or absent player can't hold up a game for longer than NOTES.md allows.
- A cut-off is told apart from a `quit`, and a key opens no seat once its own is given up.
- A result says what the others heard.

### Computers
These rules are proved:
- **Computers don't cheat.** The move that's picked for a computer is one that the rules allow. It
  goes only by that seat's own coins and what everyone has been told.
- **They keep their pace.** A computer waits at least 5 seconds to name a toy, and 2 before each
  shake. Its stuffing or wager gives no more or less time to those who have yet to make theirs. The
  shopkeeper never moves for it.
- **People come first.** Between games, a room refuses a person only if the name is taken or six
  people are seated, and a refusal removes nobody. Neither a join nor a `dismiss` removes a person,
  and a computer has no key.

These are only tested:
- A computer names the toy and makes the bet that are described above, as soon as its wait is over.
  The same model checks each move and its time.
- The move that's made for a computer, or by the shopkeeper, is the one that was picked.
- Computers never stall a game or keep one alive, and the right one makes way for a person.

### The server as a whole
All of this is only tested:
- Games with nobody connected are kept, and so are results, each up to its limit of 1,000.
  test/kept.py and test/results.py reach those limits on the built server.
- The right callers are let in as the server fills, which test/full.py checks.
- A connection is held to its limits, such as the 30 silent minutes. One that's being closed can't
  take a seat or make a move.
- A line that's sent in time counts despite a pause, and the server catches up within 5 seconds.
  slow/pause.py stops the built server for 100 seconds while 4,000 players return.

## The code
| In src/ | Its job is to |
|-|-|
| `payment`, `money`, `odds`, `shop`, `game` | apply the rules of one game |
| `computer` | pick a computer player's moves |
| `command`, `words` | read what players type, and word what happens in a game |
| `room` | run a game for its seats. src/room/ has a part for each of its subjects |
| `hall` | hold all the rooms, results and outboxes, and check the time each second |
| `talk`, `main` | serve one connection, and start the server |
| `promises`, `secrecy`, proofs/ | state what each move does, and prove the secrets and the odds |

A module's tests are beside it. The tests in src/scenes/ run the whole server on a simulated network
and clock, and the scripts in test/ run the built one. To check everything:

    stet prove --thorough
    stet test --thorough --scripts
    stet build && PROGRAM=tmp/main PORT=9000 slow/pause.py
