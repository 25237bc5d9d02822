# Shaking the China Pig

This is a server for a wagering game, which three to six players reach with any line-by-line TCP
client. Everyone slips coins into a piggy bank in secret. The players then take turns shaking out
coins to pay a toy's exact price, while the others bet on the attempt. Computers can fill the spare
seats, so you can also play alone.

## Try it
Build the server and start it, from this folder:

    stet build
    tmp/main --listen 127.0.0.1:9000

In another terminal, connect to it:

    nc 127.0.0.1 9000

Type these lines. They seat you with two computers, start a game, put four of your coins in the pig,
name a toy and shake out the first coin.

    join ann
    invite rex
    invite sue
    start
    stuff 1 1 3 5
    buy kite
    shake

The server's last lines look like these, though the bets and the coin vary from game to game:

    Wagers are closed: rex passes, sue bets no x2.
    > Type: shake  [15s]
    Clink! Out falls a 9. On the table: 9.
      A hairline crack. No one coin will make 6.
    > Type: shake  [15s]

From there, follow the prompts. A line that starts with `>` asks you for something. One that starts
with `!` is a refusal, or says why you're being disconnected.

## How to play
Each player connects, and joins under their own name. When three or more are seated, anyone types
`start`.

You begin with 50 marbles, which are your score, and a purse with three coins of each kind:
1, 3, 5, 7 and 9. A game has three rounds. In each, everyone slips four coins into the pig, and then
each player has a turn:

1. **You name a toy.** Each can be bought once a round. The harder its price is to pay, the bigger
   its prize.
2. **The others wager** on whether you'll pay, with up to three slips that they can afford. A right
   slip pays 10 marbles. The server plays the shopkeeper, who prices the slips by guessing your
   chance. If the guess is 30%, a yes slip costs 3 and a no slip costs 7. But the shopkeeper doesn't
   know what you all put in. Wagers are final, and are sealed until the last one is made.
3. **You shake** out one coin at a time. As soon as some of the fallen coins make the price, you win
   the toy and its prize in marbles. The fewest coins that pay go to the shop, and the spare ones go
   back in the pig. If four coins fall and can't pay, the pig cracks, and is glued with all its
   coins back inside.
4. **Everyone sees the true odds,** as an exact fraction. They're a clue for the next turn, and
   working out the pig from them is fair play.

This is how a sale looks:

    Clink! Out falls a 9. On the table: 9 1 9.
    SOLD! bo pays 9 + 9 for the robot, and wins 40 marbles. Back in the pig: 1.
    The true odds were 35%, or 58 in 165. The shopkeeper guessed 30%.
      ann loses 14.

After each round, the shop keeps what's left in the pig, and everyone learns who put in what. The
next round starts one seat further on. Whoever has the most marbles at the end wins, and players who
tie share the win.

### Commands
| Type | To |
|-|-|
| `join ann`, `join ann attic` | take a seat, in the room `parlor` or in one that you name |
| `invite rex`, `dismiss rex` | seat a computer player or remove one, between games |
| `start` | begin a game |
| `stuff 1 3 3 9` | put those coins in the pig |
| `buy kite` | name your toy |
| `bet yes 2`, `bet no 1`, `pass` | wager, or not |
| `shake` | shake out one coin |
| `look`, `help`, `quit` | see how things stand, read the rules, or leave |
| `back ROOM KEY` | return on another connection, with the line that you got when you joined |

A name has 1 to 16 letters or digits, from a-z and 0-9. Capitals make no difference in any command.

During a game, `look` and `back` count the other players' coins for you, in seat order:

    Round 2 of 3. Marbles: ann 50, bo 74, cy 50.
    ann's purse: 3 3 5 5 5 7 7 7 9 9 9
    cy's purse: 1 1 1 3 3 5 5 7 7 9 9

These are their purses as the round began. The coins that they've put in since are secret, so they
stay listed until the round is over. "Your purse" always has just what you have left.

### Time limits
If you run out of time or leave the game, the shopkeeper moves for you.

| To | You have | Or the shopkeeper |
|-|-|-|
| stuff the pig | 90 seconds | puts in random coins from your purse |
| name a toy | 60 seconds | names the one with the best guess |
| wager | 45 seconds | passes |
| shake out a coin | 15 seconds | shakes |

If you run out of time for two moves in a row, you're cut off, and told how to return. Missed shakes
neither count nor break the run. A move of your own, a `back` or a new game starts the count again.

A bet goes to whichever attempt is open when it arrives, and is refused if none is. The shopkeeper
and the computers wait before they name a toy, so that a late bet doesn't land on it. A person can
name one at once.

### If you lose your connection
When you join, you're given a `back` line with your own key, and each `start` repeats it. Type that
line on a new connection to take your seat again.

- During a game, your seat is held for 90 seconds, and the time for your move runs on.
- If the game ends during that hold, your seat is given up, but your key gets you the result until
  your 90 seconds are up. That's so even if the others have left or begun another game. You stay
  connected, and can `join` again.
- Between games, no seat is held. Your key works until the server finds that your connection has
  ended, and after that you have to `join` again.

### Computer players
A computer takes a seat like anyone, and has the same purse, marbles and rules. It knows only what a
person in its seat would, and it can win.

- **It stuffs** random coins, drawn as the shopkeeper draws them.
- **It pictures the pig** as its own four coins of this round, plus a 1, 3, 5, 7 and 9 for each other
  player. For each coin paid for a toy this round, it takes one such coin out of the picture, if one
  is left there. Its chance for a toy is the exact odds of paying from the pictured pig.
- **It names** the toy on the shelf with the greatest chance times prize. A tie goes to the lower
  price.
- **It bets** yes if its chance is above the shopkeeper's guess, and no if below. It takes one slip
  for each whole 5 percentage points between the two, unrounded, up to three, or as many of those as
  it can afford. If that's none, it passes.

It stuffs and wagers at once, names its toy after 5 seconds, and waits 2 before each shake. People
come first: a computer gives up its seat when a person joins a full room, and a room ends when its
people have all left.

## Hosting a server
The server is for friends on a trusted network. It has no passwords, encryption or saving, so anyone
who can reach it can take a free seat, and a restart ends every game. For friends on other machines,
give `--listen` an address that they can reach.

**Places.** The server has as many places for connections as its file descriptors and memory allow,
such as 160 with 256 descriptors. A tenth are kept for players who return. If more than nine tenths
are in use, counting the newcomer's own, `join` gets "! The server is full. Try again later.", and
the connection ends. `back` works while there's a place for it, but a completely full server refuses
even a key.

**Games with nobody connected.** The server keeps up to 1,000 of these, with their clocks running
and their computers playing, for as long as a seat is held. If it already has that many, a game is
dropped as soon as its last connection ends.

**Results.** It keeps the results of at most the latest 1,000 games that ended with a seat held.

**Pauses.** If the server is paused, as by SIGSTOP, its clock runs on. A move or a `back` that was
sent in time still counts. When it resumes, it may take up to 5 seconds more to end holds and time
players out.

NOTES.md has the finer rules, such as the limits on each connection.

## What's proved and what's tested
These rules are proved for every round, and for three to six players. The proofs don't rule out a
panic, and they leave out the jobs under "Only tested", which the rules also rely on.

Proved:
- **Moves.** A move is accepted exactly when the rules allow it, and a refused one changes nothing.
- **Buying.** A shake wins the toy exactly when some selection of the fallen coins equals its price.
  The pig cracks exactly when a fourth coin falls and no selection does.
- **Coins** are never created or lost, and each goes to the right place. A stuffing comes out of
  that player's own purse. A payment takes only fallen coins, adds up to the price, and returns the
  rest to the pig. A cracked pig gets all its coins back, and the shop empties it only after a
  round.
- **Nothing runs out.** There's always a coin in the pig for a player who has to shake, and four in
  the purse of one who has to stuff. No wager can lose more marbles than its player has.
- **Chance.** Each shake draws one coin at random from the whole pig. When the shopkeeper or a
  computer stuffs, each coin is drawn at random from what's left in the purse.
- **Wagers** close when everyone but the shaker has bet or passed, and no coin falls before that.
  None is accepted or changed afterward, and the room is told just the ones that were made.
- **The true odds** are exactly the chance of paying within four shakes, from the pig as it was
  before the first one.
- **Marbles** change only when an attempt ends, by just the shaker's prize and what each wager won
  or lost. The winners are those with the most.
- **Turns** go round the table once in each of three rounds, and each round starts one seat on.
- **Secrets.** The game's announcements, prompts, refusals and answers to `look` don't give away who
  else put in which coins until the round is over, or anyone else's wager until the wagers close.
  The coins that fall and the true odds are clues, as they're meant to be. The coins revealed after
  a round are the ones that each player put in.
- **Looking** changes nothing, and only the player who asked gets the answer. The purses that others
  see start full, lose just the coins that are revealed after each round, and never leave out a coin
  that their player still has.
- **Keys.** A person's key is made from 16 random bytes when they sit down. A room lets a player
  back exactly when they give the whole key of one of its seats, and no other seat changes hands.
- **Missed moves.** When a time-out is counted, a connected player is cut off exactly if it isn't
  for a shake and they already have one against them. No other seat changes, and a `back` clears the
  count. Time alone cuts nobody off unless a move's time is up.
- **Results.** When a game ends, a result is made for every seat that's held. It matches only that
  room's name and the whole key of such a seat, for just the rest of that seat's hold.
- **Time.** Being cut off or coming back makes no move, and wins no more time. The shopkeeper
  doesn't move for a player who is connected, or whose seat is held, until their time is up. It
  never names a toy in a turn's first 5 seconds.
- **Held seats.** A player who is cut off in a game gets a hold of 90 seconds, which the clock ends
  no sooner. Every seat stays and keeps its key while the game is on. But a held seat is given up
  when its game ends, and the server drops a game with nobody connected if it's already keeping
  1,000 of those.
- **Computers don't cheat.** The move that's picked for a computer's seat is one that the rules
  allow there. It goes only by that seat's own coins and what everyone has been told, and not by
  what's in the pig, or anyone else's coins or sealed wager. Its coins and wager are as secret as
  anyone's.
- **Computers' pace.** A computer waits at least 5 seconds to name a toy, and 2 before each shake.
  Its stuffing or wager takes no time from those who have yet to make theirs, and gives them none.
  The shopkeeper never moves for it.
- **People come first.** Between games, a room refuses a person only if the name is taken or six
  people are seated, and a refusal removes nobody. Neither a join nor a `dismiss` removes a person,
  and a computer has no key.

Only tested:
- **Whose move it is.** That each command is read correctly and played for the person who typed it,
  and that a move by a computer or the shopkeeper is the one that was picked for that seat.
- **What's printed.** That names, coins, purses, marbles and rounded odds are written out correctly.
  In test/play.py, bots play 40 games at once on the built server, and audit each sale, the odds,
  the turns, everyone's marbles, the winners and who heard what.
- **Who hears what.** That a player's key, prompts and coins are sent to them alone, and that the
  lines about time-outs, leaving and coming back keep secrets. A random game is run twice with one
  stuffing or wager changed, with and without computers, and what the others hear is compared. How
  long a reply takes isn't checked.
- **The clock.** The proofs about time go by the deadline that was set for a move. Setting the four
  time limits and checking them each second are only tested, and so is that a stalled or absent
  player can't hold up a game. That includes counting each time-out, starting the count again after
  a move or in a new game, and the most that a silent player costs the others. Random games are
  compared each second with a plain model, in src/model.tests.
- **Pauses.** That a line which is sent in time counts, whatever the limit, and that the server acts
  within 5 seconds. slow/pause.py stops the built server for 100 seconds while 4,000 players return.
- **Fair draws.** That every coin is equally likely in a random draw, as the system's generator
  promises.
- **How computers play.** Which toy they name, what they bet, that they move as soon as their wait
  is over, and that they never stall a game or keep one alive. The same model checks each move and
  its time.
- **Seats.** Telling a cut-off from a `quit`, that a key opens no seat once its own is given up,
  and which computer makes way for a person.
- **Games with nobody connected.** That they're kept, up to the limit of 1,000. test/kept.py reaches
  that limit on the built server, with and without computers, and times another player's `look`.
- **Keeping results.** That they're kept and found, up to the limit of 1,000, which test/results.py
  reaches, and that they say what the others heard.
- **Connections.** Their limits, such as the 30 silent minutes, and that one which is being closed
  can't take a seat or make a move. test/full.py checks who is let in as the built server fills.
- **Payments.** That each uses the fewest coins.

## The code
In src/, `payment`, `money`, `odds`, `shop` and `game` are the rules, and `computer` picks a
computer player's moves. `command` reads what players type, and `words` writes what they're told. A
`room` runs one game for its seats, the `hall` holds all the rooms, results and outboxes, and `talk`
serves one connection.

`promises` states what each move is proved to do, `secrecy` proves that the words keep secrets, and
src/proofs/ has the steps for the odds.
