# Reviews

## 2027-01-07, at 3372788
**No bug found.** All of this was tried on the built server, over TCP and in real time:

- **Rules.** 60 games of one person and two to five computers, with all 810 turns checked against a
  separate model: sales, fewest coins, exact odds, marbles, and each computer's toy and bet. 2,489
  purse lines from `look`, in games with a player who had quit. 3,000 first shakes of a known pig.
- **Input.** Capitals, tabs, CRLF, control bytes, names of 16 and 17 letters, lines of 256 and 257
  bytes, huge and signed numbers, a move sent twice, and a line cut short by a disconnection.
- **Callers at once.** 40 connections with one key, 30 people joining and inviting in one room, a
  key used in another room, floods of `look`, `help` and `invite`, and a player who never reads.
- **Time.** All four limits, holds on both sides of 90 seconds, the computers' waits, a whole game
  in which nobody moves, 30 silent minutes, a shutdown and a restart.
- **Size.** 1,500 games on the same six connections, in under 4 MB. About 14,900 games at once, with
  five computers each, in 281 MB, while another player's `look` took about 10 ms at worst.

### For the owner to decide
Each of these follows README.md and NOTES.md, but could hurt a player. The worst is first.

1. **A late bet can still land on the next toy, if a person names it quickly.** cy ran out of time
   to bet on ann's kite. ann shook, and bo typed `buy pony` at once. cy's `bet yes 3`, sent 0.2
   seconds later, was taken as a final bet on the pony. Only the shopkeeper and computers wait 5
   seconds. People would need a few seconds to get that far, so it takes a slow connection or quick
   players.
2. **A dead connection keeps its seat and name between games, for up to 30 minutes.** ann joins, and
   her connection goes silent without closing. On a new one, `join ann` gets "That name is taken
   here." She has no key until a game starts, and `dismiss` only removes computers. Her friends have
   to move to another room, or wait out each of that seat's time limits.
3. **A hold ends with its game, and its player never learns who won.** cy was cut off during the
   last attempt, and the others heard "The seat is held for 90 seconds." The game ended within a
   second, and cy's key then got "No seat has that key. The game may have ended."
4. **One caller can use up all 1,000 kept games.** A script started 1,000 games with computers and
   hung up on each, in 0.13 seconds. ann, who was playing two computers, was then cut off, and her
   key was refused 0.3 seconds later: her game was gone. This matters only off a trusted network.
