# Reviews

## 2027-01-07, at 3372788
**No bug found.** All of this was tried on the built server, over TCP and in real time:

- **Rules.** 60 games of one person and two to five computers, with all 810 turns checked against a
  separate model: sales, fewest coins, exact odds, marbles, and each computer's toy and bet. 2,489
  purse lines from `look`, in games with a player who had quit. 3,000 first shakes of a known pig.
- **Input.** Capitals, tabs, CRLF, control bytes, names of 16 and 17 letters, lines of 256 and 257
  bytes, huge and signed numbers, a move sent twice, and a line cut short by a disconnection.
- **Callers at once.** 40 connections with one key, 30 people joining and inviting in one room, a
  key used in another room, floods of `look`, `help` and `invite`, and a player who never reads.
- **Time.** All four limits, holds on both sides of 90 seconds, the computers' waits, a whole game
  in which nobody moves, 30 silent minutes, a shutdown and a restart.
- **Size.** 1,500 games on the same six connections, in under 4 MB. About 14,900 games at once, with
  five computers each, in 281 MB, while another player's `look` took about 10 ms at worst.

### For the owner to decide
Each of these follows README.md and NOTES.md, but could hurt a player. The worst is first.

1. **A late bet can still land on the next toy, if a person names it quickly.** cy ran out of time
   to bet on ann's kite. ann shook, and bo typed `buy pony` at once. cy's `bet yes 3`, sent 0.2
   seconds later, was taken as a final bet on the pony. Only the shopkeeper and computers wait 5
   seconds. People would need a few seconds to get that far, so it takes a slow connection or quick
   players.
2. **A dead connection keeps its seat and name between games, for up to 30 minutes.** ann joins, and
   her connection goes silent without closing. On a new one, `join ann` gets "That name is taken
   here." She has no key until a game starts, and `dismiss` only removes computers. Her friends have
   to move to another room, or wait out each of that seat's time limits.
3. **A hold ends with its game, and its player never learns who won.** cy was cut off during the
   last attempt, and the others heard "The seat is held for 90 seconds." The game ended within a
   second, and cy's key then got "No seat has that key. The game may have ended."
4. **One caller can use up all 1,000 kept games.** A script started 1,000 games with computers and
   hung up on each, in 0.13 seconds. ann, who was playing two computers, was then cut off, and her
   key was refused 0.3 seconds later: her game was gone. This matters only off a trusted network.

## 2027-01-07, a second look, at 8ec4ada
**No bug found.** This went where the review above didn't, again on the built server and in real
time:

- **People's games.** 2,000 games of three to six people, with every line that each of them heard
  compared with a separate model. They had lopsided pigs, odds of 0%, under 1%, over 99% and 100%,
  players with no marbles, ties of two to six, and names such as `quit` and `shopkeeper`. Players
  came back in every phase, after a close, a reset, a long line, a takeover, or all being cut off.
- **People and computers together.** 300 games at once, in which people quit, were cut off and came
  back at random. All of them ended, and the time-outs, holds and waits that came up were on time.
- **Chance.** Each of the four shakes, over 26,760 attempts, and 3,000 of the shopkeeper's stuffings.
  There were 8,623 sales, where the odds shown add up to 8,639.
- **Clients.** Typing a byte every 12 seconds, news in the middle of a line, a half-closed pipe of
  20,000 commands, lines after `quit`, an HTTP request, telnet's option bytes, and IPv6. A flood of
  `invite` from four seats didn't disconnect a fifth, and one of blank lines slowed nobody.
- **Faults.** Links that drop every packet, for 40 seconds or for good, a full server, and a server
  that was suspended. 60,000 abandoned rooms left it at 5 MB, and games were kept again once the
  holds of the first 1,000 had run out.

### More for the owner to decide
The four above are still open. These could hurt a player too, and the worst is first.

5. **A link that dies silently holds up a game for about 17 minutes.** Just after `start`, all
   packets to ann were dropped. The others only heard "ann is cut off" 1,033 seconds later, and the
   shopkeeper waited out each of her time limits meanwhile. They can't skip a missing player. This
   also corrects 2: between games, such a seat was freed after 193 seconds, or 938 if the room had
   news for it. It takes 30 minutes only if her machine still answers.
6. **A full server refuses the key of a held seat.** With 256 file descriptors, it took 160
   connections. cy was cut off, a newcomer took the free place, and cy's `back` got "The server is
   full. Try again later." Nor can a player then replace their own dead connection. That's the
   listener's way of holding off callers, but NOTES.md's rule 8 makes no exception for it.
7. **Holds run out while the server is suspended.** All the players of 20 games were cut off, and the
   server was stopped for 100 seconds by SIGSTOP. One from each game sent `back` about 6 seconds into
   their hold. When it resumed, 14 of them got "No seat has that key." Bets sent during such a pause,
   on connections that were already open, all counted.
