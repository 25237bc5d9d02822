# Notes

## Open questions
None.

## What must always hold
1. I get my toy exactly when some selection of the coins I shook out equals its price.
2. Every coin in the pig has the same chance of falling next.
3. Coins are never created or lost.
4. Nobody can place or change a wager once a coin has fallen.
5. Nobody is told what I put in the pig until the round is over, or my wager until the wagers close.
   Players may still work out some of my coins from those that fall and from the true odds.
6. The odds shown after an attempt are the true ones.
7. However a player stalls, leaves, is cut off or comes back, no move waits beyond its time limit,
   apart from up to 5 seconds after a pause of the server.
8. While my seat is held, my key brings me back unless the server is completely full, and no move is
   made for me before its time limit is up.
9. The shopkeeper never names a toy in a turn's first 5 seconds.
10. A computer's moves never depend on anything that a person in its seat wouldn't have been told,
    such as my coins, my sealed wager or what's really in the pig.
11. A computer's coins and wager are as secret as mine, and every move that it makes is one that I
    could have made in its seat.
12. Computers never stall a game, or keep one that would be dropped without them.
13. `look` changes nothing in the game, and only I hear the answer.
14. A purse that I'm shown never leaves out a coin that its player still has.
15. Someone who stops answering costs the others at most two time limits, one turn's shakes and one
    hold in a game.
16. Only I am told my key, and it gets me only my own seat or my own game's result.
17. What I send in time counts, even if the server is paused until my time is up.

## Other rules
- The shaker can't stop early, and the fourth coin still counts.
- Anyone can sit in any room whose game hasn't begun, and start it.
- If several selections pay, the one with the fewest coins is used.
- Each round's first turn moves on by one seat. Players who tie for the most marbles share the win.
- A wager is final, and can't cost more marbles than its player has. The shaker can't wager.
- During a game, `look` and `back` show each other player's purse as it was when the round began,
  smallest coin first. These lines follow the first one, in seat order, and include computers and
  those who are cut off or have left. A player's own purse is shown as it is now.
- Players get 90 seconds to stuff, 60 to name a toy, 45 to wager and 15 for each shake. Those
  times, holds, the shopkeeper's 5 seconds and a computer's waits are checked once a second, and a
  move or a `back` that arrives before the check counts.
- The clock runs on while the server is paused. A check that comes late is put off by three times as
  long again, and 3 seconds at most, so that what was sent meanwhile is read first. That puts off
  computers' moves too, and a line that was sent late but before the check counts.
- The shopkeeper stuffs random coins, names the toy with the best guess, passes and shakes. For a
  player who has left, that happens at once, except that the toy isn't named until the turn is 5
  seconds old. A shaker who is back before it's named has the rest of their 60 seconds. The wager of
  a player who has left stands, and they can still win.
- During a game, a player whose connection ends for any reason but `quit` is cut off, and their seat
  is held for 90 seconds. `back` ends the hold, and being cut off again starts a new one.
- The others hear that a player is cut off for two time-outs straight after the second "out of time"
  line. A `look` or a refused move doesn't start the count again, but the player's own shake does.
  Time-outs during a hold don't extend it.
- A player has left when they type `quit`, when their hold runs out, or when their connection ends
  outside a game. If a move's time and a hold run out at the same check, the time-out comes first.
- A key works while its seat lasts, even if its player has left. It disconnects whoever was in the
  seat, and that isn't being cut off. A seat that's held or left is given up when the game ends.
- A game with nobody connected is kept, with its clock running, while any seat is held, and is then
  dropped. At most 1,000 are kept. If that many are, a game whose last connection ends is dropped at
  once, which ends its holds.
- A key gets its game's result any number of times, until the check that would have ended its hold.
  It needs the name of that game's room, and a connection without a seat. A game that's dropped has
  no result, and one that ends with no seat held doesn't count toward the 1,000 results.
- Nobody can join a game that's on. When it ends, the computers and those who are connected stay
  seated for another.
- Between games, anyone seated can invite a computer, which sits last, or dismiss any computer. It
  counts toward the three that `start` needs and the limit of six, and its name follows the usual
  rules. It's marked "(computer)" in "Seated:" lists, and nowhere else.
- When a person joins a full room, the computer that was invited last leaves first, as if dismissed.
  A join that's refused removes nobody, so nobody can take that computer's name in this way.
- A computer has no key, and is neither connected nor held. It plays on in a kept game, and goes
  when its room is dropped.
- A computer stuffs and wagers at once. It names its toy when its turn is 5 seconds old, and shakes 2
  seconds after the wagers close or a coin falls. It's never out of time, even if a check comes late,
  and its moves give no person more or less time.
- "Waiting for 2 more players." and its like are always followed by a line on how to invite a
  computer, even in the refusal of a `start`.
- Every open connection takes a place, even one without a seat, and a held seat takes none. A
  newcomer is refused for lack of places before their name or room is looked at.
- Once three quarters of the places are in use, a public Internet address that holds half of them
  gets no more, even for a `back`. An address on a private network has no such limit.
- Names of players and rooms are 1 to 16 ASCII letters or digits. Case is ignored in all commands.
- A connection is closed after 30 silent minutes, a line of over 256 bytes, 64 KB of output that's
  backed up in the server, a minute in which it takes none of its output, or a wrong key. An unknown
  command closes it only if it has no seat. Any lines of its that haven't been run are ignored.
- The 30 silent minutes count from a player's last line or the start of their latest game, whichever
  is later. A blank line counts, and part of a line doesn't.
