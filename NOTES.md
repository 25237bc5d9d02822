# Notes

## What must always hold
1. I get my toy exactly when some selection of the coins I shook out equals its price.
2. Every coin in the pig has the same chance of falling next.
3. Coins are never created or lost.
4. Nobody can place or change a wager once a coin has fallen.
5. Nobody is told what another player put in the pig until the round is over, or their wager until
   the wagers close, whether that player is a person or a computer. Players may still work out some
   coins from those that fall and from the true odds.
6. The odds shown after an attempt are the true ones.
7. Nobody can stall a game, and nor can a computer. However a player delays, leaves, is cut off or
   comes back, no move waits beyond its time limit, apart from up to 5 seconds after a pause of the
   server. Someone who stops answering costs the others at most two time limits, one turn's shakes
   and one hold in a game.
8. I get all of my time. No move is made for me before its limit is up, even while my seat is held,
   and what I send in time counts, even if the server is paused until my time is up.
9. Only I am told my key, and it gets me only my own seat or my own game's result. While my seat is
   held, it brings me back unless the server is completely full.
10. The shopkeeper never names a toy in a turn's first 5 seconds.
11. A computer makes only moves that a person could have made in its seat. They never depend on
    anything that person wouldn't have been told, such as my coins, my sealed wager or what's really
    in the pig.
12. Computers never keep a game that would be dropped without them.
13. `look` changes nothing in the game, and only I hear the answer.
14. A purse that I'm shown never leaves out a coin that its player still has.

## Other rules
These are the ones that neither SPEC.md nor README.md gives.

### Rooms
- Nobody can join a game that's on. When it ends, the computers and those who are connected stay
  seated for another.
- Anyone seated can invite a computer, which sits last, or dismiss any computer. It's marked
  "(computer)" as it sits down and in "Seated:" lists, and nowhere else.
- When a person joins a full room, the computer that was invited last leaves, as if dismissed. The
  person can't take that computer's name.
- "Waiting for 2 more players." and its like are always followed by a line on how to invite a
  computer, even in the refusal of a `start`.

### Play
- The shaker can't stop early.
- The purses in a `look` have the smallest coin first, and include those of computers and of players
  who are cut off or have left.

### Time
- Time limits, holds, the shopkeeper's 5 seconds and a computer's waits are checked once a second. A
  move or a `back` that arrives before the check counts, even if it was sent late.
- If a move's time and a hold run out at the same check, the time-out comes first.
- A check that comes late is put off by three times as long again, and 3 seconds at most, so that
  what was sent meanwhile is read first. That puts off computers' moves too.
- A `look` or a refused move doesn't start the count of missed moves again. The others hear of the
  cut-off straight after the second "out of time" line.

### Leaving and coming back
- During a game, a player whose connection ends for any reason but `quit` is cut off. `back` ends
  their hold, being cut off again starts a new one, and time-outs don't extend it.
- A player has left when they type `quit` or their hold runs out. The shopkeeper then moves for them
  at once, but for rule 10. Their wager stands, and they can still win. A shaker who is back before
  the toy is named has the rest of their time.
- A key works while its seat lasts, and the seat of a player who has left lasts until the game ends.
  The key disconnects whoever was in the seat, and that isn't being cut off.
- Dropping a game ends its holds, and leaves no result.
- A key gets its game's result any number of times, on a connection without a seat. A player who
  still counts as connected when the game ends gets their seat by their key, and not the result.

### Connections
- A connection is closed after 30 silent minutes, a line of over 256 bytes, 64 KB of output that's
  backed up in the server, a minute in which it takes none of its output, or a wrong key. An unknown
  command closes it only if it has no seat. Any lines of its that haven't been run are ignored.
- The 30 silent minutes count from a player's last line or the start of their latest game, whichever
  is later. A blank line counts, and part of a line doesn't.
- Every open connection takes a place, even one without a seat, and a held seat takes none.
- A newcomer is refused for lack of places before their name or room is looked at.
- Once three quarters of the places are in use, a public Internet address that holds half of them
  gets no more, even for a `back`. An address on a private network has no such limit.
