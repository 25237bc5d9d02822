// The end of a game, and the result that's owed to those who were cut off then.
part of room

// How a game ended, for the players whose seats were held then.
pub type GameResult { room: Name, pub readonly text: Text, held: List<Seat> }
  claim every seat in @held { seat.presence is :held(_) }

pub fn GameResult.is_owed_to(self, room: Name, key: Str, now: MonotonicTime) -> Bool {
  // It takes the whole key of one of this game's seats, and lasts for just the rest of its hold.
  claim result
    == (room == @room
      and @held.any(seat => seat.key == key and seat.presence is :held(until) and now < until))

  room == @room and @held.any(seat => seat.has_key(key) and not seat.hold_has_run_out(now))
}

fn Room.end_game(edit self) {
  // Everyone whose seat is held is owed the result, and nobody else is.
  claim @owed_result == old @owed_result
    or (@owed_result is some(owed) and owed.held.all(it => (old @seats).has(it)))
  claim every seat in old @seats {
    if seat.presence is :held(_) {
      @owed_result is some(owed) and owed.room == @name and owed.held.has(seat)
    }
  }

  held = @seats.filter(seat => seat.presence is :held(_))
  if not held.is_empty() {
    @owed_result = GameResult {
      room: @name,
      text: words.game_result(@current_game(), @names()),
      held,
    }
  }

  @playing = none
  @waiting_since = none
  @seats.retain(seat => seat.presence is :connected(_) | :computer)
  @tell_everyone(@lobby_prompt())
}

// Hands over the result of a game that has just ended, if a seat was held then.
pub fn Room.take_result(edit self) -> GameResult? { @owed_result.take() }
