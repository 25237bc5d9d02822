// What happens when a move's time is up.
part of room

// If the time is up, moves for everyone who hasn't.
fn Room.enforce_deadline(edit self, now: MonotonicTime) {
  // Nobody is moved for early.
  claim ((old self).deadline() is some(due) and now >= due) or identical(self, old self)

  // No move is still waited for after its time.
  claim if @deadline() is some(due) { now < due }
  claim if @playing is not none {
    old @playing is not none and at_most_cut_off(old @seats, @seats)
  }

  while @is_overdue(now) {
    seat = @current_game().awaited_seats()[0]
    if @seats[seat].is_computer() {
      @move_computer(seat, now)  // The check came late, which isn't the computer's fault.
    } else {
      @tell_everyone("{@seats[seat].name} is out of time, so the shopkeeper steps in.")
      @count_missed_move(seat)
      @move_for(seat, now)
    }
  }
}

// A link can die without a sound, so a player who misses two moves in a row is cut off.
fn Room.count_missed_move(edit self, seat: Size) {
  require seat < @seats.size
  claim at_most_cut_off(old @seats, @seats)
  claim @waiting_since == old @waiting_since and identical(@playing, old @playing)

  // Only a connected player's miss counts, and not a shake. The second gets a hold of 90 seconds.
  spec before = old @seats[seat]
  spec counts = before.presence is :connected(_) and (old @playing)?.phase is not some(:shaking(_))
  claim @seats.size == old @seats.size
    and every at, other in old @seats { (at == seat and counts) or @seats[at] == other }
  claim if counts and before.missed_last_move {
    any Clock.monotonic returned now {
      @seats[seat] == Seat { ..before, presence: :held(now + 90s) }
    }
  } else if counts {
    @seats[seat] == Seat { ..before, missed_last_move: true }
  }

  if @current_game().phase is :shaking(_) or @seats[seat].client() is none { return }
  if @seats[seat].missed_last_move {
    advice = "To return, connect again and type: {@back_line(@seats[seat])}"
    @tell_last(seat, "! You ran out of time twice in a row. {advice}")
    @hold(seat)
  } else {
    @seats[seat].missed_last_move = true
  }
}

// No seat changes hands, though a player who was connected may now have theirs held.
spec fn at_most_cut_off(before: [Seat], after: [Seat]) -> Bool {
  have_same_keys(before, after) and every at, seat in before {
    after[at].name == seat.name
      and (after[at].presence == seat.presence
        or (seat.presence is :connected(_) and after[at].presence is :held(_)))
  }
}
