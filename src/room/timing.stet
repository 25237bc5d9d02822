// A room's clock: how long each move may take, and what falls due as time passes.
part of room

table time_to_move(phase: Phase) -> Duration? {
  :stuffing    => 90s
  :choosing    => 60s
  :wagering(_) => 45s
  :shaking(_)  => 15s
  :over        => none
}

// The shopkeeper and the computers wait this long into a turn, so that a late bet on the last toy
// is refused, and isn't taken as a bet on the next.
const pause_before_naming = 5s

// A computer waits this long before each shake, so that people can follow.
const pause_before_shaking = 2s

// When the time is up for the moves that the game is waiting for.
fn Room.deadline(self) -> MonotonicTime? {
  // The other claims about time go by this, so it's held to README.md's numbers.
  claim result
    == if @playing is some(current) and @waiting_since is some(since) {
      match current.phase {
        :stuffing => some(since + 90s)
        :choosing => some(since + 60s)
        :wagering(_) => some(since + 45s)
        :shaking(_) => some(since + 15s)
        :over => none
      }
    } else {
      none
    }

  limit = try time_to_move(try @playing?.phase)
  (try @waiting_since) + limit
}

fn Room.is_overdue(self, now: MonotonicTime) -> Bool { @deadline() is some(due) and now >= due }

// Whether `keep_time` has anything to do.
pub fn Room.has_work_due(self, now: MonotonicTime) -> Bool {
  @is_overdue(now)
    or @seats.any(seat => seat.hold_has_run_out(now))
    or @due_to_move(now) is not none
}

pub fn Room.keep_time(edit self, now: MonotonicTime) {
  claim if @playing is not none {
    @seats.size == old @seats.size and every at, before in old @seats {
      after = @seats[at].presence
      match before.presence {
        // A hold that has run out is ended.
        :held(until) if now >= until => after is :left

        // Once a move's time is up, a player stays on the same connection, or is cut off with a
        // hold.
        :connected(_) if (old self).deadline() is some(due) and now >= due =>
          after == before.presence or after is :held(_)

        // Time does nothing else to a seat, unless the game ends.
        else => after == before.presence
      }
    }
  }

  // A time-out is told first, but any hold that it begins is for a later check to end.
  has_run_out = @seats.map(seat => seat.hold_has_run_out(now))
  @enforce_deadline(now)
  if @playing is none { return }  // The game has ended, and given up its held seats.
  spec after_time_outs = @seats
  for seat in 0..@seats.size {
    invariant @seats.size == after_time_outs.size and every at, before in after_time_outs {
      @seats[at].presence
        == if at < seat and has_run_out[at] { Presence.left } else { before.presence }
    }

    if has_run_out[seat] { @hand_to_shopkeeper(seat) }
  }

  @make_due_moves(now)
}

// Follows anything that can leave the game waiting for a computer, or a player who has left.
fn Room.make_due_moves(edit self, now: MonotonicTime) {
  claim keeps_seats(old self, self)

  if @is_deserted() { return }
  while @due_to_move(now) is some(seat) {
    if @seats[seat].is_computer() { @move_computer(seat, now) } else { @move_for(seat, now) }
  }
}

// The seat of a computer or a player who has left, if it's time for one's move.
fn Room.due_to_move(self, now: MonotonicTime) -> Size? {
  current = try @playing
  since = try @waiting_since
  is_too_soon = match current.phase {
    :choosing => now < since + pause_before_naming
    :shaking(_) => @seats[current.shaker()].is_computer() and now < since + pause_before_shaking
    :stuffing | :wagering(_) | :over => false
  }

  if is_too_soon { return none }
  current.awaited_seats().first_where(seat => @seats[seat].presence is :left | :computer)
}
