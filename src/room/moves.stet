// Makes a move for a person, the shopkeeper or a computer, and tells the room of it.
part of room

fn Room.play(edit self, seat: Size, move: Move) {
  claim keeps_seats(old self, self)

  // Whoever stuffs or wagers, those who have yet to do so get no more or less time for it.
  claim if move is :stuff(_) | :wager(_) and @playing?.phase == old @playing?.phase {
    @waiting_since == old @waiting_since
  }

  names = @names()
  edit current = @playing else fail Refused { reason: "The game hasn't started." }
  events = current.play(seat, move) catch refusal {
    fail Refused { reason: words.explain(refusal, current, names) }
  }

  @announce(events)
}

fn Room.move_for(edit self, seat: Size, now: MonotonicTime) {
  // No move is made for a player who is connected, or whose seat is held, until its time is up.
  proved require @seats.get(seat)?.presence == :left or (@deadline() is some(due) and now >= due)

  // The shopkeeper never steps in for a computer.
  proved require @seats.get(seat)?.presence != :computer

  // No toy is named in a turn's first 5 seconds.
  proved require if @playing?.phase == :choosing { has_waited(self, 5s, now) }

  claim keeps_seats(old self, self)

  @play(seat, @current_game().default_move(seat)) catch _ { panic("a default move was refused") }
}

fn Room.move_computer(edit self, seat: Size, now: MonotonicTime) {
  proved require @seats.get(seat)?.presence == :computer

  // It waits 5 seconds to name a toy, and 2 before each shake.
  proved require if @playing?.phase == :choosing { has_waited(self, 5s, now) }
  proved require if @playing?.phase is some(:shaking(_)) { has_waited(self, 2s, now) }

  claim keeps_seats(old self, self)

  move = computer.move(@current_game(), seat)
  @play(seat, move) catch _ { panic("a computer's move was refused") }
}

// No seat changes, unless the game ends.
spec fn keeps_seats(before: Room, after: Room) -> Bool {
  after.playing is none or (before.playing is not none and identical(after.seats, before.seats))
}

spec fn has_waited(room: Room, time: Duration, now: MonotonicTime) -> Bool {
  room.waiting_since is some(since) and now >= since + time
}

// Tells everyone what has happened, and then prompts whoever has a new move to make.
fn Room.announce(edit self, events: [Event]) {
  current = copy @current_game()
  names = @names()
  for event in events { @tell_everyone(words.narrate(event, current, names)) }

  // After just one of these, the others are still thinking, and their time runs on.
  if events is [:stuffed(_)] | [:wager_sealed(_)] { return }

  time = time_to_move(current.phase) else return @end_game()
  @waiting_since = Clock.monotonic()
  for seat in current.awaited_seats() {
    @tell(seat, "{words.prompt(current, seat)}  [{time.seconds()}s]")
  }
}
