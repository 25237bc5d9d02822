// Seats and their keys: who is in each, and how a player leaves, is cut off and comes back.
part of room

const hold_time = 90s

pub const goodbye = "Goodbye."

// Outside a game, every seat's player is connected or a computer.
type Presence = connected(ClientId) | held(until: MonotonicTime) | left | computer

type Seat {
  name: Name,
  key: Text?,  // lets a person come back on a new connection
  presence: Presence,
  missed_last_move: Bool = false,  // while connected, and leaving aside missed shakes
}

fn Seat.client(self) -> ClientId? {
  if @presence is :connected(client) { client } else { none }
}

fn Seat.is_computer(self) -> Bool { @presence is :computer }

fn Seat.has_key(self, key: Str) -> Bool { @key is some(own) and sha256.constant_time_eq(own, key) }

fn Seat.hold_has_run_out(self, now: MonotonicTime) -> Bool {
  @presence is :held(until) and now >= until
}

fn Room.names(self) -> List<Text> { @seats.map(seat => Text(seat.name)) }

fn Room.seat_of(self, client: ClientId) -> Size {
  @seats.find_where(seat => seat.client() == client) else panic("the client isn't in this room")
}

// Whether no person is connected or has a seat held.
pub fn Room.is_deserted(self) -> Bool { @seats.all(seat => seat.presence is :left | :computer) }

pub fn Room.has_connections(self) -> Bool { @seats.any(seat => seat.presence is :connected(_)) }

// For a client who has typed `quit`.
pub fn Room.leave(edit self, client: ClientId) {
  seat = @seat_of(client)
  @tell_last(seat, goodbye)
  if @playing is none {
    @give_up_seat(seat)
  } else {
    @hand_to_shopkeeper(seat)
    @make_due_moves(Clock.monotonic())
  }
}

// The seat stays, since its coins are in the pig and its wager stands.
fn Room.hand_to_shopkeeper(edit self, seat: Size) {
  proved require @seats.get(seat)?.presence != :computer

  @seats[seat].presence = :left
  @tell_everyone("{@seats[seat].name} has left, so the shopkeeper will play that seat.")
}

// For a client whose connection has ended without a `quit`.
pub fn Room.cut_off(edit self, client: ClientId) {
  // Being cut off makes no move and wins no time. The seat is held for 90 seconds from now.
  claim @waiting_since == old @waiting_since and identical(@playing, old @playing)
  claim if @playing is not none {
    any Clock.monotonic returned now {
      @seats[(old self).seat_of(client)].presence == :held(now + 90s)
    }
  }

  seat = @seat_of(client)
  if @playing is none { @give_up_seat(seat) } else { @hold(seat) }
}

fn Room.hold(edit self, seat: Size) {
  proved require @seats.get(seat)?.presence != :computer

  @seats[seat].presence = :held(Clock.monotonic() + hold_time)
  @tell_everyone(
    "{@seats[seat].name} is cut off. The seat is held for {hold_time.seconds()} seconds."
  )
}

// It has the seat's key, so it's only for the player in that seat.
fn Room.back_line(self, seat: Seat) -> Text {
  "back {@name} {seat.key else panic("a computer has no key")}"
}

// Gives a client the seat that has this key, or returns false if none has. Any client that's still
// in it has to go, since a connection can be dead for a long time before the server finds out.
pub fn Room.come_back(edit self, client: ClientId, key: Str) -> Bool {
  // Coming back wins no more time, and changes nothing in the game.
  claim @waiting_since == old @waiting_since and identical(@playing, old @playing)

  // Only a seat's whole key opens it, and no other seat changes hands.
  claim result == (old @seats).any(it => it.key == key)
  claim result or identical(self, old self)
  claim if result {
    @seats.any(
      it => it.key == key and it.presence == :connected(client) and not it.missed_last_move
    )
  }

  claim @seats.size == old @seats.size
    and every at, before in old @seats { before.key == key or @seats[at] == before }

  seat = @seats.find_where(it => it.has_key(key)) else return false
  @tell_last(seat, "! You've come back on another connection.")
  @seats[seat].presence = :connected(client)
  @seats[seat].missed_last_move = false
  @tell_everyone("{@seats[seat].name} is back.")
  @tell(seat, @look(seat))
  true
}
