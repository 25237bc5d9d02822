// A room between games: people join, computers are invited and dismissed, and someone starts.
part of room

const try_another_room = "Name another: join NAME ROOM."
const only_between_games = "Computers only come and go between games."

pub fn Room.join(edit self, client: ClientId, name: Name) {
  // Nobody can guess a seat's key, since it's 16 random bytes that were drawn for that seat.
  claim if succeeds { Random.bytes.calls.size == 1 }
  claim every Random.bytes(count) returned drawn {
    count == 16 and @seats.last() is some(seat) and seat.key == codec.hex(drawn)
  }

  // Only people can keep a person out, no person loses their seat, and a refusal removes nobody.
  claim succeeds == (old @playing is none and has_place_for(old @seats, name))
  claim every seat in old @seats { seat.presence is :computer or @seats.has(seat) }
  claim if fails { identical(self, old self) }

  if @playing is not none {
    fail Refused { reason: "A game is on in that room. {try_another_room}" }
  }

  is_full = @seats.size >= max_players
  last_computer = @seats.find_last_where(seat => seat.is_computer())
  if is_full and last_computer is none {
    fail Refused { reason: "That room is full. {try_another_room}" }
  }

  @refuse_if_taken(name)
  if is_full and last_computer is some(at) { @give_up_seat(at) }
  seat = Seat { name, key: codec.hex(Random.bytes(16)), presence: :connected(client) }
  text = "To take this seat from another connection, type: {@back_line(seat)}"
  @letters.push(Letter { to: client, text })
  @sit_down(seat)
}

spec fn has_place_for(seats: [Seat], name: Name) -> Bool {
  seats.all(seat => seat.name != name)
    and (seats.size < 6 or seats.any(seat => seat.presence is :computer))
}

fn Room.invite(edit self, name: Name) {
  if @playing is not none { fail Refused { reason: only_between_games } }
  if @seats.size >= max_players { fail Refused { reason: "This room is full." } }
  @refuse_if_taken(name)
  @sit_down(Seat { name, key: none, presence: :computer })
}

fn Room.dismiss(edit self, name: Name) {
  claim every seat in old @seats { seat.presence is :computer or @seats.has(seat) }

  if @playing is not none { fail Refused { reason: only_between_games } }
  seat = @seats.find_where(it => it.name == name and it.is_computer())
    else fail Refused { reason: "No computer here has that name." }
  @give_up_seat(seat)
}

fn Room.start(edit self, seat: Size) {
  if @playing is not none { fail Refused { reason: "The game has already started." } }
  players = PlayerCount.of(@seats.size)
    else fail Refused { reason: "It takes {min_players} to play. {@lobby_prompt()}" }
  @playing = game.new(players)
  @latest_start = Clock.monotonic()
  @tell_everyone("{@seats[seat].name} starts the game.")
  for other in 0..@seats.size {
    if @seats[other].is_computer() { continue }
    @seats[other].missed_last_move = false
    @tell(other, "If you're cut off, connect again and type: {@back_line(@seats[other])}")
  }

  @announce([:round_began(1)])
}

fn Room.refuse_if_taken(self, name: Name) {
  if @seats.any(seat => seat.name == name) { fail Refused { reason: "That name is taken here." } }
}

fn Room.sit_down(edit self, seat: Seat) {
  require @playing is none
  proved require (seat.key is none) == (seat.presence is :computer)

  @seats.push(seat)
  @tell_everyone("{seat.label()} sits down. {@seating()}")
  @tell_everyone(@lobby_prompt())
}

fn Room.give_up_seat(edit self, seat: Size) {
  require @playing is none

  name = @seats.remove(seat).name
  @tell_everyone("{name} has left.")
  @tell_everyone(@lobby_prompt())
}

fn Seat.label(self) -> Text {
  if @is_computer() { "{@name} (computer)" } else { @name }
}

fn Room.seating(self) -> Text { "Seated: {@seats.map(seat => seat.label()).join(", ")}." }

fn Room.lobby_prompt(self) -> Text {
  if @seats.size >= min_players { return "> When everyone is here, type: start" }
  missing = (min_players - @seats.size).with_noun("more player", "more players")
  "Waiting for {missing}.\n> To add a computer player, type: invite NAME"
}
