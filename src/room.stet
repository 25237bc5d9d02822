// One room: who sits in it, and what each of them is told.
import ./command { Name }

const max_players = 6

pub type ClientId = Int

// Whole lines of text for one client.
pub data Letter { to: ClientId, text: Text }

// Why a command changed nothing, in words for the player who typed it.
pub data Refused { reason: Text }

type Seat { name: Name, client: ClientId }

pub type Room { seats: List<Seat> = [], letters: List<Letter> = [] }

pub fn new() -> Room { Room {} }

pub fn Room.is_deserted(self) -> Bool { @seats.is_empty() }

// Hands over all that the room has had to say since the last call.
pub fn Room.take_letters(edit self) -> List<Letter> { replace(edit @letters, []) }

pub fn Room.join(edit self, client: ClientId, name: Name) {
  if @seats.size >= max_players {
    fail Refused { reason: "That room is full. {try_another_room}" }
  }

  if @seats.any(seat => seat.name == name) { fail Refused { reason: "That name is taken here." } }

  @seats.push(Seat { name, client })
  @tell_everyone("{name} sits down. Seated: {@names().join(", ")}.")
}

const try_another_room = "Name another: join NAME ROOM."

pub fn Room.leave(edit self, client: ClientId) {
  seat = @seats.remove(@seat_of(client))
  @tell_everyone("{seat.name} has left.")
}

fn Room.names(self) -> List<Text> { @seats.map(seat => Text(seat.name)) }

fn Room.seat_of(self, client: ClientId) -> Size {
  @seats.find_where(seat => seat.client == client) else panic("the client isn't in this room")
}

fn Room.tell(edit self, seat: Size, text: Str) {
  @letters.push(Letter { to: @seats[seat].client, text })
}

fn Room.tell_everyone(edit self, text: Str) {
  for seat in 0..@seats.size { @tell(seat, text) }
}
