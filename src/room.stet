// One room: its state, the requests that its players make, and the letters that it sends them. Each
// of its other subjects has a part in room/.
part room/seats, room/lobby, room/moves, room/timing, room/missed_moves, room/results

import codec
import sha256
import ./command { Name, Request }
import ./computer
import ./game { Event, Game, Move, Phase, PlayerCount, max_players, min_players }
import ./words

pub type ClientId = Int

// Whole lines of text for one client. If `is_last` is set, the client is no longer in the room, and
// its connection is to end.
pub data Letter { to: ClientId, text: Text, is_last: Bool = false }

// Why a command changed nothing, in words for the player who typed it.
pub data Refused { reason: Text }

// During a game, `seats` is in the order of its players.
pub type Room {
  name: Name,
  seats: List<Seat> = [],
  playing: Game? = none,
  waiting_since: MonotonicTime? = none,  // when the game asked for the moves that it now awaits
  pub readonly latest_start: MonotonicTime? = none,
  letters: List<Letter> = [],
  owed_result: GameResult? = none,
}
  // Just the people have keys, so nobody can come back to a computer's seat.
  claim every seat in @seats { (seat.key is none) == (seat.presence is :computer) }

  // For as long as a game is on, every seat stays and keeps its key.
  claim every method {
    if old @playing is not none and @playing is not none { have_same_keys(old @seats, @seats) }
  }

spec fn have_same_keys(before: [Seat], after: [Seat]) -> Bool {
  before.size == after.size and every at, seat in before { after[at].key == seat.key }
}

pub fn new(name: Name) -> Room { Room { name } }

// Hands over all that the room has had to say since the last call.
pub fn Room.take_letters(edit self) -> List<Letter> { replace(edit @letters, []) }

pub fn Room.ask(edit self, client: ClientId, request: Request) {
  // A look changes nothing, and only the player who asked hears the answer.
  claim if request is :look {
    identical(self, Room { ..old self, letters: @letters })
      and @letters.last() is some(answer)
      and answer.to == client
      and @letters == old @letters + [answer]
  }

  seat = @seat_of(client)
  match request {
    :start => @start(seat)
    :look => return @tell(seat, @look(seat))  // Moves that are due wait for the next check.
    :invite(name) => @invite(name)
    :dismiss(name) => @dismiss(name)
    :play(move) => {
      @play(seat, move)
      @seats[@seat_of(client)].missed_last_move = false  // Seats shift if the game has ended.
    }
  }

  @make_due_moves(Clock.monotonic())
}

fn Room.look(self, seat: Size) -> Text {
  current = @playing else return "{@seating()}\n{@lobby_prompt()}"
  words.look(current, seat, @names())
}

fn Room.current_game(self) -> read Game { @playing else panic("there's no game") }

fn Room.tell(edit self, seat: Size, text: Str) {
  if @seats[seat].client() is some(client) { @letters.push(Letter { to: client, text }) }
}

// Tells whoever is connected in this seat why their connection is ending. The caller then has to
// take them out of the seat.
fn Room.tell_last(edit self, seat: Size, text: Str) {
  client = @seats[seat].client() else return
  @letters.push(Letter { to: client, text, is_last: true })
}

fn Room.tell_everyone(edit self, text: Str) {
  for seat in 0..@seats.size { @tell(seat, text) }
}
