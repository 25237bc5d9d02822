// One room: who sits in it, and what each of them is told.
part room/seats, room/lobby, room/timing, room/missed_moves

import codec
import sha256
import ./command { Name, Request }
import ./computer
import ./game { Event, Game, Move, Phase, PlayerCount, max_players, min_players }
import ./words

pub type ClientId = Int

// Whole lines of text for one client. If `is_last` is set, the client is no longer in the room, and
// its connection is to end.
pub data Letter { to: ClientId, text: Text, is_last: Bool = false }

// Why a command changed nothing, in words for the player who typed it.
pub data Refused { reason: Text }

// How a game ended, for the players whose seats were held then.
pub type Ending { room: Name, pub readonly standings: Text, held: List<Seat> }
  claim every seat in @held { seat.presence is :held(_) }

pub fn Ending.is_owed_to(self, room: Name, key: Str, now: MonotonicTime) -> Bool {
  // It takes the whole key of one of this game's seats, and lasts for just the rest of its hold.
  claim result
    == (room == @room
      and @held.any(seat => seat.key == key and seat.presence is :held(until) and now < until))

  room == @room and @held.any(seat => seat.has_key(key) and not seat.hold_has_run_out(now))
}

// During a game, `seats` is in the order of its players.
pub type Room {
  name: Name,
  seats: List<Seat> = [],
  playing: Game? = none,
  waiting_since: MonotonicTime? = none,  // when the game asked for the moves that it now awaits
  pub readonly latest_start: MonotonicTime? = none,
  letters: List<Letter> = [],
  ending: Ending? = none,
}
  // Just the people have keys, so nobody can come back to a computer's seat.
  claim every seat in @seats { (seat.key is none) == (seat.presence is :computer) }

  // For as long as a game is on, every seat stays and keeps its key.
  claim every method {
    if old @playing is not none and @playing is not none { have_same_keys(old @seats, @seats) }
  }

// No seat changes, unless the game ends.
spec fn keeps_seats(before: Room, after: Room) -> Bool {
  after.playing is none or (before.playing is not none and identical(after.seats, before.seats))
}

spec fn have_same_keys(before: [Seat], after: [Seat]) -> Bool {
  before.size == after.size and every at, seat in before { after[at].key == seat.key }
}

pub fn new(name: Name) -> Room { Room { name } }

// Hands over all that the room has had to say since the last call.
pub fn Room.take_letters(edit self) -> List<Letter> { replace(edit @letters, []) }

// Hands over the ending of a game that has just ended, if a seat was held then.
pub fn Room.take_ending(edit self) -> Ending? { @ending.take() }

pub fn Room.ask(edit self, client: ClientId, request: Request) {
  // A look changes nothing, and only the player who asked hears the answer.
  claim if request is :look {
    identical(self, Room { ..old self, letters: @letters })
      and @letters.last() is some(answer)
      and answer.to == client
      and @letters == old @letters + [answer]
  }

  seat = @seat_of(client)
  match request {
    :start => @start(seat)
    :look => return @tell(seat, @look(seat))  // Moves that are due wait for the next check.
    :invite(name) => @invite(name)
    :dismiss(name) => @dismiss(name)
    :play(move) => {
      @play(seat, move)
      @seats[@seat_of(client)].missed_last_move = false  // Seats shift if the game has ended.
    }
  }

  @make_due_moves(Clock.monotonic())
}

fn Room.look(self, seat: Size) -> Text {
  current = @playing else return "{@seating()}\n{@lobby_prompt()}"
  words.look(current, seat, @names())
}

fn Room.play(edit self, seat: Size, move: Move) {
  claim keeps_seats(old self, self)

  // Whoever stuffs or wagers, those who have yet to do so get no more or less time for it.
  claim if move is :stuff(_) | :wager(_) and @playing?.phase == old @playing?.phase {
    @waiting_since == old @waiting_since
  }

  names = @names()
  edit current = @playing else fail Refused { reason: "The game hasn't started." }
  events = current.play(seat, move) catch refusal {
    fail Refused { reason: words.explain(refusal, current, names) }
  }

  @announce(events)
}

fn Room.move_for(edit self, seat: Size, now: MonotonicTime) {
  // No move is made for a player who is connected, or whose seat is held, until its time is up.
  proved require @seats.get(seat)?.presence == :left or (@deadline() is some(due) and now >= due)

  // The shopkeeper never steps in for a computer.
  proved require @seats.get(seat)?.presence != :computer

  // No toy is named in a turn's first 5 seconds.
  proved require if @playing?.phase == :choosing { has_waited(self, 5s, now) }

  claim keeps_seats(old self, self)

  @play(seat, @current_game().default_move(seat)) catch _ { panic("a default move was refused") }
}

fn Room.move_computer(edit self, seat: Size, now: MonotonicTime) {
  proved require @seats.get(seat)?.presence == :computer

  // It waits 5 seconds to name a toy, and 2 before each shake.
  proved require if @playing?.phase == :choosing { has_waited(self, 5s, now) }
  proved require if @playing?.phase is some(:shaking(_)) { has_waited(self, 2s, now) }

  claim keeps_seats(old self, self)

  move = computer.move(@current_game(), seat)
  @play(seat, move) catch _ { panic("a computer's move was refused") }
}

spec fn has_waited(room: Room, time: Duration, now: MonotonicTime) -> Bool {
  room.waiting_since is some(since) and now >= since + time
}

fn Room.current_game(self) -> read Game { @playing else panic("there's no game") }

// Tells everyone what has happened, and then prompts whoever has a new move to make.
fn Room.announce(edit self, events: [Event]) {
  current = copy @current_game()
  names = @names()
  for event in events { @tell_everyone(words.narrate(event, current, names)) }

  // After just one of these, the others are still thinking, and their time runs on.
  if events is [:stuffed(_)] | [:wager_sealed(_)] { return }

  time = time_to_move(current.phase) else return @end_game()
  @waiting_since = Clock.monotonic()
  for seat in current.awaited_seats() {
    @tell(seat, "{words.prompt(current, seat)}  [{time.seconds()}s]")
  }
}

fn Room.end_game(edit self) {
  // Everyone whose seat is held is owed the result, and nobody else is.
  claim @ending == old @ending
    or (@ending is some(ending) and ending.held.all(it => (old @seats).has(it)))
  claim every seat in old @seats {
    if seat.presence is :held(_) {
      @ending is some(ending) and ending.room == @name and ending.held.has(seat)
    }
  }

  held = @seats.filter(seat => seat.presence is :held(_))
  if not held.is_empty() {
    @ending = Ending { room: @name, standings: words.standings(@current_game(), @names()), held }
  }

  @playing = none
  @waiting_since = none
  @seats.retain(seat => seat.presence is :connected(_) | :computer)
  @tell_everyone(@lobby_prompt())
}

fn Room.tell(edit self, seat: Size, text: Str) {
  if @seats[seat].client() is some(client) { @letters.push(Letter { to: client, text }) }
}

fn Room.tell_everyone(edit self, text: Str) {
  for seat in 0..@seats.size { @tell(seat, text) }
}
