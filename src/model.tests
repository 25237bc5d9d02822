// A plain model of when the shopkeeper moves, and of how long seats and games are kept. It's
// written from NOTES.md, and shares only the game's rules and words with the server.
import ./game { Game, Move, Phase, PlayerCount }
import ./words

pub type Whereabouts = here | cut_off(at: MonotonicTime) | gone

// The players' names are p0, p1 and so on.
pub data Model {
  game: Game,
  players: List<Whereabouts>,
  waiting_since: MonotonicTime,
  said: List<Text> = [],  // to everyone who is here
}

pub fn start(players: PlayerCount) -> Model {
  Model {
    game: game.new(players),
    players: List.filled(players, :here),
    waiting_since: Clock.monotonic(),
  }
}

pub fn Model.names(self) -> List<Text> { List.filled_by(@players.size, seat => "p{seat}") }

// A game that's over or dropped isn't on.
pub fn Model.is_on(self) -> Bool { @game.phase is not :over and @players.any(it => it != :gone) }

pub fn Model.cut_off(edit self, seat: Size) {
  @players[seat] = :cut_off(Clock.monotonic())
  @said.push("p{seat} is cut off. The seat is held for 90 seconds.")
}

pub fn Model.leave(edit self, seat: Size) {
  @players[seat] = :gone
  @said.push("p{seat} has left, so the shopkeeper will play that seat.")
}

pub fn Model.come_back(edit self, seat: Size) {
  @players[seat] = :here
  @said.push("p{seat} is back.")
}

pub fn Model.play(edit self, seat: Size, move: Move) {
  before = stage(@game)
  events = @game.play(seat, move) catch _ { panic("the model's move was refused") }
  for event in events { @said.push(words.narrate(event, @game, @names())) }
  if stage(@game) != before { @waiting_since = Clock.monotonic() }
}

pub fn Model.play_for_those_gone(edit self) {
  while @is_on()
      and @game.awaited_seats().first_where(seat => @players[seat] is :gone) is some(seat) {
    if @game.phase is :choosing and Clock.monotonic() - @waiting_since < 5s { return }
    @play(seat, @game.default_move(seat))
  }
}

// Happens once a second.
pub fn Model.check_time(edit self) {
  now = Clock.monotonic()
  if @is_on() and now - @waiting_since >= promised_time(@game.phase) {
    for seat in @game.awaited_seats() {
      @said.push("p{seat} is out of time, so the shopkeeper steps in.")
      @play(seat, @game.default_move(seat))
    }
  }

  for seat in 0..@players.size {
    if @is_on() and @players[seat] is :cut_off(at) and now - at >= 90s { @leave(seat) }
  }

  @play_for_those_gone()
}

// This changes whenever a game begins to wait for something new.
pub fn stage(now: Game) -> (Int, Int, Phase, Int) {
  (now.round, now.shaker(), now.phase, now.shaken().size)
}

// The limits in NOTES.md.
pub table promised_time(phase: Phase) -> Duration {
  :stuffing            => 90s
  :choosing            => 60s
  :wagering(_)         => 45s
  :shaking(_) or :over => 15s
}
