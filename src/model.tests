// A plain model of when the shopkeeper moves, of how and when computers do, and of how long seats
// and games are kept. It's written from NOTES.md and README.md, and shares only the game's rules,
// odds and words with the server.
import ./game { Game, Move, Phase, PlayerCount }
import ./odds
import ./payment { Coin }
import ./shop { Side, Toy, Wager }
import ./words

pub type Whereabouts = here | cut_off(at: MonotonicTime) | gone | computer

// The players' names are p0, p1 and so on.
pub data Model {
  game: Game,
  players: List<Whereabouts>,
  waiting_since: MonotonicTime,
  missed: List<Int>,      // how many moves in a row each player has run out of time for
  said: List<Text> = [],  // to everyone who is here
  paid: List<Coin> = [],  // in the sales that were announced in this round
}

pub fn start(players: PlayerCount, computers: [Size] = []) -> Model {
  var model = Model {
    game: game.new(players),
    players: List.filled(players, :here),
    waiting_since: Clock.monotonic(),
    missed: List.filled(players, 0),
  }

  for seat in computers { model.players[seat] = :computer }
  model
}

pub fn Model.names(self) -> List<Text> { List.filled_by(@players.size, seat => "p{seat}") }

// A game that's over or dropped isn't on.
pub fn Model.is_on(self) -> Bool {
  @game.phase is not :over and @players.any(it => it is :here | :cut_off(_))
}

pub fn Model.cut_off(edit self, seat: Size) {
  @players[seat] = :cut_off(Clock.monotonic())
  @said.push("p{seat} is cut off. The seat is held for 90 seconds.")
}

pub fn Model.leave(edit self, seat: Size) {
  @players[seat] = :gone
  @said.push("p{seat} has left, so the shopkeeper will play that seat.")
}

pub fn Model.come_back(edit self, seat: Size) {
  @players[seat] = :here
  @missed[seat] = 0
  @said.push("p{seat} is back.")
}

pub fn Model.play_own(edit self, seat: Size, move: Move) {
  @missed[seat] = 0
  @play(seat, move)
}

pub fn Model.play(edit self, seat: Size, move: Move) {
  before = stage(@game)
  events = @game.play(seat, move) catch _ { panic("the model's move was refused") }
  for event in events {
    @said.push(words.narrate(event, @game, @names()))
    if event is :bought(_, _, sale) { @paid += sale.paid }
    if event is :round_began(_) { @paid = [] }
  }

  if stage(@game) != before { @waiting_since = Clock.monotonic() }
}

// Moves for the computers, and for those who are gone.
pub fn Model.play_unattended(edit self) {
  while @is_on()
      and @game.awaited_seats().first_where(seat => @players[seat] is :gone | :computer)
        is some(seat) {
    is_computer = @players[seat] is :computer
    waited = Clock.monotonic() - @waiting_since
    if @game.phase is :choosing and waited < 5s { return }
    if @game.phase is :shaking(_) and is_computer and waited < 2s { return }
    @play(seat, if is_computer { @computers_move(seat) } else { @game.default_move(seat) })
  }
}

pub fn Model.computers_move(self, seat: Size) -> Move {
  match @game.phase {
    :choosing => {
      ranked = @game.shelf.sorted_by(toy => (-@chance(seat, toy) * toy.prize, toy.price))
      :choose(ranked[0])
    }
    :wagering(toy) => :wager(@computers_wager(seat, toy))
    else => @game.default_move(seat)
  }
}

fn Model.computers_wager(self, seat: Size, toy: Toy) -> Wager {
  chance = @chance(seat, toy)
  guess = toy.guess * certainty / 10
  (side, cost) = if chance > guess { (Side.yes, Int(toy.guess)) } else { (Side.no, 10 - toy.guess) }
  for slips in reverse 1..4 {
    is_wanted = (chance - guess).abs() >= slips * certainty / 20
    if is_wanted and slips * cost <= @game.players[seat].marbles { return :bet(side, slips) }
  }

  :pass
}

// Every number up to 29, the most coins in a picture, divides this. So a chance is a whole number
// of its parts.
const certainty = 16 * 27 * 25 * 7 * 11 * 13 * 17 * 19 * 23 * 29

fn Model.chance(self, seat: Size, toy: Toy) -> Int {
  own = @game.secrets(seat).stuffing
  kinds: List<Coin> = [1, 3, 5, 7, 9]
  picture = kinds.flat_map(kind => {
    supposed = own.count(coin => coin == kind) + @players.size - 1
    List.filled(max(supposed - @paid.count(coin => coin == kind), 0), kind)
  })

  chance = odds.of_paying(picture, 4, toy.price)
  expect certainty % chance.out_of == 0
  certainty / chance.out_of * chance.wins
}

// Happens once a second.
pub fn Model.check_time(edit self) {
  now = Clock.monotonic()
  if @is_on() and now - @waiting_since >= promised_time(@game.phase) {
    for seat in @game.awaited_seats() {
      @said.push("p{seat} is out of time, so the shopkeeper steps in.")
      if @game.phase is not :shaking(_) { @missed[seat] += 1 }
      if @players[seat] is :here and @missed[seat] == 2 { @cut_off(seat) }
      @play(seat, @game.default_move(seat))
    }
  }

  for seat in 0..@players.size {
    if @players[seat] is :cut_off(at) and now - at >= 90s {
      if @is_on() { @leave(seat) } else { @players[seat] = :gone }
    }
  }

  @play_unattended()
}

// What the key of a player who isn't here gets them, once the game is no longer on.
pub fn Model.answer_to_key(self, seat: Size) -> Text {
  if @players[seat] is :gone { return "! No seat has that key. The game may have ended.\n" }
  result = words.narrate(:game_ended, @game, @names())
  "{result.trim_start()}\n> Type join NAME to take a seat, or help for the rules.\n"
}

// This changes whenever a game begins to wait for something new.
pub fn stage(current: Game) -> (Int, Int, Phase, Int) {
  (current.round, current.shaker(), current.phase, current.shaken().size)
}

// The limits in NOTES.md.
pub table promised_time(phase: Phase) -> Duration {
  :stuffing            => 90s
  :choosing            => 60s
  :wagering(_)         => 45s
  :shaking(_) or :over => 15s
}
