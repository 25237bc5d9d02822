import clock { FakeRandom }
import random
import tasks
import ./fixtures { FirstStuffing }
import ./game { Stuffing }
import ./model { promised_time, stage }
import ./payment { Coin }
import ./shop { Side, Toy, Wager }

const ann = 0
const bo = 1
const cy = 2

fn Seat.persons_key(self) -> Text { @key else panic("a computer has no key") }

fn started() -> Room {
  var room = new("parlor")
  room.join(ann, "ann")
  room.join(bo, "bo")
  room.join(cy, "cy")
  room.ask(ann, :start)
  _ = room.take_letters()  // They have the keys, which differ each time.
  room
}

// Makes the moves, with bo looking after each, and returns all that bo is told.
fn Room.heard_by_bo(edit self, moves: [(ClientId, Move)]) -> List<Letter> {
  for (client, move) in moves {
    @ask(client, :play(move))
    @ask(bo, :look)
  }

  @take_letters().filter(letter => letter.to == bo)
}

fn before_wagers_close(anns: Stuffing, cys: Stuffing, cys_wager: Wager) -> List<Letter> {
  var room = started()
  room.heard_by_bo([
    (ann, :stuff(anns)),
    (bo, :stuff([1, 3, 5, 7])),
    (cy, :stuff(cys)),
    (ann, :choose(:kite)),
    (cy, :wager(cys_wager)),
  ])
}

test "what a player hears doesn't depend on others' coins or sealed wagers" (
  anns: FirstStuffing,
  cys: FirstStuffing,
  wager: Wager,
) {
  expect before_wagers_close(anns, cys, wager)
    == before_wagers_close([1, 1, 1, 3], [7, 9, 9, 9], :pass)
}

fn whole_turn(anns: Stuffing, cys: Stuffing) -> List<Letter> {
  var room = started()
  for _ in 0..4 { Random.below.answer_next(0) }  // bo's coins fall, since they went in first.
  moves: List<(ClientId, Move)> = [
    (bo, :stuff([5, 7, 9, 9])),
    (ann, :stuff(anns)),
    (cy, :stuff(cys)),
    (ann, :choose(:kite)),
    (bo, :wager(:pass)),
    (cy, :wager(:pass)),
  ]
  room.heard_by_bo(moves + List.filled(4, (ann, Move.shake)))
}

test "a turn doesn't give away who put in which coins" (anns: FirstStuffing, cys: FirstStuffing) {
  heard = whole_turn(anns, cys)
  expect heard.any(letter => letter.text.contains("The true odds"))
  expect heard == whole_turn(cys, anns)
}

// Comes back, so as not to be cut off at the next time-out.
fn Room.stay(edit self, client: ClientId) {
  expect @come_back(client, @seats[@seat_of(client)].persons_key())
}

test "when a game ends, an empty seat's key stops working, and the rest can play afresh" {
  var room = started()
  key = room.seats[bo].persons_key()
  room.leave(bo)
  while room.deadline() is some(due) {
    for client in [ann, cy] { room.stay(client) }
    _ = tasks.sleep(due - Clock.monotonic())
    room.keep_time(due)
  }

  expect room.names() == ["ann", "cy"]
  expect not room.come_back(7, key)
  room.join(7, "bo")
  expect not room.come_back(8, key)
  room.ask(cy, :start)
  expect room.playing == game.new(3)
  expect room.deadline() == Clock.monotonic() + 90s
}

test "a computer isn't out of time, however late the check comes" {
  var room = new("parlor")
  room.join(ann, "ann")
  for request in [Request.invite("rex"), :invite("sue"), :start] { room.ask(ann, request) }
  while room.playing is not none {
    room.stay(ann)
    _ = tasks.sleep(2m)
    room.keep_time(Clock.monotonic())
  }

  for letter in room.take_letters() {
    expect not letter.text.contains("out of time") or letter.text.starts_with("ann is")
  }
}

test "a look makes no move, even one that's due at the next check of the time" {
  var room = started()
  for client in [ann, bo, cy] { room.ask(client, :play(:stuff([1, 3, 5, 7]))) }
  room.leave(ann)
  _ = room.take_letters()
  _ = tasks.sleep(5s)
  before = copy room.playing
  room.ask(bo, :look)
  expect room.playing == before
  expect room.take_letters().map(letter => letter.to) == [bo]

  room.keep_time(Clock.monotonic())
  expect room.current_game().phase == :wagering(:drum)
}

// Seats ann, bo and rex, and starts a game in which rex draws from these positions in his purse.
fn started_with_rex(draws: [Int]) -> Room {
  var room = new("parlor")
  room.join(ann, "ann")
  room.join(bo, "bo")
  room.ask(ann, :invite("rex"))
  for at in draws { Random.below.answer_next(at) }
  room.ask(ann, :start)
  room
}

fn Room.wagers_that_close(edit self, last: ClientId) -> Text {
  @ask(last, :play(:wager(:pass)))
  told = @take_letters().map(letter => copy letter.text)
  told.first_where(text => text.starts_with("Wagers are closed")) else panic("they're still open")
}

test "a computer's wager is sealed until everyone has made theirs" {
  var room = started_with_rex([0, 0, 0, 0])  // 1 1 1 3
  for at in [0, 0, 0, 1] { Random.below.answer_next(at) }
  turn: List<(ClientId, Move)> = [
    (ann, :stuff([1, 5, 7, 9])),
    (bo, :stuff([3, 5, 7, 9])),
    (ann, :choose(:yoyo)),
    (bo, :wager(:pass)),
  ]
  heard = room.heard_by_bo(turn + List.filled(4, (ann, Move.shake)))
  expect heard.any(letter => letter.text.contains("ann pays 1 + 1 + 1 + 1 for the yoyo"))

  room.ask(bo, :play(:choose(:drum)))
  about_rex = room.take_letters().filter(letter => letter.text.contains("rex"))
  expect about_rex
    == [ann, bo].map(to => Letter { to, text: "rex has a word with the shopkeeper." })
  expect room.wagers_that_close(ann) == "Wagers are closed: ann passes, rex bets yes x2."
}

// All that ann and bo are told, without their keys, while bo has yet to wager on the first toy.
fn beside_rex(draws: [Int], toy: Toy) -> List<Letter> {
  var room = started_with_rex(draws)
  for client in [ann, bo] { room.ask(client, :play(:stuff([1, 3, 5, 7]))) }
  room.ask(ann, :play(:choose(toy)))
  for client in [ann, bo] { room.ask(client, :look) }
  room.take_letters().filter(letter => not letter.text.contains("type: back parlor "))
}

type Draw = Int where 0 <= it < 12

test "what people hear doesn't depend on a computer's coins or sealed wager" (
  draws: [Draw; 4],
  toy: Toy,
) {
  expect beside_rex(draws.map(at => Int(at)), toy) == beside_rex([0, 0, 0, 0], toy)
}

// A game whose players act at random: in turn or out of it, on time or late, leaving, being cut off
// and coming back. Their names are p0, p1 and so on, and any computers sit last.
type Session {
  room: Room,
  rng: random.Rng,
  next_client: ClientId,
  fewest_present: Int = 1,
  planned: List<Step> = [],  // These are taken, last first, before any random step.
}

type Step =
  | send(seat: Size, request: Request)
  | leave(seat: Size)
  | cut_off(seat: Size)
  | come_back(seat: Size)
  | wait(Duration)

fn Session.new(people: Size, seed: u64, computers: Size = 0) -> Session {
  var room = new("parlor")
  for seat in 0..people { room.join(seat, "p{seat}") }
  for seat in people..people + computers { room.ask(0, :invite("p{seat}")) }
  room.ask(0, :start)
  Session { room, rng: random.new(seed), next_client: people }
}

fn Session.people(self) -> Size { @room.seats.count(seat => not seat.is_computer()) }

fn Session.pick_step(edit self, current: Game) -> Step {
  if @planned.pop() is some(step) { return step }

  // A time-out mustn't leave too few present either.
  at_risk = @room.seats.find_where(it => it.client() is not none and it.missed_last_move)
  if at_risk is some(seat) and @safely_present() < @fewest_present { return :come_back(seat) }

  awaited = current.awaited_seats()
  anyone = @rng.below(current.players.size)
  seat = if @rng.chance(0.6) { awaited[@rng.below(awaited.size)] } else { anyone }
  if @room.seats[seat].is_computer() { return :wait(Duration.from_seconds(@rng.between(1, 5))) }
  if @room.seats[seat].client() is none { return :come_back(seat) }
  match @rng.below(13) {
    0 if @can_spare_a_player() => :leave(seat)
    1 => :come_back(seat)
    2 | 3 => :wait(Duration.from_seconds(@rng.between(1, 70)))
    4 => :send(seat, :look)
    5 => :send(seat, :start)
    6 => {
      phases: List<Phase> = [:stuffing, :choosing, :wagering(:kite), :shaking(:kite)]
      :send(seat, :play(@pick_move(phases[@rng.below(4)], current.secrets(seat).purse)))
    }
    7 if @can_spare_a_player() => :cut_off(seat)
    else => :send(seat, :play(@pick_move(current.phase, current.secrets(seat).purse)))
  }
}

// A move of the right kind for this phase, though it may be refused.
fn Session.pick_move(edit self, phase: Phase, purse: [Coin]) -> Move {
  match phase {
    :stuffing => :stuff(@rng.sample(purse + [9], 4))
    :choosing => :choose(Toy.all[@rng.below(Toy.all.size)])
    :wagering(_) => :wager(:bet(Side.all[@rng.below(2)], @rng.between(1, 3)))
    :shaking(_) | :over => :shake
  }
}

// Takes a step, and returns what it made the room say, with any refusal.
fn Session.take_step(edit self, step: Step) -> List<Letter> {
  match step {
    :send(seat, request) => {
      client = @client_in(seat)
      @room.ask(client, request) catch refused {
        @room.letters.push(Letter { to: client, text: refused.reason })
      }
    }
    :leave(seat) => @room.leave(@client_in(seat))
    :cut_off(seat) => @room.cut_off(@client_in(seat))
    :come_back(seat) => {
      expect @room.come_back(@next_client, @room.seats[seat].persons_key())
      @next_client += 1
    }
    :wait(time) => {
      _ = tasks.sleep(time)
      @room.keep_time(Clock.monotonic())
    }
  }

  @room.take_letters()
}

// How many players are connected, and would still be after the next time-out.
fn Session.safely_present(self) -> Size {
  @room.seats.count(seat => seat.client() is not none and not seat.missed_last_move)
}

fn Session.can_spare_a_player(self) -> Bool {
  @room.seats.count(seat => seat.client() is not none) > @fewest_present
}

fn Session.client_in(self, seat: Size) -> ClientId {
  @room.seats[seat].client() else panic("that player isn't connected")
}

test "whatever the players do, each move gets its own time and no more" (
  players: PlayerCount,
  seed: u64,
) {
  var session = Session(players, seed), due = Clock.monotonic() + 90s
  while copy session.room.playing is some(before) {
    expect session.room.is_overdue(due) and not session.room.is_overdue(due - 1ms)
    presences = session.room.seats.map(seat => seat.presence)
    is_paused = before.awaited_seats().any(seat => presences[seat] is :left)
    if is_paused {
      expect before.phase is :choosing and Clock.monotonic() < due - 55s
    }

    step = session.pick_step(before)
    _ = session.take_step(step)
    after = session.room.playing else break
    if step is :wait(_) {
      now = Clock.monotonic()
      is_hold_over =
        before.awaited_seats().any(seat => presences[seat] is :held(until) and now >= until)
      if now >= due or (is_paused and now >= due - 55s) {
        expect stage(after) != stage(before)
      } else if not is_hold_over {
        expect after == before
      }
    }

    if stage(after) != stage(before) { due = Clock.monotonic() + promised_time(after.phase) }
  }

  expect not session.room.is_overdue(due + 24h)
}

// Has everyone but the silent player come back if need be, and make each move at once.
fn Session.play_around(edit self, silent: Size) {
  while @room.playing is some(current)
      and current.awaited_seats()
          .first_where(it => it != silent and not @room.seats[it].is_computer())
        is some(seat) {
    move = current.default_move(seat)
    _ = @take_step(:come_back(seat))
    _ = @take_step(:send(seat, :play(move)))
  }
}

test "someone who stops answering costs at most two time limits, one turn's shakes and one hold" (
  players: PlayerCount,
  seed: u64,
) {
  computers = Int(seed % 5) % (players - 1)
  var session = Session(players - computers, seed, computers)
  silent = session.rng.below(session.people())
  for _ in 0..session.rng.below(200) {
    _ = session.take_step(session.pick_step(copy session.room.playing else return))
  }

  if session.room.playing is none { return }
  for seat in 0..session.people() { _ = session.take_step(:come_back(seat)) }

  // What the others have waited for while the player was connected, and for how long since.
  var moves = List<(Int, Int, Phase, Int)>(), turns_of_shakes = List<Int>(), held_for = 0s
  loop {
    session.play_around(silent)
    current = copy session.room.playing else break
    if current.is_waiting_for(silent) {
      match session.room.seats[silent].presence {
        :connected(_) if current.phase is :shaking(_) => turns_of_shakes.push_unique(current.round)
        :connected(_) => moves.push_unique(stage(current))
        :held(_) => held_for += 1s
        :left | :computer => expect current.phase is :choosing  // for the shopkeeper's 5 seconds
      }
    }

    _ = session.take_step(:wait(1s))
  }

  expect moves.size <= 2 and turns_of_shakes.size <= 1 and held_for <= 90s
}

// Counts each purse as a careful player would on paper, from what's told after each round.
test "whatever the players do, a look shows the others' purses less the coins that were revealed" (
  players: PlayerCount,
  seed: u64,
) {
  computers = Int(seed % 5) % (players - 1)
  var session = Session(players - computers, seed, computers)
  var on_paper = List.filled(players, "1 1 1 3 3 3 5 5 5 7 7 7 9 9 9".words().map(it => Text(it)))
  while copy session.room.playing is some(current) {
    lines = List.filled_by(players, seat => "p{seat}'s purse: {on_paper[seat].join(" ")}")
    for seat in 0..players {
      shown = session.room.look(seat).lines().map(line => Text(line))
      expect shown[1..players] == lines[..seat] + lines[seat + 1..]
      expect shown.count(line => line.contains("'s purse")) == players - 1
    }

    letters = session.take_step(session.pick_step(current))
    listener = session.room.seats.filter_map(seat => seat.client())[0]
    for letter in letters.filter(it => it.to == listener) {
      for line in letter.text.lines() {
        [name, "put", "in", a, b, c, d] = line.words().list() else continue
        edit purse = on_paper[name.strip_prefix("p")?.to_int() else continue]
        for coin in [a, b, c, d] { purse.remove(purse.find(coin) else panic("it was spent")) }
      }
    }
  }
}

type Round = Int where 1 <= it <= 3
type SecretKind = own_stuffing | shopkeepers_stuffing | wager

// The one thing that differs between two runs of a session. `seat` and `turn` wrap around.
data Secret { kind: SecretKind, round: Round, seat: u8, turn: u8 }

// Has the owner make the secret move, one way or the other, if now is its time.
fn Session.act_in_secret(
  edit self,
  current: Game,
  secret: Secret,
  is_other_way: Bool,
) -> List<Letter>? {
  players = current.players.size
  owner = secret.seat % @people()
  if current.round != secret.round or not current.is_waiting_for(owner) { return none }
  if @room.seats[owner].presence is :held(_) { return none }  // They can act once they're back.
  match (secret.kind, current.phase) {
    (:own_stuffing, :stuffing) => {
      // The two ways often share some coins, so that the same ones can go on falling.
      coins = @rng.sample(current.secrets(owner).purse, 7)
      shared = 1 + @rng.below(3)
      moves: List<Move> = if is_other_way {
        [:stuff([9, 9, 9, 9]), :stuff(coins[..shared] + coins[4..8 - shared])]
      } else {
        [:stuff(copy coins[..4])]
      }

      moves.flat_map(move => @take_step(:send(owner, :play(move))))
    }
    (:shopkeepers_stuffing, :stuffing) if @can_spare_a_player() => {
      for at in [0, 0, 0, if is_other_way { 3 } else { 0 }] { Random.below.answer_next(at) }
      @take_step(:leave(owner))
    }
    (:wager, :wagering(_))
        if current.shaker() == secret.turn % players and current.players[owner].marbles >= 24 => {
      wager = if is_other_way { Wager.bet(Side.all[secret.turn / 8 % 2], 3) } else { Wager.pass }
      @take_step(:send(owner, :play(:wager(wager))))
    }
    else => none
  }
}

// Random steps seldom do all this before a secret is out: everyone comes back and so has a look,
// and then the owner leaves.
fn Session.plan_prying(edit self, owner: Size) {
  if @rng.chance(0.5) { return }
  @planned = [Step.leave(owner)] + List.filled_by(@people(), seat => Step.come_back(seat))
}

// The lines that one step sent to each seat.
type Heard { lines: List<List<Text>> }

// What everyone but the secret's owner hears at each step, until the secret's round is over.
fn overhear(
  people: Size,
  computers: Size,
  seed: u64,
  secret: Secret,
  is_other_way: Bool,
) -> List<Heard> {
  with Random = FakeRandom { seed } {
    var session = Session(people, seed, computers), steps = List<Heard>()
    var seat_of_client = List.filled_by(people, seat => seat)
    session.fewest_present = 2  // so that someone besides the owner is always listening
    keys = session.room.seats[..people].map(seat => seat.persons_key())
    while copy session.room.playing is some(now) and now.round <= secret.round {
      letters = if session.act_in_secret(now, secret, is_other_way) is some(sent) {
        session.plan_prying(secret.seat % people)
        sent
      } else {
        step = session.pick_step(now)
        if step is :come_back(seat) { seat_of_client.push(seat) }
        session.take_step(step)
      }

      var lines = List.filled(people, List<Text>())
      for letter in letters {
        seat = seat_of_client[letter.to]
        expect keys.all(key => key == keys[seat] or not letter.text.contains(key))
        lines[seat] += letter.text.lines().map(line => without_odds(line))
      }

      lines[secret.seat % people] = []
      steps.push(Heard { lines })
    }

    steps
  }
}

// The true odds are meant to be a clue.
fn without_odds(line: Str) -> Text {
  if line.starts_with("The true odds were ") { line.cut('.').1 else "" } else { line }
}

// Checks the first line that differs between what one player heard in the two runs.
fn expect_fair_difference(a: [Text], b: [Text], kind: SecretKind, owner: Int) {
  if a == b { return }
  var at = 0
  while at < a.size and a.get(at) == b.get(at) { at += 1 }
  (line, other_line) = (a.get(at) else "", b.get(at) else "")
  if kind is :wager {
    expect line.starts_with("Wagers are closed: ") and other_line.starts_with("Wagers are closed: ")
  } else if line.starts_with("Clink! ") {
    expect other_line.starts_with("Clink! ") and line.cut('.').0 != other_line.cut('.').0
    expect [line, other_line].all(it => it.cut('.').0.size == "Clink! Out falls a 1".size)
  } else {
    expect line.starts_with("  p{owner} put in ")
    expect at > owner and a[at - owner - 1].ends_with("Now it can be told:")
  }
}

fn expect_secret_kept(people: Size, computers: Size, seed: u64, secret: Secret) {
  one_way = overhear(people, computers, seed, secret, false)
  other_way = overhear(people, computers, seed, secret, true)
  for step, heard in one_way {
    if heard == other_way[step] { continue }
    for seat, lines in heard.lines {
      expect_fair_difference(lines, other_way[step].lines[seat], secret.kind, secret.seat % people)
    }

    return
  }
}

test "a secret changes nothing that others hear, until another coin falls or it's time to tell" (
  players: PlayerCount,
  seed: u64,
  secret: Secret,
) {
  expect_secret_kept(players, 0, seed, secret)
}

// The others hear each toy that a computer names, and each wager that it makes.
test "nor does a person's secret change what a computer does" (
  players: PlayerCount,
  seed: u64,
  secret: Secret,
) {
  computers = 1 + Int(seed % 4) % (players - 2)
  expect_secret_kept(players - computers, computers, seed, secret)
}
