import random
import tasks
import ./fixtures { back_line, start_offer }
import ./game { Move, PlayerCount }
import ./model { Model }

const ann = 0
const bo = 1
const stranger = 4
const places = 100

// Connects five clients: three who start a game, one who waits in another room, and a stranger.
// Returns bo's line for coming back.
fn start_game() -> Text {
  for _ in ann..=stranger { _ = connect() }

  for client, line in ["join ann", "join bo", "join cy", "join di attic"] { run_line(client, line) }
  run_line(ann, "start")
  back_line(take_outboxes()[bo].text, start_offer)
}

fn connect() -> ClientId { shared_state.change(Shared, (state, _) => state.connect()) }

fn take_outbox(client: ClientId) -> hall.Outbox {
  shared_state.change(Shared, (state, _) => state.take_outbox(client))
}

fn take_outboxes() -> List<hall.Outbox> { List.filled_by(stranger + 1, take_outbox) }

type HangUpReason = replaced | quit | fell_behind | wrong_key | unknown_command

// Has the server hang up on one client for this reason, and returns that client.
fn cause_hang_up(reason: HangUpReason, back: Str) -> ClientId {
  match reason {
    :replaced => run_line(stranger, back)
    :quit => run_line(bo, "quit")
    :fell_behind => for _ in 0..100 { run_line(bo, "help") }
    :wrong_key => run_line(stranger, "back parlor 0")
    :unknown_command => run_line(stranger, "dance")
  }

  if reason is :wrong_key | :unknown_command { stranger } else { bo }
}

// Every change to a room is announced, so if nobody hears more, nothing has happened.
test "once the server hangs up on a client, nothing that it sends has any effect"
    with Shared = hall.new(places) {
  back = start_game()
  client = cause_hang_up(each(HangUpReason.all), back)
  unread = shared_state.read(Shared, state => {
    var draft = copy state
    List.filled_by(stranger + 1, other => draft.take_outbox(other))
  })

  expect unread[client].is_last

  run_line(
    client,
    each(back[..], "join eve attic", "stuff 1 3 5 7", "start", "look", "help", "quit"),
  )
  expect take_outboxes() == unread
}

type Person = Int where 0 <= it < 7
type Doing = join | join_attic | invite | start | quit | lose_connection

test "whoever has a seat has been told how to take it back, and nobody else has" (
  steps: List<(Person, Doing)>,
) with Shared = hall.new(places) {
  var clients = List.filled_by(7, _ => connect()), heard = List.filled(7, Text(""))
  for at, (person, doing) in [(Person(0), Doing.join)] + steps {
    match doing {
      :join => run_line(clients[person], "join p{person}")
      :join_attic => run_line(clients[person], "join p{person} attic")
      :invite => for number in 0..3 { run_line(clients[person], "invite c{at}x{number}") }
      :start | :quit => run_line(clients[person], doing.name)
      :lose_connection => {}
    }

    if doing is :quit | :lose_connection { disconnect(replace(edit clients[person], connect())) }
    for other, client in clients { heard[other] += take_outbox(client).text }
    if not shared_state.read(Shared, state => state.is_seated(clients[person])) { continue }

    // The link dies without a sound.
    back = back_line(heard[person], "type: ")  // from a `join` or a `start`
    key = back.words().list()[2]
    expect heard.count(told => told.contains(key)) == 1
    dead = replace(edit clients[person], connect())
    run_line(clients[person], back)
    expect take_outbox(clients[person]).text.starts_with("p{person} is back.\n")
    expect take_outbox(dead).is_last
    disconnect(dead)
  }
}

// Makes the same coins go in and fall in the server's game as in the model's.
shared type AlwaysFirst {}

AlwaysFirst is Random {
  fn below(self, _n: Int) -> Int { 0 }
  forward bytes
}

// One game, played both on the server and in the model. A computer's client is never used.
type Match { model: Model, clients: List<ClientId>, back_lines: Map<Size, Text> }

fn Match.new(players: PlayerCount, computers: [Size]) -> Match {
  clients = List.filled_by(players, _ => connect())
  for seat, client in clients {
    if computers.has(seat) {
      run_line(clients[0], "invite p{seat}")
    } else {
      run_line(client, "join p{seat}")
    }
  }

  run_line(clients[0], "start")
  var expected = model.start(players, computers), back_lines = Map<Size, Text>()
  expected.play_unattended()
  stuffed = news(replace(edit expected.said, []).join("\n"))
  for seat, client in clients {
    if computers.has(seat) { continue }
    told = take_outbox(client).text
    back_lines[seat] = back_line(told, start_offer)
    expect news(told.cut_text("=== Round 1").1 else panic("no game began")) == stuffed
  }

  Match { model: expected, clients, back_lines }
}

type Action = move | quit | lose_connection | come_back

fn Match.act(edit self, seat: Size, action: Action) {
  client = @clients[seat]
  match action {
    _ if @model.players[seat] is :computer => {}
    :come_back => @come_back(seat)
    _ if @model.players[seat] is not :here => {}
    :move => if @model.game.is_waiting_for(seat) {
      move = @model.game.default_move(seat)
      run_line(client, line_for(move))
      @model.play_own(seat, move)
      @model.play_unattended()
    }
    :quit => {
      run_line(client, "quit")
      disconnect(client)
      @model.leave(seat)
      @model.play_unattended()
    }
    :lose_connection => {
      disconnect(client)
      @model.cut_off(seat)
    }
  }

  @expect_same_news()
}

fn line_for(move: Move) -> Text {
  match move {
    :stuff(coins) => "stuff {coins.map(coin => "{coin}").join(" ")}"
    :choose(toy) => "buy {toy.name}"
    :wager(_) => "pass"
    :shake => "shake"
  }
}

// The player's look shows all that has happened while nobody was there to hear it.
fn Match.come_back(edit self, seat: Size) {
  replaced = replace(edit @clients[seat], connect())
  run_line(@clients[seat], @back_lines.get(seat) else panic("a computer has no key"))
  if @model.players[seat] is :here { disconnect(replaced) }
  @model.come_back(seat)
  look = words.look(@model.game, seat, @model.names())
  expect take_outbox(@clients[seat]).text == "p{seat} is back.\n{look}\n"
  @expect_same_news(except: seat)
}

fn Match.wait(edit self, seconds: Int) {
  for _ in 0..seconds {
    _ = tasks.sleep(500ms)
    before = copy @model.players
    @model.check_time()
    _ = tasks.sleep(500ms)
    @expect_same_news()
    for seat, was in before {
      if was is :here and @model.players[seat] is not :here { @expect_timed_out(seat) }
    }
  }
}

fn Match.expect_timed_out(self, seat: Size) {
  back = @back_lines.get(seat) else panic("a computer has no key")
  last = take_outbox(@clients[seat])
  expect last.is_last and last.text.ends_with("""
    p{seat} is out of time, so the shopkeeper steps in.
    ! You ran out of time twice in a row. To return, connect again and type: {back}

    """)
  disconnect(@clients[seat])
}

fn Match.try_absent_keys(edit self) {
  for seat, line in copy @back_lines {
    if @model.players[seat] is :here { continue }
    client = connect()
    run_line(client, line)
    answer = take_outbox(client)
    expect answer.text == @model.answer_to_key(seat)
    expect answer.is_last == (@model.players[seat] is :gone)
    expect not shared_state.read(Shared, state => state.is_seated(client))
    disconnect(client)
  }

  @expect_same_news()
}

fn Match.expect_same_news(edit self, except: Size? = none) {
  expected = news(replace(edit @model.said, []).join("\n"))
  for seat, client in @clients {
    if @model.players[seat] is :here and seat != except {
      expect news(take_outbox(client).text) == expected
    }
  }
}

// The lines that tell of a move, the wagers, a time-out, or who comes and goes. Most of those begin
// with a player's name, and the names here are p0, p1 and so on.
fn news(told: Str) -> List<Text> {
  told.lines()
    .filter(line => ["p", "Clink!", "Wagers are closed"].any(start => line.starts_with(start)))
    .map(it => Text(it))
}

fn play_against_model(players: PlayerCount, computers: [Size], seed: u64) {
  tasks.cancel_when(() => {
    _ = tasks.sleep(500ms)  // Players act halfway between two checks of the time.
    var both = Match(players, computers), rng = random.new(seed)
    while both.model.is_on() {
      anyone = rng.below(players)
      match rng.below(16) {
        0 | 1 => both.act(anyone, :quit)
        2 | 3 | 4 => both.act(anyone, :lose_connection)
        5 | 6 | 7 | 8 => both.act(anyone, :come_back)
        9 => both.wait(rng.between(1, 100))
        10 | 11 => both.wait(rng.between(1, 6))
        else => both.act(both.model.game.awaited_seats()[0], :move)
      }
    }

    both.try_absent_keys()
    while both.model.players.any(it => it is :cut_off(_)) {
      both.wait(rng.between(1, 10))
      both.try_absent_keys()
    }

    // Only the players who are still connected keep their seats.
    for seat, line in both.back_lines {
      client = connect()
      run_line(client, line)
      expect take_outbox(client).is_last == (both.model.players[seat] is not :here)
    }
  }, hall.enforce_deadlines)
}

test "however players stall, leave, are cut off and come back, the server agrees with the model" (
  players: PlayerCount,
  seed: u64,
) with Random = AlwaysFirst {}, Shared = hall.new(places) {
  play_against_model(players, [], seed)
}

test "with computers in any of the later seats too, the server agrees with the model" (
  players: PlayerCount,
  seed: u64,
) with Random = AlwaysFirst {}, Shared = hall.new(places) {
  var rng = random.new(seed)
  later_seats = List.filled_by(players - 1, at => Size(at + 1))
  play_against_model(players, rng.sample(later_seats, rng.between(1, players - 1)), seed)
}

// Starts a game in this room, ends all of its connections, and returns a line for coming back.
fn start_and_abandon(room_name: Str, last_line: Str = "") -> Text {
  clients = List.filled_by(3, _ => connect())
  for seat, client in clients { run_line(client, "join p{seat} {room_name}") }
  run_line(clients[0], "start")
  back = back_line(take_outbox(clients[0]).text, start_offer)
  for client in clients[..2] { disconnect(client) }
  run_line(clients[2], last_line)
  disconnect(clients[2])
  back
}

// Whether the line brings its player back. If it does, they're cut off again.
fn opens_a_seat(back: Str) -> Bool {
  client = connect()
  run_line(client, back)
  is_back = take_outbox(client).text.starts_with("p0 is back.\n")
  disconnect(client)
  is_back
}

test "1,000 games are kept with nobody connected, and no more" with Shared = hall.new(places) {
  tasks.cancel_when(() => {
    kept = List.filled_by(1000, number => start_and_abandon("room{number}"))
    expect not opens_a_seat(start_and_abandon("extra"))
    expect not opens_a_seat(start_and_abandon("extra", last_line: "quit"))

    // The first game doesn't count while someone is back in it.
    client = connect()
    run_line(client, kept[0])
    expect opens_a_seat(start_and_abandon("extra"))
    disconnect(client)
    expect not opens_a_seat(kept[0])

    _ = tasks.sleep(30s)
    expect kept[1..].all(opens_a_seat)

    // Those that were cut off again are kept until their new holds run out.
    _ = tasks.sleep(70s)
    expect opens_a_seat(kept[1])
    _ = tasks.sleep(92s)
    expect not kept.any(opens_a_seat)
    expect List.filled_by(1000, number => start_and_abandon("new{number}")).all(opens_a_seat)
  }, hall.enforce_deadlines)
}
