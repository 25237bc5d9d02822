// What the tests in this folder share. Each is a scene, which runs the real main on a simulated
// network and clock. A connection is named after the player who uses it.
import server/scenarios { checkpoint, close, wait, write_bytes }
import ../fixtures { back_line, join_offer, start_offer }
import ../main

pub const trio: List<Text> = ["ann", "bo", "cy"]

pub const invite_prompt = "> To add a computer player, type: invite NAME\n"
pub const start_prompt = "> When everyone is here, type: start\n"
pub const no_seat = "! No seat has that key. The game may have ended.\n"

// What the trio can put in over a whole game, by seat.
pub const first_stuffings: List<Text> = ["1 1 1 3", "9 5 9 7", "3 5 7 9"]
pub const second_stuffings: List<Text> = ["3 3 5 5", "1 1 1 9", "1 3 5 7"]
pub const third_stuffings: List<Text> = ["5 7 7 7", "3 3 3 5", "1 1 3 5"]

pub fn time_out_notice(name: Str) -> Text { "{name} is out of time, so the shopkeeper steps in.\n" }

pub fn cut_off_notice(name: Str) -> Text { "{name} is cut off. The seat is held for 90 seconds.\n" }

pub fn with_server(scenario: fn()) {
  scenarios.run(main.main, settings: ["--listen", "127.0.0.1:8090"], scenario)
}

// Sends text on the named connection, which stays open, and returns what arrives next.
pub fn send(connection: Str, text: Str) -> Text {
  write_bytes(connection, text, 200ms).bytes().utf8_lossy()
}

pub fn receive(connection: Str) -> Text { send(connection, "") }

pub fn skip_output() {
  for name in trio { _ = receive(name) }
}

// Listens for up to this long, and drops whatever arrives.
pub fn stays_open(connection: Str, time: Duration) -> Bool {
  not write_bytes(connection, "", time).is_closed()
}

// Sends text, expects the server to end the connection, and returns what it said before that.
pub fn last_words(connection: Str, text: Str = "") -> Text {
  reply = write_bytes(connection, text, 1s)
  expect reply.is_closed()
  reply.bytes().utf8_lossy()
}

// Measures a scene's time, from when it's made.
pub type Stopwatch { started_at_ms: Int }

pub fn Stopwatch.new() -> Stopwatch { Stopwatch { started_at_ms: checkpoint().at } }

pub fn Stopwatch.elapsed(self) -> Duration { Duration.from_ms(checkpoint().at - @started_at_ms) }

pub fn Stopwatch.wait_until(self, time: Duration) { wait(time - @elapsed()) }

pub fn Stopwatch.is_just_after(self, time: Duration) -> Bool { time <= @elapsed() <= time + 3s }

// Expects a player to hear nothing before this time, and returns what comes within a second of it.
pub fn Stopwatch.heard_at(self, time: Duration, name: Str = "cy") -> Text {
  @wait_until(time - 300ms)
  expect receive(name) == ""
  @wait_until(time + 1s)
  receive(name)
}

// The line that brings each person back to their game.
pub type BackLines { by_name: Map<Text, Text> }

pub fn BackLines.of(self, name: Str) -> Text {
  line = @by_name.get(name) else panic("{name} isn't playing")
  "{line}\n"
}

// Returns the answer to a player's key on the connection that has their name.
pub fn BackLines.come_back(self, name: Str) -> Text { send(name, @of(name)) }

// Returns the answer to a player's key on a new connection.
pub fn BackLines.try_key(self, name: Str) -> Text {
  connection = "{name} at {checkpoint().at}"
  _ = receive(connection)
  send(connection, @of(name))
}

pub fn BackLines.cut_off_reason(self, name: Str) -> Text {
  "! You ran out of time twice in a row. To return, connect again and type: {@of(name)}"
}

pub fn join(name: Str, room: Str = "parlor") -> Text { send(name, "join {name} {room}\n") }

// Returns the line for coming back that the answer to a join begins with, and the rest of it.
pub fn split_join(answer: Str) -> (Text, Text) {
  expect answer.starts_with("{join_offer}back ")
  ("{back_line(answer, join_offer)}\n", answer.cut('\n').1 else "")
}

// ann joins, and invites rex and sue.
pub fn seat_computers() {
  _ = join("ann")
  _ = send("ann", "invite rex\ninvite sue\n")
}

// Has the first of these seated people type `start`, and all of them read the answer. The stopwatch
// counts from the start.
pub fn type_start(people: [Text]) -> (BackLines, Stopwatch) {
  started = Stopwatch()
  answers = people.map(name => send(name, if name == people[0] { "start\n" } else { "" }))
  var by_name = Map<Text, Text>()
  for at, name in people {
    line = back_line(answers[at], start_offer)
    expect answers.count(answer => answer.contains(line)) == 1
    by_name[name] = line
  }

  (BackLines { by_name }, started)
}

// Seats the trio, and starts their game. The stopwatch counts from the start.
pub fn start_game() -> (BackLines, Stopwatch) {
  for name in trio { _ = join(name) }
  type_start(trio)
}

// Starts a game in which everyone puts in the same coins. The stopwatch counts from ann's turn.
pub fn start_first_turn(coins: Str) -> (BackLines, Stopwatch) {
  (backs, _) = start_game()
  for name in ["ann", "bo"] { _ = send(name, "stuff {coins}\n") }
  turn = Stopwatch()
  _ = send("cy", "stuff {coins}\n")
  skip_output()
  (backs, turn)
}

// Shakes until the attempt ends, and returns what the shaker heard. Any spare shakes are refused.
pub fn shake_out(shaker: Str) -> Text { send(shaker, "shake\n".repeat(4)) }

// Plays one turn, in which only cy may bet. Returns what the shaker heard while shaking.
pub fn attempt(shaker: Str, toy: Str, cys_wager: Str = "pass") -> Text {
  _ = send(shaker, "buy {toy}\n")
  for name in trio {
    if name != shaker {
      _ = send(name, if name == "cy" { "{cys_wager}\n" } else { "pass\n" })
    }
  }

  heard = shake_out(shaker)
  skip_output()
  heard
}

// The trio put in these coins, and take their turns. Nobody bets, and a move out of turn is
// refused.
pub fn play_round(stuffings: [Text]) {
  for seat, name in trio { _ = send(name, "stuff {stuffings[seat]}\n") }
  var told = ""
  while not told.contains("Now it can be told:") {
    for name in trio {
      told += send(name, "buy kite\nbuy drum\nbuy boat\npass\nshake\n")
    }
  }

  expect not told.contains("'s purse")
  skip_output()
}

// Answers a prompt, if the text ends with one.
pub fn reply_to(told: Str) -> Text {
  if told.cut_text("Your purse: ").1 is some(purse) { return "stuff {purse[..7]}\n" }
  if told.contains("> Name a toy") {
    shelf = told.cut_text("shopkeeper's guess\n").1 else panic("the prompt lists no toys")
    return "buy {shelf.words().list()[0]}\n"
  }

  if told.contains("> Will it be paid?") { return "pass\n" }
  if told.contains("> Type: shake") { "shake\n" } else { "" }
}

// Has a player make each move that they're asked for, and returns what they heard.
pub fn answer_prompts(name: Str) -> Text {
  var heard = "", told = receive(name)
  while told != "" {
    heard += told
    told = send(name, reply_to(told))
  }

  heard
}

// Plays a game until bo has named its last toy.
pub fn start_last_attempt() -> BackLines {
  (backs, _) = start_game()
  play_round(first_stuffings)
  play_round(second_stuffings)
  for seat, name in trio { _ = send(name, "stuff {third_stuffings[seat]}\n") }
  _ = attempt("cy", "kite")
  _ = attempt("ann", "drum")
  expect send("bo", "buy pony\n").ends_with("bo wants the pony, which costs 21.\n")
  skip_output()
  backs
}

// Has cy wager on the last attempt and be cut off, and bo shake it out. The stopwatch counts from
// the cut. The text is what her key should then get her.
pub fn end_without_cy(does_ann_quit: Bool = false) -> (BackLines, Stopwatch, Text) {
  backs = start_last_attempt()
  _ = send("ann", if does_ann_quit { "quit\n" } else { "pass\n" })
  _ = send("cy", "bet no 1\n")
  cut = Stopwatch()
  close("cy")
  told = shake_out("bo")
  _ = receive("ann")

  heading = "=== The game is over ===\n"
  result = told.cut_text(heading).1?.cut('!').0 else panic("the game didn't end")
  (backs, cut, "{heading}{result}!\n> Type join NAME to take a seat, or help for the rules.\n")
}
