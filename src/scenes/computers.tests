// How computer players come and go, and the pace at which they play.
import tasks
import server/scenarios { close, wait }
import ./helpers {
  BackLines, Stopwatch, join, no_seat, receive, reply_to, seat_computers, send, split_join,
  start_prompt, stays_open, type_start, with_server,
}

with scenarios

fn expect_refusal(line: Str) {
  reply = send("ann", "{line}\n")
  expect reply.starts_with("! ") and reply.lines().size == 1
  expect receive("bo") == ""
}

fn fill_with_computers() {
  _ = join("ann")
  for number in 1..=5 { _ = send("ann", "invite c{number}\n") }
}

// Plays ann's first turn in a game with rex and sue. The stopwatch counts from the start of rex's.
fn start_computers_turn() -> (BackLines, Stopwatch) {
  seat_computers()
  (backs, _) = type_start(["ann"])
  _ = send("ann", "stuff 1 3 5 7\nbuy pony\n")
  loop {
    turn = Stopwatch()
    if send("ann", "shake\n").contains("--- rex picks up the pig") { return (backs, turn) }
  }
}

test "README.md's example gets as far as a first shake" {
  with_server(() => {
    told = send("ann", "join ann\ninvite rex\ninvite sue\nstart\nstuff 1 1 3 5\nbuy kite\nshake\n")
    expect not told.contains("\n! ")
    ends = told.lines().last_items(5)
    expect ends[0].starts_with("Wagers are closed: rex ") and ends[1] == "> Type: shake  [15s]"
    expect ends[2].starts_with("Clink! Out falls a ") and ends[3].starts_with("  A hairline crack.")
    expect ends[4] == "> Type: shake  [15s]"
  })
}

test "one person plays a whole game with two computers, and can start another" {
  with_server(() => {
    _ = join("ann")
    expect send("ann", "invite Rex\n") == """
      rex (computer) sits down. Seated: ann, rex (computer).
      Waiting for 1 more player.
      > To add a computer player, type: invite NAME

      """
    _ = send("ann", "invite sue\n")
    var told = send("ann", "start\n")
    both_stuff = "rex slips some coins into the pig.\nsue slips some coins into the pig.\n"
    expect told.ends_with("  [90s]\n{both_stuff}")

    while not told.contains("=== The game is over ===") {
      reply = reply_to(told)
      if reply == "" { wait(1s) }
      told = send("ann", reply)
      expect not told.contains("out of time") and not told.contains("(computer)")
      expect not told.starts_with("!")
    }

    expect send("ann", "look\n").starts_with("Seated: ann, rex (computer), sue (computer).\n")
    expect send("ann", "start\n").ends_with(both_stuff)
  })
}

test "anyone seated can dismiss a computer" {
  with_server(() => {
    seat_computers()
    _ = join("bo")
    _ = receive("ann")
    expect send("bo", "dismiss rex\n") == "rex has left.\n{start_prompt}"
    expect receive("ann") == "rex has left.\n{start_prompt}"
    expect send("ann", "look\n") == "Seated: ann, sue (computer), bo.\n{start_prompt}"
  })
}

test "only a computer can be dismissed, and none comes or goes in a game" {
  with_server(() => {
    seat_computers()
    expect send("ann", "dismiss ann\n") == "! No computer here has that name.\n"
    _ = send("ann", "start\n")
    for line in ["invite zed\n", "dismiss rex\n"] {
      expect send("ann", line) == "! Computers only come and go between games.\n"
    }
  })
}

test "a refused invitation or dismissal is one line, which nobody else hears" {
  with_server(() => {
    seat_computers()
    _ = join("bo")
    _ = receive("ann")
    for line in ["invite", "invite r-x", "invite ann", "invite rex", "dismiss bo", "dismiss zed"] {
      expect_refusal(line)
    }

    _ = receive("stranger")
    expect send("stranger", "invite zed\ndismiss rex\n")
      == "! Take a seat first: join NAME\n".repeat(2)
    expect stays_open("stranger", 1s)
    expect receive("bo") == ""

    _ = send("ann", "start\n")
    _ = receive("bo")
    for line in ["invite zed", "dismiss rex"] { expect_refusal(line) }
  })
}

test "in a full room, the computer that was invited last makes way for a person" {
  with_server(() => {
    fill_with_computers()
    expect send("ann", "invite c6\n") == "! This room is full.\n"
    expect send("bo", "join c5\n").ends_with("! That name is taken here.\n")
    expect receive("ann") == ""

    computers = "c1 (computer), c2 (computer), c3 (computer)"
    arrival = "bo sits down. Seated: ann, {computers}, c4 (computer), bo.\n{start_prompt}"
    expect split_join(join("bo")).1 == arrival
    expect receive("ann") == "c5 has left.\n{start_prompt}{arrival}"
    expect join("cy").contains("Seated: ann, {computers}, bo, cy.\n")
  })
}

test "people who join while computers come and go get all of the seats" {
  with_server(() => {
    fill_with_computers()
    replies = simulate(only: [], () => tasks.map_index(8, i => {
      if i == 0 { send("ann", "dismiss c2\ninvite c6\n") } else { join("p{i}") + receive("p{i}") }
    }))

    expect replies[1..].count(reply => reply.contains("sits down")) == 5
    expect replies[1..].count(reply => reply.contains("! That room is full.")) == 2
    _ = receive("ann")
    seated = send("ann", "look\n").cut('\n').0
    expect seated.count(", p") == 5 and seated.count(", ") == 5
  })
}

test "a computer names its toy after 5 seconds, and shakes every 2" {
  with_server(() => {
    (_, turn) = start_computers_turn()
    turn.wait_until(4s)
    expect send("ann", "bet no 1\npass\n")
      == "! You can't do that now. Waiting for rex to name a toy.\n".repeat(2)
    asked = turn.heard_at(5s, "ann")
    expect asked.starts_with("rex wants the ")
    expect asked.ends_with("or pass  [45s]\nsue has a word with the shopkeeper.\n")

    turn.wait_until(20s)
    var told = send("ann", "pass\n"), time = 20s
    while not told.contains("The true odds") {
      time += 2s
      told = turn.heard_at(time, "ann")
      expect told.starts_with("Clink!") and told.count("Clink!") == 1
    }
  })
}

test "computers play on while their person is cut off" {
  with_server(() => {
    (backs, turn) = start_computers_turn()
    close("ann")
    turn.wait_until(30s)
    told = backs.come_back("ann")
    expect told.contains("\nrex wants the ") and told.ends_with("bet yes N, bet no N, or pass\n")

    // Her 45 seconds began when rex named his toy.
    expect turn.heard_at(50s, "ann").starts_with("ann is out of time")
  })
}

test "computers don't keep a game whose person has left" {
  does_quit = each(true, false)
  with_server(() => {
    seat_computers()
    (backs, started) = type_start(["ann"])
    if does_quit { _ = send("ann", "quit\n") }
    close("ann")
    if not does_quit { started.wait_until(95s) }
    expect backs.come_back("ann").ends_with(no_seat)
  })
}

test "computers don't keep a room between games" {
  does_quit = each(true, false)
  with_server(() => {
    seat_computers()
    if does_quit { _ = send("ann", "quit\n") }
    close("ann")
    expect join("bo").contains("bo sits down. Seated: bo.\n")
  })
}
