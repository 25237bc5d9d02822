// These tests run the real main on a simulated network and clock. Each connection is named after
// the player who uses it.
import tasks
import server/scenarios { close, main_host, wait, write_bytes_until }
import ./scenes/helpers {
  BackLines, Stopwatch, end_without_cy, join, no_seat, receive, reply_to, seat_computers, send,
  split_join, start_first_turn, start_game, start_prompt, stays_open, trio, type_start, with_server,
}

test "one person plays a whole game with two computers, and can start another" with scenarios {
  with_server(() => {
    _ = join("ann")
    expect send("ann", "invite Rex\n") == """
      rex (computer) sits down. Seated: ann, rex (computer).
      Waiting for 1 more player.
      > To add a computer player, type: invite NAME

      """
    _ = send("ann", "invite sue\n")
    var told = send("ann", "start\n")
    both_stuff = "rex slips some coins into the pig.\nsue slips some coins into the pig.\n"
    expect told.ends_with("  [90s]\n{both_stuff}")

    while not told.contains("=== The game is over ===") {
      reply = reply_to(told)
      if reply == "" { wait(1s) }
      told = send("ann", reply)
      expect not told.contains("out of time") and not told.contains("(computer)")
      expect not told.starts_with("!")
    }

    expect send("ann", "look\n").starts_with("Seated: ann, rex (computer), sue (computer).\n")
    expect send("ann", "start\n").ends_with(both_stuff)
  })
}

test "a refused invitation or dismissal is one line, which nobody else hears" with scenarios {
  with_server(() => {
    seat_computers()
    _ = join("bo")
    _ = receive("ann")
    for line in ["invite", "invite r-x", "invite ann", "invite rex", "dismiss bo", "dismiss zed"] {
      expect_refusal(line)
    }

    _ = receive("stranger")
    expect send("stranger", "invite zed\ndismiss rex\n")
      == "! Take a seat first: join NAME\n".repeat(2)
    expect stays_open("stranger", 1s)
    expect receive("bo") == ""

    _ = send("ann", "start\n")
    _ = receive("bo")
    for line in ["invite zed", "dismiss rex"] { expect_refusal(line) }
  })
}

fn expect_refusal(line: Str) {
  reply = send("ann", "{line}\n")
  expect reply.starts_with("! ") and reply.lines().size == 1
  expect receive("bo") == ""
}

test "anyone seated can dismiss a computer" with scenarios {
  with_server(() => {
    seat_computers()
    _ = join("bo")
    _ = receive("ann")
    expect send("bo", "dismiss rex\n") == "rex has left.\n{start_prompt}"
    expect receive("ann") == "rex has left.\n{start_prompt}"
    expect send("ann", "look\n") == "Seated: ann, sue (computer), bo.\n{start_prompt}"
  })
}

fn fill_with_computers() {
  _ = join("ann")
  for number in 1..=5 { _ = send("ann", "invite c{number}\n") }
}

test "in a full room, the computer that was invited last makes way for a person" with scenarios {
  with_server(() => {
    fill_with_computers()
    expect send("ann", "invite c6\n") == "! This room is full.\n"
    expect send("bo", "join c5\n").ends_with("! That name is taken here.\n")
    expect receive("ann") == ""

    computers = "c1 (computer), c2 (computer), c3 (computer)"
    arrival = "bo sits down. Seated: ann, {computers}, c4 (computer), bo.\n{start_prompt}"
    expect split_join(join("bo")).1 == arrival
    expect receive("ann") == "c5 has left.\n{start_prompt}{arrival}"
    expect join("cy").contains("Seated: ann, {computers}, bo, cy.\n")
  })
}

test "people who join while computers come and go get all of the seats" with scenarios {
  with_server(() => {
    fill_with_computers()
    replies = simulate(only: [], () => tasks.map_index(8, i => {
      if i == 0 { send("ann", "dismiss c2\ninvite c6\n") } else { join("p{i}") + receive("p{i}") }
    }))

    expect replies[1..].count(reply => reply.contains("sits down")) == 5
    expect replies[1..].count(reply => reply.contains("! That room is full.")) == 2
    _ = receive("ann")
    seated = send("ann", "look\n").cut('\n').0
    expect seated.count(", p") == 5 and seated.count(", ") == 5
  })
}

// Plays ann's first turn in a game with rex and sue. The stopwatch counts from the start of rex's.
fn start_computers_turn() -> (BackLines, Stopwatch) {
  seat_computers()
  (backs, _) = type_start(["ann"])
  _ = send("ann", "stuff 1 3 5 7\nbuy pony\n")
  loop {
    turn = Stopwatch()
    if send("ann", "shake\n").contains("--- rex picks up the pig") { return (backs, turn) }
  }
}

test "a computer names its toy after 5 seconds, and shakes every 2" with scenarios {
  with_server(() => {
    (_, turn) = start_computers_turn()
    turn.wait_until(4s)
    expect send("ann", "bet no 1\npass\n")
      == "! You can't do that now. Waiting for rex to name a toy.\n".repeat(2)
    asked = turn.heard_at(5s, "ann")
    expect asked.starts_with("rex wants the ")
    expect asked.ends_with("or pass  [45s]\nsue has a word with the shopkeeper.\n")

    turn.wait_until(20s)
    var told = send("ann", "pass\n"), time = 20s
    while not told.contains("The true odds") {
      time += 2s
      told = turn.heard_at(time, "ann")
      expect told.starts_with("Clink!") and told.count("Clink!") == 1
    }
  })
}

test "computers play on while their person is cut off" with scenarios {
  with_server(() => {
    (backs, turn) = start_computers_turn()
    close("ann")
    turn.wait_until(30s)
    told = backs.come_back("ann")
    expect told.contains("\nrex wants the ") and told.ends_with("bet yes N, bet no N, or pass\n")

    // Her 45 seconds began when rex named his toy.
    expect turn.heard_at(50s, "ann").starts_with("ann is out of time")
  })
}

test "computers don't keep a game whose person has left" with scenarios {
  does_quit = each(true, false)
  with_server(() => {
    seat_computers()
    (backs, started) = type_start(["ann"])
    if does_quit { _ = send("ann", "quit\n") }
    close("ann")
    if not does_quit { started.wait_until(95s) }
    expect backs.come_back("ann").ends_with(no_seat)
  })
}

test "computers don't keep a room between games" with scenarios {
  does_quit = each(true, false)
  with_server(() => {
    seat_computers()
    if does_quit { _ = send("ann", "quit\n") }
    close("ann")
    expect join("bo").contains("bo sits down. Seated: bo.\n")
  })
}

test "a player whose game ended during their hold gets its result, and no seat" with scenarios {
  with_server(() => {
    (backs, cut, result) = end_without_cy()
    expect send("ann", "look\n").starts_with("Seated: ann, bo.\n")
    cut.wait_until(10s)
    _ = receive("cy")
    expect backs.come_back("cy") == result
    for name in ["ann", "bo"] { expect receive(name) == "" }
    expect send("cy", "look\n") == "! Take a seat first: join NAME\n"

    (back, rest) = split_join(join("cy"))
    expect rest.starts_with("cy sits down. Seated: ann, bo, cy.\n") and back != backs.of("cy")
    expect backs.come_back("cy") == "! You already have a seat.\n"
  })
}

test "a result lasts for the rest of the hold, whatever becomes of the room" with scenarios {
  is_another_game_on = each(false, true)
  with_server(() => {
    (backs, cut, result) = end_without_cy()
    if is_another_game_on {
      expect send("ann", "invite cy\nstart\n").contains("ann starts the game.")
    } else {
      for name in ["ann", "bo"] { _ = send(name, "quit\n") }
      expect join("dee").contains("Seated: dee.\n")
    }

    for time in [60s, 70s, 89s] {
      cut.wait_until(time)
      expect backs.try_key("cy") == result
    }

    cut.wait_until(91s)
    expect backs.try_key("cy") == no_seat
  })
}

test "only the whole key of a seat that was held gets a result" with scenarios {
  with_server(() => {
    (backs, _, result) = end_without_cy(does_ann_quit: true)
    _ = send("bo", "quit\n")
    for name in ["ann", "bo"] { expect backs.try_key(name) == no_seat }

    back = backs.of("cy")
    guesses = [back.replace("parlor", "attic"), back.replace("\n", "0\n"), "{back[..20]}\n"]
    for guess in guesses {
      expect send("thief", guess).ends_with(no_seat)
      close("thief")
    }

    expect backs.try_key("cy") == result
  })
}

test "players who come back while the server is paused get their seats" with scenarios {
  with_server(() => {
    back_lines = tasks.map_index(20, number => {
      _ = receive("ann{number}")
      (back, _) = split_join(send("ann{number}", "join ann room{number}\n"))
      for name in ["bo", "cy"] { _ = send("{name}{number}", "join {name} room{number}\n") }
      _ = send("ann{number}", "start\n")
      back
    })

    cut = Stopwatch()
    for number in 0..20 {
      for name in trio { close("{name}{number}") }
    }

    cut.wait_until(1s)
    main_host().pause(100s)
    cut.wait_until(6s)
    expect tasks.map_index(20, it => send("ann{it}", back_lines[it])).all(told => told == "")

    cut.wait_until(101s + 5.8s)
    for told in tasks.map_index(20, number => receive("ann{number}")) {
      expect told.contains("\nann is back.\n")
      for name in ["bo", "cy"] { expect told.contains("\n{name} has left, so the shopkeeper") }
    }
  })
}

// Each of the server's time limits, and how the answer begins if cy meets it.
table Limit | time: Duration | answer: Str {
  hold      | 90s            | "cy is back.\n"
  result    | 90s            | "=== The game is over ===\n"
  move      | 45s            | "cy has a word with the shopkeeper.\n"
  silence   | 30m            | "Seated: cy.\n"
}

// Sets a limit running for cy. The stopwatch counts from then, and the text is a line that meets
// it.
fn Limit.begin(self) -> (Stopwatch, Text) {
  match self {
    :hold => {
      (backs, _) = start_game()
      _ = send("cy", "stuff 1 3 5 7\n")  // so that no move of hers is due
      cut = Stopwatch()
      close("cy")
      (cut, backs.of("cy"))
    }
    :result => {
      (backs, cut, _) = end_without_cy()
      (cut, backs.of("cy"))
    }
    :move => {
      _ = start_first_turn("1 3 5 7")
      asked = Stopwatch()
      _ = send("ann", "buy kite\n") + receive("cy")
      (asked, "pass\n")
    }
    :silence => {
      joined = Stopwatch()
      _ = join("cy")
      (joined, "look\n")
    }
  }
}

type Milliseconds = Int where 0 <= it <= 120_000

test "a line that's sent in time counts, however the server is paused around its limit" (
  limit: Limit,
  lead: Milliseconds,
  overrun: Milliseconds,
) with scenarios {
  with_server(() => {
    (began, line) = limit.begin()
    early = 10ms + Duration.from_ms(lead % 40_000)
    began.wait_until(limit.time - early)
    main_host().pause(early + Duration.from_ms(overrun))
    sent = write_bytes_until("cy", line, 3m, reply => reply.bytes().contains(limit.answer))
    expect sent.bytes().contains(limit.answer) and not sent.bytes().contains("cy is out of time")
  })
}

test "a pause puts off a time-out or the end of a hold by 5 seconds at most" (
  lead: Milliseconds,
  length: Milliseconds,
) with scenarios {
  with_server(() => {
    (_, started) = start_game()
    close("ann")
    started.wait_until(89s - Duration.from_ms(lead % 80_000))
    main_host().pause(Duration.from_ms(length))
    wait(Duration.from_ms(length))
    started.wait_until(max(91s, started.elapsed()) + 4.9s)
    told = receive("cy")
    expect told.contains("bo is out of time") and told.contains("ann has left")
  })
}

test "only a computer can be dismissed, and none comes or goes in a game" with scenarios {
  with_server(() => {
    seat_computers()
    expect send("ann", "dismiss ann\n") == "! No computer here has that name.\n"
    _ = send("ann", "start\n")
    for line in ["invite zed\n", "dismiss rex\n"] {
      expect send("ann", line) == "! Computers only come and go between games.\n"
    }
  })
}
