// These tests run the real main on a simulated network and clock. Each connection is named after
// the player who uses it.
import tasks
import server/scenarios { close, main_host, wait, write_bytes_until }
import ./scenes/helpers {
  Stopwatch, end_without_cy, join, no_seat, receive, send, split_join, start_first_turn, start_game,
  trio, with_server,
}

test "a player whose game ended during their hold gets its result, and no seat" with scenarios {
  with_server(() => {
    (backs, cut, result) = end_without_cy()
    expect send("ann", "look\n").starts_with("Seated: ann, bo.\n")
    cut.wait_until(10s)
    _ = receive("cy")
    expect backs.come_back("cy") == result
    for name in ["ann", "bo"] { expect receive(name) == "" }
    expect send("cy", "look\n") == "! Take a seat first: join NAME\n"

    (back, rest) = split_join(join("cy"))
    expect rest.starts_with("cy sits down. Seated: ann, bo, cy.\n") and back != backs.of("cy")
    expect backs.come_back("cy") == "! You already have a seat.\n"
  })
}

test "a result lasts for the rest of the hold, whatever becomes of the room" with scenarios {
  is_another_game_on = each(false, true)
  with_server(() => {
    (backs, cut, result) = end_without_cy()
    if is_another_game_on {
      expect send("ann", "invite cy\nstart\n").contains("ann starts the game.")
    } else {
      for name in ["ann", "bo"] { _ = send(name, "quit\n") }
      expect join("dee").contains("Seated: dee.\n")
    }

    for time in [60s, 70s, 89s] {
      cut.wait_until(time)
      expect backs.try_key("cy") == result
    }

    cut.wait_until(91s)
    expect backs.try_key("cy") == no_seat
  })
}

test "only the whole key of a seat that was held gets a result" with scenarios {
  with_server(() => {
    (backs, _, result) = end_without_cy(does_ann_quit: true)
    _ = send("bo", "quit\n")
    for name in ["ann", "bo"] { expect backs.try_key(name) == no_seat }

    back = backs.of("cy")
    guesses = [back.replace("parlor", "attic"), back.replace("\n", "0\n"), "{back[..20]}\n"]
    for guess in guesses {
      expect send("thief", guess).ends_with(no_seat)
      close("thief")
    }

    expect backs.try_key("cy") == result
  })
}

test "players who come back while the server is paused get their seats" with scenarios {
  with_server(() => {
    back_lines = tasks.map_index(20, number => {
      _ = receive("ann{number}")
      (back, _) = split_join(send("ann{number}", "join ann room{number}\n"))
      for name in ["bo", "cy"] { _ = send("{name}{number}", "join {name} room{number}\n") }
      _ = send("ann{number}", "start\n")
      back
    })

    cut = Stopwatch()
    for number in 0..20 {
      for name in trio { close("{name}{number}") }
    }

    cut.wait_until(1s)
    main_host().pause(100s)
    cut.wait_until(6s)
    expect tasks.map_index(20, it => send("ann{it}", back_lines[it])).all(told => told == "")

    cut.wait_until(101s + 5.8s)
    for told in tasks.map_index(20, number => receive("ann{number}")) {
      expect told.contains("\nann is back.\n")
      for name in ["bo", "cy"] { expect told.contains("\n{name} has left, so the shopkeeper") }
    }
  })
}

// Each of the server's time limits, and how the answer begins if cy meets it.
table Limit | time: Duration | answer: Str {
  hold      | 90s            | "cy is back.\n"
  result    | 90s            | "=== The game is over ===\n"
  move      | 45s            | "cy has a word with the shopkeeper.\n"
  silence   | 30m            | "Seated: cy.\n"
}

// Sets a limit running for cy. The stopwatch counts from then, and the text is a line that meets
// it.
fn Limit.begin(self) -> (Stopwatch, Text) {
  match self {
    :hold => {
      (backs, _) = start_game()
      _ = send("cy", "stuff 1 3 5 7\n")  // so that no move of hers is due
      cut = Stopwatch()
      close("cy")
      (cut, backs.of("cy"))
    }
    :result => {
      (backs, cut, _) = end_without_cy()
      (cut, backs.of("cy"))
    }
    :move => {
      _ = start_first_turn("1 3 5 7")
      asked = Stopwatch()
      _ = send("ann", "buy kite\n") + receive("cy")
      (asked, "pass\n")
    }
    :silence => {
      joined = Stopwatch()
      _ = join("cy")
      (joined, "look\n")
    }
  }
}

type Milliseconds = Int where 0 <= it <= 120_000

test "a line that's sent in time counts, however the server is paused around its limit" (
  limit: Limit,
  lead: Milliseconds,
  overrun: Milliseconds,
) with scenarios {
  with_server(() => {
    (began, line) = limit.begin()
    early = 10ms + Duration.from_ms(lead % 40_000)
    began.wait_until(limit.time - early)
    main_host().pause(early + Duration.from_ms(overrun))
    sent = write_bytes_until("cy", line, 3m, reply => reply.bytes().contains(limit.answer))
    expect sent.bytes().contains(limit.answer) and not sent.bytes().contains("cy is out of time")
  })
}

test "a pause puts off a time-out or the end of a hold by 5 seconds at most" (
  lead: Milliseconds,
  length: Milliseconds,
) with scenarios {
  with_server(() => {
    (_, started) = start_game()
    close("ann")
    started.wait_until(89s - Duration.from_ms(lead % 80_000))
    main_host().pause(Duration.from_ms(length))
    wait(Duration.from_ms(length))
    started.wait_until(max(91s, started.elapsed()) + 4.9s)
    told = receive("cy")
    expect told.contains("bo is out of time") and told.contains("ann has left")
  })
}
