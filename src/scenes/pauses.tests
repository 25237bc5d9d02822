// What happens when the server is paused, and its clock runs on.
import tasks
import server/scenarios { close, main_host, wait, write_bytes_until }
import ./helpers {
  Stopwatch, end_without_cy, join, receive, send, split_join, start_first_turn, start_game, trio,
  with_server,
}

with scenarios

// Each of the server's time limits, and how the answer begins if cy meets it.
table Limit | time: Duration | answer: Str {
  hold      | 90s            | "cy is back.\n"
  result    | 90s            | "=== The game is over ===\n"
  move      | 45s            | "cy has a word with the shopkeeper.\n"
  silence   | 30m            | "Seated: cy.\n"
}

// Sets a limit running for cy. The stopwatch counts from then, and the text is a line that meets
// it.
fn Limit.begin(self) -> (Stopwatch, Text) {
  match self {
    :hold => {
      (backs, _) = start_game()
      _ = send("cy", "stuff 1 3 5 7\n")  // so that no move of hers is due
      cut = Stopwatch()
      close("cy")
      (cut, backs.of("cy"))
    }
    :result => {
      (backs, cut, _) = end_without_cy()
      (cut, backs.of("cy"))
    }
    :move => {
      _ = start_first_turn("1 3 5 7")
      asked = Stopwatch()
      _ = send("ann", "buy kite\n") + receive("cy")
      (asked, "pass\n")
    }
    :silence => {
      joined = Stopwatch()
      _ = join("cy")
      (joined, "look\n")
    }
  }
}

type Milliseconds = Int where 0 <= it <= 120_000

test "players who come back while the server is paused get their seats" {
  with_server(() => {
    back_lines = tasks.map_index(20, number => {
      _ = receive("ann{number}")
      (back, _) = split_join(send("ann{number}", "join ann room{number}\n"))
      for name in ["bo", "cy"] { _ = send("{name}{number}", "join {name} room{number}\n") }
      _ = send("ann{number}", "start\n")
      back
    })

    cut = Stopwatch()
    for number in 0..20 {
      for name in trio { close("{name}{number}") }
    }

    cut.wait_until(1s)
    main_host().pause(100s)
    cut.wait_until(6s)
    expect tasks.map_index(20, it => send("ann{it}", back_lines[it])).all(told => told == "")

    cut.wait_until(101s + 5.8s)
    for told in tasks.map_index(20, number => receive("ann{number}")) {
      expect told.contains("\nann is back.\n")
      for name in ["bo", "cy"] { expect told.contains("\n{name} has left, so the shopkeeper") }
    }
  })
}

test "a line that's sent in time counts, however the server is paused around its limit" (
  limit: Limit,
  lead: Milliseconds,
  overrun: Milliseconds,
) {
  with_server(() => {
    (began, line) = limit.begin()
    early = 10ms + Duration.from_ms(lead % 40_000)
    began.wait_until(limit.time - early)
    main_host().pause(early + Duration.from_ms(overrun))
    sent = write_bytes_until("cy", line, 3m, reply => reply.bytes().contains(limit.answer))
    expect sent.bytes().contains(limit.answer) and not sent.bytes().contains("cy is out of time")
  })
}

test "a pause puts off a time-out or the end of a hold by 5 seconds at most" (
  lead: Milliseconds,
  length: Milliseconds,
) {
  with_server(() => {
    (_, started) = start_game()
    close("ann")
    started.wait_until(89s - Duration.from_ms(lead % 80_000))
    main_host().pause(Duration.from_ms(length))
    wait(Duration.from_ms(length))
    started.wait_until(max(91s, started.elapsed()) + 4.9s)
    told = receive("cy")
    expect told.contains("bo is out of time") and told.contains("ann has left")
  })
}
