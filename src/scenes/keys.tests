// Taking a seat back with its key.
import tasks
import server/scenarios { close, write_bytes }
import ./helpers {
  invite_prompt, join, no_seat, receive, send, split_join, start_game, stays_open, with_server,
}

with scenarios

test "only its key brings a player back to a seat" {
  with_server(() => {
    (backs, _) = start_game()
    back = backs.of("bo")
    _ = send("bo", "stuff 1 1 5 9\n")
    close("bo")
    guesses = [
      "back parlor {"0".repeat(32)}\n",
      back.replace("parlor", "attic"),
      back.replace("\n", "0\n"),
      "{back[..back.size - 2]}\n",
      "{back[..back.size - 2]}x\n",
    ]
    for guess in guesses {
      expect send("thief", guess + back)
        .ends_with("! No seat has that key. The game may have ended.\n")
      close("thief")
    }

    expect send("ann", back).ends_with("! You already have a seat.\n")
    expect send("bo", back).ends_with("You put in 1 1 5 9. Waiting for ann, cy to stuff the pig.\n")
    expect receive("ann") == "bo is back.\n"
  })
}

test "a back line without its key is forgiven, and one in capitals works" {
  with_server(() => {
    (backs, _) = start_game()
    back = backs.of("bo")
    close("bo")
    _ = receive("bo again")
    expect send("bo again", "back parlor\n")
      == "! Type the whole line that you were given: back ROOM KEY\n"
    expect stays_open("bo again", 1s)
    expect send("bo again", back.upper_ascii()).starts_with("bo is back.\n")
  })
}

test "a player can take their seat from another connection before any game" {
  with_server(() => {
    _ = join("bo", "attic")
    _ = receive("ann")
    (back, rest) = split_join(join("ann", "attic"))
    seated = "Seated: bo, ann.\nWaiting for 1 more player.\n{invite_prompt}"
    expect back.starts_with("back attic ") and rest == "ann sits down. {seated}"
    expect receive("bo") == rest

    _ = receive("ann again")
    expect send("ann again", back) == "ann is back.\n{seated}"
    expect receive("ann") == "! You've come back on another connection.\n"
    expect send("ann again", "invite rex\nstart\n")
      .contains("If you're cut off, connect again and type: {back}")
  })
}

test "between games, a key goes with its seat when the connection ends" {
  with_server(() => {
    _ = join("bo")
    _ = receive("ann")
    (back, _) = split_join(join("ann"))
    close("ann")
    expect receive("bo").contains("ann has left.\n")
    expect send("ann", back).ends_with(no_seat)
  })
}

test "when several connections claim a seat at once, one keeps it" {
  with_server(() => {
    (backs, _) = start_game()
    back = backs.of("bo")
    was_closed = simulate(only: [], () => tasks.map_index(3, i => {
      write_bytes("bo{i}", back, 1s).is_closed() or write_bytes("bo{i}", "", 1s).is_closed()
    }))

    expect was_closed.sorted() == [false, true, true]
    expect receive("bo") == "! You've come back on another connection.\n"
    expect receive("ann").lines().all(line => line == "bo is back.")
  })
}

test "when two connections keep claiming a seat, it isn't left empty" {
  with_server(() => {
    (backs, _) = start_game()
    back = backs.of("bo")
    connections = ["bo", "bo again"]
    was_closed = simulate(only: [], () => tasks.map(connections, name => {
      write_bytes(name, back.repeat(200), 1s).is_closed() or write_bytes(name, "", 1s).is_closed()
    }))

    expect receive("ann").lines().all(line => line == "bo is back.")
    expect was_closed.sorted() == [false, true]
  })
}
