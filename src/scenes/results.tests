// The result of a game that ended while a seat was held.
import server/scenarios { close }
import ./helpers { end_without_cy, join, no_seat, receive, send, split_join, with_server }

with scenarios

test "a player whose game ended during their hold gets its result, and no seat" {
  with_server(() => {
    (backs, cut, result) = end_without_cy()
    expect send("ann", "look\n").starts_with("Seated: ann, bo.\n")
    cut.wait_until(10s)
    _ = receive("cy")
    expect backs.come_back("cy") == result
    for name in ["ann", "bo"] { expect receive(name) == "" }
    expect send("cy", "look\n") == "! Take a seat first: join NAME\n"

    (back, rest) = split_join(join("cy"))
    expect rest.starts_with("cy sits down. Seated: ann, bo, cy.\n") and back != backs.of("cy")
    expect backs.come_back("cy") == "! You already have a seat.\n"
  })
}

test "a result lasts for the rest of the hold, whatever becomes of the room" {
  is_another_game_on = each(false, true)
  with_server(() => {
    (backs, cut, result) = end_without_cy()
    if is_another_game_on {
      expect send("ann", "invite cy\nstart\n").contains("ann starts the game.")
    } else {
      for name in ["ann", "bo"] { _ = send(name, "quit\n") }
      expect join("dee").contains("Seated: dee.\n")
    }

    for time in [60s, 70s, 89s] {
      cut.wait_until(time)
      expect backs.try_key("cy") == result
    }

    cut.wait_until(91s)
    expect backs.try_key("cy") == no_seat
  })
}

test "only the whole key of a seat that was held gets a result" {
  with_server(() => {
    (backs, _, result) = end_without_cy(does_ann_quit: true)
    _ = send("bo", "quit\n")
    for name in ["ann", "bo"] { expect backs.try_key(name) == no_seat }

    back = backs.of("cy")
    guesses = [back.replace("parlor", "attic"), back.replace("\n", "0\n"), "{back[..20]}\n"]
    for guess in guesses {
      expect send("thief", guess).ends_with(no_seat)
      close("thief")
    }

    expect backs.try_key("cy") == result
  })
}
