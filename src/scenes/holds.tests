// Being cut off from a game, which holds the seat, and quitting, which doesn't.
import tasks
import server/scenarios { close, wait }
import ./helpers {
  answer_prompts, cut_off_notice, invite_prompt, no_seat, receive, send, skip_output,
  start_first_turn, start_game, trio, with_server,
}

with scenarios

test "a player who is cut off can come back and make their own move" {
  with_server(() => {
    (backs, started) = start_game()
    started.wait_until(10s)
    close("bo")
    for name in ["ann", "cy"] { expect receive(name) == cut_off_notice("bo") }

    started.wait_until(40s)
    _ = backs.come_back("bo")
    expect receive("cy") == "bo is back.\n"
    expect send("bo", "stuff 1 1 1 3\n") == "bo slips some coins into the pig.\n"
  })
}

test "a player whom the server disconnects is cut off too" {
  with_server(() => {
    _ = start_game()
    _ = send("bo", "x".repeat(300))
    expect receive("cy") == cut_off_notice("bo")
  })
}

test "a held seat is waited for, until its hold runs out and the player has left" {
  with_server(() => {
    (backs, turn) = start_first_turn("1 3 5 7")
    turn.wait_until(5s)
    close("ann")
    expect receive("cy") == cut_off_notice("ann")
    expect turn.heard_at(60s)
      .starts_with("ann is out of time, so the shopkeeper steps in.\nann wants the drum")
    expect turn.heard_at(95s) == "ann has left, so the shopkeeper will play that seat.\n"

    turn.wait_until(100s)
    _ = send("bo", "pass\n")
    expect send("cy", "pass\n").contains("--- bo picks up the pig")
    turn.wait_until(110s)
    expect backs.come_back("ann").contains("ann is back.\n")
  })
}

test "a game outlasts all of its connections, for as long as a seat is held" {
  is_in_time = each(true, false)
  with_server(() => {
    (backs, started) = start_game()
    _ = send("ann", "stuff 1 3 5 7\n")
    for name in trio { close(name) }
    started.wait_until(if is_in_time { 30s } else { 95s })
    expect backs.come_back("ann").ends_with(
      if is_in_time {
        "You put in 1 3 5 7. Waiting for bo, cy to stuff the pig.\n"
      } else {
        no_seat
      }
    )
  })
}

test "when all the players reconnect at once, no move is made for any of them" {
  with_server(() => {
    (backs, _) = start_game()
    _ = simulate(only: [], () => tasks.map(trio, name => {
      close(name)
      backs.come_back(name)
    }))

    expect send("ann", "stuff 1 3 5 7\nlook\n").ends_with("Waiting for bo, cy to stuff the pig.\n")
  })
}

test "a player who quits leaves at once, and doesn't end another's hold" {
  with_server(() => {
    (backs, _) = start_game()
    expect send("bo", "quit\n") == "Goodbye.\n"
    for name in ["ann", "cy"] {
      expect receive(name)
        == "bo has left, so the shopkeeper will play that seat.\nbo slips some coins into the pig.\n"
    }

    close("ann")
    _ = send("cy", "quit\n")
    wait(30s)
    expect backs.come_back("ann").contains("> Pick your secret coins")
  })
}

test "a player who leaves can't take back a wager, or hold up the game" {
  with_server(() => {
    _ = start_first_turn("7 9 9 9")
    _ = send("ann", "buy kite\n")
    _ = send("bo", "bet yes 3\n")
    _ = send("bo", "quit\n")
    _ = send("ann", "quit\n")
    seen = send("cy", "bet no 1\n")
    expect seen.contains("bo has left, so the shopkeeper will play that seat.\n")
    expect seen.contains("Marbles: ann 50, bo 35, cy 55.\n")
    wait(6s)
    var rest = answer_prompts("cy")
    expect rest.starts_with("bo wants the drum")

    for _ in 0..8 {
      wait(6s)
      rest += answer_prompts("cy")
    }

    expect rest.contains("=== The game is over ===")
    expect rest.ends_with("Waiting for 2 more players.\n{invite_prompt}")
  })
}

test "a shaker who quits and is back before a toy is named has the rest of their time" {
  does_buy = each(true, false)
  with_server(() => {
    (backs, turn) = start_first_turn("1 3 5 7")
    turn.wait_until(1s)
    _ = send("ann", "quit\n")
    close("ann")
    turn.wait_until(3s)
    expect backs.come_back("ann").ends_with("> Name a toy: buy TOY\n")
    skip_output()
    if does_buy {
      turn.wait_until(30s)
      expect send("ann", "buy whistle\n") == "ann wants the whistle, which costs 2.\n"
    } else {
      expect turn.heard_at(60s).starts_with("ann is out of time")
    }
  })
}
