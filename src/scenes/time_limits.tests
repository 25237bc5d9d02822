// How long a move may take before the shopkeeper steps in.
import server/scenarios { close, wait }
import ./helpers {
  cut_off_notice, receive, send, start_first_turn, start_game, time_out_notice, with_server,
}

with scenarios

test "players get 90 seconds to stuff" {
  with_server(() => {
    (_, started) = start_game()
    expect started.heard_at(90s).contains(time_out_notice("bo"))
  })
}

test "the shaker gets 60 seconds to name a toy" {
  with_server(() => {
    (_, turn) = start_first_turn("7 9 9 9")
    expect turn.heard_at(60s).contains(time_out_notice("ann"))
  })
}

test "a player who stalls has a move made for them, and a late bet is refused" {
  with_server(() => {
    _ = start_first_turn("7 9 9 9")
    _ = send("ann", "buy kite\n")
    wait(40s)
    _ = send("bo", "bet no 1\n")
    expect not send("cy", "look\nbet yes 9\n").contains("out of time")
    wait(6s)
    expect receive("cy") == """
      cy is out of time, so the shopkeeper steps in.
      cy has a word with the shopkeeper.
      Wagers are closed: bo bets no x1, cy passes.

      """
    wait(16s)
    expect receive("cy").contains("Clink!")
    expect send("cy", "bet no 3\n")
      == "! You can't do that now. Waiting for ann to shake. Wagers are closed.\n"
  })
}

test "being cut off doesn't change a move's time limit" {
  with_server(() => {
    (backs, started) = start_game()
    started.wait_until(10s)
    close("bo")
    started.wait_until(40s)
    _ = backs.come_back("bo")
    expect receive("cy") == cut_off_notice("bo") + "bo is back.\n"
    expect started.heard_at(90s)
      .contains("bo is out of time, so the shopkeeper steps in.\nbo slips some coins")
  })
}

test "coming back doesn't win a player more time" {
  with_server(() => {
    (backs, started) = start_game()
    started.wait_until(60s)
    expect send("bo again", backs.of("bo") + "look\n").contains("> Pick your secret coins")
    expect receive("cy") == "bo is back.\n"
    expect started.heard_at(90s).contains(time_out_notice("bo"))
  })
}
