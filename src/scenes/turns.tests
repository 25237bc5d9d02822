// Naming a toy, wagering and shaking, and the moves that are refused.
import tasks
import server/scenarios
import ./helpers {
  Stopwatch, attempt, receive, send, shake_out, skip_output, start_first_turn, start_game, trio,
  with_server,
}

with scenarios

test "a turn goes from naming a toy to the true odds" {
  with_server(() => {
    _ = start_first_turn("1 1 1 3")
    _ = send("ann", "buy yoyo\n")
    expect receive("bo") == """
      ann wants the yoyo, which costs 4.
      You put in 1 1 1 3. You have 50 marbles.
      A slip costs 3 for yes or 7 for no, and pays 10 if it's right.
      > Will it be paid? Take up to 3 slips: bet yes N, bet no N, or pass  [45s]

      """
    _ = send("bo", "bet yes 3\n")
    _ = send("cy", "bet no 1\n")
    expect receive("ann").contains("Wagers are closed: bo bets yes x3, cy bets no x1.\n")

    _ = send("ann", "shake\n".repeat(4))
    seen = receive("cy")
    expect seen.contains("for the yoyo, and wins 40 marbles.")
    expect seen.contains("""
      The true odds were 100%, it couldn't have failed. The shopkeeper guessed 30%.
        bo wins 21.
        cy loses 7.
      Marbles: ann 90, bo 71, cy 43.
      """)
  })
}

test "a refusal or a look reaches only the player who asked" {
  with_server(() => {
    _ = start_game()
    expect send("bo", "stuff 9 9 9 9\nstuff 2\nstuf 1 1 5 9\n").count("! ") == 3
    expect send("bo", "stuff 1 1 5 9\nlook\nstuff 3 3 3 7\n").contains("You put in 1 1 5 9.")
    for name in ["ann", "cy"] {
      expect receive(name) == "bo slips some coins into the pig.\n"
    }
  })
}

test "a refusal says when the coins, the toy or the marbles aren't there" {
  with_server(() => {
    _ = start_game()
    expect send("ann", "stuff 9 9 9 9\n") == "! Your purse doesn't hold those coins.\n"
    for name in trio { _ = send(name, "stuff 1 1 1 3\n") }
    expect attempt("ann", "yoyo", cys_wager: "bet no 3").contains("SOLD!")
    expect send("bo", "buy yoyo\n") == "! That toy is sold until the next round.\n"

    boat = attempt("bo", "boat", cys_wager: "bet yes 3")
    expect boat.contains("CRACK!") and boat.contains("Marbles: ann 90, bo 50, cy 11.\n")
    expect attempt("cy", "pony").contains("CRACK!")

    for name in trio { _ = send(name, "stuff 7 9 9 9\n") }
    _ = send("bo", "buy kite\n")
    skip_output()
    expect send("cy", "bet yes 3\n") == "! You don't have the marbles for that.\n"
    expect send("cy", "bet yes 2\n") == "cy has a word with the shopkeeper.\n"
    _ = send("ann", "pass\n")
    expect shake_out("bo").contains("CRACK!")
    expect attempt("cy", "kite").contains("CRACK!")
    _ = send("ann", "buy yoyo\n")
    expect receive("cy")
      .starts_with("ann wants the yoyo, which costs 4.\nYou put in 7 9 9 9. You have 1 marble.\n")
  })
}

test "when bets race with a shake, no coin falls until they're all in" {
  with_server(() => {
    _ = start_first_turn("7 9 9 9")
    _ = send("ann", "buy kite\n")
    lines = ["shake\nshake\n", "bet yes 1\nbet no 3\n", "bet no 2\npass\n"]
    replies = simulate(only: [], () => tasks.map_index(3, i => send(trio[i], lines[i])))
    seen = replies[0] + receive("ann")
    (before, after) = seen.cut_text("Wagers are closed: bo bets yes x1, cy bets no x2.\n")
    expect not before.contains("Clink!")
    expect after is some(rest) and not rest.contains("has a word")
  })
}

test "a bet that's sent twice doesn't land on the next toy" {
  with_server(() => {
    (_, turn) = start_first_turn("1 3 5 7")
    for name in ["ann", "bo"] { _ = send(name, "quit\n") }
    expect receive("cy").lines().all(line => line.contains("has left"))
    expect turn.heard_at(5s).starts_with("ann wants the drum")

    next_turn = Stopwatch()
    seen = send("cy", "bet no 3\nbet no 3\n")
    marbles = if seen.contains("SOLD!") { 38 } else { 68 }
    expect seen.count("Marbles: ") == 1 and seen.contains("bo 50, cy {marbles}.\n")
    refusal = "! You can't do that now. Waiting for bo to name a toy.\n"
    expect seen.ends_with(refusal)
    expect send("cy", "pass\n") == refusal

    asked = next_turn.heard_at(5s)
    expect asked.starts_with("bo wants the ") and asked.contains("You have {marbles} marbles.")
    expect asked.ends_with("or pass  [45s]\nann has a word with the shopkeeper.\n")
  })
}
