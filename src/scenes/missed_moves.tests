// Cutting off a player who runs out of time twice in a row.
import server/scenarios { close }
import ./helpers {
  BackLines, Stopwatch, answer_prompts, cut_off_notice, last_words, receive, send, start_first_turn,
  start_game, start_last_attempt, stays_open, time_out_notice, with_server,
}

with scenarios

const anns_time_out = time_out_notice("ann")

// Has bo and cy make each move at once, until bo hears this news. Returns all that he heard.
fn play_until(news: Str) -> Text {
  var heard = ""
  while not heard.contains(news) {
    expect not heard.contains("=== The game is over ===")
    heard += answer_prompts("bo")
    _ = answer_prompts("cy")
  }

  heard
}

// Starts a game, and plays until ann has missed her stuffing.
fn start_without_ann() -> (BackLines, Stopwatch) {
  (backs, started) = start_game()
  for name in ["bo", "cy"] { _ = send(name, "stuff 1 3 5 7\n") }
  _ = play_until(anns_time_out)
  expect started.is_just_after(90s)
  expect stays_open("ann", 200ms)
  (backs, started)
}

// From ann's first turn, she misses her shakes and her wager on bo's turn, and then the one on
// cy's.
fn expect_cut_off_on_cys_turn(backs: BackLines) {
  heard = play_until("cy wants the ")
  expect heard.count(anns_time_out) == heard.cut_text("--- bo picks up").0.count("Clink!") + 1
  expect not heard.contains("is cut off") and stays_open("ann", 200ms)

  expect play_until(anns_time_out).contains(anns_time_out + cut_off_notice("ann"))
  expect receive("ann").ends_with(backs.cut_off_reason("ann"))
}

test "a player who runs out of time twice in a row is cut off, and then not waited for" {
  with_server(() => {
    (backs, started) = start_without_ann()
    expect play_until(anns_time_out)
      .starts_with("{anns_time_out}{cut_off_notice("ann")}ann wants the drum")
    expect started.is_just_after(150s)
    expect last_words("ann") == anns_time_out + backs.cut_off_reason("ann")

    held = play_until("ann has left, so the shopkeeper will play that seat.\n")
    expect started.is_just_after(240s) and not held.contains("is cut off")
    expect not play_until("=== The game is over ===").contains("out of time")
  })
}

test "when nobody answers, each player is cut off with their own key, and the game is kept" {
  with_server(() => {
    (backs, started) = start_game()
    started.wait_until(148s)
    expect stays_open("ann", 200ms)
    started.wait_until(151s)
    expect last_words("ann").ends_with(backs.cut_off_reason("ann"))

    started.wait_until(193s)
    for name in ["bo", "cy"] { expect stays_open(name, 200ms) }
    started.wait_until(197s)
    for name in ["bo", "cy"] {
      expect last_words(name).ends_with(backs.cut_off_reason(name))
    }

    started.wait_until(205s)
    answer = backs.try_key("bo")
    expect answer.starts_with("bo is back.\n")
    expect answer.ends_with("Waiting for ann to shake. Wagers are closed.\n")
  })
}

test "a player's own move starts the count again, and missed shakes don't count" {
  with_server(() => {
    (backs, _) = start_without_ann()
    _ = send("ann", "buy pony\n")
    expect_cut_off_on_cys_turn(backs)
  })
}

test "coming back starts the count again" {
  with_server(() => {
    (backs, started) = start_without_ann()
    expect play_until(anns_time_out).contains(cut_off_notice("ann"))
    close("ann")
    started.wait_until(155s)
    expect backs.come_back("ann").contains("ann is back.\n")
    expect_cut_off_on_cys_turn(backs)
  })
}

test "a new game starts the count again" {
  with_server(() => {
    _ = start_last_attempt()
    _ = send("cy", "pass\n")
    expect play_until("=== The game is over ===").contains(anns_time_out)

    _ = send("cy", "start\nstuff 1 3 5 7\n")
    expect not play_until(anns_time_out).contains("is cut off")
    expect play_until(anns_time_out).contains(cut_off_notice("ann"))
  })
}

test "missed shakes, a look or a refused move don't start the count again" {
  with_server(() => {
    (backs, _) = start_first_turn("1 3 5 7")
    _ = play_until(anns_time_out)
    expect send("ann", "look\nbuy kite\n").contains("! You can't do that now.")
    expect not play_until("bo wants the ").contains("is cut off")
    expect play_until(anns_time_out).contains(anns_time_out + cut_off_notice("ann"))
    expect receive("ann").ends_with(backs.cut_off_reason("ann"))
  })
}
