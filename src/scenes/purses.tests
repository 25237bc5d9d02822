// The purses that `look` and `back` show.
import server/scenarios { close }
import ./helpers {
  first_stuffings, join, play_round, receive, seat_computers, second_stuffings, send, start_game,
  start_prompt, third_stuffings, with_server,
}

with scenarios

const full_purse = "1 1 1 3 3 3 5 5 5 7 7 7 9 9 9"

// The lines between the first one of a look and its shelf.
fn purses_in(told: Str) -> List<Text> {
  look = told.cut_text(" of 3. Marbles: ").1 else panic("that isn't a look at a game")
  look.cut_text("\n  toy ").0.lines()[1..].map(line => Text(line))
}

fn purses_shown_to(name: Str) -> List<Text> { purses_in(send(name, "look\n")) }

test "a look shows the other players' purses, straight after its first line" {
  with_server(() => {
    _ = start_game()
    expect send("ann", "look\n") == """
      Round 1 of 3. Marbles: ann 50, bo 50, cy 50.
      bo's purse: {full_purse}
      cy's purse: {full_purse}
        toy      price  prize  shopkeeper's guess
        whistle      2     60  20%
        yoyo         4     40  30%
        kite         6     24  50%
        drum         8     20  60%
        doll        13     30  40%
        boat        14     20  60%
        robot       18     40  30%
        pony        21     60  20%
      Your purse: {full_purse}
      > Pick your secret coins: stuff COIN COIN COIN COIN

      """
    for name in ["bo", "cy"] { expect receive(name) == "" }
  })
}

test "only its owner sees this round's coins gone from a purse" {
  with_server(() => {
    _ = start_game()
    told = send("ann", "stuff 1 1 1 3\nlook\n")
    expect purses_in(told) == ["bo's purse: {full_purse}", "cy's purse: {full_purse}"]
    expect told.contains("\nYour purse: 3 3 5 5 5 7 7 7 9 9 9\n")
    expect not told.contains("ann's purse")
    expect purses_shown_to("bo") == ["ann's purse: {full_purse}", "cy's purse: {full_purse}"]
  })
}

test "each round's coins leave the purses that others see once it's over" {
  with_server(() => {
    _ = start_game()
    play_round(first_stuffings)
    expect purses_shown_to("bo")
      == ["ann's purse: 3 3 5 5 5 7 7 7 9 9 9", "cy's purse: 1 1 1 3 3 5 5 7 7 9 9"]
    play_round(second_stuffings)
    expect purses_shown_to("cy") == ["ann's purse: 5 7 7 7 9 9 9", "bo's purse: 3 3 3 5 5 7 7"]
  })
}

test "a player who is cut off keeps their line, and is shown the others' when they're back" {
  with_server(() => {
    (backs, _) = start_game()
    play_round(first_stuffings)
    close("ann")
    cys = "cy's purse: 1 1 1 3 3 5 5 7 7 9 9"
    expect purses_shown_to("bo") == ["ann's purse: 3 3 5 5 5 7 7 7 9 9 9", cys]
    expect purses_in(backs.come_back("ann")) == ["bo's purse: 1 1 1 3 3 3 5 5 7 7 9", cys]
  })
}

test "no purses are shown between games, and the next game's are full" {
  with_server(() => {
    _ = start_game()
    play_round(first_stuffings)
    play_round(second_stuffings)
    play_round(third_stuffings)
    expect send("cy", "look\n") == "Seated: ann, bo, cy.\n{start_prompt}"
    for name in ["dee", "eve", "fay"] { _ = join(name) }
    _ = send("ann", "start\n")
    expect purses_shown_to("cy")
      == ["ann", "bo", "dee", "eve", "fay"].map(name => "{name}'s purse: {full_purse}")
  })
}

test "a computer and a player who has left are listed by name, and their coins stay secret" {
  with_server(() => {
    seat_computers()
    _ = join("bo")
    _ = send("bo", "start\nquit\n")
    expect receive("ann").count("slips some coins") == 3
    expect purses_shown_to("ann")
      == ["rex", "sue", "bo"].map(name => "{name}'s purse: {full_purse}")
  })
}
