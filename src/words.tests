const names: List<Text> = ["ann", "bo", "cy"]

fn told(event: Event) -> Text { narrate(event, game.new(3), names) }

expect told(:bought(1, :drum, payment.Payment { paid: [3, 5], spare: [9] }))
  == "SOLD! bo pays 3 + 5 for the drum, and wins 20 marbles. Back in the pig: 9."

expect told(:wagers_closed([(0, :pass), (2, :bet(:no, 2))]))
  == "Wagers are closed: ann passes, cy bets no x2."

expect told(:game_ended).ends_with("cy: 50 marbles (no toys)\nann and bo and cy share the win!")

// Plays out a game in which nobody puts in a 1, so the whistle is never sold. `bets` has each
// seat's wager on every attempt.
fn result_of(bets: [Wager]) -> Text {
  stuffings: List<game.Stuffing> = [[3, 3, 3, 5], [5, 5, 7, 7], [7, 9, 9, 9]]
  var now = game.new(3)
  while now.awaited_seats().first() is some(seat) {
    _ = now.play(seat, match now.phase {
      :stuffing => :stuff(stuffings[now.round - 1])
      :choosing => :choose(:whistle)
      :wagering(_) => :wager(bets[seat])
      else => :shake
    })
  }

  narrate(:game_ended, now, names)
}

test "the most marbles wins, from any seat" {
  expect result_of([:bet(:yes, 1), :pass, :bet(:no, 3)]) == """

    === The game is over ===
      cy: 86 marbles (no toys)
      bo: 50 marbles (no toys)
      ann: 38 marbles (no toys)
    cy wins!
    """
  expect result_of([:bet(:no, 2), :bet(:no, 1), :pass]).ends_with("\nann wins!")
  expect result_of([:bet(:yes, 2), :bet(:yes, 1), :bet(:yes, 3)]).ends_with("\nbo wins!")
}

test "only a tie for the most marbles shares the win" {
  expect result_of([:bet(:no, 1), :pass, :bet(:no, 1)]).ends_with("\nann and cy share the win!")
  expect result_of([:pass, :bet(:no, 1), :pass]).ends_with("\nbo wins!")
}

test hint {
  [], :drum     => "No one coin will make 8."
  [1, 3], :drum => "A 5 or a 7 would do it."
}

test "looking shows a player their own coins and sealed wager" {
  var now = game.new(3)
  for seat in 0..3 { _ = now.play(seat, :stuff([9, 1, 9, 3])) }
  _ = now.play(0, :choose(:kite))
  _ = now.play(1, :wager(:bet(:no, 2)))
  expect look(now, 1, names).ends_with("""
    ann wants the kite, which costs 6.
    Your wager: bo bets no x2.
    Your purse: 1 1 3 3 5 5 5 7 7 7 9
    You put in 1 3 9 9. Waiting for cy to bet or pass.
    """)
  expect look(now, 2, names).ends_with("bet yes N, bet no N, or pass")
}

test "the whole room is told how the pig is holding up, until it cracks" {
  var now = game.new(3), heard = List<Text>()
  for seat in 0..3 { _ = now.play(seat, :stuff([7, 9, 9, 9])) }
  _ = now.play(0, :choose(:kite))
  for seat in 1..3 { _ = now.play(seat, :wager(:pass)) }
  for _ in 0..4 {
    events = now.play(0, :shake)
    heard.push(narrate(events[0], now, names))
  }

  expect heard[0].ends_with("\n  A hairline crack. No one coin will make 6.")
  expect heard[2].ends_with("\n  The pig is about to go! No one coin will make 6.")
  expect heard[3].lines().size == 1
}
