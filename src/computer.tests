import clock { FakeRandom }
import ./fixtures { FirstStuffing }
import ./game { PlayerCount, Stuffing }
import ./model

// A game of three in its first turn. Its coins went in by seat, each seat's in the order given.
fn stuffed(stuffings: [Stuffing]) -> Game {
  var now = game.new(3)
  for seat, coins in stuffings { _ = now.play(seat, :stuff(coins)) }
  now
}

fn wagering_on(take now: Game, toy: Toy) -> Game {
  _ = now.play(now.shaker(), :choose(toy))
  now
}

// Plays a turn in which only the third seat may bet, and the coins fall from these positions in the
// pig.
fn after_attempt(before: Game, toy: Toy, positions: [Int], thirds_wager: Wager = :pass) -> Game {
  var now = wagering_on(before, toy)
  for seat in now.awaited_seats() {
    _ = now.play(seat, :wager(if seat == 2 { thirds_wager } else { :pass }))
  }

  for at in positions {
    Random.below.answer_next(at)
    _ = now.play(now.shaker(), :shake)
  }

  now
}

fn picture(now: Game, seat: Size) -> List<Coin> { view_from(now, seat).picture().sorted() }

test "a computer bets by its own coins, whatever the shaker put in" (anns: FirstStuffing) {
  now = stuffed([anns, [1, 1, 1, 3], [5, 7, 9, 9]])
  pig = picture(now, 1)
  expect pig == [1, 1, 1, 1, 1, 3, 3, 3, 5, 5, 7, 7, 9, 9]

  expect chance_of(:whistle, pig) == Chance { wins: 5, out_of: 11 }
  expect move(wagering_on(now, :whistle), 1) == :wager(:bet(:yes, 3))
  expect chance_of(:kite, pig) == Chance { wins: 591, out_of: 1001 }
  expect move(wagering_on(now, :kite), 1) == :wager(:bet(:yes, 1))
  expect chance_of(:boat, pig) == Chance { wins: 430, out_of: 1001 }
  expect move(wagering_on(now, :boat), 1) == :wager(:bet(:no, 3))
  expect chance_of(:drum, picture(now, 2)) == Chance { wins: 569, out_of: 1001 }
  expect move(wagering_on(now, :drum), 2) == :wager(:pass)
}

test wager_on {
  :boat, Chance { wins: 430, out_of: 1001 }, 12 => Wager.bet(:no, 3)
  :boat, Chance { wins: 430, out_of: 1001 }, 9  => Wager.bet(:no, 2)
  :boat, Chance { wins: 430, out_of: 1001 }, 3  => Wager.pass
  :boat, Chance { wins: 3, out_of: 5 }, 50      => Wager.pass
  :boat, Chance { wins: 649, out_of: 1000 }, 50 => Wager.pass
  :boat, Chance { wins: 13, out_of: 20 }, 50    => Wager.bet(:yes, 1)
  :boat, Chance { wins: 551, out_of: 1000 }, 50 => Wager.pass
  :boat, Chance { wins: 11, out_of: 20 }, 50    => Wager.bet(:no, 1)
  :boat, Chance { wins: 1, out_of: 1 }, 0       => Wager.pass
  :pony, Chance { wins: 0, out_of: 1 }, 500     => Wager.bet(:no, 3)
}

test "a computer names the toy with the greatest chance times prize" {
  now = after_attempt(stuffed([[1, 1, 5, 7], [1, 1, 1, 3], [5, 7, 9, 9]]), :whistle, [0, 0])
  expect now.paid == [1, 1]
  expect chance_of(:yoyo, picture(now, 1)) == Chance { wins: 86, out_of: 165 }
  expect move(now, 1) == :choose(:yoyo)
}

test "of two toys that tie, a computer names the cheaper" {
  now = after_attempt(stuffed([[5, 7, 9, 9], [1, 3, 9, 9], [5, 7, 9, 9]]), :whistle, [0, 0, 0, 0])
  pig = picture(now, 1)
  (robot, pony) = (chance_of(:robot, pig), chance_of(:pony, pig))
  expect robot.wins * 40 * pony.out_of == pony.wins * 60 * robot.out_of
  expect move(now, 1) == :choose(:robot)
  expect best_toy([:pony, :robot], pig) == :robot
}

// The second turn, after 1 + 1 + 1 + 1 was paid for the yoyo.
fn after_four_ones(rexs: Stuffing) -> Game {
  after_attempt(stuffed([[1, 1, 1, 9], [1, 5, 7, 9], rexs]), :yoyo, [0, 0, 0, 1])
}

test "coins that were paid come out of the picture" {
  now = wagering_on(after_four_ones([1, 1, 1, 3]), :drum)
  expect picture(now, 2) == [1, 3, 3, 3, 5, 5, 7, 7, 9, 9]
  expect chance_of(:drum, picture(now, 2)) == Chance { wins: 7, out_of: 10 }
  expect move(now, 2) == :wager(:bet(:yes, 2))
}

test "a paid coin takes nothing out of a picture that has none of its kind left" {
  expect picture(after_four_ones([3, 5, 7, 9]), 2) == [3, 3, 3, 5, 5, 5, 7, 7, 7, 9, 9, 9]
}

test "in whole games, computers choose and wager as the model does" (
  players: PlayerCount,
  seed: u64,
) {
  with Random = FakeRandom { seed } {
    var plain = model.start(players)
    while plain.game.awaited_seats().first() is some(seat) {
      made = move(plain.game, seat)
      if made is not :stuff(_) { expect made == plain.computers_move(seat) }
      plain.play(seat, made)
    }
  }
}

test "a computer bets only what its own marbles cover" {
  var now = stuffed([[1, 1, 1, 3], [1, 1, 1, 3], [1, 1, 1, 3]])

  // The third seat loses 24 and 18 on the first two turns, and its own pig cracks.
  now = after_attempt(now, :whistle, [0, 0], thirds_wager: :bet(:no, 3))
  now = after_attempt(now, :boat, [0, 0, 0, 0], thirds_wager: :bet(:yes, 3))
  now = after_attempt(now, :pony, [0, 0, 0, 0])
  for seat in 0..3 { _ = now.play(seat, :stuff([7, 9, 9, 9])) }
  now = wagering_on(now, :kite)
  expect now.players[2].marbles == 8
  expect move(now, 0) == :wager(:bet(:no, 3)) and move(now, 2) == :wager(:bet(:no, 1))
}

test "a computer draws its coins just as the shopkeeper would" (players: PlayerCount, seed: u64) {
  var now = game.new(players), draws = seed
  while now.awaited_seats().first() is some(seat) {
    draws +%= 1
    shopkeepers = with Random = FakeRandom { seed: draws } { now.default_move(seat) }
    if now.phase is :stuffing {
      with Random = FakeRandom { seed: draws } { expect move(now, seat) == shopkeepers }
    }

    _ = now.play(seat, shopkeepers)
  }
}
