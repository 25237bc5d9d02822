import random
import ./shop { Side }

// Starts a game of three in which each player has put in the same four coins.
fn stuffed_with(coins: Stuffing) -> Game {
  var game = new(3)
  for seat in 0..3 { _ = game.play(seat, :stuff(coins)) }
  game
}

// Seat 0 goes for the toy, seat 1 bets three slips on it, and seat 2 bets two against.
fn ready_to_shake(coins: Stuffing, toy: Toy) -> Game {
  var game = stuffed_with(coins)
  _ = game.play(0, :choose(toy))
  _ = game.play(1, :wager(:bet(:yes, 3)))
  _ = game.play(2, :wager(:bet(:no, 2)))
  game
}

fn Game.shake_to_the_end(edit self) -> List<Event> {
  var events = List<Event>()
  while @phase is :shaking(_) { events += @play(@shaker(), :shake) }
  events
}

fn Game.scores(self) -> List<Int> { @players.map(player => Int(player.marbles)) }

test "a purchase wins the toy and its prize, and takes it off the shelf" {
  // Any four of these coins can make 4.
  var game = ready_to_shake([1, 1, 1, 3], :yoyo)
  events = game.shake_to_the_end()
  expect events.has(:settled(:yoyo, Chance { wins: 1, out_of: 1 }, [(1, 21), (2, -14)]))
  expect game.scores() == [90, 71, 36] and game.players[0].toys == [:yoyo]
  expect game.money.till.sum() == 4 and game.money.pig.sum() == 14
  expect game.play(1, :choose(:yoyo)) fails :toy_is_sold
}

test "the pig cracks after the fourth coin, and gets them all back" {
  var game = ready_to_shake([7, 9, 9, 9], :yoyo)
  events = game.shake_to_the_end()
  expect events.count(event => event is :coin_fell(_, _)) == 4 and events.has(:cracked(:yoyo))
  expect game.scores() == [50, 41, 56] and game.players[0].toys.is_empty()
  expect game.coins_in_pig() == 12 and game.shaker() == 1 and game.shelf.has(:yoyo)
}

test "wagers are final, are for the others, and all come before the first shake" {
  var game = stuffed_with([7, 9, 9, 9])
  expect game.play(1, :wager(:pass)) fails :not_now
  expect game.play(1, :choose(:kite)) fails :not_now
  _ = game.play(0, :choose(:kite))
  expect game.play(0, :wager(:bet(:no, 3))) fails :not_now
  expect game.play(1, :wager(:bet(:no, 1))) == [:wager_sealed(1)]
  expect game.play(1, :wager(:bet(:yes, 1))) fails :not_now
  expect game.play(0, :shake) fails :not_now

  expect game.play(2, :wager(:pass)).has(:wagers_closed([(1, :bet(:no, 1)), (2, :pass)]))
  expect game.play(1, :shake) fails :not_now
  _ = game.play(0, :shake)
  expect game.play(2, :wager(:bet(:no, 3))) fails :not_now
}

test "nobody stakes marbles that they don't have" {
  var game = stuffed_with([7, 9, 9, 9])
  game.players[1].marbles = 10
  _ = game.play(0, :choose(:kite))
  expect game.play(1, :wager(:bet(:yes, 3))) fails :too_few_marbles
  _ = game.play(1, :wager(:bet(:yes, 2)))
  _ = game.play(2, :wager(:pass))
  _ = game.shake_to_the_end()
  expect game.players[1].marbles == 0
}

test "a player stuffs once, from their own purse" {
  var game = new(3)
  expect game.play(0, :stuff([5, 5, 5, 5])) fails :coins_not_in_purse
  expect game.play(0, :stuff([5, 5, 5, 1])) == [:stuffed(0)]
  expect game.play(0, :stuff([3, 3, 3, 1])) fails :not_now
}

test "the shopkeeper picks each stuffing as often as chance would, from the player's own purse" {
  var game = new(3), picks = Map<List<Coin>, Int>()
  _ = game.play(1, :stuff([1, 1, 1, 5]))
  while game.round == 1 and game.awaited_seats().first() is some(seat) {
    _ = game.play(seat, game.default_move(seat))
  }

  for _ in 0..6600 {
    :stuff(coins) = game.default_move(1) else panic("it's time to stuff")
    picks.increment(coins.sorted())
  }

  // There are 330 ways to take four of the coins that seat 1 has left.
  purse: List<Coin> = [3, 3, 3, 5, 5, 7, 7, 7, 9, 9, 9]
  var ways = Map<List<Coin>, Int>()
  for a in 0..11 {
    for b in a + 1..11 {
      for c in b + 1..11 {
        for d in c + 1..11 { ways.increment([purse[a], purse[b], purse[c], purse[d]]) }
      }
    }
  }

  expect picks.size == ways.size
  for coins, count in ways {
    // The variance is just under the expected count, so this allows five standard deviations.
    miss = (picks.get(coins) else 0) - 20 * count
    expect miss * miss < 25 * 20 * count
  }
}

// The seats whose turns are announced in a whole game, in order.
fn turn_order(players: PlayerCount) -> List<Size> {
  var game = new(players), order = List<Size>()
  while game.awaited_seats().first() is some(seat) {
    for event in game.play(seat, game.default_move(seat)) {
      if event is :turn_began(shaker) { order.push(shaker) }
    }
  }

  order
}

test "each round's first turn moves on by one seat" {
  expect turn_order(3) == [0, 1, 2, 1, 2, 0, 2, 0, 1]
  expect turn_order(6) == [0, 1, 2, 3, 4, 5, 1, 2, 3, 4, 5, 0, 2, 3, 4, 5, 0, 1]
}

// What a player at the table can work out from the events alone, by the words of SPEC.md.
type Onlooker {
  toy: Toy = :kite,
  fallen: List<Int> = [],
  may_wager: Bool = false,
  turns: Int = 0,
  paid: List<Coin> = [],  // in this round
}

fn Onlooker.can_pay(self) -> Bool {
  var totals: List<Int> = [0]
  for coin in @fallen { totals += totals.map(total => total + coin) }
  totals.has(@toy.price)
}

fn Onlooker.watch(edit self, events: [Event]) {
  for event in events {
    match event {
      :toy_named(_, toy) => self = Onlooker { toy, may_wager: true, turns: @turns + 1, paid: @paid }
      :wager_sealed(_) => expect @may_wager and @fallen.is_empty()
      :wagers_closed(_) => @may_wager = false
      :coin_fell(coin, _) => {
        expect not @may_wager and not @can_pay() and @fallen.size < 4
        @fallen.push(coin)
        expect events.any(next => next is :bought(_, _, _)) == @can_pay()
        expect events.has(:cracked(@toy)) == (@fallen.size == 4 and not @can_pay())
      }
      :bought(_, _, made) => {
        expect made.paid.sum() == @toy.price
        expect (made.paid + made.spare).sorted().map(coin => Int(coin)) == @fallen.sorted()
        @paid += made.paid
      }
      :round_began(_) => @paid.clear()
      else => {}
    }
  }
}

// Keeps every player's marbles from the wagers that they made, by the words of README.md.
type Scorer { marbles: List<Int>, wagers: List<(Size, Wager)> = [] }

fn Scorer.watch(edit self, seat: Size, move: Move, events: [Event]) {
  if move is :wager(wager) { @wagers.push((seat, wager)) }
  @wagers.sort_by(made => made.0)
  var was_bought = false
  for event in events {
    match event {
      :wagers_closed(wagers) => expect wagers == @wagers and wagers.size == @marbles.size - 1
      :bought(_, toy, _) => {
        was_bought = true
        @marbles[seat] += toy.prize
      }
      :settled(toy, _, gains) => expect gains == @settle(toy, was_bought)
      else => {}
    }
  }
}

fn Scorer.settle(edit self, toy: Toy, was_bought: Bool) -> List<(Size, Int)> {
  var gains = List<(Size, Int)>()
  for (seat, wager) in replace(edit @wagers, []) {
    :bet(side, slips) = wager else continue
    cost = if side == :yes { Int(toy.guess) } else { 10 - toy.guess }
    payout = if (side == :yes) == was_bought { 10 } else { 0 }
    gains.push((seat, slips * (payout - cost)))
    @marbles[seat] += slips * (payout - cost)
  }

  gains
}

// Makes a move if it's allowed, and checks the events, the marbles and the coins.
fn Game.try_move(
  edit self,
  edit onlooker: Onlooker,
  edit scorer: Scorer,
  seat: Size,
  move: Move,
) -> Bool {
  pig = @money.pig + @money.shaken
  events = @play(seat, move) catch _ { return false }
  onlooker.watch(events)
  scorer.watch(seat, move, events)
  expect @scores() == scorer.marbles and @paid == onlooker.paid
  for event in events {
    if event is :settled(toy, chance, _) { expect chance == odds.of_paying(pig, 4, toy.price) }
  }

  coins = @money.purses.flat_map(purse => copy purse) + @money.pig + @money.shaken + @money.till
  for kind in [1, 3, 5, 7, 9] {
    expect coins.count(coin => coin == kind) == 3 * @players.size
  }

  true
}

test "whatever the players try, a game keeps the rules and comes to an end" (
  players: PlayerCount,
  tries: List<Move>,
) {
  var game = new(players), onlooker = Onlooker {}, step = 0
  var scorer = Scorer { marbles: List.filled(players, 50) }
  while game.awaited_seats().first() is some(seat) {
    step += 1
    expect step < 300
    if not tries.is_empty() {
      // Everyone tries this move, whether or not it's their turn.
      move = tries[step % tries.size]
      for other in 0..players { _ = game.try_move(edit onlooker, edit scorer, other, move) }
    }

    if game.is_waiting_for(seat) {
      expect game.try_move(edit onlooker, edit scorer, seat, game.default_move(seat))
    }
  }

  expect game.phase == :over and onlooker.turns == 3 * players
}

// Generated moves are mostly out of turn. Here everyone bets on every turn, some until they're
// broke.
test "every player's marbles follow their wagers and prizes through a game" (
  players: PlayerCount,
  seed: u64,
) {
  var game = new(players), onlooker = Onlooker {}, rng = random.new(seed)
  var scorer = Scorer { marbles: List.filled(players, 50) }
  while rng.choice(game.awaited_seats()) is some(seat) {
    move = match game.phase {
      :choosing => Move.choose(game.shelf[rng.below(game.shelf.size)])
      :wagering(_) => Move.wager(:bet(Side.all[rng.below(2)], 1 + rng.below(3)))
      else => game.default_move(seat)
    }

    if not game.try_move(edit onlooker, edit scorer, seat, move) {
      expect game.phase is :wagering(_) and scorer.marbles[seat] < 24
      expect game.try_move(edit onlooker, edit scorer, seat, :wager(:pass))
    }
  }
}
