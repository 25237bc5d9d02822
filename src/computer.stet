// How a computer player picks its moves. Only `move` and `view_from` see the game, and the rest
// goes by a View.
import ./game { Game, Move, Phase }
import ./odds { Chance }
import ./payment { Coin, denominations }
import ./shop { Side, Toy, Wager }

const points_per_slip = 5  // percentage points between its chance and the shopkeeper's guess

// All that a computer knows. A person in its seat has been told each of these.
type View {
  phase: Phase,
  shelf: List<Toy>,
  players: Size,
  paid: List<Coin>,  // for toys, in this round
  marbles: Size,
  purse: List<Coin>,
  stuffing: List<Coin>,
}

// The move of a computer whom the game is waiting for.
pub fn move(now: Game, seat: Size) -> Move {
  // A person in its seat could have made it.
  claim if game.has_to_move(now, seat) { game.is_allowed(now, seat, result) }

  // It's picked from the View and nothing else.
  claim View.pick_move.calls.size == 1
  claim every View.pick_move(view) returned picked {
    view == view_from(now, seat) and result == picked
  }

  view_from(now, seat).pick_move()
}

// A View doesn't depend on what's in the pig, or on anyone else's coins or sealed wager.
pub proof fn view_keeps_secrets(a: Game, b: Game, seat: Size) {
  require game.look_alike(a, b), a.paid == b.paid, game.agree_on_seat(a, b, seat)
  require seat < a.players.size
  claim view_from(a, seat) == view_from(b, seat)
}

fn view_from(now: Game, seat: Size) -> View {
  own = now.secrets(seat)
  View {
    phase: now.phase,
    shelf: now.shelf,
    players: now.players.size,
    paid: now.paid,
    marbles: now.players[seat].marbles,
    purse: own.purse,
    stuffing: own.stuffing,
  }
}

fn View.pick_move(self) -> Move {
  claim if result is :stuff(coins) { game.is_drawn_from(@purse, coins, Random.below.calls) }

  match @phase {
    :stuffing => :stuff(game.draw_stuffing(@purse))
    :choosing => :choose(best_toy(@shelf, @picture()))
    :wagering(toy) => :wager(wager_on(toy, chance_of(toy, @picture()), @marbles))
    :shaking(_) => :shake
    :over => panic("a game that's over waits for nobody")
  }
}

// The coins that it supposes are in the pig.
fn View.picture(self) -> List<Coin> {
  require @players >= 1
  claim every coin: Coin {
    result.count_of(coin) == max(@stuffing.count_of(coin) + @players - 1 - @paid.count_of(coin), 0)
  }

  var pig = copy @stuffing
  for others in 0..@players - 1 {
    invariant every kind: Coin { pig.count_of(kind) == @stuffing.count_of(kind) + others }

    pig.extend(denominations)
  }

  spec whole = pig
  for done, coin in @paid {
    invariant every kind: Coin {
      pig.count_of(kind) == max(whole.count_of(kind) - @paid[..done].count_of(kind), 0)
    }

    if pig.find(coin) is some(at) { pig.remove(at) }
  }

  pig
}

fn chance_of(toy: Toy, pig: [Coin]) -> Chance { odds.of_paying(pig, game.max_shakes, toy.price) }

// A toy, and the chance of paying for it.
type Prospect { toy: Toy, chance: Chance }

fn best_toy(shelf: [Toy], pig: [Coin]) -> Toy {
  claim shelf.has(result)

  prospects = shelf.map(toy => Prospect { toy, chance: chance_of(toy, pig) })
  var best = prospects.first() else panic("there are more toys than players")
  for prospect in prospects {
    if prospect.beats(best) { best = prospect }
  }

  best.toy
}

// Compares chance times prize over a common denominator, so that a tie is exact.
fn Prospect.beats(self, other: Prospect) -> Bool {
  worth = @chance.wins * @toy.prize * other.chance.out_of
  others_worth = other.chance.wins * other.toy.prize * @chance.out_of
  worth > others_worth or (worth == others_worth and @toy.price < other.toy.price)
}

fn wager_on(toy: Toy, chance: Chance, marbles: Size) -> Wager {
  claim result.cost(toy) <= marbles

  // By its own odds, it gains on average from any bet that it makes.
  claim if result is :bet(_, _) and chance.out_of > 0 {
    chance.wins * result.gain(toy, true) + (chance.out_of - chance.wins) * result.gain(toy, false)
      > 0
  }

  // This is in percentage points, times `out_of`, so that nothing is rounded.
  lead = 100 * chance.wins - 10 * toy.guess * chance.out_of
  side: Side = if lead > 0 { :yes } else { :no }
  wanted = min(lead.abs() / (points_per_slip * chance.out_of), shop.max_slips)
  slips = min(wanted, marbles / toy.slip_cost(side))
  if slips == 0 { :pass } else { :bet(side, slips) }
}
