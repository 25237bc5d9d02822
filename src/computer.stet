// How a computer player picks its moves. Only `move` and `view_from` see the game, and the rest
// goes by a View.
import ./game { Game, Move, Phase }
import ./odds { Chance }
import ./payment { Coin, denominations }
import ./shop { Side, Toy, Wager }

const points_per_slip = 5  // percentage points between its chance and the shopkeeper's guess

// All that a computer knows. A person in its seat has been told each of these.
type View {
  phase: Phase,
  shelf: List<Toy>,
  players: Size,
  paid: List<Coin>,  // for toys, in this round
  marbles: Size,
  purse: List<Coin>,
  stuffing: List<Coin>,
}

// The move of a computer whom the game is waiting for.
pub fn move(now: Game, seat: Size) -> Move { view_from(now, seat).pick_move() }

fn view_from(now: Game, seat: Size) -> View {
  own = now.secrets(seat)
  View {
    phase: now.phase,
    shelf: now.shelf,
    players: now.players.size,
    paid: now.paid,
    marbles: now.players[seat].marbles,
    purse: own.purse,
    stuffing: own.stuffing,
  }
}

fn View.pick_move(self) -> Move {
  match @phase {
    :stuffing => :stuff(game.draw_stuffing(@purse))
    :choosing => :choose(best_toy(@shelf, @picture()))
    :wagering(toy) => :wager(wager_on(toy, chance_of(toy, @picture()), @marbles))
    :shaking(_) => :shake
    :over => panic("a game that's over waits for nobody")
  }
}

// The coins that it supposes are in the pig.
fn View.picture(self) -> List<Coin> {
  var pig = copy @stuffing
  for _ in 1..@players { pig.extend(denominations) }
  for coin in @paid {
    if pig.find(coin) is some(at) { pig.remove(at) }
  }

  pig
}

fn chance_of(toy: Toy, pig: [Coin]) -> Chance { odds.of_paying(pig, game.max_shakes, toy.price) }

// A toy, and the chance of paying for it.
type Prospect { toy: Toy, chance: Chance }

fn best_toy(shelf: [Toy], pig: [Coin]) -> Toy {
  prospects = shelf.map(toy => Prospect { toy, chance: chance_of(toy, pig) })
  var best = prospects.first() else panic("there are more toys than players")
  for prospect in prospects {
    if prospect.beats(best) { best = prospect }
  }

  best.toy
}

// Compares chance times prize over a common denominator, so that a tie is exact.
fn Prospect.beats(self, other: Prospect) -> Bool {
  worth = @chance.wins * @toy.prize * other.chance.out_of
  others_worth = other.chance.wins * other.toy.prize * @chance.out_of
  worth > others_worth or (worth == others_worth and @toy.price < other.toy.price)
}

fn wager_on(toy: Toy, chance: Chance, marbles: Size) -> Wager {
  // This is in percentage points, times `out_of`, so that nothing is rounded.
  lead = 100 * chance.wins - 10 * toy.guess * chance.out_of
  side: Side = if lead > 0 { :yes } else { :no }
  wanted = min(lead.abs() / (points_per_slip * chance.out_of), shop.max_slips)
  slips = min(wanted, marbles / toy.slip_cost(side))
  if slips == 0 { :pass } else { :bet(side, slips) }
}
