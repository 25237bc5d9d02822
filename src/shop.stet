// The toys on sale, and the shopkeeper's terms for a wager.

// `guess` is the shopkeeper's chance, in tenths, that a pig stuffed at random pays the price. The
// prize is in marbles, and makes all toys equally good for a player who knows no better.
pub table Toy | price: Size | guess: Size | prize: Size {
  whistle     | 2           | 2           | 60
  yoyo        | 4           | 3           | 40
  kite        | 6           | 5           | 24
  drum        | 8           | 6           | 20
  doll        | 13          | 4           | 30
  boat        | 14          | 6           | 20
  robot       | 18          | 3           | 40
  pony        | 21          | 2           | 60
}

pub const slip_payout = 10  // marbles, for each slip that was right
pub const max_slips = 3

// Will the shaker get the toy?
pub type Side = yes | no
pub type Slips = Int where 1 <= it <= max_slips
pub type Wager = pass | bet(side: Side, slips: Slips)

pub fn Toy.slip_cost(self, side: Side) -> Int {
  match side {
    :yes => @guess
    :no => slip_payout - @guess
  }
}

pub fn Wager.cost(self, toy: Toy) -> Int {
  match self {
    :pass => 0
    :bet(side, slips) => slips * toy.slip_cost(side)
  }
}

// The marbles that a wager gains, or loses if it's negative.
pub fn Wager.gain(self, toy: Toy, was_bought: Bool) -> Int {
  // A right call always gains, a wrong one loses just what it cost, and a pass does neither.
  claim match self {
    :pass => result == 0
    :bet(side, _) => if (side == :yes) == was_bought {
      result > 0
    } else {
      result == -@cost(toy) < 0
    }
  }

  payout = match self {
    :bet(:yes, slips) if was_bought => slips * slip_payout
    :bet(:no, slips) if not was_bought => slips * slip_payout
    else => 0
  }

  payout - @cost(toy)
}
