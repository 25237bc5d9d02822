// Where every coin of a game is. Only this module moves one.
import ./payment { Coin, Payment, denominations }

const coins_of_each_kind = 3

const starting_purse: List<Coin> =
  denominations.flat_map(coin => List.filled(coins_of_each_kind, coin))

pub type Money {
  pub readonly purses: List<List<Coin>>,  // by seat
  pub readonly pig: List<Coin> = [],
  pub readonly shaken: List<Coin> = [],  // in the order that they fell
  pub readonly till: List<Coin> = [],    // the toy shop's
}
  // Coins are never created or lost: there are always as many of each kind as were dealt.
  claim every coin: Coin {
    @purses.sum(purse => purse.count_of(coin))
        + @pig.count_of(coin)
        + @shaken.count_of(coin)
        + @till.count_of(coin)
      == coins_of_each_kind * @purses.size
  }

pub fn deal(players: Size) -> Money {
  claim result.purses.size == players
  claim result.pig.is_empty() and result.shaken.is_empty() and result.till.is_empty()
  claim every purse in result.purses { purse == [1, 1, 1, 3, 3, 3, 5, 5, 5, 7, 7, 7, 9, 9, 9] }

  Money { purses: List.filled(players, starting_purse) }
}

// Whether the purse has all of these coins, counting repeats.
pub spec fn holds(purse: [Coin], coins: [Coin]) -> Bool {
  every coin: Coin { coins.count_of(coin) <= purse.count_of(coin) }
}

// Whether `left` is the purse with just these coins taken out.
pub spec fn is_remainder(left: [Coin], purse: [Coin], coins: [Coin]) -> Bool {
  left.size == purse.size - coins.size and every coin: Coin {
    left.count_of(coin) == purse.count_of(coin) - coins.count_of(coin)
  }
}

// Moves coins from a purse to the pig. Returns false, and moves none, unless the purse has them
// all.
pub fn Money.stuff(edit self, seat: Size, coins: [Coin]) -> Bool {
  require seat < @purses.size
  claim result == holds((old @purses)[seat], coins)
  claim result or identical(self, old self)
  claim @pig == if result { old @pig + coins } else { old @pig }
  claim @shaken == old @shaken and @till == old @till and @purses.size == old @purses.size

  // The coins come out of this seat's purse, and no other.
  claim if result { is_remainder(@purses[seat], (old @purses)[seat], coins) }
  claim every other in 0..@purses.size { other == seat or @purses[other] == (old @purses)[other] }

  @purses[seat] = without(@purses[seat], coins) else return false
  @pig.extend(coins)
  true
}

fn without(purse: [Coin], coins: [Coin]) -> List<Coin>? {
  claim (result is not none) == holds(purse, coins)
  claim if result is some(left) { is_remainder(left, purse, coins) }

  var left = copy purse
  for wanted in coins { left.remove(try left.find(wanted)) }

  left
}

// Lets one coin fall out of the pig, and returns it.
pub fn Money.shake(edit self) -> Coin {
  require not @pig.is_empty()

  // Every coin has the same chance: one position is drawn from the whole pig, and that coin falls.
  claim Random.below.calls.size == 1
  claim every Random.below(count) returned at {
    count == (old @pig).size and result == (old @pig)[at] and @pig == (old @pig).without(at)
  }

  claim @shaken == old @shaken + [result] and @purses == old @purses and @till == old @till

  coin = @pig.remove(Random.below(@pig.size))
  @shaken.push(coin)
  coin
}

// Pays the price from the shaken coins if they can, and returns the spare ones to the pig.
pub fn Money.pay(edit self, price: Int) -> Payment? {
  claim (result is not none) == payment.can_pay(old @shaken, price)
  claim match result {
    some(made) => made.paid.sum() == price
      and is_permutation(made.paid + made.spare, old @shaken)
      and @till == old @till + made.paid
      and @pig == old @pig + made.spare
      and @shaken.is_empty()
    none => identical(self, old self)
  }

  claim @purses == old @purses

  made = try payment.find(@shaken, price)
  @till.extend(made.paid)
  @pig.extend(made.spare)
  @shaken.clear()
  made
}

pub fn Money.put_back_shaken(edit self) {
  claim @pig == old @pig + old @shaken and @shaken.is_empty()
  claim @purses == old @purses and @till == old @till

  @pig.extend(@shaken)
  @shaken.clear()
}

pub fn Money.empty_pig_into_till(edit self) {
  claim @till == old @till + old @pig and @pig.is_empty()
  claim @purses == old @purses and @shaken == old @shaken

  @till.extend(@pig)
  @pig.clear()
}
