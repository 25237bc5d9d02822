// Where every coin of a game is. Only this module moves one.
import ./payment { Coin, Payment, denominations }

const coins_of_each_kind = 3

const starting_purse: List<Coin> =
  denominations.flat_map(coin => List.filled(coins_of_each_kind, coin))

pub type Money {
  pub readonly purses: List<List<Coin>>,  // by seat
  pub readonly pig: List<Coin> = [],
  pub readonly shaken: List<Coin> = [],  // in the order that they fell
  pub readonly till: List<Coin> = [],    // the toy shop's
}
  // Coins are never created or lost: there are always as many of each kind as were dealt.
  claim every coin: Coin {
    @purses.sum(purse => purse.count_of(coin))
        + @pig.count_of(coin)
        + @shaken.count_of(coin)
        + @till.count_of(coin)
      == coins_of_each_kind * @purses.size
  }

pub fn deal(players: Size) -> Money {
  claim result.purses.size == players
  claim result.pig.is_empty() and result.shaken.is_empty()

  Money { purses: List.filled(players, starting_purse) }
}

// Moves coins from a purse to the pig. Returns false, and moves none, unless the purse has them
// all.
pub fn Money.stuff(edit self, seat: Size, coins: [Coin]) -> Bool {
  require seat < @purses.size
  claim @pig == if result { old @pig + coins } else { old @pig }
  claim @shaken == old @shaken and @purses.size == old @purses.size

  @purses[seat] = without(@purses[seat], coins) else return false
  @pig.extend(coins)
  true
}

fn without(purse: [Coin], coins: [Coin]) -> List<Coin>? {
  claim if result is some(left) {
    every coin: Coin {
      left.count_of(coin) + coins.count_of(coin) == purse.count_of(coin)
    }
  }

  var left = copy purse
  for wanted in coins { left.remove(try left.find(wanted)) }

  left
}

// Lets one coin fall out of the pig, and returns it.
pub fn Money.shake(edit self) -> Coin {
  require not @pig.is_empty()

  // Every coin has the same chance: one position is drawn from the whole pig, and that coin falls.
  claim Random.below.calls.size == 1
  claim every Random.below(count) returned at {
    count == (old @pig).size and result == (old @pig)[at] and @pig == (old @pig).without(at)
  }

  claim @shaken == old @shaken + [result] and @purses == old @purses

  coin = @pig.remove(Random.below(@pig.size))
  @shaken.push(coin)
  coin
}

// Pays the price from the shaken coins if they can, and returns the spare ones to the pig.
pub fn Money.pay(edit self, price: Int) -> Payment? {
  claim (result is not none) == payment.can_pay(old @shaken, price)
  claim match result {
    some(made) => made.paid.sum() == price
      and @till == old @till + made.paid
      and @pig == old @pig + made.spare
      and @shaken.is_empty()
    none => identical(self, old self)
  }

  claim @purses == old @purses

  made = try payment.find(@shaken, price)
  @till.extend(made.paid)
  @pig.extend(made.spare)
  @shaken.clear()
  made
}

pub fn Money.put_back_shaken(edit self) {
  @pig.extend(@shaken)
  @shaken.clear()
}

pub fn Money.empty_pig_into_till(edit self) {
  @till.extend(@pig)
  @pig.clear()
}
