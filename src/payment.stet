// Coins, and paying a price with them exactly.

pub type Coin = Int where it is 1 | 3 | 5 | 7 | 9

pub const denominations: List<Coin> = [1, 3, 5, 7, 9]

// The search for a payment doubles with each coin, so it's not for a whole pig.
const max_handful = 8

// How some coins divide into those that pay a price and those that are left over.
pub data Payment { paid: List<Coin>, spare: List<Coin> }

// The total of the coins that `is_chosen` marks.
pub spec fn chosen_total(coins: [Coin], is_chosen: [Bool]) -> Int {
  if coins.is_empty() or is_chosen.is_empty() { return 0 }
  rest = chosen_total(coins[..coins.size - 1], is_chosen[..is_chosen.size - 1])
  if is_chosen[is_chosen.size - 1] { rest + coins[coins.size - 1] } else { rest }
}

// Whether some selection of the coins equals the price.
pub spec fn can_pay(coins: [Coin], price: Int) -> Bool {
  last = coins.last() else return price == 0
  rest = coins[..coins.size - 1]
  can_pay(rest, price) or can_pay(rest, price - last)
}

// Finds the payment that uses the fewest coins. It tries every selection.
pub fn find(coins: [Coin], price: Int) -> Payment? {
  require coins.size <= max_handful
  claim terminates
  claim (result is not none) == can_pay(coins, price)
  claim if result is some(payment) { payment.paid.sum() == price }
  claim if result is some(payment) {
    every coin: Coin {
      payment.paid.count_of(coin) + payment.spare.count_of(coin) == coins.count_of(coin)
    }
  }

  claim if result is some(payment) { payment.paid.size + payment.spare.size == coins.size }

  last = coins.last() else return if price == 0 { Payment { paid: [], spare: [] } } else { none }
  rest = coins[..coins.size - 1]

  // allow(deep-input): it goes one level deeper for each coin of a handful
  keeping = find(rest, price)
  spending = find(rest, price - last)
  if spending is some(spent) and not (keeping is some(kept) and kept.paid.size <= spent.paid.size) {
    return Payment { paid: spent.paid + [last], spare: spent.spare }
  }

  keeping.map(kept => Payment { paid: kept.paid, spare: kept.spare + [last] })
}

// No selection that equals the price is ever overlooked.
pub proof fn any_selection_pays(coins: [Coin], is_chosen: [Bool]) {
  require is_chosen.size == coins.size
  claim can_pay(coins, chosen_total(coins, is_chosen))

  if not coins.is_empty() {
    any_selection_pays(coins[..coins.size - 1], is_chosen[..coins.size - 1])
  }
}
