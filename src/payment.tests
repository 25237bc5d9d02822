test find {
  [], 4           => none
  [3, 1], 4       => Payment { paid: [3, 1], spare: [] }
  [3], 6          => none
  [9, 9, 9, 9], 8 => none

  // Taking the largest coin first would miss this one.
  [5, 3, 3], 6    => Payment { paid: [3, 3], spare: [5] }

  // 1 + 1 + 3 is 5 too, but takes more coins.
  [1, 1, 3, 5], 5 => Payment { paid: [5], spare: [1, 1, 3] }
}

type Handful = List<Coin> where it.size <= 5

test "a payment is found when there is one, with the fewest coins" (coins: Handful) {
  var selections: List<List<Coin>> = [[]]
  for coin in coins {
    selections += selections.map(selection => selection + [coin])
  }

  for price in 0..=46 {
    fewest = selections.filter(it => it.sum() == price).map(it => it.size).min()
    expect find(coins, price)?.paid.size == fewest
  }
}
