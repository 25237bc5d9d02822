test of_paying {
  [1, 3, 5, 7], 4, 16   => Chance { wins: 1, out_of: 1 }
  [1, 3, 5, 7], 4, 2    => Chance { wins: 0, out_of: 1 }
  [1, 1, 9, 9, 9], 4, 2 => Chance { wins: 3, out_of: 5 }
}

expect Chance { wins: 2, out_of: 3 }.describe() == "67%, or 2 in 3"
expect Chance { wins: 1, out_of: 495 }.describe() == "under 1%, or 1 in 495"
expect Chance { wins: 494, out_of: 495 }.describe() == "over 99%, or 494 in 495"
expect Chance { wins: 0, out_of: 1 }.describe().starts_with("0%")
expect Chance { wins: 1, out_of: 1 }.describe().starts_with("100%")

test "a chance is shown as its exact fraction, and the nearest percent" {
  out_of = each(2, 8, 70, 495, 10_626)
  for wins in 1..out_of {
    (rounded, exact) = Chance { wins, out_of }.describe().cut_text("%, or ")
    expect exact == "{wins} in {out_of}"
    match rounded {
      "under 1" => expect 200 * wins < out_of
      "over 99" => expect 200 * (out_of - wins) <= out_of
      else => expect rounded.to_int() is some(percent)
        and 1 <= percent <= 99
        and 2 * (percent * out_of - 100 * wins).abs() <= out_of
    }
  }
}

// The model shakes out one coin at a time in every order, and counts the orders that pay and all
// the orders. `totals` has what each selection of the coins so far adds up to.
fn play_out(pig: [Coin], shakes: Int, totals: [Int], price: Int) -> (Int, Int) {
  if shakes == 0 { return (Int(totals.has(price)), 1) }
  var wins = 0, orders = 0
  for at, coin in pig {
    with_coin = totals + totals.map(total => total + coin)
    (won, tried) = play_out(pig[..at] + pig[at + 1..], shakes - 1, with_coin, price)
    wins += won
    orders += tried
  }

  (wins, orders)
}

fn check_against_model(pig: [Coin], price: Int) {
  (wins, orders) = play_out(pig, 4, [0], price)
  chance = of_paying(pig, 4, price)
  expect chance.wins * orders == wins * chance.out_of
  expect chance.wins.gcd(chance.out_of) == 1
}

type SmallPig = List<Coin> where 4 <= it.size <= 8
type Price = Int where 1 <= it <= 37

test "the odds agree with playing out every order" (pig: SmallPig, price: Price) {
  check_against_model(pig, price)
}

test "the odds are right for the fullest pig" {
  check_against_model(List.filled_by(24, i => denominations[i * i % 7 % 5]), 13)
  check_against_model(List.filled_by(24, i => denominations[i % 5]), 18)
}
