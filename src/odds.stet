// The exact chance that an attempt succeeds.
part proofs/handfuls, proofs/orders

import ./payment { Coin, can_pay, denominations }

// A fraction in its lowest terms.
pub data Chance { wins: Int, out_of: Int }

// The orders in which `shakes` coins can fall from a pig of this size. They're all equally likely.
pub spec fn all_orders(size: Int, shakes: Int) -> Int {
  if shakes <= 0 { 1 } else { size * all_orders(size - 1, shakes - 1) }
}

// How many of those orders pay, played out a shake at a time. Any coin may fall next, and once the
// fallen coins can pay, it no longer matters which would have followed.
pub spec fn paying_orders(pig: [Coin], fallen: [Coin], shakes: Int, price: Int) -> Int {
  decreases shakes

  if can_pay(fallen, price) { return all_orders(pig.size, shakes) }
  if shakes <= 0 { return 0 }
  range_list(0, pig.size)
    .sum(at => paying_orders(pig.without(at), fallen + [pig[at]], shakes - 1, price))
}

// Whether this is exactly the share of the orders that pay.
pub spec fn is_true(chance: Chance, pig: [Coin], shakes: Int, price: Int) -> Bool {
  chance.out_of > 0
    and all_orders(pig.size, shakes) > 0
    and chance.wins * all_orders(pig.size, shakes)
      == paying_orders(pig, [], shakes, price) * chance.out_of
}

// The chance of paying `price` within `shakes` shakes of this pig.
//
// A payment that's found early would still be there after the remaining shakes. So this is the
// share of all handfuls of that many coins that can pay, and the order of the shakes doesn't
// matter.
pub fn of_paying(pig: [Coin], shakes: Size, price: Int) -> Chance {
  require shakes <= pig.size
  claim is_true(result, pig, shakes, price)

  proof orders_by_handful(pig.size, shakes)
  proof paying_orders_by_handful(pig, [], shakes, price)
  proof grouping_keeps_every_coin(pig)
  proof handfuls_ignore_pig_order(grouped(pig, denominations), pig, [], shakes, price)
  wins = count_paying(pig, denominations, [], shakes, price)
  out_of = choose(pig.size, shakes)
  divisor = wins.gcd(out_of)
  Chance { wins: wins / divisor, out_of: out_of / divisor }
}

// Counts the ways to add `more` coins of these kinds to `handful` so that it can pay. Counting by
// kind takes at most 70 searches for a payment, where a full pig has 10,626 handfuls of four.
fn count_paying(pig: [Coin], kinds: [Coin], handful: [Coin], more: Size, price: Int) -> Int {
  claim terminates
  claim result == paying_handfuls(grouped(pig, kinds), handful, more, price)

  if more == 0 { return Int(payment.find(handful, price) is not none) }
  kind = kinds.first() else return 0
  available = pig.count(coin => coin == kind)
  spec others = grouped(pig, kinds[1..])
  var ways = 0
  for taken in 0..=min(available, more) {
    invariant ways == handfuls_by_kind(others, kind, available, handful, more, price, taken)

    larger = handful + List.filled(taken, kind)

    // allow(deep-input): it goes one level deeper for each of the five denominations
    ways += choose(available, taken) * count_paying(pig, kinds[1..], larger, more - taken, price)
  }

  proof kinds_add_up(others, kind, available, handful, more, price, min(available, more) + 1)
  ways
}

// The number of ways to choose `count` things from `total`.
fn choose(total: Size, count: Size) -> Int {
  claim result == binomial(total, count)

  var ways = 1
  for i in 0..count {
    // `ways` is always an entry of Pascal's triangle, so each division is exact.
    invariant ways == binomial(total, i)

    proof next_binomial(total, i)
    ways = ways * (total - i) / (i + 1)
  }

  ways
}

// Rounds to the nearest percent, but only calls a chance 0% or 100% if it really is.
pub fn Chance.describe(self) -> Text {
  if @wins == 0 { return "0%, it could never have worked" }
  if @wins == @out_of { return "100%, it couldn't have failed" }
  percent = (200 * @wins + @out_of) / (2 * @out_of)
  rounded = match percent {
    0 => "under 1%"
    100 => "over 99%"
    else => "{percent}%"
  }

  "{rounded}, or {@wins} in {@out_of}"
}
