// Why the share of handfuls that pay is also the share of orders of shakes that do.
part of odds

// The orders in which one handful can fall.
spec fn factorial(count: Int) -> Int {
  claim result > 0

  if count <= 0 { 1 } else { count * factorial(count - 1) }
}

// To choose a handful and its first coin, choose that coin and then the rest.
proof fn first_of_a_handful(total: Int, count: Int) {
  require total > 0
  claim count * binomial(total, count) == total * binomial(total - 1, count - 1)
}

proof fn orders_by_handful(total: Int, count: Int) {
  require 0 <= count <= total
  claim all_orders(total, count) == factorial(count) * binomial(total, count)

  if count > 0 {
    orders_by_handful(total - 1, count - 1)
    first_of_a_handful(total, count)
  }
}

// More coins can't spoil a payment.
proof fn every_handful_pays(pig: [Coin], hand: [Coin], more: Int, price: Int) {
  require can_pay(hand, price)
  claim paying_handfuls(pig, hand, more, price) == binomial(pig.size, more)

  if pig.last() is some(last) {
    every_handful_pays(pig[..pig.size - 1], hand, more, price)
    every_handful_pays(pig[..pig.size - 1], hand + [last], more - 1, price)
  }
}

// Counts each paying handful once for each of its coins that's before position `end` in the pig.
spec fn handfuls_by_coin(pig: [Coin], hand: [Coin], more: Int, price: Int, end: Int) -> Int {
  if not 0 < end <= pig.size { return 0 }
  at = end - 1
  handfuls_by_coin(pig, hand, more, price, at)
    + paying_handfuls(pig.without(at), hand + [pig[at]], more - 1, price)
}

proof fn one_more_coin(rest: [Coin], last: Coin, hand: [Coin], more: Int, price: Int, end: Int) {
  require 0 <= end <= rest.size
  claim handfuls_by_coin(rest + [last], hand, more, price, end)
    == handfuls_by_coin(rest, hand, more, price, end)
      + handfuls_by_coin(rest, hand + [last], more - 1, price, end)

  if end > 0 {
    at = end - 1
    one_more_coin(rest, last, hand, more, price, at)
    one_way = hand + [last] + [rest[at]]
    other_way = hand + [rest[at]] + [last]
    handfuls_ignore_hand_order(rest.without(at), one_way, other_way, more - 2, price)
  }
}

proof fn coins_add_up(pig: [Coin], hand: [Coin], more: Int, price: Int) {
  claim handfuls_by_coin(pig, hand, more, price, pig.size)
    == more * paying_handfuls(pig, hand, more, price)

  if pig.last() is some(last) {
    rest = pig[..pig.size - 1]
    one_more_coin(rest, last, hand, more, price, rest.size)
    coins_add_up(rest, hand, more, price)
    coins_add_up(rest, hand + [last], more - 1, price)
  }
}

proof fn paying_orders_by_handful(pig: [Coin], fallen: [Coin], shakes: Int, price: Int) {
  require 0 <= shakes <= pig.size
  claim paying_orders(pig, fallen, shakes, price)
    == factorial(shakes) * paying_handfuls(pig, fallen, shakes, price)
  decreases (shakes, pig.size + 1)

  if can_pay(fallen, price) {
    every_handful_pays(pig, fallen, shakes, price)
    orders_by_handful(pig.size, shakes)
  } else if shakes > 0 {
    paying_orders_by_coin(pig, fallen, shakes, price, pig.size)
    coins_add_up(pig, fallen, shakes, price)
  }
}

proof fn paying_orders_by_coin(pig: [Coin], fallen: [Coin], shakes: Int, price: Int, end: Int) {
  require 0 < shakes <= pig.size, 0 <= end <= pig.size
  claim range_list(0, end)
      .sum(at => paying_orders(pig.without(at), fallen + [pig[at]], shakes - 1, price))
    == factorial(shakes - 1) * handfuls_by_coin(pig, fallen, shakes, price, end)
  decreases (shakes, end)

  if end > 0 {
    paying_orders_by_coin(pig, fallen, shakes, price, end - 1)
    paying_orders_by_handful(pig.without(end - 1), fallen + [pig[end - 1]], shakes - 1, price)
  }
}

// It doesn't matter where in the pig each coin lies.
pub proof fn chance_ignores_order(chance: Chance, a: [Coin], b: [Coin], shakes: Int, price: Int) {
  require is_permutation(a, b), 0 <= shakes <= a.size
  claim is_true(chance, a, shakes, price) == is_true(chance, b, shakes, price)

  // Both counts of orders come down to counts of handfuls, which have no order.
  paying_orders_by_handful(a, [], shakes, price)
  paying_orders_by_handful(b, [], shakes, price)
  handfuls_ignore_pig_order(a, b, [], shakes, price)
}
