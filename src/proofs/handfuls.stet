// Why counting by kind finds every handful that pays, and each just once.
part of odds

// The ways to add `more` coins from the pig to `hand` so that it can pay. Each coin of the pig is
// either left out or taken.
spec fn paying_handfuls(pig: [Coin], hand: [Coin], more: Int, price: Int) -> Int {
  claim result >= 0
  claim if more < 0 { result == 0 }
  claim if more == 0 { result == Int(can_pay(hand, price)) }

  last = pig.last() else return Int(more == 0 and can_pay(hand, price))
  rest = pig[..pig.size - 1]
  paying_handfuls(rest, hand, more, price) + paying_handfuls(rest, hand + [last], more - 1, price)
}

// Pascal's triangle.
spec fn binomial(total: Int, count: Int) -> Int {
  claim result >= 0
  claim (result > 0) == (0 <= count <= max(total, 0))
  claim if count == 0 { result == 1 }

  if total <= 0 { return Int(count == 0) }
  binomial(total - 1, count) + binomial(total - 1, count - 1)
}

proof fn next_binomial(total: Int, count: Int) {
  require total >= 0
  claim binomial(total, count + 1) * (count + 1) == binomial(total, count) * (total - count)

  if total > 0 {
    next_binomial(total - 1, count)
    next_binomial(total - 1, count - 1)
  }
}

// Any one coin is either spent or not.
proof fn pays_with_or_without(coins: [Coin], at: Int, price: Int) {
  require 0 <= at < coins.size
  claim can_pay(coins, price)
    == (can_pay(coins.without(at), price) or can_pay(coins.without(at), price - coins[at]))

  if at < coins.size - 1 {
    rest = coins[..coins.size - 1]
    last = coins[coins.size - 1]
    pays_with_or_without(rest, at, price)
    pays_with_or_without(rest, at, price - last)
  }
}

proof fn paying_ignores_order(a: [Coin], b: [Coin], price: Int) {
  require is_permutation(a, b)
  claim can_pay(a, price) == can_pay(b, price)
  decreases a.size

  if a.last() is some(last) {
    if b.find(last) is some(at) {
      pays_with_or_without(b, at, price)
      paying_ignores_order(a[..a.size - 1], b.without(at), price)
      paying_ignores_order(a[..a.size - 1], b.without(at), price - last)
    }
  }
}

proof fn handfuls_ignore_hand_order(pig: [Coin], a: [Coin], b: [Coin], more: Int, price: Int) {
  require is_permutation(a, b)
  claim paying_handfuls(pig, a, more, price) == paying_handfuls(pig, b, more, price)

  if pig.last() is some(last) {
    handfuls_ignore_hand_order(pig[..pig.size - 1], a, b, more, price)
    handfuls_ignore_hand_order(pig[..pig.size - 1], a + [last], b + [last], more - 1, price)
  } else {
    paying_ignores_order(a, b, price)
  }
}

// Any one coin of the pig is either left out or taken.
proof fn handfuls_with_or_without(pig: [Coin], at: Int, hand: [Coin], more: Int, price: Int) {
  require 0 <= at < pig.size
  claim paying_handfuls(pig, hand, more, price)
    == paying_handfuls(pig.without(at), hand, more, price)
      + paying_handfuls(pig.without(at), hand + [pig[at]], more - 1, price)

  if at < pig.size - 1 {
    rest = pig[..pig.size - 1]
    last = pig[pig.size - 1]
    handfuls_with_or_without(rest, at, hand, more, price)
    handfuls_with_or_without(rest, at, hand + [last], more - 1, price)
    handfuls_ignore_hand_order(
      rest.without(at),
      hand + [last] + [pig[at]],
      hand + [pig[at]] + [last],
      more - 2,
      price,
    )
  }
}

proof fn handfuls_ignore_pig_order(a: [Coin], b: [Coin], hand: [Coin], more: Int, price: Int) {
  require is_permutation(a, b)
  claim paying_handfuls(a, hand, more, price) == paying_handfuls(b, hand, more, price)
  decreases a.size

  if a.last() is some(last) {
    if b.find(last) is some(at) {
      handfuls_with_or_without(b, at, hand, more, price)
      handfuls_ignore_pig_order(a[..a.size - 1], b.without(at), hand, more, price)
      handfuls_ignore_pig_order(a[..a.size - 1], b.without(at), hand + [last], more - 1, price)
    }
  }
}

spec fn copies(kind: Coin, count: Int) -> [Coin] {
  claim result.size == max(count, 0)
  claim every coin in result { coin == kind }

  if count <= 0 { [] } else { copies(kind, count - 1) + [kind] }
}

// The paying handfuls that take fewer than `limit` of the `available` coins of one kind, and the
// rest from `others`.
spec fn handfuls_by_kind(
  others: [Coin],
  kind: Coin,
  available: Int,
  hand: [Coin],
  more: Int,
  price: Int,
  limit: Int,
) -> Int {
  if limit <= 0 { return 0 }
  taken = limit - 1
  handfuls_by_kind(others, kind, available, hand, more, price, taken)
    + binomial(available, taken) * paying_handfuls(
      others,
      hand + copies(kind, taken),
      more - taken,
      price,
    )
}

proof fn one_more_of_a_kind(
  others: [Coin],
  kind: Coin,
  available: Int,
  hand: [Coin],
  more: Int,
  price: Int,
  limit: Int,
) {
  require available > 0
  claim handfuls_by_kind(others, kind, available, hand, more, price, limit)
    == handfuls_by_kind(others, kind, available - 1, hand, more, price, limit)
      + handfuls_by_kind(others, kind, available - 1, hand + [kind], more - 1, price, limit - 1)

  if limit > 0 {
    one_more_of_a_kind(others, kind, available, hand, more, price, limit - 1)
  }
}

proof fn none_of_a_kind(
  others: [Coin],
  kind: Coin,
  hand: [Coin],
  more: Int,
  price: Int,
  limit: Int,
) {
  require limit > 0
  claim handfuls_by_kind(others, kind, 0, hand, more, price, limit)
    == paying_handfuls(others, hand, more, price)

  if limit > 1 { none_of_a_kind(others, kind, hand, more, price, limit - 1) }
}

proof fn kinds_add_up(
  others: [Coin],
  kind: Coin,
  available: Int,
  hand: [Coin],
  more: Int,
  price: Int,
  limit: Int,
) {
  require available >= 0, limit > min(available, more)
  claim handfuls_by_kind(others, kind, available, hand, more, price, limit)
    == paying_handfuls(others + copies(kind, available), hand, more, price)
  decreases available

  if limit <= 0 { return }
  if available == 0 {
    none_of_a_kind(others, kind, hand, more, price, limit)
  } else {
    one_more_of_a_kind(others, kind, available, hand, more, price, limit)
    kinds_add_up(others, kind, available - 1, hand, more, price, limit)
    kinds_add_up(others, kind, available - 1, hand + [kind], more - 1, price, limit - 1)
  }
}

// The pig's coins of these kinds, kind by kind.
spec fn grouped(pig: [Coin], kinds: [Coin]) -> [Coin] {
  kind = kinds.first() else return []
  grouped(pig, kinds[1..]) + copies(kind, pig.count_of(kind))
}

proof fn count_copies(kind: Coin, count: Int, coin: Coin) {
  claim copies(kind, count).count_of(coin) == if coin == kind { max(count, 0) } else { 0 }
}

proof fn count_grouped(pig: [Coin], kinds: [Coin], coin: Coin) {
  claim grouped(pig, kinds).count_of(coin) == kinds.count_of(coin) * pig.count_of(coin)

  if kinds.first() is some(kind) {
    count_copies(kind, pig.count_of(kind), coin)
    count_grouped(pig, kinds[1..], coin)
  }
}

proof fn grouping_keeps_every_coin(pig: [Coin]) {
  claim is_permutation(grouped(pig, denominations), pig)

  prove every coin: Coin {
    grouped(pig, denominations).count_of(coin) == pig.count_of(coin)
  } by {
    count_grouped(pig, denominations, coin)
    prove denominations.count_of(coin) == 1
  }
}
