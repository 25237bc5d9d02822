test "coins go from a purse to the pig, and then to the till or back" {
  var money = deal(3)
  expect money.stuff(1, [3, 3, 3, 9])
  expect money.purses[1] == [1, 1, 1, 5, 5, 5, 7, 7, 7, 9, 9]
  for _ in 0..4 { _ = money.shake() }
  expect money.pay(7) is none
  expect money.pay(12) is not none
  expect money.till.sorted() == [3, 9] and money.pig == [3, 3] and money.shaken.is_empty()

  _ = money.shake()
  money.put_back_shaken()
  money.empty_pig_into_till()
  expect money.till.sorted() == [3, 3, 3, 9] and money.pig.is_empty()
}

test "nobody can stuff a coin that they don't have" {
  var money = deal(3)
  expect not money.stuff(0, [1, 1, 1, 1])
  expect money == deal(3)
}

test "each coin falls about as often as any other, wherever it is in the pig" {
  var full = deal(1), falls = Map<Int, Int>()
  expect full.stuff(0, [1, 3, 5, 7, 9])
  for _ in 0..10_000 {
    var money = copy full
    falls.increment(money.shake())
  }

  // The standard deviation is 40.
  expect falls.size == 5 and falls.values().all(count => 1760 < count < 2240)
}
