import ./odds
import ./payment { denominations }

test Wager.gain {
  :bet(:yes, 3), :yoyo, true  => 21
  :bet(:yes, 3), :yoyo, false => -9
  :bet(:no, 2), :yoyo, true   => -14
  :bet(:no, 2), :yoyo, false  => 6
  :pass, :yoyo, true          => 0
}

test "the shopkeeper's guess is the nearest tenth for an evenly stuffed pig" {
  toy = each(Toy.all)
  chance = odds.of_paying(List.filled_by(60, i => denominations[i % 5]), 4, toy.price)
  expect (20 * chance.wins + chance.out_of) / (2 * chance.out_of) == toy.guess
  expect toy.prize * toy.guess == 120
}
