import ./entry { Sticks }
import ./samples { apple, offering }

// A stock of one variety, of which each member offers this many sticks.
fn stock_of(offers: [Sticks]) -> Stock {
  entries = offers.map(sticks => offering([("cox", sticks), ("deleted", 9)]))
  Stock(Map.of_pairs([("cox", apple())]), entries)
}

test "each stick comes from the donor who has the most left, or the earliest of them" {
  var stock = stock_of([1, 3, 2]), donors = List<Place>()
  while stock.sticks_for(0, 3) > 0 { donors.push(stock.take_stick(0, 3)) }
  expect donors == [1, 1, 2, 0, 1, 2]
}

test "nobody is sent their own wood" {
  var stock = stock_of([5, 1])
  expect stock.sticks_for(0, 0) == 1
  expect stock.take_stick(0, 0) == 1
  expect stock.sticks_for(0, 0) == 0 and stock.sticks_for(0, 1) == 5
}
