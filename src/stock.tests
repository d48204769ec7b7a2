import ./samples

test "a depot can be filled, and the budget spent, to the last pallet and no further" {
  var stock = Stock.empty(samples.harbor())
  expect not stock.add(0, 0, 21)
  expect stock.add(0, 0, 20)
  expect not stock.add(0, 0, 1)
  expect not stock.add(1, 0, 11)
  expect stock.add(1, 0, 10)
  expect stock.by_supply() == [[20, 10]] and stock.spent == 300_000
}

test "supplies share a depot's space and the budget" (seed: Int, purchases: List<(u8, u8, u8)>) {
  tiny = samples.tiny(seed)
  var stock = Stock.empty(tiny)
  for (depot, supply, count) in purchases {
    _ = stock.add(Int(depot) % tiny.depots.size, Int(supply) % tiny.supplies.size, count % 3)
  }

  var spent = 0
  for depot, held in stock.pallets {
    expect held.sum() <= tiny.depots[depot].space
    for supply, count in held { spent += count * tiny.supplies[supply].cost }
  }

  expect spent == stock.spent and spent <= tiny.budget
}

test "pallets that are left out give back their space and their price" {
  var stock = Stock.empty(samples.harbor())
  expect stock.add(0, 0, 20) and stock.add(1, 0, 10)
  stock.remove(0, 0, 3)
  expect stock.by_supply() == [[17, 10]] and stock.spent == 270_000
  expect stock.add(0, 0, 3)
}
