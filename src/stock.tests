import ./model
import ./samples

test "a depot can be filled, and the budget spent, to the last pallet and no further" {
  var stock = Stock.empty(samples.harbor())
  expect not stock.add(0, 0, 21)
  expect stock.add(0, 0, 20)
  expect not stock.add(0, 0, 1)
  expect not stock.add(1, 0, 11)
  expect stock.add(1, 0, 10)
  expect stock.by_supply() == [[20, 10]] and stock.spent == 300_000
}

test "supplies share a depot's space and the budget" (seed: Int, purchases: List<(u8, u8, u8)>) {
  tiny = samples.tiny(seed)
  var stock = Stock.empty(tiny)
  for (depot, supply, count) in purchases {
    _ = stock.add(Int(depot) % tiny.depots.size, Int(supply) % tiny.supplies.size, count % 3)
  }

  var spent = 0
  for depot, held in stock.pallets {
    expect held.sum() <= tiny.depots[depot].space
    for supply, count in held { spent += count * tiny.supplies[supply].cost }
  }

  expect spent == stock.spent and spent <= tiny.budget
}

test "pallets that are left out give back their space and their price" {
  var stock = Stock.empty(samples.harbor())
  expect stock.add(0, 0, 20) and stock.add(1, 0, 10)
  stock.remove(0, 0, 3)
  expect stock.by_supply() == [[17, 10]] and stock.spent == 270_000
  expect stock.add(0, 0, 3)
}

test "what's on hand is free to keep, and moves share the budget with purchases" {
  var harbor = samples.harbor()
  harbor.supplies[0].on_hand = [12, 0]
  harbor.move_cost = 3000
  harbor.budget = 45_999
  var stock = Stock.on_hand(harbor)
  expect stock.by_supply() == [[12, 0]] and stock.spent == 0
  expect not stock.add(1, 0, 5)

  stock.remove(0, 0, 12)
  expect not stock.add(1, 0, 13)
  expect stock.add(1, 0, 12) and stock.spent == 36_000

  // For each pallet that the quay keeps after all, the hill has to buy one.
  expect stock.add(0, 0, 1) and stock.spent == 43_000
  expect not stock.add(0, 0, 1)
}

test "after any changes to the stock on hand, it spends what the model says" (
  seed: Int,
  changes: List<(u8, u8, Bool)>,
) {
  problem = samples.stocked(samples.roomy(seed), seed)
  var stock = Stock.on_hand(problem)
  for (any_depot, any_supply, is_added) in changes {
    depot = Int(any_depot) % problem.depots.size
    supply = Int(any_supply) % problem.supplies.size
    if is_added {
      var more = stock.by_supply()
      more[supply][depot] += 1
      expect stock.add(depot, supply, 1) == model.is_within_limits(problem, more)
    } else {
      stock.remove(depot, supply, stock.pallets[depot][supply])
    }
  }

  expect stock.spent == model.spent(problem, stock.by_supply())
}
