// A slow and obvious version of the rules, which calls none of the program's code.
import ./problem { Problem, Scenario, Supply }

// The least cost of driving from a depot to a town, found by trying every road again and again.
pub fn route_cost(problem: Problem, scenario: Scenario, depot: Int, town: Int) -> Int? {
  if scenario.lost_depots.has(depot) { return none }

  var costs = Map.of_pairs([(depot, 0)])
  for _ in problem.roads {
    for index, road in problem.roads {
      if scenario.washed_out_roads.has(index) { continue }
      for (start, end) in [road.ends, (road.ends.1, road.ends.0)] {
        if scenario.lost_depots.has(end) { continue }
        cost = (costs.get(start) else continue) + road.cost
        costs[end] = min(cost, costs.get(end) else cost)
      }
    }
  }

  costs.get(problem.depots.size + town)
}

// A pallet goes by road if that costs no more than the flight, and is otherwise flown. A lost depot
// holds nothing to fly.
pub fn is_flown(problem: Problem, scenario: Scenario, depot: Int, town: Int) -> Bool {
  flight = problem.airlift_cost else return false
  if scenario.lost_depots.has(depot) { return false }
  (route_cost(problem, scenario, depot, town) else return true) > flight
}

pub fn delivery_cost(problem: Problem, scenario: Scenario, depot: Int, town: Int) -> Int? {
  if is_flown(problem, scenario, depot, town) { return Int(try problem.airlift_cost) }
  route_cost(problem, scenario, depot, town)
}

// The least that a scenario can lose with this stock, which goes by supply and then by depot.
pub fn loss(problem: Problem, scenario: Scenario, stock: [List<Int>]) -> Int {
  var total = 0
  for supply, needs in scenario.needs {
    // For each pallet that's needed, what it costs from each depot.
    var wanted = List<List<Int?>>()
    for town, need in needs {
      costs =
        List.filled_by(problem.depots.size, depot => delivery_cost(problem, scenario, depot, town))
      wanted.grow_by(need, costs)
    }

    var left = copy stock[supply]
    total += cheapest(wanted, edit left, problem.supplies[supply].shortage_cost)
  }

  total
}

// Tries leaving the first pallet short, and sending it from each depot.
fn cheapest(wanted: [List<Int?>], edit left: List<Int>, shortage_cost: Int) -> Int {
  costs = wanted.first() else return 0
  var best = shortage_cost + cheapest(wanted[1..], edit left, shortage_cost)
  for depot, route in costs {
    cost = route else continue
    if left[depot] == 0 { continue }
    left[depot] -= 1
    best = min(best, cost + cheapest(wanted[1..], edit left, shortage_cost))
    left[depot] += 1
  }

  best
}

// Whether a pallet could be left out, with no scenario's loss any greater.
pub fn has_idle_pallet(problem: Problem, stock: [List<Int>]) -> Bool {
  for supply, held in stock {
    for depot, count in held {
      if count == 0 { continue }
      var fewer = copy stock
      fewer[supply][depot] -= 1
      if problem.scenarios.all(each => loss(problem, each, fewer) <= loss(problem, each, stock)) {
        return true
      }
    }
  }

  false
}

// Whether a depot has room for one more of its own pallets, which would cost nothing to keep and
// would lower some scenario's loss. Keeping a released pallet always costs nothing.
pub fn releases_useful_pallet(problem: Problem, stock: [List<Int>]) -> Bool {
  for supply, held in stock {
    for depot, count in held {
      if count >= problem.supplies[supply].on_hand[depot] { continue }
      var more = copy stock
      more[supply][depot] += 1
      if is_within_limits(problem, more)
          and spent(problem, more) == spent(problem, stock)
          and problem.scenarios.any(
            each => loss(problem, each, more) < loss(problem, each, stock)
          ) {
        return true
      }
    }
  }

  false
}

// The blend of the average loss and the worst ones, rounded up. The shares are in hundredths of a
// percent.
pub fn blend(problem: Problem, losses: [Int], caution: Int, worst: Int) -> Int {
  // Cut each unit of weight into 10,000 equally likely slivers, so that the worst are a whole
  // number.
  var slivers = List<(Int, i128)>()
  for index, scenario in problem.scenarios {
    slivers.push((losses[index], i128(scenario.weight) * 10_000))
  }

  count = slivers.sum(((_, size)) => size)
  worst_count = count * worst / 10_000
  var total: i128 = 0, worst_total: i128 = 0, room = worst_count
  for (each_loss, size) in reverse slivers.sorted() {
    total += size * each_loss
    worst_total += min(size, room) * each_loss
    room -= min(size, room)
  }

  // The averages are total / count and worst_total / worst_count, and count / worst_count is
  // 10,000 / worst.
  numerator = total / 10_000 * (10_000 - caution) * worst + worst_total * caution
  Int(-(-numerator).floor_div(worst_count * 10_000))
}

// The least that it costs to end up with these pallets of a supply, by depot. It tries every number
// of moves that the depots can spare.
pub fn price(problem: Problem, supply: Supply, held: [Int]) -> Int {
  var lacked = 0, spare = 0
  for depot, count in held {
    own = Int(supply.on_hand[depot])
    if count > own { lacked += count - own } else { spare += own - count }
  }

  var least = lacked * supply.cost
  move_cost = problem.move_cost else return least
  for moved in 0..=min(lacked, spare) {
    least = min(least, moved * move_cost + (lacked - moved) * supply.cost)
  }

  least
}

pub fn spent(problem: Problem, stock: [List<Int>]) -> Int {
  var total = 0
  for index, supply in problem.supplies { total += price(problem, supply, stock[index]) }
  total
}

pub fn is_within_limits(problem: Problem, stock: [List<Int>]) -> Bool {
  for index, depot in problem.depots {
    if stock.sum(held => held[index]) > depot.space { return false }
  }

  spent(problem, stock) <= problem.budget
}

// A stock's purchases, moves and blended loss, or none if it breaks the budget or a depot's space.
pub fn cost(problem: Problem, stock: [List<Int>], caution: Int, worst: Int) -> Int? {
  if not is_within_limits(problem, stock) { return none }

  losses = problem.scenarios.map(scenario => loss(problem, scenario, stock))
  spent(problem, stock) + blend(problem, losses, caution, worst)
}

// The cost of the best plan, found by counting through every stock like an odometer.
pub fn best_cost(problem: Problem, caution: Int, worst: Int) -> Int {
  var stock = problem.supplies.map(_ => problem.depots.map(_ => 0)), best = Int.max_value()
  loop {
    if cost(problem, stock, caution, worst) is some(total) { best = min(best, total) }
    if not advance(edit stock, problem) { return best }
  }
}

fn advance(edit stock: List<List<Int>>, problem: Problem) -> Bool {
  for edit held in stock {
    for index, depot in problem.depots {
      held[index] = (held[index] + 1) % (depot.space + 1)
      if held[index] > 0 { return true }
    }
  }

  false
}
