// Checks a scenario's deliveries against the problem itself, trusting none of the solver's code.
import ./problem { Problem, Scenario }
import ./response { Delivery, Response, avoids_damage, received, sent }
import ./stock { Stock }

pub fn is_valid(problem: Problem, scenario: Scenario, stock: Stock, response: Response) -> Bool {
  proved require stock.has_limits_of(problem), scenario.fits(problem)
  claim result == response.is_possible(problem, scenario, stock)
  claim if result { avoids_damage(scenario, response) }

  response.deliveries.all(delivery => can_be_made(problem, scenario, delivery))
    and accounts_for_every_pallet(problem, scenario, stock, response)
}

// Follows any roads from the depot, and sees whether they lead to the town.
fn can_be_made(problem: Problem, scenario: Scenario, delivery: Delivery) -> Bool {
  claim result == delivery.arrives(problem, scenario)

  if scenario.lost_depots.has(delivery.depot) { return false }
  :by_road(roads) = delivery.route else return problem.airlift_cost is not none
  if roads.any(road => scenario.washed_out_roads.has(road)) { return false }

  var place: Int = delivery.depot
  for count, road in roads {
    invariant delivery.stop(problem, count) == place
    invariant every k in 0..=count {
      delivery.stop(problem, k) is some(stop) and not scenario.lost_depots.has(stop)
    }

    (start, end) = problem.roads[road].ends
    prove delivery.stop(problem, count + 1)
      == if place == start { Int(end) } else if place == end { Int(start) } else { none }
    if place != start and place != end { return false }
    place = if place == start { end } else { start }
    if scenario.lost_depots.has(place) { return false }
  }

  place == problem.place_of_town(delivery.town)
}

// No depot sends more than it holds, and each need is delivered or counted as short.
fn accounts_for_every_pallet(
  problem: Problem,
  scenario: Scenario,
  stock: Stock,
  response: Response,
) -> Bool {
  proved require stock.has_limits_of(problem), scenario.fits(problem)
  claim result == (response.covers(problem, scenario) and response.draws_on(stock))

  var left = stock.by_supply(), unmet = scenario.needs.map(needs => needs.map(need => Int(need)))
  for at, delivery in response.deliveries {
    spec done = response.deliveries[..at]

    invariant every each in done { each.is_of(problem) }
    invariant left.size == unmet.size == problem.supplies.size
    invariant every s in 0..left.size {
      left[s].size == problem.depots.size and unmet[s].size == problem.towns.size
    }

    invariant every s in 0..left.size, d in 0..problem.depots.size {
      0 <= left[s][d] == stock.pallets[d][s] - sent(done, s, d)
    }

    invariant every s in 0..left.size, t in 0..problem.towns.size {
      0 <= unmet[s][t] == scenario.needs[s][t] - received(done, s, t)
    }

    Delivery { supply, depot, town, pallets, .. } = delivery
    if pallets <= 0 or pallets > left[supply][depot] or pallets > unmet[supply][town] {
      return false
    }

    left[supply][depot] -= pallets
    unmet[supply][town] -= pallets
  }

  unmet == response.shortages
}
