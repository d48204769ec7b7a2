// Checks a scenario's deliveries against the problem itself, trusting none of the solver's code.
import ./problem { Problem, Scenario }
import ./stock { Stock }

pub data Delivery { supply: Size, depot: Size, town: Size, pallets: Int, roads: List<Size> }

pub data Response {
  deliveries: List<Delivery>,
  shortages: List<List<Int>>,  // by supply, and then by town
}

pub spec fn avoids_damage(scenario: Scenario, response: Response) -> Bool {
  every delivery in response.deliveries {
    not scenario.lost_depots.has(delivery.depot)
      and every road in delivery.roads { not scenario.washed_out_roads.has(road) }
  }
}

pub fn is_valid(problem: Problem, scenario: Scenario, stock: Stock, response: Response) -> Bool {
  claim if result { avoids_damage(scenario, response) }

  response.deliveries.all(delivery => can_be_driven(problem, scenario, delivery))
    and accounts_for_every_pallet(scenario, stock, response)
}

// Follows the roads from the depot, and sees whether they lead to the town.
fn can_be_driven(problem: Problem, scenario: Scenario, delivery: Delivery) -> Bool {
  if scenario.lost_depots.has(delivery.depot) { return false }
  if delivery.roads.any(road => scenario.washed_out_roads.has(road)) { return false }

  var place: Int = delivery.depot
  for road in delivery.roads {
    (start, end) = problem.roads[road].ends
    if place != start and place != end { return false }
    place = if place == start { end } else { start }
    if scenario.lost_depots.has(place) { return false }
  }

  place == problem.place_of_town(delivery.town)
}

// No depot sends more than it holds, and each need is delivered or counted as short.
fn accounts_for_every_pallet(scenario: Scenario, stock: Stock, response: Response) -> Bool {
  var left = stock.by_supply(), unmet = scenario.needs.map(needs => needs.map(need => Int(need)))
  for Delivery { supply, depot, town, pallets, .. } in response.deliveries {
    if pallets <= 0 or pallets > left[supply][depot] or pallets > unmet[supply][town] {
      return false
    }

    left[supply][depot] -= pallets
    unmet[supply][town] -= pallets
  }

  unmet == response.shortages
}

// What the deliveries and the shortages cost, in cents.
pub fn Response.loss(self, problem: Problem) -> Int {
  var loss =
    @deliveries.sum(each => each.pallets * each.roads.sum(road => Int(problem.roads[road].cost)))
  for supply, shortages in @shortages {
    loss += shortages.sum() * problem.supplies[supply].shortage_cost
  }

  loss
}
