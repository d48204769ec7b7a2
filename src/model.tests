// A slow and obvious version of the rules, which calls none of the program's code.
import ./problem { Problem, Scenario }

// The least cost of driving from a depot to a town, found by trying every road again and again.
pub fn route_cost(problem: Problem, scenario: Scenario, depot: Int, town: Int) -> Int? {
  if scenario.lost_depots.has(depot) { return none }

  var costs = Map.of_pairs([(depot, 0)])
  for _ in problem.roads {
    for index, road in problem.roads {
      if scenario.washed_out_roads.has(index) { continue }
      for (start, end) in [road.ends, (road.ends.1, road.ends.0)] {
        if scenario.lost_depots.has(end) { continue }
        cost = (costs.get(start) else continue) + road.cost
        costs[end] = min(cost, costs.get(end) else cost)
      }
    }
  }

  costs.get(problem.depots.size + town)
}
