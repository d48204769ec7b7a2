// Benders cuts: what one scenario's deliveries teach about every other stock.
part cut_proof, scenario_proof

import ./problem { Problem, Scenario, max_price }
import ./response { Response }
import ./routes { Link, has_link, miss_no_route }
import ./sums { Point, dot, dot_of_next_supply }

// Whatever the stock, the scenario loses at least `constant`, less `savings[i]` for each pallet in
// slot i. A slot is one supply in one depot, and they go by supply and then by depot.
pub data Cut { constant: Int, savings: List<Int> }

pub spec fn Cut.exact_loss_at(self, point: Point) -> Int {
  @constant - dot(@savings, point.values, @savings.size)
}

// Whatever the stock, no possible response loses less than the cut says.
pub spec fn Cut.never_overstates(self, problem: Problem, scenario: Scenario) -> Bool {
  opaque
  every response: Response, point: Point {
    if response.can_come_from(point, problem, scenario) {
      @exact_loss_at(point) <= response.exact_loss(problem)
    }
  }
}

pub fn Cut.loss_at(self, amounts: [F64]) -> F64 {
  var loss = F64(@constant)
  for slot, saving in @savings { loss -= F64(saving) * amounts[slot] }
  loss
}

// The least that a pallet of a town's need can cost, if the depots charge these prices.
fn least_cost(links: [Link], prices: [Int], shortage_cost: Int) -> Int {
  claim is_no_dearer(result, links, prices, shortage_cost)

  var least = shortage_cost
  for link in links { least = min(least, link.cost + prices[link.depot]) }

  least
}

// One supply's part of a cut's constant, where the depots' prices are its savings.
pub fn cost_of_needs(links: [List<Link>], needs: [Int], prices: [Int], shortage_cost: Int) -> Int {
  require links.size == needs.size, prices.all(price => price >= 0), shortage_cost <= max_price
  claim never_overstates(result, prices, links, needs, shortage_cost)

  values = links.map(town_links => least_cost(town_links, prices, shortage_cost))
  var total = 0
  for town, need in needs { total += values[town] * need }

  prove every trips: Trips {
    if trips.stock.size == prices.size and are_possible(trips.all, links, needs, trips.stock) {
      total - dot(prices, trips.stock, prices.size) <= loss_of(trips.all, needs, shortage_cost)
    }
  } by {
    weak_duality(trips.all, links, needs, trips.stock, prices, values, shortage_cost)
  }

  total
}
