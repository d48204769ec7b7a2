// Benders cuts: what one scenario's deliveries teach about every other stock.
part cut_proof

import ./routes { Link }

// Whatever the stock, the scenario loses at least `constant`, less `savings[i]` for each pallet in
// slot i. A slot is one supply in one depot, and they go by supply and then by depot.
pub data Cut { constant: Int, savings: List<Int> }

pub fn Cut.loss_at(self, amounts: [F64]) -> F64 {
  var loss = F64(@constant)
  for slot, saving in @savings { loss -= F64(saving) * amounts[slot] }
  loss
}

// The least that a pallet of a town's need can cost, if the depots charge these prices.
fn least_cost(links: [Link], prices: [Int], shortage_cost: Int) -> Int {
  claim is_no_dearer(result, links, prices, shortage_cost)

  var least = shortage_cost
  for link in links { least = min(least, link.cost + prices[link.depot]) }

  least
}

// One supply's part of a cut's constant, where the depots' prices are its savings.
pub fn cost_of_needs(links: [List<Link>], needs: [Int], prices: [Int], shortage_cost: Int) -> Int {
  require links.size == needs.size, prices.all(price => price >= 0)

  // Whatever the stock, no way to deliver it loses less than the cut says.
  claim every stock: List<Int>, trips: List<Trip> {
    if stock.size == prices.size and are_possible(trips, links, needs, stock) {
      result - dot(prices, stock, prices.size) <= loss_of(trips, needs, shortage_cost)
    }
  }

  values = links.map(town_links => least_cost(town_links, prices, shortage_cost))
  var total = 0
  for town, need in needs { total += values[town] * need }

  prove every stock: List<Int>, trips: List<Trip> {
    if stock.size == prices.size and are_possible(trips, links, needs, stock) {
      total - dot(prices, stock, prices.size) <= loss_of(trips, needs, shortage_cost)
    }
  } by {
    weak_duality(trips, links, needs, stock, prices, values, shortage_cost)
  }

  total
}
