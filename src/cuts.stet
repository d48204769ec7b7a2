// Benders cuts: what one scenario's deliveries teach about every other stock.
import ./routes { Link }

// Whatever the stock, the scenario loses at least `constant`, less `savings[i]` for each pallet in
// slot i. A slot is one supply in one depot, and they go by supply and then by depot.
pub data Cut { constant: Int, savings: List<Int> }

pub fn Cut.loss_at(self, amounts: [F64]) -> F64 {
  var loss = F64(@constant)
  for slot, saving in @savings { loss -= F64(saving) * amounts[slot] }
  loss
}

// The least that a pallet of a town's need can cost, if the depots charge these prices.
fn least_cost(links: [Link], prices: [Int], shortage_cost: Int) -> Int {
  var least = shortage_cost
  for link in links { least = min(least, link.cost + prices[link.depot]) }
  least
}

// One supply's part of a cut's constant, where the depots' prices are its savings.
pub fn cost_of_needs(links: [List<Link>], needs: [Int], prices: [Int], shortage_cost: Int) -> Int {
  var total = 0
  for town, need in needs {
    total += need * least_cost(links[town], prices, shortage_cost)
  }

  total
}
