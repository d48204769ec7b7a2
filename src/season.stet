// Tries a stock against every scenario.
import parallel
import ./cuts { Cut }
import ./disaster { Disaster }
import ./problem { Problem }
import ./risk { Weighting }
import ./stock { Stock }

// Fractions of a pallet are tried to the nearest of this many parts.
const parts_of_pallet = 1 << 20

// A stock in whole pallets, and what it costs. Only `Season.price` makes one.
pub type Plan {
  pub readonly stock: Stock,
  pub readonly losses: List<Int>,  // by scenario
  pub readonly cost: Int,          // the purchase price and the blended loss, in cents
}

pub type Season { disasters: List<Disaster>, weighting: Weighting }

pub fn Season.new(problem: Problem, weighting: Weighting) -> Season {
  disasters = parallel.map(problem.scenarios, scenario => Disaster(problem, scenario))
  Season { disasters, weighting }
}

// Returns the plan, and a cut from each scenario.
pub fn Season.price(self, take stock: Stock) -> (Plan, List<Cut>) {
  claim result.0.stock == old stock

  held = stock.by_supply()
  results = parallel.map(@disasters, disaster => {
    outcome = disaster.respond(held)
    (Int(outcome.loss), take outcome.cut)
  })

  losses = results.map(((loss, _)) => loss)
  cost = stock.spent + @weighting.blend(losses)
  (Plan { stock, losses, cost }, results.map(((_, cut)) => cut))
}

// Returns a cut from each scenario, for amounts that go by supply and then by depot.
pub fn Season.cuts_at(self, amounts: [List<F64>]) -> List<Cut> {
  held = amounts.map(by_depot => by_depot.map(amount => {
    (amount * F64(parts_of_pallet)).round().to_int() else panic("an amount fits in its depot")
  }))

  parallel.map(@disasters, disaster => disaster.respond(held, parts_of_pallet).cut)
}
