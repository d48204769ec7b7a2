// Tries a stock against every scenario.
import parallel
import ./cuts { Cut }
import ./disaster { Disaster }
import ./problem { Problem }
import ./risk { Risk, Weighting, blended_loss, weights_of }
import ./stock { Stock }

// Fractions of a pallet are tried to the nearest of this many parts.
const parts_of_pallet = 1 << 20

// A stock in whole pallets, and what it costs. Only `Season.price` makes one.
pub type Plan {
  pub readonly stock: Stock,
  pub readonly losses: List<Int>,  // by scenario
  pub readonly cost: Int,          // the purchase price and the blended loss, in cents
}

// Its cost is the price of its own stock, and the blend of its own losses.
pub spec fn Plan.adds_up(self, problem: Problem, risk: Risk) -> Bool {
  @losses.size == problem.scenarios.size
    and @cost == @stock.spent + blended_loss(weights_of(problem.scenarios), risk, @losses)
}

pub type Season {
  pub readonly problem: ProofOnly<Problem>,
  pub readonly weighting: Weighting,
  disasters: List<Disaster>,
}
  claim @weighting.weights == weights_of(@problem.scenarios)

pub fn Season.new(problem: Problem, weighting: Weighting) -> Season {
  proved require weighting.weights == weights_of(problem.scenarios)
  claim identical(result.problem, problem) and identical(result.weighting, weighting)

  disasters = parallel.map(problem.scenarios, scenario => Disaster(problem, scenario))
  Season { problem: proof_only(problem), weighting, disasters }
}

// Returns the plan, and a cut from each scenario.
pub fn Season.price(self, take stock: Stock) -> (Plan, List<Cut>) {
  claim result.0.stock == old stock
  claim result.0.adds_up(@problem, @weighting.risk)

  held = stock.by_supply()
  results = parallel.map(@disasters, disaster => {
    outcome = disaster.respond(held)
    (Int(outcome.loss), take outcome.cut)
  })

  losses = results.map(((loss, _)) => loss)
  cost = stock.spent + @weighting.blend(losses)
  (Plan { stock, losses, cost }, results.map(((_, cut)) => cut))
}

// Returns a cut from each scenario, for amounts that go by supply and then by depot.
pub fn Season.cuts_at(self, amounts: [List<F64>]) -> List<Cut> {
  held = amounts.map(by_depot => by_depot.map(amount => {
    (amount * F64(parts_of_pallet)).round().to_int() else panic("an amount fits in its depot")
  }))

  parallel.map(@disasters, disaster => disaster.respond(held, parts_of_pallet).cut)
}
