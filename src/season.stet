// Tries a stock against every scenario.
import parallel
import ./cuts { Cut }
import ./disaster { Disaster }
import ./problem { Problem }
import ./response { Response }
import ./risk { Risk, Weighting, blended_loss, weights_of }
import ./stock { Stock }
import ./sums { Point, stores_in_order }

// Fractions of a pallet are tried to the nearest of this many parts.
const parts_of_pallet = 1 << 20

// A stock in whole pallets, and what it costs. Only `Season.price` makes one.
pub type Plan {
  pub readonly stock: Stock,
  pub readonly losses: List<Int>,  // by scenario
  pub readonly cost: Int,          // the purchases, moves and blended loss, in cents
}

// Its cost is the price of its own stock, and the blend of its own losses.
pub spec fn Plan.adds_up(self, problem: Problem, risk: Risk) -> Bool {
  @losses.size == problem.scenarios.size
    and @cost == @stock.spent + blended_loss(weights_of(problem.scenarios), risk, @losses)
}

// With its stock, no response to a scenario loses less than the plan says.
pub spec fn Plan.cannot_do_better(self, problem: Problem) -> Bool {
  opaque
  @losses.size == problem.scenarios.size
    and every i, scenario in problem.scenarios, response: Response {
      if response.is_possible(problem, scenario, @stock) {
        @losses[i] <= response.exact_loss(problem)
      }
    }
}

pub type Season {
  pub readonly problem: ProofOnly<Problem>,
  pub readonly weighting: Weighting,
  pub readonly disasters: List<Disaster>,  // by scenario
}
  claim @weighting.weights == weights_of(@problem.scenarios)
  claim @disasters.size == @problem.scenarios.size and every i, disaster in @disasters {
    identical(disaster.problem, @problem) and identical(disaster.scenario, @problem.scenarios[i])
  }

// There's a cut for each scenario, which is true of it.
pub spec fn are_true(cuts: [Cut], problem: Problem) -> Bool {
  cuts.size == problem.scenarios.size and every i, cut in cuts {
    cut.savings.size == problem.supplies.size * problem.depots.size
      and cut.never_overstates(problem, problem.scenarios[i])
  }
}

pub fn Season.new(problem: Problem, weighting: Weighting) -> Season {
  proved require weighting.weights == weights_of(problem.scenarios)
  claim identical(result.problem, problem) and identical(result.weighting, weighting)

  disasters = parallel.map(problem.scenarios, scenario => Disaster(problem, scenario))
  Season { problem: proof_only(problem), weighting, disasters }
}

// Returns each scenario's loss and cut, for pallets that go by supply and then by depot. They
// needn't fit the depots or the budget.
pub fn Season.losses_and_cuts(self, held: [List<Int>]) -> (List<Int>, List<Cut>) {
  proved require held.size == @problem.supplies.size
  proved require every by_depot in held { by_depot.size == @problem.depots.size }
  claim result.0.size == @problem.scenarios.size and are_true(result.1, @problem)
  claim every point: Point {
    if point.stores(held) {
      every i, cut in result.1 { result.0[i] == cut.exact_loss_at(point) }
    }
  }

  results = parallel.map(@disasters, disaster => {
    outcome = disaster.respond(held)
    (Int(outcome.loss), take outcome.cut)
  })

  (results.map(((loss, _)) => loss), results.map(((_, cut)) => cut))
}

// Returns the plan, and a cut from each scenario.
pub fn Season.price(self, take stock: Stock) -> (Plan, List<Cut>) {
  proved require stock.has_limits_of(@problem)
  claim result.0.stock == old stock
  claim are_true(result.1, @problem)
  claim every point: Point {
    if (old stock).is_at(point) {
      every i, cut in result.1 { result.0.losses[i] == cut.exact_loss_at(point) }
    }
  }

  claim result.0.adds_up(@problem, @weighting.risk) and result.0.cannot_do_better(@problem)

  held = stock.by_supply()
  (losses, cuts) = @losses_and_cuts(held)
  cost = stock.spent + @weighting.blend(losses)
  plan = Plan { stock, losses, cost }

  spec own = Point { values: held.flat_map(by_depot => by_depot) }
  proof stores_in_order(own, held, @problem.depots.size)
  proof meets_its_cuts(plan, cuts, own, @problem)
  (plan, cuts)
}

// Returns a cut from each scenario, for amounts that go by supply and then by depot.
pub fn Season.cuts_at(self, amounts: [List<F64>]) -> List<Cut> {
  proved require amounts.size == @problem.supplies.size
  proved require every by_depot in amounts { by_depot.size == @problem.depots.size }
  claim are_true(result, @problem)

  held = amounts.map(by_depot => by_depot.map(amount => {
    (amount * F64(parts_of_pallet)).round().to_int() else panic("an amount fits in its depot")
  }))

  parallel.map(@disasters, disaster => disaster.respond(held, parts_of_pallet).cut)
}

proof fn meets_its_cuts(plan: Plan, cuts: [Cut], point: Point, problem: Problem) {
  require plan.stock.has_limits_of(problem), plan.stock.is_at(point), are_true(cuts, problem)
  require plan.losses.size == cuts.size,
    every i, cut in cuts { plan.losses[i] == cut.exact_loss_at(point) }
  claim plan.cannot_do_better(problem)

  prove every i, scenario in problem.scenarios, response: Response {
    if response.is_possible(problem, scenario, plan.stock) {
      plan.losses[i] <= response.exact_loss(problem)
    }
  } by {
    prove response.can_come_from(point, problem, scenario)
  }
}
