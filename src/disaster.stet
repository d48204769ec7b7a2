// The Benders subproblem: what a given stock loses in one scenario.
import ./cuts { Cut }
import ./problem { Problem, Scenario }
import ./routes { Link, RoadMap, miss_no_route }
import ./sums { Point, dot, dot_of_next_supply }
import ./transport { Transport }

// A scenario whose routes have been worked out.
pub type Disaster {
  pub readonly problem: ProofOnly<Problem>,
  pub readonly scenario: ProofOnly<Scenario>,
  pub readonly links: List<List<Link>>,  // by town
  needs: List<List<Int>>,
  shortage_costs: List<Int>,
}
  claim @scenario.fits(@problem) and miss_no_route(@links, @problem, @scenario)
  claim @needs.size == @scenario.needs.size
    and every supply, needs in @needs { needs == @scenario.needs[supply] }
  claim @shortage_costs == @problem.supplies.map(supply => Int(supply.shortage_cost))

pub fn Disaster.new(problem: Problem, scenario: Scenario) -> Disaster {
  proved require scenario.fits(problem)
  claim identical(result.problem, problem) and identical(result.scenario, scenario)

  Disaster {
    problem: proof_only(problem),
    scenario: proof_only(scenario),
    links: RoadMap(problem, scenario).links(problem),
    needs: scenario.needs.map(needs => needs.map(need => Int(need))),
    shortage_costs: problem.supplies.map(supply => Int(supply.shortage_cost)),
  }
}

// Finds the best deliveries of one supply's stock, which goes by depot.
pub fn Disaster.share_out(self, supply: Size, held: [Int]) -> Transport {
  transport.solve(@links, @needs[supply], held, @shortage_costs[supply])
}

// The same for every supply. The stock and the transports are in units of 1/`parts`.
pub fn Disaster.share_out_each(self, stock: [List<Int>], parts: Int = 1) -> List<Transport> {
  List.filled_by(stock.size, supply => {
    needs = @needs[supply].map(need => need * parts)
    transport.solve(@links, needs, stock[supply], @shortage_costs[supply])
  })
}

pub data Outcome {
  transports: List<Transport>,  // by supply
  loss: i128,
  cut: Cut,
}

// Finds the best deliveries of a stock, which goes by supply and then by depot.
//
// The stock, the transports and the loss are all in units of 1/`parts`, so that the master's
// fractions of a pallet can be tried in exact arithmetic. The cut is always for whole pallets.
pub fn Disaster.respond(self, stock: [List<Int>], parts: Int = 1) -> Outcome {
  spec depot_count = @problem.depots.size
  proved require stock.size == @problem.supplies.size,
    every held in stock { held.size == depot_count }
  claim result.cut.savings.size == stock.size * depot_count
  claim result.cut.never_overstates(@problem, @scenario)

  // The loss is just what the cut says of this stock, so no response loses less.
  claim every point: Point {
    if parts == 1 and point.stores(stock) { result.loss == result.cut.exact_loss_at(point) }
  }

  @assess(stock, @share_out_each(stock, parts), parts)
}

// The outcome of deliveries that have been found already. The transport solver isn't proved, so
// this checks that they're the cheapest possible.
pub fn Disaster.assess(
  self,
  stock: [List<Int>],
  take transports: List<Transport>,
  parts: Int = 1,
) -> Outcome {
  spec depot_count = @problem.depots.size
  proved require stock.size == @problem.supplies.size,
    every held in stock { held.size == depot_count }
  claim result.cut.savings.size == stock.size * depot_count
  claim result.cut.never_overstates(@problem, @scenario)
  claim every point: Point {
    if parts == 1 and point.stores(stock) { result.loss == result.cut.exact_loss_at(point) }
  }

  var outcome = Outcome { transports: [], loss: 0, cut: Cut { constant: 0, savings: [] } }
  var saved: i128 = 0
  for supply, held in stock {
    invariant outcome.cut.savings.size == supply * depot_count

    // The cut is true of what's lost on the supplies that are done.
    invariant outcome.cut.is_true_so_far(@problem, @scenario, supply)
    invariant every point: Point {
      if point.stores(stock) {
        saved == dot(outcome.cut.savings, point.values, outcome.cut.savings.size)
      }
    }

    spec before = outcome.cut
    spec saved_before = saved
    shortage_cost = @shortage_costs[supply]
    needs = @needs[supply]
    solved = transports[supply]
    if solved.prices.size != held.size { panic("each depot has a price") }

    outcome.loss += solved.loss()
    for depot, price in solved.prices {
      invariant saved == saved_before + dot(solved.prices, held, depot)

      saved += i128(held[depot]) * price
    }

    outcome.cut.constant += cuts.cost_of_needs(@links, needs, solved.prices, shortage_cost)
    outcome.cut.savings.extend(solved.prices)
    proof cuts.extend_cut(
      before, outcome.cut, solved.prices, @links, needs, @problem, @scenario, supply,
    )
    prove every point: Point {
      if point.stores(stock) {
        saved == dot(outcome.cut.savings, point.values, outcome.cut.savings.size)
      }
    } by {
      dot_of_next_supply(before.savings, solved.prices, point, supply, depot_count)
    }
  }

  // No deliveries lose less than the cut says, so ones that meet it are the best.
  if outcome.loss != i128(outcome.cut.constant) * parts - saved {
    panic("the deliveries aren't the cheapest possible")
  }

  outcome.transports = transports
  proof cuts.finish_cut(outcome.cut, @problem, @scenario)
  outcome
}
