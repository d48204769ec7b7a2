// The Benders subproblem: what a given stock loses in one scenario.
import ./cuts { Cut }
import ./problem { Problem, Scenario }
import ./routes { Link, RoadMap }
import ./transport { Transport }

// A scenario whose routes have been worked out.
pub type Disaster { links: List<List<Link>>, needs: List<List<Int>>, shortage_costs: List<Int> }

pub fn Disaster.new(problem: Problem, scenario: Scenario) -> Disaster {
  Disaster {
    links: RoadMap(problem, scenario).links(problem),
    needs: scenario.needs.map(needs => needs.map(need => Int(need))),
    shortage_costs: problem.supplies.map(supply => Int(supply.shortage_cost)),
  }
}

pub data Outcome {
  transports: List<Transport>,  // by supply
  loss: i128,
  cut: Cut,
}

// Finds the best deliveries of a stock, which goes by supply and then by depot.
//
// The stock, the transports and the loss are all in units of 1/`parts`, so that the master's
// fractions of a pallet can be tried in exact arithmetic. The cut is always for whole pallets.
pub fn Disaster.respond(self, stock: [List<Int>], parts: Int = 1) -> Outcome {
  var outcome = Outcome { transports: [], loss: 0, cut: Cut { constant: 0, savings: [] } }
  var saved: i128 = 0
  for supply, held in stock {
    shortage_cost = @shortage_costs[supply]
    needs = @needs[supply]
    solved = transport.solve(@links, needs.map(need => need * parts), held, shortage_cost)

    outcome.loss += solved.shortages.sum(short => i128(short) * shortage_cost)
    for depot, shipments in solved.shipments {
      outcome.loss += shipments.sum(shipment => i128(shipment.amount) * shipment.cost)
      saved += i128(held[depot]) * solved.prices[depot]
    }

    outcome.cut.constant += cuts.cost_of_needs(@links, needs, solved.prices, shortage_cost)
    outcome.cut.savings.extend(solved.prices)
    outcome.transports.push(solved)
  }

  // No deliveries lose less than the cut says, so ones that meet it are the best.
  if outcome.loss != i128(outcome.cut.constant) * parts - saved {
    panic("the deliveries aren't the cheapest possible")
  }

  outcome
}
