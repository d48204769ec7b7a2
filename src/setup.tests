// Sets up the program's own values for several modules' tests.
import ./disaster { Disaster }
import ./problem { Problem }
import ./risk { Risk, Weighting }
import ./season { Season }
import ./stock { Stock }

// What the command uses when it's given no options.
pub const usual_risk = Risk { caution: 5000, worst: 1000 }

pub fn season_of(problem: Problem, risk: Risk = usual_risk) -> Season {
  Season(problem, Weighting(problem.scenarios, risk))
}

pub fn disasters_of(problem: Problem) -> List<Disaster> { season_of(problem).disasters }

// The stock with just these pallets, which go by supply and then by depot.
pub fn stock_of(problem: Problem, held: [List<Int>]) -> Stock {
  stock = stock_that_fits(problem, held)
  expect stock.by_supply() == held
  stock
}

// The same, but a slot is left empty if there's no space or money for all of its pallets.
pub fn stock_that_fits(problem: Problem, held: [List<Int>]) -> Stock {
  var stock = Stock.empty(problem)
  for supply, by_depot in held {
    for depot, count in by_depot { _ = stock.add(depot, supply, count) }
  }

  stock
}
