import random
import ./input
import ./model
import ./samples

// Runs the search to its end, and compares each round with the model.
fn expect_best_plan(tiny: Problem, caution: Int, worst: Int) {
  best_cost = model.best_cost(tiny, caution, worst)
  var search = Search(tiny, Risk { caution: caution * 100, worst: worst * 100 })
  while not search.bounds().agree_within(0) {
    before = search.bounds()
    search.run_round()
    expect before.lower <= search.bounds().lower <= best_cost
    expect search.bounds().upper <= before.upper
    expect model.cost(tiny, search.best.stock.by_supply(), caution, worst) == search.best.cost
  }

  expect search.best.cost == best_cost
}

fn best_stock(problem: Problem, risk: Risk) -> List<List<Int>> {
  var search = Search(problem, risk)
  while not search.bounds().agree_within(0) { search.run_round() }
  search.best.stock.by_supply()
}

test "caution moves the stock from the quay to the hill" {
  harbor = samples.harbor()
  expect best_stock(harbor, Risk { caution: 0, worst: 1000 }) == [[0, 10]]
  expect best_stock(harbor, Risk { caution: 5000, worst: 1000 }) == [[0, 15]]

  var rare_surge = harbor
  rare_surge.scenarios[1].weight = 1000
  expect best_stock(rare_surge, Risk { caution: 0, worst: 10 }) == [[10, 0]]
  expect best_stock(rare_surge, Risk { caution: 5000, worst: 10 }) == [[0, 15]]
}

test "it finds the best plan, and its lower bound never passes it" (seed: Int) {
  var rng = random.stream(seed, 1)
  caution = [0, 100, rng.below(100)][rng.below(3)]
  expect_best_plan(samples.tiny(seed), caution, rng.between(1, 100))
}

// Floating point can't tell these costs apart, so the exact checks and the splits have to.
test "it does so when costs range from a cent to millions" (seed: Int) {
  var rng = random.stream(seed, 1), tiny = samples.tiny(seed)
  sizes = [1, 10_001, 25_000_000]
  for edit supply in tiny.supplies {
    supply.cost *= sizes[rng.below(3)]
    supply.shortage_cost *= sizes[rng.below(3)]
  }

  for edit road in tiny.roads { road.cost *= sizes[rng.below(3)] }
  tiny.budget *= sizes[rng.below(3)]
  expect_best_plan(tiny, rng.between(0, 100), rng.between(1, 100))
}

const dear_shortages: Str = embed "../test/cases/dear_shortages.json"

// Its cuts are nearly parallel. That once spoiled the simplex method's prices for good, and the
// lower bound stopped rising.
test "the bounds meet when shortages cost far more than anything else" {
  dear = input.read_problem(dear_shortages)
  var search = Search(dear, Risk { caution: 5000, worst: 100 })
  while not search.bounds().agree_within(100) {
    expect search.rounds < 500
    search.run_round()
  }
}
