import clock { FakeClock }
import random
import ./bounds { Gap }
import ./model
import ./problem { Depot, Price, Road, Scenario, Supply, max_price }
import ./samples
import ./setup { usual_risk }

// A tiny problem would be solved in its plain rounds, so a search that's to be guided skips those.
fn start_search(tiny: Problem, risk: Risk, is_guided: Bool) -> Search {
  var search = Search(tiny, risk)
  if is_guided { search.rounds = search.guide.plain_rounds }
  search
}

// Runs the search to its end, and compares each round with the model.
fn expect_best_plan(tiny: Problem, caution: Int, worst: Int, is_guided: Bool = false) {
  best_cost = model.best_cost(tiny, caution, worst)
  var search = start_search(tiny, Risk { caution, worst }, is_guided)
  while not search.bounds().agree_within(0) {
    before = search.bounds()
    search.run_round()
    expect before.lower <= search.bounds().lower <= best_cost
    expect search.bounds().upper <= before.upper
    expect model.cost(tiny, search.best.stock.by_supply(), caution, worst) == search.best.cost
  }

  expect search.best.cost == best_cost
}

fn best_stock(problem: Problem, risk: Risk) -> List<List<Int>> {
  var search = Search(problem, risk)
  while not search.bounds().agree_within(0) { search.run_round() }
  search.best.stock.by_supply()
}

test "caution moves the stock from the quay to the hill" {
  harbor = samples.harbor()
  expect best_stock(harbor, Risk { ..usual_risk, caution: 0 }) == [[0, 10]]
  expect best_stock(harbor, usual_risk) == [[0, 15]]

  var rare_surge = harbor
  rare_surge.scenarios[1].weight = 1000
  expect best_stock(rare_surge, Risk { caution: 0, worst: 10 }) == [[10, 0]]
  expect best_stock(rare_surge, Risk { ..usual_risk, worst: 10 }) == [[0, 15]]
}

test "it finds the best plan, and its lower bound never passes it" (seed: Int) {
  var rng = random.stream(seed, 1)
  caution = [0, 10_000, rng.below(10_000)][rng.below(3)]
  expect_best_plan(samples.tiny(seed), caution, rng.between(1, 10_000))
}

test "it does so from the stock on hand, whatever a move costs" (seed: Int) {
  var rng = random.stream(seed, 1)
  caution = [0, 10_000, rng.below(10_000)][rng.below(3)]
  expect_best_plan(samples.stocked(samples.tiny(seed), seed), caution, rng.between(1, 10_000))
}

test "it does so with flights, whatever they cost" (seed: Int) {
  var rng = random.stream(seed, 1)
  tiny = samples.airlifted(samples.tiny(seed), seed)
  caution = [0, 10_000, rng.below(10_000)][rng.below(3)]
  expect_best_plan(each(tiny, samples.stocked(tiny, seed)), caution, rng.between(1, 10_000))
}

test "it does so when it's guided from the start" (seed: Int) {
  var rng = random.stream(seed, 1)
  plain = samples.tiny(seed)
  tiny = each(plain, samples.airlifted(samples.stocked(plain, seed), seed))
  expect_best_plan(tiny, rng.between(0, 10_000), rng.between(1, 10_000), is_guided: true)
}

// Each look at the clock takes a millisecond, and there's one before every pivot.
test "wherever in a round the time runs out, the bounds are true and the plan is sound" (seed: Int)
    with Clock = FakeClock { step: 1 } {
  var rng = random.stream(seed, 1)
  plain = samples.tiny(seed)
  tiny = each(plain, samples.airlifted(samples.stocked(plain, seed), seed))
  (caution, worst) = (rng.between(0, 10_000), rng.between(1, 10_000))
  var search = start_search(tiny, Risk { caution, worst }, is_guided: each(false, true))
  deadline = Deadline { ..Deadline.after(1ms * rng.below(30)), work_between_looks: 1 }
  while not search.bounds().agree_within(0) and not deadline.has_passed() {
    search.run_round(deadline)
  }

  search.tidy_plan()
  stock = search.best.stock.by_supply()
  expect search.bounds().lower <= model.best_cost(tiny, caution, worst)
  expect model.cost(tiny, stock, caution, worst) == search.bounds().upper
  expect not model.has_idle_pallet(tiny, stock) and not model.releases_useful_pallet(tiny, stock)
}

// Floating point can't tell these costs apart, so the exact checks and the splits have to.
test "it does so when costs range from a cent to millions" (seed: Int) {
  var rng = random.stream(seed, 1), tiny = samples.tiny(seed)
  sizes = [1, 10_001, 25_000_000]
  for edit supply in tiny.supplies {
    supply.cost *= sizes[rng.below(3)]
    supply.shortage_cost *= sizes[rng.below(3)]
  }

  for edit road in tiny.roads { road.cost *= sizes[rng.below(3)] }
  tiny.budget *= sizes[rng.below(3)]
  expect_best_plan(tiny, rng.between(0, 10_000), rng.between(1, 10_000))
  expect_best_plan(samples.stocked(tiny, seed), rng.between(0, 10_000), rng.between(1, 10_000))
}

test "it does so when there are more scenarios than the master has groups" (seed: Int) {
  var rng = random.stream(seed, 1), tiny = samples.tiny(seed)

  // This keeps the model quick.
  for edit depot in tiny.depots { depot.space = min(depot.space, 1) }
  while tiny.scenarios.size < 50 {
    var scenario = tiny.scenarios[rng.below(tiny.scenarios.size)]
    scenario.needs[rng.below(tiny.supplies.size)][rng.below(tiny.towns.size)] = rng.below(3)
    tiny.scenarios.push(scenario)
  }

  expect_best_plan(tiny, rng.between(0, 10_000), rng.between(1, 10_000))
}

// A town needs one pallet, and each of three scenarios loses a different depot. Half a pallet in
// each would always be enough, for 15 cents, but whole pallets cost more.
test "it doesn't trust a plan in fractions" {
  supplies: List<Supply> = [
    Supply { name: "water", cost: 10, shortage_cost: 100, on_hand: [0, 0, 0] },
  ]
  scenarios = List.filled_by(3, lost => Scenario {
    name: "{lost}",
    weight: 1,
    needs: [[1]],
    washed_out_roads: Set(),
    lost_depots: Set.of([lost]),
  })

  triangle = Problem {
    budget: each(15, 20),
    supplies,
    depots: List.filled_by(3, i => Depot { name: "{i}", space: 1 }),
    towns: ["town"],
    roads: List.filled_by(3, i => Road { name: "{i}", ends: (i, 3), cost: 0 }),
    scenarios,
  }

  expect_best_plan(triangle, usual_risk.caution, usual_risk.worst)
  expect best_stock(triangle, usual_risk)[0].sum() == triangle.budget / 10
}

// Cuts nearly always close such a region first, so these two are made to have stalled.
test "a region with one plan is closed once that's priced, and one with two is split" {
  harbor = samples.harbor()
  var search = Search(harbor, usual_risk)
  least = each(14, 15)
  limits: List<Limit> = [
    Limit { variable: 0, low: 0, high: 0 },
    Limit { variable: 1, low: least, high: 15 },
  ]
  stalled = Node { limits, bound: 200_000, stalled_rounds: most_stalled_rounds }
  search.open = Heap.of([stalled], is_more_promising)

  search.run_round()
  expect search.best.stock.by_supply() == [[0, least]]
  expect search.open.size == if least == 15 { 0 } else { 2 }
}

// Runs a search whose bounds have to meet within so many rounds, and returns its plan.
fn solve_within(most_rounds: Int, problem: Problem, risk: Risk, tolerance: Gap = 100) -> Plan {
  var search = Search(problem, risk)
  while not search.bounds().agree_within(tolerance) {
    expect search.rounds < most_rounds
    search.run_round()
  }

  search.best
}

// Its cuts are nearly parallel. That once spoiled the simplex method's prices for good, and the
// lower bound stopped rising.
test "the bounds meet when shortages cost far more than anything else" {
  _ = solve_within(500, samples.read_case("dear_shortages"), Risk { ..usual_risk, worst: 100 })
}

// The depots hold 251 pallets, so in fractions each supply would get 125 and a half.
test "the bounds meet when two supplies compete for the last space" {
  plan = solve_within(100, samples.read_case("drought_or_famine"), usual_risk)
  expect plan.stock.by_supply().map(held => held.sum()).sorted() == [125, 126]
}

// The budget buys 251 pallets, so in fractions each island would get about 125 and a half.
test "the bounds meet when two islands compete for the last of the budget" {
  plan = solve_within(100, samples.read_case("two_islands"), usual_risk)
  expect plan.stock.by_supply() == [[60, 60, 5, 0, 0, 60, 60, 6, 0, 0]]
}

// There are far too many ways to arrange an island's stock for the search to try them all.
test "the bounds soon meet when the depots are on separate islands" (seed: Int) {
  var rng = random.stream(seed, 1)
  risk = Risk { caution: rng.between(0, 10_000), worst: rng.between(1, 3000) }
  _ = solve_within(20_000, samples.islands(seed), risk)
}

test "the bounds soon meet when the islands have stock on hand" (seed: Int) {
  var rng = random.stream(seed, 1)
  risk = Risk { caution: rng.between(0, 10_000), worst: rng.between(1, 3000) }
  _ = solve_within(20_000, samples.stocked(samples.islands(seed), seed), risk)
}

// Flights join every depot to every town, but a fraction can still go round an island for less.
test "the bounds soon meet when only dear flights join the islands" {
  airlift_cost: Price = each(100_000, 300_000, max_price)
  for seed in 0..20 {
    _ = solve_within(5000, Problem { ..samples.islands(seed), airlift_cost }, usual_risk)
  }
}

// Each took thousands of rounds until a supply's totals could be split.
test "the bounds meet when a move costs just what a purchase does, or nothing" {
  problem = samples.read_case(each("moves_at_cost", "free_moves"))
  _ = solve_within(100, problem, Risk { ..usual_risk, caution: 10_000 }, tolerance: 0)
}

// The quay serves the cove first, and the hill serves the harbor. That loses 548,818 in a tsunami.
test "the bounds meet when the only storm is very rare, and a shortage very dear" {
  expect solve_within(100, samples.read_case("rare_tsunami"), usual_risk).cost == 302
}

// With one storm and nothing to buy, the best stock in fractions is already whole. So only rounding
// errors could keep the bounds apart.
test "the bounds soon meet however rare the storm is" (seed: Int) {
  var rng = random.stream(seed, 1)
  risk = Risk { caution: rng.between(0, 10_000), worst: rng.between(1, 10_000) }
  _ = solve_within(2000, samples.rare_storm(seed), risk)
  _ = solve_within(2000, samples.stocked(samples.rare_storm(seed), seed), risk)
}

test "a region that's split again and again on one variable keeps one limit for it" {
  harbor = samples.harbor()
  search = Search(harbor, usual_risk)
  var node = Node { limits: [], bound: 0 }
  for pallets in 0..10 {
    point = [F64(pallets) + 0.5, 0.0, 10.0]
    [_, up] = search.brancher.split(search.master.region(node.limits), [], point)
      else panic("the region has many plans")
    node = node.half(up)
  }

  expect node.limits == [Limit { variable: 0, low: 10, high: 18 }]
}
