import random
import ./model
import ./problem { Depot, Road, Supply, max_pallets }
import ./samples
import ./setup { disasters_of, stock_of, stock_that_fits }

// Both go by supply and then by depot.
fn kept(problem: Problem, held: [List<Int>]) -> List<List<Int>> {
  keep_useful_pallets(disasters_of(problem), stock_of(problem, held)).by_supply()
}

test "the quay keeps what the gale can use, and no more" {
  var harbor = samples.harbor()
  harbor.supplies[0].on_hand = [14, 0]
  expect kept(harbor, [[0, 15]]) == [[10, 15]]

  // Then all 14 go to the hill.
  harbor.move_cost = 3000
  expect kept(harbor, [[0, 15]]) == [[0, 15]]
  expect kept(harbor, [[0, 11]]) == [[3, 11]]
}

test "a depot keeps its own pallets if they'd do as well as bought or moved ones" {
  var harbor = samples.harbor()
  harbor.roads[1].cost = harbor.roads[0].cost
  harbor.scenarios[1].lost_depots = Set()
  harbor.supplies[0].on_hand = [18, 0]
  harbor.move_cost = each(none, 0, 3000)
  expect kept(harbor, [[3, 15]]) == [[18, 0]]
}

// Two depots that serve one town. The only storm needs `need` of each supply.
fn pair_of_depots(supplies: List<Supply>, need: Int) -> Problem {
  storm = Scenario {
    name: "storm",
    weight: 1,
    needs: supplies.map(_ => [need]),
    washed_out_roads: Set(),
    lost_depots: Set(),
  }

  Problem {
    budget: 0,
    supplies,
    depots: List.filled_by(2, i => Depot { name: "{i}", space: max_pallets }),
    towns: ["town"],
    roads: List.filled_by(2, i => Road { name: "{i}", ends: (i, 2), cost: 1 }),
    scenarios: [storm],
  }
}

// Each pallet of water that's kept makes room for one of food, and the other way round.
test "two nearly full depots undo a swap of a billion pallets, with one pallet's room" {
  water = Supply { name: "water", cost: 0, shortage_cost: 9, on_hand: [max_pallets, 0] }
  food = Supply { ..water, name: "food", on_hand: [0, max_pallets] }
  need = max_pallets - 1
  expect kept(pair_of_depots([water, food], need), [[0, need], [need, 0]]) == [[need, 0], [0, need]]
}

test "from any stock, nothing gets worse, and no idle pallet or useful release is left" (
  seed: Int,
) {
  var rng = random.stream(seed, 1), problem = samples.stocked(samples.roomy(seed), seed)

  // Then equally good routes are common.
  if rng.chance(0.5) {
    for edit road in problem.roads { road.cost %= 2 }
  }

  disasters = disasters_of(problem)
  held = problem.supplies.map(_ => problem.depots.map(_ => rng.below(4)))
  any_stock = stock_that_fits(problem, held)
  before = List.filled_by(held.size, supply => {
    needed(disasters, any_stock, supply, any_stock.by_supply()[supply])
  })

  after = kept(problem, before)
  expect model.spent(problem, after) <= model.spent(problem, before)
  for scenario in problem.scenarios {
    expect model.loss(problem, scenario, after) <= model.loss(problem, scenario, before)
  }

  expect not model.has_idle_pallet(problem, after)
  expect not model.releases_useful_pallet(problem, after)
}
