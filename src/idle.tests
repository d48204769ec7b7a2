import random
import ./model
import ./samples
import ./setup { disasters_of, season_of, stock_of }

test "the quay keeps what the gale needs, and the hill what the surge does" {
  disasters = disasters_of(samples.harbor())
  expect find_needs(disasters, 0, [1_000_000_000, 1_000_000_000], [0, 0])
    == [Need { pallets: 10, missed_in: 0 }, Need { pallets: 18, missed_in: 1 }]
  expect find_needs(disasters, 0, [0, 7], [0, 0])
    == [Need { pallets: 0, missed_in: none }, Need { pallets: 7, missed_in: 0 }]
}

test "of two depots that serve as well, the later one keeps its stock" {
  var harbor = samples.harbor()
  harbor.roads[1].cost = harbor.roads[0].cost
  harbor.scenarios[1].lost_depots = Set()
  expect find_needs(disasters_of(harbor), 0, [15, 15], [0, 0]).map(need => need.pallets) == [3, 15]
}

test "but a pallet that's kept stays before one that's bought or moved" {
  var harbor = samples.harbor()
  harbor.roads[1].cost = harbor.roads[0].cost
  harbor.scenarios[1].lost_depots = Set()
  disasters = disasters_of(harbor)
  expect find_needs(disasters, 0, [15, 15], [15, 0]).map(need => need.pallets) == [15, 3]
  expect find_needs(disasters, 0, [15, 15], [10, 4]).map(need => need.pallets) == [10, 8]
  expect find_needs(disasters, 0, [15, 15], [20, 7]).map(need => need.pallets) == [11, 7]
}

test "a pallet isn't needed if it costs as much to deliver as to do without" {
  var harbor = samples.harbor()
  harbor.roads[1].cost = harbor.supplies[0].shortage_cost
  expect find_needs(disasters_of(harbor), 0, [4, 15], [0, 0]).map(need => need.pallets) == [4, 0]
}

test "what's kept of any stock loses the same, and each pallet of it is missed" (seed: Int) {
  var rng = random.stream(seed, 1), tiny = samples.tiny(seed)

  // Then equally good routes are common.
  if rng.chance(0.5) {
    for edit road in tiny.roads { road.cost %= 2 }
  }

  stock = tiny.supplies.map(_ => tiny.depots.map(_ => rng.below(7)))
  most_on_hand = each(0, 6)
  needs = List.filled_by(stock.size, supply => {
    on_hand = tiny.depots.map(_ => Pallets(rng.between(0, most_on_hand)))
    find_needs(disasters_of(tiny), supply, stock[supply], on_hand)
  })

  kept = needs.map(by_depot => by_depot.map(need => need.pallets))
  for scenario in tiny.scenarios {
    expect model.loss(tiny, scenario, kept) == model.loss(tiny, scenario, stock)
  }

  for supply, by_depot in needs {
    for depot, need in by_depot {
      expect 0 <= need.pallets <= stock[supply][depot]
      expect (need.missed_in is none) == (need.pallets == 0)
      scenario = tiny.scenarios[need.missed_in else continue]
      var fewer = copy kept
      fewer[supply][depot] -= 1
      expect model.loss(tiny, scenario, fewer) > model.loss(tiny, scenario, kept)
    }
  }
}

test "a plan without its idle pallets loses the same, and doesn't pay for them" {
  harbor = samples.harbor()
  season = season_of(harbor)
  (plan, _) = season.price(stock_of(harbor, [[13, 12]]))
  lean = without_idle_pallets(season, plan)
  expect lean.stock.by_supply() == [[10, 12]]
  expect lean.losses == plan.losses and lean.cost == plan.cost - 30_000
}

test "the check refuses an idle pallet, whichever scenario is said to miss it" {
  harbor = samples.harbor()
  season = season_of(harbor)
  at_quay = each(10, 11)
  missed_in: Size? = each(0, 1, none)
  (plan, _) = season.price(stock_of(harbor, [[at_quay, 12]]))
  needs: List<Need> = [Need { pallets: at_quay, missed_in }, Need { pallets: 12, missed_in: 1 }]
  expect misses_every_pallet(season, plan, [needs]) == (at_quay == 10 and missed_in == 0)
}
