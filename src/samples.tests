// Problems that several modules' tests use.
import json
import random
import ./files { case_json, harbor_json }
import ./input
import ./problem { Depot, Pallets, Price, Problem, Road, Scenario, Supply, max_price }

pub fn harbor() -> Problem {
  input.read_problem(harbor_json) catch e { panic("{e.message}") }
}

pub fn read_case(name: Str) -> Problem { input.read_problem(case_json(name)) }

type Money = Decimal(2)
type Millionths = Decimal(6)

// The file that's read as this problem.
pub fn file_of(problem: Problem) -> Text {
  places = problem.depots.map(depot => depot.name) + problem.towns
  supplies = problem.supplies.map(supply => object([
    ("name", json.quote(supply.name)),
    ("cost", "{Money.units(supply.cost)}"),
    ("shortage_cost", "{Money.units(supply.shortage_cost)}"),
  ]))

  depots = List.filled_by(problem.depots.size, i => object([
    ("name", json.quote(problem.depots[i].name)),
    ("space", "{problem.depots[i].space}"),
    ("on_hand", object(problem.supplies.map(supply => (supply.name, "{supply.on_hand[i]}")))),
  ]))

  roads = problem.roads.map(road => object([
    ("name", json.quote(road.name)),
    ("between", array([json.quote(places[road.ends.0]), json.quote(places[road.ends.1])])),
    ("cost", "{Money.units(road.cost)}"),
  ]))

  var fields: List<(Text, Text)> = [
    ("budget", "{Money.units(problem.budget)}"),
    ("supplies", array(supplies)),
    ("depots", array(depots)),
    ("towns", array(problem.towns.map(town => json.quote(town)))),
    ("roads", array(roads)),
    ("scenarios", array(problem.scenarios.map(scenario => entry_of(scenario, problem)))),
  ]

  if problem.move_cost is some(cost) { fields.push(("move_cost", "{Money.units(cost)}")) }
  if problem.airlift_cost is some(cost) { fields.push(("airlift_cost", "{Money.units(cost)}")) }
  object(fields)
}

fn entry_of(scenario: Scenario, problem: Problem) -> Text {
  needs = List.filled_by(problem.towns.size, town => {
    (
      problem.towns[town],
      object(List.filled_by(problem.supplies.size, supply => {
        (problem.supplies[supply].name, "{scenario.needs[supply][town]}")
      })),
    )
  })

  washed_out = scenario.washed_out_roads.map(road => json.quote(problem.roads[road].name))
  lost = scenario.lost_depots.map(depot => json.quote(problem.depots[depot].name))
  object([
    ("name", json.quote(scenario.name)),
    ("weight", "{Millionths.units(scenario.weight)}"),
    ("needs", object(needs)),
    ("washed_out_roads", array(washed_out)),
    ("lost_depots", array(lost)),
  ])
}

fn array(items: [Text]) -> Text { "[{items.join(", ")}]" }

fn object(fields: [(Text, Text)]) -> Text {
  "\{{fields.map(((name, value)) => "{json.quote(name)}: {value}").join(", ")}}"
}

// A problem that's small enough to solve by trying everything. Its numbers come from short ranges
// that include 0, so ties, free supplies, full depots and cut-off towns are all common.
pub fn tiny(seed: Int) -> Problem {
  var rng = random.new(seed)
  supply_count = rng.between(1, 2)
  depot_count = rng.between(1, 3)
  town_count = rng.between(1, 3)
  place_count = depot_count + town_count

  supplies = List.filled_by(supply_count, i => {
    Supply {
      name: "supply {i}",
      cost: rng.below(8),
      shortage_cost: rng.below(40),
      on_hand: nothing(depot_count),
    }
  })

  depots = List.filled_by(depot_count, i => Depot { name: "depot {i}", space: rng.below(4) })
  roads = List.filled_by(rng.between(2, 8), i => {
    start = rng.below(place_count)
    end = (start + rng.between(1, place_count - 1)) % place_count
    Road { name: "road {i}", ends: (start, end), cost: rng.below(7) }
  })

  scenarios = List.filled_by(rng.between(1, 4), i => Scenario {
    name: "scenario {i}",
    weight: rng.between(1, 5),
    needs: List.filled_by(
      supply_count,
      _ => List.filled_by(town_count, _ => Pallets(rng.below(3))),
    ),
    washed_out_roads: some_of(roads.size, edit rng),
    lost_depots: some_of(depot_count, edit rng),
  })

  towns = List.filled_by(town_count, i => "town {i}")
  Problem { budget: rng.below(30), supplies, depots, towns, roads, scenarios }
}

// A tiny problem with room to spare, where about half of the supplies are donated.
pub fn roomy(seed: Int) -> Problem {
  var rng = random.stream(seed, 2), problem = tiny(seed)
  for edit supply in problem.supplies { supply.cost *= rng.below(2) }
  for edit depot in problem.depots { depot.space += rng.below(8) }
  problem
}

// The same problem, with some of its space already filled. A move may be impossible, free, or
// cheaper or dearer than a supply.
pub fn stocked(problem: Problem, seed: Int) -> Problem {
  var rng = random.stream(seed, 3), supplies = copy problem.supplies
  for index, depot in problem.depots {
    var room = Int(depot.space)
    for edit supply in supplies {
      supply.on_hand[index] = [0, room, rng.between(0, room)][rng.below(3)]
      room -= supply.on_hand[index]
    }
  }

  cost = supplies[rng.below(supplies.size)].cost
  move_costs: List<Price?> = [none, 0, cost, rng.between(0, cost), min(cost + 1, max_price)]
  Problem { ..problem, supplies, move_cost: move_costs[rng.below(move_costs.size)] }
}

// The same problem, with a helicopter. A flight may be free, cost just what a road or a shortage
// does, or cost anything up to a little more than that.
pub fn airlifted(problem: Problem, seed: Int) -> Problem {
  var rng = random.stream(seed, 4)
  road = problem.roads[rng.below(problem.roads.size)].cost
  shortage = problem.supplies[rng.below(problem.supplies.size)].shortage_cost
  costs: List<Price> = [
    0,
    road,
    rng.between(0, road),
    shortage,
    rng.between(0, shortage),
    min(shortage + 1, max_price),
  ]
  Problem { ..problem, airlift_cost: costs[rng.below(costs.size)] }
}

// Towns that each have a storm and several depots of their own, with too little space or money for
// every need. No road joins one town to another.
pub fn islands(seed: Int) -> Problem {
  var rng = random.new(seed)
  town_count = rng.between(2, 3)
  depot_count = town_count * rng.between(3, 5)
  supplies = List.filled_by(rng.between(1, 2), i => {
    Supply {
      name: "supply {i}",
      cost: 10_000,
      shortage_cost: rng.between(400_000, 600_000),
      on_hand: nothing(depot_count),
    }
  })

  roads = List.filled_by(depot_count, i => {
    Road { name: "road {i}", ends: (i, depot_count + i % town_count), cost: rng.below(2000) }
  })

  scenarios = List.filled_by(town_count, hit => Scenario {
    name: "storm {hit}",
    weight: rng.between(2, 3),
    needs: supplies.map(_ => List.filled_by(town_count, town => {
      Pallets(if town == hit { rng.between(140, 160) } else { 0 })
    })),
    washed_out_roads: Set(),
    lost_depots: some_of(depot_count, edit rng),
  })

  Problem {
    budget: 10_000 * town_count * supplies.size * rng.between(50, 150) + rng.below(30_000),
    supplies,
    depots: List.filled_by(depot_count, i => Depot {
      name: "depot {i}",
      space: rng.between(50, 100),
    }),
    towns: List.filled_by(town_count, i => "town {i}"),
    roads,
    scenarios,
  }
}

// Donated supplies, some of which must never run short, and a storm that will hardly ever come.
pub fn rare_storm(seed: Int) -> Problem {
  var rng = random.new(seed)
  depot_count = rng.between(2, 4)
  town_count = rng.between(2, 4)
  supplies = List.filled_by(3, i => {
    Supply {
      name: "supply {i}",
      cost: 0,
      shortage_cost: max_price / 10.pow(i * rng.below(3)),
      on_hand: nothing(depot_count),
    }
  })

  roads = List.filled_by(depot_count * town_count, i => {
    ends = (i % depot_count, depot_count + i / depot_count)
    Road { name: "road {i}", ends, cost: rng.below(20_000) }
  })

  storm = Scenario {
    name: "storm",
    weight: rng.between(1, 30),
    needs: supplies.map(_ => List.filled_by(town_count, _ => Pallets(rng.below(1000)))),
    washed_out_roads: some_of(roads.size, edit rng),
    lost_depots: Set(),
  }

  no_needs: List<List<Pallets>> = supplies.map(_ => List.filled(town_count, 0))
  Problem {
    budget: 0,
    supplies,
    depots: List.filled_by(depot_count, i => Depot { name: "depot {i}", space: rng.below(5000) }),
    towns: List.filled_by(town_count, i => "town {i}"),
    roads,
    scenarios: [storm, Scenario { ..storm, name: "quiet", weight: 1_000_000, needs: no_needs }],
  }
}

fn nothing(depot_count: Size) -> List<Pallets> { List.filled(depot_count, 0) }

fn some_of(count: Size, edit rng: random.Rng) -> Set<Int> {
  var chosen = Set<Int>()
  for i in 0..count {
    if rng.chance(0.2) { chosen.add(i) }
  }

  chosen
}
