// Reads a problem from the planners' JSON file.
import json { Json }
import ./problem {
  Depot, Pallets, Price, Problem, Road, Scenario, Supply, max_total, max_total_weight,
}

pub data InvalidInput { message: Text }

type Name = Text where not it.is_blank(), "can't be blank"
type Money = Decimal(2)
type PalletCost = Money where 0 <= it <= 10_000_000
type Budget = Money where 0 <= it <= 1_000_000_000_000
type Millionths = Decimal(6)
type ScenarioWeight = Millionths where 0 < it <= 1_000_000_000

// The depot's space is its limit, so that a refusal can name the depot.
type OnHand = Int where it >= 0

data SupplyEntry is Json { name: Name, cost: PalletCost, shortage_cost: PalletCost }
data DepotEntry is Json { name: Name, space: Pallets, on_hand: Map<Text, OnHand> = Map() }
data RoadEntry is Json { name: Name, between: [Text; 2], cost: PalletCost = 0 }

data ScenarioEntry is Json {
  name: Name,
  weight: ScenarioWeight,
  needs: Map<Text, Map<Text, Pallets>>,
  washed_out_roads: List<Text> = [],
  lost_depots: List<Text> = [],
}

data ProblemFile is Json {
  budget: Budget,
  move_cost: PalletCost?,
  airlift_cost: PalletCost?,
  supplies: List<SupplyEntry>,
  depots: List<DepotEntry>,
  towns: List<Name>,
  roads: List<RoadEntry>,
  scenarios: List<ScenarioEntry>,
}

fn invalid(message: Str) -> InvalidInput { InvalidInput { message } }

// The position of each name in one of the file's lists.
type Index { kind: Text, positions: Map<Text, Size> }

fn Index.new(kind: Str, names: [Text]) -> Index {
  var positions = Map<Text, Size>()
  for position, name in names {
    if positions.has(name) {
      fail invalid("more than one {kind} is named {json.quote(name)}")
    }

    positions[name] = position
  }

  Index { kind, positions }
}

// `owner` says which part of the file uses the name.
fn Index.position(self, name: Str, owner: Str) -> Size {
  @positions.get(name) else fail invalid("{owner}: no {@kind} is named {json.quote(name)}")
}

type Names { supplies: Index, depots: Index, towns: Index, places: Index, roads: Index }

fn Names.new(file: ProblemFile) -> Names {
  depots: List<Text> = file.depots.map(depot => Text(depot.name))
  towns: List<Text> = file.towns.map(town => Text(town))
  Names {
    supplies: Index("supply", file.supplies.map(supply => Text(supply.name))),
    depots: Index("depot", depots),
    towns: Index("town", towns),
    places: Index("depot or town", depots + towns),
    roads: Index("road", file.roads.map(road => Text(road.name))),
  }
}

// By supply.
fn read_on_hand(entry: DepotEntry, names: Names) -> List<Pallets> {
  owner = "depot {json.quote(entry.name)}"
  if entry.on_hand.values().sum(count => i128(count)) > entry.space {
    fail invalid("{owner}: it has more pallets on hand than it has space for")
  }

  var on_hand: List<Pallets> = List.filled(names.supplies.positions.size, 0)
  for name, count in entry.on_hand { on_hand[names.supplies.position(name, owner)] = count }
  on_hand
}

fn read_road(entry: RoadEntry, names: Names) -> Road {
  owner = "road {json.quote(entry.name)}"
  start = names.places.position(entry.between[0], owner)
  end = names.places.position(entry.between[1], owner)
  if start == end { fail invalid("{owner}: both ends are the same place") }
  Road { name: entry.name, ends: (start, end), cost: entry.cost.units }
}

fn read_scenario(entry: ScenarioEntry, names: Names, supplies: [Supply]) -> Scenario {
  owner = "scenario {json.quote(entry.name)}"
  no_needs: List<Pallets> = List.filled(names.towns.positions.size, 0)
  var needs = List.filled(supplies.size, no_needs)
  for town_name, town_needs in entry.needs {
    town = names.towns.position(town_name, owner)
    for supply_name, pallets in town_needs {
      needs[names.supplies.position(supply_name, owner)][town] = pallets
    }
  }

  var washed_out_roads = Set<Int>(), lost_depots = Set<Int>()
  for name in entry.washed_out_roads { washed_out_roads.add(names.roads.position(name, owner)) }
  for name in entry.lost_depots { lost_depots.add(names.depots.position(name, owner)) }

  weight = entry.weight.units
  scenario = Scenario { name: entry.name, weight, needs, washed_out_roads, lost_depots }
  if scenario.loss_without_stock(supplies) > max_total {
    fail invalid("{owner}: its shortages could cost more than 1,000,000,000,000")
  }

  scenario
}

pub fn read_problem(source: [u8]) -> Problem {
  file = json.decode_strict<ProblemFile>(source) catch e { fail invalid("{e}") }
  if file.supplies.is_empty() { fail invalid("there has to be at least one supply") }
  if file.depots.is_empty() { fail invalid("there has to be at least one depot") }
  if file.scenarios.is_empty() { fail invalid("there has to be at least one scenario") }
  if file.scenarios.sum(entry => i128(entry.weight.units)) > max_total_weight {
    fail invalid("the scenarios' weights add up to more than 1,000,000,000")
  }

  names = Names(file)
  _ = Index("scenario", file.scenarios.map(entry => Text(entry.name)))  // Refuses a repeated name.
  on_hand = file.depots.map(entry => read_on_hand(entry, names))
  var supplies = List<Supply>()
  for index, entry in file.supplies {
    supplies.push(Supply {
      name: entry.name,
      cost: entry.cost.units,
      shortage_cost: entry.shortage_cost.units,
      on_hand: on_hand.map(held => held[index]),
    })
  }

  Problem {
    budget: file.budget.units,
    move_cost: file.move_cost.map(cost => Price(cost.units)),
    airlift_cost: file.airlift_cost.map(cost => Price(cost.units)),
    supplies,
    depots: file.depots.map(entry => Depot { name: entry.name, space: entry.space }),
    towns: file.towns.map(town => Text(town)),
    roads: file.roads.map(entry => read_road(entry, names)),
    scenarios: file.scenarios.map(entry => read_scenario(entry, names, supplies)),
  }
}
