import ./problem { Price, Problem, Road }
import ./samples
import ./setup { stock_of }

// Audits one delivery in the harbor's surge, with 5 pallets on the quay and 12 on the hill. Road 2
// joins the two depots, and road 3 is washed out.
fn passes(depot: Size, pallets: Int, roads: List<Size>, short: Int) -> Bool {
  var harbor = samples.harbor()
  harbor.roads.push(Road { name: "Steps", ends: (0, 1), cost: 1 })
  harbor.roads.push(Road { name: "Ford", ends: (2, 1), cost: 1 })
  harbor.scenarios[1].washed_out_roads.add(3)

  stock = stock_of(harbor, [[5, 12]])
  deliveries: List<Delivery> = [
    Delivery { supply: 0, depot, town: 0, pallets, route: :by_road(roads) },
  ]
  is_valid(harbor, harbor.scenarios[1], stock, Response { deliveries, shortages: [[short]] })
}

expect passes(1, 12, [1], short: 6)

test "the audit refuses anything that the scenario destroyed" {
  expect not passes(0, 5, [0], short: 13)
  expect not passes(1, 12, [3], short: 6)
  expect not passes(1, 12, [2, 0], short: 6)
}

test "the audit refuses a route that doesn't arrive" {
  expect not passes(1, 12, [], short: 6)
  expect not passes(1, 12, [0], short: 6)
  expect not passes(1, 12, [1, 1], short: 6)
}

test "the audit refuses pallets that don't add up" {
  expect not passes(1, 13, [1], short: 5)
  expect not passes(1, 12, [1], short: 5)
  expect not passes(1, -1, [1], short: 19)
}

test "the audit refuses more pallets than the town needs" {
  harbor = samples.harbor()
  stock = stock_of(harbor, [[0, 12]])
  deliveries: List<Delivery> = [
    Delivery { supply: 0, depot: 1, town: 0, pallets: 6, route: :by_road([1]) },
  ]
  twice = Response { deliveries: deliveries + deliveries, shortages: [[each(-2, 0)]] }
  expect not is_valid(harbor, harbor.scenarios[0], stock, twice)
}

// Audits one flight in the harbor's surge, with the same stock and every road washed out.
fn flight_passes(depot: Size, pallets: Int, airlift_cost: Price?) -> Bool {
  var harbor = Problem { ..samples.harbor(), airlift_cost }
  harbor.scenarios[1].washed_out_roads = Set.of([0, 1])

  stock = stock_of(harbor, [[5, 12]])
  deliveries: List<Delivery> = [Delivery { supply: 0, depot, town: 0, pallets, route: :by_air }]
  is_valid(harbor, harbor.scenarios[1], stock, Response { deliveries, shortages: [[18 - pallets]] })
}

test "a flight needs no road, but does need a price, a depot that's standing and its pallets" {
  expect flight_passes(1, 12, each(0, 20_000))
  expect not flight_passes(1, 12, none)
  expect not flight_passes(0, 5, 20_000)
  expect not flight_passes(1, 13, 20_000)
}
