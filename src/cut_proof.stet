// Why a cut never overstates a loss. This is weak duality for the transportation problem.
part of cuts

// Some pallets of one supply, sent to a town by a route that costs this much.
spec data Trip { depot: Size, town: Size, cost: Int, pallets: Int }

spec data Trips { stock: List<Int>, all: List<Trip> }

spec fn carried_to(trips: [Trip], town: Int) -> Int {
  trips.sum(trip => if trip.town == town { trip.pallets } else { 0 })
}

spec fn carried_from(trips: [Trip], depot: Int) -> Int {
  trips.sum(trip => if trip.depot == depot { trip.pallets } else { 0 })
}

spec fn are_possible(trips: [Trip], links: [List<Link>], needs: [Int], stock: [Int]) -> Bool {
  (every trip in trips {
    trip.town < links.size
      and trip.depot < stock.size
      and trip.pallets >= 0
      and has_link(links[trip.town], trip.depot, trip.cost)
  })
    and (every town in 0..needs.size { carried_to(trips, town) <= needs[town] })
    and (every depot in 0..stock.size { carried_from(trips, depot) <= stock[depot] })
}

// The cost of the trips, and of the needs that they leave unmet.
spec fn loss_of(trips: [Trip], needs: [Int], shortage_cost: Int) -> Int {
  trips.sum(trip => trip.pallets * trip.cost)
    + shortage_cost * (needs.sum() - trips.sum(trip => trip.pallets))
}

// Whatever the stock, no way to deliver it loses less than the constant, less the stock's prices.
pub spec fn never_overstates(
  constant: Int,
  prices: [Int],
  links: [List<Link>],
  needs: [Int],
  shortage_cost: Int,
) -> Bool {
  every trips: Trips {
    if trips.stock.size == prices.size and are_possible(trips.all, links, needs, trips.stock) {
      constant - dot(prices, trips.stock, prices.size) <= loss_of(trips.all, needs, shortage_cost)
    }
  }
}

spec fn is_no_dearer(value: Int, links: [Link], prices: [Int], shortage_cost: Int) -> Bool {
  value <= shortage_cost
    and every link in links { value <= link.cost + (prices.get(link.depot) else 0) }
}

// What the trips to the first `count` towns save, if a town's pallet costs its value and not a
// shortage.
spec fn relief(trips: [Trip], values: [Int], shortage_cost: Int, count: Int) -> Int {
  trips.sum(trip => {
    if trip.town < count {
      trip.pallets * (shortage_cost - (values.get(trip.town) else 0))
    } else {
      0
    }
  })
}

// What the first `count` depots charge for the trips.
spec fn charges(trips: [Trip], prices: [Int], count: Int) -> Int {
  trips.sum(trip => {
    if trip.depot < count { trip.pallets * (prices.get(trip.depot) else 0) } else { 0 }
  })
}

proof fn weak_duality(
  trips: [Trip],
  links: [List<Link>],
  needs: [Int],
  stock: [Int],
  prices: [Int],
  values: [Int],
  shortage_cost: Int,
) {
  require links.size == needs.size == values.size,
    stock.size == prices.size,
    shortage_cost <= max_price
  require are_possible(trips, links, needs, stock), every price in prices { price >= 0 }
  require every town in 0..links.size {
    is_no_dearer(values[town], links[town], prices, shortage_cost)
  }

  claim dot(values, needs, needs.size) - dot(prices, stock, stock.size)
    <= loss_of(trips, needs, shortage_cost)

  relief_is_limited(trips, needs, values, shortage_cost, needs.size)
  charges_are_limited(trips, stock, prices, stock.size)
  no_trip_profits(trips, prices, values, shortage_cost)
}

proof fn no_trip_profits(trips: [Trip], prices: [Int], values: [Int], shortage_cost: Int) {
  require every trip in trips {
    trip.town < values.size
      and trip.pallets >= 0
      and trip.depot < prices.size
      and values[trip.town] <= trip.cost + prices[trip.depot]
  }

  claim shortage_cost * trips.sum(trip => trip.pallets)
      - relief(trips, values, shortage_cost, values.size)
    <= trips.sum(trip => trip.pallets * trip.cost) + charges(trips, prices, prices.size)

  if trips.size > 0 {
    no_trip_profits(trips[..trips.size - 1], prices, values, shortage_cost)
  }
}

proof fn relief_is_limited(
  trips: [Trip],
  needs: [Int],
  values: [Int],
  shortage_cost: Int,
  count: Int,
) {
  require 0 <= count <= needs.size, needs.size == values.size
  require every town in 0..needs.size {
    carried_to(trips, town) <= needs[town] and values[town] <= shortage_cost
  }

  claim relief(trips, values, shortage_cost, count)
    <= shortage_cost * needs[..count].sum() - dot(values, needs, count)

  if count > 0 {
    relief_is_limited(trips, needs, values, shortage_cost, count - 1)
    one_more_town(trips, values, shortage_cost, count - 1)
  }
}

proof fn one_more_town(trips: [Trip], values: [Int], shortage_cost: Int, town: Int) {
  require 0 <= town < values.size
  claim relief(trips, values, shortage_cost, town + 1)
    == relief(trips, values, shortage_cost, town)
      + carried_to(trips, town) * (shortage_cost - values[town])

  if trips.size > 0 {
    one_more_town(trips[..trips.size - 1], values, shortage_cost, town)
  }
}

proof fn charges_are_limited(trips: [Trip], stock: [Int], prices: [Int], count: Int) {
  require 0 <= count <= stock.size, stock.size == prices.size
  require every depot in 0..stock.size {
    carried_from(trips, depot) <= stock[depot] and prices[depot] >= 0
  }

  claim charges(trips, prices, count) <= dot(prices, stock, count)

  if count > 0 {
    charges_are_limited(trips, stock, prices, count - 1)
    one_more_depot(trips, prices, count - 1)
  }
}

proof fn one_more_depot(trips: [Trip], prices: [Int], depot: Int) {
  require 0 <= depot < prices.size
  claim charges(trips, prices, depot + 1)
    == charges(trips, prices, depot) + carried_from(trips, depot) * prices[depot]

  if trips.size > 0 { one_more_depot(trips[..trips.size - 1], prices, depot) }
}
