// Shares out one supply among the towns, at the least cost of deliveries and shortages.
//
// This is a transportation problem, solved by successive shortest paths. Each depot has a price,
// which is what one more pallet there would save. It stays 0 until the depot is empty. A town only
// ever gets pallets from where the link's cost plus the price is least, and is only left short if
// that's no cheaper than the shortage. Those conditions make the result optimal.
import ./routes { Link }

pub data Shipment { town: Size, cost: Int, amount: Int }

pub data Transport {
  shipments: List<List<Shipment>>,  // by depot
  shortages: List<Int>,             // by town
  prices: List<Int>,                // by depot
  shortage_cost: Int,
}

// What the shipments and the shortages cost.
pub fn Transport.loss(self) -> i128 {
  @shipments.sum(shipments => shipments.sum(shipment => i128(shipment.amount) * shipment.cost))
    + @shortages.sum(short => i128(short) * @shortage_cost)
}

// `links` and `needs` go by town, and `stock` by depot.
pub fn solve(links: [List<Link>], needs: [Int], stock: [Int], shortage_cost: Int) -> Transport {
  claim result.shipments.size == stock.size and result.prices.size == stock.size

  var solver = Solver {
    links,
    spare: copy stock,
    transport: Transport {
      shipments: List.filled(stock.size, List<Shipment>()),
      shortages: List.filled(needs.size, 0),
      prices: List.filled(stock.size, 0),
      shortage_cost,
    },
    labels: List.filled(stock.size, unreached),
    takeovers: List.filled(needs.size, none),
  }

  for town, need in needs {
    var missing = need
    while missing > 0 {
      ending = solver.find_cheapest_chain(town)
      missing -= solver.shift_along_chain(town, ending, missing)
    }
  }

  take solver.transport
}

// A chain serves a town from an empty depot by taking over a shipment to another town, which is
// then served from somewhere else, and so on. It ends in one of these.
type Ending = spare_stock(depot: Size) | shortage(town: Size)

// The cheapest chain that's known to a depot, whose last step is a link to `town` at `cost`.
type Label { distance: Int, town: Size, cost: Int, is_final: Bool }

const unreached = Label { distance: Int.max_value(), town: 0, cost: 0, is_final: false }

// The shipment that a town gives up, as a position in its depot's list.
type Takeover { depot: Size, position: Size }

type Solver {
  links: [List<Link>],
  spare: List<Int>,
  transport: Transport,

  // The state of one search for a chain.
  labels: List<Label>,
  takeovers: List<Takeover?>,
  ending: Ending = :shortage(0),
  ending_distance: Int = 0,
}

// Runs Dijkstra's algorithm over the empty depots, and raises their prices to match what it finds.
fn Solver.find_cheapest_chain(edit self, first_town: Size) -> Ending {
  @labels.fill(unreached)
  @takeovers.fill(none)
  @ending_distance = Int.max_value()
  @reach_town(first_town, 0)

  while @nearest_open_depot() is some(depot) {
    @labels[depot].is_final = true
    for position in 0..@transport.shipments[depot].size {
      Shipment { town, cost, .. } = @transport.shipments[depot][position]
      if town == first_town or @takeovers[town] is not none { continue }
      @takeovers[town] = Takeover { depot, position }
      @reach_town(town, @labels[depot].distance - cost - @transport.prices[depot])
    }
  }

  for depot, label in @labels {
    if label.is_final {
      @transport.prices[depot] += @ending_distance - label.distance
    }
  }

  @ending
}

// Tries each way to serve a town that a chain has reached at this distance.
fn Solver.reach_town(edit self, town: Size, distance: Int) {
  @offer_ending(:shortage(town), distance + @transport.shortage_cost)
  links = @links
  for Link { depot, cost } in links[town] {
    if distance + cost >= @ending_distance { break }  // The later links cost even more.
    total = distance + cost + @transport.prices[depot]
    if total >= @labels[depot].distance { continue }
    @labels[depot] = Label { distance: total, town, cost, is_final: false }
    if @spare[depot] > 0 { @offer_ending(:spare_stock(depot), total) }
  }
}

fn Solver.offer_ending(edit self, ending: Ending, distance: Int) {
  if distance < @ending_distance {
    @ending = ending
    @ending_distance = distance
  }
}

// The nearest depot that hasn't been explored, if it could still lead to a cheaper ending.
fn Solver.nearest_open_depot(self) -> Size? {
  var nearest: Size? = none, distance = @ending_distance
  for depot, label in @labels {
    if label.distance < distance and not label.is_final {
      nearest = depot
      distance = label.distance
    }
  }

  nearest
}

// Moves as much as the chain can carry, up to `wanted`, and returns that amount.
fn Solver.shift_along_chain(edit self, first_town: Size, ending: Ending, wanted: Int) -> Int {
  (last_town, available) = match ending {
    :spare_stock(depot) => (@labels[depot].town, min(wanted, @spare[depot]))
    :shortage(town) => (town, wanted)
  }

  var amount = available, town = last_town
  while town != first_town {
    Takeover { depot, position } = @takeover_of(town)
    amount = min(amount, @transport.shipments[depot][position].amount)
    town = @labels[depot].town
  }

  match ending {
    :spare_stock(depot) => {
      @spare[depot] -= amount
      @ship_from(depot, amount)
    }
    :shortage(_) => @transport.shortages[last_town] += amount
  }

  town = last_town
  while town != first_town {
    Takeover { depot, position } = @takeover_of(town)
    edit shipments = @transport.shipments[depot]
    shipments[position].amount -= amount
    if shipments[position].amount == 0 { _ = shipments.swap_remove(position) }
    @ship_from(depot, amount)
    town = @labels[depot].town
  }

  amount
}

fn Solver.takeover_of(self, town: Size) -> Takeover {
  @takeovers[town] else panic("a chain reaches each town but the first by a takeover")
}

// Sends more along the link by which the chain reached this depot.
fn Solver.ship_from(edit self, depot: Size, amount: Int) {
  Label { town, cost, .. } = @labels[depot]
  edit shipments = @transport.shipments[depot]
  match shipments.find_where(shipment => shipment.town == town) {
    some(position) => shipments[position].amount += amount
    none => shipments.push(Shipment { town, cost, amount })
  }
}
