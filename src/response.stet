// A scenario's deliveries and shortages: when they're possible, and what they cost.
import ./problem { Problem, Scenario }
import ./stock { Stock }
import ./sums { Point }

// The roads are in the order that they're driven. A flight goes straight from a depot to a town.
pub type Route = by_road(List<Size>) | by_air

pub data Delivery { supply: Size, depot: Size, town: Size, pallets: Int, route: Route }

pub spec fn Delivery.roads(self) -> [Size] {
  match @route {
    :by_road(roads) => roads
    :by_air => []
  }
}

pub data Response {
  deliveries: List<Delivery>,
  shortages: List<List<Int>>,  // by supply, and then by town
}

pub spec fn avoids_damage(scenario: Scenario, response: Response) -> Bool {
  every delivery in response.deliveries {
    not scenario.lost_depots.has(delivery.depot)
      and every road in delivery.roads() { not scenario.washed_out_roads.has(road) }
  }
}

// It carries some of one of the problem's supplies, between one of its depots and one of its towns.
pub spec fn Delivery.is_of(self, problem: Problem) -> Bool {
  @pallets > 0
    and @supply < problem.supplies.size
    and @depot < problem.depots.size
    and @town < problem.towns.size
}

// Where the truck is after the first `count` of its roads, or none if they don't join up.
pub spec fn Delivery.stop(self, problem: Problem, count: Int) -> Int? {
  if count <= 0 { return Int(@depot) }

  place = try @stop(problem, count - 1)
  (start, end) = (try problem.roads.get(try @roads().get(count - 1))).ends
  if place == start { Int(end) } else if place == end { Int(start) } else { none }
}

// A flight needs only a price, and a depot that's still standing.
pub spec fn Delivery.arrives(self, problem: Problem, scenario: Scenario) -> Bool {
  match @route {
    :by_road(_) => @arrives_by_road(problem, scenario)
    :by_air => problem.airlift_cost is not none and not scenario.lost_depots.has(@depot)
  }
}

// It ends at its town, and meets no washed-out road and no lost depot from start to finish.
pub spec fn Delivery.arrives_by_road(self, problem: Problem, scenario: Scenario) -> Bool {
  (@stop(problem, @roads().size) is some(end) and end == problem.depots.size + @town)
    and (every road in @roads() { not scenario.washed_out_roads.has(road) })
    and every count in 0..=@roads().size {
      @stop(problem, count) is some(place) and not scenario.lost_depots.has(place)
    }
}

pub spec fn sent(deliveries: [Delivery], supply: Int, depot: Int) -> Int {
  deliveries.sum(each => if each.supply == supply and each.depot == depot {
    each.pallets
  } else {
    0
  })
}

pub spec fn received(deliveries: [Delivery], supply: Int, town: Int) -> Int {
  deliveries.sum(each => if each.supply == supply and each.town == town { each.pallets } else { 0 })
}

pub spec fn flown(deliveries: [Delivery]) -> Int {
  deliveries.sum(each => if each.route is :by_air { each.pallets } else { 0 })
}

// Each pallet that's needed is either delivered or counted as short.
pub spec fn Response.covers(self, problem: Problem, scenario: Scenario) -> Bool {
  (every delivery in @deliveries { delivery.is_of(problem) })
    and @shortages.size == scenario.needs.size
    and every supply, needs in scenario.needs {
      @shortages[supply].size == needs.size and every town, short in @shortages[supply] {
        short >= 0 and received(@deliveries, supply, town) + short == needs[town]
      }
    }
}

// No depot sends more than it holds.
pub spec fn Response.draws_on(self, stock: Stock) -> Bool {
  every depot, held in stock.pallets {
    every supply, count in held { sent(@deliveries, supply, depot) <= count }
  }
}

// A response that the agency could really make, with this stock.
pub spec fn Response.is_possible(self, problem: Problem, scenario: Scenario, stock: Stock) -> Bool {
  (every delivery in @deliveries { delivery.arrives(problem, scenario) })
    and @covers(problem, scenario)
    and @draws_on(stock)
}

// The same, for the stock in one of the master's points.
pub spec fn Response.can_come_from(
  self,
  point: Point,
  problem: Problem,
  scenario: Scenario,
) -> Bool {
  (every delivery in @deliveries { delivery.arrives(problem, scenario) })
    and @covers(problem, scenario)
    and every supply in 0..problem.supplies.size, depot in 0..problem.depots.size {
      sent(@deliveries, supply, depot) <= point.held(supply, problem.depots.size)[depot]
    }
}

// The cost of sending one pallet by its route.
pub spec fn Delivery.route_cost(self, problem: Problem) -> Int {
  match @route {
    :by_road(roads) => roads.sum(road => problem.roads.get(road)?.cost else 0)
    :by_air => problem.airlift_cost else 0
  }
}

// What it costs to send one pallet this way.
pub fn Route.cost(self, problem: Problem) -> Int {
  match self {
    :by_road(roads) => roads.sum(road => Int(problem.roads[road].cost))
    :by_air => problem.airlift_cost else panic("a flight has a price")
  }
}

pub spec fn Response.exact_loss(self, problem: Problem) -> Int {
  @deliveries.sum(delivery => delivery.pallets * delivery.route_cost(problem))
    + range_list(0, @shortages.size).sum(supply => @shortage_loss(problem, supply))
}

pub spec fn Response.shortage_loss(self, problem: Problem, supply: Int) -> Int {
  (@shortages.get(supply) else []).sum() * (problem.supplies.get(supply)?.shortage_cost else 0)
}

// What the deliveries and the shortages cost, in cents.
pub fn Response.loss(self, problem: Problem) -> Int {
  claim result == @exact_loss(problem)

  var loss = @deliveries.sum(each => each.pallets * each.route.cost(problem))
  for supply, shortages in @shortages {
    loss += shortages.sum() * problem.supplies[supply].shortage_cost
  }

  loss
}

pub spec fn Response.delivered(self, supply: Int) -> Int {
  @deliveries.sum(each => if each.supply == supply { each.pallets } else { 0 })
}

// Nothing else in a loss can cancel out its flights.
pub proof fn Response.pays_for_flights(self, problem: Problem, scenario: Scenario) {
  require @covers(problem, scenario)
  claim flown(@deliveries) * (problem.airlift_cost else 0) <= @exact_loss(problem)

  flights_add_up(@deliveries, problem)
}

proof fn flights_add_up(deliveries: [Delivery], problem: Problem) {
  require every each in deliveries { each.pallets > 0 }
  claim flown(deliveries) * (problem.airlift_cost else 0)
    <= deliveries.sum(each => each.pallets * each.route_cost(problem))

  if deliveries.size > 0 { flights_add_up(deliveries[..deliveries.size - 1], problem) }
}

// A town that gets a delivery needs it.
pub proof fn Response.serves_needs(self, problem: Problem, scenario: Scenario) {
  require scenario.fits(problem), @covers(problem, scenario)
  claim every delivery in @deliveries { scenario.has_need_in(delivery.town) }

  prove every delivery in @deliveries { scenario.needs[delivery.supply][delivery.town] > 0 }
}

// What holds for each town holds for all of them together.
pub proof fn Response.needs_are_shared(self, problem: Problem, scenario: Scenario, supply: Int) {
  require scenario.fits(problem), 0 <= supply < problem.supplies.size, @covers(problem, scenario)
  claim @delivered(supply) + @shortages[supply].sum() == scenario.needs[supply].sum()

  towns_add_up(self, scenario.needs[supply], supply, problem.towns.size)
}

proof fn towns_add_up(response: Response, needs: [Int], supply: Int, count: Int) {
  require 0 <= supply < response.shortages.size,
    0 <= count <= needs.size,
    needs.size == response.shortages[supply].size
  require every town, short in response.shortages[supply] {
    received(response.deliveries, supply, town) + short == needs[town]
  }

  claim response.deliveries.sum(each => if each.supply == supply and each.town < count {
    each.pallets
  } else {
    0
  }) + response.shortages[supply][..count].sum() == needs[..count].sum()

  if count > 0 { towns_add_up(response, needs, supply, count - 1) }
}
