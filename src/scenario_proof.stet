// Why the supplies' parts add up to a cut that's true of every response.
part of cuts

// The response's trips, with those of other supplies left empty.
spec fn trips_of(response: Response, problem: Problem, supply: Int) -> [Trip] {
  response.deliveries.map(each => Trip {
    depot: each.depot,
    town: each.town,
    cost: each.route_cost(problem),
    pallets: if each.supply == supply { each.pallets } else { 0 },
  })
}

// What the response loses on the first `count` supplies.
spec fn partial_loss(response: Response, problem: Problem, count: Int) -> Int {
  response.deliveries.sum(each => if each.supply < count {
    each.pallets * each.route_cost(problem)
  } else {
    0
  }) + range_list(0, count).sum(supply => response.shortage_loss(problem, supply))
}

pub spec fn Cut.is_true_so_far(self, problem: Problem, scenario: Scenario, count: Int) -> Bool {
  opaque
  every response: Response, point: Point {
    if response.can_come_from(point, problem, scenario) {
      @exact_loss_at(point) <= partial_loss(response, problem, count)
    }
  }
}

pub proof fn extend_cut(
  before: Cut,
  after: Cut,
  prices: [Int],
  links: [List<Link>],
  needs: [Int],
  problem: Problem,
  scenario: Scenario,
  supply: Int,
) {
  require scenario.fits(problem),
    0 <= supply < problem.supplies.size,
    miss_no_route(links, problem, scenario)
  require needs == scenario.needs[supply], prices.size == problem.depots.size
  require before.is_true_so_far(problem, scenario, supply),
    before.savings.size == supply * prices.size
  require after.savings == before.savings + prices
  require never_overstates(
    after.constant - before.constant,
    prices,
    links,
    needs,
    problem.supplies[supply].shortage_cost,
  )
  claim after.is_true_so_far(problem, scenario, supply + 1)

  prove every response: Response, point: Point {
    if response.can_come_from(point, problem, scenario) {
      after.exact_loss_at(point) <= partial_loss(response, problem, supply + 1)
    }
  } by {
    trips_are_possible(response, point, links, needs, problem, scenario, supply)
    loss_of_supply(response, needs, problem, scenario, supply)

    // The cut's savings grow by this supply's, just as the loss does.
    dot_of_next_supply(before.savings, prices, point, supply, prices.size)
  }
}

pub proof fn finish_cut(cut: Cut, problem: Problem, scenario: Scenario) {
  require scenario.fits(problem), cut.is_true_so_far(problem, scenario, problem.supplies.size)
  claim cut.never_overstates(problem, scenario)

  // Once every supply is done, the loss so far is the whole loss.
  prove every response: Response {
    if response.covers(problem, scenario) {
      partial_loss(response, problem, problem.supplies.size) == response.exact_loss(problem)
    }
  }
}

proof fn trips_are_possible(
  response: Response,
  point: Point,
  links: [List<Link>],
  needs: [Int],
  problem: Problem,
  scenario: Scenario,
  supply: Int,
) {
  require scenario.fits(problem),
    0 <= supply < problem.supplies.size,
    miss_no_route(links, problem, scenario)
  require needs == scenario.needs[supply], response.can_come_from(point, problem, scenario)

  spec trips = trips_of(response, problem, supply)
  claim are_possible(trips, links, needs, point.held(supply, problem.depots.size))

  response.serves_needs(problem, scenario)
}

proof fn loss_of_supply(
  response: Response,
  needs: [Int],
  problem: Problem,
  scenario: Scenario,
  supply: Int,
) {
  require scenario.fits(problem), 0 <= supply < problem.supplies.size
  require needs == scenario.needs[supply], response.covers(problem, scenario)

  spec trips = trips_of(response, problem, supply)
  claim partial_loss(response, problem, supply + 1)
    == partial_loss(response, problem, supply)
      + loss_of(trips, needs, problem.supplies[supply].shortage_cost)

  response.needs_are_shared(problem, scenario, supply)
  prove trips.sum(trip => trip.pallets) == response.delivered(supply)
  prove response.deliveries.sum(each => if each.supply < supply + 1 {
    each.pallets * each.route_cost(problem)
  } else {
    0
  })
    == response.deliveries.sum(each => if each.supply < supply {
      each.pallets * each.route_cost(problem)
    } else {
      0
    }) + trips.sum(trip => trip.pallets * trip.cost)
}
