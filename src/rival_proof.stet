// Why each plan has a rival that costs no more. Its surplus is left unbought, and any response that
// does worse than sending nothing is dropped.
part of rivals

// The stock without its surplus, by supply and then by depot.
spec fn trimmed(stock: Stock, problem: Problem) -> [List<Int>] {
  range_list(0, problem.supplies.size).map(supply => {
    stock.held(supply).map(count => min(count, most_needed(problem, supply)))
  })
}

spec fn capped(responses: [Response], problem: Problem) -> [Int] {
  range_list(0, responses.size).map(i => {
    if responses.get(i) is some(response) and problem.scenarios.get(i) is some(scenario) {
      min(response.exact_loss(problem), scenario.worst_loss(problem.supplies))
    } else {
      0
    }
  })
}

// What each depot lacks of a supply.
spec fn gaps(supply: Supply, held: [Int]) -> [Int] {
  range_list(0, held.size).map(depot => max(at(held, depot) - at(supply.on_hand, depot), 0))
}

spec fn purchases_of(problem: Problem, pallets: [List<Int>]) -> [Int] {
  range_list(0, problem.supplies.size).map(i => {
    if problem.supplies.get(i) is some(supply) {
      to_buy(supply, problem.move_cost, pallets.get(i) else [])
    } else {
      0
    }
  })
}

spec fn moves_of(problem: Problem, pallets: [List<Int>]) -> [Int] {
  range_list(0, problem.supplies.size).map(i => {
    if problem.supplies.get(i) is some(supply) {
      to_move(supply, problem.move_cost, pallets.get(i) else [])
    } else {
      0
    }
  })
}

spec fn arrivals_of(problem: Problem, pallets: [List<Int>]) -> [List<Int>] {
  range_list(0, problem.supplies.size).map(i => {
    if problem.supplies.get(i) is some(supply) { gaps(supply, pallets.get(i) else []) } else { [] }
  })
}

// The variables that come before the threshold.
spec fn pallet_values(problem: Problem, pallets: [List<Int>]) -> [Int] {
  opaque
  bought = pallets.flat_map(held => held) + purchases_of(problem, pallets)
  if not counts_moves(problem) { return bought }
  bought + moves_of(problem, pallets) + arrivals_of(problem, pallets).flat_map(each => each)
}

spec fn point_of(layout: Layout, pallets: [List<Int>], losses: [Int]) -> Point {
  opaque
  threshold = layout.weighting.best_threshold(losses)
  Point {
    values: pallet_values(layout.problem, pallets)
      + [threshold]
      + layout.groups.map(group => layout.weighted_loss(group, losses, threshold)),
  }
}

// It buys, moves and brings in just what its slots of this supply call for.
spec fn follows_slots(point: Point, problem: Problem, index: Int) -> Bool {
  opaque
  supply = problem.supplies.get(index) else return false
  held = point.held(index, problem.depots.size)
  at(point.values, purchase_at(problem, index)) == to_buy(supply, problem.move_cost, held)
    and (not counts_moves(problem)
      or (moved(point, problem, index) == to_move(supply, problem.move_cost, held)
        and arrivals(point, problem, index) == gaps(supply, held)))
}

spec fn are_slots(pallets: [List<Int>], problem: Problem) -> Bool {
  pallets.size == problem.supplies.size and every held in pallets {
    held.size == problem.depots.size and every count in held { count >= 0 }
  }
}

proof fn size_of_pallet_values(problem: Problem, pallets: [List<Int>]) {
  require are_slots(pallets, problem)
  claim pallet_values(problem, pallets).size == threshold_at(problem)
  claim every value in pallet_values(problem, pallets) { value >= 0 }

  arrived = arrivals_of(problem, pallets)
  stores_in_order(Point { values: pallets.flat_map(held => held) }, pallets, problem.depots.size)
  stores_in_order(Point { values: arrived.flat_map(each => each) }, arrived, problem.depots.size)
  prove every i, supply in problem.supplies {
    purchases_of(problem, pallets)[i] >= 0 and moves_of(problem, pallets)[i] >= 0
  } by {
    intake_is_between(supply, problem.move_cost, pallets[i])
  }

  prove every each in arrived {
    every value in each { value >= 0 }
  }

  prove every value in arrived.flat_map(each => each) { value >= 0 }
  prove every value in pallets.flat_map(held => held) { value >= 0 }
}

proof fn parts_of_pallet_values(point: Point, problem: Problem, pallets: [List<Int>], index: Int) {
  require are_slots(pallets, problem), pallet_values(problem, pallets).is_prefix_of(point.values)
  require 0 <= index < problem.supplies.size
  claim point.held(index, problem.depots.size) == pallets[index]
  claim follows_slots(point, problem, index)

  stores_in_order(point, pallets, problem.depots.size)
  prove at(point.values, purchase_at(problem, index)) == purchases_of(problem, pallets)[index]
  if counts_moves(problem) {
    arrived = arrivals_of(problem, pallets)
    tail = Point { values: arrived.flat_map(each => each) }
    stores_in_order(tail, arrived, problem.depots.size)
    prove moved(point, problem, index) == moves_of(problem, pallets)[index]

    prove tail.held(index, problem.depots.size) == arrived[index]
  }
}

proof fn following_is_enough(point: Point, problem: Problem, index: Int) {
  spec held = point.held(index, problem.depots.size)

  require 0 <= index < problem.supplies.size, follows_slots(point, problem, index)
  require every count in held { count >= 0 }

  spec supply = problem.supplies[index]
  claim is_thrifty_with(point, problem, index)
  claim held.sum() - supply.on_hand.sum()
    <= at(point.values, purchase_at(problem, index))
    <= held.sum()
  claim if counts_moves(problem) { brings_in_enough(point, problem, index) }
  claim 0 <= spending(point, problem, index) == outlay(supply, problem.move_cost, held)

  intake_is_between(supply, problem.move_cost, held)
  prove gaps(supply, held).sum() == lacking(supply, held)
  if not problem.has_stock_on_hand() { prove supply.on_hand.sum() == 0 }

  prove spending(point, problem, index) == outlay(supply, problem.move_cost, held)
}

proof fn has_rival(layout: Layout, stock: Stock, responses: [Response]) {
  spec problem = layout.problem
  spec weighting = layout.weighting

  require weighting.scale > 0, stock.has_limits_of(problem), are_possible(responses, problem, stock)

  spec real_losses = responses.map(response => response.exact_loss(problem))
  claim any rival: Rival {
    layout.has(rival)
      and rival.cost <= stock.spent + blended_loss(weighting.weights, weighting.risk, real_losses)
  }

  pallets = trimmed(stock, problem)
  losses = capped(responses, problem)
  point = point_of(layout, pallets, losses)
  prove every i in 0..responses.size { 0 <= losses[i] <= real_losses[i] } by {
    losses_are_positive(responses[i], problem, problem.scenarios[i])
  }

  parts_of_point(layout, pallets, losses)
  trimming_keeps_limits(point, stock, problem)
  prove every i, scenario in problem.scenarios {
    can_lose(point, losses[i], problem, scenario)
  } by {
    trimming_keeps_response(point, stock, responses[i], problem, scenario)
    nothing_can_be_sent(point, problem, scenario)
  }

  weighting.best_threshold_is_exact(losses)
  weighting.more_loss_costs_more(losses, real_losses)
  cost = price(point, problem, problem.supplies.size)
    + blended_loss(weighting.weights, weighting.risk, losses)
  rival = Rival { point, losses, cost }
  prove can_lose_each(point, losses, problem)
  prove layout.has(rival)
}

proof fn losses_are_positive(response: Response, problem: Problem, scenario: Scenario) {
  require response.covers(problem, scenario)
  claim response.exact_loss(problem) >= 0, scenario.worst_loss(problem.supplies) >= 0
}

proof fn parts_of_point(layout: Layout, pallets: [List<Int>], losses: [Int]) {
  spec problem = layout.problem
  spec point = point_of(layout, pallets, losses)
  spec threshold = layout.weighting.best_threshold(losses)

  require are_slots(pallets, problem), every loss in losses { loss >= 0 }

  claim point.values.size == threshold_at(problem) + 1 + layout.groups.size
  claim every value in point.values { value >= 0 }
  claim point.stores(pallets)
  claim every supply in 0..pallets.size { follows_slots(point, problem, supply) }

  claim at(point.values, threshold_at(problem)) == threshold
  claim every g, group in layout.groups {
    at(point.values, threshold_at(problem) + 1 + g)
      == layout.weighted_loss(group, losses, threshold)
  }

  size_of_pallet_values(problem, pallets)
  prove every supply, held in pallets {
    point.held(supply, problem.depots.size) == held and follows_slots(point, problem, supply)
  } by {
    parts_of_pallet_values(point, problem, pallets, supply)
  }
}

proof fn trimming_keeps_limits(point: Point, stock: Stock, problem: Problem) {
  spec count = problem.supplies.size

  require stock.has_limits_of(problem), point.stores(trimmed(stock, problem))
  require every supply in 0..count { follows_slots(point, problem, supply) }

  claim keeps_limits(point, problem),
    has_no_surplus(point, problem),
    is_thrifty(point, problem),
    0 <= price(point, problem, count) <= stock.spent

  prove every supply in 0..count {
    point.held(supply, problem.depots.size) == trimmed(stock, problem)[supply]
  }

  prove every index, supply in problem.supplies {
    held = point.held(index, problem.depots.size)
    is_thrifty_with(point, problem, index)
      and held.sum() - supply.on_hand.sum()
        <= at(point.values, purchase_at(problem, index))
        <= held.sum()
      and (not counts_moves(problem) or brings_in_enough(point, problem, index))
      and 0
        <= spending(point, problem, index)
        <= outlay(supply, problem.move_cost, stock.held(index))
  } by {
    following_is_enough(point, problem, index)
    less_costs_no_more(
      supply,
      problem.move_cost,
      point.held(index, problem.depots.size),
      stock.held(index),
    )
  }

  price_is_between(point, stock, problem, count)
  prove every depot in 0..problem.depots.size {
    load(point, problem, depot, count) <= stock.pallets[depot].sum()
  } by {
    load_is_no_more(point, stock.pallets[depot], problem, depot, count)
  }
}

proof fn price_is_between(point: Point, stock: Stock, problem: Problem, count: Int) {
  require stock.has_limits_of(problem), 0 <= count <= problem.supplies.size
  require every supply in 0..count {
    0
      <= spending(point, problem, supply)
      <= outlay(problem.supplies[supply], problem.move_cost, stock.held(supply))
  }

  claim 0 <= price(point, problem, count) <= stock.spent_on(count)

  if count > 0 { price_is_between(point, stock, problem, count - 1) }
}

proof fn load_is_no_more(point: Point, held: [Int], problem: Problem, depot: Int, count: Int) {
  require 0 <= count <= held.size
  require every supply in 0..count {
    at(point.held(supply, problem.depots.size), depot) <= held[supply]
  }

  claim load(point, problem, depot, count) <= held[..count].sum()

  if count > 0 { load_is_no_more(point, held, problem, depot, count - 1) }
}

// A depot never sends more than the scenario needs, so it doesn't miss its surplus.
proof fn trimming_keeps_response(
  point: Point,
  stock: Stock,
  response: Response,
  problem: Problem,
  scenario: Scenario,
) {
  require stock.has_limits_of(problem), point.stores(trimmed(stock, problem))
  require response.is_possible(problem, scenario, stock), scenario.fits(problem)
  require every supply in 0..problem.supplies.size {
    scenario.total_need(supply) <= most_needed(problem, supply)
  }

  claim response.can_come_from(point, problem, scenario)

  prove every supply in 0..problem.supplies.size, depot in 0..problem.depots.size {
    sent(response.deliveries, supply, depot) <= point.held(supply, problem.depots.size)[depot]
  } by {
    response.needs_are_shared(problem, scenario, supply)
    prove sent(response.deliveries, supply, depot) <= response.delivered(supply)
    prove response.shortages[supply].sum() >= 0
  }
}

proof fn nothing_can_be_sent(point: Point, problem: Problem, scenario: Scenario) {
  require every value in point.values { value >= 0 }
  claim any response: Response {
    response.can_come_from(point, problem, scenario)
      and response.exact_loss(problem) <= scenario.worst_loss(problem.supplies)
  }

  response = Response {
    deliveries: [],
    shortages: scenario.needs.map(needs => needs.map(need => Int(need))),
  }

  prove response.can_come_from(point, problem, scenario)
  prove every supply in 0..scenario.needs.size {
    response.shortages[supply].sum() == scenario.total_need(supply)
  }

  prove response.exact_loss(problem) == scenario.worst_loss(problem.supplies)
}
