// What a lower bound means, and the plans that the search has to account for to show one.
part rival_proof

import ./cuts { Cut }
import ./intake {
  intake_is_between, lacking, less_costs_no_more, most_moved, outlay, to_buy, to_move,
}
import ./problem { Problem, Scenario, Supply }
import ./response { Response, sent }
import ./risk { Risk, Weighting, blended_loss, weights_of }
import ./stock { Stock }
import ./sums { Point, at, greatest, stores_in_order }

// No stock within the problem's limits costs less, however it's driven or flown in each scenario.
pub spec fn is_lower_bound(bound: Int, problem: Problem, risk: Risk) -> Bool {
  every stock: Stock, responses: List<Response> {
    if stock.has_limits_of(problem) and are_possible(responses, problem, stock) {
      losses = responses.map(response => response.exact_loss(problem))
      bound <= stock.spent + blended_loss(weights_of(problem.scenarios), risk, losses)
    }
  }
}

spec fn are_possible(responses: [Response], problem: Problem, stock: Stock) -> Bool {
  responses.size == problem.scenarios.size and every i, response in responses {
    response.is_possible(problem, problem.scenarios[i], stock)
  }
}

// A plan with no plain waste in it, as values for the master's variables (see master.stet).
pub spec data Rival { point: Point, losses: List<Int>, cost: Int }

// What gives those variables their meaning.
pub spec data Layout { problem: Problem, weighting: Weighting, groups: List<List<Int>> }

// Whether it's such a plan, and is within the problem's limits.
pub spec fn Layout.has(self, rival: Rival) -> Bool {
  opaque
  rival.point.values.size == threshold_at(@problem) + 1 + @groups.size
    and (every value in rival.point.values { value >= 0 })
    and keeps_limits(rival.point, @problem)
    and has_no_surplus(rival.point, @problem)
    and is_thrifty(rival.point, @problem)
    and can_lose_each(rival.point, rival.losses, @problem)
    and @weighs(rival)
}

pub spec fn purchase_at(problem: Problem, supply: Int) -> Int {
  problem.supplies.size * problem.depots.size + supply
}

// If nothing is on hand, or moves are free, only each supply's total matters to what's spent. Then
// there are no variables for moves or arrivals.
pub fn counts_moves(problem: Problem) -> Bool {
  problem.has_stock_on_hand() and problem.move_cost != 0
}

pub spec fn move_at(problem: Problem, supply: Int) -> Int {
  purchase_at(problem, problem.supplies.size) + supply
}

pub spec fn arrival_at(problem: Problem, supply: Int, depot: Int) -> Int {
  move_at(problem, problem.supplies.size) + supply * problem.depots.size + depot
}

pub spec fn threshold_at(problem: Problem) -> Int {
  if counts_moves(problem) {
    arrival_at(problem, problem.supplies.size, 0)
  } else {
    move_at(problem, 0)
  }
}

pub spec fn moved(point: Point, problem: Problem, supply: Int) -> Int {
  if counts_moves(problem) { at(point.values, move_at(problem, supply)) } else { 0 }
}

// One supply's arrivals, by depot.
pub spec fn arrivals(point: Point, problem: Problem, supply: Int) -> [Int] {
  opaque

  claim result.size == problem.depots.size
  claim every depot, count in result {
    count == at(point.values, arrival_at(problem, supply, depot))
  }

  range_list(0, problem.depots.size)
    .map(depot => at(point.values, arrival_at(problem, supply, depot)))
}

// The pallets that a depot holds of the first `count` supplies.
pub spec fn load(point: Point, problem: Problem, depot: Int, count: Int) -> Int {
  range_list(0, count).sum(supply => at(point.held(supply, problem.depots.size), depot))
}

// What's spent on one supply.
pub spec fn spending(point: Point, problem: Problem, supply: Int) -> Int {
  at(point.values, purchase_at(problem, supply)) * (problem.supplies.get(supply)?.cost else 0)
    + moved(point, problem, supply) * (problem.move_cost else 0)
}

// What's spent on the first `count` supplies.
pub spec fn price(point: Point, problem: Problem, count: Int) -> Int {
  range_list(0, count).sum(supply => spending(point, problem, supply))
}

// Every pallet comes from somewhere, and they fit the depots and the budget.
pub spec fn keeps_limits(point: Point, problem: Problem) -> Bool {
  count = problem.supplies.size
  (every index, supply in problem.supplies {
    total = point.held(index, problem.depots.size).sum()
    total - supply.on_hand.sum() <= at(point.values, purchase_at(problem, index)) <= total
  })
    and (not counts_moves(problem)
      or every supply in 0..count { brings_in_enough(point, problem, supply) })
    and (every i, depot in problem.depots { load(point, problem, i, count) <= depot.space })
    and price(point, problem, count) <= problem.budget
}

// What its slots hold beyond their own pallets arrives, and all that arrives is bought or moved.
pub spec fn brings_in_enough(point: Point, problem: Problem, supply: Int) -> Bool {
  opaque
  held = point.held(supply, problem.depots.size)
  on_hand = problem.supplies.get(supply)?.on_hand else []
  arrived = arrivals(point, problem, supply)
  (every depot, count in held { count <= at(on_hand, depot) + arrived[depot] })
    and arrived.sum()
      <= at(point.values, purchase_at(problem, supply)) + moved(point, problem, supply)
}

// It buys, moves and spends no more than its stock calls for.
pub spec fn is_thrifty(point: Point, problem: Problem) -> Bool {
  every supply in 0..problem.supplies.size { is_thrifty_with(point, problem, supply) }
}

pub spec fn is_thrifty_with(point: Point, problem: Problem, index: Int) -> Bool {
  opaque
  supply = problem.supplies.get(index) else return false
  held = point.held(index, problem.depots.size)
  at(point.values, purchase_at(problem, index)) == to_buy(supply, problem.move_cost, held)
    and 0 <= moved(point, problem, index) <= most_moved(supply, problem.move_cost)
    and spending(point, problem, index) == outlay(supply, problem.move_cost, held)
    and (not counts_moves(problem)
      or every depot, count in held { arrivals(point, problem, index)[depot] <= count })
}

pub spec fn most_needed(problem: Problem, supply: Int) -> Int {
  greatest(problem.scenarios.map(scenario => scenario.total_need(supply)))
}

// No depot holds more of a supply than any scenario needs.
pub spec fn has_no_surplus(point: Point, problem: Problem) -> Bool {
  every supply in 0..problem.supplies.size {
    every count in point.held(supply, problem.depots.size) { count <= most_needed(problem, supply) }
  }
}

// Some response loses no more than this.
pub spec fn can_lose(point: Point, loss: Int, problem: Problem, scenario: Scenario) -> Bool {
  opaque
  any response: Response {
    response.can_come_from(point, problem, scenario) and response.exact_loss(problem) <= loss
  }
}

// Each loss is within reach, and is no worse than sending nothing.
pub spec fn can_lose_each(point: Point, losses: [Int], problem: Problem) -> Bool {
  losses.size == problem.scenarios.size and every i, scenario in problem.scenarios {
    0 <= losses[i] <= scenario.worst_loss(problem.supplies)
      and can_lose(point, losses[i], problem, scenario)
  }
}

pub spec fn Layout.weighted_loss(self, group: [Int], losses: [Int], threshold: Int) -> Int {
  group.sum(i => @weighting.term(i, at(losses, i), threshold))
}

// Its threshold, its groups' losses and its cost all follow from its losses.
pub spec fn Layout.weighs(self, rival: Rival) -> Bool {
  Rival { point, losses, cost } = rival
  threshold = at(point.values, threshold_at(@problem))
  blended = blended_loss(@weighting.weights, @weighting.risk, losses)
  cost == price(point, @problem, @problem.supplies.size) + blended
    and cost >= 0
    and threshold <= greatest(losses)
    and @weighting.formula(losses, threshold) <= blended * @weighting.scale
    and every g, group in @groups {
      at(point.values, threshold_at(@problem) + 1 + g) == @weighted_loss(group, losses, threshold)
    }
}

// Each plan has a rival that costs no more, so it's enough to bound the rivals.
pub proof fn Layout.rivals_are_enough(self, bound: Int) {
  require @weighting.weights == weights_of(@problem.scenarios), @weighting.scale > 0
  require every rival: Rival {
    if @has(rival) { bound <= rival.cost }
  }

  claim is_lower_bound(bound, @problem, @weighting.risk)

  prove every stock: Stock, responses: List<Response> {
    if stock.has_limits_of(@problem) and are_possible(responses, @problem, stock) {
      bound
        <= stock.spent + blended_loss(
          @weighting.weights,
          @weighting.risk,
          responses.map(response => response.exact_loss(@problem)),
        )
    }
  } by {
    has_rival(self, stock, responses)
  }
}

// A true cut says no more than a loss that's within reach.
pub proof fn cut_limits_loss(
  cut: Cut,
  point: Point,
  loss: Int,
  problem: Problem,
  scenario: Scenario,
) {
  require cut.never_overstates(problem, scenario), can_lose(point, loss, problem, scenario)
  claim cut.exact_loss_at(point) <= loss
}
