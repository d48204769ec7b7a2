// Why the master's starting ranges, its cuts and its costs are true of every rival.
part of master

proof fn meets_each(spaces: [Row], enough: [Row], stored: [Row], budget: Row, arrived: [Row]) {
  claim every point: Point {
    meets(point, spaces + enough + stored + [budget] + arrived)
      == (meets(point, spaces)
        and meets(point, enough)
        and meets(point, stored)
        and budget.value_at(point) >= budget.floor
        and meets(point, arrived))
  }
}

spec fn is_ceiling(high: Int, variable: Int, layout: Layout) -> Bool {
  every rival: Rival {
    if layout.has(rival) { at(rival.point.values, variable) <= high }
  }
}

spec fn are_ceilings(highs: [Int], layout: Layout) -> Bool {
  every variable, high in highs { is_ceiling(high, variable, layout) }
}

proof fn slot_ceiling(layout: Layout, supply: Int, depot: Int) {
  spec problem = layout.problem

  require 0 <= supply < problem.supplies.size, 0 <= depot < problem.depots.size

  spec high = min(most_needed(problem, supply), problem.depots[depot].space)
  claim is_ceiling(high, supply * problem.depots.size + depot, layout)

  prove every rival: Rival {
    if layout.has(rival) { rival.point.held(supply, problem.depots.size)[depot] <= high }
  } by {
    load_includes(rival.point, problem, depot, supply, problem.supplies.size)
  }
}

proof fn load_includes(point: Point, problem: Problem, depot: Int, supply: Int, count: Int) {
  require 0 <= depot < problem.depots.size, 0 <= supply, every value in point.values { value >= 0 }
  claim load(point, problem, depot, count)
    >= if supply < count { point.held(supply, problem.depots.size)[depot] } else { 0 }

  if count > 0 { load_includes(point, problem, depot, supply, count - 1) }
}

proof fn purchase_ceiling(layout: Layout, supply: Int) {
  spec problem = layout.problem

  require 0 <= supply < problem.supplies.size

  spec high = problem.depots.sum(depot => min(most_needed(problem, supply), depot.space))
  claim is_ceiling(high, purchase_at(problem, supply), layout)

  prove every rival: Rival {
    if layout.has(rival) { at(rival.point.values, purchase_at(problem, supply)) <= high }
  } by {
    held = rival.point.held(supply, problem.depots.size)
    prove every depot in 0..held.size {
      held[depot] <= min(most_needed(problem, supply), problem.depots[depot].space)
    } by {
      slot_ceiling(layout, supply, depot)
    }
  }
}

proof fn move_ceiling(layout: Layout, supply: Int) {
  spec problem = layout.problem

  require 0 <= supply < problem.supplies.size, counts_moves(problem)

  spec high = most_moved(problem.supplies[supply], problem.move_cost)
  claim is_ceiling(high, move_at(problem, supply), layout)

  prove every rival: Rival {
    if layout.has(rival) { moved(rival.point, problem, supply) <= high }
  }
}

proof fn arrival_ceiling(layout: Layout, supply: Int, depot: Int) {
  spec problem = layout.problem

  require 0 <= supply < problem.supplies.size,
    0 <= depot < problem.depots.size,
    counts_moves(problem)

  spec high = min(most_needed(problem, supply), problem.depots[depot].space)
  claim is_ceiling(high, arrival_at(problem, supply, depot), layout)

  slot_ceiling(layout, supply, depot)
  prove every rival: Rival {
    if layout.has(rival) {
      at(rival.point.values, arrival_at(problem, supply, depot)) <= high
    }
  } by {
    prove is_thrifty_with(rival.point, problem, supply)
  }
}

proof fn threshold_ceiling(layout: Layout, worst: [Int]) {
  spec problem = layout.problem

  require worst == problem.scenarios.map(scenario => scenario.worst_loss(problem.supplies))

  claim is_ceiling(greatest(worst), threshold_at(problem), layout)
  claim every loss in worst { loss >= 0 }
}

proof fn group_ceiling(layout: Layout, worst: [Int], index: Int) {
  spec problem = layout.problem

  require worst == problem.scenarios.map(scenario => scenario.worst_loss(problem.supplies))
  require 0 <= index < layout.groups.size

  spec high = layout.groups[index].sum(i => layout.weighting.term(i, at(worst, i), 0))
  claim is_ceiling(high, threshold_at(problem) + 1 + index, layout)

  prove every rival: Rival {
    if layout.has(rival) {
      at(rival.point.values, threshold_at(problem) + 1 + index) <= high
    }
  } by {
    threshold = at(rival.point.values, threshold_at(problem))
    prove every i in layout.groups[index] {
      layout.weighting.term(i, at(rival.losses, i), threshold)
        <= layout.weighting.term(i, at(worst, i), 0)
    }
  }
}

// Whether or not a scenario is counted among the worst, its cut says no more than its term.
proof fn cut_limits_term(layout: Layout, cut: Cut, scenario: Int, counted_extra: Int) {
  spec problem = layout.problem

  require 0 <= scenario < problem.scenarios.size, scenario < layout.weighting.shares.size
  require cut.never_overstates(problem, problem.scenarios[scenario])

  spec share = layout.weighting.shares[scenario]

  require counted_extra == 0 or counted_extra == share.extra

  claim every rival: Rival {
    threshold = at(rival.point.values, threshold_at(problem))
    if layout.has(rival) {
      (share.base + counted_extra) * cut.exact_loss_at(rival.point) - counted_extra * threshold
        <= layout.weighting.term(scenario, at(rival.losses, scenario), threshold)
    }
  } by {
    cut_limits_loss(cut, rival.point, rival.losses[scenario], problem, problem.scenarios[scenario])
  }
}

// Each of the scenarios is in just one group.
spec fn is_partition(groups: [List<Int>], scenario_count: Int) -> Bool {
  is_permutation(groups.flat_map(group => group), range_list(0, scenario_count))
}

proof fn counts_make_partition(groups: [List<Int>], order: [Int], count: Int) {
  spec joined = groups.flat_map(group => group)

  require is_permutation(order, range_list(0, count))
  require every each in joined + range_list(0, count) {
    groups.sum(group => group.count_of(each)) == order.count_of(each)
  }

  claim is_partition(groups, count)

  prove every each in joined + range_list(0, count) {
    joined.count_of(each) == range_list(0, count).count_of(each)
  } by {
    count_of_joined(groups, each)
  }
}

proof fn count_of_joined(groups: [List<Int>], item: Int) {
  claim groups.flat_map(group => group).count_of(item) == groups.sum(group => group.count_of(item))

  if groups.size > 0 { count_of_joined(groups[..groups.size - 1], item) }
}

// The costs of the variables that come before the threshold.
spec fn are_pallet_costs(costs: [Int], problem: Problem, scale: Int) -> Bool {
  costs.size > threshold_at(problem)
    and (every slot in 0..purchase_at(problem, 0) { costs[slot] == 0 })
    and (every i, supply in problem.supplies {
      costs[purchase_at(problem, i)] == scale * supply.cost
    })
    and (not counts_moves(problem)
      or ((every i in move_at(problem, 0)..arrival_at(problem, 0, 0) {
        costs[i] == scale * (problem.move_cost else 0)
      }) and every i in arrival_at(problem, 0, 0)..threshold_at(problem) { costs[i] == 0 }))
}

proof fn costs_add_up(layout: Layout, costs: [Int]) {
  spec problem = layout.problem
  spec weighting = layout.weighting
  spec threshold = threshold_at(problem)

  require is_partition(layout.groups, weighting.shares.size),
    costs.size == threshold + 1 + layout.groups.size
  require are_pallet_costs(costs, problem, weighting.scale)
  require costs[threshold] == weighting.tail, every i in threshold + 1..costs.size { costs[i] == 1 }

  claim every rival: Rival {
    if layout.has(rival) {
      dot(costs, rival.point.values, costs.size) <= rival.cost * weighting.scale
    }
  } by {
    pallets_add_up(problem, weighting.scale, costs, rival.point)
    groups_add_up(layout, costs, rival, layout.groups.size)
    groups_make_formula(layout, rival.losses, at(rival.point.values, threshold))
  }
}

proof fn pallets_add_up(problem: Problem, scale: Int, costs: [Int], point: Point) {
  spec count = problem.supplies.size

  require are_pallet_costs(costs, problem, scale)

  claim dot(costs, point.values, threshold_at(problem)) == scale * price(point, problem, count)

  dot_with_zeros(costs, point.values, purchase_at(problem, 0))
  spending_adds_up(problem, scale, costs, point, count)
}

// The first `count` purchases, and the first `count` of any moves.
proof fn spending_adds_up(problem: Problem, scale: Int, costs: [Int], point: Point, count: Int) {
  require are_pallet_costs(costs, problem, scale), 0 <= count <= problem.supplies.size

  spec purchases = dot(costs, point.values, purchase_at(problem, count))
    - dot(costs, point.values, purchase_at(problem, 0))
  spec moves = dot(costs, point.values, move_at(problem, count))
    - dot(costs, point.values, move_at(problem, 0))
  claim purchases + (if counts_moves(problem) { moves } else { 0 })
    == scale * price(point, problem, count)

  if count > 0 {
    last = count - 1
    spending_adds_up(problem, scale, costs, point, last)
    prove price(point, problem, count)
      == price(point, problem, last) + spending(point, problem, last)
    prove dot(costs, point.values, purchase_at(problem, count))
      == dot(costs, point.values, purchase_at(problem, last))
        + scale * problem.supplies[last].cost * at(point.values, purchase_at(problem, last))
  }
}

proof fn groups_add_up(layout: Layout, costs: [Int], rival: Rival, count: Int) {
  spec first = threshold_at(layout.problem) + 1

  require 0 <= count <= layout.groups.size, layout.weighs(rival)
  require costs.size == first + layout.groups.size, every i in first..costs.size { costs[i] == 1 }

  claim dot(costs, rival.point.values, first + count)
    == dot(costs, rival.point.values, first) + layout.groups[..count].sum(
      group => layout.weighted_loss(group, rival.losses, at(rival.point.values, first - 1))
    )

  if count > 0 { groups_add_up(layout, costs, rival, count - 1) }
}

proof fn groups_make_formula(layout: Layout, losses: [Int], threshold: Int) {
  spec weighting = layout.weighting

  require is_partition(layout.groups, weighting.shares.size)

  claim weighting.tail * threshold
      + layout.groups.sum(group => layout.weighted_loss(group, losses, threshold))
    == weighting.formula(losses, threshold)

  all = layout.groups.flat_map(group => group)
  sum_by_pieces(all, layout.groups, i => weighting.term(i, at(losses, i), threshold))
}
