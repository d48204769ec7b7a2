// Why the master's starting ranges, its cuts and its costs are true of every rival.
part of master

spec fn is_ceiling(high: Int, variable: Int, layout: Layout) -> Bool {
  every rival: Rival {
    if layout.has(rival) { at(rival.point.values, variable) <= high }
  }
}

spec fn are_ceilings(highs: [Int], layout: Layout) -> Bool {
  every variable, high in highs { is_ceiling(high, variable, layout) }
}

proof fn slot_ceiling(layout: Layout, supply: Int, depot: Int) {
  spec problem = layout.problem

  require 0 <= supply < problem.supplies.size, 0 <= depot < problem.depots.size

  spec high = min(most_needed(problem, supply), problem.depots[depot].space)
  claim is_ceiling(high, supply * problem.depots.size + depot, layout)

  prove every rival: Rival {
    if layout.has(rival) { rival.point.held(supply, problem.depots.size)[depot] <= high }
  } by {
    load_includes(rival.point, problem, depot, supply, problem.supplies.size)
  }
}

proof fn load_includes(point: Point, problem: Problem, depot: Int, supply: Int, count: Int) {
  require 0 <= depot < problem.depots.size, 0 <= supply, every value in point.values { value >= 0 }
  claim load(point, problem, depot, count)
    >= if supply < count { point.held(supply, problem.depots.size)[depot] } else { 0 }

  if count > 0 { load_includes(point, problem, depot, supply, count - 1) }
}

proof fn purchase_ceiling(layout: Layout, supply: Int) {
  spec problem = layout.problem

  require 0 <= supply < problem.supplies.size

  spec high = problem.depots.sum(depot => min(most_needed(problem, supply), depot.space))
  claim is_ceiling(high, purchase_at(problem, supply), layout)

  prove every rival: Rival {
    if layout.has(rival) { at(rival.point.values, purchase_at(problem, supply)) <= high }
  } by {
    held = rival.point.held(supply, problem.depots.size)
    prove every depot in 0..held.size {
      held[depot] <= min(most_needed(problem, supply), problem.depots[depot].space)
    } by {
      slot_ceiling(layout, supply, depot)
    }
  }
}

proof fn threshold_ceiling(layout: Layout, worst: [Int]) {
  spec problem = layout.problem

  require worst == problem.scenarios.map(scenario => scenario.worst_loss(problem.supplies))

  claim is_ceiling(greatest(worst), threshold_at(problem), layout)
  claim every loss in worst { loss >= 0 }
}

proof fn group_ceiling(layout: Layout, worst: [Int], index: Int) {
  spec problem = layout.problem

  require worst == problem.scenarios.map(scenario => scenario.worst_loss(problem.supplies))
  require 0 <= index < layout.groups.size

  spec high = layout.groups[index].sum(i => layout.weighting.term(i, at(worst, i), 0))
  claim is_ceiling(high, threshold_at(problem) + 1 + index, layout)

  prove every rival: Rival {
    if layout.has(rival) {
      at(rival.point.values, threshold_at(problem) + 1 + index) <= high
    }
  } by {
    threshold = at(rival.point.values, threshold_at(problem))
    prove every i in layout.groups[index] {
      layout.weighting.term(i, at(rival.losses, i), threshold)
        <= layout.weighting.term(i, at(worst, i), 0)
    }
  }
}

// Whether or not a scenario is counted among the worst, its cut says no more than its term.
proof fn cut_limits_term(layout: Layout, cut: Cut, scenario: Int, counted_extra: Int) {
  spec problem = layout.problem

  require 0 <= scenario < problem.scenarios.size, scenario < layout.weighting.shares.size
  require cut.never_overstates(problem, problem.scenarios[scenario])

  spec share = layout.weighting.shares[scenario]

  require counted_extra == 0 or counted_extra == share.extra

  claim every rival: Rival {
    threshold = at(rival.point.values, threshold_at(problem))
    if layout.has(rival) {
      (share.base + counted_extra) * cut.exact_loss_at(rival.point) - counted_extra * threshold
        <= layout.weighting.term(scenario, at(rival.losses, scenario), threshold)
    }
  } by {
    cut_limits_loss(cut, rival.point, rival.losses[scenario], problem, problem.scenarios[scenario])
  }
}

// Each of the scenarios is in just one group.
spec fn is_partition(groups: [List<Int>], scenario_count: Int) -> Bool {
  is_permutation(groups.flat_map(group => group), range_list(0, scenario_count))
}

proof fn counts_make_partition(groups: [List<Int>], order: [Int], count: Int) {
  spec joined = groups.flat_map(group => group)

  require is_permutation(order, range_list(0, count))
  require every each in joined + range_list(0, count) {
    groups.sum(group => group.count_of(each)) == order.count_of(each)
  }

  claim is_partition(groups, count)

  prove every each in joined + range_list(0, count) {
    joined.count_of(each) == range_list(0, count).count_of(each)
  } by {
    count_of_joined(groups, each)
  }
}

proof fn count_of_joined(groups: [List<Int>], item: Int) {
  claim groups.flat_map(group => group).count_of(item) == groups.sum(group => group.count_of(item))

  if groups.size > 0 { count_of_joined(groups[..groups.size - 1], item) }
}

proof fn costs_add_up(layout: Layout, costs: [Int]) {
  spec problem = layout.problem
  spec weighting = layout.weighting
  spec threshold = threshold_at(problem)

  require is_partition(layout.groups, weighting.shares.size),
    costs.size == threshold + 1 + layout.groups.size
  require every slot in 0..purchase_at(problem, 0) { costs[slot] == 0 }
  require every i, supply in problem.supplies {
    costs[purchase_at(problem, i)] == weighting.scale * supply.cost
  }

  require costs[threshold] == weighting.tail, every i in threshold + 1..costs.size { costs[i] == 1 }

  claim every rival: Rival {
    if layout.has(rival) {
      dot(costs, rival.point.values, costs.size) <= rival.cost * weighting.scale
    }
  } by {
    purchases_add_up(layout, costs, rival.point, problem.supplies.size)
    groups_add_up(layout, costs, rival, layout.groups.size)
    groups_make_formula(layout, rival.losses, at(rival.point.values, threshold))
  }
}

proof fn purchases_add_up(layout: Layout, costs: [Int], point: Point, count: Int) {
  spec problem = layout.problem

  require 0 <= count <= problem.supplies.size, costs.size > threshold_at(problem)
  require every slot in 0..purchase_at(problem, 0) { costs[slot] == 0 }
  require every i, supply in problem.supplies {
    costs[purchase_at(problem, i)] == layout.weighting.scale * supply.cost
  }

  claim dot(costs, point.values, purchase_at(problem, count))
    == layout.weighting.scale * price(point, problem, count)

  if count > 0 {
    purchases_add_up(layout, costs, point, count - 1)
  } else {
    dot_with_zeros(costs, point.values, purchase_at(problem, 0))
  }
}

proof fn groups_add_up(layout: Layout, costs: [Int], rival: Rival, count: Int) {
  spec first = threshold_at(layout.problem) + 1

  require 0 <= count <= layout.groups.size, layout.weighs(rival)
  require costs.size == first + layout.groups.size, every i in first..costs.size { costs[i] == 1 }

  claim dot(costs, rival.point.values, first + count)
    == dot(costs, rival.point.values, first) + layout.groups[..count].sum(
      group => layout.weighted_loss(group, rival.losses, at(rival.point.values, first - 1))
    )

  if count > 0 { groups_add_up(layout, costs, rival, count - 1) }
}

proof fn groups_make_formula(layout: Layout, losses: [Int], threshold: Int) {
  spec weighting = layout.weighting

  require is_partition(layout.groups, weighting.shares.size)

  claim weighting.tail * threshold
      + layout.groups.sum(group => layout.weighted_loss(group, losses, threshold))
    == weighting.formula(losses, threshold)

  all = layout.groups.flat_map(group => group)
  sum_by_pieces(all, layout.groups, i => weighting.term(i, at(losses, i), threshold))
}
