// Why the master's starting ranges hold every rival.
part of master

spec fn is_ceiling(high: Int, variable: Int, layout: Layout) -> Bool {
  every rival: Rival {
    if layout.has(rival) { at(rival.point.values, variable) <= high }
  }
}

spec fn are_ceilings(highs: [Int], layout: Layout) -> Bool {
  every variable, high in highs { is_ceiling(high, variable, layout) }
}

proof fn slot_ceiling(layout: Layout, supply: Int, depot: Int) {
  spec problem = layout.problem

  require 0 <= supply < problem.supplies.size, 0 <= depot < problem.depots.size

  spec high = min(most_needed(problem, supply), problem.depots[depot].space)
  claim is_ceiling(high, supply * problem.depots.size + depot, layout)

  prove every rival: Rival {
    if layout.has(rival) { rival.point.held(supply, problem.depots.size)[depot] <= high }
  } by {
    unfold layout.has(rival)
    load_includes(rival.point, problem, depot, supply, problem.supplies.size)
  }
}

proof fn load_includes(point: Point, problem: Problem, depot: Int, supply: Int, count: Int) {
  require 0 <= depot < problem.depots.size, 0 <= supply, every value in point.values { value >= 0 }
  claim load(point, problem, depot, count)
    >= if supply < count { point.held(supply, problem.depots.size)[depot] } else { 0 }

  if count > 0 { load_includes(point, problem, depot, supply, count - 1) }
}

proof fn purchase_ceiling(layout: Layout, supply: Int) {
  spec problem = layout.problem

  require 0 <= supply < problem.supplies.size

  spec high = problem.depots.sum(depot => min(most_needed(problem, supply), depot.space))
  claim is_ceiling(high, purchase_at(problem, supply), layout)

  prove every rival: Rival {
    if layout.has(rival) { at(rival.point.values, purchase_at(problem, supply)) <= high }
  } by {
    unfold layout.has(rival)
    held = rival.point.held(supply, problem.depots.size)
    prove every depot in 0..held.size {
      held[depot] <= min(most_needed(problem, supply), problem.depots[depot].space)
    } by {
      slot_ceiling(layout, supply, depot)
    }

    prove held.sum() <= high
  }
}

proof fn threshold_ceiling(layout: Layout, worst: [Int]) {
  spec problem = layout.problem

  require worst == problem.scenarios.map(scenario => scenario.worst_loss(problem.supplies))

  claim is_ceiling(greatest(worst), threshold_at(problem), layout)
  claim every loss in worst { loss >= 0 }

  prove every rival: Rival {
    if layout.has(rival) {
      at(rival.point.values, threshold_at(problem)) <= greatest(worst)
    }
  } by {
    unfold layout.has(rival)
    prove every i, loss in rival.losses { loss <= worst[i] }
  }
}

proof fn group_ceiling(layout: Layout, worst: [Int], index: Int) {
  spec problem = layout.problem

  require worst == problem.scenarios.map(scenario => scenario.worst_loss(problem.supplies))
  require 0 <= index < layout.groups.size

  spec high = layout.groups[index].sum(i => layout.weighting.term(i, at(worst, i), 0))
  claim is_ceiling(high, threshold_at(problem) + 1 + index, layout)

  prove every rival: Rival {
    if layout.has(rival) {
      at(rival.point.values, threshold_at(problem) + 1 + index) <= high
    }
  } by {
    unfold layout.has(rival)
    threshold = at(rival.point.values, threshold_at(problem))
    prove threshold >= 0
    prove every i in layout.groups[index] { 0 <= at(rival.losses, i) <= at(worst, i) }
    prove every i in layout.groups[index] {
      layout.weighting.term(i, at(rival.losses, i), threshold)
        <= layout.weighting.term(i, at(worst, i), 0)
    }
  }
}
