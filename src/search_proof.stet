// Why a region can be closed once its only stock has been priced.
part of search

// A plan's losses meet its cuts, so no rival with the same stock costs less.
proof fn none_beats_its_stock(layout: Layout, plan: Plan, cuts: [Cut]) {
  spec problem = layout.problem
  spec weighting = layout.weighting

  require weighting.weights == weights_of(problem.scenarios), weighting.scale > 0
  require plan.stock.has_limits_of(problem),
    plan.adds_up(problem, weighting.risk),
    are_true(cuts, problem)
  require every point: Point {
    if plan.stock.is_at(point) {
      every i, cut in cuts { plan.losses[i] == cut.exact_loss_at(point) }
    }
  }

  claim every rival: Rival {
    if layout.has(rival) and plan.stock.is_at(rival.point) { plan.cost <= rival.cost }
  } by {
    unfold layout.has(rival)

    // In each scenario the plan loses what the cut says, and the rival loses at least that.
    prove every i, loss in rival.losses { plan.losses[i] <= loss } by {
      cut_limits_loss(cuts[i], rival.point, loss, problem, problem.scenarios[i])
    }

    weighting.more_loss_costs_more(plan.losses, rival.losses)

    count = problem.supplies.size
    prove every supply in 0..count {
      rival.point.held(supply, problem.depots.size) == plan.stock.held(supply)
    }

    prove every index, supply in problem.supplies {
      spending(rival.point, problem, index)
        == outlay(supply, problem.move_cost, plan.stock.held(index))
    } by {
      prove is_thrifty_with(rival.point, problem, index)
    }

    prove price(rival.point, problem, count) == plan.stock.spent_on(count)
  }
}
