// Brings the search's best plan into line with the rules in idle.stet and keeping.stet.
import ./idle { has_no_idle_pallet, without_idle_pallets }
import ./keeping { gains_nothing_by_keeping, keep_useful_pallets, releases_nothing_useful }
import ./problem { is_any_on_hand }
import ./season { Plan, Season }

// The plan less its idle pallets, and with any that it would release and could use. The code that
// finds those isn't proved, so it's checked on every call.
pub fn tidied(season: Season, plan: Plan) -> Plan {
  spec problem = season.problem
  proved require plan.stock.has_limits_of(problem), plan.adds_up(problem, season.weighting.risk)
  claim result.stock.adds_only_its_own_to(plan.stock) and result.cost <= plan.cost
  claim has_no_idle_pallet(result, problem) and releases_nothing_useful(result, problem)
  claim result.adds_up(problem, season.weighting.risk) and result.cannot_do_better(problem)
  claim every i, loss in result.losses { loss <= plan.losses[i] }
  claim if not problem.has_stock_on_hand() { result.losses == plan.losses }

  var best = without_idle_pallets(season, plan)
  if is_any_on_hand(best.stock.supplies) {
    (fuller, _) = season.price(keep_useful_pallets(season.disasters, best.stock))
    for i, loss in fuller.losses {
      if loss > best.losses[i] { panic("keeping pallets raised a loss") }
    }

    if fuller.cost > best.cost { panic("keeping pallets raised the cost") }
    best = without_idle_pallets(season, fuller)
  }

  if not gains_nothing_by_keeping(season, best) {
    panic("a pallet that's released would be of use")
  }

  best
}
