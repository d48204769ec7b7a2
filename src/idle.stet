// The rule that a plan stores no idle pallet, which is one that no scenario would miss. This states
// the rule, leaves such pallets out, and checks that none is left.
import parallel
import ./disaster { Disaster }
import ./problem { Pallets, Problem, Scenario }
import ./response { Response, sent }
import ./season { Plan, Season }
import ./stock { Stock }
import ./sums { Point, at, stores_in_order }
import ./transport { Transport }

// Without any one of its pallets, some scenario would lose more than the plan says.
pub spec fn has_no_idle_pallet(plan: Plan, problem: Problem) -> Bool {
  opaque
  every depot in 0..problem.depots.size, supply in 0..problem.supplies.size {
    not has_idle_pallet_in(plan, depot, supply, problem)
  }
}

spec fn has_idle_pallet_in(plan: Plan, depot: Int, supply: Int, problem: Problem) -> Bool {
  at(plan.stock.held(supply), depot) > 0 and not any i, scenario in problem.scenarios {
    is_missed(plan.stock, depot, supply, problem, scenario, at(plan.losses, i))
  }
}

// Every response that leaves one of this depot's pallets of the supply unsent loses more.
spec fn is_missed(
  stock: Stock,
  depot: Int,
  supply: Int,
  problem: Problem,
  scenario: Scenario,
  loss: Int,
) -> Bool {
  opaque
  every response: Response {
    if response.is_possible(problem, scenario, stock)
        and sent(response.deliveries, supply, depot) < at(stock.held(supply), depot) {
      response.exact_loss(problem) > loss
    }
  }
}

// The plan less its idle pallets. The code that finds them isn't proved, so it's checked on every
// call.
pub fn without_idle_pallets(season: Season, plan: Plan) -> Plan {
  spec problem = season.problem
  proved require plan.stock.has_limits_of(problem), plan.adds_up(problem, season.weighting.risk)
  claim result.stock.is_part_of(plan.stock) and result.losses == plan.losses
  claim has_no_idle_pallet(result, problem) and result.cost <= plan.cost
  claim result.adds_up(problem, season.weighting.risk) and result.cannot_do_better(problem)

  held = plan.stock.by_supply()
  needs = parallel.filled_by(held.size, supply => {
    find_needs(season.disasters, supply, held[supply], plan.stock.supplies[supply].on_hand)
  })

  var stock = copy plan.stock
  for supply, by_depot in needs {
    invariant stock.spent <= plan.stock.spent

    for depot, need in by_depot {
      stock.remove(depot, supply, held[supply][depot] - need.pallets)
    }
  }

  (lean, _) = season.price(stock)
  if lean.losses != plan.losses { panic("a pallet that was left out is missed") }
  if not misses_every_pallet(season, lean, needs) { panic("a pallet that was kept is idle") }
  lean
}

// Tries each slot with one pallet fewer, on the scenario that its need names.
fn misses_every_pallet(season: Season, plan: Plan, needs: [List<Need>]) -> Bool {
  spec problem = season.problem
  proved require plan.stock.has_limits_of(problem), plan.losses.size == season.disasters.size
  claim if result { has_no_idle_pallet(plan, problem) }

  by_supply = plan.stock.by_supply()
  transports = parallel.map(season.disasters, disaster => disaster.share_out_each(by_supply))
  for depot, held in plan.stock.pallets {
    invariant every d in 0..depot, s in 0..plan.stock.supplies.size {
      not has_idle_pallet_in(plan, d, s, problem)
    }

    for supply, count in held {
      invariant every s in 0..supply { not has_idle_pallet_in(plan, depot, s, problem) }

      if count == 0 { continue }
      i = needs[supply][depot].missed_in else return false
      if not misses(season, i, plan.stock, depot, supply, plan.losses[i], transports[i]) {
        return false
      }
    }
  }

  true
}

// Whether the scenario has to lose more than `loss` with one pallet fewer in this slot. The other
// supplies keep the stock's own `transports`.
fn misses(
  season: Season,
  index: Size,
  stock: Stock,
  depot: Size,
  supply: Size,
  loss: Int,
  take transports: List<Transport>,
) -> Bool {
  spec problem = season.problem
  proved require stock.has_limits_of(problem), index < season.disasters.size
  spec scenario = problem.scenarios[index]
  claim if result { is_missed(stock, depot, supply, problem, scenario, loss) }

  var fewer = copy stock
  fewer.remove(depot, supply, 1)
  held = fewer.by_supply()
  transports[supply] = season.disasters[index].share_out(supply, held[supply])
  outcome = season.disasters[index].assess(held, transports)

  spec point = Point { values: held.flat_map(by_depot => by_depot) }
  proof stores_in_order(point, held, problem.depots.size)
  prove every response: Response {
    if response.is_possible(problem, scenario, stock)
        and sent(response.deliveries, supply, depot) < stock.pallets[depot][supply] {
      outcome.loss <= response.exact_loss(problem)
    }
  } by {
    prove response.can_come_from(point, problem, scenario)
  }

  outcome.loss > loss
}

// What a depot has to keep, and a scenario that would lose more with one pallet fewer.
pub data Need { pallets: Int, missed_in: Size? }

// What one scenario's cheapest deliveries lose, and what they take from each depot.
type Usage { loss: i128, sent: List<Int> }

fn Usage.new(transport: Transport) -> Usage {
  Usage {
    loss: transport.loss(),
    sent: transport.shipments.map(shipments => shipments.sum(shipment => shipment.amount)),
  }
}

// Finds how much of one supply's stock the scenarios really need. The stock, what's on hand and the
// result go by depot.
//
// Each depot in turn loses what's bought or moved for it, and is then given back just enough for
// every scenario to lose what it did before. After that, the same is done with each depot's own
// pallets. Once is enough, since a pallet that's missed is still missed once others are gone.
pub fn find_needs(
  disasters: [Disaster],
  supply: Size,
  stock: [Int],
  on_hand: [Pallets],
) -> List<Need> {
  var usages = disasters.map(disaster => Usage(disaster.share_out(supply, stock)))
  var kept = copy stock, missed_in: List<Size?> = List.filled(stock.size, none)
  own = List.filled_by(stock.size, depot => (depot, Int(on_hand[depot])))
  for (depot, least) in own + List.filled_by(stock.size, depot => (depot, 0)) {
    if kept[depot] <= least or missed_in[depot] is not none { continue }
    kept[depot] = least

    // The heaviest users go first, so that most of the others' deliveries fit as they are.
    order = List.filled_by(usages.size, i => i).sorted_by(i => -usages[i].sent[depot])
    for i in order {
      while usages[i].sent[depot] > kept[depot] {
        trial = disasters[i].share_out(supply, kept)
        extra_loss = trial.loss() - usages[i].loss
        if extra_loss == 0 {
          usages[i] = Usage(trial)
        } else {
          // No pallet saves more than the depot's price, so it takes at least this many. That's
          // Newton's method, whose steps are few however many pallets there are.
          price = trial.prices[depot]
          kept[depot] += Int((extra_loss + price - 1) / price)
          missed_in[depot] = i
        }
      }
    }
  }

  List.filled_by(stock.size, depot => Need { pallets: kept[depot], missed_in: missed_in[depot] })
}
