// Tries a stock against every scenario.
import parallel
import ./cuts { Cut }
import ./disaster { Disaster }
import ./idle { Need }
import ./intake { free_to_keep, is_free_to_keep }
import ./keeping
import ./problem { Problem, Scenario, is_any_on_hand }
import ./risk { Risk, Weighting, blended_loss, weights_of }
import ./response { Response, sent }
import ./stock { Stock }
import ./sums { Point, at, stores_in_order }
import ./transport { Transport }

// Fractions of a pallet are tried to the nearest of this many parts.
const parts_of_pallet = 1 << 20

// A stock in whole pallets, and what it costs. Only `Season.price` makes one.
pub type Plan {
  pub readonly stock: Stock,
  pub readonly losses: List<Int>,  // by scenario
  pub readonly cost: Int,          // the purchases, moves and blended loss, in cents
}

// Its cost is the price of its own stock, and the blend of its own losses.
pub spec fn Plan.adds_up(self, problem: Problem, risk: Risk) -> Bool {
  @losses.size == problem.scenarios.size
    and @cost == @stock.spent + blended_loss(weights_of(problem.scenarios), risk, @losses)
}

// With its stock, no response to a scenario loses less than the plan says.
pub spec fn Plan.cannot_do_better(self, problem: Problem) -> Bool {
  opaque
  @losses.size == problem.scenarios.size
    and every i, scenario in problem.scenarios, response: Response {
      if response.is_possible(problem, scenario, @stock) {
        @losses[i] <= response.exact_loss(problem)
      }
    }
}

// Without any one of its pallets, some scenario would lose more than the plan says.
pub spec fn Plan.has_no_idle_pallet(self, problem: Problem) -> Bool {
  opaque
  every depot in 0..problem.depots.size, supply in 0..problem.supplies.size {
    not @has_idle_pallet_in(depot, supply, problem)
  }
}

spec fn Plan.has_idle_pallet_in(self, depot: Int, supply: Int, problem: Problem) -> Bool {
  at(@stock.held(supply), depot) > 0 and not any i, scenario in problem.scenarios {
    is_missed(@stock, depot, supply, problem, scenario, at(@losses, i))
  }
}

// Every response that leaves one of this depot's pallets of the supply unsent loses more.
spec fn is_missed(
  stock: Stock,
  depot: Int,
  supply: Int,
  problem: Problem,
  scenario: Scenario,
  loss: Int,
) -> Bool {
  opaque
  every response: Response {
    if response.is_possible(problem, scenario, stock)
        and sent(response.deliveries, supply, depot) < at(stock.held(supply), depot) {
      response.exact_loss(problem) > loss
    }
  }
}

// Wherever a depot has room for one of its own pallets that's going spare, keeping it wouldn't
// lower any scenario's loss. That covers every pallet that's released (see `Orders.new`).
pub spec fn Plan.releases_nothing_useful(self, problem: Problem) -> Bool {
  opaque
  every depot in 0..problem.depots.size, supply in 0..problem.supplies.size {
    not could_keep(@stock, depot, supply) or every i, scenario in problem.scenarios {
      is_no_help(@stock, depot, supply, problem, scenario, at(@losses, i))
    }
  }
}

spec fn could_keep(stock: Stock, depot: Int, index: Int) -> Bool {
  stock.supplies.get(index) is some(supply)
    and is_free_to_keep(supply, stock.move_cost, stock.held(index), depot)
    and (stock.pallets.get(depot) else []).sum() < at(stock.spaces, depot)
}

// With one more pallet of the supply in this depot, no response loses less.
spec fn is_no_help(
  stock: Stock,
  depot: Int,
  supply: Int,
  problem: Problem,
  scenario: Scenario,
  loss: Int,
) -> Bool {
  opaque
  every response: Response {
    if is_possible_with_one_more(response, stock, depot, supply, problem, scenario) {
      response.exact_loss(problem) >= loss
    }
  }
}

spec fn is_possible_with_one_more(
  response: Response,
  stock: Stock,
  depot: Int,
  supply: Int,
  problem: Problem,
  scenario: Scenario,
) -> Bool {
  (every delivery in response.deliveries { delivery.arrives(problem, scenario) })
    and response.covers(problem, scenario)
    and every s in 0..problem.supplies.size, d in 0..problem.depots.size {
      extra = if s == supply and d == depot { 1 } else { 0 }
      sent(response.deliveries, s, d) <= at(stock.held(s), d) + extra
    }
}

pub type Season {
  pub readonly problem: ProofOnly<Problem>,
  pub readonly weighting: Weighting,
  disasters: List<Disaster>,
}
  claim @weighting.weights == weights_of(@problem.scenarios)
  claim @disasters.size == @problem.scenarios.size and every i, disaster in @disasters {
    identical(disaster.problem, @problem) and identical(disaster.scenario, @problem.scenarios[i])
  }

// There's a cut for each scenario, which is true of it.
pub spec fn are_true(cuts: [Cut], problem: Problem) -> Bool {
  cuts.size == problem.scenarios.size and every i, cut in cuts {
    cut.savings.size == problem.supplies.size * problem.depots.size
      and cut.never_overstates(problem, problem.scenarios[i])
  }
}

pub fn Season.new(problem: Problem, weighting: Weighting) -> Season {
  proved require weighting.weights == weights_of(problem.scenarios)
  claim identical(result.problem, problem) and identical(result.weighting, weighting)

  disasters = parallel.map(problem.scenarios, scenario => Disaster(problem, scenario))
  Season { problem: proof_only(problem), weighting, disasters }
}

// Each set of depots that some scenario leaves as a town's only sources, or its only ones that cost
// less than a flight.
pub fn Season.islands(self) -> List<List<Size>> {
  var islands = Set<List<Size>>()
  for disaster in @disasters { islands.extend(disaster.islands()) }
  islands.keys()
}

// Returns each scenario's loss and cut, for pallets that go by supply and then by depot. They
// needn't fit the depots or the budget.
pub fn Season.losses_and_cuts(self, held: [List<Int>]) -> (List<Int>, List<Cut>) {
  proved require held.size == @problem.supplies.size
  proved require every by_depot in held { by_depot.size == @problem.depots.size }
  claim result.0.size == @problem.scenarios.size and are_true(result.1, @problem)
  claim every point: Point {
    if point.stores(held) {
      every i, cut in result.1 { result.0[i] == cut.exact_loss_at(point) }
    }
  }

  results = parallel.map(@disasters, disaster => {
    outcome = disaster.respond(held)
    (Int(outcome.loss), take outcome.cut)
  })

  (results.map(((loss, _)) => loss), results.map(((_, cut)) => cut))
}

// Returns the plan, and a cut from each scenario.
pub fn Season.price(self, take stock: Stock) -> (Plan, List<Cut>) {
  proved require stock.has_limits_of(@problem)
  claim result.0.stock == old stock
  claim are_true(result.1, @problem)
  claim every point: Point {
    if (old stock).is_at(point) {
      every i, cut in result.1 { result.0.losses[i] == cut.exact_loss_at(point) }
    }
  }

  claim result.0.adds_up(@problem, @weighting.risk) and result.0.cannot_do_better(@problem)

  held = stock.by_supply()
  (losses, cuts) = @losses_and_cuts(held)
  cost = stock.spent + @weighting.blend(losses)
  plan = Plan { stock, losses, cost }

  spec own = Point { values: held.flat_map(by_depot => by_depot) }
  proof stores_in_order(own, held, @problem.depots.size)
  proof meets_its_cuts(plan, cuts, own, @problem)
  (plan, cuts)
}

// The plan less its idle pallets, and with any that it would release and could use. The code that
// finds those isn't proved, so it's checked on every call.
pub fn Season.tidied(self, plan: Plan) -> Plan {
  proved require plan.stock.has_limits_of(@problem), plan.adds_up(@problem, @weighting.risk)
  claim result.stock.adds_only_its_own_to(plan.stock) and result.cost <= plan.cost
  claim result.has_no_idle_pallet(@problem) and result.releases_nothing_useful(@problem)
  claim result.adds_up(@problem, @weighting.risk) and result.cannot_do_better(@problem)
  claim every i, loss in result.losses { loss <= plan.losses[i] }
  claim if not @problem.has_stock_on_hand() { result.losses == plan.losses }

  var best = @without_idle_pallets(plan)
  if is_any_on_hand(best.stock.supplies) {
    (fuller, _) = @price(keeping.keep_useful_pallets(@disasters, best.stock))
    for i, loss in fuller.losses {
      if loss > best.losses[i] { panic("keeping pallets raised a loss") }
    }

    if fuller.cost > best.cost { panic("keeping pallets raised the cost") }
    best = @without_idle_pallets(fuller)
  }

  if not @gains_nothing_by_keeping(best) { panic("a pallet that's released would be of use") }
  best
}

// Tries every scenario with one more pallet in each slot that could keep one.
fn Season.gains_nothing_by_keeping(self, plan: Plan) -> Bool {
  proved require plan.stock.has_limits_of(@problem), plan.losses.size == @disasters.size
  claim if result { plan.releases_nothing_useful(@problem) }

  stock = plan.stock
  held = stock.by_supply()
  more = List.filled_by(held.size, supply => List.filled_by(stock.spaces.size, depot => {
    free = free_to_keep(stock.supplies[supply], stock.move_cost, held[supply], depot)
    held[supply][depot] + if free > 0 and stock.room(depot) > 0 { 1 } else { 0 }
  }))

  prove every depot in 0..stock.spaces.size, supply in 0..held.size {
    more[supply][depot]
      == at(stock.held(supply), depot) + if could_keep(stock, depot, supply) { 1 } else { 0 }
  } by {
    prove held[supply] == stock.held(supply)
  }

  if more == held { return true }
  (losses, cuts) = @losses_and_cuts(more)
  spec point = Point { values: more.flat_map(by_depot => by_depot) }
  proof stores_in_order(point, more, @problem.depots.size)
  prove every depot in 0..stock.spaces.size, supply in 0..held.size, i, scenario in @problem.scenarios {
    if could_keep(stock, depot, supply) {
      is_no_help(stock, depot, supply, @problem, scenario, losses[i])
    }
  } by {
    cut_shows_no_help(stock, depot, supply, @problem, scenario, cuts[i], point)
  }

  losses == plan.losses
}

// The plan less its idle pallets. The code that finds them isn't proved, so it's checked on every
// call.
pub fn Season.without_idle_pallets(self, plan: Plan) -> Plan {
  proved require plan.stock.has_limits_of(@problem), plan.adds_up(@problem, @weighting.risk)
  claim result.stock.is_part_of(plan.stock) and result.losses == plan.losses
  claim result.has_no_idle_pallet(@problem) and result.cost <= plan.cost
  claim result.adds_up(@problem, @weighting.risk) and result.cannot_do_better(@problem)

  held = plan.stock.by_supply()
  needs = parallel.filled_by(held.size, supply => {
    idle.find_needs(@disasters, supply, held[supply], plan.stock.supplies[supply].on_hand)
  })

  var stock = copy plan.stock
  for supply, by_depot in needs {
    invariant stock.spent <= plan.stock.spent

    for depot, need in by_depot {
      stock.remove(depot, supply, held[supply][depot] - need.pallets)
    }
  }

  (lean, _) = @price(stock)
  if lean.losses != plan.losses { panic("a pallet that was left out is missed") }
  if not @misses_every_pallet(lean, needs) { panic("a pallet that was kept is idle") }
  lean
}

// Tries each slot with one pallet fewer, on the scenario that its need names.
fn Season.misses_every_pallet(self, plan: Plan, needs: [List<Need>]) -> Bool {
  proved require plan.stock.has_limits_of(@problem), plan.losses.size == @disasters.size
  claim if result { plan.has_no_idle_pallet(@problem) }

  by_supply = plan.stock.by_supply()
  transports = parallel.map(@disasters, disaster => disaster.share_out_each(by_supply))
  for depot, held in plan.stock.pallets {
    invariant every d in 0..depot, s in 0..plan.stock.supplies.size {
      not plan.has_idle_pallet_in(d, s, @problem)
    }

    for supply, count in held {
      invariant every s in 0..supply { not plan.has_idle_pallet_in(depot, s, @problem) }

      if count == 0 { continue }
      i = needs[supply][depot].missed_in else return false
      if not @misses(i, plan.stock, depot, supply, plan.losses[i], transports[i]) { return false }
    }
  }

  true
}

// Whether the scenario has to lose more than `loss` with one pallet fewer in this slot. The other
// supplies keep the stock's own `transports`.
fn Season.misses(
  self,
  index: Size,
  stock: Stock,
  depot: Size,
  supply: Size,
  loss: Int,
  take transports: List<Transport>,
) -> Bool {
  proved require stock.has_limits_of(@problem), index < @disasters.size
  spec scenario = @problem.scenarios[index]
  claim if result { is_missed(stock, depot, supply, @problem, scenario, loss) }

  var fewer = copy stock
  fewer.remove(depot, supply, 1)
  held = fewer.by_supply()
  transports[supply] = @disasters[index].share_out(supply, held[supply])
  outcome = @disasters[index].assess(held, transports)

  spec point = Point { values: held.flat_map(by_depot => by_depot) }
  proof stores_in_order(point, held, @problem.depots.size)
  prove every response: Response {
    if response.is_possible(@problem, scenario, stock)
        and sent(response.deliveries, supply, depot) < stock.pallets[depot][supply] {
      outcome.loss <= response.exact_loss(@problem)
    }
  } by {
    prove response.can_come_from(point, @problem, scenario)
  }

  outcome.loss > loss
}

// Returns a cut from each scenario, for amounts that go by supply and then by depot.
pub fn Season.cuts_at(self, amounts: [List<F64>]) -> List<Cut> {
  proved require amounts.size == @problem.supplies.size
  proved require every by_depot in amounts { by_depot.size == @problem.depots.size }
  claim are_true(result, @problem)

  held = amounts.map(by_depot => by_depot.map(amount => {
    (amount * F64(parts_of_pallet)).round().to_int() else panic("an amount fits in its depot")
  }))

  parallel.map(@disasters, disaster => disaster.respond(held, parts_of_pallet).cut)
}

proof fn meets_its_cuts(plan: Plan, cuts: [Cut], point: Point, problem: Problem) {
  require plan.stock.has_limits_of(problem), plan.stock.is_at(point), are_true(cuts, problem)
  require plan.losses.size == cuts.size,
    every i, cut in cuts { plan.losses[i] == cut.exact_loss_at(point) }
  claim plan.cannot_do_better(problem)

  prove every i, scenario in problem.scenarios, response: Response {
    if response.is_possible(problem, scenario, plan.stock) {
      plan.losses[i] <= response.exact_loss(problem)
    }
  } by {
    prove response.can_come_from(point, problem, scenario)
  }
}

// If the point has all of the stock and the extra pallet, no response with those beats its cut.
proof fn cut_shows_no_help(
  stock: Stock,
  depot: Int,
  supply: Int,
  problem: Problem,
  scenario: Scenario,
  cut: Cut,
  point: Point,
) {
  require cut.never_overstates(problem, scenario)
  require every s in 0..problem.supplies.size, d in 0..problem.depots.size {
    point.held(s, problem.depots.size)[d]
      >= at(stock.held(s), d) + if s == supply and d == depot { 1 } else { 0 }
  }

  claim is_no_help(stock, depot, supply, problem, scenario, cut.exact_loss_at(point))
}
