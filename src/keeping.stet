// The rule that a plan releases no pallet that it has room for and that a scenario could use. This
// states the rule, checks it, and finds the pallets to keep.
import parallel
import ./cuts { Cut }
import ./disaster { Disaster }
import ./idle
import ./intake { Intake, free_to_keep, is_free_to_keep }
import ./problem { Problem, Scenario }
import ./response { Response, sent }
import ./season { Plan, Season }
import ./stock { Stock }
import ./sums { Point, at, stores_in_order }

// Wherever a depot has room for one of its own pallets that's going spare, keeping it wouldn't
// lower any scenario's loss. That covers every pallet that's released (see `Orders.new`).
pub spec fn releases_nothing_useful(plan: Plan, problem: Problem) -> Bool {
  opaque
  every depot in 0..problem.depots.size, supply in 0..problem.supplies.size {
    not could_keep(plan.stock, depot, supply) or every i, scenario in problem.scenarios {
      is_no_help(plan.stock, depot, supply, problem, scenario, at(plan.losses, i))
    }
  }
}

spec fn could_keep(stock: Stock, depot: Int, index: Int) -> Bool {
  stock.supplies.get(index) is some(supply)
    and is_free_to_keep(supply, stock.move_cost, stock.held(index), depot)
    and (stock.pallets.get(depot) else []).sum() < at(stock.spaces, depot)
}

// With one more pallet of the supply in this depot, no response loses less.
spec fn is_no_help(
  stock: Stock,
  depot: Int,
  supply: Int,
  problem: Problem,
  scenario: Scenario,
  loss: Int,
) -> Bool {
  opaque
  every response: Response {
    if is_possible_with_one_more(response, stock, depot, supply, problem, scenario) {
      response.exact_loss(problem) >= loss
    }
  }
}

spec fn is_possible_with_one_more(
  response: Response,
  stock: Stock,
  depot: Int,
  supply: Int,
  problem: Problem,
  scenario: Scenario,
) -> Bool {
  (every delivery in response.deliveries { delivery.arrives(problem, scenario) })
    and response.covers(problem, scenario)
    and every s in 0..problem.supplies.size, d in 0..problem.depots.size {
      extra = if s == supply and d == depot { 1 } else { 0 }
      sent(response.deliveries, s, d) <= at(stock.held(s), d) + extra
    }
}

// Tries every scenario with one more pallet in each slot that could keep one.
pub fn gains_nothing_by_keeping(season: Season, plan: Plan) -> Bool {
  spec problem = season.problem
  proved require plan.stock.has_limits_of(problem), plan.losses.size == season.disasters.size
  claim if result { releases_nothing_useful(plan, problem) }

  stock = plan.stock
  held = stock.by_supply()
  more = List.filled_by(held.size, supply => List.filled_by(stock.spaces.size, depot => {
    free = free_to_keep(stock.supplies[supply], stock.move_cost, held[supply], depot)
    held[supply][depot] + if free > 0 and stock.room(depot) > 0 { 1 } else { 0 }
  }))

  prove every depot in 0..stock.spaces.size, supply in 0..held.size {
    more[supply][depot]
      == at(stock.held(supply), depot) + if could_keep(stock, depot, supply) { 1 } else { 0 }
  } by {
    prove held[supply] == stock.held(supply)
  }

  if more == held { return true }
  (losses, cuts) = season.losses_and_cuts(more)
  spec point = Point { values: more.flat_map(by_depot => by_depot) }
  proof stores_in_order(point, more, problem.depots.size)
  prove every depot in 0..stock.spaces.size, supply in 0..held.size, i, scenario in problem.scenarios {
    if could_keep(stock, depot, supply) {
      is_no_help(stock, depot, supply, problem, scenario, losses[i])
    }
  } by {
    cut_shows_no_help(stock, depot, supply, problem, scenario, cuts[i], point)
  }

  losses == plan.losses
}

// If the point has all of the stock and the extra pallet, no response with those beats its cut.
proof fn cut_shows_no_help(
  stock: Stock,
  depot: Int,
  supply: Int,
  problem: Problem,
  scenario: Scenario,
  cut: Cut,
  point: Point,
) {
  require cut.never_overstates(problem, scenario)
  require every s in 0..problem.supplies.size, d in 0..problem.depots.size {
    point.held(s, problem.depots.size)[d]
      >= at(stock.held(s), d) + if s == supply and d == depot { 1 } else { 0 }
  }

  claim is_no_help(stock, depot, supply, problem, scenario, cut.exact_loss_at(point))
}

// Keeps pallets that the search would release, where they lower a loss or save bringing in another.
// If the stock has no idle pallet, nor does the result. It spends and loses no more.
//
// Keeping one can make another idle, which frees room or a pallet somewhere else, so this goes on
// until nothing changes. It ends because each change lowers the losses, or else leaves them alone
// and lowers the number of pallets that are bought or moved.
pub fn keep_useful_pallets(disasters: [Disaster], start: Stock) -> Stock {
  claim result.adds_only_its_own_to(start) and result.spent <= start.spent

  var stock = copy start, earlier = List<List<List<Int>>>()
  loop {
    before = stock.by_supply()
    for supply in 0..before.size { keep_more(edit stock, supply, disasters) }
    if stock.by_supply() == before { return stock }

    earlier.push(before)
    for held in reverse earlier { repeat_changes_since(held, edit stock, disasters) }
  }
}

// Offers each depot all of its own pallets of one supply that it has room for.
fn keep_more(edit stock: Stock, index: Size, disasters: [Disaster]) {
  claim stock.adds_only_its_own_to(old stock) and stock.spent <= old stock.spent

  supply = stock.supplies[index]
  held = stock.by_supply()[index]
  offered = List.filled_by(held.size, depot => {
    max(held[depot], min(supply.on_hand[depot], held[depot] + stock.room(depot)))
  })

  if offered == held { return }
  wanted = needed(disasters, stock, index, offered)
  var trial = stock.by_supply()
  trial[index] = wanted
  if improve(edit stock, trial, disasters) { return }

  // That can take pallets that other depots were to get. The depots can still have those that would
  // be released, in turn. Each trial hands out all that there are, since it takes long to judge.
  trial = stock.by_supply()
  for depot, count in wanted {
    if count <= trial[index][depot] { continue }
    if free_to_keep(supply, stock.move_cost, trial[index], depot) == 0 {
      _ = improve(edit stock, trial, disasters)
      trial = stock.by_supply()
    }

    free = free_to_keep(supply, stock.move_cost, trial[index], depot)
    trial[index][depot] += min(max(count - trial[index][depot], 0), free)
  }

  _ = improve(edit stock, trial, disasters)
}

// With little room or few pallets to release, the same small change may come round a billion times.
// So this makes it again in leaps, for as long as it helps.
fn repeat_changes_since(before: [List<Int>], edit stock: Stock, disasters: [Disaster]) {
  claim stock.adds_only_its_own_to(old stock) and stock.spent <= old stock.spent

  after = stock.by_supply()
  var times = 1
  while times > 0 {
    var trial = stock.by_supply()
    for supply, held in after {
      for depot, count in held {
        trial[supply][depot] += times * (count - before[supply][depot])
      }
    }

    times = if improve(edit stock, trial, disasters) { times * 2 } else { times / 2 }
  }
}

// Changes to the trial's pallets, less any that are idle, if that's better in some way and worse in
// none. They go by supply and then by depot.
fn improve(edit stock: Stock, trial: [List<Int>], disasters: [Disaster]) -> Bool {
  claim stock.adds_only_its_own_to(old stock) and stock.spent <= old stock.spent

  var changed = with_pallets(stock, trial) else return false
  if changed.spent > stock.spent { return false }

  var loses_less = false
  for supply, held in stock.by_supply() {
    if trial[supply] == held { continue }
    savings = parallel.map(disasters, disaster => {
      disaster.share_out(supply, held).loss() - disaster.share_out(supply, trial[supply]).loss()
    })

    if savings.any(saving => saving < 0) { return false }
    if savings.any(saving => saving > 0) { loses_less = true }
    for depot, count in needed(disasters, stock, supply, trial[supply]) {
      changed.remove(depot, supply, trial[supply][depot] - count)
    }
  }

  if not loses_less and brought_in(changed) >= brought_in(stock) { return false }
  stock = changed
  true
}

// The stock with these pallets, if they're within its limits and all that's added is on hand.
fn with_pallets(stock: Stock, trial: [List<Int>]) -> Stock? {
  claim if result is some(changed) { changed.adds_only_its_own_to(stock) }

  var changed = copy stock
  for supply, held in trial {
    invariant changed.adds_only_its_own_to(stock)

    for depot, count in held {
      had = stock.pallets[depot][supply]
      if count < 0 { return none }
      if count < had { changed.remove(depot, supply, had - count) }
    }
  }

  for supply, held in trial {
    for depot, count in held {
      more = count - changed.pallets[depot][supply]
      if more == 0 { continue }
      if count > stock.supplies[supply].on_hand[depot] { return none }
      if not changed.add(depot, supply, more) { return none }
    }
  }

  changed
}

// One supply's pallets, less those that are idle.
fn needed(disasters: [Disaster], stock: Stock, supply: Size, held: [Int]) -> List<Int> {
  idle.find_needs(disasters, supply, held, stock.supplies[supply].on_hand).map(need => need.pallets)
}

// How many pallets are bought or moved.
fn brought_in(stock: Stock) -> Int {
  var total = 0
  for supply, held in stock.by_supply() {
    Intake { moved, bought } = Intake(stock.supplies[supply], stock.move_cost, held)
    total += moved + bought
  }

  total
}
