// The Benders master problem: it chooses stock, knowing the scenarios only by their cuts.
//
// Its variables are, in order:
// - the pallets in each slot, by supply and then by depot
// - the pallets bought of each supply
// - if `counts_moves`, the pallets moved of each supply, which share the budget with those
// - if `counts_moves`, the arrivals in each slot, which are its pallets that aren't kept
// - the threshold above which a loss is among the worst (see risk.stet)
// - the weighted loss of each group of scenarios
//
// The pallets have to be whole in a plan. Here they may be fractions.
part master_proof

import ./certificate { Region, Row, meets }
import ./cuts { Cut }
import ./deadline { Deadline }
import ./intake { Intake, is_worth_moving, less_costs_no_more, most_moved }
import ./problem { Problem }
import ./relaxation { Relaxation, Variable }
import ./risk { Share, Weighting }
import ./rivals {
  Layout, Rival, arrival_at, arrivals, brings_in_enough, counts_moves, cut_limits_loss, is_thrifty,
  is_thrifty_with, keeps_limits, load, most_needed, move_at, moved, price, purchase_at, spending,
  threshold_at,
}
import ./season { are_true }
import ./sums { Point, at, dot, dot_with_zeros, greatest }

// More groups learn more from each round, but make the master slower to solve.
const most_groups = 40

// Where shortages dwarf every other price, money is counted in units of this many times the dearest
// of those prices. But the dearest shortage is never split into more than so many units.
const prices_in_unit_of_money = 20
const most_units_in_shortage = 50

// A point that misses a row by no more than this share of its floor does so by a rounding error.
const row_tolerance = 1e-13

// Narrows one variable to a range.
pub data Limit { variable: Size, low: Int, high: Int }

pub spec fn are_kept(limits: [Limit], point: Point) -> Bool {
  every limit in limits { limit.low <= at(point.values, limit.variable) <= limit.high }
}

pub data Proposal {
  point: List<F64>,
  bound: Int,  // No plan in the region costs fewer cents.
}

pub type Master {
  problem: read Problem,
  weighting: Weighting,
  groups: List<List<Int>>,
  widest: Region,
  relaxation: Relaxation,
  pub readonly layout: ProofOnly<Layout>,
}
  claim identical(@layout, Layout { problem: @problem, weighting: @weighting, groups: @groups })
  claim every rival: Rival {
    if @layout.has(rival) { @widest.holds(rival.point) }
  }
  claim every rival: Rival {
    if @layout.has(rival) { meets(rival.point, @relaxation.rows) }
  }

  // The relaxation never overcharges.
  claim @relaxation.cost_scale == @weighting.scale
  claim every rival: Rival {
    if @layout.has(rival) {
      dot(@relaxation.costs, rival.point.values, @relaxation.costs.size)
        <= rival.cost * @weighting.scale
    }
  }

  claim every method { identical(@layout, old @layout) }

pub fn slot_count(problem: Problem) -> Int { problem.supplies.size * problem.depots.size }

pub fn slot_of(problem: Problem, supply: Int, depot: Int) -> Int {
  supply * problem.depots.size + depot
}

pub fn purchase_of(problem: Problem, supply: Int) -> Int { slot_count(problem) + supply }

pub fn move_of(problem: Problem, supply: Int) -> Int {
  purchase_of(problem, problem.supplies.size) + supply
}

// The slots, the purchases and any moves. The other variables follow from these.
pub fn choice_count(problem: Problem) -> Int {
  move_of(problem, if counts_moves(problem) { problem.supplies.size } else { 0 })
}

fn arrival_of(problem: Problem, supply: Int, depot: Int) -> Int {
  move_of(problem, problem.supplies.size) + slot_of(problem, supply, depot)
}

fn threshold_of(problem: Problem) -> Int {
  choice_count(problem) + if counts_moves(problem) { slot_count(problem) } else { 0 }
}

fn loss_of(problem: Problem, group: Int) -> Int { threshold_of(problem) + 1 + group }

pub fn Master.new(problem: Problem, weighting: Weighting) -> Master {
  from problem
  proved require weighting.shares.size == problem.scenarios.size
  claim identical(result.layout.problem, problem) and identical(result.layout.weighting, weighting)

  groups = group_scenarios(problem)
  var variables = List.filled(slot_count(problem), Variable { cost: 0, unit: 1.0 })
  for supply in problem.supplies {
    variables.push(Variable { cost: weighting.scale * supply.cost, unit: 1.0 })
  }

  if counts_moves(problem) {
    move_cost = weighting.scale * (problem.move_cost else 0)
    variables.grow_by(problem.supplies.size, Variable { cost: move_cost, unit: 1.0 })
    variables.grow_by(slot_count(problem), Variable { cost: 0, unit: 1.0 })
  }

  money = F64(unit_of_money(problem))
  variables.push(Variable { cost: weighting.tail, unit: money })
  for group in groups {
    weight = group.sum(i => weighting.shares[i].base + weighting.shares[i].extra)
    variables.push(Variable { cost: 1, unit: money * F64(weight) })
  }

  var relaxation = Relaxation(variables, weighting.scale)
  spec layout = Layout { problem, weighting, groups }
  proof costs_add_up(layout, relaxation.costs)
  for rule in rules(problem, variables.size) { relaxation.add_rule(rule) }

  // Cheap moves take many pivots among the arrivals, and each would have to look at every cut.
  if problem.has_stock_on_hand() { relaxation.put_rules_first() }

  widest = widest_region(problem, weighting, groups)
  Master { problem, weighting, groups, widest, relaxation, layout: proof_only(layout) }
}

// Counting money in pallets short gives every variable a similar size, however rare its group. But
// where shortages dwarf every other price and the budget can prevent them, the best plans have
// hardly any. In such units, the cuts around those plans would be all but parallel.
fn unit_of_money(problem: Problem) -> Int {
  shortage = max(problem.supplies.map(supply => Int(supply.shortage_cost)).max() else 1, 1)
  var price_of_needs: i128 = 0
  for index, supply in problem.supplies {
    price_of_needs += i128(greatest_need(problem, index)) * supply.cost
  }

  if price_of_needs > problem.budget { return shortage }

  prices = problem.supplies.map(supply => supply.cost) + problem.roads.map(road => road.cost)
  dearest = max(prices.max() else 0, problem.airlift_cost else 0)
  (prices_in_unit_of_money * dearest).clamp(shortage.ceil_div(most_units_in_shortage), shortage)
}

// Puts scenarios of a similar size together.
fn group_scenarios(problem: Problem) -> List<List<Int>> {
  claim is_partition(result, problem.scenarios.size)

  losses = problem.scenarios.map(scenario => scenario.loss_without_stock(problem.supplies))
  var groups = List.filled(min(losses.size, most_groups), List<Int>())
  order = List.filled_by(losses.size, i => i).sorted_by(i => losses[i])
  for rank, scenario in order {
    invariant every each: Int {
      groups.sum(group => group.count_of(each)) == order[..rank].count_of(each)
    }

    groups[rank * groups.size / losses.size].push(scenario)
  }

  proof counts_make_partition(groups, order, losses.size)
  groups
}

// The rows that hold for every plan, and for nothing else. If they let the master propose what no
// plan can do, its bound would stay below every plan's cost.
fn rules(problem: Problem, variable_count: Size) -> List<Row> {
  claim every point: Point { meets(point, result) == keeps_limits(point, problem) }

  count = problem.supplies.size
  spaces = List.filled_by(problem.depots.size, depot => fits_space(problem, depot, variable_count))

  // All that's stored beyond the total on hand is bought, and all that's bought is stored.
  purchases = List.filled_by(count, supply => is_bought(problem, supply, variable_count))
  enough = List.filled_by(count, supply => {
    Row { ..purchases[supply], floor: -problem.supplies[supply].on_hand.sum(each => i128(each)) }
  })

  stored = purchases.map(row => row.negated())
  budget = fits_budget(problem, variable_count)
  arrived = arrival_rules(problem, variable_count)
  proof meets_each(spaces, enough, stored, budget, arrived)
  spaces + enough + stored + [budget] + arrived
}

fn arrival_rules(problem: Problem, variable_count: Size) -> List<Row> {
  claim every point: Point {
    meets(point, result)
      == (not counts_moves(problem)
        or every supply in 0..problem.supplies.size { brings_in_enough(point, problem, supply) })
  }

  var rows = List<Row>()
  if not counts_moves(problem) { return rows }

  for supply in 0..problem.supplies.size {
    more = brings_in(problem, supply, variable_count)
    rows.append(more)
  }

  rows
}

// What a slot holds beyond its own pallets has to arrive, and all that arrives is bought or moved.
fn brings_in(problem: Problem, supply: Size, variable_count: Size) -> List<Row> {
  proved require counts_moves(problem), supply < problem.supplies.size
  claim every point: Point {
    meets(point, result) == brings_in_enough(point, problem, supply)
  }

  slots =
    List.filled_by(problem.depots.size, depot => arrives(problem, supply, depot, variable_count))
  paid = is_paid_for(problem, supply, variable_count)
  slots + [paid]
}

fn arrives(problem: Problem, supply: Size, depot: Size, variable_count: Size) -> Row {
  claim result.floor == -problem.supplies[supply].on_hand[depot]
  claim every point: Point {
    result.value_at(point)
      == arrivals(point, problem, supply)[depot] - point.held(supply, problem.depots.size)[depot]
  }

  on_hand = problem.supplies[supply].on_hand[depot]
  var row = Row { ..Row.zeros(variable_count), floor: -i128(on_hand) }
  row.add(arrival_of(problem, supply, depot), 1)
  row.add(slot_of(problem, supply, depot), -1)
  row
}

fn is_paid_for(problem: Problem, supply: Size, variable_count: Size) -> Row {
  claim result.floor == 0
  claim every point: Point {
    result.value_at(point)
      == at(point.values, purchase_at(problem, supply))
        + at(point.values, move_at(problem, supply))
        - arrivals(point, problem, supply).sum()
  }

  var row = Row.zeros(variable_count)
  row.add(purchase_of(problem, supply), 1)
  row.add(move_of(problem, supply), 1)
  for depot in 0..problem.depots.size {
    invariant every point: Point {
      row.value_at(point)
        == at(point.values, purchase_at(problem, supply))
          + at(point.values, move_at(problem, supply))
          - arrivals(point, problem, supply)[..depot].sum()
    }

    row.add(arrival_of(problem, supply, depot), -1)
  }

  row
}

fn fits_space(problem: Problem, depot: Size, variable_count: Size) -> Row {
  claim result.floor == -problem.depots[depot].space
  claim every point: Point {
    result.value_at(point) == -load(point, problem, depot, problem.supplies.size)
  }

  var row = Row { ..Row.zeros(variable_count), floor: -problem.depots[depot].space }
  for supply in 0..problem.supplies.size {
    invariant every point: Point { row.value_at(point) == -load(point, problem, depot, supply) }

    row.add(slot_of(problem, supply, depot), -1)
  }

  row
}

fn is_bought(problem: Problem, supply: Size, variable_count: Size) -> Row {
  claim result.floor == 0
  claim every point: Point {
    result.value_at(point)
      == at(point.values, purchase_at(problem, supply))
        - point.held(supply, problem.depots.size).sum()
  }

  var row = Row.zeros(variable_count)
  row.add(purchase_of(problem, supply), 1)
  for depot in 0..problem.depots.size {
    invariant every point: Point {
      row.value_at(point)
        == at(point.values, purchase_at(problem, supply))
          - point.held(supply, problem.depots.size)[..depot].sum()
    }

    row.add(slot_of(problem, supply, depot), -1)
  }

  row
}

fn fits_budget(problem: Problem, variable_count: Size) -> Row {
  claim result.floor == -problem.budget
  claim every point: Point {
    result.value_at(point) == -price(point, problem, problem.supplies.size)
  }

  var row = Row { ..Row.zeros(variable_count), floor: -problem.budget }
  for supply in 0..problem.supplies.size {
    invariant every point: Point { row.value_at(point) == -price(point, problem, supply) }

    row.add(purchase_of(problem, supply), -problem.supplies[supply].cost)
    if counts_moves(problem) {
      row.add(move_of(problem, supply), -(problem.move_cost else 0))
    }
  }

  row
}

// This leaves out plans in which a depot holds more than any scenario needs, since the same plan
// without the surplus costs no more.
fn widest_region(problem: Problem, weighting: Weighting, groups: [List<Int>]) -> Region {
  spec layout = Layout { problem, weighting, groups }
  claim every rival: Rival {
    if layout.has(rival) { result.holds(rival.point) }
  }

  needs = List.filled_by(problem.supplies.size, supply => greatest_need(problem, supply))
  losses = problem.scenarios.map(scenario => scenario.loss_without_stock(problem.supplies))

  var high = List<i128>()
  for supply, need in needs {
    invariant high.size == supply * problem.depots.size and are_ceilings(high, layout)

    for index, depot in problem.depots {
      proof slot_ceiling(layout, supply, index)
      high.push(min(need, depot.space))
    }
  }

  for supply, need in needs {
    invariant high.size == purchase_at(problem, supply) and are_ceilings(high, layout)

    proof purchase_ceiling(layout, supply)
    high.push(problem.depots.sum(depot => min(need, depot.space)))
  }

  if counts_moves(problem) {
    for index, supply in problem.supplies {
      invariant high.size == move_at(problem, index) and are_ceilings(high, layout)

      proof move_ceiling(layout, index)
      is_moved = is_worth_moving(supply, problem.move_cost)
      high.push(if is_moved { supply.on_hand.sum(each => i128(each)) } else { 0 })
    }

    // No more arrives in a slot than it holds.
    for supply, need in needs {
      invariant high.size == arrival_at(problem, supply, 0) and are_ceilings(high, layout)

      for index, depot in problem.depots {
        invariant high.size == arrival_at(problem, supply, index) and are_ceilings(high, layout)

        proof arrival_ceiling(layout, supply, index)
        high.push(min(need, depot.space))
      }
    }
  }

  proof threshold_ceiling(layout, losses)
  high.push(losses.max() else 0)
  for index, group in groups {
    invariant high.size == threshold_at(problem) + 1 + index and are_ceilings(high, layout)

    proof group_ceiling(layout, losses, index)
    high.push(group.sum(i => (weighting.shares[i].base + weighting.shares[i].extra) * losses[i]))
  }

  Region { low: List.filled(high.size, 0), high }
}

fn greatest_need(problem: Problem, supply: Size) -> Int {
  claim result == most_needed(problem, supply)

  problem.scenarios.map(scenario => scenario.needs[supply].sum()).max() else 0
}

// Each limit replaces any earlier one on its variable.
pub fn Master.region(self, limits: [Limit]) -> Region {
  claim every rival: Rival {
    if @layout.has(rival) and are_kept(limits, rival.point) { result.holds(rival.point) }
  }

  var region = @widest
  for Limit { variable, low, high } in limits {
    region.low[variable] = low
    region.high[variable] = high
  }

  region
}

// Whether the least stock that the region allows fits the depots and the budget.
fn Master.has_room(self, region: Region) -> Bool {
  // A region is only closed as empty if it is.
  claim every point: Point {
    if region.holds(point) and keeps_limits(point, @problem) and is_thrifty(point, @problem) {
      result
    }
  }

  var held = List.filled(@problem.depots.size, i128(0)), spent: i128 = 0
  for supply in 0..@problem.supplies.size {
    invariant every point: Point {
      if region.holds(point) and is_thrifty(point, @problem) {
        spent <= price(point, @problem, supply)
          and every depot, pallets in held { pallets <= load(point, @problem, depot, supply) }
      }
    }

    least = region.low[slot_of(@problem, supply, 0)..slot_of(@problem, supply + 1, 0)]

    for depot, pallets in least { held[depot] += pallets }

    spent += least_spent(@problem, region, supply, least) else return false
  }

  for depot, pallets in held {
    if pallets > @problem.depots[depot].space { return false }
  }

  spent <= @problem.budget
}

// The least that a plan in the region spends on a supply, of which it holds at least `least`. It's
// none if the region doesn't let it buy enough.
fn least_spent(problem: Problem, region: Region, index: Size, least: [i128]) -> i128? {
  proved require least.size == problem.depots.size,
    every point: Point {
      if region.holds(point) {
        every depot, pallets in least { pallets <= point.held(index, least.size)[depot] }
      }
    }

  claim every point: Point {
    if region.holds(point) and is_thrifty_with(point, problem, index) {
      result is some(spent) and spent <= spending(point, problem, index)
    }
  }

  supply = problem.supplies[index]
  held = least.map(pallets => Int(pallets))
  intake = Intake(supply, problem.move_cost, held)
  cost = intake.cost(supply, problem.move_cost)
  purchase = purchase_of(problem, index)
  prove every point: Point {
    if region.holds(point) and is_thrifty_with(point, problem, index) {
      intake.bought <= at(point.values, purchase)
        and cost <= spending(point, problem, index)
        and at(point.values, purchase) * supply.cost <= spending(point, problem, index)
    }
  } by {
    less_costs_no_more(supply, problem.move_cost, held, point.held(index, least.size))
  }

  if intake.bought > region.high[purchase] { return none }
  max(cost, region.low[purchase] * supply.cost)
}

// The best stock in the region that meets the rows, as far as the cuts know, or none if no plan
// does. After the deadline it's any stock in the region, and the bound is weaker.
pub fn Master.propose(
  edit self,
  region: Region,
  rows: [Row] = [],
  deadline: Deadline = Deadline {},
) -> Proposal? {
  claim every rival: Rival {
    if @layout.has(rival) and region.holds(rival.point) and meets(rival.point, rows) {
      result is some(proposal) and proposal.bound <= rival.cost
    }
  }

  if not @has_room(region) { return none }
  solution = try @relaxation.solve(region, rows, deadline)
  if solution.bound.negative { return Proposal { point: solution.point, bound: 0 } }

  // A region with no plan can have any bound, however high.
  Proposal { point: solution.point, bound: solution.bound.to_int() else Int.max_value() }
}

// The best stock, as far as the cuts know, whose slots are each within about `radius` of the
// center's. It's only a point to try, and bounds nothing.
pub fn Master.propose_near(edit self, center: [F64], radius: F64, deadline: Deadline) -> List<F64> {
  var region = copy @widest
  for slot, amount in center {
    most = Int(region.high[slot])
    region.low[slot] = (amount - radius).floor().to_int_clamped(0, most)
    region.high[slot] = (amount + radius).ceil().to_int_clamped(0, most)
  }

  @relaxation.explore(region, deadline)
}

// Takes a cut from each scenario, and keeps what shows that one of the master's points was too
// hopeful. Returns by about how many cents it was, which is called the surprise.
pub fn Master.learn(edit self, cuts: [Cut], point: [F64]) -> F64 {
  proved require are_true(cuts, @layout.problem)

  threshold = point[threshold_of(@problem)]
  @add_violated_cuts(cuts, cuts.map(cut => cut.loss_at(point) > threshold), point)
}

// The same, for cuts that were made at some other stock, which has these losses. What's kept is
// then tightest at that stock, and not at the master's point.
pub fn Master.learn_from_other_stock(edit self, cuts: [Cut], losses: [Int], point: [F64]) -> F64 {
  proved require are_true(cuts, @layout.problem)

  threshold = @weighting.threshold(losses)
  @add_violated_cuts(cuts, losses.map(loss => loss > threshold), point)
}

// Adds each group's row if the point falls short of it, and returns the surprise.
fn Master.add_violated_cuts(edit self, cuts: [Cut], are_worst: [Bool], point: [F64]) -> F64 {
  proved require are_true(cuts, @layout.problem)

  var surprise = 0.0
  for group in 0..@groups.size {
    row = @combine(group, cuts, are_worst)
    var shortfall = F64(row.floor)
    for i, coefficient in row.coefficients { shortfall -= F64(coefficient) * point[i] }
    if shortfall > F64(row.floor) * row_tolerance {
      surprise += shortfall / F64(@weighting.scale)
      @relaxation.add_cut(row)
    }
  }

  surprise
}

// Adds up a group's cuts. The row is true whichever scenarios are counted among the worst, and is
// tightest at a point if they're the ones whose loss passes its threshold.
fn Master.combine(self, group: Size, cuts: [Cut], are_worst: [Bool]) -> Row {
  proved require are_true(cuts, @problem)
  claim every rival: Rival {
    if @layout.has(rival) { result.value_at(rival.point) >= result.floor }
  }

  threshold = threshold_of(@problem)
  var row = Row.zeros(@relaxation.costs.size)
  row.add(loss_of(@problem, group), 1)
  for done, scenario in @groups[group] {
    invariant every rival: Rival {
      if @layout.has(rival) {
        row.value_at(rival.point) - row.floor
          >= at(rival.point.values, threshold + 1 + group) - @layout.weighted_loss(
            @groups[group][..done],
            rival.losses,
            at(rival.point.values, threshold),
          )
      }
    }

    cut = cuts[scenario]
    Share { base, extra } = @weighting.shares[scenario]
    counted_extra = if are_worst[scenario] { extra } else { 0 }
    proof cut_limits_term(@layout, cut, scenario, counted_extra)
    row.add(threshold, counted_extra)
    add_cut(edit row, cut, base + counted_extra)
  }

  row
}

// Adds a multiple of a cut to a row, with its savings on the left and its constant on the right.
fn add_cut(edit row: Row, cut: Cut, factor: i128) {
  claim every point: Point {
    row.value_at(point) - row.floor
      == (old row).value_at(point) - old row.floor - factor * cut.exact_loss_at(point)
  }

  row.floor += factor * cut.constant
  for slot, saving in cut.savings { row.add(slot, factor * saving) }
}
