// Chooses where to split a region, by how much earlier splits of each amount raised the bound.
// Those averages are known as pseudocosts.
//
// An amount is one of the master's whole variables, a supply's total, all that's spent or a sum of
// an island's slots. Without the sums, a fraction could just go to the next depot or supply, or
// from a purchase to a move, and leave the bound where it was.
import ./certificate { Region, Row }
import ./islands { Island }
import ./master { Limit, are_kept, choice_count, move_of, purchase_of, slot_count, slot_of }
import ./problem { Problem }
import ./rivals { counts_moves }
import ./rounding { noise }
import ./sums { Point }

// A purchase, a move or a total goes first on trust, until this many of its halves have been tried.
// After that, it has to be expected to close this share of a region's gap.
const trusted_halves = 6
const least_useful_gain = 0.05

// A split on an amount that hasn't been tried is often wasted. So while a purchase, a move or a
// total has a fraction, only one split in this many is.
const splits_per_experiment = 4

type Side = down | up

// A row is shared by all the regions that are split from the one that it made.
pub type Narrowing = limit(Limit) | row(Frozen<Row>)

// One half of a split. It moves its amount by `distance` from the point that was proposed.
pub type Branch { pub readonly narrowing: Narrowing, amount: Size, side: Side, distance: F64 }

pub spec fn Branch.allows(self, point: Point) -> Bool {
  match @narrowing {
    :limit(limit) => are_kept([limit], point)
    :row(row) => row.value_at(point) >= row.floor
  }
}

// The cents of bound gained for each pallet moved.
type Gains { total: F64 = 0.0, count: Int = 0 }

// A whole multiple of a variable, as part of a sum.
type Term { variable: Int, times: Int = 1 }

fn sum_of(variables: [Int]) -> List<Term> { variables.map(variable => Term { variable }) }

pub type Brancher {
  slot_count: Size,
  variable_count: Size,
  sums: List<List<Term>>,
  total_count: Size,        // The totals come first among the sums.
  gains: List<[Gains; 2]>,  // by amount, with the variables before the sums, and then by side
  halves_tried: Int = 0,
}

pub fn Brancher.new(problem: Problem, islands: [Island]) -> Brancher {
  variable_count = choice_count(problem)
  var totals = totals_of(problem).map(variables => sum_of(variables))
  if total_spent(problem) is some(terms) { totals.push(terms) }
  sums =
    totals + islands.flat_map(depots => sums_of_island(problem, depots).map(slots => sum_of(slots)))
  gains = List.filled(variable_count + sums.size, [Gains {}; 2])
  Brancher {
    slot_count: slot_count(problem),
    variable_count,
    sums,
    total_count: totals.size,
    gains,
  }
}

// With nothing on hand, a supply's purchase is both all that's stored of it and all that's brought
// in. Otherwise those are sums of their own.
fn totals_of(problem: Problem) -> List<List<Int>> {
  var totals = List<List<Int>>()
  if not problem.has_stock_on_hand() { return totals }

  for supply in 0..problem.supplies.size {
    totals.push(List.filled_by(problem.depots.size, depot => slot_of(problem, supply, depot)))
    if counts_moves(problem) {
      totals.push([purchase_of(problem, supply), move_of(problem, supply)])
    }
  }

  totals
}

// All that's spent, in the largest unit that divides every price. It's only worth splitting if the
// budget ends with part of a unit, which fractions of a pallet can spend and no plan can.
fn total_spent(problem: Problem) -> List<Term>? {
  var terms = List<Term>(), unit = 0
  for index, supply in problem.supplies {
    terms.push(Term { variable: purchase_of(problem, index), times: supply.cost })
    if counts_moves(problem) and problem.move_cost is some(cost) {
      terms.push(Term { variable: move_of(problem, index), times: cost })
    }
  }

  for term in terms { unit = unit.gcd(term.times) }
  if unit == 0 or problem.budget % unit == 0 { return none }
  terms.map(term => Term { ..term, times: term.times / unit })
}

// What it holds of each supply, and of all of them, unless that's a variable already.
fn sums_of_island(problem: Problem, depots: [Size]) -> List<List<Int>> {
  by_supply = List.filled_by(problem.supplies.size, supply => {
    depots.map(depot => slot_of(problem, supply, depot))
  })

  var sums = List<List<Int>>()
  if 1 < depots.size < problem.depots.size { sums.extend(by_supply) }
  if by_supply.size > 1 { sums.push(by_supply.flat_map(slots => slots)) }
  sums
}

pub fn Brancher.record(edit self, branch: Branch, gain: Int) {
  @halves_tried += 1
  if branch.distance <= noise { return }
  edit gains = @gains[branch.amount][Int(branch.side)]
  gains.total += F64(gain) / branch.distance
  gains.count += 1
}

// Returns two halves that between them hold all of the region's plans, or none if it has only one.
// `rows` are those that earlier splits gave it, and its bound is `gap` cents below the best plan.
pub fn Brancher.split(
  self,
  region: Region,
  rows: [Row],
  point: [F64],
  gap: Int = 0,
) -> [Branch; 2]? {
  claim every plan: Point {
    if result is some([down, up]) and region.holds(plan) { down.allows(plan) != up.allows(plan) }
  }

  free = List.filled_by(@variable_count, i => Size(i)).filter(i => region.low[i] < region.high[i])
  if free.all(i => i >= @slot_count) { return none }

  values = point[..@variable_count]
    + @sums.map(terms => terms.sum(term => F64(term.times) * point[term.variable]))
  totals = values[@slot_count..@variable_count + @total_count]
  may_experiment = @halves_tried % splits_per_experiment == 0
    or totals.all(value => (value - value.round()).abs() <= noise)
  variable = try free.max_by(i => @score(i, values[i], gap, may_experiment))
  sums = List.filled_by(@sums.size, i => Size(@variable_count + i))
  if sums.max_by(i => @score(i, values[i], gap, may_experiment)) is some(sum)
      and @score(sum, values[sum], gap, may_experiment)
        > @score(variable, values[variable], gap, may_experiment) {
    both = split_sum(sum, values[sum], @sums[sum - @variable_count], point.size)

    // If the simplex method gave up, its point may break a row, and this split would never end.
    if not both.any(half => half.narrowing is :row(row) and rows.has(row.value)) { return both }
  }

  split_variable(variable, values[variable], region)
}

fn split_variable(variable: Size, value: F64, region: Region) -> [Branch; 2] {
  require region.low[variable] < region.high[variable]
  claim result[0].narrowing is :limit(down)
    and result[1].narrowing is :limit(up)
    and down.variable == variable == up.variable
    and down.low == region.low[variable]
    and down.low <= down.high
    and up.low == down.high + 1
    and up.low <= up.high
    and up.high == region.high[variable]

  (low, high) = (Int(region.low[variable]), Int(region.high[variable]))
  middle = value.floor().to_int_clamped(low, high - 1)
  below = Limit { variable, low, high: middle }
  above = Limit { variable, low: middle + 1, high }
  halves(variable, :limit(below), :limit(above), value - F64(middle))
}

fn split_sum(amount: Size, value: F64, terms: [Term], row_size: Size) -> [Branch; 2] {
  claim every plan: Point { result[0].allows(plan) != result[1].allows(plan) }

  var sum = Row.zeros(row_size)
  for term in terms { sum.add(term.variable, term.times) }

  middle = value.floor().to_int() else panic("an amount fits in the depots and the budget")
  below = Row { ..sum, floor: middle }.negated()
  above = Row { ..sum, floor: middle + 1 }
  halves(amount, :row(Frozen.of(below)), :row(Frozen.of(above)), value - F64(middle))
}

fn halves(amount: Size, down: Narrowing, up: Narrowing, fraction: F64) -> [Branch; 2] {
  [
    Branch { narrowing: down, amount, side: :down, distance: fraction },
    Branch { narrowing: up, amount, side: :up, distance: 1.0 - fraction },
  ]
}

// A fraction of a purchase, a move or a total comes before any other, unless splitting it has done
// little good. Where supplies are equally worth buying, its fraction just goes to the next supply.
// Within each kind, an amount that hasn't been tried comes first, if there may be an experiment.
fn Brancher.score(
  self,
  amount: Size,
  value: F64,
  gap: Int,
  may_experiment: Bool,
) -> (Int, Bool, F64, Bool) {
  fraction = value - value.floor()
  nearest = min(fraction, 1.0 - fraction)
  if nearest <= noise { return (0, false, 0.0, false) }

  [down, up] = @gains[amount]
  tried = down.count + up.count
  gain = (down.expected(fraction) * up.expected(1.0 - fraction)).sqrt()
  is_total = @slot_count <= amount < @variable_count + @total_count
  is_useful = tried < trusted_halves or gain >= least_useful_gain * F64(gap)
  priority = if is_total and is_useful { 2 } else { 1 }
  is_new = tried == 0 and (is_total or may_experiment)
  (priority, is_new, if is_new { nearest } else { gain }, is_total)
}

// This is at least a cent, so that a gain on one side still counts when the other has none.
fn Gains.expected(self, distance: F64) -> F64 { max(distance * @total / F64(max(@count, 1)), 1.0) }
