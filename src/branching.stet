// Chooses where to split a region, by how much earlier splits of each amount raised the bound.
// Those averages are known as pseudocosts.
//
// An amount is one of the master's whole variables, or a sum of them. Without the sums, a fraction
// could just go to the next depot or supply, or from a purchase to a move, and leave the bound
// where it was.
import ./certificate { Region, Row }
import ./islands { Island }
import ./master { Limit, are_kept, choice_count, move_of, purchase_of, slot_count, slot_of }
import ./problem { Problem }
import ./rivals { counts_moves }
import ./rounding { noise }
import ./sums { Point }

// What an amount counts. The leading kinds are usually split first, as `Score` says.
table Kind | is_leading: Bool {
  slot     | false  // one supply in one depot
  intake   | true   // the pallets of one supply that are bought, or those that are moved
  total    | true   // all that's stored or brought in of one supply, or all that's spent
  island   | false  // what an island holds of one supply, or of all of them
}

// A leading amount goes first on trust, until this many of its halves have been tried. After that,
// it has to be expected to close this share of a region's gap.
const trusted_halves = 6
const least_useful_gain = 0.05

// A split on an amount that hasn't been tried is often wasted. So while a leading amount has a
// fraction, only one split in this many is.
const splits_per_experiment = 4

type Side = down | up

// A row is shared by all the regions that are split from the one that it made.
pub type Narrowing = limit(Limit) | row(Frozen<Row>)

// One half of a split. It moves the amount with this index by `distance` from the point that was
// proposed.
pub type Branch { pub readonly narrowing: Narrowing, amount: Size, side: Side, distance: F64 }

pub spec fn Branch.allows(self, point: Point) -> Bool {
  match @narrowing {
    :limit(limit) => are_kept([limit], point)
    :row(row) => row.value_at(point) >= row.floor
  }
}

// For each half that has been tried, the cents of bound gained for each pallet moved.
type Gains { cents: F64 = 0.0, count: Int = 0 }

// This is at least a cent, so that a gain on one side still counts when the other has none.
fn Gains.expected(self, distance: F64) -> F64 { max(distance * @cents / F64(max(@count, 1)), 1.0) }

// A whole multiple of a variable, as part of a sum.
type Term { variable: Int, times: Int = 1 }

type Formula = variable(Size) | sum(List<Term>)

fn sum_of(variables: [Int]) -> Formula { :sum(variables.map(variable => Term { variable })) }

type Amount {
  kind: Kind,
  formula: Formula,
  gains: [Gains; 2] = [Gains {}; 2],  // by side
}

fn Amount.value_at(self, point: [F64]) -> F64 {
  match @formula {
    :variable(variable) => point[variable]
    :sum(terms) => terms.sum(term => F64(term.times) * point[term.variable])
  }
}

pub type Brancher {
  amounts: List<Amount>,  // The variables come first, each at its own number.
  halves_tried: Int = 0,
}

pub fn Brancher.new(problem: Problem, islands: [Island]) -> Brancher {
  var amounts = List.filled_by(choice_count(problem), variable => Amount {
    kind: if variable < slot_count(problem) { :slot } else { :intake },
    formula: :variable(variable),
  })

  for formula in totals_by_supply(problem) { amounts.push(Amount { kind: :total, formula }) }
  if total_spent(problem) is some(formula) { amounts.push(Amount { kind: :total, formula }) }
  for island in islands {
    for formula in sums_of_island(problem, island) {
      amounts.push(Amount { kind: :island, formula })
    }
  }

  Brancher { amounts }
}

// With nothing on hand, a supply's purchase is both all that's stored of it and all that's brought
// in. Otherwise those are sums of their own.
fn totals_by_supply(problem: Problem) -> List<Formula> {
  var totals = List<Formula>()
  if not problem.has_stock_on_hand() { return totals }

  for supply in 0..problem.supplies.size {
    slots = List.filled_by(problem.depots.size, depot => slot_of(problem, supply, depot))
    totals.push(sum_of(slots))
    if counts_moves(problem) {
      totals.push(sum_of([purchase_of(problem, supply), move_of(problem, supply)]))
    }
  }

  totals
}

// All that's spent, in the largest unit that divides every price. It's only worth splitting if the
// budget ends with part of a unit, which fractions of a pallet can spend and no plan can.
fn total_spent(problem: Problem) -> Formula? {
  var terms = List<Term>(), unit = 0
  for index, supply in problem.supplies {
    terms.push(Term { variable: purchase_of(problem, index), times: supply.cost })
    if counts_moves(problem) and problem.move_cost is some(cost) {
      terms.push(Term { variable: move_of(problem, index), times: cost })
    }
  }

  for term in terms { unit = unit.gcd(term.times) }
  if unit == 0 or problem.budget % unit == 0 { return none }
  Formula.sum(terms.map(term => Term { ..term, times: term.times / unit }))
}

// What it holds of each supply, and of all of them, unless that's a variable already.
fn sums_of_island(problem: Problem, depots: Island) -> List<Formula> {
  by_supply = List.filled_by(problem.supplies.size, supply => {
    depots.map(depot => slot_of(problem, supply, depot))
  })

  var sums = List<List<Int>>()
  if 1 < depots.size < problem.depots.size { sums.extend(by_supply) }
  if by_supply.size > 1 { sums.push(by_supply.flat_map(slots => slots)) }
  sums.map(slots => sum_of(slots))
}

pub fn Brancher.record(edit self, branch: Branch, gain: Int) {
  @halves_tried += 1
  if branch.distance <= noise { return }
  edit gains = @amounts[branch.amount].gains[Int(branch.side)]
  gains.cents += F64(gain) / branch.distance
  gains.count += 1
}

// Returns two halves that between them hold all of the region's plans, or none if it has only one.
// `rows` are those that earlier splits gave it, and its bound is `gap` cents below the best plan.
pub fn Brancher.split(
  self,
  region: Region,
  rows: [Row],
  point: [F64],
  gap: Int = 0,
) -> [Branch; 2]? {
  claim every plan: Point {
    if result is some([down, up]) and region.holds(plan) { down.allows(plan) != up.allows(plan) }
  }

  var candidates = @candidates(region, point, gap)
  if not candidates.any(each => each.amount.kind is :slot) { return none }

  if candidates.max_by(each => each.score) is some(best) and best.amount.formula is :sum(terms) {
    both = split_sum(best.index, best.value, terms, point.size)

    // If the simplex method gave up, its point may break a row, and this split would never end.
    if not both.any(half => half.narrowing is :row(row) and rows.has(row.value)) { return both }
  }

  candidates.retain(each => each.amount.formula is :variable(_))
  chosen = candidates.max_by(each => each.score) else panic("some slot isn't fixed")
  split_variable(chosen.index, chosen.value, region)
}

type Candidate { index: Size, amount: read Amount, value: F64, score: Score }

// Every amount but the variables that the region fixes.
fn Brancher.candidates(self, region: Region, point: [F64], gap: Int) -> List<Candidate> {
  may_experiment = @halves_tried % splits_per_experiment == 0
    or not @amounts.any(amount => amount.kind.is_leading and has_fraction(amount.value_at(point)))

  var candidates = List<Candidate>()
  for index, amount in @amounts {
    if amount.formula is :variable(i) and region.low[i] >= region.high[i] { continue }
    value = amount.value_at(point)
    score = amount.score(value, gap, may_experiment)
    candidates.push(Candidate { index, amount, value, score })
  }

  candidates
}

fn distance_from_whole(value: F64) -> F64 { (value - value.round()).abs() }

fn has_fraction(value: F64) -> Bool { distance_from_whole(value) > noise }

// The amount with the greatest score is split, or of several the first. Scores are compared field
// by field, in this order.
type Score {
  has_fraction: Bool = false,

  // It's a leading amount, and splitting it hasn't done too little good. Where supplies are equally
  // worth buying, one's fraction just goes to the next.
  goes_first: Bool = false,

  is_experiment: Bool = false,  // It hasn't been tried, and may be now.
  merit: F64 = 0.0,             // an experiment's distance from whole, or else the expected gain
  is_leading: Bool = false,
}

Score is Ordered

fn Amount.score(self, value: F64, gap: Int, may_experiment: Bool) -> Score {
  if not has_fraction(value) { return Score {} }

  fraction = value - value.floor()
  [down, up] = @gains
  tried = down.count + up.count
  gain = (down.expected(fraction) * up.expected(1.0 - fraction)).sqrt()
  is_useful = tried < trusted_halves or gain >= least_useful_gain * F64(gap)
  is_experiment = tried == 0 and (@kind.is_leading or may_experiment)
  Score {
    has_fraction: true,
    goes_first: @kind.is_leading and is_useful,
    is_experiment,
    merit: if is_experiment { distance_from_whole(value) } else { gain },
    is_leading: @kind.is_leading,
  }
}

fn split_variable(variable: Size, value: F64, region: Region) -> [Branch; 2] {
  require region.low[variable] < region.high[variable]
  claim result[0].narrowing is :limit(down)
    and result[1].narrowing is :limit(up)
    and down.variable == variable == up.variable
    and down.low == region.low[variable]
    and down.low <= down.high
    and up.low == down.high + 1
    and up.low <= up.high
    and up.high == region.high[variable]

  (low, high) = (Int(region.low[variable]), Int(region.high[variable]))
  middle = value.floor().to_int_clamped(low, high - 1)
  below = Limit { variable, low, high: middle }
  above = Limit { variable, low: middle + 1, high }
  halves(variable, :limit(below), :limit(above), value - F64(middle))
}

fn split_sum(amount: Size, value: F64, terms: [Term], row_size: Size) -> [Branch; 2] {
  claim every plan: Point { result[0].allows(plan) != result[1].allows(plan) }

  var sum = Row.zeros(row_size)
  for term in terms { sum.add(term.variable, term.times) }

  middle = value.floor().to_int() else panic("an amount fits in the depots and the budget")
  below = Row { ..sum, floor: middle }.negated()
  above = Row { ..sum, floor: middle + 1 }
  halves(amount, :row(Frozen.of(below)), :row(Frozen.of(above)), value - F64(middle))
}

fn halves(amount: Size, down: Narrowing, up: Narrowing, fraction: F64) -> [Branch; 2] {
  [
    Branch { narrowing: down, amount, side: :down, distance: fraction },
    Branch { narrowing: up, amount, side: :up, distance: 1.0 - fraction },
  ]
}
