// Minimizes a linear cost over a box and some rows, by the dual simplex method in floating point.
//
// Its answers are only proposals, and nothing relies on their accuracy. The basis is a set of
// constraints that hold with equality, one for each variable. It stays usable when rows are added
// or the box changes, so each solve starts where the last one ended.
import math
import random
import ./deadline { Deadline }

// These suit rows of length 1, and costs of about 1 or less. Fine tolerances can see a cent beside
// a shortage that costs millions, in a storm that hardly ever comes. But they're likelier to cycle,
// so they get fewer pivots for each variable and row.
table Tolerance | feasibility: F64 | cost: F64 | pivots: Int {
  fine          | 1e-14            | 1e-20     | 2
  coarse        | 1e-11            | 1e-13     | 20
}

// A smaller pivot is a rounding error. One that's only a smaller share of the other rates may be
// that of a storm that hardly ever comes, so it's taken until pivots first stall. From then on it's
// refused too, in that solve and in every later one.
const smallest_pivot = 1e-9

// Rounding errors build up with each pivot, until the basis is inverted afresh. That can take a
// pivot for each variable, so a large basis waits for as many.
const pivots_between_inversions = 300

// A smaller pivot may be nothing but such an error, so it's only taken from a fresh inverse.
const smallest_trusted_pivot = 1e-6

// Free pallets leave many prices at zero, and pivots among those can go round for ever. After this
// many in a row, each price is raised by about `nudge`, so that every pivot gains something.
const most_stalled_pivots = 50
const nudge = 1e-14

// Most rows are far from the point, so a pivot only looks at those that are watched. Once they're
// all met, this many of the others are watched too, and if that's too many, only the basis's are
// kept.
const rows_watched_at_once = 15
const most_watched_slack_rows = 100

// An answer is accepted if its prices account for all but this share of its cost.
const duality_tolerance = 1e-8

// Says that the sum of each coefficient times its variable is at least `floor`.
pub data Row { coefficients: List<F64>, floor: F64 }

type StoredRow { coefficients: List<F64>, floor: F64, support: Support, is_watched: Bool = true }

// Where a vector isn't zero, or none if that's too many places to be worth listing.
type Support = List<Size>?

fn support_of(values: [F64]) -> Support {
  var support = List<Size>()
  for i, value in values {
    if value == 0.0 { continue }
    if support.size >= values.size / 8 { return none }
    support.push(i)
  }

  support
}

fn StoredRow.times(self, values: [F64]) -> F64 {
  match @support {
    some(variables) => variables.sum(i => @coefficients[i] * values[i])
    none => dot(@coefficients, values)
  }
}

type Constraint = low(variable: Size) | high(variable: Size) | row(index: Size)

// A constraint in the basis. Moving along `direction` loosens it by 1 and keeps the others tight,
// and `price` is what that costs.
type Tight { constraint: Constraint, direction: List<F64>, price: F64 }

// The rows in a conflict, each times its weight, add up to one that nothing in the box meets.
pub type Outcome = solved | conflict(weights: List<(Size, F64)>) | gave_up | out_of_time

pub type Simplex {
  costs: List<F64>,
  rows: List<StoredRow> = [],
  first_rows: Size? = none,  // how many `put_rows_first` found
  low: List<F64> = [],
  high: List<F64> = [],
  deadline: Deadline = Deadline {},
  basis: List<Tight>,
  pivots_since_inversion: Int = 0,
  has_ever_stalled: Bool = false,
  pub readonly point: List<F64>,
}

pub fn Simplex.new(costs: [F64]) -> Simplex {
  require costs.all(cost => cost >= 0.0)  // This makes the box's lowest corner a valid start.

  Simplex { costs, basis: lowest_corner(costs), point: List.filled(costs.size, 0.0) }
}

fn lowest_corner(costs: [F64]) -> List<Tight> {
  List.filled_by(costs.size, variable => {
    var direction = List.filled(costs.size, 0.0)
    direction[variable] = 1.0
    Tight { constraint: :low(variable), direction, price: costs[variable] }
  })
}

pub fn Simplex.add_row(edit self, take row: Row) {
  Row { coefficients, floor } = take row
  support = support_of(coefficients)
  @rows.push(StoredRow { coefficients, floor, support })
}

// From now on, later rows are only looked at once the point is in the box and meets the rows that
// are here now, which mustn't be removed. That's quicker if most pivots are for these.
pub fn Simplex.put_rows_first(edit self) { @first_rows = @rows.size }

// Removes a row that isn't in the basis, and moves the last row into its place.
pub fn Simplex.swap_remove_row(edit self, index: Size) {
  require @basis.all(tight => tight.constraint != :row(index))

  _ = @rows.swap_remove(index)
  for edit tight in @basis {
    if tight.constraint == :row(@rows.size) { tight.constraint = :row(index) }
  }
}

// The rows in the basis, each with its dual price.
pub fn Simplex.tight_rows(self) -> List<(Size, F64)> {
  @basis.filter_map(tight => if tight.constraint is :row(index) {
    (index, tight.price)
  } else {
    none
  })
}

// Moves `point` to the cheapest one in the box that meets every row, if there is one. If time runs
// out first, the prices still give a lower bound.
pub fn Simplex.solve(
  edit self,
  low: [F64],
  high: [F64],
  deadline: Deadline = Deadline {},
) -> Outcome {
  @low = low
  @high = high
  @deadline = deadline

  // The first try uses the inverse that the last solve left, whose rounding errors may be why it
  // gives up. So the fine tolerance gets a second try from a fresh inverse, before the coarse one.
  for tolerance in [Tolerance.fine, :fine, :coarse] {
    outcome = @pivot_to_end(tolerance)
    if outcome is not :gave_up { return outcome }
    @invert_basis()
  }

  // Pivots never mend prices that have gone wrong, so every later solve would suffer too.
  @restart()
  @pivot_to_end(:coarse)
}

// No pivot takes much more than a multiplication for each entry of the directions.
fn Simplex.is_out_of_time(self, pivot: Int) -> Bool {
  @deadline.stops(pivot, @costs.size * @costs.size)
}

fn Simplex.restart(edit self) {
  @basis = lowest_corner(@costs)
  @point = @low
  @pivots_since_inversion = 0
}

// The lower bound that some prices of rows give for these costs.
fn Simplex.bound(self, costs: [F64], prices: [(Size, F64)]) -> F64 {
  var remaining = copy costs, bound = 0.0
  for (index, price) in prices {
    add_scaled(edit remaining, @rows[index].coefficients, -price)
    bound += price * @rows[index].floor
  }

  for variable, cost in remaining { bound += min(cost * @low[variable], cost * @high[variable]) }
  bound
}

// Whether the lower bound that the prices give is close to the point's cost.
fn Simplex.prices_agree(self) -> Bool {
  cost = dot(@costs, @point)
  (cost - @bound(@costs, @tight_rows())).abs() <= duality_tolerance * (1.0 + cost.abs())
}

// No direction loosens the constraint, so it conflicts with those in the basis that hold it back.
fn Simplex.conflict(self, unmet: Constraint, rates: [F64]) -> Outcome {
  var weights = List<(Size, F64)>()
  if unmet is :row(index) { weights.push((index, 1.0)) }
  for position, tight in @basis {
    if tight.constraint is :row(index) and rates[position] < 0.0 {
      weights.push((index, -rates[position]))
    }
  }

  // A smaller excess may be only a rounding error.
  excess = @bound(@costs.map(_ => 0.0), weights)
  if excess > duality_tolerance { :conflict(weights) } else { :gave_up }
}

fn Simplex.pivot_to_end(edit self, tolerance: Tolerance) -> Outcome {
  @locate_point()

  // The method can still cycle, so give up after more pivots than it usually takes.
  var stalled_pivots = 0
  for pivot in 0..tolerance.pivots * (@costs.size + @rows.size) {
    if @is_out_of_time(pivot) { return :out_of_time }
    if @pivots_since_inversion >= max(pivots_between_inversions, @costs.size) { @invert_basis() }
    (entering, shortfall) = @most_violated(tolerance) else {
      return if @prices_agree() { :solved } else { :gave_up }
    }

    rates = @rates(entering)
    leaving = @choose_leaving(rates, tolerance) else return @conflict(entering, rates)
    if rates[leaving] < smallest_trusted_pivot and @pivots_since_inversion > 0 {
      @invert_basis()
      continue
    }

    @exchange(leaving, entering, rates)
    add_scaled(edit @point, @basis[leaving].direction, shortfall)
    @pivots_since_inversion += 1

    stalled_pivots = if @basis[leaving].price <= tolerance.cost { stalled_pivots + 1 } else { 0 }
    if stalled_pivots >= most_stalled_pivots { @nudge_prices(pivot) }
  }

  :gave_up
}

// The next inversion works the prices out afresh.
fn Simplex.nudge_prices(edit self, seed: Int) {
  @has_ever_stalled = true
  var rng = random.new(seed)
  for edit tight in @basis { tight.price += nudge * (1.0 + rng.float()) }
}

// How far the point is from meeting a constraint, which is negative if it has room to spare.
fn Simplex.shortfall(self, constraint: Constraint) -> F64 {
  match constraint {
    :low(variable) => @low[variable] - @point[variable]
    :high(variable) => @point[variable] - @high[variable]
    :row(index) => @rows[index].floor - @rows[index].times(@point)
  }
}

// Makes every constraint in the basis tight. The second pass mends the first one's rounding errors.
fn Simplex.locate_point(edit self) {
  for _ in 0..2 {
    for tight in @basis {
      shortfall = @shortfall(tight.constraint)
      add_scaled(edit @point, tight.direction, shortfall)
    }
  }
}

// The most violated constraint that has been looked at. To take its place, or to count at all if
// there's none yet, another has to fall short by more than `shortfall`.
type Worst { constraint: Constraint? = none, shortfall: F64 }

inline fn Simplex.look_at(self, constraint: Constraint, edit worst: Worst) {
  shortfall = @shortfall(constraint)
  if shortfall > worst.shortfall { worst = Worst { constraint, shortfall } }
}

// Chooses the constraint to bring into the basis, and says how far short it falls. Two shortcuts
// spare most pivots from looking at every row:
// - If some rows were put first, the later ones wait until those and the box are met.
// - Of the later ones, the rows that aren't watched wait until all else is met.
fn Simplex.most_violated(edit self, tolerance: Tolerance) -> (Constraint, F64)? {
  least = tolerance.feasibility * (1.0 + dot(@point, @point).sqrt())
  var worst = Worst { shortfall: least }
  for variable in 0..@costs.size {
    @look_at(:low(variable), edit worst)
    @look_at(:high(variable), edit worst)
  }

  if @first_rows is some(count) {
    for index in 0..count { @look_at(:row(index), edit worst) }
    if worst.constraint is some(constraint) { return (constraint, worst.shortfall) }
  }

  @look_at_watched_rows(edit worst)
  if worst.constraint is none {
    @watch_violated_rows(least)
    @look_at_watched_rows(edit worst)
  }

  (try worst.constraint, worst.shortfall)
}

// Where the rows that weren't put first begin. Being watched only matters for those.
fn Simplex.start_of_later_rows(self) -> Size { @first_rows else 0 }

fn Simplex.look_at_watched_rows(self, edit worst: Worst) {
  for index in @start_of_later_rows()..@rows.size {
    if @rows[index].is_watched { @look_at(:row(index), edit worst) }
  }
}

// Watches the most violated of the other rows, after letting the slack ones go if there are too
// many.
fn Simplex.watch_violated_rows(edit self, least: F64) {
  start = @start_of_later_rows()
  var violated = List<(Size, F64)>()
  for index in start..@rows.size {
    if @rows[index].is_watched { continue }
    shortfall = @shortfall(:row(index))
    if shortfall > least { violated.push((index, shortfall)) }
  }

  tight = @tight_rows().filter(((index, _)) => index >= start)
  if @rows[start..].count(row => row.is_watched) > tight.size + most_watched_slack_rows {
    for edit row in @rows[start..] { row.is_watched = false }
    for (index, _) in tight { @rows[index].is_watched = true }
  }

  violated.sort_by(((_, shortfall)) => -shortfall)
  for (index, _) in violated.first_items(rows_watched_at_once) { @rows[index].is_watched = true }
}

// How fast a constraint is loosened along each of the basis's directions.
fn Simplex.rates(self, constraint: Constraint) -> List<F64> {
  @basis.map(tight => match constraint {
    :low(variable) => tight.direction[variable]
    :high(variable) => -tight.direction[variable]
    :row(index) => @rows[index].times(tight.direction)
  })
}

// Harris's ratio test: of the directions that are nearly the cheapest, take the steadiest.
fn Simplex.choose_leaving(self, rates: [F64], tolerance: Tolerance) -> Size? {
  least = smallest_pivot * if @has_ever_stalled { max(dot(rates, rates).sqrt(), 1.0) } else { 1.0 }
  var limit = F64.infinity()
  for position, rate in rates {
    if rate > least {
      limit = min(limit, (@basis[position].price + tolerance.cost) / rate)
    }
  }

  var leaving: Size? = none, largest = least
  for position, rate in rates {
    if rate > largest and @basis[position].price / rate <= limit {
      leaving = position
      largest = rate
    }
  }

  leaving
}

fn Simplex.exchange(edit self, leaving: Size, entering: Constraint, rates: [F64]) {
  direction = @basis[leaving].direction.map(step => step / rates[leaving])
  price = @basis[leaving].price / rates[leaving]
  support = support_of(direction)
  for position, rate in rates {
    if rate == 0.0 { continue }
    edit tight = @basis[position]
    match support {
      some(variables) => for i in variables { tight.direction[i] -= rate * direction[i] }
      none => add_scaled(edit tight.direction, direction, -rate)
    }

    tight.price = max(tight.price - rate * price, 0.0)
  }

  @basis[leaving] = Tight { constraint: entering, direction, price }
}

// Works out the directions and prices afresh, by Gauss-Jordan elimination from the lowest corner.
fn Simplex.invert_basis(edit self) {
  // Bounds go first, since each can only replace its own variable's. Full rows go last, so that
  // the directions stay sparse for as long as they can.
  constraints = @basis.map(tight => tight.constraint).sorted_by(each => {
    (each is :row(_), each is :row(index) and @rows[index].support is none)
  })

  @basis = lowest_corner(@costs)
  var is_free = List.filled(@costs.size, true)
  for pivot, constraint in constraints {
    if @is_out_of_time(pivot) { break }
    rates = @rates(constraint)
    sizes = List.filled_by(rates.size, i => if is_free[i] { rates[i].abs() } else { 0.0 })
    position = sizes.find_max_by(size => size) else panic("there's a rate for each constraint")
    if sizes[position] < smallest_pivot * smallest_pivot { break }
    @exchange(position, constraint, rates)
    is_free[position] = false
  }

  for edit tight in @basis { tight.price = max(dot(@costs, tight.direction), 0.0) }
  if is_free.has(true) { @restart() }  // The basis was singular, or time ran out.
  @pivots_since_inversion = 0
  @locate_point()
}

simd fn dot(a: [F64], b: [F64]) -> F64 { math.dot(a, b) }

simd fn add_scaled(edit target: [F64], source: [F64], factor: F64) {
  require target.size == source.size

  for i in 0..target.size { target[i] += factor * source[i] }
}
