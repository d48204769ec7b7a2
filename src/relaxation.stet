// A linear program in whole numbers. A scaled copy is solved in floating point, and its prices are
// then checked against the exact rows.
import big { Integer }
import ./certificate { Multiple, Region, Row, meets }
import ./deadline { Deadline }
import ./simplex { Simplex }
import ./sums { Point, dot }

// A row's multiple is kept to this many binary places.
const multiple_bits = 80

// A cut that has been slack for this many solves is forgotten. It's learned again if it's needed.
const most_idle_solves = 25

// `unit` is how much of the variable counts as 1 in floating point.
pub data Variable { cost: i128, unit: F64 }

pub data Solution {
  point: List<F64>,  // inside the region, and nearly the cheapest that meets the rows
  bound: Integer,    // exact, and rounded up
}

// `length` is what the row was divided by. A row with no `idle_solves` is never forgotten.
type RowState { length: F64, idle_solves: Int? }

pub type Relaxation {
  pub readonly costs: List<i128>,
  units: List<F64>,
  cost_unit: F64,
  pub readonly cost_scale: i128,
  pub readonly rows: List<Row> = [],
  states: List<RowState> = [],
  simplex: Simplex,
}
  claim @cost_scale > 0
  claim every method { @costs == old @costs and @cost_scale == old @cost_scale }

// The point costs no less than the bound, once its cost is rounded up.
pub spec fn Relaxation.is_bound(self, bound: Int, point: Point) -> Bool {
  (bound - 1) * @cost_scale < dot(@costs, point.values, @costs.size)
}

// The cost of a point is the sum of its variables' costs, divided by `cost_scale`.
pub fn Relaxation.new(variables: [Variable], cost_scale: i128) -> Relaxation {
  require cost_scale > 0
  claim result.costs == variables.map(variable => variable.cost) and result.cost_scale == cost_scale
  claim result.rows.is_empty()

  scaled = variables.map(variable => F64(variable.cost) * variable.unit)
  cost_unit = max(scaled.max() else 1.0, 1.0)
  Relaxation {
    costs: variables.map(variable => variable.cost),
    units: variables.map(variable => variable.unit),
    cost_unit,
    cost_scale,
    simplex: Simplex(scaled.map(cost => cost / cost_unit)),
  }
}

pub fn Relaxation.add_rule(edit self, take row: Row) {
  claim @rows == old @rows + [old row]

  @add_row(row, none)
}

// Has each solve meet the rules so far before it looks at the cuts.
pub fn Relaxation.put_rules_first(edit self) {
  claim @rows == old @rows

  @simplex.put_rows_first()
}

pub fn Relaxation.add_cut(edit self, take row: Row) {
  claim @rows == old @rows + [old row]

  @add_row(row, 0)
}

fn Relaxation.add_row(edit self, take row: Row, idle_solves: Int?) {
  claim @rows == old @rows + [old row]

  scaled = List.filled_by(@units.size, i => F64(row.coefficients[i]) * @units[i])
  length = max(scaled.sum(each => each * each).sqrt(), 1.0)
  coefficients = scaled.map(each => each / length)
  @simplex.add_row(simplex.Row { coefficients, floor: F64(row.floor) / length })
  @states.push(RowState { length, idle_solves })
  @rows.push(row)
}

// Returns none if no point in the region meets the rows. The extra ones count for this solve only.
pub fn Relaxation.solve(
  edit self,
  region: Region,
  extra_rows: [Row] = [],
  deadline: Deadline = Deadline {},
) -> Solution? {
  claim every point: Point {
    if region.holds(point) and meets(point, old @rows) and meets(point, extra_rows) {
      result is some(solution) and @is_bound(solution.bound.value(), point)
    }
  }

  claim every row in @rows { (old @rows).has(row) }

  var solution = try @solve_own_rows(region, deadline)
  var tight_rows = @simplex.tight_rows()

  // A row can't be removed while it's in the basis, so the extra ones are added to a copy.
  if not extra_rows.is_empty() {
    var narrowed = copy self
    for done, row in extra_rows {
      invariant narrowed.rows == @rows + extra_rows[..done]

      narrowed.add_rule(row)
    }

    solution = try narrowed.solve_own_rows(region, deadline)
    tight_rows += narrowed.simplex.tight_rows().filter(((row, _)) => row < @rows.size)
  }

  @forget_idle_cuts(tight_rows)
  solution
}

fn Relaxation.solve_own_rows(edit self, region: Region, deadline: Deadline) -> Solution? {
  claim @rows == old @rows
  claim every point: Point {
    if region.holds(point) and meets(point, @rows) {
      result is some(solution) and @is_bound(solution.bound.value(), point)
    }
  }

  // If this stops short, the point is a worse guess and the bound is weaker, but the bound is true.
  outcome = @simplex.solve(@scaled(region.low), @scaled(region.high), deadline)
  if outcome is :conflict(weights) and certificate.rules_out(@rows, region, @multiples(weights)) {
    return none
  }

  Solution { point: @unscaled(@simplex.point, region), bound: @exact_bound(region) }
}

// Nearly the cheapest point in a region that's far from the last one, with no bound. The next solve
// still starts where the last one ended.
pub fn Relaxation.explore(edit self, region: Region, deadline: Deadline) -> List<F64> {
  claim @rows == old @rows

  var simplex = copy @simplex
  _ = simplex.solve(@scaled(region.low), @scaled(region.high), deadline)
  for (row, _) in simplex.tight_rows() {
    if @states[row].idle_solves is not none { @states[row].idle_solves = 0 }
  }

  @unscaled(simplex.point, region)
}

fn Relaxation.scaled(self, values: [i128]) -> List<F64> {
  List.filled_by(values.size, i => F64(values[i]) / @units[i])
}

fn Relaxation.unscaled(self, point: [F64], region: Region) -> List<F64> {
  List.filled_by(
    point.size,
    i => (point[i] * @units[i]).clamp(F64(region.low[i]), F64(region.high[i])),
  )
}

fn Relaxation.multiples(self, prices: [(Size, F64)]) -> List<Multiple> {
  prices.filter_map(((row, price)) => {
    multiple = price * @cost_unit / @states[row].length
    Multiple { row, numerator: try Integer.from_float(multiple.ldexp(multiple_bits)) }
  })
}

fn Relaxation.exact_bound(self, region: Region) -> Integer {
  claim every point: Point {
    if region.holds(point) and meets(point, @rows) { @is_bound(result.value(), point) }
  }

  multiples = @multiples(@simplex.tight_rows())
  denominator = Integer.from_int(1).shl(multiple_bits)
  certificate.least_cost(@costs, @rows, region, multiples, denominator)
      .div_rounded(denominator.mul(Integer.from_i128(@cost_scale)), :ceiling)
    else panic("the scale isn't zero")
}

fn Relaxation.forget_idle_cuts(edit self, tight_rows: [(Size, F64)]) {
  claim every row in @rows { (old @rows).has(row) }

  var is_tight = List.filled(@rows.size, false)
  for (row, _) in tight_rows { is_tight[row] = true }

  for row in reverse 0..is_tight.size {
    idle_solves = @states[row].idle_solves else continue
    @states[row].idle_solves = if is_tight[row] { 0 } else { idle_solves + 1 }
    if not is_tight[row] and idle_solves >= most_idle_solves {
      _ = @rows.swap_remove(row)
      _ = @states.swap_remove(row)
      @simplex.swap_remove_row(row)
    }
  }
}
