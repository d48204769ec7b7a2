// A linear program in whole numbers. A scaled copy is solved in floating point, and its prices are
// then checked against the exact rows.
import big { Integer }
import ./certificate { Multiple, Region, Row }
import ./simplex { Simplex }

// A row's multiple is kept to this many binary places.
const multiple_bits = 80

// A cut that has been slack for this many solves is forgotten. It's learned again if it's needed.
const most_idle_solves = 12

// `unit` is how much of the variable counts as 1 in floating point.
pub data Variable { cost: i128, unit: F64 }

pub data Solution {
  point: List<F64>,  // inside the region, and nearly the cheapest that meets the rows
  bound: Integer,    // exact, and rounded up
}

// `length` is what the row was divided by. A row with no `idle_solves` is never forgotten.
type RowState { length: F64, idle_solves: Int? }

pub type Relaxation {
  costs: List<i128>,
  units: List<F64>,
  cost_unit: F64,
  cost_scale: i128,
  rows: List<Row> = [],
  states: List<RowState> = [],
  simplex: Simplex,
}

// The cost of a point is the sum of its variables' costs, divided by `cost_scale`.
pub fn Relaxation.new(variables: [Variable], cost_scale: i128) -> Relaxation {
  scaled = variables.map(variable => F64(variable.cost) * variable.unit)
  cost_unit = max(scaled.max() else 1.0, 1.0)
  Relaxation {
    costs: variables.map(variable => variable.cost),
    units: variables.map(variable => variable.unit),
    cost_unit,
    cost_scale,
    simplex: Simplex(scaled.map(cost => cost / cost_unit)),
  }
}

pub fn Relaxation.add_rule(edit self, take row: Row) { @add_row(row, none) }
pub fn Relaxation.add_cut(edit self, take row: Row) { @add_row(row, 0) }

fn Relaxation.add_row(edit self, take row: Row, idle_solves: Int?) {
  scaled = List.filled_by(@units.size, i => F64(row.coefficients[i]) * @units[i])
  length = max(scaled.sum(each => each * each).sqrt(), 1.0)
  coefficients = scaled.map(each => each / length)
  @simplex.add_row(simplex.Row { coefficients, floor: F64(row.floor) / length })
  @states.push(RowState { length, idle_solves })
  @rows.push(row)
}

pub fn Relaxation.solve(edit self, region: Region) -> Solution {
  // If this gives up, the point is a worse guess and the bound is weaker, but the bound is true.
  _ = @simplex.solve(@scaled(region.low), @scaled(region.high))

  point = List.filled_by(@units.size, i => {
    (@simplex.point[i] * @units[i]).clamp(F64(region.low[i]), F64(region.high[i]))
  })

  solution = Solution { point, bound: @exact_bound(region) }
  @forget_idle_cuts()
  solution
}

fn Relaxation.scaled(self, values: [i128]) -> List<F64> {
  List.filled_by(values.size, i => F64(values[i]) / @units[i])
}

fn Relaxation.exact_bound(self, region: Region) -> Integer {
  multiples = @simplex.tight_rows().filter_map(((row, price)) => {
    multiple = price * @cost_unit / @states[row].length
    Multiple { row, numerator: try Integer.from_float(multiple.ldexp(multiple_bits)) }
  })

  denominator = Integer.from_int(1).shl(multiple_bits)
  certificate.least_cost(@costs, @rows, region, multiples, denominator)
      .div_rounded(denominator.mul(Integer.from_i128(@cost_scale)), :ceiling)
    else panic("the scale isn't zero")
}

fn Relaxation.forget_idle_cuts(edit self) {
  var is_tight = List.filled(@rows.size, false)
  for (row, _) in @simplex.tight_rows() { is_tight[row] = true }

  for row in reverse 0..is_tight.size {
    idle_solves = @states[row].idle_solves else continue
    @states[row].idle_solves = if is_tight[row] { 0 } else { idle_solves + 1 }
    if not is_tight[row] and idle_solves >= most_idle_solves {
      _ = @rows.swap_remove(row)
      _ = @states.swap_remove(row)
      @simplex.swap_remove_row(row)
    }
  }
}
