// Turns the simplex method's approximate prices into a lower bound that's exact.
//
// Take any nonnegative multiples of the rows away from the costs, and what remains is least at a
// corner of the box. That gives a true bound whatever the multiples are, so a rounding error in
// them can only make it weaker. The idea is Neumaier and Shcherbina's.
import big { Integer }
import ./sums { Point, at, dot }

// Says that the sum of each coefficient times its variable is at least `floor`.
pub data Row { coefficients: List<i128>, floor: i128 }

// The least and the most that each variable can be.
pub data Region { low: List<i128>, high: List<i128> }

// A row's multiple is `numerator` over a denominator that they all share.
pub data Multiple { row: Size, numerator: Integer }

spec fn big_dot(coefficients: [Integer], point: Point, count: Int) -> Int {
  if count <= 0 or count > coefficients.size { return 0 }
  big_dot(coefficients, point, count - 1)
    + coefficients[count - 1].value() * at(point.values, count - 1)
}

pub spec fn Region.holds(self, point: Point) -> Bool {
  point.values.size == @low.size == @high.size
    and every i in 0..point.values.size { @low[i] <= point.values[i] <= @high[i] }
}

pub spec fn Row.value_at(self, point: Point) -> Int {
  dot(@coefficients, point.values, @coefficients.size)
}

pub fn Row.zeros(variable_count: Size) -> Row {
  claim result.floor == 0 and result.coefficients.size == variable_count
  claim every point: Point { result.value_at(point) == 0 }

  Row { coefficients: List.filled(variable_count, 0), floor: 0 }
}

pub fn Row.add(edit self, variable: Int, coefficient: i128) {
  claim @floor == old @floor
  claim every point: Point {
    @value_at(point) == (old self).value_at(point) + coefficient * at(point.values, variable)
  }

  @coefficients[variable] += coefficient
}

// Says that the same sum is at most `floor`.
pub fn Row.negated(self) -> Row {
  claim result.floor == -@floor
  claim every point: Point { result.value_at(point) == -@value_at(point) }

  Row { coefficients: @coefficients.map(coefficient => -coefficient), floor: -@floor }
}

pub spec fn meets(point: Point, rows: [Row]) -> Bool {
  every row in rows { row.value_at(point) >= row.floor }
}

// Returns a lower bound on the cost, times `denominator`.
pub fn least_cost(
  costs: [i128],
  rows: [Row],
  region: Region,
  multiples: [Multiple],
  denominator: Integer,
) -> Integer {
  require region.low.size == costs.size, region.high.size == costs.size
  claim every point: Point {
    if region.holds(point) and meets(point, rows) {
      result.value() <= denominator.value() * dot(costs, point.values, costs.size)
    }
  }

  var remaining = List.filled(costs.size, Integer.from_int(0))
  spec zeros = remaining
  prove every point: Point { big_dot(zeros, point, costs.size) == 0 } by {
    dot_of_zeros(zeros, point, costs.size)
  }

  add_multiple(edit remaining, costs, denominator)
  var taken = Integer.from_int(0)
  for multiple in multiples {
    invariant remaining.size == costs.size
    invariant every point: Point {
      if point.values.size == costs.size and meets(point, rows) {
        taken.value() + big_dot(remaining, point, costs.size)
          <= denominator.value() * dot(costs, point.values, costs.size)
      }
    }

    if multiple.numerator.sign() <= 0 { continue }
    row = rows[multiple.row]

    // A positive multiple of a row that's met is met too.
    prove every point: Point {
      if meets(point, rows) {
        multiple.numerator.value() * row.floor <= multiple.numerator.value() * row.value_at(point)
      }
    }

    add_multiple(edit remaining, row.coefficients, multiple.numerator.neg())
    taken = taken.add(multiple.numerator.mul(Integer.from_i128(row.floor)))
  }

  taken.add(least_in_region(remaining, region))
}

// Whether the multiples show that nothing in the region meets the rows. If anything did, the bound
// on a cost of nothing couldn't be above 0.
pub fn rules_out(rows: [Row], region: Region, multiples: [Multiple]) -> Bool {
  claim every point: Point {
    if result and region.holds(point) { not meets(point, rows) }
  }

  no_costs = List.filled(region.low.size, i128(0))
  least_cost(no_costs, rows, region, multiples, Integer.from_int(0)).sign() > 0
}

fn add_multiple(edit sums: List<Integer>, terms: [i128], factor: Integer) {
  require terms.size == sums.size
  claim sums.size == terms.size
  claim every point: Point {
    big_dot(sums, point, terms.size)
      == big_dot(old sums, point, terms.size)
        + factor.value() * dot(terms, point.values, terms.size)
  } by {
    dot_is_linear(old sums, sums, terms, factor.value(), point, terms.size)
  }

  for i, term in terms {
    if term != 0 { sums[i] = sums[i].add(factor.mul(Integer.from_i128(term))) }
  }
}

fn least_in_region(coefficients: [Integer], region: Region) -> Integer {
  require region.low.size == coefficients.size, region.high.size == coefficients.size
  claim every point: Point {
    if region.holds(point) {
      result.value() <= big_dot(coefficients, point, coefficients.size)
    }
  }

  var least = Integer.from_int(0)
  for i, coefficient in coefficients {
    invariant every point: Point {
      if region.holds(point) { least.value() <= big_dot(coefficients, point, i) }
    }

    corner = if coefficient.sign() < 0 { region.high[i] } else { region.low[i] }
    least = least.add(coefficient.mul(Integer.from_i128(corner)))
  }

  least
}

proof fn dot_of_zeros(zeros: [Integer], point: Point, count: Int) {
  require every zero in zeros { zero.value() == 0 }
  claim big_dot(zeros, point, count) == 0

  if count > 0 { dot_of_zeros(zeros, point, count - 1) }
}

proof fn dot_is_linear(
  before: [Integer],
  after: [Integer],
  terms: [i128],
  factor: Int,
  point: Point,
  count: Int,
) {
  require before.size == after.size == terms.size, count <= terms.size
  require every i in 0..terms.size { after[i].value() == before[i].value() + factor * terms[i] }
  claim big_dot(after, point, count)
    == big_dot(before, point, count) + factor * dot(terms, point.values, count)

  if count > 0 {
    dot_is_linear(before, after, terms, factor, point, count - 1)
  }
}
