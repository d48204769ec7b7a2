import clock { FakeClock }
import random

test "it finds a corner, and follows it as rows and bounds change" {
  var simplex = Simplex([1.0, 1.0])
  simplex.add_row(Row { coefficients: [1.0, 0.0], floor: -5.0 })
  simplex.add_row(Row { coefficients: [2.0, 1.0], floor: 4.0 })
  expect simplex.solve([0.0, 0.0], [9.0, 9.0]) is :solved and simplex.point == [2.0, 0.0]
  expect simplex.tight_rows() == [(1, 0.5)]

  simplex.swap_remove_row(0)
  expect simplex.solve([0.0, 0.0], [1.0, 9.0]) is :solved and simplex.point == [1.0, 2.0]
  expect simplex.tight_rows() == [(0, 1.0)]
  expect simplex.solve([0.0, 0.0], [1.0, 1.0]) == :conflict([(0, 1.0)])
}

// Each look at the clock takes a millisecond, and each of the rows takes a pivot.
test "it stops when its time is up, and can carry on from there"
    with Clock = FakeClock { step: 1 } {
  var simplex = Simplex([1.0; 3])
  for coefficients in [[1.0, 0.0, 0.0], [0.0, 1.0, 0.0], [0.0, 0.0, 1.0]] {
    simplex.add_row(Row { coefficients, floor: 1.0 })
  }

  pivots = each(0..3)
  deadline = Deadline { ..Deadline.after(1ms * (pivots + 1)), work_between_looks: 1 }
  expect simplex.solve([0.0; 3], [9.0; 3], deadline) is :out_of_time
  expect simplex.tight_rows().size == pivots

  simplex.invert_basis()
  expect simplex.solve([0.0; 3], [9.0; 3]) is :solved and simplex.point == [1.0; 3]
}

test "each answer is feasible, and its prices show that it's the cheapest" (seed: Int) {
  expect_cheapest_answers(seed)
}

test "that's so when some rows are put first too" (seed: Int) {
  expect_cheapest_answers(seed, first_rows: each(0, 6))
}

test "that's so with many variables, few of which are in any row" (seed: Int) {
  expect_cheapest_answers(seed, spread: 12)
}

test "a row that's no longer watched still has to be met" {
  var simplex = Simplex([1.0])
  for floor in 0..2 * most_watched_slack_rows {
    simplex.add_row(Row { coefficients: [-1.0], floor: -F64(floor + 5) })
  }

  expect simplex.solve([0.0], [999.0]) is :solved and not simplex.rows[0].is_watched
  expect simplex.solve([6.0], [999.0]) == :conflict([(0, 1.0)])
}

test "a rounding error isn't taken for a conflict" { expect_cheapest_answers(1_048_580) }

// Like a master whose cuts say that free pallets could cover every loss, if they're placed just so.
test "it finds its way when every price is zero" {
  var rng = random.new(each(0..3))
  inside = List.filled_by(100, _ => rng.float())
  var simplex = Simplex(inside.map(_ => 0.0))
  for _ in 0..300 {
    size = 10.0.powi(-rng.below(4))
    coefficients = inside.map(_ => size * (rng.float() - 0.5))
    simplex.add_row(Row { coefficients, floor: dot(coefficients, inside) })
  }

  expect simplex.solve(inside.map(_ => 0.0), inside.map(_ => 1.0)) is :solved
}

// A row has about one variable in every `spread`.
fn expect_cheapest_answers(seed: Int, first_rows: Int? = none, spread: Int = 1) {
  var rng = random.new(seed)
  size = spread * rng.between(1, 8)
  costs = List.filled_by(size, _ => F64(rng.below(4)))
  inside = costs.map(_ => F64(rng.below(5)))  // Every row and box allows this point.
  var simplex = Simplex(costs)
  for round in 0..20 {
    if round == first_rows { simplex.put_rows_first() }
    coefficients = costs.map(_ => {
      if spread > 1 and rng.below(spread) > 0 { 0.0 } else { F64(rng.between(-3, 3)) }
    })

    simplex.add_row(Row { coefficients, floor: dot(coefficients, inside) - F64(rng.below(3)) })
    low = inside.map(value => value - F64(rng.below(4)))
    high = inside.map(value => value + F64(rng.below(4)))
    if round % 5 == 4 { simplex.invert_basis() }
    expect simplex.solve(low, high) is :solved
    expect simplex.rows.all(row => dot(row.coefficients, simplex.point) >= row.floor - 1e-8)

    var reduced = copy costs, bound = 0.0
    for (index, price) in simplex.tight_rows() {
      expect price >= 0.0
      add_scaled(edit reduced, simplex.rows[index].coefficients, -price)
      bound += price * simplex.rows[index].floor
    }

    for i, cost in reduced {
      expect low[i] - 1e-8 <= simplex.point[i] <= high[i] + 1e-8
      bound += min(cost * low[i], cost * high[i])
    }

    expect (dot(costs, simplex.point) - bound).abs() < 1e-8
  }
}
