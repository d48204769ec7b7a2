// Decides whether a plan may be called optimal.

// A share of a plan's cost, in millionths.
pub type Gap = Int where 0 <= it <= 1_000_000

// In cents: no plan costs less than `lower`, and the best one that's known costs `upper`.
pub data Bounds { lower: Int, upper: Int } where 0 <= lower <= upper

// The most that another plan could save, rounded up.
pub fn Bounds.gap(self) -> Gap {
  claim (@upper - @lower) * 1_000_000 <= result * @upper
  claim result == 0 or (@upper - @lower) * 1_000_000 > (result - 1) * @upper

  if @lower == @upper { return 0 }
  Int((i128(@upper - @lower) * 1_000_000 + @upper - 1) / @upper)
}

pub fn Bounds.agree_within(self, tolerance: Gap) -> Bool {
  claim result == ((@upper - @lower) * 1_000_000 <= tolerance * @upper)

  // Whatever the best plan costs, settling for this one wastes no more than the tolerance.
  claim every best in @lower..=@upper {
    if result { (@upper - best) * 1_000_000 <= tolerance * @upper }
  }

  @gap() <= tolerance
}

test "one cent too many is outside the tolerance" {
  expect Bounds { lower: 9900, upper: 10_000 }.agree_within(10_000)
  expect not Bounds { lower: 9899, upper: 10_000 }.agree_within(10_000)
  expect not Bounds { lower: 999_999_999_999, upper: 1_000_000_000_000 }.agree_within(0)
  expect Bounds { lower: 0, upper: 0 }.agree_within(0)
}
