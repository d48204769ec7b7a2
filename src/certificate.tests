// The bound on x + y, for x up to 1, y up to 9 and 2x + y at least 4, with the row's multiple in
// tenths. The true least cost is 3.
fn tenths_of_bound(tenths: Int) -> Int? {
  rows = [Row { coefficients: [2, 1], floor: 4 }]
  multiples = [Multiple { row: 0, numerator: Integer.from_int(tenths) }]
  region = Region { low: [0, 0], high: [1, 9] }
  least_cost([1, 1], rows, region, multiples, Integer.from_int(10)).to_int()
}

expect tenths_of_bound(10) == 30

test "a wrong multiple only weakens the bound" {
  expect tenths_of_bound(9) == 28
  expect tenths_of_bound(11) == 23
  expect tenths_of_bound(-5) == 0
}
