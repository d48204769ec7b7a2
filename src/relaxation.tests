test "the bound is rounded up, but a rounding error never pushes it past the true cost" {
  variables = [Variable { cost: 7, unit: 1.0 }, Variable { cost: 70, unit: 1000.0 }]
  region = Region { low: [0, 0], high: [100, 100] }
  var relaxation = Relaxation(variables, 7)
  relaxation.add_rule(Row { coefficients: [3, 1], floor: 30 })
  expect relaxation.solve(region)?.bound.to_int() == 10

  relaxation.add_cut(Row { coefficients: [3, 1], floor: 31 })
  solution = relaxation.solve(region) else panic("the rows can be met")
  expect solution.bound.to_int() == 11 and solution.point[0].is_near(31.0 / 3.0, 1e-9)
}

test "slack cuts are forgotten, while rules and tight cuts stay" {
  var relaxation = Relaxation([Variable { cost: 1, unit: 1.0 }], 1)
  relaxation.add_cut(Row { coefficients: [1], floor: 2 })
  relaxation.add_rule(Row { coefficients: [1], floor: 1 })
  relaxation.add_cut(Row { coefficients: [1], floor: 3 })
  for _ in 0..=most_idle_solves + 1 {
    expect relaxation.solve(Region { low: [0], high: [9] })?.bound.to_int() == 3
  }

  expect relaxation.rows.map(row => row.floor).sorted() == [1, 3]
}

test "rows that conflict in a region leave it with no solution, and don't spoil the next" {
  var relaxation = Relaxation([Variable { cost: 1, unit: 1.0 }; 2], 1)
  relaxation.add_rule(Row { coefficients: [1, -1], floor: 2 })
  relaxation.add_rule(Row { coefficients: [-1, -1], floor: -10 })
  expect relaxation.solve(Region { low: [0, 5], high: [9, 9] }) is none
  expect relaxation.solve(Region { low: [0, 4], high: [9, 9] })?.bound.to_int() == 10
}

test "an extra row counts for one solve, and a cut that it makes tight is kept" {
  variables = [Variable { cost: 1, unit: 1.0 }, Variable { cost: 1, unit: 1.0 }]
  region = Region { low: [0, 0], high: [9, 9] }
  var relaxation = Relaxation(variables, 1)
  relaxation.add_cut(Row { coefficients: [-1, 1], floor: -2 })
  for _ in 0..=most_idle_solves + 1 {
    expect relaxation.solve(region, [Row { coefficients: [1, 0], floor: 5 }])?.bound.to_int() == 8
  }

  expect relaxation.solve(region, [Row { coefficients: [1, -1], floor: 3 }]) is none
  expect relaxation.solve(region)?.bound.to_int() == 0
}
