import ./samples

// The harbor has two slots, and then one purchase.
const region = Region { low: [0, 0, 0], high: [18, 15, 33] }

fn halves(brancher: Brancher, point: [F64]) -> [Branch; 2] {
  brancher.split(region, point) else panic("the region has many plans")
}

test "a purchase is split before a slot, on either side of its fraction" {
  [down, up] = halves(Brancher(samples.harbor()), [1.5, 2.6, 4.1])
  expect down.limit == Limit { variable: 2, low: 0, high: 4 }
  expect up.limit == Limit { variable: 2, low: 5, high: 33 }
}

test "each slot is tried, and then the one that gained more is preferred" {
  var brancher = Brancher(samples.harbor())
  for (variable, gain) in [(0, 5), (1, 900)] {
    for branch in halves(brancher, [1.5, 2.3, 4.0]) {
      expect branch.limit.variable == variable
      brancher.record(branch, gain)
    }
  }

  expect halves(brancher, [1.5, 2.3, 4.0])[0].limit.variable == 1
}

test "a region is split even at a whole point, until it has only one plan" {
  brancher = Brancher(samples.harbor())
  expect halves(brancher, [18.0, 15.0, 33.0]).all(half => half.limit.low <= half.limit.high)
  expect brancher.split(Region { low: [3, 4, 0], high: [3, 4, 33] }, [3.0, 4.0, 7.5]) is none
}
