import ./problem { Depot, Scenario, Supply }
import ./samples

// The harbor has two slots, and then one purchase.
const region = Region { low: [0, 0, 0], high: [18, 15, 33] }

fn split(brancher: Brancher, point: [F64]) -> [Branch; 2] {
  brancher.split(region, [], point) else panic("the region has many plans")
}

test "a purchase is split before a slot, on either side of its fraction" {
  [down, up] = split(Brancher(samples.harbor(), []), [1.5, 2.6, 4.1])
  expect down.narrowing == :limit(Limit { variable: 2, low: 0, high: 4 })
  expect up.narrowing == :limit(Limit { variable: 2, low: 5, high: 33 })
}

test "a purchase loses its place once its splits have gained too little of the gap" {
  var brancher = Brancher(samples.harbor(), [])
  point = [1.5, 2.0, 3.5]
  for _ in 0..trusted_halves / 2 {
    halves = brancher.split(region, [], point, gap: 1_000_000) else panic("it has many plans")
    for branch in halves {
      expect branch.amount == 2
      brancher.record(branch, 100)
    }
  }

  // The slot hasn't been tried, so it also has to wait its turn.
  (gap, is_turn, amount) = each((1900, true, 2), (2100, true, 0), (2100, false, 2))
  brancher.halves_tried = splits_per_experiment + if is_turn { 0 } else { 1 }
  expect brancher.split(region, [], point, gap) is some([down, _]) and down.amount == amount
}

test "each slot is tried, and then the one that gained more is preferred" {
  var brancher = Brancher(samples.harbor(), [])
  for (variable, gain) in [(0, 5), (1, 900)] {
    for branch in split(brancher, [1.5, 2.3, 4.0]) {
      expect branch.narrowing is :limit(limit) and limit.variable == variable
      brancher.record(branch, gain)
    }
  }

  expect split(brancher, [1.5, 2.3, 4.0])[0].narrowing is :limit(limit) and limit.variable == 1
}

test "a region is split even at a whole point, until it has only one plan" {
  brancher = Brancher(samples.harbor(), [])
  expect split(brancher, [18.0, 15.0, 33.0])
    .all(half => half.narrowing is :limit(limit) and limit.low <= limit.high)
  expect brancher.split(Region { low: [3, 4, 0], high: [3, 4, 33] }, [], [3.0, 4.0, 7.5]) is none
}

test "an island's sum is split, but after a purchase and never twice in one place" {
  sample = samples.harbor()
  harbor = Problem {
    ..sample,
    supplies: [Supply { ..sample.supplies[0], on_hand: [0, 0, 0] }],
    depots: sample.depots + [Depot { name: "Barn", space: 9 }],
  }

  brancher = Brancher(harbor, [[0], [0, 2], [0, 1, 2]])
  wide = Region { low: [0, 0, 0, 0], high: [9, 9, 9, 27] }
  at_most = Row { coefficients: [-1, 0, -1, 0], floor: -4 }
  at_least = Row { coefficients: [1, 0, 1, 0], floor: 5 }
  point = [1.25, 2.0, 3.25, 7.0]
  expect narrowings(brancher, wide, [], point)
    == [:row(Frozen.of(at_most)), :row(Frozen.of(at_least))]
  expect narrowings(brancher, wide, [each(at_most, at_least)], point)[0] is :limit(_)
  expect narrowings(brancher, wide, [], [1.5, 2.0, 3.0, 6.5])[0]
    == :limit(Limit { variable: 3, low: 0, high: 6 })
}

test "what's spent is split where the budget ends with less than any plan could spend" {
  sample = samples.harbor()
  food = Supply { ..sample.supplies[0], cost: 15_000 }
  scenarios = sample.scenarios.map(each => Scenario { ..each, needs: each.needs + each.needs })
  harbor = Problem { ..sample, budget: 102_500, supplies: sample.supplies + [food], scenarios }

  // That's 20 and a half units of 50, where water costs 2 and food 3.
  wide = Region { low: List.filled(6, 0), high: List.filled(6, 9) }
  at_most = Row { coefficients: [0, 0, 0, 0, -2, -3], floor: -20 }
  expect narrowings(Brancher(harbor, []), wide, [], [4.25, 0.0, 4.0, 0.0, 4.25, 4.0])[0]
    == :row(Frozen.of(at_most))
}

fn narrowings(brancher: Brancher, within: Region, rows: [Row], point: [F64]) -> List<Narrowing> {
  both = brancher.split(within, rows, point) else panic("the region has many plans")
  both.map(half => half.narrowing)
}
