import ./risk { Risk }
import ./samples
import ./setup { usual_risk }

fn master_of(problem: Problem, risk: Risk = usual_risk) -> Master {
  from problem

  Master(problem, Weighting(problem.scenarios, risk))
}

const average_only = Risk { ..usual_risk, caution: 0 }

// The harbor's cuts at an empty stock, whose average loss is 5,400.
const harbor_cuts: List<Cut> = [
  Cut { constant: 500_000, savings: [49_500, 46_000] },
  Cut { constant: 900_000, savings: [0, 46_000] },
]

test "it buys nothing until it has learned of a shortage" {
  harbor = samples.harbor()
  var master = master_of(harbor, average_only)
  first = master.propose(master.region([])) else panic("an empty stock fits")
  expect first.bound == 0 and first.point[..2] == [0.0, 0.0]
  expect master.learn(harbor_cuts, first.point).is_near(540_000.0, 0.01)

  // The cheapest way to cover the gale is 500 / 46 pallets on the hill, which leaves 4,000 of the
  // surge's loss.
  second = master.propose(master.region([])) else panic("an empty stock fits")
  expect second.point[1].is_near(500.0 / 46.0, 1e-9) and second.bound == 108_696 + 40_000
  expect master.learn(harbor_cuts, second.point) < 0.01
}

test "a proposal near a center goes no further than the radius" {
  harbor = samples.harbor()
  var master = master_of(harbor, average_only)
  first = master.propose(master.region([])) else panic("an empty stock fits")
  _ = master.learn(harbor_cuts, first.point)

  nearby = master.propose_near([1.0, 3.5], 2.0, Deadline {})
  expect nearby[0].is_near(3.0, 1e-9) and nearby[1].is_near(6.0, 1e-9)
}

test "a region that breaks the budget has no proposal" {
  var harbor = samples.harbor()
  harbor.budget = 200_000
  var master = master_of(harbor)
  quay = Limit { variable: 0, low: 10, high: 18 }
  expect master.propose(master.region([quay, Limit { variable: 1, low: 10, high: 15 }]))?.bound
    == 200_000
  expect master.propose(master.region([quay, Limit { variable: 1, low: 11, high: 15 }])) is none
  expect master.propose(master.region([Limit { variable: 2, low: 21, high: 33 }])) is none
  expect master.propose(master.region([quay, Limit { variable: 2, low: 0, high: 9 }])) is none
}

test "nor has one whose supplies overfill a depot between them" {
  sample = samples.harbor()
  var gale = copy sample.scenarios[0]
  gale.needs = [[10], [10]]
  harbor = Problem { ..sample, supplies: sample.supplies + sample.supplies, scenarios: [gale] }
  var master = master_of(harbor)
  water = Limit { variable: slot_of(harbor, 0, 1), low: 8, high: 10 }
  more = each(7, 8)
  region = master.region([water, Limit { variable: slot_of(harbor, 1, 1), low: more, high: 10 }])
  expect (master.propose(region) is none) == (more == 8)
}

test "nor has one that buys more than the depots hold between them" {
  sample = samples.harbor()
  var gale = copy sample.scenarios[0]
  gale.needs = [[30], [30]]
  supplies = sample.supplies + sample.supplies
  harbor = Problem { ..sample, budget: 900_000, supplies, scenarios: [gale] }
  var master = master_of(harbor)
  water = Limit { variable: purchase_of(harbor, 0), low: 18, high: 30 }
  more = each(17, 18)
  region = master.region([water, Limit { variable: purchase_of(harbor, 1), low: more, high: 30 }])
  expect (master.propose(region) is none) == (more == 18)
}

test "a region's moves count against the budget, and its own pallets don't" {
  var harbor = samples.harbor()
  harbor.supplies[0].on_hand = [12, 0]
  harbor.move_cost = 3000
  harbor.budget = 30_000
  var master = master_of(harbor)
  quay = Limit { variable: 0, low: 2, high: 18 }
  expect master.propose(master.region([quay, Limit { variable: 1, low: 10, high: 15 }]))?.bound
    == 30_000
  expect master.propose(master.region([quay, Limit { variable: 1, low: 11, high: 15 }])) is none
  expect master.propose(master.region([Limit { variable: 0, low: 13, high: 18 }]))?.bound == 10_000
}
