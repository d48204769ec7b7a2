import random
import ./model
import ./risk { Risk, Weighting }
import ./rounding
import ./samples
import ./season { Season }

fn plan_for(problem: Problem, amounts: [List<F64>]) -> Plan {
  season = Season(problem, Weighting(problem.scenarios, Risk { caution: 0, worst: 1 }))
  season.price(rounding.round_to_pallets(problem, amounts)).0
}

test "stock in a lost depot stays there" {
  harbor = samples.harbor()
  expect respond(harbor, plan_for(harbor, [[15.0, 12.0]]), 1) == Response {
    deliveries: [Delivery { supply: 0, depot: 1, town: 0, pallets: 12, route: :by_road([1]) }],
    shortages: [[6]],
  }
}

test "any stock's deliveries pass the audit, and lose what the model says" (seed: Int) {
  tiny = each(samples.tiny(seed), samples.airlifted(samples.tiny(seed), seed))
  var rng = random.stream(seed, 1)
  plan = plan_for(tiny, tiny.supplies.map(_ => tiny.depots.map(_ => rng.float() * 3.0)))
  for index, scenario in tiny.scenarios {
    response = respond(tiny, plan, index)
    expect response.loss(tiny) == model.loss(tiny, scenario, plan.stock.by_supply())
    for Delivery { depot, town, route, .. } in response.deliveries {
      expect (route is :by_air) == model.is_flown(tiny, scenario, depot, town)
    }
  }
}
