import random
import ./model
import ./rounding
import ./samples
import ./setup { season_of, stock_of }

test "stock in a lost depot stays there" {
  harbor = samples.harbor()
  (plan, _) = season_of(harbor).price(stock_of(harbor, [[15, 12]]))
  expect respond(harbor, plan, 1) == Response {
    deliveries: [Delivery { supply: 0, depot: 1, town: 0, pallets: 12, route: :by_road([1]) }],
    shortages: [[6]],
  }
}

test "any stock's deliveries pass the audit, and lose what the model says" (seed: Int) {
  tiny = each(samples.tiny(seed), samples.airlifted(samples.tiny(seed), seed))
  var rng = random.stream(seed, 1)
  amounts = tiny.supplies.map(_ => tiny.depots.map(_ => rng.float() * 3.0))
  (plan, _) = season_of(tiny).price(rounding.round_to_pallets(tiny, amounts))
  for index, scenario in tiny.scenarios {
    response = respond(tiny, plan, index)
    expect response.loss(tiny) == model.loss(tiny, scenario, plan.stock.by_supply())
    for Delivery { depot, town, route, .. } in response.deliveries {
      expect (route is :by_air) == model.is_flown(tiny, scenario, depot, town)
    }
  }
}
