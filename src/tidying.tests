import ./risk { Risk, Weighting }
import ./rounding
import ./samples

test "a tidied plan keeps what the gale can use, and the check refuses one that doesn't" {
  var harbor = samples.harbor()
  harbor.supplies[0].on_hand = [14, 0]
  season = Season(harbor, Weighting(harbor.scenarios, Risk { caution: 10_000, worst: 1000 }))
  at_quay = each(0, 9, 10, 14)
  (plan, _) = season.price(rounding.round_to_pallets(harbor, [[F64(at_quay), 15.0]]))
  expect gains_nothing_by_keeping(season, plan) == (at_quay >= 10)

  tidy = tidied(season, plan)
  expect tidy.stock.by_supply() == [[10, 15]] and tidy.cost == plan.cost
}
