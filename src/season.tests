import ./risk { Risk }
import ./rounding
import ./samples

test "a plan costs its price and its blended loss" {
  harbor = samples.harbor()
  season = Season(harbor, Weighting(harbor.scenarios, Risk { caution: 5000, worst: 1000 }))
  (plan, cuts) = season.price(rounding.round_to_pallets(harbor, [[4.0, 12.0]]))

  // The gale loses 4 * 5 + 6 * 40, and the surge 12 * 40 + 6 * 500. Their average is 582.
  expect plan.losses == [26_000, 348_000]
  expect plan.cost == 160_000 + (58_200 + 348_000) / 2
  expect cuts.map(cut => cut.savings) == [[3500, 0], [0, 46_000]]
  expect season.cuts_at([[4.5, 11.25]]) == cuts
}

test "a plan without its idle pallets loses the same, and doesn't pay for them" {
  harbor = samples.harbor()
  season = Season(harbor, Weighting(harbor.scenarios, Risk { caution: 5000, worst: 1000 }))
  (plan, _) = season.price(rounding.round_to_pallets(harbor, [[13.0, 12.0]]))
  lean = season.without_idle_pallets(plan)
  expect lean.stock.by_supply() == [[10, 12]]
  expect lean.losses == plan.losses and lean.cost == plan.cost - 30_000
}

test "the check refuses an idle pallet, whichever scenario is said to miss it" {
  harbor = samples.harbor()
  season = Season(harbor, Weighting(harbor.scenarios, Risk { caution: 5000, worst: 1000 }))
  at_quay = each(10, 11)
  missed_in: Size? = each(0, 1, none)
  (plan, _) = season.price(rounding.round_to_pallets(harbor, [[F64(at_quay), 12.0]]))
  needs: List<Need> = [Need { pallets: at_quay, missed_in }, Need { pallets: 12, missed_in: 1 }]
  expect season.misses_every_pallet(plan, [needs]) == (at_quay == 10 and missed_in == 0)
}

test "a tidied plan keeps what the gale can use, and the check refuses one that doesn't" {
  var harbor = samples.harbor()
  harbor.supplies[0].on_hand = [14, 0]
  season = Season(harbor, Weighting(harbor.scenarios, Risk { caution: 10_000, worst: 1000 }))
  at_quay = each(0, 9, 10, 14)
  (plan, _) = season.price(rounding.round_to_pallets(harbor, [[F64(at_quay), 15.0]]))
  expect season.gains_nothing_by_keeping(plan) == (at_quay >= 10)

  tidy = season.tidied(plan)
  expect tidy.stock.by_supply() == [[10, 15]] and tidy.cost == plan.cost
}
