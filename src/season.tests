import ./samples
import ./setup { season_of, stock_of }

test "a plan costs its price and its blended loss" {
  harbor = samples.harbor()
  season = season_of(harbor)
  (plan, cuts) = season.price(stock_of(harbor, [[4, 12]]))

  // The gale loses 4 * 5 + 6 * 40, and the surge 12 * 40 + 6 * 500. Their average is 582.
  expect plan.losses == [26_000, 348_000]
  expect plan.cost == 160_000 + (58_200 + 348_000) / 2
  expect cuts.map(cut => cut.savings) == [[3500, 0], [0, 46_000]]
  expect season.cuts_at([[4.5, 11.25]]) == cuts
}
