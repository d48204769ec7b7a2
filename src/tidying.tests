import ./risk { Risk }
import ./samples
import ./setup { season_of, stock_of, usual_risk }

test "a tidied plan keeps what the gale can use, and the check refuses one that doesn't" {
  var harbor = samples.harbor()
  harbor.supplies[0].on_hand = [14, 0]
  season = season_of(harbor, Risk { ..usual_risk, caution: 10_000 })
  at_quay = each(0, 9, 10, 14)
  (plan, _) = season.price(stock_of(harbor, [[at_quay, 15]]))
  expect gains_nothing_by_keeping(season, plan) == (at_quay >= 10)

  tidy = tidied(season, plan)
  expect tidy.stock.by_supply() == [[10, 15]] and tidy.cost == plan.cost
}
