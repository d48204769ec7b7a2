import ./samples

test "the largest remainder is rounded up first, and the total is kept" {
  harbor = samples.harbor()
  expect round_to_pallets(harbor, [[3.4, 4.6]]).by_supply() == [[3, 5]]
  expect round_to_pallets(harbor, [[3.3, 4.3]]).by_supply() == [[4, 4]]
  expect round_to_pallets(harbor, [[2.9999999, 4.0000001]]).by_supply() == [[3, 4]]
}

test "rounding up never passes the budget or a depot's space" {
  var harbor = samples.harbor()
  expect round_to_pallets(harbor, [[20.9, 1.2]]).by_supply() == [[20, 2]]

  harbor.budget = 79_999
  expect round_to_pallets(harbor, [[3.5, 4.49]]).by_supply() == [[3, 4]]
}
