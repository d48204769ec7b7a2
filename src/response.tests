import ./samples

test "a loss counts each pallet that's driven, flown or short" {
  harbor = Problem { ..samples.harbor(), airlift_cost: 20_000 }
  driven = Delivery { supply: 0, depot: 1, town: 0, pallets: 2, route: :by_road([1]) }
  flown = Delivery { ..driven, pallets: 3, route: :by_air }
  expect Response { deliveries: [driven, flown], shortages: [[5]] }.loss(harbor)
    == 2 * 4000 + 3 * 20_000 + 5 * 50_000
}
