import random
import ./model
import ./samples

fn any_stock(tiny: Problem, edit rng: random.Rng) -> List<List<Int>> {
  tiny.supplies.map(_ => tiny.depots.map(_ => rng.below(4)))
}

test "a shortage teaches that more is worth storing, but not in a lost depot" {
  harbor = samples.harbor()
  outcome = Disaster(harbor, harbor.scenarios[1]).respond([[20, 10]])
  expect outcome.loss == 10 * 4000 + 8 * 50_000
  expect outcome.cut == Cut { constant: 18 * 50_000, savings: [0, 46_000] }
}

test "half a pallet can be tried" {
  harbor = samples.harbor()
  outcome = Disaster(harbor, harbor.scenarios[1]).respond([[0, 1]], parts: 2)
  expect outcome.loss == 4000 + 35 * 50_000
  expect outcome.cut.loss_at([0.0, 0.5]) * 2.0 == F64(outcome.loss)
}

test "the loss matches the model, and no cut overstates another stock's loss" (seed: Int) {
  tiny = each(samples.tiny(seed), samples.airlifted(samples.tiny(seed), seed))
  var rng = random.stream(seed, 1)
  stock = any_stock(tiny, edit rng)
  other = any_stock(tiny, edit rng)
  amounts = other.flat_map(held => held.map(count => F64(count)))
  for scenario in tiny.scenarios {
    disaster = Disaster(tiny, scenario)
    expect disaster.respond(stock).loss == model.loss(tiny, scenario, stock)

    cut = disaster.respond(stock, parts: rng.between(1, 3)).cut
    expect cut.loss_at(amounts) <= F64(model.loss(tiny, scenario, other))
  }
}
