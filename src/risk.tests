import random
import ./model
import ./problem { max_total, max_total_weight }
import ./samples

test "the worst share can take part of a scenario" {
  scenarios = samples.harbor().scenarios  // Their weights are 0.9 and 0.1.
  expect Weighting(scenarios, Risk { caution: 0, worst: 1000 }).blend([100, 1100]) == 200
  expect Weighting(scenarios, Risk { caution: whole, worst: 1000 }).blend([100, 1100]) == 1100
  expect Weighting(scenarios, Risk { caution: whole, worst: 2000 }).blend([100, 1100]) == 600
  expect Weighting(scenarios, Risk { caution: 5000, worst: 2000 }).blend([100, 1100]) == 400
}

test "a hundredth of a percent counts" {
  scenarios = samples.harbor().scenarios
  losses = [0, 100_000_000]
  expect Weighting(scenarios, Risk { caution: 1, worst: 1000 }).blend(losses) == 10_009_000
  expect Weighting(scenarios, Risk { caution: whole, worst: 1001 }).blend(losses) == 99_900_100
}

test "the largest weights and losses fit" {
  var scenarios = samples.harbor().scenarios
  scenarios[0].weight = max_total_weight - 1
  scenarios[1].weight = 1
  risk = Risk { caution: each(0, 1, whole), worst: each(1, whole) }
  expect Weighting(scenarios, risk).blend([max_total, max_total]) == max_total
  expect Weighting(scenarios, risk).blend([max_total, 0]) == max_total
}

test "the blend matches the model" (seed: Int) {
  tiny = samples.tiny(seed)
  var rng = random.stream(seed, 1)
  losses = tiny.scenarios.map(_ => rng.below(5) * 37)
  caution = rng.between(0, whole)
  worst = rng.between(1, whole)
  expect Weighting(tiny.scenarios, Risk { caution, worst }).blend(losses)
    == model.blend(tiny, losses, caution, worst)
}

test "it does so for the largest weights and losses" (seed: Int) {
  var tiny = samples.tiny(seed), rng = random.stream(seed, 1)
  for edit scenario in tiny.scenarios { scenario.weight = rng.between(1, max_total_weight / 4) }
  losses = tiny.scenarios.map(_ => rng.between(0, max_total))
  caution = [1, whole - 1, rng.below(whole)][rng.below(3)]
  worst = [1, whole - 1, rng.between(1, whole)][rng.below(3)]
  expect Weighting(tiny.scenarios, Risk { caution, worst }).blend(losses)
    == model.blend(tiny, losses, caution, worst)
}
