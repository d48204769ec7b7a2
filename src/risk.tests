import random
import ./model
import ./problem { max_total, max_total_weight }
import ./samples

test "the worst share can take part of a scenario" {
  scenarios = samples.harbor().scenarios  // Their weights are 0.9 and 0.1.
  expect Weighting(scenarios, Risk { caution: 0, worst: 1000 }).blend([100, 1100]) == 200
  expect Weighting(scenarios, Risk { caution: whole, worst: 1000 }).blend([100, 1100]) == 1100
  expect Weighting(scenarios, Risk { caution: whole, worst: 2000 }).blend([100, 1100]) == 600
  expect Weighting(scenarios, Risk { caution: 5000, worst: 2000 }).blend([100, 1100]) == 400
}

test "the largest weights and losses fit" {
  var scenarios = samples.harbor().scenarios
  scenarios[0].weight = max_total_weight - 1
  scenarios[1].weight = 1
  risk = Risk { caution: each(0, 1, whole), worst: each(1, whole) }
  expect Weighting(scenarios, risk).blend([max_total, max_total]) == max_total
  expect Weighting(scenarios, risk).blend([max_total, 0]) == max_total
}

test "the blend matches the model" (seed: Int) {
  tiny = samples.tiny(seed)
  var rng = random.stream(seed, 1)
  losses = tiny.scenarios.map(_ => rng.below(5) * 37)
  caution = rng.between(0, 100)
  worst = rng.between(1, 100)
  weighting = Weighting(tiny.scenarios, Risk { caution: caution * 100, worst: worst * 100 })
  expect weighting.blend(losses) == model.blend(tiny, losses, caution, worst)
}
