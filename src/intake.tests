import random
import ./model
import ./samples

test "whole amounts cost what their stock does" (seed: Int) {
  var rng = random.stream(seed, 1)
  problem = samples.stocked(samples.roomy(seed), seed)
  stock = problem.supplies.map(_ => problem.depots.map(_ => rng.below(9)))
  amounts = stock.map(held => held.map(count => F64(count)))
  expect spent_on_fractions(problem, amounts) == F64(model.spent(problem, stock))
}
