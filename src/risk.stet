// Weighs the scenarios' average loss against the average of their worst losses, which is known as
// the conditional value at risk.
part risk_proof

import ./problem { Scenario }
import ./sums { at, greatest }

// 100%, in hundredths of a percent.
pub const whole = 10_000

pub data Risk {
  // How much the worst losses count. The average loss counts for the rest.
  caution: Int where 0 <= it <= whole,

  // How much of the scenarios' total weight counts as the worst.
  worst: Int where 1 <= it <= whole,
}

// The blended loss, rounded up to a whole cent. Each unit of weight is cut into `whole` equally
// likely slivers, so that the worst share is a whole number of them.
pub spec fn blended_loss(weights: [Int], risk: Risk, losses: [Int]) -> Int {
  opaque
  count = weights.sum()
  worst_count = count * risk.worst
  total = range_list(0, weights.size).sum(i => at(weights, i) * at(losses, i))
  worst_total = total_of_worst(slivers_of(weights), losses, worst_count)

  // This is (whole - caution) / whole of total / count, plus caution / whole of worst_total /
  // worst_count.
  numerator = (whole - risk.caution) * risk.worst * total + risk.caution * worst_total
  numerator.ceil_div(max(whole * worst_count, 1))
}

spec fn slivers_of(weights: [Int]) -> [Int] { weights.map(weight => weight * whole) }

// What `count` slivers lose in all, if each in turn is the worst that's left.
spec fn total_of_worst(slivers: [Int], losses: [Int], count: Int) -> Int {
  decreases count

  if count <= 0 { return 0 }
  worst = worst_left(slivers, losses, slivers.size) else return 0
  at(losses, worst)
    + total_of_worst(slivers.with_item_at(worst, slivers[worst] - 1), losses, count - 1)
}

// Of the first `count` scenarios, one with the greatest loss among those that have a sliver left.
spec fn worst_left(slivers: [Int], losses: [Int], count: Int) -> Int? {
  claim if result is some(worst) { 0 <= worst < count and at(slivers, worst) > 0 }
  claim every i in 0..count {
    if at(slivers, i) > 0 { result is some(worst) and at(losses, i) <= at(losses, worst) }
  }

  if count <= 0 { return none }
  earlier = worst_left(slivers, losses, count - 1)
  if at(slivers, count - 1) <= 0 { return earlier }
  if earlier is some(i) and at(losses, i) >= at(losses, count - 1) { i } else { count - 1 }
}

pub spec fn weights_of(scenarios: [Scenario]) -> [Int] {
  scenarios.map(scenario => Int(scenario.weight))
}

// A scenario counts for `base`, and for up to `extra` more while it's among the worst.
pub data Share { base: i128, extra: i128 }

// Rockafellar and Uryasev showed that the blended loss, times `scale`, is the least value over all
// thresholds of
//
//     tail * threshold + the sum over scenarios of base * loss + extra * max(loss - threshold, 0)
pub type Weighting {
  pub readonly shares: List<Share>,
  pub readonly tail: i128,
  pub readonly scale: i128,
  pub readonly risk: Risk,
  pub readonly weights: ProofOnly<List<Int>>,
}
  claim every share in @shares { share.base >= 0 and share.extra >= 0 }
  claim @shares.size == @weights.size and every weight in @weights { weight > 0 }
  claim every i, share in @shares {
    share.base == @weights[i] * (whole - @risk.caution) * @risk.worst
      and share.extra == @weights[i] * @risk.caution * whole
  }
  claim @tail == @weights.sum() * @risk.caution * @risk.worst
  claim @scale == @weights.sum() * whole * @risk.worst

// One scenario's term in that formula.
pub spec fn Weighting.term(self, scenario: Int, loss: Int, threshold: Int) -> Int {
  share = @shares.get(scenario) else return 0
  share.base * loss + share.extra * max(loss - threshold, 0)
}

pub spec fn Weighting.formula(self, losses: [Int], threshold: Int) -> Int {
  @tail * threshold + range_list(0, @shares.size).sum(i => @term(i, at(losses, i), threshold))
}

pub fn Weighting.new(scenarios: [Scenario], risk: Risk) -> Weighting {
  claim result.weights == weights_of(scenarios) and result.risk == risk

  total_weight = scenarios.sum(scenario => i128(scenario.weight))
  Weighting {
    shares: scenarios.map(scenario => Share {
      base: i128(scenario.weight) * (whole - risk.caution) * risk.worst,
      extra: i128(scenario.weight) * risk.caution * whole,
    }),
    tail: total_weight * risk.caution * risk.worst,
    scale: total_weight * whole * risk.worst,
    risk,
    weights: proof_only(weights_of(scenarios)),
  }
}

// The threshold at which the formula is least, which is the mildest of the worst losses.
pub fn Weighting.threshold(self, losses: [Int]) -> Int {
  require losses.size == @shares.size
  claim @extra_above(losses, result) <= @tail <= @extra_above(losses, result - 1)

  order = List.filled_by(losses.size, i => i).sorted_by(i => -losses[i])
  prove List.filled_by(losses.size, i => i) == range_list(0, losses.size)
  prove is_permutation(order, range_list(0, losses.size))
  var missing = @tail
  for done, scenario in order {
    invariant 0 <= missing == @tail - order[..done].sum(i => @extra_of(i))

    missing -= @shares[scenario].extra
    if missing <= 0 {
      proof ranks_around(self, losses, order, done)
      return losses[scenario]
    }
  }

  panic("the worst scenarios weigh no more than all of them")
}

// The blended loss, rounded up to a whole cent.
pub fn Weighting.blend(self, losses: [Int]) -> Int {
  require losses.size == @shares.size
  claim result == blended_loss(@weights, @risk, losses)

  threshold = @threshold(losses)
  var total = @tail * threshold
  for scenario, loss in losses {
    invariant total
      == @tail * threshold + range_list(0, scenario).sum(i => @term(i, at(losses, i), threshold))

    Share { base, extra } = @shares[scenario]
    total += base * loss + extra * max(loss - threshold, 0)
  }

  proof formula_is_least(self, losses, threshold)
  Int((total + @scale - 1).floor_div(@scale))
}
