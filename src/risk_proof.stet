// Why Rockafellar and Uryasev's formula gives the blended loss.
part of risk

spec fn Weighting.extra_of(self, scenario: Int) -> Int { @shares.get(scenario)?.extra else 0 }

pub spec fn Weighting.extra_above(self, losses: [Int], threshold: Int) -> Int {
  range_list(0, @shares.size).sum(i => if at(losses, i) > threshold { @extra_of(i) } else { 0 })
}

// How many slivers lose more than the threshold.
spec fn slivers_above(slivers: [Int], losses: [Int], threshold: Int) -> Int {
  range_list(0, slivers.size).sum(i => if at(losses, i) > threshold { at(slivers, i) } else { 0 })
}

// What they lose beyond it.
spec fn excess(slivers: [Int], losses: [Int], threshold: Int) -> Int {
  range_list(0, slivers.size).sum(i => at(slivers, i) * max(at(losses, i) - threshold, 0))
}

// In order of falling loss, the scenarios above one come before it, and those below it come after.
proof fn ranks_around(weighting: Weighting, losses: [Int], order: [Int], rank: Int) {
  require is_permutation(order, range_list(0, weighting.shares.size)), 0 <= rank < order.size
  require every i in 0..order.size, j in i..order.size {
    at(losses, order[i]) >= at(losses, order[j])
  }

  claim weighting.extra_above(losses, at(losses, order[rank]))
    <= order[..rank].sum(i => weighting.extra_of(i))
  claim order[..rank + 1].sum(i => weighting.extra_of(i))
    <= weighting.extra_above(losses, at(losses, order[rank]) - 1)

  loss = at(losses, order[rank])
  all = range_list(0, weighting.shares.size)
  prove every i: Int { weighting.extra_of(i) >= 0 }
  permutation_sum(order, all, i => if at(losses, i) > loss { weighting.extra_of(i) } else { 0 })
  permutation_sum(order, all, i => if at(losses, i) > loss - 1 { weighting.extra_of(i) } else { 0 })
  prove order[rank..].sum(i => if at(losses, i) > loss { weighting.extra_of(i) } else { 0 }) == 0
  prove order[..rank].sum(i => if at(losses, i) > loss { weighting.extra_of(i) } else { 0 })
    <= order[..rank].sum(i => weighting.extra_of(i))
  prove order[rank + 1..].sum(i => if at(losses, i) > loss - 1 { weighting.extra_of(i) } else { 0 })
    >= 0
  prove order[..rank + 1].sum(i => if at(losses, i) > loss - 1 { weighting.extra_of(i) } else { 0 })
    == order[..rank + 1].sum(i => weighting.extra_of(i))
}

// Each of the worst slivers loses at most the threshold and its excess. They lose just that if the
// threshold parts them from the rest.
proof fn worst_by_threshold(slivers: [Int], losses: [Int], count: Int, threshold: Int) {
  require 0 <= count <= slivers.sum(), every size in slivers { size >= 0 }
  decreases count
  claim total_of_worst(slivers, losses, count)
    <= count * threshold + excess(slivers, losses, threshold)
  claim if slivers_above(slivers, losses, threshold)
      <= count
      <= slivers_above(slivers, losses, threshold - 1) {
    total_of_worst(slivers, losses, count) == count * threshold + excess(slivers, losses, threshold)
  }

  if count > 0 and worst_left(slivers, losses, slivers.size) is some(worst) {
    rest = slivers.with_item_at(worst, slivers[worst] - 1)
    worst_by_threshold(rest, losses, count - 1, threshold)
    one_sliver_less(slivers, losses, worst, threshold)
    one_sliver_less(slivers, losses, worst, threshold - 1)
    prove if at(losses, worst) <= threshold { slivers_above(slivers, losses, threshold) == 0 }
  } else {
    excess_needs_slivers(slivers, losses, threshold, slivers.size)
  }
}

proof fn excess_needs_slivers(slivers: [Int], losses: [Int], threshold: Int, count: Int) {
  require every size in slivers { size >= 0 }

  spec above =
    range_list(0, count).sum(i => if at(losses, i) > threshold { at(slivers, i) } else { 0 })
  spec beyond = range_list(0, count).sum(i => at(slivers, i) * max(at(losses, i) - threshold, 0))
  claim above >= 0, beyond >= 0, above > 0 or beyond == 0

  if count > 0 { excess_needs_slivers(slivers, losses, threshold, count - 1) }
}

proof fn one_sliver_less(slivers: [Int], losses: [Int], from: Int, threshold: Int) {
  require 0 <= from < slivers.size

  spec rest = slivers.with_item_at(from, slivers[from] - 1)
  claim excess(rest, losses, threshold)
    == excess(slivers, losses, threshold) - max(at(losses, from) - threshold, 0)
  claim slivers_above(rest, losses, threshold)
    == slivers_above(slivers, losses, threshold) - if at(losses, from) > threshold { 1 } else { 0 }

  all = range_list(0, slivers.size)
  sum_differs_at(
    all,
    from,
    i => at(slivers, i) * max(at(losses, i) - threshold, 0),
    i => at(rest, i) * max(at(losses, i) - threshold, 0),
  )
}

// The weighting's numbers, in terms of slivers.
proof fn in_slivers(weighting: Weighting, losses: [Int], threshold: Int) {
  spec weights = weighting.weights
  spec risk = weighting.risk
  spec slivers = slivers_of(weighting.weights)
  claim weighting.extra_above(losses, threshold)
    == risk.caution * slivers_above(slivers, losses, threshold)
  claim weighting.formula(losses, threshold)
    == (whole - risk.caution) * risk.worst
        * range_list(0, weights.size).sum(i => at(weights, i) * at(losses, i))
      + risk.caution * (weights.sum() * risk.worst * threshold + excess(slivers, losses, threshold))

  all = range_list(0, weights.size)
  sum_scaled(
    all,
    risk.caution,
    i => if at(losses, i) > threshold { at(slivers, i) } else { 0 },
    i => if at(losses, i) > threshold { weighting.extra_of(i) } else { 0 },
  )
  terms_in_slivers(weighting, losses, threshold, weights.size)
}

proof fn terms_in_slivers(weighting: Weighting, losses: [Int], threshold: Int, count: Int) {
  require 0 <= count <= weighting.shares.size

  spec risk = weighting.risk
  claim range_list(0, count).sum(i => weighting.term(i, at(losses, i), threshold))
    == (whole - risk.caution) * risk.worst
        * range_list(0, count).sum(i => at(weighting.weights, i) * at(losses, i))
      + risk.caution * range_list(0, count)
        .sum(i => at(slivers_of(weighting.weights), i) * max(at(losses, i) - threshold, 0))

  if count > 0 {
    last = count - 1
    terms_in_slivers(weighting, losses, threshold, last)
    prove weighting.term(last, at(losses, last), threshold)
      == (whole - risk.caution) * risk.worst * (at(weighting.weights, last) * at(losses, last))
        + risk.caution * (
          at(slivers_of(weighting.weights), last) * max(at(losses, last) - threshold, 0)
        )
  }
}

// No threshold gives less than the blended loss, and one that parts the worst share from the rest
// gives just that.
proof fn formula_is_least(weighting: Weighting, losses: [Int], threshold: Int) {
  require weighting.scale > 0

  spec blended = blended_loss(weighting.weights, weighting.risk, losses)
  claim (blended - 1) * weighting.scale < weighting.formula(losses, threshold)
  claim if weighting.extra_above(losses, threshold)
      <= weighting.tail
      <= weighting.extra_above(losses, threshold - 1) {
    weighting.formula(losses, threshold) <= blended * weighting.scale
  }

  slivers = slivers_of(weighting.weights)
  count = weighting.weights.sum() * weighting.risk.worst
  caution = weighting.risk.caution
  prove slivers.sum() == whole * weighting.weights.sum()
  prove 0 < count <= slivers.sum()
  in_slivers(weighting, losses, threshold)
  in_slivers(weighting, losses, threshold - 1)
  worst_by_threshold(slivers, losses, count, threshold)
  prove weighting.scale == whole * count and weighting.tail == caution * count
}

// The greatest threshold up to `top` that parts the worst share from the rest.
spec fn parting_threshold(weighting: Weighting, losses: [Int], top: Int) -> Int {
  claim 0 <= result <= max(top, 0)
  claim result == 0 or weighting.tail <= weighting.extra_above(losses, result - 1)
  claim if top >= 0 and weighting.extra_above(losses, top) <= weighting.tail {
    weighting.extra_above(losses, result) <= weighting.tail
  }

  if top <= 0 { return 0 }
  if weighting.tail <= weighting.extra_above(losses, top - 1) { return top }
  parting_threshold(weighting, losses, top - 1)
}

pub spec fn Weighting.best_threshold(self, losses: [Int]) -> Int {
  claim 0 <= result <= greatest(losses)

  parting_threshold(self, losses, greatest(losses))
}

pub proof fn Weighting.best_threshold_is_exact(self, losses: [Int]) {
  require @scale > 0, every loss in losses { loss >= 0 }
  claim 0
    <= @formula(losses, @best_threshold(losses))
    <= blended_loss(@weights, @risk, losses) * @scale

  threshold = @best_threshold(losses)
  prove @extra_above(losses, greatest(losses)) == 0
  all_extra(self, losses, @shares.size)
  prove 0 <= @tail <= @extra_above(losses, -1)
  formula_is_least(self, losses, threshold)
  prove every i in 0..@shares.size { @term(i, at(losses, i), threshold) >= 0 }
}

proof fn all_extra(weighting: Weighting, losses: [Int], count: Int) {
  require 0 <= count <= weighting.shares.size, every loss in losses { loss >= 0 }
  claim range_list(0, count).sum(i => if at(losses, i) > -1 { weighting.extra_of(i) } else { 0 })
    == weighting.weights[..count].sum() * weighting.risk.caution * whole

  if count > 0 { all_extra(weighting, losses, count - 1) }
}

// Losing more in some scenarios never makes a plan look cheaper.
pub proof fn Weighting.more_loss_costs_more(self, losses: [Int], more: [Int]) {
  require @scale > 0,
    losses.size == more.size,
    every i, loss in more { 0 <= loss and losses[i] <= loss }
  claim blended_loss(@weights, @risk, losses) <= blended_loss(@weights, @risk, more)

  threshold = @best_threshold(more)
  @best_threshold_is_exact(more)
  formula_is_least(self, losses, threshold)
  prove every i in 0..@shares.size {
    @term(i, at(losses, i), threshold) <= @term(i, at(more, i), threshold)
  }

  prove @formula(losses, threshold) <= @formula(more, threshold)
}
