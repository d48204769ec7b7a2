// Weighs the scenarios' average loss against the average of their worst losses, which is known as
// the conditional value at risk.
import ./problem { Scenario }

// 100%, in hundredths of a percent.
pub const whole = 10_000

pub data Risk {
  // How much the worst losses count. The average loss counts for the rest.
  caution: Int where 0 <= it <= whole,

  // How much of the scenarios' total weight counts as the worst.
  worst: Int where 1 <= it <= whole,
}

// A scenario counts for `base`, and for up to `extra` more while it's among the worst.
pub data Share { base: i128, extra: i128 }

// Rockafellar and Uryasev showed that the blended loss, times `scale`, is the least value over all
// thresholds of
//
//     tail * threshold + the sum over scenarios of base * loss + extra * max(loss - threshold, 0)
pub data Weighting { shares: List<Share>, tail: i128, scale: i128 }

pub fn Weighting.new(scenarios: [Scenario], risk: Risk) -> Weighting {
  total_weight = scenarios.sum(scenario => i128(scenario.weight))
  Weighting {
    shares: scenarios.map(scenario => Share {
      base: i128(scenario.weight) * (whole - risk.caution) * risk.worst,
      extra: i128(scenario.weight) * risk.caution * whole,
    }),
    tail: total_weight * risk.caution * risk.worst,
    scale: total_weight * whole * risk.worst,
  }
}

// The threshold at which the formula is least, which is the mildest of the worst losses.
pub fn Weighting.threshold(self, losses: [Int]) -> Int {
  var missing = @tail
  for scenario in List.filled_by(losses.size, i => i).sorted_by(i => -losses[i]) {
    missing -= @shares[scenario].extra
    if missing <= 0 { return losses[scenario] }
  }

  panic("the worst scenarios weigh no more than all of them")
}

// The blended loss, rounded up to a whole cent.
pub fn Weighting.blend(self, losses: [Int]) -> Int {
  threshold = @threshold(losses)
  var total = @tail * threshold
  for scenario, loss in losses {
    Share { base, extra } = @shares[scenario]
    total += base * loss + extra * max(loss - threshold, 0)
  }

  Int((total + @scale - 1) / @scale)
}
