fn guide_at(cost: F64) -> Guide {
  Guide { center: List.filled(2, 10.0), radius: 4.0, plain_rounds: 1, cost }
}

const apart = Bounds { lower: 1000, upper: 2000 }

test "a round is guided while the center is far from the lower bound" {
  var far = guide_at(1201.0), near = guide_at(1200.0)
  expect not far.takes_round(1, apart) and far.takes_round(2, apart)
  expect not near.takes_round(2, apart)
}

test "a guide that gets nowhere retires" {
  var guide = guide_at(1500.0)
  for round in 0..=most_futile_rounds { expect guide.takes_round(round + 2, apart) }
  expect not guide.takes_round(99, apart)
}

test "the center only moves to a cheaper stock, and the step follows its luck" {
  var guide = guide_at(1500.0)
  proposed = List.filled(5, 20.0)
  slots = guide.step_toward(proposed)
  expect slots == List.filled(2, 13.0)

  (cost, surprise, center, step) =
    each((1400.0, 900.0, 13.0, 0.45), (1600.0, 900.0, 10.0, 0.24), (1600.0, 9.0, 10.0, 0.45))
  guide.record_step(slots, cost, surprise, apart)
  expect guide.center[0] == center and guide.step.is_near(step, 1e-9)
}
