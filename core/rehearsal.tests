import ./samples { Shape, pattern_of }

const shortages_only = Costs { trip: 0.0, holding: 1e-9, shortage: 1.0 }

test "a run has the drift and about the variance that were learned" {
  shape =
    each(Shape.bell(-3.0, 10.0), :bell(20.0, 0.0), :lumps(0.05, 0.1, 60.0), :singles(0.1, 0.2, 3))
  pattern = pattern_of(shape.history(5000, seed: 1))
  periods = Rehearsal(pattern, Usage {}, shortages_only, 100).periods
  drift = stretch.mean(periods, period => period.net)
  expect drift.is_near(pattern.net.mean, 0.002)
  variance = stretch.mean(periods, period => (period.net - drift).powi(2))

  // Rounding to whole units adds a little.
  expect variance.is_near(pattern.net.variance, 0.1 * pattern.net.variance + 1.0 / 12.0)
}

test "a dip that's too rare to be played still costs what it's expected to" {
  pattern =
    pattern_of(List.filled_by(5000, period => if period == 4999 { [-100, 100] } else { [] }))
  chance = pattern.dips.deepest_in(1.0)[0].chance
  cost = Rehearsal(pattern, Usage {}, shortages_only, 100).play(Band(0, 30, 100)).cost
  expect chance < 1.0 / 5000.0 and cost.is_near(F64(length) * chance * 70.0, 0.001)
}
