test "a ladder rises from 0 by whole units, as far as it's asked to or any level can" (top: F64) {
  if top.is_nan() { return }
  levels = Ladder(top).levels
  expect levels[0] == 0.0
  expect min(top, F64(max_units)) - 1.0 <= levels[rungs - 1] <= F64(max_units)
  for rung in 1..rungs {
    expect levels[rung] > levels[rung - 1] and levels[rung] == levels[rung].floor()
  }
}

test "a smooth curve keeps its shape, however often it's moved along" {
  ladder = Ladder(5000.0)
  var curve = curve_of(rung => (ladder.levels[rung] - 1500.0).powi(2))
  for _ in 0..100 {
    curve = Spline(ladder, curve).at(curve_of(rung => ladder.levels[rung] + 7.0))
  }

  // Straight lines would raise its lowest point by over 20,000. The rungs there are 30 apart.
  expect curve.any(value => value < 2000.0)
  expect ladder.levels[curve.find_min_by(value => value) else 0].is_near(800.0, 45.0)
}

test "a spline stays between the values of the rungs on either side" (values: [u8; rungs]) {
  ladder = Ladder(5000.0)
  curve = curve_of(rung => F64(values[rung]))
  found = Spline(ladder, curve).at(curve_of(rung => ladder.levels[rung] + 0.9))
  for rung in 0..rungs - 1 {
    expect found[rung] >= min(curve[rung], curve[rung + 1]) - 1e-9
    expect found[rung] <= max(curve[rung], curve[rung + 1]) + 1e-9
  }
}
