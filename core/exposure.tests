import ./samples { Shape, pattern_of }

test "a steady outflow is short by what it needs beyond its level" {
  exposure = Exposure(pattern_of([[-10], [-10]]), 3.0)
  expect exposure.shortfall(12.0).is_near(18.0, 0.001)
  expect exposure.shortfall(31.0).is_near(0.0, 0.001)
}

test "a dip counts in a wait of one period, and nothing does if there's no wait" {
  expect shortfall_with_dips(pattern_of([[-30, 20]]), 1.0, 5.0).is_near(25.0, 0.001)
  expect shortfall_with_dips(pattern_of([[-30, 20]]), 0.0, 5.0) == 0.0
}

test "the shortfall is near what stores that are run through a wait turn away" {
  shape = each(Shape.bell(0.0, 10.0), :bell(-8.0, 10.0), :singles(0.3, 0.4, 50))
  wait = each(2, 8)
  history = shape.history(8000, seed: 1)
  pattern = pattern_of(history)
  start = shortfall_with_dips(pattern, F64(wait), 0.0).to_int_clamped()

  var turned_away = 0
  for periods in history.chunks(wait) {
    var level = start
    for flow in periods.flat_map(flows => copy flows) {
      turned_away += max(-(level + flow), 0)
      level = max(level + flow, 0)
    }
  }

  measured = F64(turned_away * wait) / F64(history.size)
  expect (shortfall_with_dips(pattern, F64(wait), F64(start)) / measured).is_near(1.0, 0.3)
}

test "single units overshoot by one, and batches by about half a batch" {
  expect Overshoot(pattern_of([[-1], [], [1]]).fall).mean.is_near(1.0, 1e-9)

  // Each of 1 to 10 is as likely as the others.
  batches = Overshoot(pattern_of([[-10], [], []]).fall)
  expect batches.mean.is_near(5.5, 1e-9) and batches.variance.is_near(8.25, 1e-9)
}
