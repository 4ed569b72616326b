const bursts = [Dip { depth: 200.0, chance: 0.05 }, Dip { depth: 3.0, chance: 0.95 }]

fn cover_for(trip: F64, shortage: F64, spare: Spare = Spare(0.0, 0.0)) -> F64 {
  best_cover(bursts, spare, Prices { trip, holding: 0.05, shortage }, headroom: 0.0)
}

// Holding the last 197 units costs 9.85 a period, which is 197 for each burst.
test "a burst is covered just when its shortage and its return cost more than holding" {
  expect cover_for(0.0, 1.01) == 200.0 and cover_for(0.0, 0.99) == 3.0
  expect cover_for(198.0, 0.0) == 200.0 and cover_for(196.0, 0.0) == 3.0
  expect cover_for(0.0, 0.0) == 0.0
}

test "spare stock stands in for cover, as far as it can be relied on" {
  // It's anywhere from 0 to 100, and it pays to be short in a fifth of the bursts.
  expect cover_for(0.0, 5.0, Spare(50.0, 2500.0 / 3.0)) == 180.0
  expect cover_for(0.0, 5.0, Spare(50.0, 0.0)) == 150.0
}

test "a dip is short by no more than its depth, and no less than the mean stock leaves" (
  mean: u64,
  variance: u64,
  depth: u64,
) {
  missing = Spare(F64(mean), F64(variance)).shortfall(F64(depth))
  expect F64(depth) - F64(mean) - 1e-12 * F64(depth) <= missing <= F64(depth)
}
