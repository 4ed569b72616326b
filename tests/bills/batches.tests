// Stores whose flows come in batches, run as a caller would run them. A shortage is dear in each,
// so each should pay for holding stock, and seldom for running dry.

import random
import reserve { Costs }
import ../helpers/taught { cost_of }

const near = Costs { trip: 0.0, holding: 0.05, shortage: 50.0 }
const far = Costs { ..near, trip: 1.0, lead_time: 30 }

fn batch(edit rng: random.Rng, chance: F64, size: Int) -> Int {
  if rng.chance(chance) { size } else { 0 }
}

// The best fixed band costs 600,000.
test "a store with free trips keeps enough for a period's demand" {
  expect cost_of(near, period => 8000 + 737 * period % 4001, (_, _) => 0) < 1_200_000.0
}

// The best fixed band costs 50,000.
test "a store with free trips keeps enough for a whole batch" {
  var rng = random.new(1)
  expect cost_of(near, _ => batch(edit rng, 0.1, 1000), (_, _) => 0) < 100_000.0
}

// The best fixed band costs about 68,000.
test "a store that fills doesn't return stock that a slow refill can't replace in time" {
  var asking = random.new(1), bringing = random.new(2)
  paid = cost_of(far, _ => batch(edit asking, 0.5, 200), (_, _) => batch(edit bringing, 0.5, 300))
  expect paid < 100_000.0
}

// The best fixed band costs about 123,000.
test "a store that fills keeps enough for large withdrawals that come close together" {
  var rng = random.new(1)
  expect cost_of(far, _ => batch(edit rng, 0.1, 1000), (_, _) => 300) < 180_000.0
}

// The best fixed band costs about 170,000.
test "a store that drains doesn't count on a rare deposit coming while it waits for a refill" {
  var rng = random.new(1)
  expect cost_of(far, _ => 100, (_, _) => batch(edit rng, 0.05, 1400)) < 300_000.0
}
