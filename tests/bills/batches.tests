// Stores whose flows come in batches, run as a caller would run them. A shortage is dear in each,
// so each should pay for holding stock, and seldom for running dry.

import random
import reserve { Costs }
import ../helpers/caller { Site }

const near = Costs { trip: 0.0, holding: 0.05, shortage: 50.0 }
const far = Costs { ..near, trip: 1.0, lead_time: 30 }

fn batch(edit rng: random.Rng, chance: F64, size: Int) -> Int {
  if rng.chance(chance) { size } else { 0 }
}

// A store that starts with 200. Each period has a withdrawal, and then a deposit.
fn shop(wanted: fn(Int) -> Int, deposited: fn(Int) -> Int) -> Site {
  Site(period => [:withdraw(wanted(period)), :deposit(deposited(period))], level: 200)
}

// The best fixed band costs 600,000.
test "a store with free trips keeps enough for a period's demand" {
  expect shop(period => 8000 + 737 * period % 4001, _ => 0).cost(near) < 1_200_000.0
}

// The best fixed band costs 50,000.
test "a store with free trips keeps enough for a whole batch" {
  var rng = random.new(1)
  expect shop(_ => batch(edit rng, 0.1, 1000), _ => 0).cost(near) < 100_000.0
}

// The best fixed band costs about 68,000.
test "a store that fills doesn't return stock that a slow refill can't replace in time" {
  var asking = random.new(1), bringing = random.new(2)
  paid = shop(_ => batch(edit asking, 0.5, 200), _ => batch(edit bringing, 0.5, 300)).cost(far)
  expect paid < 100_000.0
}

// The best fixed band costs about 123,000.
test "a store that fills keeps enough for large withdrawals that come close together" {
  var rng = random.new(1)
  expect shop(_ => batch(edit rng, 0.1, 1000), _ => 300).cost(far) < 180_000.0
}

// The best fixed band costs about 170,000.
test "a store that drains doesn't count on a rare deposit coming while it waits for a refill" {
  var rng = random.new(1)
  expect shop(_ => 100, _ => batch(edit rng, 0.05, 1400)).cost(far) < 300_000.0
}
