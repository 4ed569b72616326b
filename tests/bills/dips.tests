// Stores whose units go out and come back within a period, run as a caller would run them.

import reserve { Costs, Learning }
import ../helpers/caller { Site }

const costs = Costs { trip: 50.0, holding: 0.05, shortage: 40.0 }

// A store that starts with 200, and gets back all that's asked for, whether it had that or not.
fn dipping(depth: fn(Int) -> Int, periods: Size = 1200) -> Site {
  Site(period => [:withdraw(depth(period)), :deposit(depth(period))], 200, periods)
}

fn burst(period: Int, apart: Int = 20) -> Int {
  if period % apart == 0 { 200 } else { 3 }
}

test "the deeper of two dips is covered" {
  expect dipping(period => if period % 2 == 1 { 10 } else { 90 }).cost(costs) <= 6750.0
}

test "a burst in every twentieth period is covered" {
  expect dipping(period => burst(period)).cost(costs) <= 15_000.0
}

test "uneven dips are covered" {
  expect dipping(period => 37 * period % 101).cost(costs) <= 7500.0
}

test "a burst is covered when only what was handed out comes back" {
  borrower = Site(period => [:withdraw(burst(period)), :give_back(0)], level: 200)
  expect borrower.cost(costs) <= 20_000.0
}

test "a burst is covered in a store that drains, and waits for its refills" {
  draining = Site(period => [:withdraw(burst(period) + 2), :deposit(burst(period))], level: 200)
  expect draining.cost(Costs { ..costs, lead_time: 2 }) <= 20_000.0
}

test "a burst isn't covered if running dry is cheaper" {
  expect dipping(period => burst(period)).cost(Costs { ..costs, shortage: 0.2 }) <= 6930.0
}

test "a dip that never varies is covered with little to spare" {
  expect dipping(_ => 50).cost(costs) <= 2750.0
}

// What a store turns away at its fifth burst, when they come this far apart.
fn missed_at_fifth_burst(apart: Int, learning: Learning) -> Int {
  site = dipping(period => burst(period, apart), periods: 5 * apart)
  Site { ..site, level: 0, unpaid: 5 * apart - 1, learning }.run(costs).bill().turned_away
}

test "bursts are learned if they come once in a store's memory, but not if they're much rarer" {
  expect missed_at_fifth_burst(200, Learning {}) == 0
  expect missed_at_fifth_burst(600, Learning {}) == 197
  expect missed_at_fifth_burst(600, Learning { memory: 600 }) == 0
}

// Keeping 3 costs 150, and keeping 200 costs about 10 more in each period.
test "the stock for bursts is given up once they've stopped" {
  stopping = dipping(period => if period <= 200 { burst(period) } else { 3 }).cost(costs)
  expect 2000.0 < stopping < 3200.0

  // This one is turned away, for 7,880.
  lone = dipping(period => if period == 300 { 200 } else { 3 }).cost(costs)
  expect lone - 7880.0 < 4000.0
}
