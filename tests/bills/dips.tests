// Stores whose units go out and come back within a period, run as a caller would run them.

import reserve { Costs, Learning, Reserve }
import ../helpers/taught { cost_of }

const costs = Costs { trip: 50.0, holding: 0.05, shortage: 40.0 }

fn all_wanted(wanted: Int, _met: Int) -> Int { wanted }

fn burst(period: Int, apart: Int = 20) -> Int {
  if period % apart == 0 { 200 } else { 3 }
}

test "the deeper of two dips is covered" {
  expect cost_of(costs, period => if period % 2 == 1 { 10 } else { 90 }, all_wanted) <= 6750.0
}

test "a burst in every twentieth period is covered" {
  expect cost_of(costs, period => burst(period), all_wanted) <= 15_000.0
}

test "uneven dips are covered" {
  expect cost_of(costs, period => 37 * period % 101, all_wanted) <= 7500.0
}

test "a burst is covered when only what was handed out comes back" {
  expect cost_of(costs, period => burst(period), (_, met) => met) <= 20_000.0
}

test "a burst is covered in a store that drains, and waits for its refills" {
  slow = Costs { ..costs, lead_time: 2 }
  expect cost_of(slow, period => burst(period) + 2, (wanted, _) => wanted - 2) <= 20_000.0
}

test "a burst isn't covered if running dry is cheaper" {
  expect cost_of(Costs { ..costs, shortage: 0.2 }, period => burst(period), all_wanted) <= 6930.0
}

test "a dip that never varies is covered with little to spare" {
  expect cost_of(costs, _ => 50, all_wanted) <= 2750.0
}

// What a store turns away at its fifth burst, when they come this far apart.
fn missed_at_fifth_burst(apart: Int, learning: Learning) -> Int {
  var network = Reserve(1_000_000), missed = 0
  store = network.add_store(costs, learning: learning)
  for period in 1..=5 * apart {
    wanted = burst(period, apart)
    missed = wanted - network.withdraw(store, wanted)
    network.deposit(store, wanted)
    network.end_period()
    for transfer in network.propose() { network.receive(network.send(transfer)) }
  }

  missed
}

test "bursts are learned if they come once in a store's memory, but not if they're much rarer" {
  expect missed_at_fifth_burst(200, Learning {}) == 0
  expect missed_at_fifth_burst(600, Learning {}) == 197
  expect missed_at_fifth_burst(600, Learning { memory: 600 }) == 0
}

// Keeping 3 costs 150, and keeping 200 costs about 10 more in each period.
test "the stock for bursts is given up once they've stopped" {
  stopping = cost_of(costs, period => if period <= 200 { burst(period) } else { 3 }, all_wanted)
  expect 2000.0 < stopping < 3200.0

  // This one is turned away, for 7,880.
  lone = cost_of(costs, period => if period == 300 { 200 } else { 3 }, all_wanted)
  expect lone - 7880.0 < 4000.0
}
