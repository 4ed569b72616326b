// What a store learns from, and when that reaches its band.

import reserve { Costs, Learning, Reserve, Stock, Transfer, max_units }

const costs = Costs { trip: 50.0, holding: 0.1, shortage: 20.0 }

test "a store's drift and variability are learned from its flows" {
  var network = Reserve()
  till = network.add_store(costs, level: 1000)
  for period in 0..100 {
    network.deposit(till, 3)
    _ = network.withdraw(till, if period % 2 == 0 { 1 } else { 9 })
    network.end_period()
  }

  estimate = network.estimate(till)
  expect estimate.drift.is_near(-2.0, 1e-9) and estimate.variability.is_near(4.0, 1e-9)
  expect estimate.periods == 100
}

test "withdrawals that were turned away are learned from" {
  var network = Reserve()
  till = network.add_store(costs)
  expect network.withdraw(till, 8) == 0
  network.end_period()
  expect network.estimate(till).drift == -8.0 and network.band(till).floor >= 8
}

test "transfers aren't mistaken for flows" {
  var network = Reserve(100)
  till = network.add_store(costs)
  network.receive(network.send(Transfer { from: :pool, to: till, units: 40 }))
  network.cancel(network.send(Transfer { from: till, to: :pool, units: 5 }))
  back = network.send(Transfer { from: till, to: :pool, units: 10 })
  network.end_period()
  expect network.estimate(till).drift == 0.0 and network.stock(till) == Stock { level: 30 }
  expect network.in_transit().keys() == [back] and network.total() == 100
}

test "a store has no ceiling until it has warmed up" {
  var network = Reserve()
  till = network.add_store(costs, level: 500, learning: Learning { warm_up: 3 })
  for _ in 0..3 {
    network.set_costs(till, costs)
    expect network.band(till).ceiling == max_units
    network.end_period()
  }

  expect network.band(till).ceiling == 0
}

test "a band follows a change in the flows, sooner with a short memory" {
  var network = Reserve()
  quick = network.add_store(costs, learning: Learning { memory: 10 })
  slow = network.add_store(costs)
  for period in 0..300 {
    for till in [quick, slow] {
      _ = network.withdraw(till, if period < 200 { 100 } else { 1 })
    }

    network.end_period()
  }

  expect network.band(quick).floor < 10 and network.band(slow).floor > 100
}

test "new costs take effect at once" {
  var network = Reserve()
  till = network.add_store(costs)
  _ = network.withdraw(till, 10)
  network.end_period()
  before = network.band(till)
  network.set_costs(till, Costs { ..costs, lead_time: 3 })
  expect network.band(till).floor == before.floor + 30
}

test "the pool has units, but no band" {
  var network = Reserve(5)
  network.deposit(:pool, 2)
  expect network.withdraw(:pool, 10) == 7
  expect network.band(:pool) fails :no_such_store(:pool)
  expect network.estimate(:pool) fails :no_such_store(:pool)
  expect network.set_costs(:pool, costs) fails :no_such_store(:pool)
}
