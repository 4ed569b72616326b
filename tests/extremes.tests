// Flows, costs and lead times at the ends of their ranges, where the floats are hardest pressed.

import random
import reserve { Costs, Learning, LoanId, Place, Reserve, Route, Transfer, Units, max_units }
import sim
import ./helpers/taught { costs }

// Deposits the units and takes them out through the pool, so that a period's flow has no limit.
fn pass_through(edit network: Reserve, store: Place, units: Units) {
  network.deposit(store, units)
  level = network.stock(store).level
  if level > 0 {
    network.receive(network.send(Transfer { from: store, to: :pool, units: level }))
  }

  _ = network.withdraw(:pool, max_units)
}

// The expected drop during a wait is a difference of two huge numbers here, and came out negative.
test "a store that only fills, by more than a reserve can hold in each period, gets a band" {
  var network = Reserve()
  store = network.add_store(Costs { ..costs, shortage: 0.0, lead_time: each(2, 4, 100) })
  for period in 0..50 {
    for _ in 0..if period % 5 == 0 { 200 } else { 240 } {
      pass_through(edit network, store, max_units)
    }

    network.end_period()
  }

  expect network.band(store).floor < 10
}

fn any_units(edit rng: random.Rng) -> Units {
  match rng.below(6) {
    0 => rng.below(4)
    1 => max_units
    else => rng.below(1 << rng.between(0, 53))
  }
}

fn any_cost(edit rng: random.Rng) -> F64 {
  match rng.below(8) {
    0 => 0.0
    1 => 5e-324
    2 => F64.max_value()
    3 => (10.0).pow(600.0 * rng.float() - 300.0)
    else => (10.0).pow(8.0 * rng.float() - 4.0)
  }
}

fn any_periods(edit rng: random.Rng) -> Int {
  match rng.below(5) {
    0 => Int.max_value()
    1 => rng.below(1 << rng.between(1, 62))
    else => rng.below(6)
  }
}

fn any_costs(edit rng: random.Rng) -> Costs {
  Costs {
    trip: any_cost(edit rng),
    holding: max(any_cost(edit rng), 5e-324),
    shortage: any_cost(edit rng),
    lead_time: any_periods(edit rng),
  }
}

// A long quiet spell fades a short memory to the least floats that there are.
test "any spells of flows and any costs give a band and an estimate" (seed: Int) {
  set_time_limit(120s)
  var rng = random.new(seed), network = Reserve()
  learning = Learning { memory: max(any_periods(edit rng), 2), warm_up: rng.below(3) }
  store = network.add_store(any_costs(edit rng), learning: learning)
  for _ in 0..rng.between(1, 6) {
    (wanted, deposited) = (any_units(edit rng), any_units(edit rng))
    (times, periods) = sim.one_of([(0, 1500), (1, 1), (1, 20), (300, 20), (300, 20)])
    for _ in 0..periods {
      for _ in 0..rng.between(times * 3 / 4, times) { _ = network.withdraw(store, wanted) }
      for _ in 0..rng.between(times * 3 / 4, times) { pass_through(edit network, store, deposited) }
      network.end_period()
      if rng.chance(0.1) { network.set_costs(store, any_costs(edit rng)) }

      estimate = network.estimate(store)
      expect estimate.drift.is_finite() and estimate.variability.is_finite()
    }
  }
}

test "any loans among any flows and costs give a band and proposals" (seed: Int) {
  set_time_limit(120s)
  var rng = random.new(seed), network = Reserve(), open = List<LoanId>()
  learning = Learning { memory: max(any_periods(edit rng), 2), warm_up: rng.below(3) }
  store = network.add_store(any_costs(edit rng), learning: learning)
  for _ in 0..12 {
    for _ in 0..rng.below(6) {
      units = any_units(edit rng)
      match rng.below(4) {
        0 => open.push(network.lend(store, units).id)
        1 => if not open.is_empty() { network.end_loan(open.swap_remove(rng.below(open.size))) }
        2 => _ = network.withdraw(store, units)
        else => network.deposit(store, min(units, max_units - network.total()))
      }
    }

    network.end_period()
    if rng.chance(0.1) { network.set_costs(store, any_costs(edit rng)) }
    for transfer in network.propose() { network.receive(network.send(transfer)) }
    stock = network.stock(store)
    expect stock.level == 0 or stock.level + stock.on_loan <= network.band(store).ceiling
  }
}

test "any cycle of flows and loans, with any costs, gives a schedule and proposals" (seed: Int) {
  set_time_limit(120s)
  var rng = random.new(seed), network = Reserve(), open = List<LoanId>()
  learning = Learning { memory: max(any_periods(edit rng), 2), warm_up: rng.below(3) }
  store = network.add_store(any_costs(edit rng), learning: learning)
  full = network.add_store(any_costs(edit rng), 1000, learning)
  network.connect(store, full, Route { cost: any_cost(edit rng), lead_time: any_periods(edit rng) })
  steps = List.filled_by(rng.between(2, 4), _ => List.filled_by(3, _ => any_units(edit rng)))
  network.set_cycle(store, steps.size)
  for period in 0..14 {
    [wanted, lent, deposited] = steps[period % steps.size] else panic("there are three")
    if rng.chance(0.9) { open.push(network.lend(store, lent).id) }
    if rng.chance(0.9) { _ = network.withdraw(store, wanted) }
    network.deposit(store, min(deposited, max_units - network.total()))
    if open.size > rng.below(3) { network.end_loan(open.remove(0)) }

    network.end_period()
    if rng.chance(0.1) { network.set_costs(store, any_costs(edit rng)) }
    for transfer in network.propose() {
      if transfer.from != full { network.receive(network.send(transfer)) }
    }

    band = network.band_ahead(store, any_periods(edit rng))
    expect band.floor <= band.return_level <= band.ceiling
    expect network.band_ahead(store, steps.size) == network.band(store)
  }
}

test "any capacity holds, with any flows, loans, cycle and costs" (seed: Int) {
  set_time_limit(120s)
  var rng = random.new(seed), network = Reserve(), open = List<LoanId>()
  learning = Learning { memory: max(any_periods(edit rng), 2), warm_up: rng.below(12) }
  store = network.add_store(any_costs(edit rng), learning: learning)
  steps = List.filled_by(rng.between(1, 3), _ => List.filled_by(3, _ => any_units(edit rng)))
  network.set_cycle(store, steps.size)
  var capacity: Units = 0
  for period in 0..9 {
    if period % 4 == 0 {
      capacity = any_units(edit rng)
      network.set_capacity(store, capacity)
    }

    [wanted, lent, deposited] = steps[period % steps.size] else panic("there are three")
    if rng.chance(0.7) { open.push(network.lend(store, lent).id) }
    if rng.chance(0.9) { _ = network.withdraw(store, wanted) }
    network.deposit(store, min(deposited, max_units - network.total()))
    if open.size > rng.below(3) { network.end_loan(open.remove(0)) }

    network.end_period()
    if rng.chance(0.1) { network.set_costs(store, any_costs(edit rng)) }
    for transfer in network.propose() { network.receive(network.send(transfer)) }
    stock = network.stock(store)
    expect stock.level == 0 or stock.level + stock.on_loan <= capacity
    for ahead in 0..3 { expect network.band_ahead(store, ahead).ceiling <= capacity }
  }
}

test "a capacity is used in the same way at any scale of units or of costs" {
  (units, money) = (each(1, 1000, 1 << 40), each(1e-280, 1.0, 1e280))
  var network = Reserve()
  prices = Costs { trip: 5000.0 * money * F64(units), holding: money, shortage: 400.0 * money }
  store = network.add_store(prices)
  for period in 0..40 {
    _ = network.withdraw(store, (1 + period % 3) * units)
    network.end_period()
  }

  // A load of 50 prevents shortages that cost four times its trip, and one of 10 doesn't pay.
  network.set_capacity(store, 50 * units)
  band = network.band(store)
  expect 0 < band.floor <= 5 * units and band.return_level >= 48 * units
  network.set_capacity(store, 10 * units)
  expect network.band(store).floor == 0
}

test "a rush is stocked for at any scale of units or of costs" {
  (units, money) = (each(1, 1000, 1 << 45), each(1e-280, 1.0, 1e280))
  var network = Reserve()
  prices = Costs { trip: money * F64(units), holding: money, shortage: 100.0 * money, lead_time: 1 }
  store = network.add_store(prices)
  network.set_cycle(store, 7)
  for period in 0..28 {
    if period % 7 == 3 { _ = network.withdraw(store, 10 * units) }
    network.end_period()
  }

  week = List.filled_by(7, ahead => network.band_ahead(store, ahead))
  expect week[2].floor > 9 * units and 10 * units <= week[2].return_level <= 11 * units
  expect week[1].floor == 0 and week[4].return_level == 0
}
