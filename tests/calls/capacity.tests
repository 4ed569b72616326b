// Setting, changing and removing a store's capacity.

import reserve { Band, Costs, Learning, Place, Reserve, Transfer, max_units }
import ../helpers/caller { Caller, Site }
import ../helpers/flows { depot_costs, machine_costs, weekend, wobble }

const store = Place.store(1)

fn till(periods: Size = 1200) -> Site {
  Site(period => [:withdraw(10), :deposit(20 + wobble(period))], periods: periods)
}

fn machine(periods: Size = 1200) -> Site {
  calls = Site(period => [:withdraw(weekend(period) + wobble(period))], 0, periods)
  Site { ..calls, cycle: 7 }
}

fn lender(periods: Size, loan_length: Int = 3) -> Site {
  Site(period => [:withdraw(5), :lend(40 + wobble(period), loan_length)], periods: periods)
}

fn week(network: Reserve) -> List<Band> {
  List.filled_by(7, ahead => network.band_ahead(store, ahead))
}

fn expect_return_to_level(network: Reserve) {
  units = network.stock(store).level - network.band(store).return_level
  expect network.propose() == [Transfer { from: store, to: :pool, units }]
}

test "a capacity takes effect at once, moves nothing, outlasts new costs and can be removed" {
  var network = till().run(depot_costs).network
  expect network.band(store).ceiling == 158 and network.stock(store).level == 38

  before = copy network
  network.set_capacity(store, 100)
  expect network.band(store).ceiling <= 100
  expect network.stock(store) == before.stock(store) and network.total() == before.total()
  expect network.estimate(store) == before.estimate(store)

  network.deposit(store, 500)
  expect network.stock(store).level == 538
  expect_return_to_level(network)

  network.set_costs(store, Costs { ..depot_costs, trip: 600.0 })
  expect network.band(store).ceiling <= 100
  network.remove_capacity(store)
  expect network.band(store).ceiling > 158
}

test "new costs change a band within its capacity at once" {
  var network = Site { ..machine(200), cycle: 1, capacity: 70 }.run(depot_costs).network
  expect network.band(store).floor > 0
  network.set_costs(store, Costs { ..depot_costs, shortage: 1.0, trip: 6000.0 })
  expect network.band(store).floor == 0
}

test "a capacity waits for the first period's end, and is the ceiling of a store that's warming up" {
  var network = Reserve(1_000_000)
  _ = network.add_store(depot_costs, 500)
  has_capacity = each(true, false)
  if has_capacity { network.set_capacity(store, 300) }
  expect network.propose().is_empty() and network.band(store).ceiling == max_units

  _ = network.withdraw(store, 10)
  network.deposit(store, 21)
  network.end_period()
  if has_capacity {
    expect network.band(store).ceiling == 300
    expect_return_to_level(network)
  } else {
    expect network.propose().is_empty()
  }
}

// docs/LIMITS.md gives this limit.
test "a store that's warming up is emptied for being one over its capacity" {
  level = each(300, 301)
  var network = Reserve(1_000_000_000)
  _ = network.add_store(depot_costs, level)
  network.set_capacity(store, 300)
  network.end_period()
  expect "{network.band(store)}" == "floor 0, return level 0, ceiling 300"
  if level == 300 {
    expect network.propose().is_empty()
  } else {
    expect network.propose() == [Transfer { from: store, to: :pool, units: 301 }]
  }
}

test "nothing brings a capacity into force before the first period's end" {
  var network = Reserve()
  _ = network.add_store(depot_costs, 500, Learning { warm_up: each(0, 10) })
  network.set_capacity(store, 0)
  network.set_costs(store, depot_costs)
  network.set_cycle(store, 7)
  expect network.propose().is_empty()

  network.end_period()
  expect network.propose() == [Transfer { from: store, to: :pool, units: 500 }]
}

test "a capacity holds at every step of a schedule, and outlasts the cycle" {
  var caller = machine().run(machine_costs)
  expect week(caller.network)[..2].map(band => band.ceiling) == [1195, 1177]

  caller.network.set_capacity(store, 1150)
  expect week(caller.network).all(band => band.ceiling <= 1150)
  expect week(caller.network).any(band => band.floor != caller.network.band(store).floor)

  caller.network.set_cycle(store, each(1, 7))
  for _ in 0..21 {
    expect week(caller.network).all(band => band.ceiling <= 1150)
    _ = caller.play()
  }
}

test "a capacity that's never reached changes only the ceiling while the store warms up" {
  site = each(till(), machine(200), lender(200), lender(200, loan_length: 0))
  var twin = Caller([(site, depot_costs)])
  var caller = Caller([(Site { ..site, capacity: 100_000 }, depot_costs)])
  for at in 0..site.history.size {
    expect caller.play() == twin.play()
    if at < 9 {
      expect caller.network.band(store).ceiling == 100_000
    } else {
      expect week(caller.network) == week(twin.network)
    }
  }
}

test "a store whose capacity is removed has the bands of one that never had it" {
  var twin = each(till(150), machine(150), lender(150)).run(depot_costs)
  var caller = copy twin
  for at in 0..150 {
    if at == 0 { caller.network.set_capacity(store, 30) }
    if at == 100 { caller.network.remove_capacity(store) }
    expect (week(caller.network) == week(twin.network)) == (at >= 100)
    _ = caller.play()
    _ = twin.play()
  }
}

test "removing no capacity, or setting the same one again, changes nothing" {
  site = Site { ..each(till(100), machine(100), lender(100)), capacity: each(none, 70) }
  var twin = site.run(depot_costs)
  var caller = copy twin
  for _ in 0..30 {
    if site.capacity is some(same) {
      caller.network.set_capacity(store, same)
    } else {
      caller.network.remove_capacity(store)
    }

    expect week(caller.network) == week(twin.network)
    expect caller.play() == twin.play()
  }
}

test "the pool and a store that's gone have no capacity" {
  var network = till(50).run(depot_costs).network
  gone = network.add_store(depot_costs)
  network.remove_store(gone)
  before = copy network
  place = each(:pool, gone)
  expect network.set_capacity(place, 10) fails :no_such_store(_)
  expect network.remove_capacity(place) fails :no_such_store(_)
  expect week(network) == week(before) and network.stock(:pool) == before.stock(:pool)
}

test "a full store takes all that comes, and counts its loans but waits for its shipments" {
  var network = Reserve(1000)
  _ = network.add_store(depot_costs, 100)
  network.set_capacity(store, 100)
  network.end_period()
  shipment = network.send(Transfer { from: :pool, to: store, units: 400 })
  loan = network.lend(store, 60)
  expect network.propose().is_empty()

  network.deposit(store, 1)
  expect network.propose() == [Transfer { from: store, to: :pool, units: 41 }]

  network.receive(shipment)
  network.end_loan(loan.id)
  expect network.stock(store).level == 501
  expect_return_to_level(network)
}
