// Setting, changing and removing a store's capacity.

import reserve { Band, Costs, Learning, Place, Reserve, ShipmentId, Transfer, max_units }
import ../helpers/caller { Call, Site }
import ../helpers/flows { depot_costs, machine_costs, weekend, wobble }

const store = Place.store(1)

fn till(periods: Size = 1200) -> Site {
  Site(period => [:withdraw(10), :deposit(20 + wobble(period))], periods: periods)
}

fn machine(periods: Size = 1200) -> Site {
  calls = Site(period => [:withdraw(weekend(period) + wobble(period))], 0, periods)
  Site { ..calls, cycle: 7 }
}

fn lender(periods: Size) -> Site {
  Site(period => [:withdraw(5), :lend(40 + wobble(period), 3)], periods: periods)
}

fn week(network: Reserve) -> List<Band> {
  List.filled_by(7, ahead => network.band_ahead(store, ahead))
}

// Reports one period's calls, and ends it.
fn report(edit network: Reserve, calls: [Call]) {
  for call in calls {
    match call {
      :lend(wanted, _) => network.end_loan(network.lend(store, wanted).id)
      :withdraw(wanted) => _ = network.withdraw(store, wanted)
      :deposit(units) => network.deposit(store, units)
    }
  }

  network.end_period()
}

// The same, and then receives what's proposed at once. It returns those proposals.
fn play(edit network: Reserve, calls: [Call]) -> List<Transfer> {
  report(edit network, calls)
  proposals = network.propose()
  for transfer in proposals { network.receive(network.send(transfer)) }
  proposals
}

fn expect_return_to_level(network: Reserve) {
  units = network.stock(store).level - network.band(store).return_level
  expect network.propose() == [Transfer { from: store, to: :pool, units }]
}

test "a capacity takes effect at once, moves nothing, outlasts new costs and can be removed" {
  var network = till().run(depot_costs).network
  expect network.band(store).ceiling == 158 and network.stock(store).level == 38

  before = copy network
  network.set_capacity(store, 100)
  expect network.band(store).ceiling <= 100
  expect network.stock(store) == before.stock(store) and network.total() == before.total()
  expect network.estimate(store) == before.estimate(store)

  network.deposit(store, 500)
  expect network.stock(store).level == 538
  expect_return_to_level(network)

  network.set_costs(store, Costs { ..depot_costs, trip: 600.0 })
  expect network.band(store).ceiling <= 100
  network.remove_capacity(store)
  expect network.band(store).ceiling > 158
}

test "new costs change a band within its capacity at once" {
  var network = Site { ..machine(200), cycle: 1, capacity: 70 }.run(depot_costs).network
  expect network.band(store).floor > 0
  network.set_costs(store, Costs { ..depot_costs, shortage: 1.0, trip: 6000.0 })
  expect network.band(store).floor == 0
}

test "a capacity waits for the first period's end, and is the ceiling of a store that's warming up" {
  var network = Reserve(1_000_000)
  _ = network.add_store(depot_costs, 500)
  has_capacity = each(true, false)
  if has_capacity { network.set_capacity(store, 300) }
  expect network.propose().is_empty() and network.band(store).ceiling == max_units

  _ = network.withdraw(store, 10)
  network.deposit(store, 21)
  network.end_period()
  if has_capacity {
    expect network.band(store).ceiling == 300
    expect_return_to_level(network)
  } else {
    expect network.propose().is_empty()
  }
}

test "nothing brings a capacity into force before the first period's end" {
  var network = Reserve()
  _ = network.add_store(depot_costs, 500, Learning { warm_up: each(0, 10) })
  network.set_capacity(store, 0)
  network.set_costs(store, depot_costs)
  network.set_cycle(store, 7)
  expect network.propose().is_empty()

  network.end_period()
  expect network.propose() == [Transfer { from: store, to: :pool, units: 500 }]
}

test "a capacity holds at every step of a schedule, and outlasts the cycle" {
  var network = machine().run(machine_costs).network
  expect week(network)[..2].map(band => band.ceiling) == [1195, 1177]

  network.set_capacity(store, 1150)
  expect week(network).all(band => band.ceiling <= 1150)
  expect week(network).any(band => band.floor != network.band(store).floor)

  network.set_cycle(store, each(1, 7))
  for calls in machine(21).history {
    expect week(network).all(band => band.ceiling <= 1150)
    _ = play(edit network, calls)
  }
}

test "a capacity that's never reached changes only the ceiling while the store warms up" {
  site = each(till(), machine(200), lender(200))
  var twin = Reserve(1_000_000)
  _ = twin.add_store(depot_costs)
  twin.set_cycle(store, site.cycle)
  var network = copy twin, sent = List<List<(ShipmentId, ShipmentId)>>()
  network.set_capacity(store, 100_000)
  for at, calls in site.history {
    report(edit network, calls)
    report(edit twin, calls)
    expect network.propose() == twin.propose()
    var shipments = List<(ShipmentId, ShipmentId)>()
    for transfer in twin.propose() {
      shipments.push((network.send(transfer), twin.send(transfer)))
    }

    sent.push(shipments)
    for (ours, twins) in sent.get(at - depot_costs.lead_time) else [] {
      network.receive(ours)
      twin.receive(twins)
    }

    expect if at < 9 { network.band(store).ceiling == 100_000 } else { week(network) == week(twin) }
  }
}

test "a store whose capacity is removed has the bands of one that never had it" {
  site = each(till(150), machine(150), lender(150))
  var twin = site.run(depot_costs).network
  var network = copy twin
  for at, calls in site.history {
    if at == 0 { network.set_capacity(store, 30) }
    if at == 100 { network.remove_capacity(store) }
    expect (week(network) == week(twin)) == (at >= 100)
    _ = play(edit network, calls)
    _ = play(edit twin, calls)
  }
}

test "removing no capacity, or setting the same one again, changes nothing" {
  site = Site { ..each(till(100), machine(100), lender(100)), capacity: each(none, 70) }
  var twin = site.run(depot_costs).network
  var network = copy twin
  for calls in site.history[..30] {
    if site.capacity is some(same) {
      network.set_capacity(store, same)
    } else {
      network.remove_capacity(store)
    }

    expect week(network) == week(twin)
    expect play(edit network, calls) == play(edit twin, calls)
  }
}

test "the pool and a store that's gone have no capacity" {
  var network = till(50).run(depot_costs).network
  gone = network.add_store(depot_costs)
  network.remove_store(gone)
  before = copy network
  place = each(:pool, gone)
  expect network.set_capacity(place, 10) fails :no_such_store(_)
  expect network.remove_capacity(place) fails :no_such_store(_)
  expect week(network) == week(before) and network.stock(:pool) == before.stock(:pool)
}

test "a full store takes all that comes, and counts its loans but waits for its shipments" {
  var network = Reserve(1000)
  _ = network.add_store(depot_costs, 100)
  network.set_capacity(store, 100)
  network.end_period()
  shipment = network.send(Transfer { from: :pool, to: store, units: 400 })
  loan = network.lend(store, 60)
  expect network.propose().is_empty()

  network.deposit(store, 1)
  expect network.propose() == [Transfer { from: store, to: :pool, units: 41 }]

  network.receive(shipment)
  network.end_loan(loan.id)
  expect network.stock(store).level == 501
  expect_return_to_level(network)
}
