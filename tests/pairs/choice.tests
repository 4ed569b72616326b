// Which stores are paired, and with what load, in cases that are worked out by hand.

import reserve { Costs, Learning, Place, Reserve, Route, Transfer, Units }
import ../helpers/taught { costs, taught }

const a = Place.store(1)
const b = Place.store(2)
const c = Place.store(3)

// The tests below are worked out for this band.
expect "{taught(0, [(costs, 0)]).0.band(a)}" == "floor 8, return level 39, ceiling 100"

fn linked(pool: Units, levels: [Units], route: Route, each_costs: Costs = costs) -> Reserve {
  var network = taught(pool, levels.map(level => (each_costs, level))).0
  for other in 2..=levels.size { network.connect(a, :store(other), route) }
  network
}

fn has_pair(network: Reserve) -> Bool {
  network.propose().any(transfer => transfer.from != :pool and transfer.to != :pool)
}

test "one direct trip replaces two to the pool, in either direction" {
  route = Route { cost: 30.0 }
  expect linked(1000, [101, 0], route).propose() == [Transfer { from: a, to: b, units: 39 }]
  expect linked(1000, [0, 101], route).propose() == [Transfer { from: b, to: a, units: 39 }]
}

test "a pair is charged for leaving a store away from its return level" {
  // The sender ends up 23 of the 62 units toward its next trip, so 50 + 31.45 is saved.
  expect has_pair(linked(1000, [101, 0], Route { cost: 81.4 }))
  expect not has_pair(linked(1000, [101, 0], Route { cost: 81.5 }))
}

test "the store whose trips cost more is the one that lands on its return level" {
  var network = taught(1000, [(Costs { ..costs, trip: 80.0 }, 120), (costs, 0)]).0
  network.connect(a, b, Route { cost: 30.0 })
  expect network.propose()
    == [Transfer { from: a, to: b, units: 120 - network.band(a).return_level }]
}

test "a sender that's still too full returns the rest, so only one trip is saved" {
  expect linked(1000, [500, 0], Route { cost: 49.0 }).propose()
    == [Transfer { from: a, to: b, units: 39 }, Transfer { from: a, to: :pool, units: 422 }]

  // A tie goes to the pool.
  expect not has_pair(linked(1000, [500, 0], Route { cost: 50.0 }))
}

test "one store can serve several low ones, for as long as it's still full" {
  expect linked(1000, [117, 0, 0], Route { cost: 10.0 }).propose()
    == [Transfer { from: a, to: b, units: 39 }, Transfer { from: :pool, to: c, units: 39 }]

  expect linked(1000, [500, 0, 0], Route { cost: 10.0 }).propose().map(each => each.to)
    == [b, c, :pool]
}

test "a store that's inside its band is never paired, even for free" {
  expect not has_pair(linked(1000, [100, 0], Route { cost: 0.0 }))
  expect not has_pair(linked(1000, [500, 10], Route { cost: 0.0 }))
}

test "of two routes, the one that saves more is used" {
  var network = linked(1000, [0, 101, 101], Route { cost: 20.0 })
  network.connect(c, a, Route { cost: 19.0 })
  expect network.propose()
    == [Transfer { from: c, to: a, units: 39 }, Transfer { from: b, to: :pool, units: 62 }]
}

test "a cheap route isn't used if the receiver would run dry waiting" {
  expect not has_pair(linked(1000, [101, 0], Route { cost: 1.0, lead_time: 5 }))
}

test "a dear route is used if it's much faster than the pool" {
  far = Costs { ..costs, shortage: 100.0, lead_time: 5 }
  expect has_pair(linked(1000, [500, 0], Route { cost: 150.0 }, far))
  expect not has_pair(linked(1000, [500, 0], Route { cost: 150.0, lead_time: 5 }, far))
}

test "a dear route is used if the pool has nothing to give" {
  expect has_pair(linked(0, [101, 0], Route { cost: 120.0 }))
  expect not has_pair(linked(1000, [101, 0], Route { cost: 120.0 }))
}

test "a dear route isn't used once another pair has left the pool able to do the rest" {
  far = Costs { ..costs, trip: 5.0, shortage: 1000.0, lead_time: 5 }
  small = Costs { ..costs, trip: 0.5, shortage: 0.01 }
  var network = taught(40, [(far, 0), (small, 45), (costs, 500)]).0
  expect network.band(a).floor == 62 and network.band(a).return_level == 80

  // The second route is no faster than the pool, and costs ten times as much.
  network.connect(a, b, Route { cost: 0.0 })
  network.connect(a, c, Route { cost: 50.0, lead_time: 5 })
  expect network.propose()[..2]
    == [Transfer { from: b, to: a, units: 45 }, Transfer { from: :pool, to: a, units: 35 }]
}

test "a fast route for a few units is worth no more than the shortages that they can prevent" {
  far = Costs { ..costs, trip: 5.0, shortage: 1000.0, lead_time: 5 }
  small = Costs { ..costs, trip: 0.5, shortage: 0.01 }
  var network = taught(1000, [(far, 0), (small, 10)]).0
  network.connect(a, b, Route { cost: 5000.0 })
  expect network.propose()[0] == Transfer { from: b, to: a, units: 10 }
  network.connect(a, b, Route { cost: 10_001.0 })
  expect not has_pair(network)
}

test "a store that's warming up is given only what it needs" {
  var network = taught(1000, [(costs, 5000)]).0
  new = network.add_store(costs)
  _ = network.withdraw(new, 10)
  network.end_period()
  network.connect(a, new, Route { cost: 1.0 })
  expect network.propose()[0]
    == Transfer { from: a, to: new, units: network.band(new).return_level }
}

test "a route joins two different stores, until it's closed" {
  var network = linked(1000, [101, 0], Route { cost: 1.0 })
  expect network.connect(a, a, Route { cost: 1.0 }) fails :same_place
  expect network.connect(a, :pool, Route { cost: 1.0 }) fails :no_such_store(:pool)
  expect network.disconnect(c, a) fails :no_such_store(_)
  expect has_pair(network)

  network.disconnect(b, a)
  expect not has_pair(network)
}

test "a route is the same in both directions, and the last one that was opened counts" {
  var network = linked(1000, each([101, 0], [0, 101]), Route { cost: 1.0 })
  network.connect(b, a, Route { cost: 200.0 })
  expect not has_pair(network)
  network.connect(b, a, Route { cost: 1.0 })
  expect has_pair(network)
  network.disconnect(a, b)
  expect not has_pair(network)
}

// An empty store that pays out 102 and takes in 100 in each period, and a full one.
fn with_dips(pool_wait: Int, route: Route) -> Reserve {
  var network = taught(1000, [(costs, 5000)]).0
  _ = network.add_store(Costs { ..costs, lead_time: pool_wait })
  for _ in 0..20 {
    _ = network.withdraw(b, 102)
    network.deposit(b, 100)
    network.end_period()
  }

  network.receive(network.send(Transfer { from: b, to: :pool, units: 100 }))
  network.connect(a, b, route)
  network
}

// Waiting a period costs 2,040 in shortages, and a trip to the pool costs 50.
test "a route isn't used if the receiver would miss a dip that the pool is in time for" {
  expect not has_pair(with_dips(0, Route { cost: 1.0, lead_time: 1 }))
}

test "a dear route is used if it's in time for a dip that the pool would miss" {
  expect has_pair(with_dips(1, Route { cost: 500.0 }))
}

// The pool is empty, and is 30 periods from the sender. The third store can restock it at once.
test "a dear route isn't used if another store's return will let the pool help soon" {
  var network = taught(0, [(Costs { ..costs, lead_time: 30 }, 5000), (costs, 0), (costs, 500)]).0
  network.connect(a, b, Route { cost: 500.0 })
  if each(false, true) {
    _ = network.send(Transfer { from: c, to: :pool, units: 450 })
  }

  expect not has_pair(network)
}

test "a free route is used even if a shortage has the highest cost that there is" {
  never_dry = Costs { ..costs, shortage: F64.max_value(), lead_time: 1 }
  expect has_pair(linked(1_000_000, [100_000, 0], Route { cost: 0.0, lead_time: 1 }, never_dry))
}

test "a pair is priced for its two ends, though another store has more to lose" {
  dear = Costs { ..costs, shortage: 2000.0 }
  var network = taught(0, [(costs, 101), (costs, 0), (dear, 0)]).0

  // With no route, the sender's return reaches that store first.
  var unpaired = copy network
  unpaired.receive(unpaired.send(unpaired.propose()[0]))
  expect unpaired.propose().first() == Transfer { from: :pool, to: c, units: 35 }

  network.connect(a, b, Route { cost: 30.0 })
  expect network.propose() == [Transfer { from: a, to: b, units: 39 }]
}
