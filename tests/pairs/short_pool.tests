// Pairs when the pool is short. A village and maybe a town are dry, and a far store is full.

import reserve { Costs, Learning, Place, Reserve, Route, Transfer }

const village = Place.store(1)
const far = Place.store(2)
const town = Place.store(3)

const costs = Costs { trip: 50.0, holding: 0.05, shortage: 20.0 }

// The village has been asked for 100 in each of 50 periods, and so has any town.
fn dry_village(route_cost: F64, has_town: Bool = false) -> Reserve {
  var network = Reserve()
  _ = network.add_store(costs)
  _ = network.add_store(Costs { ..costs, lead_time: 30 })
  if has_town { _ = network.add_store(Costs { ..costs, shortage: 40.0 }) }
  for _ in 0..50 {
    _ = network.withdraw(village, 100)
    if has_town { _ = network.withdraw(town, 100) }
    network.end_period()
  }

  network.deposit(far, 5000)
  network.connect(far, village, Route { cost: route_cost })
  network
}

fn is_paired(network: Reserve) -> Bool {
  network.propose().any(transfer => transfer.from == far and transfer.to == village)
}

// The village has room for 1,000 units, which spare 20,000 and cost 275 to hold.
expect dry_village(0.0).band(village).ceiling == 1000

test "a route is worth no more than its load can spare, however long the pool takes" {
  expect not is_paired(dry_village(each(30_000.0, 25_000.0, 19_750.0)))
  expect is_paired(dry_village(each(500.0, 5000.0, 19_700.0)))
}

// The pool's 99 are one short of lasting until the far store's return.
test "a route isn't credited with what a part load from the pool would spare" {
  var network = dry_village(500.0)
  network.set_costs(far, Costs { ..costs, lead_time: 1 })
  network.deposit(:pool, 99)
  expect network.band(village).floor > 99
  expect not is_paired(network)
}

// The far store would run out of anything under its return level before the pool could replace it.
test "a pair doesn't leave its sender to run dry at a greater cost" {
  var network = Reserve()
  _ = network.add_store(Costs { ..costs, trip: 2000.0 })
  _ = network.add_store(Costs { ..costs, trip: 500.0, shortage: 200.0, lead_time: 20 })
  for _ in 0..50 {
    _ = network.withdraw(village, 100)
    _ = network.withdraw(far, 100)
    network.end_period()
  }

  band = network.band(far)
  network.deposit(far, band.ceiling + 1)
  network.connect(far, village, Route { cost: 100.0 })
  [pair, ..] = network.propose() else panic("the village needs something")
  expect pair.to == village and band.ceiling + 1 - pair.units >= band.return_level
}

fn with_town(route_cost: F64, pool: Int) -> Reserve {
  var network = dry_village(route_cost, has_town: true)
  network.deposit(:pool, pool)
  network
}

test "a store that the pool's shares leave under its floor uses a route that pays" {
  pool = each(100, 150, 200)
  expect is_paired(with_town(500.0, pool))
  expect with_town(500.0, pool).propose().has(Transfer { from: :pool, to: town, units: pool })
  expect not is_paired(with_town(30_000.0, pool))
}

expect not is_paired(with_town(500.0, 10_000))

test "a dear route isn't used if another pair leaves the pool to its receiver" {
  var network = with_town(5000.0, 600)
  network.set_costs(town, Costs { ..costs, shortage: 40.0, lead_time: 5 })
  expect is_paired(network)

  network.connect(far, town, Route { cost: 10.0, lead_time: 5 })
  expect network.propose()[..2].map(transfer => (transfer.from, transfer.to))
    == [(far, town), (Place.pool, village)]
}

// The depot's return reaches the pool in one period.
test "a store waits for another's return only if its share of that reaches its floor" {
  var network = with_town(5000.0, 0)
  depot = network.add_store(costs, learning: Learning { warm_up: 0 })
  for place in [village, town] { _ = network.withdraw(place, 100) }
  network.end_period()

  (units, should_pair) = each((150, true), (1000, false))
  network.deposit(depot, units)
  expect is_paired(network) == should_pair

  // A route that won't be used doesn't keep the depot from making its return.
  network.connect(depot, town, Route { cost: 1e6 })
  expect is_paired(network) == should_pair
}

test "of two stores that the pool won't reach, the one that saves more gets the far store's units" {
  var network = with_town(500.0, 0)
  _ = network.withdraw(far, 4500)
  network.connect(far, town, Route { cost: 19_000.0 })
  expect network.propose() == [Transfer { from: far, to: village, units: 500 }]
}

// Waiting one more period costs 2,000.
test "a dear route isn't used when a slow return is about to reach the pool" {
  var network = dry_village(5000.0)
  _ = network.send(Transfer { from: far, to: :pool, units: 5000 })
  (periods, should_pair) = each((20, true), (29, false), (40, false))
  for _ in 0..periods {
    _ = network.withdraw(village, 100)
    network.end_period()
  }

  network.deposit(far, 50_000)
  expect is_paired(network) == should_pair
}

test "the last of the pool goes to a borrower, if that has the most to lose" {
  var network = Reserve(3)
  shop = network.add_store(Costs { ..costs, trip: 1.0 })
  thread = network.add_store(Costs { ..costs, trip: 1.0 })
  _ = network.withdraw(shop, 10)
  for _ in 0..100 { network.end_loan(network.lend(thread, 3).id) }
  network.end_period()
  expect network.propose() == [Transfer { from: :pool, to: thread, units: 3 }]
}
