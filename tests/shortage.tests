// Pairs when the pool is short. A village and maybe a town are dry, and a far store is full.

import reserve { Costs, Place, Reserve, Route, Transfer }

const village = Place.store(1)
const far = Place.store(2)

const costs = Costs { trip: 50.0, holding: 0.05, shortage: 20.0 }

// The village has been asked for 100 in each of 50 periods.
fn dry_village(route_cost: F64) -> Reserve {
  var network = Reserve()
  _ = network.add_store(costs)
  _ = network.add_store(Costs { ..costs, lead_time: 30 })
  for _ in 0..50 {
    _ = network.withdraw(village, 100)
    network.end_period()
  }

  network.deposit(far, 5000)
  network.connect(far, village, Route { cost: route_cost })
  network
}

fn is_paired(network: Reserve) -> Bool {
  network.propose().any(transfer => transfer.from == far and transfer.to == village)
}

// The village has room for 1,000 units, which spare 20,000 and cost 275 to hold.
expect dry_village(0.0).band(village).ceiling == 1000

test "a route is worth no more than its load can spare, however long the pool takes" {
  expect not is_paired(dry_village(each(30_000.0, 25_000.0, 19_750.0)))
  expect is_paired(dry_village(each(500.0, 5000.0, 19_700.0)))
}

// The pool's 99 are one short of lasting until the far store's return.
test "a route isn't credited with what a part load from the pool would spare" {
  var network = dry_village(500.0)
  network.set_costs(far, Costs { ..costs, lead_time: 1 })
  network.deposit(:pool, 99)
  expect network.band(village).floor > 99
  expect not is_paired(network)
}

// The far store would run out of anything under its return level before the pool could replace it.
test "a pair doesn't leave its sender to run dry at a greater cost" {
  var network = Reserve()
  _ = network.add_store(Costs { ..costs, trip: 2000.0 })
  _ = network.add_store(Costs { ..costs, trip: 500.0, shortage: 200.0, lead_time: 20 })
  for _ in 0..50 {
    _ = network.withdraw(village, 100)
    _ = network.withdraw(far, 100)
    network.end_period()
  }

  band = network.band(far)
  network.deposit(far, band.ceiling + 1)
  network.connect(far, village, Route { cost: 100.0 })
  [pair, ..] = network.propose() else panic("the village needs something")
  expect pair.to == village and band.ceiling + 1 - pair.units >= band.return_level
}
