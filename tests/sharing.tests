// How a pool that can't meet every need is shared.

import reserve { Costs, Place, Reserve, Transfer, Units }

// An empty store that's asked for the same amount in every period.
data Shop { costs: Costs, drain: Units }

fn network_of(shops: [Shop]) -> Reserve {
  var network = Reserve()
  for shop in shops {
    _ = network.withdraw(network.add_store(shop.costs), shop.drain)
  }

  network.end_period()
  network
}

fn units_for(place: Place, proposals: [Transfer]) -> Int {
  proposals.sum(transfer => if transfer.to == place { Int(transfer.units) } else { 0 })
}

const a = Place.store(1)
const b = Place.store(2)

test "nothing is held back for a store whose trip the whole pool wouldn't pay for" {
  var network = network_of([
    Shop { costs: Costs { trip: 50.0, holding: 0.1, shortage: 100.0 }, drain: 10 },
    Shop { costs: Costs { trip: 5000.0, holding: 0.01, shortage: 2.0 }, drain: 100 },
  ])

  network.deposit(:pool, 500)
  expect network.band(b).floor > 0
  expect network.propose() == [Transfer { from: :pool, to: a, units: network.band(a).return_level }]
}

test "a store isn't left under its floor so that another can go far above its own" {
  var network = network_of([
    Shop { costs: Costs { trip: 500.0, holding: 0.01, shortage: 100.0 }, drain: 100 },
    Shop { costs: Costs { trip: 5.0, holding: 0.1, shortage: 20.0, lead_time: 9 }, drain: 10 },
  ])

  network.deposit(:pool, 1000)
  expect network.band(a).floor + network.band(b).floor < 300
  expect units_for(b, network.propose()) >= network.band(b).floor
}
