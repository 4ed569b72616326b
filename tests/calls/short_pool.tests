// How a pool that can't meet every need is shared.

import reserve { Costs, Place, Reserve, Transfer, Units }

// An empty store that's asked for the same amount in every period.
data Shop { costs: Costs, drain: Units }

fn network_of(shops: [Shop]) -> Reserve {
  var network = Reserve()
  for shop in shops {
    _ = network.withdraw(network.add_store(shop.costs), shop.drain)
  }

  network.end_period()
  network
}

fn units_for(place: Place, proposals: [Transfer]) -> Int {
  proposals.sum(transfer => if transfer.to == place { Int(transfer.units) } else { 0 })
}

const a = Place.store(1)
const b = Place.store(2)

test "nothing is held back for a store whose trip the whole pool wouldn't pay for" {
  var network = network_of([
    Shop { costs: Costs { trip: 50.0, holding: 0.1, shortage: 100.0 }, drain: 10 },
    Shop { costs: Costs { trip: 5000.0, holding: 0.01, shortage: 2.0 }, drain: 100 },
  ])

  network.deposit(:pool, 500)
  expect network.band(b).floor > 0
  expect network.propose() == [Transfer { from: :pool, to: a, units: network.band(a).return_level }]
}

test "a store isn't left under its floor so that another can go far above its own" {
  var network = network_of([
    Shop { costs: Costs { trip: 500.0, holding: 0.01, shortage: 100.0 }, drain: 100 },
    Shop { costs: Costs { trip: 5.0, holding: 0.1, shortage: 20.0, lead_time: 9 }, drain: 10 },
  ])

  network.deposit(:pool, 1000)
  expect network.band(a).floor + network.band(b).floor < 300
  expect units_for(b, network.propose()) >= network.band(b).floor
}

type Trip = Int where 0 <= it <= 2000
type Shortage = Int where 1 <= it <= 100
type Wait = Int where 0 <= it <= 9
type Percent = Int where 0 <= it <= 100
data Drawn { trip: Trip, shortage: Shortage, lead_time: Wait, drain: u8 }

test "a short pool wastes nothing, and puts floors first" (drawn: [Drawn; 4], percent: Percent) {
  var network = network_of(drawn[..].map(each => Shop {
    costs: Costs {
      trip: F64(each.trip),
      holding: 0.05,
      shortage: F64(each.shortage),
      lead_time: each.lead_time,
    },
    drain: each.drain,
  }))

  lows = [1, 2, 3, 4].filter(number => network.band(:store(number)).floor > 0)
  pool = lows.sum(number => Int(network.band(:store(number)).return_level)) * percent / 100
  network.deposit(:pool, pool)
  proposals = network.propose()
  idle = pool - proposals.sum(transfer => Int(transfer.units))

  // `spare` is what could go to another store without taking one under its floor or making its trip
  // a loss.
  var spare = idle, lacks = List<Int>()
  for number in lows {
    Drawn { trip, shortage, .. } = drawn[number - 1]
    band = network.band(:store(number))
    units = units_for(:store(number), proposals)
    least_paying = min(trip / shortage + 1, band.return_level)
    expect units == 0 or units >= least_paying
    if 0 < units < band.return_level { expect idle == 0 }

    spare += max(units - max(band.floor, least_paying), 0)
    if units < band.floor { lacks.push(max(least_paying - units, 1)) }
  }

  expect lacks.all(lack => spare < lack)
}
