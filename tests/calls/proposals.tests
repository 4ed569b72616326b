// The refills and returns that are proposed.

import reserve { Costs, Learning, Place, Reserve, Route, Transfer, Units }
import ../helpers/taught { costs, taught }

test "a store is left alone up to the edges of its band, and brought back from just past them" {
  band = taught(0, [(costs, 0)]).0.band(:store(1))
  expect 0 < band.floor < band.return_level < band.ceiling

  level = each(0..band.ceiling + 5)
  (network, places) = taught(1000, [(costs, level)])
  till = places[0]
  if level < band.floor {
    expect network.propose()
      == [Transfer { from: :pool, to: till, units: band.return_level - level }]
  } else if level > band.ceiling {
    expect network.propose()
      == [Transfer { from: till, to: :pool, units: level - band.return_level }]
  } else {
    expect network.propose().is_empty()
  }
}

test "a refill isn't proposed again while it's on its way, but is once it's canceled" {
  var network = taught(1000, [(costs, 0)]).0
  [refill] = network.propose() else panic("one store needs one refill")
  expect network.propose() == [refill]

  id = network.send(refill)
  expect network.propose().is_empty()
  network.cancel(id)
  expect network.propose() == [refill]
}

test "a pending transfer that's too small is made up to the return level" {
  var network = taught(1000, [(costs, 0)]).0
  _ = network.send(Transfer { from: :pool, to: :store(1), units: 2 })
  expect network.propose().map(each => each.units) == [network.band(:store(1)).return_level - 2]
}

test "a store doesn't give away what it needs until a large shipment comes" {
  var network = taught(1000, [(costs, 40)]).0
  till = Place.store(1)
  _ = network.send(Transfer { from: :pool, to: till, units: 900 })
  expect network.propose().is_empty()

  network.deposit(till, 160)
  expect network.propose()
    == [Transfer { from: till, to: :pool, units: 200 - network.band(till).floor }]
}

test "nothing is proposed before anything has been learned" {
  var network = Reserve(1000)
  learning = Learning { warm_up: each(0, 10) }
  till = network.add_store(costs, level: each(0, 1_000_000), learning: learning)
  expect network.propose().is_empty()
  network.set_costs(till, costs)
  expect network.propose().is_empty()
}

test "a return isn't lent out before it reaches the pool" {
  network = taught(0, [(costs, 500), (costs, 0)]).0
  expect network.propose().map(each => each.to) == [:pool]
}

test "a pool that's short is shared, and not given to the first in line" {
  network = taught(60, [(costs, 0), (costs, 0)]).0
  expect network.band(:store(1)).return_level > 30
  expect network.propose().map(each => each.units) == [30, 30]
}

test "the last of the pool goes to the store with the most to lose" {
  emptier = taught(5, [(costs, 8), (costs, 0)]).0
  expect emptier.propose() == [Transfer { from: :pool, to: :store(2), units: 5 }]

  dearer = taught(5, [(costs, 0), (Costs { ..costs, shortage: 99.0 }, 0)]).0
  expect dearer.propose() == [Transfer { from: :pool, to: :store(2), units: 5 }]

  further = taught(5, [(costs, 0), (Costs { ..costs, lead_time: 3 }, 0)]).0
  expect further.propose() == [Transfer { from: :pool, to: :store(2), units: 5 }]
}

test "no trip is made for too few units to pay for it" {
  expect taught(2, [(costs, 0)]).0.propose().is_empty()
  expect taught(3, [(costs, 0)]).0.propose().size == 1
}

type Wait = Int where 0 <= it <= 3
type Price = Int where 0 <= it <= 200
data Shop { level: u8, shortage: Price, lead_time: Wait }

// The first store is full, and has a route to the second.
fn proposals_in(
  currency: F64,
  pool: u8,
  shops: [Shop],
  price: Price,
  wait: Wait,
) -> List<Transfer> {
  stores = shops.map(
    shop => (
      Costs {
        trip: 50.0 * currency,
        holding: 0.125 * currency,
        shortage: F64(shop.shortage) * currency,
        lead_time: shop.lead_time,
      },
      Units(shop.level / 8),
    )
  )

  var network = taught(pool, stores).0
  network.deposit(:store(1), 300)
  network.connect(:store(1), :store(2), Route { cost: F64(price) * currency, lead_time: wait })
  network.propose()
}

// A power of two changes no float's rounding, and this one takes the dearest cost near the limit.
test "the currency makes no difference to what's proposed" (
  pool: u8,
  shops: [Shop; 4],
  price: Price,
  wait: Wait,
) {
  expect proposals_in((2.0).powi(1016), pool, shops, price, wait)
    == proposals_in(1.0, pool, shops, price, wait)
}
