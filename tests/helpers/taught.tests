// Stores whose bands are already known, for tests that look at a single call.

import reserve { Costs, Learning, Place, Reserve, ShipmentId, Transfer, Units }

pub const costs = Costs { trip: 50.0, holding: 0.1, shortage: 20.0 }

// A reserve with a store for each of the costs, whose flows have gone 10 up and 10 down by turns.
// The stores are then at the given levels.
pub fn taught(pool: Units, stores: [(Costs, Units)]) -> (Reserve, List<Place>) {
  var network = Reserve(pool)
  places = stores.map(((each, _)) => network.add_store(each) catch _ { panic("it's empty") })
  for period in 0..20 {
    for place in places {
      if period % 2 == 0 { network.deposit(place, 10) } else { _ = network.withdraw(place, 10) }
    }

    network.end_period()
  }

  for i, (_, level) in stores { network.deposit(places[i], level) }
  (network, places)
}

// What a store pays in periods 201 to 1,200. `deposit` is given what was wanted and what was met.
pub fn cost_of(prices: Costs, demand: fn(Int) -> Int, deposit: fn(Int, Int) -> Int) -> F64 {
  var network = Reserve(1_000_000_000), moving = List<(ShipmentId, Int)>(), paid = 0.0
  store = network.add_store(prices, level: 200)
  for period in 1..=1200 {
    wanted = demand(period)
    met = network.withdraw(store, wanted)
    network.deposit(store, deposit(wanted, met))
    network.end_period()

    proposals = network.propose()
    for transfer in proposals {
      moving.push((network.send(transfer), period + prices.lead_time))
    }

    for (id, due) in moving {
      if due == period { network.receive(id) }
    }

    if period <= 200 { continue }
    stock = network.stock(store)
    paid += prices.holding * F64(stock.level + stock.incoming)
      + prices.trip * F64(proposals.size)
      + prices.shortage * F64(wanted - met)
  }

  paid
}
