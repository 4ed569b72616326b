// Stores whose bands are already known, for tests that look at a single call.

import reserve { Costs, Place, Reserve, Units }

pub const costs = Costs { trip: 50.0, holding: 0.1, shortage: 20.0 }

// A reserve with a store for each of the costs, whose flows have gone 10 up and 10 down by turns.
// The stores are then at the given levels.
pub fn taught(pool: Units, stores: [(Costs, Units)]) -> (Reserve, List<Place>) {
  var network = Reserve(pool)
  places = stores.map(((each, _)) => network.add_store(each) catch _ { panic("it's empty") })
  for period in 0..20 {
    for place in places {
      if period % 2 == 0 { network.deposit(place, 10) } else { _ = network.withdraw(place, 10) }
    }

    network.end_period()
  }

  for i, (_, level) in stores { network.deposit(places[i], level) }
  (network, places)
}
