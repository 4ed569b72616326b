// Prices a transfer straight from a full store to a low one, against each going to the pool.

import ./ledger { Units }
import ./store { Route, Store }

// One end of a possible transfer. `expected` counts pending transfers.
pub data End { store: read Store, expected: Units }

pub data Pair {
  sender: End,
  receiver: End,
  route: Route,
  // Whether the pool has enough now to get the receiver up to its floor.
  pool_can_help: Bool,
}

// What's saved by sending these units along the route. It's negative if the pool is cheaper.
pub fn Pair.saving(self, units: Units) -> F64 {
  sender = @sender.store
  receiver = @receiver.store
  start = @receiver.expected
  trips = trip_saved(sender, @sender.expected - units) + trip_saved(receiver, start + units)

  // If the pool has to get the units from the sender first, they go out at a later proposal.
  delay = if @pool_can_help { 0 } else { max(sender.costs.lead_time, 1) }
  pool_wait = F64(delay) + F64(receiver.costs.lead_time)
  risk_by_pool = receiver.shortage_cost(start, pool_wait)

  var risk = receiver.shortage_cost(start, F64(@route.lead_time))
  if start + units < receiver.band.floor {
    risk = max(risk, receiver.shortage_cost(start + units, pool_wait))
  }

  trips - @route.cost + (risk_by_pool - risk)
}

// A store that ends up at its return level is spared a whole trip to the pool, and one that's still
// outside its band is spared none. In between, its next trip comes that much sooner.
fn trip_saved(store: Store, level: Int) -> F64 {
  band = store.band
  outside = if level < band.return_level { band.floor - 1 } else { band.ceiling + 1 }
  store.costs.trip * max((F64(outside) - F64(level)) / F64(outside - band.return_level), 0.0)
}
