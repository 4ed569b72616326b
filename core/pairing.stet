// Prices a transfer straight from a full store to a low one, against each going to the pool.

import ./ledger { Units }
import ./rules { beats_pool, trip_spared }
import ./store { Route, Store }
import ./tuning { Cost, Periods }

// One end of a possible transfer. `expected` counts pending transfers.
pub data End { store: read Store, expected: Units }

pub data Pair {
  sender: End,
  receiver: End,
  route: Route,
  // The periods before the pool has enough to get the receiver up to its floor.
  pool_delay: Periods,
}

// What's saved by sending these units along the route. It's negative if the pool is cheaper.
pub fn Pair.saving(self, units: Units) -> F64 {
  spec sender_spared = trip_spared(@sender.store, @sender.expected - units)
  spec spared = sender_spared + trip_spared(@receiver.store, @receiver.expected + units)
  claim if result > 0.0 {
    beats_pool(@route, spared, @receiver.store, @receiver.expected, @pool_wait())
  }

  sender = @sender.store
  receiver = @receiver.store
  start = @receiver.expected
  trips = trip_saved(sender, @sender.expected - units) + trip_saved(receiver, start + units)
  prove trips <= sender_spared + trip_saved(receiver, start + units)
  prove trips <= spared

  wait = F64(@route.lead_time)
  pool_wait = @pool_wait()
  risk_by_pool = receiver.shortfall(start, pool_wait)
  risk_of_wait = receiver.shortfall(start, wait)

  // The risks are estimates, and rounding mustn't make a wait that's no shorter look safer.
  var risk = if wait >= pool_wait { max(risk_of_wait, risk_by_pool) } else { risk_of_wait }
  if start + units < receiver.band.floor {
    risk = max(risk, receiver.shortfall(start + units, pool_wait))
  }

  // The risks are compared in units, since the cost of each might overflow.
  shortage = receiver.costs.shortage
  proof saving_is_bounded(trips, spared, @route.cost, shortage, risk_by_pool, risk, risk_of_wait)
  trips - @route.cost + shortage * (risk_by_pool - risk)
}

fn Pair.pool_wait(self) -> F64 { F64(@pool_delay) + F64(@receiver.store.costs.lead_time) }

// A store that ends up at its return level is spared a whole trip to the pool, and one that's still
// outside its band is spared none. In between, its next trip comes that much sooner.
fn trip_saved(store: Store, level: Int) -> F64 {
  claim 0.0 <= result <= trip_spared(store, level)

  band = store.band
  if not band.floor <= level <= band.ceiling { return 0.0 }
  edge = if level < band.return_level { band.floor } else { band.ceiling }
  part = F64((edge - level).abs() + 1) / F64((edge - band.return_level).abs() + 1)
  prove 0.0 <= part <= 1.0
  store.costs.trip * part
}

// A saving is still one with dearer trips or a smaller risk, however the floats round.
proof fn saving_is_bounded(
  trips: F64,
  spared: F64,
  cost: Cost,
  shortage: Cost,
  by_pool: F64,
  risk: F64,
  least_risk: F64,
) {
  require trips <= spared
  claim if trips - cost + shortage * (by_pool - risk) > 0.0 and risk >= by_pool { cost < spared }
  claim if trips - cost + shortage * (by_pool - risk) > 0.0 and risk >= least_risk {
    cost < spared or spared - cost + shortage * (by_pool - least_risk) > 0.0
  }
}
