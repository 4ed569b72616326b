// Prices a transfer straight from a full store to a low one, against each going to the pool.

import ./amount { excess }
import ./costs { Cost, Periods }
import ./ledger { Units }
import ./rules { beats_pool, trip_spared }
import ./store { Route, Store }

// One end of a possible transfer. `expected` counts pending transfers.
pub data End { store: read Store, expected: Units }

pub data Pair { sender: End, receiver: End, route: Route, pool: Prospect }

// What the receiver can expect of the pool.
pub data Prospect {
  // The periods before the pool can get it up to its floor.
  delay: Periods = 0,
  // The part load that it gets in the meantime.
  part: Units = 0,
  // Whether another low store might take that, if the receiver no longer asked for it.
  has_rival: Bool = false,
}

// What's saved by sending these units along the route. It's negative if the pool is cheaper.
pub fn Pair.saving(self, units: Units) -> F64 {
  spec sender_spared = trip_spared(@sender.store, @sender.expected - units)
  spec spared = sender_spared + trip_spared(@receiver.store, @receiver.expected + units)
  claim if result > 0.0 {
    beats_pool(@route, spared, @receiver.store, @receiver.expected, @pool_wait())
  }

  receiver = @receiver.store
  start = @receiver.expected
  by_sender = trip_saved(@sender.store, @sender.expected - units)
  by_receiver = if @runs_low(units) { 0.0 } else { trip_saved(receiver, start + units) }
  prove by_sender + by_receiver <= sender_spared + by_receiver
  prove by_sender + by_receiver <= spared
  trips = less(by_sender + by_receiver, @side_costs(units))
  prove trips <= spared

  wait = F64(@route.lead_time)
  pool_wait = @pool_wait()
  risk_of_wait = receiver.forecast().shortfall(start, wait)
  risk_with_nothing = receiver.forecast().shortfall(start, pool_wait)

  var risk_by_pool = risk_with_nothing
  if @pool.part > 0 {
    risk_by_pool = min(
      risk_by_pool,
      receiver.forecast().shortfall_with_load(start, @pool.part, @refill_wait(), pool_wait),
    )
  }

  // The risks are estimates, and rounding mustn't make a wait that's no shorter look safer.
  least_risk = if wait >= pool_wait { max(risk_of_wait, risk_by_pool) } else { risk_of_wait }
  risk = max(least_risk, @risk_with(units))

  // The risks are compared in units, since the cost of each might overflow.
  shortage = receiver.costs.shortage
  proof saving_is_bounded(trips, spared, @route.cost, shortage, risk_by_pool, risk, risk_of_wait)
  proof wait_is_bounded(
    spared - @route.cost,
    shortage,
    risk_by_pool,
    risk_with_nothing,
    risk_of_wait,
  )
  trips - @route.cost + shortage * (risk_by_pool - risk)
}

fn Pair.refill_wait(self) -> F64 { F64(@receiver.store.costs.lead_time) }

fn Pair.pool_wait(self) -> F64 { F64(@pool.delay) + @refill_wait() }

// What the receiver turns away in spite of the route's load, before the pool can refill it.
fn Pair.risk_with(self, units: Units) -> F64 {
  End { store, expected } = @receiver
  wait = F64(@route.lead_time)
  alone = store.forecast().shortfall_with_load(expected, units, wait, @refill_wait())
  if @pool.delay == 0 { return alone }

  lack = max(store.band.floor - expected - units, 0)
  part = if @pool.has_rival { min(@pool.part, lack) } else { @pool.part }

  // The pool's part can't help until it has had time to arrive.
  max(alone, store.forecast().shortfall_with_load(expected, units + part, wait, @pool_wait()))
}

// Whether the receiver will be back under its floor by the time that the pool can refill it. It
// then isn't spared that trip.
fn Pair.runs_low(self, units: Units) -> Bool {
  End { store, expected } = @receiver
  delay = @pool.delay
  delay > 0
    and F64(expected + units - store.band.floor) < store.forecast().drain(delay) * F64(delay)
}

// What else a pair costs. Its load is held while a short pool would have sent nothing, and either
// store may run dry for being left under its return level.
fn Pair.side_costs(self, units: Units) -> F64 {
  @receiver.store.costs.holding * @held(F64(units))
    + @sender.store.costs.shortage * @senders_loss(units)
    + @receiver.store.costs.shortage * @receivers_loss(units)
}

// The sender is left inside its band, so it can't ask for a refill until a period has ended. With
// no floor it never does, and is at risk until its own flows have moved it as far.
fn Pair.senders_loss(self, units: Units) -> F64 {
  End { store, expected } = @sender
  level = expected - units
  var wait = F64(max(@pool.delay, 1)) + F64(store.costs.lead_time)
  if store.band.floor == 0 {
    wait = max(wait, store.forecast().periods_to_move(F64(store.band.return_level - level)))
  }

  loss_at(store, level, wait)
}

// A receiver that's left inside its band goes a period longer before the pool can refill it.
fn Pair.receivers_loss(self, units: Units) -> F64 {
  End { store, expected } = @receiver
  level = expected + units
  if @pool.delay > 0 or level < store.band.floor { return 0.0 }

  excess(loss_at(store, level, @refill_wait() + 1.0), loss_at(store, level, @refill_wait()))
}

// The units that a store turns away in a wait, for starting at this level and not its return level.
fn loss_at(store: Store, level: Int, wait: F64) -> F64 {
  if level >= store.band.return_level { return 0.0 }
  store.forecast().shortfall(level, wait)
    - store.forecast().shortfall(store.band.return_level, wait)
}

// The units times periods for which a load is held during the pool's delay. It's drawn on once it
// has arrived, and what the receiver had is gone.
fn Pair.held(self, units: F64) -> F64 {
  delay = F64(@pool.delay)
  drain = @receiver.store.forecast().drain(@pool.delay)
  if drain == 0.0 { return units * delay }

  idle = min(max(F64(@route.lead_time), F64(@receiver.expected) / drain), delay)
  drawn = min(units / drain, delay - idle)
  units * (idle + drawn) - drain * drawn * max(drawn - 1.0, 0.0) / 2.0
}

// A store that ends up at its return level is spared a whole trip to the pool, and one that's still
// outside its band is spared none. In between, its next trip comes that much sooner.
fn trip_saved(store: Store, level: Int) -> F64 {
  claim 0.0 <= result <= trip_spared(store, level)

  band = store.band
  if not band.floor <= level <= band.ceiling { return 0.0 }
  edge = if level < band.return_level { band.floor } else { band.ceiling }
  part = F64((edge - level).abs() + 1) / F64((edge - band.return_level).abs() + 1)
  prove 0.0 <= part <= 1.0
  store.costs.trip * part
}

// A saving less a cost. One that's only an estimate may come out under 0, and then counts as none.
fn less(saving: F64, cost: F64) -> F64 {
  proved require saving >= 0.0
  claim result <= saving

  if cost > 0.0 and saving - cost < saving { saving - cost } else { saving }
}

// A saving is still one with dearer trips or a smaller risk, however the floats round.
proof fn saving_is_bounded(
  trips: F64,
  spared: F64,
  cost: Cost,
  shortage: Cost,
  by_pool: F64,
  risk: F64,
  least_risk: F64,
) {
  require trips <= spared
  claim if trips - cost + shortage * (by_pool - risk) > 0.0 and risk >= by_pool { cost < spared }
  claim if trips - cost + shortage * (by_pool - risk) > 0.0 and risk >= least_risk {
    cost < spared or spared - cost + shortage * (by_pool - least_risk) > 0.0
  }
}

// It's also still one if the pool's part load is left out.
proof fn wait_is_bounded(base: F64, shortage: Cost, by_pool: F64, with_nothing: F64, risk: F64) {
  claim if base <= 0.0 and base + shortage * (by_pool - risk) > 0.0 and by_pool <= with_nothing {
    base + shortage * (with_nothing - risk) > 0.0
  }
}
