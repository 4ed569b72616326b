// Prices a transfer straight from a full store to a low one, against each going to the pool.

import ./amount { excess }
import ./costs { Cost, Periods }
import ./ledger { Units }
import ./rules { beats_pool, trip_spared }
import ./store { Route, Store }

// One end of a possible transfer. `expected` counts pending transfers.
pub data End { store: read Store, expected: Units }

pub data Pair { sender: End, receiver: End, route: Route, pool: Prospect }

// What the receiver can expect of the pool.
pub data Prospect {
  // The periods before the pool can get it up to its floor.
  delay: Periods = 0,
  // The part load that it gets in the meantime.
  part: Units = 0,
  // Whether another low store might take that, if the receiver no longer asked for it.
  has_rival: Bool = false,
}

// Whether the receiver has to wait for a short pool to be restocked. If not, its refill could leave
// now, and it gets no part load.
pub fn Prospect.is_delayed(self) -> Bool { @delay > 0 }

// What's saved by sending these units along the route. It's negative if the pool is cheaper.
pub fn Pair.saving(self, units: Units) -> F64 {
  claim if result > 0.0 {
    beats_pool(@route, @most_spared(units), @receiver.store, @receiver.expected, @pool_wait())
  }

  trips = less(@trips_saved(units), @side_costs(units))
  prevented = @shortages_prevented(units)
  shortage = @receiver.store.costs.shortage
  proof saving_is_bounded(trips, @most_spared(units), @route.cost, shortage, prevented)
  trips - @route.cost + shortage * prevented
}

// How long the receiver waits for the route, for a refill that leaves now, and for the pool in all.
fn Pair.route_wait(self) -> F64 { F64(@route.lead_time) }

fn Pair.refill_wait(self) -> F64 { F64(@receiver.store.costs.lead_time) }

fn Pair.pool_wait(self) -> F64 { F64(@pool.delay) + @refill_wait() }

// The cost of the trips to the pool that the two stores are spared.
fn Pair.trips_saved(self, units: Units) -> F64 {
  claim 0.0 <= result <= @most_spared(units)

  by_sender = trip_saved(@sender.store, @sender.expected - units)
  if @runs_low(units) { return by_sender }

  by_receiver = trip_saved(@receiver.store, @receiver.expected + units)
  prove by_sender + by_receiver
    <= trip_spared(@sender.store, @sender.expected - units) + by_receiver
  by_sender + by_receiver
}

// Whether the receiver will be back under its floor by the time that the pool can refill it. It
// then isn't spared that trip.
fn Pair.runs_low(self, units: Units) -> Bool {
  End { store, expected } = @receiver
  spare = F64(expected + units - store.band.floor)
  @pool.is_delayed() and spare < store.forecast().drain(@pool.delay) * F64(@pool.delay)
}

// How many fewer units the receiver turns away with the pair than with the pool alone. It's in
// units, since the cost of either might overflow, and it's negative if the pool does better.
fn Pair.shortages_prevented(self, units: Units) -> F64 {
  claim if result > 0.0 {
    @route_wait() < @pool_wait()
      and result <= @turned_away_in(@pool_wait()) - @turned_away_in(@route_wait())
  }

  by_pool = @turned_away_by_pool()
  by_route = @turned_away_by_route(units)
  proof gap_is_bounded(
    by_pool,
    by_route,
    @turned_away_in(@pool_wait()),
    @turned_away_in(@route_wait()),
  )

  // These are estimates, and rounding mustn't make a wait that's no shorter look safer.
  by_pool - if @route_wait() < @pool_wait() { by_route } else { max(by_route, by_pool) }
}

// What the receiver turns away with no pair, before the pool can refill it.
fn Pair.turned_away_by_pool(self) -> F64 {
  claim result.is_nan() or result <= @turned_away_in(@pool_wait())

  End { store, expected } = @receiver
  forecast = store.forecast()
  with_nothing = forecast.shortfall(expected, @pool_wait())
  if @pool.part == 0 { return with_nothing }

  min(
    with_nothing,
    forecast.shortfall_with_load(expected, @pool.part, @refill_wait(), @pool_wait()),
  )
}

// What it turns away in that time in spite of the route's load. That's at least what it does before
// the load arrives, and before anything from the pool could.
fn Pair.turned_away_by_route(self, units: Units) -> F64 {
  claim result.is_nan() or result >= @turned_away_in(@route_wait())

  End { store, expected } = @receiver
  forecast = store.forecast()
  before_load = forecast.shortfall(expected, @route_wait())
  before_refill = forecast.shortfall_with_load(expected, units, @route_wait(), @refill_wait())
  if not @pool.is_delayed() { return max(before_load, before_refill) }

  both_loads = units + @part_beside(units)
  in_all = forecast.shortfall_with_load(expected, both_loads, @route_wait(), @pool_wait())
  max(before_load, max(before_refill, in_all))
}

// How much of the pool's part load the receiver still gets, beside the route's. It stops asking
// once it's at its floor, so a rival then takes the rest. With none, that's still there when it
// asks again.
fn Pair.part_beside(self, units: Units) -> Units {
  lack = max(@receiver.store.band.floor - @receiver.expected - units, 0)
  if @pool.has_rival { min(@pool.part, lack) } else { @pool.part }
}

// What else a pair costs. Its load is held while a short pool would have sent nothing, and either
// store may run dry for being left under its return level.
fn Pair.side_costs(self, units: Units) -> F64 {
  @receiver.store.costs.holding * @held(F64(units))
    + @sender.store.costs.shortage * @senders_loss(units)
    + @receiver.store.costs.shortage * @receivers_loss(units)
}

// The sender is left inside its band, so it can't ask for a refill until a period has ended. With
// no floor it never does, and is at risk until its own flows have moved it as far.
fn Pair.senders_loss(self, units: Units) -> F64 {
  End { store, expected } = @sender
  level = expected - units
  var wait = F64(max(@pool.delay, 1)) + F64(store.costs.lead_time)
  if store.band.floor == 0 {
    wait = max(wait, store.forecast().periods_to_move(F64(store.band.return_level - level)))
  }

  loss_at(store, level, wait)
}

// A receiver that's left inside its band goes a period longer before the pool can refill it.
fn Pair.receivers_loss(self, units: Units) -> F64 {
  End { store, expected } = @receiver
  level = expected + units
  if @pool.is_delayed() or level < store.band.floor { return 0.0 }

  excess(loss_at(store, level, @refill_wait() + 1.0), loss_at(store, level, @refill_wait()))
}

// The units that a store turns away in a wait, for starting at this level and not its return level.
fn loss_at(store: Store, level: Int, wait: F64) -> F64 {
  if level >= store.band.return_level { return 0.0 }
  store.forecast().shortfall(level, wait)
    - store.forecast().shortfall(store.band.return_level, wait)
}

// The units times periods for which a load is held during the pool's delay. It's drawn on once it
// has arrived, and what the receiver had is gone.
fn Pair.held(self, units: F64) -> F64 {
  delay = F64(@pool.delay)
  drain = @receiver.store.forecast().drain(@pool.delay)
  if drain == 0.0 { return units * delay }

  idle = min(max(@route_wait(), F64(@receiver.expected) / drain), delay)
  drawn = min(units / drain, delay - idle)
  units * (idle + drawn) - drain * drawn * max(drawn - 1.0, 0.0) / 2.0
}

// A store that ends up at its return level is spared a whole trip to the pool, and one that's still
// outside its band is spared none. In between, its next trip comes that much sooner.
fn trip_saved(store: Store, level: Int) -> F64 {
  claim 0.0 <= result <= trip_spared(store, level)

  band = store.band
  if not band.floor <= level <= band.ceiling { return 0.0 }
  edge = if level < band.return_level { band.floor } else { band.ceiling }
  part = F64((edge - level).abs() + 1) / F64((edge - band.return_level).abs() + 1)
  prove 0.0 <= part <= 1.0
  store.costs.trip * part
}

// A saving less a cost. One that's only an estimate may come out under 0, and then counts as none.
fn less(saving: F64, cost: F64) -> F64 {
  proved require saving >= 0.0
  claim result <= saving

  if cost > 0.0 and saving - cost < saving { saving - cost } else { saving }
}

// The claims are written in terms of these definitions.

// No load spares more than a whole trip for each store.
spec fn Pair.most_spared(self, units: Units) -> F64 {
  trip_spared(@sender.store, @sender.expected - units)
    + trip_spared(@receiver.store, @receiver.expected + units)
}

// What the receiver turns away in a wait, if nothing reaches it.
spec fn Pair.turned_away_in(self, wait: F64) -> F64 {
  @receiver.store.forecast().shortfall(@receiver.expected, wait)
}

// A saving is still one with dearer trips or more shortages prevented, however the floats round.
proof fn saving_is_bounded(trips: F64, spared: F64, cost: Cost, shortage: Cost, prevented: F64) {
  require trips <= spared
  claim if trips - cost + shortage * prevented > 0.0 and spared <= cost {
    prevented > 0.0 and every most: F64 {
      if most >= prevented { spared - cost + shortage * most > 0.0 }
    }
  }
}

// The gap between two estimates is no wider than that between their bounds.
proof fn gap_is_bounded(high: F64, low: F64, highest: F64, lowest: F64) {
  claim if high - low > 0.0 and high <= highest and low >= lowest { high - low <= highest - lowest }

  prove if high - low > 0.0 and high <= highest { high - low <= highest - low }
}
