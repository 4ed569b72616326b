// Works out what a band would cost a store, taking its level as a random walk.
//
// A store's life is a series of stays, each of which starts at the return level and ends with a
// trip. So a band's cost per period is a stay's expected cost over its expected length.

import ./amount { Distance, excess }
import ./costs { Costs, Prices }
import ./cover { Spare, best_cover }
import ./exposure { Exposure, Overshoot, walk_of }
import ./flow { Pattern }
import ./ledger { max_units }
import ./levels { Levels }
import ./search
import ./walk { Excursion, Walk }

// An overshoot's tail is longer than a logistic one, and a floor that's too low costs more than
// one that's too high. Widening its variance by this much did best in simulations.
const overshoot_caution = 1.5

pub data BandModel {
  prices: Prices,
  walk: Walk,
  mean_fall: F64,
  // How far past the floor and the ceiling a store is when a trip begins.
  undershoot: Distance,
  overshoot: Distance,
  // How much further it sinks before a refill arrives.
  exposure: Exposure,
  // How far it sinks during a wait that begins at a known level.
  waiting: Exposure,
  // How far it sinks in any period and the wait before it.
  sinking: Exposure,
  // From the return level to the ceiling.
  headroom: Distance,
}

pub fn BandModel.new(pattern: Pattern, costs: Costs) -> BandModel {
  claim result.exposure.mean >= 0.0 or costs.lead_time > 0 and result.exposure.mean.is_nan()
  claim result.exposure.variance >= 0.0

  prices = Prices(costs)
  walk = walk_of(pattern)
  under = Overshoot(pattern.fall)
  over = Overshoot(pattern.rise)
  waiting = Exposure(pattern, F64(costs.lead_time))

  BandModel {
    prices,
    walk: widened_for_falls(walk, pattern, under),
    mean_fall: pattern.fall.mean,
    undershoot: under.mean,
    overshoot: over.mean,
    exposure: Exposure {
      ..waiting,
      variance: waiting.variance + overshoot_caution * under.variance,
    },
    waiting,
    sinking: Exposure(pattern, F64(costs.lead_time) + 1.0),
    headroom: best_headroom(walk, over, prices),
  }
}

// The ceiling is where a return just pays for itself. A search on the cost per period couldn't
// place it for a store that drains, which never gets there unless it starts there.
fn best_headroom(walk: Walk, over: Overshoot, prices: Prices) -> Distance {
  gap = search.boundary(
    F64(max_units),
    gap => prices.holding * walk.holding_saved(gap) < prices.trip,
  )
  excess(gap, over.mean).round()
}

// A store that fills runs dry when large withdrawals come close together, which is far likelier
// than a walk of the same variance makes it. This one reaches a given depth about as often as the
// store does, by De Vylder's approximation from the skew.
fn widened_for_falls(walk: Walk, pattern: Pattern, under: Overshoot) -> Walk {
  Walk { drift, variance } = walk
  if drift <= 0.0 { return walk }

  // Where the flow is steady, the skew is all rounding, so the falls that were seen set a limit.
  skew = pattern.fall.cube - pattern.rise.cube + drift * (3.0 * variance + drift * drift)
  lump = min(max(skew, 0.0) / (3.0 * variance), under.mean - 1.0)
  Walk { drift, variance: variance + 2.0 * drift * lump }
}

// A stay in a band that reaches `below` and `above` where the stay begins.
fn BandModel.stay(self, below: F64, above: F64) -> Excursion {
  // An overshoot makes a stay longer, but no stock is held out there.
  mean_offset = @walk.excursion(below + 1.0, above + 1.0).mean_offset
  Excursion { ..@walk.excursion(below + @undershoot, above + @overshoot), mean_offset }
}

// The cost per period of a band whose return level is `rise` above its floor.
pub fn BandModel.cost_with_refills(self, floor: F64, rise: F64) -> F64 {
  start = floor + rise
  stay = @stay(rise, @headroom)

  // Waits can overlap, so a stay is charged only for the risk that it adds to what it began with.
  // A return adds some too, since its units are gone at once and would take a wait to get back.
  full = start + @headroom + @overshoot
  low_risk = @exposure.shortfall(floor - @undershoot)
  high_risk = @exposure.shortfall(full) + @waiting.shortfall(start) - @waiting.shortfall(full)
  added = stay.ends_low * low_risk + stay.ends_high * high_risk - @exposure.shortfall(start)

  // However narrow the band, there's at most one trip a period. The walk may leave it many times in
  // one, and the risk of every such stay counts.
  trips = 1.0 / max(stay.periods, 1.0)
  turned_away = max(added, 0.0) / stay.periods
  @prices.cost_of(start + stay.mean_offset, trips, turned_away)
}

// The cost per period of a band whose floor is 0, and whose return level is `rise`.
pub fn BandModel.cost_without_refills(self, rise: F64) -> F64 {
  usual = @without_refills(rise)
  @prices.cost_of(usual.level, usual.trips, usual.turned_away)
}

// What's expected of one period, in the long run.
pub data LongRun { level: F64, trips: F64, turned_away: F64 }

// With no refills, a store that runs dry turns some withdrawals away and starts again from there.
pub fn BandModel.without_refills(self, rise: F64) -> LongRun {
  from_return = @stay(rise, @headroom)
  from_dry = @stay(0.0, rise + @headroom)

  // In the long run, stays begin at those two places in this proportion.
  returns = from_dry.ends_high
  dry_spells = from_return.ends_low

  periods = returns * from_return.periods + dry_spells * from_dry.periods
  held = returns * from_return.periods * (rise + from_return.mean_offset)
    + dry_spells * from_dry.periods * from_dry.mean_offset

  // A walk can sink where the real flow never does, but no more is turned away than is asked for.
  turned_away = min(dry_spells * @undershoot / periods, @mean_fall)
  LongRun { level: held / periods, trips: returns / periods, turned_away }
}

pub fn BandModel.cover(self, pattern: Pattern, spare: Spare) -> Distance {
  best_cover(pattern.dips.deepest_in(1.0), spare, @prices, @headroom)
}

pub fn BandModel.spare_with_refills(self, floor: F64, rise: F64) -> Spare {
  stay = @stay(rise, @headroom)
  above_floor = rise + stay.mean_offset

  // A level that may leave by either edge spends less of its time near them. One that drains has to
  // be taken as even: with too little cover, its dips would hold it above its floor, always dry.
  bunching = 1.0 - 2.0 * stay.ends_low * stay.ends_high
  variance = bunching * @even_variance(above_floor) + @sinking.variance
  Spare(floor + above_floor - @sinking.mean, variance)
}

pub fn BandModel.spare_without_refills(self, rise: F64) -> Spare {
  level = @without_refills(rise).level
  Spare(level, @even_variance(level))
}

pub fn BandModel.levels_with_refills(self, floor: F64, rise: F64) -> Levels {
  above_floor = max(rise + @stay(rise, @headroom).mean_offset, 0.0)
  Levels { low: floor, high: floor + 2.0 * above_floor, sinking: @waiting }
}

pub fn BandModel.levels_without_refills(self, rise: F64) -> Levels {
  Levels { low: 0.0, high: 2.0 * max(@without_refills(rise).level, 0.0) }
}

// The variance of a level that goes evenly between 0 and twice its mean, in steps of the drift.
fn BandModel.even_variance(self, mean: F64) -> F64 { mean * (mean + @walk.drift.abs()) / 3.0 }
