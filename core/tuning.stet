// Finds the band that costs least, for what has been learned about a store.
//
// A store's life is a series of cycles, each of which starts at the return level and ends with a
// trip. So a band's cost per period is a cycle's expected cost over its expected length.
//
// That gives a band for the net flow. It's then raised by whatever cover the dips are worth.

import ./amount { Distance, excess }
import ./band { Band }
import ./costs { Costs, Prices }
import ./cover { Spare, best_cover }
import ./exposure { Exposure, Overshoot, safe_scales, walk_of }
import ./flow { Pattern }
import ./ledger { Units, max_units }
import ./levels { Levels }
import ./search { Lowest }
import ./walk { Excursion, Walk }

// An overshoot's tail is longer than a logistic one, and a floor that's too low costs more than
// one that's too high. Widening its variance by this much did best in simulations.
const overshoot_caution = 1.5

// A band that keeps as much of this one's floor as a capacity has room for, with the return level
// that then costs least. One that was just cut down could end up returning to its ceiling.
pub fn squeezed(band: Band, capacity: Units, pattern: Pattern, costs: Costs) -> Band {
  model = Model(pattern, costs)
  cut = band.cut_to(capacity)
  floor = F64(cut.floor)
  best = search.lowest(excess(F64(cut.return_level), floor), rise => {
    narrow = Model { ..model, headroom: excess(F64(cut.ceiling), floor + rise) }
    if floor > 0.0 {
      narrow.cost_with_refills(floor, rise)
    } else {
      narrow.cost_without_refills(rise)
    }
  })

  Band(cut.floor, min(cut.floor + units_of(best.at), cut.return_level), cut.ceiling)
}

// A band, its net flow's cost per period, and the levels that it keeps a store at. It spends the
// `resting` part of its periods at its return level instead, because nothing has moved it yet.
pub data Plan { band: Band, cost: F64, levels: Levels, resting: F64 = 0.0 }

pub fn Plan.headroom(self) -> F64 { F64(@band.ceiling - @band.return_level) }

// The best band without refills and the best with them, and the prices that their costs are in.
pub data Plans {
  unaided: Plan,
  refilled: Plan,
  prices: Prices,
  drift: F64,
  // How far past its ceiling a store is when a return begins.
  overshoot: F64,
}

// The band that costs least, for a store with no loans to tip the balance.
pub fn Plans.band(self) -> Band {
  if @unaided.cost <= @refilled.cost { @unaided.band } else { @refilled.band }
}

pub fn plans_for(pattern: Pattern, costs: Costs) -> Plans {
  claim never panics except [drop_is_not_a_number]

  found = Search(pattern, costs)
  (unaided, refilled) = (found.unaided_plan(pattern), found.refilled_plan(pattern))
  topped_up = found.topped_up(unaided)
  Plans {
    unaided,
    refilled: if topped_up.cost < refilled.cost { topped_up } else { refilled },
    prices: found.model.prices,
    drift: pattern.net.mean,
    overshoot: found.model.overshoot,
  }
}

// `margin` is how far the best floor is above the least, and `unaided` is the best return level for
// a store that's never refilled.
type Search {
  model: Model,
  least_floor: Distance,
  most_rise: Distance,
  margin: Lowest,
  unaided: Lowest,
}

fn Search.new(pattern: Pattern, costs: Costs) -> Search {
  claim never panics except [drop_is_not_a_number]

  model = Model(pattern, costs)

  // Covering less than the usual demand during a delivery pays for trips and still runs dry. The
  // model of refills doesn't hold there, and the band without any is the alternative.
  if model.exposure.mean.is_nan() { drop_is_not_a_number(costs) }
  least_floor: Distance = (model.exposure.mean + model.undershoot).round()
  most_margin: Distance = safe_scales * model.exposure.scale() + model.undershoot
  most_rise: Distance = 2.0 * (model.headroom + model.overshoot) + most_margin

  margin = search.lowest(most_margin, margin => {
    search.lowest(most_rise, rise => model.cost_with_refills(least_floor + margin, rise)).value
  })

  unaided = search.lowest(most_rise, rise => model.cost_without_refills(rise))
  Search { model, least_floor, most_rise, margin, unaided }
}

fn Search.unaided_plan(self, pattern: Pattern) -> Plan {
  cover = @model.cover(pattern, @model.spare_without_refills(@unaided.at))
  Plan {
    band: band_of(0.0, cover + @unaided.at, @model.headroom),
    cost: @unaided.value,
    levels: @model.levels_without_refills(@unaided.at).raised(cover),
    resting: resting(@model.without_refills(@unaided.at).trips, pattern),
  }
}

// The part of its periods that a store spends where a return left it, waiting for its next flow.
fn resting(returns: F64, pattern: Pattern) -> F64 {
  // This is the chance that a period has a net flow, if they're all of one size.
  mean = pattern.rise.mean + pattern.fall.mean
  moves = mean * mean / (pattern.rise.square + pattern.fall.square)
  if moves > 0.0 { min(returns * excess(1.0, moves) / moves, 1.0) } else { 0.0 }
}

fn Search.refilled_plan(self, pattern: Pattern) -> Plan {
  // It takes this claim to prove that the floor is a Distance. `stet add` won't use a caller's.
  claim never panics

  floor: Distance = @least_floor + @margin.at
  rise = search.lowest(@most_rise, rise => @model.cost_with_refills(floor, rise))
  cover = @model.cover(pattern, @model.spare_with_refills(floor, rise.at))
  Plan {
    band: band_of(cover + floor, rise.at, @model.headroom),
    cost: @margin.value,
    levels: @model.levels_with_refills(floor, rise.at).raised(cover),
  }
}

// The unaided plan, with a refill for each time that it would have run dry. For a store that seldom
// falls, that's the cheaper way to keep a floor under its loans.
fn Search.topped_up(self, unaided: Plan) -> Plan {
  refills = @model.without_refills(@unaided.at).turned_away / @model.undershoot
  Plan {
    ..unaided,
    cost: unaided.cost + @model.prices.trip * refills,
    levels: Levels { ..unaided.levels, sinking: @model.waiting },
  }
}

type Model {
  prices: Prices,
  walk: Walk,
  mean_fall: F64,
  // How far past the floor and the ceiling a store is when a trip begins.
  undershoot: Distance,
  overshoot: Distance,
  // How much further it sinks before a refill arrives.
  exposure: Exposure,
  // How far it sinks during a wait that begins at a known level.
  waiting: Exposure,
  // How far it sinks in any period and the wait before it.
  sinking: Exposure,
  // From the return level to the ceiling.
  headroom: Distance,
}

fn Model.new(pattern: Pattern, costs: Costs) -> Model {
  claim result.exposure.mean >= 0.0 or costs.lead_time > 0 and result.exposure.mean.is_nan()
  claim result.exposure.variance >= 0.0

  prices = Prices(costs)
  walk = walk_of(pattern)
  under = Overshoot(pattern.fall)
  over = Overshoot(pattern.rise)
  waiting = Exposure(pattern, F64(costs.lead_time))

  // The ceiling is where a return just pays for itself. A search on the cost per period couldn't
  // place it for a store that drains, which never gets there unless it starts there.
  gap = search.boundary(
    F64(max_units),
    gap => prices.holding * walk.holding_saved(gap) < prices.trip,
  )

  Model {
    prices,
    walk: widened_for_falls(walk, pattern, under),
    mean_fall: pattern.fall.mean,
    undershoot: under.mean,
    overshoot: over.mean,
    exposure: Exposure {
      ..waiting,
      variance: waiting.variance + overshoot_caution * under.variance,
    },
    waiting,
    sinking: Exposure(pattern, F64(costs.lead_time) + 1.0),
    headroom: max(gap - over.mean, 0.0).round(),
  }
}

// A store that fills runs dry when large withdrawals come close together, which is far likelier
// than a walk of the same variance makes it. This one reaches a given depth about as often as the
// store does, by De Vylder's approximation from the skew.
fn widened_for_falls(walk: Walk, pattern: Pattern, under: Overshoot) -> Walk {
  Walk { drift, variance } = walk
  if drift <= 0.0 { return walk }

  // Where the flow is steady, the skew is all rounding, so the falls that were seen set a limit.
  skew = pattern.fall.cube - pattern.rise.cube + drift * (3.0 * variance + drift * drift)
  lump = min(max(skew, 0.0) / (3.0 * variance), under.mean - 1.0)
  Walk { drift, variance: variance + 2.0 * drift * lump }
}

// A stay in a band that reaches `below` and `above` where the stay begins.
fn Model.cycle(self, below: F64, above: F64) -> Excursion {
  // An overshoot makes a stay longer, but no stock is held out there.
  mean_offset = @walk.excursion(below + 1.0, above + 1.0).mean_offset
  Excursion { ..@walk.excursion(below + @undershoot, above + @overshoot), mean_offset }
}

// The cost per period of a band whose return level is `rise` above its floor.
fn Model.cost_with_refills(self, floor: F64, rise: F64) -> F64 {
  start = floor + rise
  cycle = @cycle(rise, @headroom)

  // Waits can overlap, so a cycle is charged only for the risk that it adds to what it began with.
  // A return adds some too, since its units are gone at once and would take a wait to get back.
  full = start + @headroom + @overshoot
  low_risk = @exposure.shortfall(floor - @undershoot)
  high_risk = @exposure.shortfall(full) + @waiting.shortfall(start) - @waiting.shortfall(full)
  added = cycle.ends_low * low_risk + cycle.ends_high * high_risk - @exposure.shortfall(start)

  // However narrow the band, there's at most one trip a period. The walk may leave it many times in
  // one, and the risk of every such cycle counts.
  trips = 1.0 / max(cycle.periods, 1.0)
  turned_away = max(added, 0.0) / cycle.periods
  @prices.cost_of(start + cycle.mean_offset, trips, turned_away)
}

// The cost per period of a band whose floor is 0, and whose return level is `rise`.
fn Model.cost_without_refills(self, rise: F64) -> F64 {
  usual = @without_refills(rise)
  @prices.cost_of(usual.level, usual.trips, usual.turned_away)
}

// What's expected of one period, in the long run.
data Outlook { level: F64, trips: F64, turned_away: F64 }

// With no refills, a store that runs dry turns some withdrawals away and starts again from there.
fn Model.without_refills(self, rise: F64) -> Outlook {
  from_return = @cycle(rise, @headroom)
  from_dry = @cycle(0.0, rise + @headroom)

  // In the long run, cycles begin at those two places in this proportion.
  returns = from_dry.ends_high
  dry_spells = from_return.ends_low

  periods = returns * from_return.periods + dry_spells * from_dry.periods
  held = returns * from_return.periods * (rise + from_return.mean_offset)
    + dry_spells * from_dry.periods * from_dry.mean_offset

  // A walk can sink where the real flow never does, but no more is turned away than is asked for.
  turned_away = min(dry_spells * @undershoot / periods, @mean_fall)
  Outlook { level: held / periods, trips: returns / periods, turned_away }
}

fn Model.cover(self, pattern: Pattern, spare: Spare) -> Distance {
  best_cover(pattern.dips.deepest_in(1.0), spare, @prices, @headroom)
}

fn Model.spare_with_refills(self, floor: F64, rise: F64) -> Spare {
  cycle = @cycle(rise, @headroom)
  above_floor = rise + cycle.mean_offset

  // A level that may leave by either edge spends less of its time near them. One that drains has to
  // be taken as even: with too little cover, its dips would hold it above its floor, always dry.
  bunching = 1.0 - 2.0 * cycle.ends_low * cycle.ends_high
  variance = bunching * @even_variance(above_floor) + @sinking.variance
  Spare(floor + above_floor - @sinking.mean, variance)
}

fn Model.spare_without_refills(self, rise: F64) -> Spare {
  level = @without_refills(rise).level
  Spare(level, @even_variance(level))
}

fn Model.levels_with_refills(self, floor: F64, rise: F64) -> Levels {
  above_floor = max(rise + @cycle(rise, @headroom).mean_offset, 0.0)
  Levels { low: floor, high: floor + 2.0 * above_floor, sinking: @waiting }
}

fn Model.levels_without_refills(self, rise: F64) -> Levels {
  Levels { low: 0.0, high: 2.0 * max(@without_refills(rise).level, 0.0) }
}

// The variance of a level that goes evenly between 0 and twice its mean, in steps of the drift.
fn Model.even_variance(self, mean: F64) -> F64 { mean * (mean + @walk.drift.abs()) / 3.0 }

// No level is ever above max_units, so a band stops there too.
fn band_of(floor: Distance, rise: Distance, headroom: Distance) -> Band {
  lowest = units_of(floor)
  return_level = min(lowest + units_of(rise), max_units)
  Band(lowest, return_level, min(return_level + units_of(headroom), max_units))
}

// A band whose floor is higher by one distance, and whose other levels are by another.
pub fn raised(band: Band, floor: Distance, rest: Distance) -> Band {
  return_level = min(band.return_level + units_of(rest), max_units)
  Band(
    min(band.floor + units_of(floor), return_level),
    return_level,
    min(band.ceiling + units_of(rest), max_units),
  )
}

fn units_of(distance: Distance) -> Units {
  if distance > F64(max_units) { max_units } else { Int(distance.round()) }
}

// The prover can't follow `exp` and `erf`, so it's only tested that `Walk.deepest_drop` gives a
// number. That's the one way in which tuning could panic, and it takes a lead time.
pub fn drop_is_not_a_number(costs: Costs) -> never {
  proved require costs.lead_time > 0

  panic("the expected drop during a lead time of {costs.lead_time} isn't a number")
}
