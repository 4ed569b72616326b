// Finds the band that costs least, for what has been learned about a store.
//
// It searches the model's costs for the best band for the net flow. That's then raised by whatever
// cover the dips are worth.

import ./amount { Distance, excess }
import ./band { Band }
import ./band_model { BandModel }
import ./costs { Costs, Prices }
import ./exposure { safe_scales }
import ./flow { Pattern }
import ./levels { Levels }
import ./search { Lowest }

// A band, its net flow's cost per period, and the levels that it keeps a store at. It spends the
// `resting` part of its periods at its return level instead, because nothing has moved it yet.
pub data Plan { band: Band, cost: F64, levels: Levels, resting: F64 = 0.0 }

pub fn Plan.headroom(self) -> F64 { F64(@band.ceiling - @band.return_level) }

// The best band without refills and the best with them, and the prices that their costs are in.
pub type Plans {
  pub readonly unaided: Plan,
  pub readonly refilled: Plan,
  pub readonly prices: Prices,
  pub readonly drift: F64,
  // How far past its ceiling a store is when a return begins.
  pub readonly overshoot: F64,
}

// The band that costs least, for a store with no loans to tip the balance.
pub fn Plans.band(self) -> Band {
  if @unaided.cost <= @refilled.cost { @unaided.band } else { @refilled.band }
}

// What the plans have to allow for, besides the flows in their pattern.
pub data Allowance {
  // The further refills that a store with a floor makes in a period.
  refills: F64 = 0.0,
  // The least that a return leaves in a store with none.
  kept: F64 = 0.0,
}

pub fn plans_for(pattern: Pattern, costs: Costs, allowance: Allowance = Allowance {}) -> Plans {
  claim never panics except [drop_is_not_a_number]

  found = Search(pattern, costs)
  (unaided, refilled) = (found.unaided_plan(pattern), found.refilled_plan(pattern))
  topped_up = found.topped_up(unaided)
  cheaper = if topped_up.cost < refilled.cost { topped_up } else { refilled }
  prices = found.model.prices
  lack = excess(allowance.kept, F64(unaided.band.return_level))
  Plans {
    unaided: Plan { ..unaided, band: unaided.band.raised(0.0, lack) },
    refilled: Plan { ..cheaper, cost: cheaper.cost + prices.trip * allowance.refills },
    prices,
    drift: pattern.net.mean,
    overshoot: found.model.overshoot,
  }
}

// `margin` is how far the best floor is above the least, and `unaided` is the best return level for
// a store that's never refilled.
type Search {
  model: BandModel,
  least_floor: Distance,
  most_rise: Distance,
  margin: Lowest,
  unaided: Lowest,
}

fn Search.new(pattern: Pattern, costs: Costs) -> Search {
  claim never panics except [drop_is_not_a_number]

  model = BandModel(pattern, costs)
  if model.exposure.mean.is_nan() { drop_is_not_a_number(costs) }

  least_floor = least_floor_of(model)
  most_margin = most_margin_of(model)
  most_rise = most_rise_of(model, most_margin)
  margin = search.lowest(most_margin, margin => {
    search.lowest(most_rise, rise => model.cost_with_refills(least_floor + margin, rise)).value
  })

  unaided = search.lowest(most_rise, rise => model.cost_without_refills(rise))
  Search { model, least_floor, most_rise, margin, unaided }
}

// Covering less than the usual demand during a delivery pays for trips and still runs dry. The
// model of refills doesn't hold there, and the band without any is the alternative.
fn least_floor_of(model: BandModel) -> Distance {
  proved require model.exposure.mean >= 0.0

  (model.exposure.mean + model.undershoot).round()
}

fn most_margin_of(model: BandModel) -> Distance {
  proved require model.exposure.variance >= 0.0

  safe_scales * model.exposure.scale() + model.undershoot
}

fn most_rise_of(model: BandModel, most_margin: Distance) -> Distance {
  // It takes this claim to prove that the sum is a Distance. `stet add` won't use a caller's.
  claim never panics

  2.0 * (model.headroom + model.overshoot) + most_margin
}

fn Search.unaided_plan(self, pattern: Pattern) -> Plan {
  cover = @model.cover(pattern, @model.spare_without_refills(@unaided.at))
  Plan {
    band: Band.spaced(0.0, cover + @unaided.at, @model.headroom),
    cost: @unaided.value,
    levels: @model.levels_without_refills(@unaided.at).raised(cover),
    resting: resting(@model.without_refills(@unaided.at).trips, pattern),
  }
}

// The part of its periods that a store spends where a return left it, waiting for its next flow.
fn resting(returns: F64, pattern: Pattern) -> F64 {
  // This is the chance that a period has a net flow, if they're all of one size.
  mean = pattern.rise.mean + pattern.fall.mean
  moves = mean * mean / (pattern.rise.square + pattern.fall.square)
  if moves > 0.0 { min(returns * excess(1.0, moves) / moves, 1.0) } else { 0.0 }
}

fn Search.refilled_plan(self, pattern: Pattern) -> Plan {
  // It takes this claim to prove that the floor is a Distance. `stet add` won't use a caller's.
  claim never panics

  floor: Distance = @least_floor + @margin.at
  rise = search.lowest(@most_rise, rise => @model.cost_with_refills(floor, rise))
  cover = @model.cover(pattern, @model.spare_with_refills(floor, rise.at))
  Plan {
    band: Band.spaced(cover + floor, rise.at, @model.headroom),
    cost: @margin.value,
    levels: @model.levels_with_refills(floor, rise.at).raised(cover),
  }
}

// The unaided plan, with a refill for each time that it would have run dry. For a store that seldom
// falls, that's the cheaper way to keep a floor under its loans.
fn Search.topped_up(self, unaided: Plan) -> Plan {
  refills = @model.without_refills(@unaided.at).turned_away / @model.undershoot
  Plan {
    ..unaided,
    cost: unaided.cost + @model.prices.trip * refills,
    levels: Levels { ..unaided.levels, sinking: @model.waiting },
  }
}

// The prover can't follow `exp` and `erf`, so it's only tested that `Walk.deepest_drop` gives a
// number. That's the one way in which tuning could panic, and it takes a lead time.
pub fn drop_is_not_a_number(costs: Costs) -> never {
  proved require costs.lead_time > 0

  panic("the expected drop during a lead time of {costs.lead_time} isn't a number")
}
