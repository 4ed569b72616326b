// Decides how much stock to keep for loans, on top of what deposits and withdrawals call for.

import ./amount { Distance, excess }
import ./band { Band }
import ./demand { units_beyond, units_within }
import ./lending { Usage }
import ./levels { Missing }
import ./search { Lowest }
import ./tuning { Plan, Plans }

// Stock for loans needs refills, both to get it and to replace what withdrawals take of it. So a
// store either does without, or has its floor raised by some cover.
type Choice = unaided | refilled(cover: Distance)

pub type Stocking {
  plans: Plans,
  choice: Choice,
  // The units that were tied up when that was chosen, and the periods since.
  tied_up: Distance,
  age: F64 = 0.0,
}

// Starts with the choice that costs least.
pub fn Stocking.new(plans: Plans, usage: Usage) -> Stocking {
  Stocking { plans, choice: best_choice(plans, usage), tied_up: usage.tied_up }
}

pub fn Stocking.with_plans(self, plans: Plans) -> Stocking { Stocking { ..self, plans } }

// Moving the band may take a trip, which chance alone would otherwise cause again and again. So a
// choice stands until the best one would have saved a trip, in the time that it has stood.
pub fn Stocking.end_period(edit self, usage: Usage) {
  @age += 1.0
  best = Stocking(@plans, usage)
  regret = cost_of(@standing(usage), @plans, usage) - cost_of(best.choice, @plans, usage)
  if regret * @age > @plans.prices.trip { self = best }
}

pub fn Stocking.band(self, usage: Usage) -> Band {
  match @standing(usage) {
    :unaided => @plans.unaided.band.raised(0.0, usage.tied_up)
    :refilled(cover) => {
      lift = cover + usage.tied_up
      @plans.refilled.band.raised(lift, lift)
    }
  }
}

// Units that have been tied up since the choice come out of its cover, so the band stays put.
fn Stocking.standing(self, usage: Usage) -> Choice {
  :refilled(cover) = @choice else return :unaided
  :refilled(excess(cover + @tied_up, usage.tied_up))
}

// What a store pays per period with the best choice.
pub fn least_cost(plans: Plans, usage: Usage) -> F64 {
  cost_of(best_choice(plans, usage), plans, usage)
}

fn best_choice(plans: Plans, usage: Usage) -> Choice {
  refilled = Choice.refilled(Pricing { plan: plans.refilled, plans, usage }.best_cover())
  is_cheaper = cost_of(refilled, plans, usage) < cost_of(:unaided, plans, usage)
  if is_cheaper { refilled } else { :unaided }
}

fn cost_of(choice: Choice, plans: Plans, usage: Usage) -> F64 {
  match choice {
    :unaided => Pricing { plan: plans.unaided, plans, usage }.cost(0.0)
    :refilled(cover) => Pricing { plan: plans.refilled, plans, usage }.cost(cover)
  }
}

// Prices one of the plans per period, for a store with these loans.
type Pricing { plan: Plan, plans: read Plans, usage: read Usage }

fn Pricing.best_cover(self) -> Distance {
  depths = (@usage.asked + @usage.withdrawn).map(layer => layer.depth).sorted_by(depth => -depth)
  enough = @plan.levels.rise_to_be_safe(depths.first() else 0)
  var best = search.lowest(enough, cover => @keeping(cover) + @lacking(cover))

  // That may be the wrong valley, since deep units may be asked for more often than shallow ones.
  // Less cover never lacks less, which rules out most depths without pricing them.
  var lacking = 0.0
  for depth in depths {
    cover = @plan.levels.rise_to_reach(depth)
    keeping = @keeping(cover)
    if keeping + lacking >= best.value { continue }
    lacking = @lacking(cover)
    if keeping + lacking < best.value { best = Lowest { at: cover, value: keeping + lacking } }
  }

  best.at
}

fn Pricing.cost(self, cover: F64) -> F64 {
  // The plan's own cost already has what it would lack with no loans.
  counted = @cost_of_flows(@plan.levels.missing(@usage.regardless), @plan.headroom())
  @plan.cost - counted + @keeping(cover) + @lacking(cover)
}

fn Pricing.keeping(self, cover: F64) -> F64 {
  @plans.prices.holding * (cover + units_within(@plan.levels.high + cover, @usage.overstayed))
}

fn Pricing.lacking(self, cover: F64) -> F64 {
  // A return can take only what's on hand, so loans that hold most of a store make it need more.
  full = F64(@plan.band.ceiling) + cover
  load = min(max(full - units_within(full, @usage.lent), 0.0), @plan.headroom())

  levels = @plan.levels.raised(cover)
  at_rest = units_beyond(F64(@plan.band.return_level) + cover, @usage.asked)
  loans = (1.0 - @plan.resting) * levels.missing(@usage.asked).units + @plan.resting * at_rest
  @plans.prices.shortage * loans + @cost_of_flows(levels.missing(@usage.withdrawn), load)
}

// The cost of the withdrawals that are turned away, and of returning what the store gains in loads
// of this size. The deposits come regardless, so it gains what it turns away too.
fn Pricing.cost_of_flows(self, turned_away: Missing, load: F64) -> F64 {
  per_trip = load + @plans.overshoot
  gain = min(max(@plans.drift + turned_away.units, 0.0), @usage.deposits)

  // However much is turned away in a period, it adds no more than one trip.
  most_trips = min(max(@plans.drift, 0.0) / per_trip + turned_away.chance, 1.0)
  @plans.prices.shortage * turned_away.units + @plans.prices.trip * min(gain / per_trip, most_trips)
}
