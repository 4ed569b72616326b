// Learns how many units are asked for at each depth in a period. A unit's depth is the level at
// which a store has to begin the period in order to hand it out.

import ./amount { excess }
import ./frequency { Frequency }
import ./ledger { Units, max_units }
import ./tiers { Span, span_of, tier_of }

// Some units of one tier, the depth of the deepest, and the chance that a period has any.
pub data Layer { depth: Depth, units: F64, chance: F64 = 1.0 }

type Depth = Int where 1 <= it <= max_units

// A layer's units are taken to be spread evenly over this many depths, down to its deepest.
pub fn Layer.thickness(self) -> F64 { F64(@depth - span_of(tier_of(@depth - 1)).from) }

// The units that are no deeper than a level.
pub fn units_within(level: F64, layers: [Layer]) -> F64 {
  layers.sum(layer => {
    layer.units * (1.0 - (F64(layer.depth) - level) / layer.thickness()).clamp(0.0, 1.0)
  })
}

pub fn units_beyond(level: F64, layers: [Layer]) -> F64 {
  excess(layers.sum(layer => layer.units), units_within(level, layers))
}

// There's a tally for each tier, as far as the deepest that's remembered.
pub type Demand { tallies: List<Tally> }

data Tally {
  depth: Units = 0,
  reached: Frequency = Frequency.new(),
  // The mean of the units that are asked for, in the periods when any are.
  usual: F64 = 0.0,
  this_period: F64 = 0.0,
}

pub fn Demand.new() -> Demand { Demand { tallies: [] } }

pub fn Demand.note(edit self, span: Span) {
  if span.size() <= 0 { return }

  last = tier_of(span.to - 1)
  @tallies.grow_to(last + 1, Tally {})
  for tier in tier_of(span.from)..=last {
    whole = span_of(tier)
    to = min(span.to, whole.to)
    edit tally = @tallies[tier]
    tally.depth = max(tally.depth, to)
    tally.this_period += F64(to - max(span.from, whole.from))
  }
}

// Learns from a period, which counts for `weight` of all that's known.
pub fn Demand.end_period(edit self, weight: F64, memory: Int) {
  for edit tally in @tallies {
    units = replace(edit tally.this_period, 0.0)
    tally.reached.add(units > 0.0, weight, memory)
    if units > 0.0 {
      tally.usual += (units - tally.usual) * weight / tally.reached.recent
    }

    if not tally.reached.is_remembered(weight) { tally = Tally {} }
  }

  while @tallies.last()?.depth == 0 { _ = @tallies.pop() }
}

// What's expected in one period, from the deepest down.
pub fn Demand.layers(self) -> List<Layer> {
  var layers = List<Layer>()
  for _, tally in reverse @tallies {
    if tally.depth > 0 {
      chance = tally.reached.chance()
      layers.push(Layer { depth: tally.depth, units: chance * tally.usual, chance })
    }
  }

  layers
}
