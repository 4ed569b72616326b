// Estimates how much of a demand is turned away by a store whose level varies.

import ./amount { Distance, excess }
import ./demand { Layer }
import ./exposure { Exposure, safe_scales }
import ./flow { Average }
import ./ledger { Units }

// What a store has as a period begins. It's anywhere from `low` to `high`, less the `sinking`.
pub data Levels { low: F64, high: F64, sinking: Exposure = Exposure { mean: 0.0, variance: 0.0 } }

pub fn Levels.raised(self, units: F64) -> Levels {
  Levels { ..self, low: @low + units, high: @high + units }
}

// Where the periods of a wait begin, if the first begins at this level.
pub fn Levels.during_wait(level: F64, net: Average, periods: F64) -> Levels {
  later = max(periods - 1.0, 0.0)
  last = level + net.mean * later
  Levels {
    low: min(level, last),
    high: max(level, last),
    sinking: Exposure { mean: 0.0, variance: net.variance * later / 2.0 },
  }
}

// How much higher the levels would have to be for the lowest to reach this depth, as a rule.
pub fn Levels.rise_to_reach(self, depth: Units) -> Distance {
  excess(F64(depth) + @sinking.mean.round(), @low)
}

// How much higher they would have to be for no risk to be left.
pub fn Levels.rise_to_be_safe(self, depth: Units) -> Distance {
  excess(F64(depth) + @sinking.mean + safe_scales * @sinking.scale(), @low)
}

// The units that a period is expected to turn away, and about the chance that it turns any away.
pub data Missing { units: F64 = 0.0, chance: F64 = 0.0 }

// The layers run from the deepest down.
pub fn Levels.missing(self, layers: [Layer]) -> Missing {
  claim never panics
  claim terminates

  var missing = Missing {}
  for layer in layers {
    chance = @chance_of_missing(layer)
    if chance < 1e-15 { break }
    missing.units += chance * layer.units
    missing.chance = max(missing.chance, chance * layer.chance)
  }

  missing
}

// The chance that one of a layer's units is out of reach. A thicker layer has about the same effect
// as a level that varies more.
fn Levels.chance_of_missing(self, layer: Layer) -> F64 {
  least_spare = @low - F64(layer.depth)
  spread = @high - @low + layer.thickness()
  if @sinking.mean - least_spare - spread > safe_scales * @sinking.scale() { return 1.0 }

  lack = @sinking.shortfall(least_spare) - @sinking.shortfall(least_spare + spread)
  min(lack / spread, 1.0)
}
