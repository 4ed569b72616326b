// Estimates how much of a demand is turned away by a store whose level varies.

import ./amount { Distance }
import ./demand { Layer }
import ./exposure { Exposure, safe_scales }
import ./ledger { Units }

// What a store has as a period begins. It's anywhere from `low` to `high`, less the `sinking`.
pub data Levels { low: F64, high: F64, sinking: Exposure = Exposure { mean: 0.0, variance: 0.0 } }

pub fn Levels.raised(self, units: F64) -> Levels {
  Levels { ..self, low: @low + units, high: @high + units }
}

// How much higher the levels would have to be for the lowest to reach this depth, as a rule.
pub fn Levels.rise_to_reach(self, depth: Units) -> Distance {
  max(F64(depth) - @low + @sinking.mean.round(), 0.0)
}

// How much higher they would have to be for no risk to be left.
pub fn Levels.rise_to_be_safe(self, depth: Units) -> Distance {
  @rise_to_reach(depth) + safe_scales * @sinking.scale()
}

// The units that a period is expected to turn away, and about the chance that it turns any away.
pub data Missing { units: F64 = 0.0, chance: F64 = 0.0 }

// The layers run from the deepest down, and each one's units are counted at its deepest.
pub fn Levels.missing(self, layers: [Layer]) -> Missing {
  claim never panics
  claim terminates

  var missing = Missing {}
  for layer in layers {
    chance = @chance_under(F64(layer.depth))
    if chance < 1e-15 { break }
    missing.units += chance * layer.units
    missing.chance = max(missing.chance, chance * layer.chance)
  }

  missing
}

// The chance that the level is under this depth, taking each whole level as a range that's one
// wide.
fn Levels.chance_under(self, depth: F64) -> F64 {
  if depth + @sinking.mean - @high - 1.0 > safe_scales * @sinking.scale() { return 1.0 }

  lack = @sinking.shortfall(@low - depth) - @sinking.shortfall(@high + 1.0 - depth)
  min(lack / (@high - @low + 1.0), 1.0)
}
