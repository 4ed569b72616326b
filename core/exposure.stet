// Estimates how many withdrawals a store turns away while it waits for a delivery.

import math { pi }
import ./amount { Distance, excess }
import ./flow { Pattern, Powers }
import ./ledger { max_units }
import ./walk { Walk }

// Stands in for a variance of 0, which the formulas would divide by.
const least_variance = 1e-12

// This many of an exposure's scales above its mean, the risk is too small for a float to notice.
pub const safe_scales = 40.0

pub fn walk_of(pattern: Pattern) -> Walk {
  Walk { drift: pattern.net.mean, variance: max(pattern.net.variance, least_variance) }
}

// A store is looked at once a period, so by the time that it's seen to cross a line, it's some way
// past. This is the mean and variance of that distance, from the last whole level inside the line.
pub data Overshoot { mean: Distance, variance: Distance }

// `side` is the pattern's rise for a line above, and its fall for one below.
pub fn Overshoot.new(side: Powers) -> Overshoot {
  if side.mean <= 0.0 { return Overshoot { mean: 1.0, variance: 0.0 } }

  // These are renewal theory's formulas. The half and the twelfth are because units are whole.
  second = side.square / side.mean
  third = side.cube / side.mean
  prove second >= 0.0 and third >= 0.0
  mean = (second / 2.0).clamp(0.5, F64(max_units))
  prove 0.5 <= mean <= 1e16
  prove 0.0 <= mean * mean <= 1e33
  variance = third / 3.0 - mean * mean - 1.0 / 12.0
  prove not variance.is_nan()
  Overshoot { mean: mean + 0.5, variance: max(variance, 0.0) }
}

// The mean and variance of the furthest that a store's net flow takes it down during a wait.
pub data Exposure { mean: F64, variance: F64 }

pub fn Exposure.new(pattern: Pattern, periods: F64) -> Exposure {
  claim result.mean >= 0.0 or periods != 0.0 and result.mean.is_nan()
  claim if 0.0 <= periods <= 1e19 { result.variance >= 0.0 }

  // The first period's drop is known from the flows, and the walk adds what the later ones do.
  walk = walk_of(pattern)
  drop = if periods == 0.0 {
    0.0
  } else {
    // Waiting longer can't make the drop shallower, though rounding can make it seem to.
    later = max(walk.deepest_drop(periods + 0.5) - walk.deepest_drop(1.5), 0.0)

    // A walk whose variance comes from rises would go far deeper than the falls can take it.
    falls = periods * pattern.fall.mean + (periods * pattern.fall.square).sqrt()
    pattern.fall.mean + min(later, excess(falls, pattern.fall.mean))
  }

  fall_variance = max(pattern.fall.square - pattern.fall.mean * pattern.fall.mean, 0.0)

  // Even steady falls give an uncertain drop, if they're offset by rises that may not come. That's
  // limited by the walk's spread, and by the drop's lying between 0 and the sum of the falls.
  offset = max(periods * pattern.fall.mean - drop, 0.0)
  from_rises = min(drop * offset, periods * walk.variance) / 2.0
  from_falls = periods * fall_variance
  Exposure { mean: drop, variance: if from_rises > from_falls { from_rises } else { from_falls } }
}

// The depth is taken to be logistic, which is like a normal curve with longer tails. Each step of
// this size into the tail cuts the risk by a factor of e.
pub fn Exposure.scale(self) -> F64 {
  claim if @variance >= 0.0 { result >= 0.0 }

  (3.0 * max(@variance, least_variance)).sqrt() / pi
}

// The units that are expected to be turned away, if the wait begins at this level.
pub fn Exposure.shortfall(self, level: F64) -> F64 {
  lack = @mean - level
  scale = @scale()
  max(lack, 0.0) + scale * (-lack.abs() / scale).exp().log1p()
}

// The same, counting the deepest dip that's likely to come during the wait, and any drop `besides`
// the pattern's own.
pub fn shortfall_with_dips(
  pattern: Pattern,
  periods: F64,
  level: F64,
  besides: Exposure = Exposure { mean: 0.0, variance: 0.0 },
) -> F64 {
  // What takes no time arrives before anything more is asked for.
  if periods == 0.0 { return 0.0 }

  own = Exposure(pattern, periods)
  exposure = Exposure { mean: own.mean + besides.mean, variance: own.variance + besides.variance }
  dips = pattern.dips.deepest_in(periods)
  dips.sum(dip => dip.chance * exposure.shortfall(level - dip.depth))
}
