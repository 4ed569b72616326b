// Formulas for a level that moves as a Brownian motion with drift.

import math { pi }

// The mean and variance of the change in one period. The variance has to be above 0.
pub data Walk { drift: F64, variance: F64 }

// What to expect of a walk from a starting point until it first reaches an edge. The two chances
// add up to 1, but both are kept, since a tiny one can't be had by subtracting the other.
pub data Excursion { ends_low: F64, ends_high: F64, periods: F64, mean_offset: F64 }

// Below this ratio of drift to spread, the formulas for no drift are the more accurate ones.
const slight = 1e-3

// The edges are `below` and `above` the start, which `mean_offset` is measured from.
pub fn Walk.excursion(self, below: F64, above: F64) -> Excursion {
  width = below + above
  steepness = 2.0 * @drift.abs() / @variance
  if steepness * width < slight {
    return Excursion {
      ends_low: above / width,
      ends_high: below / width,
      periods: below * above / @variance,
      mean_offset: (above - below) / 3.0,
    }
  }

  (behind, ahead) = if @drift > 0.0 { (below, above) } else { (above, below) }
  whole = (-steepness * width).expm1()
  with_drift = (-steepness * behind).expm1() / whole
  against_drift = (-steepness * behind).exp() * (-steepness * ahead).expm1() / whole
  ends_high = if @drift > 0.0 { with_drift } else { against_drift }
  ends_low = if @drift > 0.0 { against_drift } else { with_drift }

  // These follow from the mean, and the mean square, of where the walk ends.
  periods = (ends_high * above - ends_low * below) / @drift
  mean_square = ends_high * above * above + ends_low * below * below
  mean_offset = (mean_square / periods - @variance) / (2.0 * @drift)
  Excursion { ends_low, ends_high, periods, mean_offset }
}

// How far below its start the walk is expected to get within some periods.
pub fn Walk.deepest_drop(self, periods: F64) -> F64 {
  spread = (@variance * periods).sqrt()
  pull = -@drift * periods / spread
  if pull.abs() < slight { return spread * (2.0 / pi).sqrt() }

  scaled = pull / (2.0).sqrt()
  density = (-scaled * scaled).exp() / (2.0 * pi).sqrt()
  spread * (pull * (-scaled).erfc() / 2.0 + density + scaled.erf() / (2.0 * pull))
}

// The holding that's saved, in units times periods, by cutting the level down by `gap` from the
// best ceiling to the best return level. At the best gap this just pays for the trip. With no
// drift, that's the rule of Miller and Orr, and with no variance it's the economic order quantity.
pub fn Walk.holding_saved(self, gap: F64) -> F64 {
  pull = @drift.abs() * gap / @variance
  if pull < slight { return gap * gap * gap / (6.0 * @variance) }
  gap * gap / (2.0 * @drift.abs()) * (1.0 / pull.tanh() - 1.0 / pull)
}
