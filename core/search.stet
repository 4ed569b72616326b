// Searches along one line of floats.

import ./amount { Amount, Distance, part_way }
import ./ledger { max_units }

pub data Lowest { at: Distance, value: F64 }

// Finds the whole number from 0 to about `limit` where `f` is lowest, if `f` falls and then rises.
// A tie goes to the smaller number. On a long line it stops within a 10,000th of the limit. It
// looks no further than `max_units`, since no level is ever above that.
pub fn lowest(limit: Distance, f: fn(F64) -> F64) -> Lowest {
  // This is a golden-section search, in which each step reuses one of the last step's two points.
  ratio = ((5.0).sqrt() - 1.0) / 2.0
  var low: Amount = 0.0, high: Amount = min(limit, F64(max_units))
  var left = part_way(high, low, ratio), right = part_way(low, high, ratio)
  var left_value = f(left), right_value = f(right)
  for _ in 0..20 {
    if high - low < 0.5 { break }
    if left_value <= right_value {
      high = right
      right = left
      right_value = left_value
      left = part_way(high, low, ratio)
      left_value = f(left)
    } else {
      low = left
      left = right
      left_value = right_value
      right = part_way(low, high, ratio)
      right_value = f(right)
    }
  }

  below = Lowest { at: low.floor(), value: f(low.floor()) }
  above = Lowest { at: below.at + 1.0, value: f(below.at + 1.0) }
  if below.value <= above.value { below } else { above }
}

// Finds where a test that holds from 0 stops holding, to within a hundredth or a float's precision.
// It returns a number near `limit` if the test holds that far.
pub fn boundary(limit: Amount, holds: fn(F64) -> Bool) -> Amount {
  var low: Amount = 0.0, high = limit
  for _ in 0..64 {
    if high - low < 0.01 { break }
    middle = part_way(low, high, 0.5)
    if holds(middle) { low = middle } else { high = middle }
  }

  low
}
