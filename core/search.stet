// Searches along one line of floats.

pub data Lowest { at: F64, value: F64 }

// Finds the whole number from 0 to about `limit` where `f` is lowest, if `f` falls and then rises.
// A tie goes to the smaller number. On a long line it stops within a 10,000th of the limit.
pub fn lowest(limit: F64, f: fn(F64) -> F64) -> Lowest {
  // This is a golden-section search, in which each step reuses one of the last step's two points.
  ratio = ((5.0).sqrt() - 1.0) / 2.0
  var low = 0.0, high = limit
  var left = high - ratio * limit, right = ratio * limit
  var left_value = f(left), right_value = f(right)
  for _ in 0..20 {
    if high - low < 0.5 { break }
    if left_value <= right_value {
      high = right
      right = left
      right_value = left_value
      left = high - ratio * (high - low)
      left_value = f(left)
    } else {
      low = left
      left = right
      left_value = right_value
      right = low + ratio * (high - low)
      right_value = f(right)
    }
  }

  below = Lowest { at: low.floor(), value: f(low.floor()) }
  above = Lowest { at: below.at + 1.0, value: f(below.at + 1.0) }
  if below.value <= above.value { below } else { above }
}

// Finds where a test that holds from 0 stops holding, to within a hundredth or a float's precision.
// It returns a number near `limit` if the test holds that far.
pub fn boundary(limit: F64, holds: fn(F64) -> Bool) -> F64 {
  var low = 0.0, high = limit
  for _ in 0..64 {
    if high - low < 0.01 { break }
    middle = (low + high) / 2.0
    if holds(middle) { low = middle } else { high = middle }
  }

  low
}
