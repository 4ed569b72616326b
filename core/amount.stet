// Floats that are proved never to be negative or NaN.

// It may be infinite.
pub type Distance = F64 where it >= 0.0

pub type Amount = F64 where 0.0 <= it <= F64.max_value()

pub type Fraction = F64 where 0.0 <= it <= 1.0

// The number that's this part of the way from one amount to another. Rounding can't carry it past
// either of them.
pub fn part_way(from: Amount, to: Amount, part: Fraction) -> Amount {
  claim min(from, to) <= result <= max(from, to)

  (from + part * (to - from)).clamp(min(from, to), max(from, to))
}

// How far one number is beyond another, or 0 if it isn't.
pub fn excess(one: F64, other: F64) -> Distance {
  difference = one - other
  if difference > 0.0 { difference } else { 0.0 }
}
