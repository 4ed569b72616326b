// Learns one side of a store's net flow by size, so that its largest flows can be set apart.

import ./amount { Fraction }
import ./flow { NetFlow, Powers }
import ./grades { find_or_add, grade_of }

// A size that flows have had, and what's known of those on each side of it. Sizes between two
// powers of two share a threshold, at the smallest of them.
pub data Threshold {
  size: F64,
  // The chance that a period's flow reaches the threshold.
  chance: F64 = 0.0,
  // Each of these counts the other's periods as 0.
  smaller: Powers = Powers {},
  reaching: Powers = Powers {},
}

// The smallest threshold comes first.
pub type Sizes { pub readonly thresholds: List<Threshold> = [] }

// A threshold is forgotten once its flows count for less than this part of a single unit in the
// latest period, even in their cubes.
const negligible = 1e-3

pub fn Sizes.new() -> Sizes { Sizes {} }

// Learns from one period, which counts for `weight` of all that's known. `earlier` is what's known
// of this side from the periods before it.
pub fn Sizes.add(edit self, size: NetFlow, weight: Fraction, earlier: Powers) {
  proved require size >= 0.0

  if size > 0.0 { @note(size, earlier) }

  for edit threshold in @thresholds {
    is_reached = grade(size) >= grade(threshold.size)
    threshold.chance += weight * ((if is_reached { 1.0 } else { 0.0 }) - threshold.chance)
    threshold.smaller.add(if is_reached { 0.0 } else { size }, weight)
    threshold.reaching.add(if is_reached { size } else { 0.0 }, weight)
  }

  @thresholds.retain(threshold => threshold.reaching.cube >= negligible * weight)
}

// The chance that a period's flow is about this large, or larger.
pub fn Sizes.chance_of(self, size: F64) -> F64 {
  @thresholds.first_where(threshold => grade(threshold.size) >= grade(size))?.chance else 0.0
}

// Makes sure that there's a threshold for this size.
fn Sizes.note(edit self, size: F64, earlier: Powers) {
  // No flow so far has come between a new threshold and the one above, so it starts as a copy.
  at = find_or_add(
    edit @thresholds,
    grade(size),
    each => grade(each.size),
    above => above else Threshold { size, smaller: earlier },
  )

  @thresholds[at].size = min(@thresholds[at].size, size)
}

fn grade(size: F64) -> u64 { grade_of(size, 0) }
