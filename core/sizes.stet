// Learns one side of a store's net flow by size, so that its largest flows can be set apart.

import ./amount { Fraction }
import ./flow { NetFlow, Powers }

// A size that flows have had, and what's known of those on each side of it. Sizes between two
// powers of two share a mark, at the smallest of them.
pub data Mark {
  size: F64,
  // The chance that a period's flow reaches the mark.
  chance: F64 = 0.0,
  // Each of these counts the other's periods as 0.
  smaller: Powers = Powers {},
  reaching: Powers = Powers {},
}

// The smallest mark comes first.
pub type Sizes { pub readonly marks: List<Mark> = [] }

// A mark is forgotten once its flows count for less than this part of a single unit in the latest
// period, even in their cubes.
const negligible = 1e-3

pub fn Sizes.new() -> Sizes { Sizes {} }

// Learns from one period, which counts for `weight` of all that's known. `earlier` is what's known
// of this side from the periods before it.
pub fn Sizes.add(edit self, size: NetFlow, weight: Fraction, earlier: Powers) {
  proved require size >= 0.0

  if size > 0.0 { @mark(size, earlier) }

  for edit mark in @marks {
    is_reached = grade(size) >= grade(mark.size)
    mark.chance += weight * ((if is_reached { 1.0 } else { 0.0 }) - mark.chance)
    mark.smaller.add(if is_reached { 0.0 } else { size }, weight)
    mark.reaching.add(if is_reached { size } else { 0.0 }, weight)
  }

  @marks.retain(mark => mark.reaching.cube >= negligible * weight)
}

// The chance that a period's flow is about this large, or larger.
pub fn Sizes.chance_of(self, size: F64) -> F64 {
  @marks.first_where(mark => grade(mark.size) >= grade(size))?.chance else 0.0
}

// Makes sure that there's a mark for this size.
fn Sizes.mark(edit self, size: F64, earlier: Powers) {
  at = @marks.partition_point(mark => grade(mark.size) < grade(size))
  if edit @marks.get(at) is some(near) and grade(near.size) == grade(size) {
    near.size = min(near.size, size)
    return
  }

  // No flow so far has come between it and the next mark.
  next = @marks.get(at) else Mark { size, smaller: earlier }
  @marks.insert(at, Mark { ..next, size })
}

// A grade is a float's exponent.
fn grade(size: F64) -> u64 { size.abs().bits() >> 52 }
