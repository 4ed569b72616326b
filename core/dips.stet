// Learns how often a store's level dips to each depth within a period.
//
// A mean and a variance won't do for this. What matters is the deepest few dips in a hundred, and
// they may be nothing like the rest.

import ./amount { Distance }
import ./frequency { Frequency }

// A depth, and the chance of a dip that's that deep and no deeper.
pub data Dip { depth: Distance, chance: F64 }

// The deepest mark comes first.
pub type Dips { marks: List<Mark> }

// A depth that dips have reached. A deeper dip reaches it too.
data Mark { depth: Distance, reached: Frequency }

pub fn Dips.new() -> Dips { Dips { marks: [] } }

// Learns from one period, which counts for `weight` of all that's known.
pub fn Dips.add(edit self, depth: F64, weight: F64, memory: Int) {
  if depth > 0.0 { @mark(depth) }

  for edit mark in @marks {
    mark.reached.add(grade(mark.depth) <= grade(depth), weight, memory)
  }

  @marks.retain(mark => mark.reached.is_remembered(weight))
}

// The chance that each depth is the deepest dip in some periods, from the deepest down to 0.
pub fn Dips.deepest_in(self, periods: F64) -> List<Dip> {
  claim not result.is_empty()

  var dips = List<Dip>(), deeper = 0.0
  for mark in @marks {
    chance = mark.reached.chance()
    reached = if periods == 1.0 { chance } else { 1.0 - (1.0 - chance).pow(periods) }
    if reached <= deeper { continue }
    dips.push(Dip { depth: mark.depth, chance: reached - deeper })
    deeper = reached
  }

  dips.push(Dip { depth: 0.0, chance: 1.0 - deeper })
  dips
}

// Whether both have the same depths, and each one's chance is the same to within a quarter.
pub fn Dips.is_like(self, other: Dips) -> Bool {
  if @marks.size != other.marks.size { return false }
  for i, mark in @marks {
    twin = other.marks[i]
    chance = mark.reached.chance()
    if mark.depth != twin.depth or not chance.is_near(twin.reached.chance(), chance / 4.0) {
      return false
    }
  }

  true
}

// Makes sure that there's a mark for this depth.
fn Dips.mark(edit self, depth: Distance) {
  at = @marks.partition_point(mark => grade(mark.depth) > grade(depth))
  if edit @marks.get(at) is some(near) and grade(near.depth) == grade(depth) {
    near.depth = max(near.depth, depth)
    return
  }

  recent = @marks[..at].last()?.reached.recent else 0.0
  @marks.insert(at, Mark { depth, reached: Frequency(recent) })
}

// Depths of one grade share a mark, at the deepest of them. A grade is a float's exponent and the
// first four bits of its fraction, so they differ by less than a sixteenth.
fn grade(depth: F64) -> u64 { depth.bits() >> 48 }
