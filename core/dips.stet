// Learns how often a store's level dips to each depth within a period.
//
// A mean and a variance won't do for this. What matters is the deepest few dips in a hundred, and
// they may be nothing like the rest.

import ./amount { Distance }
import ./frequency { Frequency }
import ./grades { find_or_add, grade_of }

// A depth, and the chance of a dip that's that deep and no deeper.
pub data Dip { depth: Distance, chance: F64 }

// The shallowest mark comes first.
pub type Dips { marks: List<Mark> }

// A depth that dips have reached. A deeper dip reaches it too.
data Mark { depth: Distance, reached: Frequency }

pub fn Dips.new() -> Dips { Dips { marks: [] } }

// Learns from one period, which counts for `weight` of all that's known.
pub fn Dips.add(edit self, depth: F64, weight: F64, memory: Int) {
  if depth > 0.0 { @note(depth) }

  for edit mark in @marks {
    mark.reached.add(grade(mark.depth) <= grade(depth), weight, memory)
  }

  @marks.retain(mark => mark.reached.is_remembered(weight))
}

// The chance that each depth is the deepest dip in some periods, from the deepest down to 0.
pub fn Dips.deepest_in(self, periods: F64) -> List<Dip> {
  claim not result.is_empty()

  var dips = List<Dip>(), deeper = 0.0
  for _, mark in reverse @marks {
    chance = mark.reached.chance()
    reached = if periods == 1.0 { chance } else { 1.0 - (1.0 - chance).pow(periods) }
    if reached <= deeper { continue }
    dips.push(Dip { depth: mark.depth, chance: reached - deeper })
    deeper = reached
  }

  dips.push(Dip { depth: 0.0, chance: 1.0 - deeper })
  dips
}

// Whether both have the same depths, and each one's chance is the same to within a quarter.
pub fn Dips.is_like(self, other: Dips) -> Bool {
  if @marks.size != other.marks.size { return false }
  for i, mark in @marks {
    twin = other.marks[i]
    chance = mark.reached.chance()
    if mark.depth != twin.depth or not chance.is_near(twin.reached.chance(), chance / 4.0) {
      return false
    }
  }

  true
}

// Makes sure that there's a mark for this depth.
fn Dips.note(edit self, depth: Distance) {
  // Every dip that reached the mark beyond a new one reached that too.
  at = find_or_add(
    edit @marks,
    grade(depth),
    mark => grade(mark.depth),
    deeper => {
      Mark { depth, reached: Frequency(deeper?.reached.recent else 0.0) }
    },
  )

  @marks[at].depth = max(@marks[at].depth, depth)
}

// Depths that differ by less than a sixteenth may share a mark, at the deepest of them.
fn grade(depth: F64) -> u64 { grade_of(depth, 4) }
