// Keeps the bands of a store that has a capacity. The store goes on tuning those that it would have
// with none, so it has nothing to learn again when its capacity changes.

import ./band { Band }
import ./fitting { fit }
import ./flow { Pattern }
import ./ledger { Units }
import ./lending { Usage }
import ./tuning { Costs }

pub type Room {
  pub readonly capacity: Units,
  // The band that the store would have with no cycle.
  pub readonly plain: Band,
  // The periods for which that will be kept, if it had to be fitted.
  kept_for: Size = 0,
}

// A fit is slow. So one is kept for an eighth of the periods that it went by, and at most this
// many.
const longest_kept = 16

pub fn Room.new(capacity: Units) -> Room { Room { capacity, plain: Band(0, 0, capacity) } }

pub fn Room.end_period(edit self) { @kept_for = max(@kept_for - 1, 0) }

pub fn Room.set_costs(edit self) { @kept_for = 0 }

// `free` is the plain band that the store would have with no capacity, and `periods` is how many
// its pattern was learned from.
pub fn Room.refit(
  edit self,
  free: Band,
  pattern: Pattern,
  usage: Usage,
  costs: Costs,
  periods: Size,
) {
  if free.ceiling <= @capacity {
    @plain = free
    @kept_for = 0
  } else if @kept_for == 0 {
    @plain = fit(free, @capacity, pattern, usage, costs)
    @kept_for = min(periods / 8, longest_kept)
  }
}
