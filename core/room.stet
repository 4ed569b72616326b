// Keeps the bands of a store that has a capacity. The store goes on tuning those that it would have
// with none, so it has nothing to learn again when its capacity changes.

import ./band { Band }
import ./flow { Pattern }
import ./ledger { Units }
import ./tuning { Costs, squeezed }

pub type Room {
  pub readonly capacity: Units,
  // The band that the store would have with no cycle.
  pub readonly plain: Band,
}

pub fn Room.new(capacity: Units) -> Room { Room { capacity, plain: Band(0, 0, capacity) } }

// `free` is the plain band that the store would have with no capacity.
pub fn Room.refit(edit self, free: Band, pattern: Pattern, costs: Costs) {
  @plain = if free.ceiling <= @capacity { free } else { squeezed(free, @capacity, pattern, costs) }
}
