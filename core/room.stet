// Keeps the bands of a store that has a capacity. The store goes on tuning those that it would have
// with none, so it has nothing to learn again when its capacity changes.

import ./band { Band }
import ./costs { Costs, Periods }
import ./cycle { Cycle }
import ./fitting { fit }
import ./flow { Pattern }
import ./ledger { Units }
import ./lending { Usage }
import ./stretch { Stretch }

pub type Room {
  pub readonly capacity: Units,
  // The band that the store would have with no cycle.
  plain: Band,
  // The periods for which that will be kept, if it had to be fitted.
  kept_for: Size = 0,
  // A copy of the store's cycle, whose schedule and trial keep within the capacity.
  cycle: Cycle?,
}
  claim @plain.ceiling <= @capacity
  claim if @cycle is some(cycle) { cycle.capacity == @capacity }

// A fit is slow. So one is kept for an eighth of the periods that it went by, and at most this
// many.
const longest_kept = 16

// `earlier` is the room that this replaces.
pub fn Room.new(capacity: Units, cycle: read Cycle?, costs: Costs, earlier: read Room?) -> Room {
  Room {
    capacity,
    plain: Band(0, 0, capacity),
    cycle: cycle?.within(capacity, costs, earlier?.cycle),
  }
}

pub fn Room.set_costs(edit self, costs: Costs) {
  @kept_for = 0
  if edit @cycle is some(cycle) { cycle.set_costs(costs) }
}

pub fn Room.set_cycle(edit self, cycle: read Cycle?, costs: Costs) {
  @cycle = cycle?.within(@capacity, costs, none)
}

pub fn Room.end_period(edit self, period: Stretch, costs: Costs) {
  if edit @cycle is some(cycle) {
    cycle.end_period(period.within(F64(@capacity)), @plain, costs)
  }

  @kept_for = max(@kept_for - 1, 0)
}

// `free` is the plain band that the store would have with no capacity, and `periods` is how many
// its pattern was learned from.
pub fn Room.refit(
  edit self,
  free: Band,
  pattern: Pattern,
  usage: Usage,
  costs: Costs,
  periods: Size,
) {
  if free.ceiling <= @capacity {
    @plain = free
    @kept_for = 0
  } else if @kept_for == 0 {
    @plain = fit(free, @capacity, pattern, usage, costs)
    @kept_for = min(periods / 8, longest_kept)
  }
}

// The band some periods from now.
pub fn Room.band(self, ahead: Periods) -> Band {
  claim result.ceiling <= @capacity

  @cycle?.band(ahead) else @plain
}
