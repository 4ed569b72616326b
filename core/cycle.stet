// Keeps the bands of a store that has a cycle.

import ./band { Band }
import ./flow { Memory }
import ./rhythm { CycleLength, Rhythm }
import ./schedule { Schedule }
import ./stretch { Stretch }
import ./tuning { Costs, Periods }

pub type Cycle {
  pub readonly rhythm: Rhythm,
  // This is none until the cycle has been learned.
  schedule: Schedule? = none,
  // The periods that have ended since it was last tuned, or else since it was declared.
  age: Size = 0,
}

// A short cycle isn't tuned again until one in this many of the periods that it remembers is new.
const staleness = 32

pub fn Cycle.new(length: CycleLength, memory: Memory) -> Cycle {
  Cycle { rhythm: Rhythm(length, memory) }
}

pub fn Cycle.end_period(edit self, period: Stretch, costs: Costs) {
  @rhythm.add(period)
  @age += 1
  if @age % @rhythm.length == 0 and @age / @rhythm.length >= @rhythm.whole_cycles() / staleness {
    @retune(costs)
  }
}

pub fn Cycle.set_costs(edit self, costs: Costs) {
  @schedule = none
  @retune(costs)
}

// The band some periods from now, or none if the store should keep to its plain one.
pub fn Cycle.band(self, ahead: Periods) -> Band? {
  schedule = try @schedule
  schedule.bands[(@age + ahead % @rhythm.length) % @rhythm.length]
}

fn Cycle.retune(edit self, costs: Costs) {
  if not @rhythm.is_learned() { return }
  @schedule = Schedule(@rhythm, costs, @schedule)
  @age = 0
}
