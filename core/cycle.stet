// Keeps the bands of a store that has a cycle.

import ./band { Band }
import ./costs { Costs, Periods }
import ./flow { Memory, too_many_periods }
import ./ledger { Units, max_units }
import ./rhythm { CycleLength, Rhythm }
import ./schedule { Schedule }
import ./stretch { Stretch }
import ./trial { Trial }

pub type Cycle {
  rhythm: Rhythm,
  // This is none until the cycle has been learned, and while the flows show no sign of it.
  schedule: Schedule? = none,
  trial: Trial = Trial(),
  // The periods that have ended since it was last tuned, or else since it was declared.
  age: Size = 0,
  pub readonly capacity: Units = max_units,
}
  claim if @schedule is some(schedule) { schedule.highest_ceiling <= @capacity }

// A short cycle isn't tuned again until one in this many of the periods that it remembers is new.
const staleness = 32

pub fn Cycle.new(length: CycleLength, memory: Memory) -> Cycle {
  Cycle { rhythm: Rhythm(length, memory) }
}

// `plain` is the band that the store would have had in this period, with no cycle.
pub fn Cycle.end_period(edit self, period: Stretch, plain: Band, costs: Costs) {
  // The trial remembers for longer than the steps do, so that a costly surprise isn't soon
  // forgiven.
  memory = 2.0 * F64(@rhythm.cycles) * F64(@rhythm.length)
  @trial.add(period, @scheduled(0) else plain, plain, costs, memory)

  @rhythm.add(period)
  @age = Size.of(@age + 1) else too_many_periods()
  if @age % @rhythm.length == 0 and @age / @rhythm.length >= @rhythm.whole_cycles() / staleness {
    @retune(costs)
  }
}

pub fn Cycle.set_costs(edit self, costs: Costs) {
  @schedule = none
  @retune(costs)
}

// The same cycle, tuned for a capacity. It carries on the trial of one that was for another.
pub fn Cycle.within(self, capacity: Units, costs: Costs, earlier: read Cycle?) -> Cycle {
  claim result.capacity == capacity

  trial = earlier?.trial else @trial
  var cycle = Cycle { rhythm: @rhythm.within(F64(capacity)), trial, age: @age, capacity }
  cycle.retune(costs)
  cycle
}

// The band some periods from now, or none if the store should keep to its plain one.
pub fn Cycle.band(self, ahead: Periods) -> Band? {
  if @trial.trusts_schedule { @scheduled(ahead) } else { none }
}

// The highest ceiling among those bands.
pub fn Cycle.highest_ceiling(self) -> Units? {
  if @trial.trusts_schedule { @schedule?.highest_ceiling } else { none }
}

// What the steps have brought, if that's a better guide to a wait than the store's averages.
pub fn Cycle.known_rhythm(self) -> read Rhythm? {
  if @schedule is none { none } else { @rhythm }
}

fn Cycle.scheduled(self, ahead: Periods) -> Band? {
  schedule = try @schedule
  schedule.band(@age + ahead % @rhythm.length)
}

fn Cycle.retune(edit self, costs: Costs) {
  if not @rhythm.is_learned() { return }
  @schedule = if @rhythm.is_evident() {
    Schedule(@rhythm, costs, @capacity, @schedule)
  } else {
    none
  }

  @age = 0
}
