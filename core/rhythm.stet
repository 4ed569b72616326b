// Remembers what each step of a store's cycle has brought.
//
// It keeps the periods themselves, and not averages. A wait may then be of any length, and what's
// expected of it shows how its periods really went together.

import ./costs { Periods }
import ./flow { Memory }
import ./stretch { Stretch, mean }

// How many periods it takes for a store's flows to repeat.
pub type CycleLength = Int where 1 <= it <= 1000

// A memory that's shorter than this many cycles would have too few of each step to go by.
const least_cycles = 8

// `past` has the latest `cycles` cycles, with the oldest period first.
pub type Rhythm {
  pub readonly length: CycleLength,
  pub readonly cycles: Periods,
  past: Deque<Stretch>,
}

pub fn Rhythm.new(length: CycleLength, memory: Memory) -> Rhythm {
  Rhythm { length, cycles: max(memory.ceil_div(length), least_cycles), past: Deque() }
}

pub fn Rhythm.add(edit self, period: Stretch) {
  if @whole_cycles() >= @cycles { @past.pop_front() }
  @past.push_back(period)
}

// What the same periods would have brought a store with this capacity.
pub fn Rhythm.within(self, capacity: F64) -> Rhythm {
  var past = Deque<Stretch>()
  for period in @past { past.push_back(period.within(capacity)) }
  Rhythm { length: @length, cycles: @cycles, past }
}

pub fn Rhythm.whole_cycles(self) -> Size { @past.size / @length }

// It takes two cycles to see how much a step varies.
pub fn Rhythm.is_learned(self) -> Bool { @whole_cycles() >= 2 }

// Whether the steps differ from each other by more than chance would make them.
pub fn Rhythm.is_evident(self) -> Bool {
  steps = List.filled_by(@length, ahead => @runs(ahead, 1))
  differ(steps, period => period.net)
    or differ(steps, period => period.need())
    or differ(steps, period => period.shortfall(0.0))
}

// This is an analysis of variance. By chance alone, the ratio of the variance between the steps to
// that within them is about 1, give or take `spread`.
fn differ(steps: [List<Stretch>], measure: fn(Stretch) -> F64) -> Bool {
  var total = 0.0, within = 0.0, cycles = 0.0, means = List<F64>()
  for samples in steps {
    cycles = F64(samples.size)
    usual = mean(samples, measure)
    within += samples.sum(sample => (measure(sample) - usual).powi(2))
    total += usual
    means.push(usual)
  }

  length = F64(steps.size)
  between = cycles * means.sum(usual => (usual - total / length).powi(2))
  (free_between, free_within) = (length - 1.0, length * (cycles - 1.0))
  spread = (2.0 / free_between + 2.0 / free_within).sqrt()
  between / free_between > (1.0 + 3.0 * spread) * within / free_within
}

// The mean of some measure of the periods that come next.
pub fn Rhythm.expected(self, periods: Periods, measure: fn(Stretch) -> F64) -> F64 {
  mean(@samples(0, periods), measure)
}

// What some periods in a row brought in each cycle that's remembered. They begin with the step
// that's `ahead` of the one under way. Those that run past the latest period go on from the oldest.
pub fn Rhythm.samples(self, ahead: Size, periods: Periods) -> List<Stretch> {
  claim result.size == @whole_cycles()

  rest = @runs(ahead, periods % @length)
  laps = periods / @length
  if laps == 0 { return rest }

  // The whole laps are built by doubling, since a lead time may be of any length.
  lap = @runs(ahead, @length)
  var found = List.filled(lap.size, Stretch {})
  for bit in reverse 0..laps.bit_width() {
    done = laps >> bit
    found = joined(found, found, done / 2)
    if done % 2 == 1 { found = joined(found, lap, done - 1) }
  }

  joined(found, rest, laps)
}

// The same, a period at a time.
fn Rhythm.runs(self, ahead: Size, periods: Size) -> List<Stretch> {
  whole = @whole_cycles() * @length
  List.filled_by(@whole_cycles(), cycle => {
    var run = Stretch {}
    for period in 0..periods {
      run = run.then(@past[@past.size - whole + (cycle * @length + ahead + period) % whole])
    }

    run
  })
}

// Each cycle's first stretch, followed by the second stretch of the one that's `apart` after it.
fn joined(firsts: [Stretch], seconds: [Stretch], apart: Periods) -> List<Stretch> {
  proved require firsts.size == seconds.size

  List.filled_by(firsts.size, at => {
    firsts[at].then(seconds[(at + apart % seconds.size) % seconds.size])
  })
}
