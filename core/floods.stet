// Sets a store's floods apart from its everyday flows. A flood is a period whose net flow is far
// larger than most.
//
// The tuner takes the level as a random walk, whose every rise could as well have been a fall. One
// flood can make nearly all of that walk's variance, and the band then suits a store that doesn't
// exist.

import ./flow { Average, Learner, Pattern, Powers }
import ./sizes { Mark }
import ./tuning { Costs }

// A flood is over this many times as large as the flows that it's set apart from.
const large = 4.0

// By the rule of Miller and Orr, a deposit overflows even a band that's tuned for it if holding it
// until the next would cost this many trips.
const overflowing = 6.0

// The store's pattern with its floods of deposits left out, or none if it has had none.
pub fn everyday(learner: Learner, costs: Costs) -> Pattern? {
  fall = learner.pattern.fall
  flood = try first_overflow(learner, fall, costs)
  pattern_of(flood.smaller, fall, learner)
}

// The smallest deposit that would just be returned, by a store that stocks for these withdrawals.
// That takes a trip whatever the band is, so it has no bearing on the band.
fn first_overflow(learner: Learner, fall: Powers, costs: Costs) -> Mark? {
  wait = F64(costs.lead_time)
  learner.rises.marks.first_where(mark => {
    // Deposits that come sooner than a refill could may be what the store lives on.
    used = if mark.chance * wait > 1.0 { wait * fall.mean } else { 0.0 }
    stands_out(mark, max(usual_size(fall), used), learner)
      and mark.size / overflowing / mark.chance > costs.trip / costs.holding
  })
}

// Whether a size is large beside another, and beside the net flow of most periods.
fn stands_out(mark: Mark, beside: F64, learner: Learner) -> Bool {
  near = mark.size / large
  near > beside and learner.rises.chance_of(near) + learner.falls.chance_of(near) <= 0.5
}

// The size of the flow that a unit usually comes in.
fn usual_size(side: Powers) -> F64 {
  if side.mean > 0.0 { side.square / side.mean } else { 0.0 }
}

// What the store would have learned if its net flow had had only these two sides.
fn pattern_of(rise: Powers, fall: Powers, learner: Learner) -> Pattern {
  mean = rise.mean - fall.mean
  net = Average { mean, variance: max(rise.square + fall.square - mean * mean, 0.0) }
  Pattern { net, rise, fall, dips: learner.pattern.dips }
}
