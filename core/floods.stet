// Sets a store's floods apart from its everyday flows. A flood is a period whose net flow is far
// larger than most.
//
// The tuner takes the level as a random walk, in which all periods are alike and a rise could as
// well have been a fall. One flood can make nearly all of that walk's variance, and the band then
// suits neither the flood nor the other periods.

import ./costs { Costs }
import ./flow { Average, Learner, Pattern, Powers }
import ./lending { Usage }
import ./sizes { Threshold }
import ./stocking
import ./tuning { Allowance, Plans, plans_for }

// A flood is over this many times as large as the flows that it's set apart from.
const large = 4.0

pub data Floods {
  // The store's pattern, without the floods that it doesn't stock for.
  stocked_for: Pattern,
  // The same without any, and where its floods of withdrawals begin, if it has any of those.
  everyday: Pattern,
  withdrawals: Threshold?,
}

// The plans for a store, and its floods if it has any.
pub data Planned { plans: Plans, floods: Floods? }

// Floods of deposits are always left out. Those of withdrawals are, if that's cheaper.
pub fn plan(learner: Learner, costs: Costs, usage: Usage) -> Planned {
  withdrawals = learner.falls.thresholds.filter(each => is_flood(each, learner, costs, usage))
  if withdrawals.is_empty() and first_overflow(learner, learner.pattern.fall, costs) is none {
    return Planned { plans: plans_for(learner.pattern, costs), floods: none }
  }

  // Stock for loans mustn't pass for a cheap way to meet a flood.
  loans = Usage { ..usage, withdrawn: [], regardless: [] }
  candidates = candidates_for(withdrawals, learner, costs)
  best = candidates.min_by(candidate => candidate.cost(loans)) else panic("there's always one")
  floods = Floods {
    stocked_for: best.pattern,
    everyday: candidates[0].pattern,
    withdrawals: withdrawals.first(),
  }

  Planned { plans: best.plans, floods }
}

// Whether the withdrawals that reach a threshold are floods.
fn is_flood(threshold: Threshold, learner: Learner, costs: Costs, usage: Usage) -> Bool {
  // A floor for loans comes with one for every withdrawal that's left in, however small.
  is_costly = overflows(threshold, costs) or not usage.asked.is_empty()
  is_costly and stands_out(threshold, usual_size(threshold.smaller), learner)
}

// The first candidate leaves out all of these floods of withdrawals, and each later one stocks for
// more of them.
fn candidates_for(floods: [Threshold], learner: Learner, costs: Costs) -> List<Candidate> {
  claim not result.is_empty()

  var candidates = List<Candidate>()
  for cut in floods {
    // Each has to be tuned for, so a cut that's nearly the same as the last is passed over.
    is_near_last = candidates.last()?.cut is some(last) and cut.chance >= 0.9 * last.chance
    if not is_near_last { candidates.push(Candidate(learner, cut, costs)) }
    if is_too_rare_to_stock_for(cut, costs) { return candidates }
  }

  candidates + [Candidate(learner, none, costs)]
}

// At best, a unit that's held for such floods is used by each one.
fn is_too_rare_to_stock_for(floods: Threshold, costs: Costs) -> Bool {
  floods.chance * (costs.shortage + costs.trip / floods.size) < costs.holding
}

// The plans for a store that leaves out the withdrawals that reach a cut, or stocks for them all if
// there's none.
type Candidate { cut: Threshold?, pattern: Pattern, plans: Plans }

fn Candidate.new(learner: Learner, cut: Threshold?, costs: Costs) -> Candidate {
  fall = cut?.smaller else learner.pattern.fall
  overflow = first_overflow(learner, fall, costs)
  pattern = pattern_of(overflow?.smaller else learner.pattern.rise, fall, learner)
  allowance = Allowance {
    // Each flood of withdrawals empties the store, so any floor then takes a refill.
    refills: cut?.chance else 0.0,
    // With no refills, floods of deposits are all that a store that drains has to live on.
    kept: if overflow is some(deposits) { worth_keeping(deposits, pattern, costs) } else { 0.0 },
  }

  Candidate { cut, pattern, plans: plans_for(pattern, costs, allowance) }
}

fn Candidate.cost(self, usage: Usage) -> F64 {
  turned_away = @cut?.reaching.mean else 0.0
  stocking.least_cost(@plans, usage) + @plans.prices.shortage * turned_away
}

// What the store would have learned if its net flow had had only these two sides.
fn pattern_of(rise: Powers, fall: Powers, learner: Learner) -> Pattern {
  mean = rise.mean - fall.mean
  net = Average { mean, variance: max(rise.square + fall.square - mean * mean, 0.0) }
  Pattern { net, rise, fall, dips: learner.pattern.dips }
}

// The units of a deposit that are likely to be used soon enough to pay for their holding, and
// before the next one comes.
fn worth_keeping(deposits: Threshold, pattern: Pattern, costs: Costs) -> F64 {
  periods = (deposits.chance * costs.shortage / costs.holding).log1p() / deposits.chance
  -pattern.net.mean * periods
}

// The smallest deposit that would just be returned, by a store that stocks for these withdrawals.
// That takes a trip whatever the band is.
fn first_overflow(learner: Learner, fall: Powers, costs: Costs) -> Threshold? {
  wait = F64(costs.lead_time)
  learner.rises.thresholds.first_where(threshold => {
    // Deposits that come sooner than a refill could may be what the store lives on.
    used = if threshold.chance * wait > 1.0 { wait * fall.mean } else { 0.0 }
    overflows(threshold, costs) and stands_out(threshold, max(usual_size(fall), used), learner)
  })
}

// By the rule of Miller and Orr, a flow is wider than even a band that's tuned for it if holding
// its units until the next would cost six trips.
fn overflows(threshold: Threshold, costs: Costs) -> Bool {
  threshold.size / threshold.chance > 6.0 * (costs.trip / costs.holding)
}

// Whether a size is large beside another, and beside the net flow of most periods.
fn stands_out(threshold: Threshold, beside: F64, learner: Learner) -> Bool {
  near = threshold.size / large
  near > beside and learner.rises.chance_of(near) + learner.falls.chance_of(near) <= 0.5
}

// The size of the flow that a unit usually comes in.
fn usual_size(side: Powers) -> F64 {
  if side.mean > 0.0 { side.square / side.mean } else { 0.0 }
}
