// Keeps a store's plain band tuned. That's the one that it would have with no cycle and no
// capacity.

import ./band { Band }
import ./costs { Costs }
import ./floods { Floods }
import ./flow { Learner, Pattern }
import ./ledger { max_units }
import ./lending { Usage }
import ./stocking { Stocking }

// The rare parts are boxed because a larger store makes every deposit and withdrawal slower.
pub type PlainBand {
  pub readonly band: Band,
  // All that the store had learned when it was last tuned, and any floods that were found in that.
  pub readonly learned: Pattern = Pattern {},
  pub readonly floods: Box<Floods>? = none,
  // This is none until it has been tuned for a loan.
  stocking: Box<Stocking>? = none,
}

// Until it's tuned, no level is outside it.
pub fn PlainBand.new() -> PlainBand { PlainBand { band: Band(0, 0, max_units) } }

// The flows that the band stands for, without any floods that it leaves out. A band within a
// capacity starts from this one, so it goes by these too and not by what has been learned since.
pub fn PlainBand.tuned_for(self) -> read Pattern { @floods?.stocked_for else @learned }

// Tunes it at once, and chooses any stock for loans afresh. `usage` is none until the first loan.
pub fn PlainBand.retune(edit self, learner: Learner, usage: read Usage?, costs: Costs) {
  @stocking = none
  @tune(learner, usage, costs)
}

// Follows what the period that has just ended has taught.
pub fn PlainBand.end_period(edit self, learner: Learner, usage: read Usage?, costs: Costs) {
  had_first_loan = usage is not none and @stocking is none
  if had_first_loan { return @retune(learner, usage, costs) }

  // Tuning takes far longer than learning, so a band is kept until the flows have changed.
  if not learner.pattern.is_like(@learned) { @tune(learner, usage, costs) }

  if usage is some(loans) and edit @stocking is some(stocking) {
    stocking.end_period(loans)
    @band = stocking.band(loans)
  }
}

// Tunes it to all that has been learned. Any stock that has been chosen for loans stands.
fn PlainBand.tune(edit self, learner: Learner, usage: read Usage?, costs: Costs) {
  planned = floods.plan(learner, costs, usage else Usage {})
  @learned = learner.pattern
  @floods = planned.floods.map(found => Box.of(found))
  if usage is some(loans) {
    stocking = @stocking?.with_plans(planned.plans) else Stocking(planned.plans, loans)
    @band = stocking.band(loans)
    @stocking = Box.of(stocking)
  } else {
    @band = planned.plans.band()
  }
}
