// Plays a store's periods against two imaginary stores, one on its schedule and one on its plain
// band. Each band was set before the period that judges it, so a schedule that only fits the past
// does badly here.

import ./band { Band }
import ./costs { Costs, Prices }
import ./runner { Runner }
import ./stretch { Stretch }

pub type Trial {
  pub readonly trusts_schedule: Bool = true,
  on_schedule: Runner = Runner(),
  on_plain: Runner = Runner(),
}

// Changing over may take a trip. So the other has to lead by that, and by this part of the cost.
const lead = 0.03

pub fn Trial.new() -> Trial { Trial {} }

// Plays one period. Earlier ones fade over about `memory` periods.
pub fn Trial.add(
  edit self,
  period: Stretch,
  scheduled: Band,
  plain: Band,
  costs: Costs,
  memory: F64,
) {
  kept = 1.0 - 1.0 / memory
  @on_schedule.run(period, scheduled, costs.lead_time, kept)
  @on_plain.run(period, plain, costs.lead_time, kept)

  prices = Prices(costs)
  (by_schedule, by_plain) = (@on_schedule.cost(prices), @on_plain.cost(prices))
  if (by_schedule - by_plain).abs() > prices.trip + lead * by_plain {
    @trusts_schedule = by_schedule < by_plain
  }
}
