// Plays a store's periods against two imaginary stores, one on its schedule and one on its plain
// band. Each band was set before the period that judges it, so a schedule that only fits the past
// does badly here.

import ./band { Band }
import ./stretch { Stretch }
import ./tuning { Costs, Periods, Prices }

pub type Trial {
  pub readonly trusts_schedule: Bool = true,
  on_schedule: Runner = Runner {},
  on_plain: Runner = Runner {},
}

// Changing over may take a trip. So the other has to lead by that, and by this part of the cost.
const lead = 0.03

pub fn Trial.new() -> Trial { Trial {} }

// Plays one period. Earlier ones fade over about `memory` periods.
pub fn Trial.add(
  edit self,
  period: Stretch,
  scheduled: Band,
  plain: Band,
  costs: Costs,
  memory: F64,
) {
  kept = 1.0 - 1.0 / memory
  @on_schedule.run(period, scheduled, costs.lead_time, kept)
  @on_plain.run(period, plain, costs.lead_time, kept)

  prices = Prices(costs)
  (by_schedule, by_plain) = (@on_schedule.cost(prices), @on_plain.cost(prices))
  if (by_schedule - by_plain).abs() > prices.trip + lead * by_plain {
    @trusts_schedule = by_schedule < by_plain
  }
}

// A store with an endless pool.
type Runner {
  level: F64 = 0.0,
  incoming: F64 = 0.0,
  // What the last period's loans could draw on.
  lendable: F64 = 0.0,
  refills: Deque<Refill> = Deque(),
  now: F64 = 0.0,
  // These aren't priced until they're compared, since the costs may change.
  trips: F64 = 0.0,
  held: F64 = 0.0,
  turned_away: F64 = 0.0,
}

data Refill { sent: F64, units: F64 }

fn Runner.run(edit self, period: Stretch, band: Band, lead_time: Periods, kept: F64) {
  trips = if @make_trip(band, min(period.loans.open, @lendable)) { 1.0 } else { 0.0 }
  while @refills.first() is some(next) and @now - next.sent >= F64(lead_time) {
    @level += next.units
    @incoming -= next.units
    @refills.pop_front()
  }

  @trips = kept * @trips + trips
  @held = kept * @held + @level + @incoming
  @turned_away = kept * @turned_away + period.shortfall(@level)
  @lendable = @level
  @level = period.level_after(@level)
  @now += 1.0
}

// Does what would be proposed, and returns whether there was anything.
fn Runner.make_trip(edit self, band: Band, on_loan: F64) -> Bool {
  (floor, return_level) = (F64(band.floor), F64(band.return_level))
  if @level + @incoming < floor {
    units = return_level - @level - @incoming
    @refills.push_back(Refill { sent: @now, units })
    @incoming += units
    return true
  }

  if @level <= max(F64(band.ceiling), on_loan) { return false }
  @level = max(max(return_level - @incoming, floor), on_loan)
  true
}

fn Runner.cost(self, prices: Prices) -> F64 {
  prices.trip * @trips + prices.holding * @held + prices.shortage * @turned_away
}
