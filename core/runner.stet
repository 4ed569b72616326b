// An imaginary store with an endless pool, which follows a band and counts what that takes.

import ./band { Band }
import ./costs { Periods, Prices }
import ./stretch { Stretch }

pub type Runner {
  level: F64 = 0.0,
  incoming: F64 = 0.0,
  // What the last period's loans could draw on.
  pub readonly lendable: F64 = 0.0,
  refills: Deque<Refill> = Deque(),
  now: F64 = 0.0,
  // These aren't priced until they're compared, since the costs may change.
  pub readonly trips: F64 = 0.0,
  held: F64 = 0.0,
  turned_away: F64 = 0.0,
}

data Refill { sent: F64, units: F64 }

pub fn Runner.new(level: F64 = 0.0) -> Runner { Runner { level } }

// Plays one period, and keeps this part of the counts for earlier ones.
pub fn Runner.run(edit self, period: Stretch, band: Band, lead_time: Periods, kept: F64) {
  trips = if @make_trip(band, min(period.loans.open, @lendable)) { 1.0 } else { 0.0 }
  while @refills.first() is some(next) and @now - next.sent >= F64(lead_time) {
    @level += next.units
    @incoming -= next.units
    @refills.pop_front()
  }

  @trips = kept * @trips + trips
  @held = kept * @held + @level + @incoming
  @turned_away = kept * @turned_away + period.shortfall(@level)
  @lendable = @level
  @level = period.level_after(@level)
  @now += 1.0
}

// Does what would be proposed, and returns whether there was anything.
fn Runner.make_trip(edit self, band: Band, on_loan: F64) -> Bool {
  (floor, return_level) = (F64(band.floor), F64(band.return_level))
  if @level + @incoming < floor {
    units = return_level - @level - @incoming
    @refills.push_back(Refill { sent: @now, units })
    @incoming += units
    return true
  }

  if @level <= max(F64(band.ceiling), on_loan) { return false }
  @level = max(max(return_level - @incoming, floor), on_loan)
  true
}

pub fn Runner.cost(self, prices: Prices) -> F64 { prices.cost_of(@held, @trips, @turned_away) }
