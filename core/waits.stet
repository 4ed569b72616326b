// Estimates what a store turns away, and how its level moves, while it waits for units. Pairs and
// the turns at a short pool are decided by this.

import ./amount { excess }
import ./costs { Periods }
import ./exposure { Exposure, shortfall_with_dips }
import ./floods { Floods }
import ./flow { Average, Learner, Pattern }
import ./ledger { Units }
import ./lending { Usage }
import ./levels { Levels }
import ./rationing { Uses }
import ./rhythm { Rhythm }
import ./sizes { Threshold }

// A view of what a store has learned.
pub type Forecast {
  // What its cycle's steps have brought, if that's a better guide than its averages.
  rhythm: read Rhythm?,
  // Its flows without any floods, and its floods of withdrawals.
  everyday: read Pattern,
  floods: read Threshold?,
  // Its net flow, without any floods that it doesn't stock for.
  net: Average,
  // This is none until the first loan.
  usage: read Usage?,
  periods_watched: F64,
}

// Floods are set apart only when the plain band is tuned, so a store that had any then goes by what
// was found. One that had none needs no such work, and goes by the latest that it has learned.
pub fn Forecast.new(
  learner: Learner,
  found: read Floods?,
  usage: read Usage?,
  rhythm: read Rhythm?,
) -> Forecast {
  Forecast {
    rhythm,
    everyday: found?.everyday else learner.pattern,
    floods: found?.withdrawals,
    net: found?.stocked_for.net else learner.pattern.net,
    usage,
    periods_watched: F64(learner.periods),
  }
}

// The units that the store is expected to turn away, if it starts at this level and gets nothing
// for a time.
pub fn Forecast.shortfall(self, level: Int, periods: F64) -> F64 {
  claim never panics
  claim terminates

  @flow_shortfall(level, periods) + @loan_shortfall(level, periods)
}

// The same, if a load arrives after some of those periods.
pub fn Forecast.shortfall_with_load(
  self,
  level: Units,
  load: Size,
  arrives: F64,
  periods: F64,
) -> F64 {
  // Withdrawals that are turned away early leave more for later, but loans don't.
  max(@flow_shortfall(level, arrives), @flow_shortfall(level + load, periods))
    + @loan_shortfall(level, arrives)
    + max(@loan_shortfall(level + load, periods) - @loan_shortfall(level + load, arrives), 0.0)
}

// How many shortages each unit of a load could prevent. It's withdrawn once, but may be lent many
// times first, and the loans are taken to go on for as long again as the store has been watched.
pub fn Forecast.uses_of(self, load: Units, level: Units) -> Uses {
  periods = @periods_watched
  loans = (@loan_shortfall(level, periods) - @loan_shortfall(level + load, periods)) / F64(load)
  if loans > 0.0 { min(1.0 + loans, F64.max_value()) } else { 1.0 }
}

fn Forecast.flow_shortfall(self, level: Int, periods: F64) -> F64 {
  if @rhythm is some(rhythm) {
    return rhythm.expected(whole(periods), stretch => stretch.flow_shortfall(F64(level)))
  }

  calm = shortfall_with_dips(@everyday, periods, F64(level))
  floods = @floods else return calm

  // Most waits have no flood, so those that do are counted apart.
  chance = 1.0 - (1.0 - floods.chance).pow(periods)
  if not (chance > 0.0) { return calm }

  // These are for all the floods of a wait that has any.
  one = floods.reaching
  mean = periods * one.mean / chance
  square = periods * (one.square + (periods - 1.0) * one.mean * one.mean) / chance
  drop = Exposure { mean, variance: excess(square, mean * mean) }
  (1.0 - chance) * calm + chance * shortfall_with_dips(@everyday, periods, F64(level), drop)
}

// What loans add to that, counting the withdrawals whose units they take.
fn Forecast.loan_shortfall(self, level: Int, periods: F64) -> F64 {
  usage = @usage else return 0.0
  if @rhythm is some(rhythm) {
    return rhythm.expected(whole(periods), stretch => stretch.loan_shortfall(F64(level)))
  }

  levels = Levels.during_wait(F64(level) - usage.tied_up, @net, periods)
  withdrawals = levels.missing(usage.withdrawn).units - levels.missing(usage.regardless).units
  periods * (levels.missing(usage.asked).units + max(withdrawals, 0.0))
}

// The units by which the level falls in each of the next periods, on average, or 0 if it rises.
pub fn Forecast.drain(self, periods: Periods) -> F64 {
  if periods > 0 and @rhythm is some(rhythm) {
    return max(-rhythm.expected(periods, stretch => stretch.net) / F64(periods), 0.0)
  }

  max(-@net.mean, 0.0)
}

// About how long its net flow takes to move it this far, either way. That's taken to be no longer
// than it has been watched.
pub fn Forecast.periods_to_move(self, units: F64) -> F64 {
  pace = max(@net.mean.abs() / units, @net.variance / units / units)
  if pace * @periods_watched > 1.0 { 1.0 / pace } else { @periods_watched }
}

// A wait is a float because two lead times may add up to more than an Int can hold.
fn whole(periods: F64) -> Periods { periods.to_int_clamped(0) }
