// What's known about one store, apart from its units: its costs, flows, band and routes.

import ./band { Band }
import ./costs { Cost, Costs, Periods }
import ./cycle { Cycle }
import ./exposure { shortfall_with_dips }
import ./flow { Average, Learner, Memory }
import ./ledger { Loan, LoanId, Place, Units, max_units }
import ./lending { Lending, Usage }
import ./levels { Levels }
import ./plain { PlainBand }
import ./rationing { Uses }
import ./rhythm { CycleLength, Rhythm }
import ./room { Room }
import ./stretch { Stretch }

pub data Learning {
  // About how many periods are remembered. Fewer follow a change sooner, and more are steadier.
  memory: Memory = 200,
  // A store has no ceiling but its capacity until it has been watched for this many periods, so
  // that a quiet start doesn't cost it its stock.
  warm_up: Periods = 10,
}

// A way between two stores that doesn't pass through the pool. `cost` is for one trip.
pub data Route { cost: Cost, lead_time: Periods = 0 }

pub type Store {
  pub readonly costs: Costs,
  pub readonly learner: Learner,
  // The band that's in force now.
  pub readonly band: Band,
  pub routes: Map<Place, Route>,
  learning: Learning,
  plain: PlainBand,
  // This is none until the first loan. The rare parts are boxed because a larger store makes every
  // deposit and withdrawal slower.
  lending: Box<Lending>? = none,
  // This is none unless a cycle has been declared.
  cycle: Box<Cycle>? = none,
  // This is none unless it has a capacity.
  room: Box<Room>? = none,
}

pub fn Store.new(costs: Costs, learning: Learning) -> Store {
  plain = PlainBand()
  Store { costs, learner: Learner.new(), band: plain.band, routes: Map(), learning, plain }
}

pub fn Store.note_deposit(edit self, units: Units) {
  if edit @lending is some(lending) { lending.note_deposit(units) }
  @learner.note_deposit(units)
}

pub fn Store.note_withdrawal(edit self, wanted: Units) {
  if edit @lending is some(lending) { lending.note_withdrawal(wanted, @learner.running) }
  @learner.note_withdrawal(wanted)
}

pub fn Store.note_loan(edit self, loan: Loan, wanted: Units) {
  if @lending is none { @lending = Box.of(Lending()) }
  if edit @lending is some(lending) { lending.note_loan(loan, wanted, @learner.running) }
}

pub fn Store.note_loan_end(edit self, id: LoanId) {
  edit lending = @lending else panic("the loan was noted")
  lending.note_end(id)
}

pub fn Store.end_period(edit self) {
  claim @learner.periods > 0

  if edit @cycle is some(cycle) {
    cycle.end_period(period_of(@learner, @lending), @plain.band, @costs)
  }

  if edit @room is some(room) { room.end_period(period_of(@learner, @lending), @costs) }
  @end_plain_period()
  @refit()
  @band = @band_ahead(0)
}

fn Store.end_plain_period(edit self) {
  was_warming_up = @is_warming_up()
  @learner.end_period(@learning.memory)
  if edit @lending is some(lending) {
    lending.end_period(@learner.weight(@learning.memory), @learning.memory)
  }

  if @learner.periods == 1 or was_warming_up {
    @plain.retune(@learner, @lending?.usage, @costs)
  } else {
    @plain.end_period(@learner, @lending?.usage, @costs)
  }
}

// What has been reported in the period that's under way.
fn period_of(learner: Learner, lending: Box<Lending>?) -> Stretch {
  flows = Stretch { net: learner.running, depth: -learner.lowest }
  if lending is some(found) { Stretch { ..flows, loans: found.this_period } } else { flows }
}

pub fn Store.set_costs(edit self, costs: Costs) {
  @costs = costs
  if @learner.periods > 0 { @plain.retune(@learner, @lending?.usage, @costs) }
  if edit @cycle is some(cycle) { cycle.set_costs(costs) }
  if edit @room is some(room) { room.set_costs(costs) }
  @refit()
  @band = @band_ahead(0)
}

pub fn Store.set_cycle(edit self, length: CycleLength) {
  @cycle = if length == 1 { none } else { Box.of(Cycle(length, @learning.memory)) }
  if edit @room is some(room) { room.set_cycle(@cycle?.value, @costs) }
  @band = @band_ahead(0)
}

// No level is ever above `max_units`, so that's the same as having no capacity.
pub fn Store.set_capacity(edit self, capacity: Units) {
  if capacity == @capacity() { return }
  @room = if capacity == max_units {
    none
  } else {
    Box.of(Room(capacity, @cycle?.value, @costs, @room?.value))
  }

  @refit()
  @band = @band_ahead(0)
}

pub fn Store.capacity(self) -> Units { @room?.capacity else max_units }

fn Store.refit(edit self) {
  if @learner.periods > 0 and edit @room is some(room) {
    usage = @lending?.usage else Usage {}
    remembered = min(@learner.periods, @learning.memory)
    room.refit(@plain.band, @plain.tuned_for(), usage, @costs, remembered)
  }
}

// The band that it would have some periods from now, if it learned nothing more.
pub fn Store.band_ahead(self, periods: Periods) -> Band {
  claim if @learner.periods > 0 { result.ceiling <= @capacity() }
  claim if @learner.periods > 0 and @is_warming_up() { result.ceiling == @capacity() }

  if @learner.periods == 0 { return @plain.band }

  var band = @plain.band
  if @room is some(room) and @highest_ceiling() > room.capacity {
    band = room.band(periods)
  } else if @cycle is some(cycle) and cycle.band(periods) is some(scheduled) {
    band = scheduled
  }

  if @is_warming_up() { Band(band.floor, band.return_level, @capacity()) } else { band }
}

// The highest of the ceilings that it would have with no capacity.
fn Store.highest_ceiling(self) -> Units { @cycle?.highest_ceiling() else @plain.band.ceiling }

// The units that the store is expected to turn away, if it starts at this level and gets nothing
// for a time.
pub fn Store.shortfall(self, level: Int, periods: F64) -> F64 {
  claim never panics
  claim terminates

  @flow_shortfall(level, periods) + @loan_shortfall(level, periods)
}

// The same, if a load arrives after some of those periods.
pub fn Store.shortfall_with_load(
  self,
  level: Units,
  load: Size,
  arrives: F64,
  periods: F64,
) -> F64 {
  // Withdrawals that are turned away early leave more for later, but loans don't.
  max(@flow_shortfall(level, arrives), @flow_shortfall(level + load, periods))
    + @loan_shortfall(level, arrives)
    + max(@loan_shortfall(level + load, periods) - @loan_shortfall(level + load, arrives), 0.0)
}

// How many shortages each unit of a load could prevent. It's withdrawn once, but may be lent many
// times first, and the loans are taken to go on for as long again as the store has been watched.
pub fn Store.uses_of(self, load: Units, level: Units) -> Uses {
  periods = F64(@learner.periods)
  loans = (@loan_shortfall(level, periods) - @loan_shortfall(level + load, periods)) / F64(load)
  if loans > 0.0 { min(1.0 + loans, F64.max_value()) } else { 1.0 }
}

fn Store.flow_shortfall(self, level: Int, periods: F64) -> F64 {
  if @known_rhythm() is some(rhythm) {
    return rhythm.expected(whole(periods), stretch => stretch.flow_shortfall(F64(level)))
  }

  if @plain.floods is some(found) { return found.shortfall(periods, F64(level)) }
  shortfall_with_dips(@learner.pattern, periods, F64(level))
}

// What loans add to that, counting the withdrawals whose units they take.
fn Store.loan_shortfall(self, level: Int, periods: F64) -> F64 {
  lending = @lending else return 0.0
  if @known_rhythm() is some(rhythm) {
    return rhythm.expected(whole(periods), stretch => stretch.loan_shortfall(F64(level)))
  }

  usage = lending.usage
  levels = Levels.during_wait(F64(level) - usage.tied_up, @net(), periods)
  withdrawals = levels.missing(usage.withdrawn).units - levels.missing(usage.regardless).units
  periods * (levels.missing(usage.asked).units + max(withdrawals, 0.0))
}

// The units by which the level falls in each of the next periods, on average, or 0 if it rises.
pub fn Store.drain(self, periods: Periods) -> F64 {
  if periods > 0 and @known_rhythm() is some(rhythm) {
    return max(-rhythm.expected(periods, stretch => stretch.net) / F64(periods), 0.0)
  }

  max(-@net().mean, 0.0)
}

// About how long its net flow takes to move it this far, either way. That's taken to be no longer
// than it has been watched.
pub fn Store.periods_to_move(self, units: F64) -> F64 {
  net = @net()
  pace = max(net.mean.abs() / units, net.variance / units / units)
  if pace * F64(@learner.periods) > 1.0 { 1.0 / pace } else { F64(@learner.periods) }
}

// Its net flow, without any floods that it doesn't stock for.
fn Store.net(self) -> Average { @plain.floods?.stocked_for.net else @learner.pattern.net }

fn Store.known_rhythm(self) -> read Rhythm? {
  cycle = try @cycle
  cycle.known_rhythm()
}

// A wait is a float because two lead times may add up to more than an Int can hold.
fn whole(periods: F64) -> Periods { periods.to_int_clamped(0) }

pub fn Store.is_warming_up(self) -> Bool { @learner.periods < @learning.warm_up }

// The claims are written in terms of these definitions.

pub spec fn route_between(stores: Map<Place, Store>, from: Place, to: Place) -> Route? {
  store = stores.get(from) else return none
  store.routes.get(to)
}

// Whether the two stores are now joined by `route`, both ways, and every other route is as it was.
pub spec fn only_rejoins(
  before: Map<Place, Store>,
  after: Map<Place, Store>,
  one: Place,
  other: Place,
  route: Route?,
) -> Bool {
  every from: Place {
    every to: Place {
      is_theirs = from == one and to == other or from == other and to == one
      identical(
        route_between(after, from, to),
        if is_theirs { route } else { route_between(before, from, to) },
      )
    }
  }
}

// Whether every store still has the costs and the routes that the caller gave it.
pub spec fn keeps_prices(before: Map<Place, Store>, after: Map<Place, Store>) -> Bool {
  every place, was in before {
    after.get(place) is some(now)
      and identical(now.costs, was.costs)
      and identical(now.routes, was.routes)
  }
}

// Whether every store still has the band that it had.
pub spec fn keeps_bands(before: Map<Place, Store>, after: Map<Place, Store>) -> Bool {
  every place, was in before { after.get(place) is some(now) and now.band == was.band }
}

// Whether every store that's left still has the capacity that it had, apart from any at one place.
pub spec fn keeps_capacities(
  before: Map<Place, Store>,
  after: Map<Place, Store>,
  apart_from: Place?,
) -> Bool {
  every place, was in before {
    if place != apart_from and after.get(place) is some(now) { now.capacity() == was.capacity() }
  }
}
