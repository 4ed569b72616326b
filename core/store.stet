// What's known about one store, apart from its units. It passes each flow and period on to the
// parts that learn from them, and chooses which of their bands is in force.

import ./band { Band }
import ./costs { Cost, Costs, Periods }
import ./cycle { Cycle }
import ./flow { Learner, Memory }
import ./ledger { Loan, LoanId, Place, Units, max_units }
import ./lending { Lending, Usage }
import ./plain { PlainBand }
import ./rhythm { CycleLength }
import ./room { Room }
import ./stretch { Stretch }
import ./waits { Forecast }

pub data Learning {
  // About how many periods are remembered. Fewer follow a change sooner, and more are steadier.
  memory: Memory = 200,
  // A store has no ceiling but its capacity until it has been watched for this many periods, so
  // that a quiet start doesn't cost it its stock.
  warm_up: Periods = 10,
}

// A way between two stores that doesn't pass through the pool. `cost` is for one trip.
pub data Route { cost: Cost, lead_time: Periods = 0 }

pub type Store {
  pub readonly costs: Costs,
  pub readonly learner: Learner,
  // The band that's in force now.
  pub readonly band: Band,
  pub routes: Map<Place, Route>,
  learning: Learning,
  plain: PlainBand,
  // This is none until the first loan. The rare parts are boxed because a larger store makes every
  // deposit and withdrawal slower.
  lending: Box<Lending>? = none,
  // This is none unless a cycle has been declared.
  cycle: Box<Cycle>? = none,
  // This is none unless it has a capacity.
  room: Box<Room>? = none,
}

pub fn Store.new(costs: Costs, learning: Learning) -> Store {
  plain = PlainBand()
  Store { costs, learner: Learner.new(), band: plain.band, routes: Map(), learning, plain }
}

pub fn Store.note_deposit(edit self, units: Units) {
  if edit @lending is some(lending) { lending.note_deposit(units) }
  @learner.note_deposit(units)
}

pub fn Store.note_withdrawal(edit self, wanted: Units) {
  if edit @lending is some(lending) { lending.note_withdrawal(wanted, @learner.running) }
  @learner.note_withdrawal(wanted)
}

pub fn Store.note_loan(edit self, loan: Loan, wanted: Units) {
  if @lending is none { @lending = Box.of(Lending()) }
  if edit @lending is some(lending) { lending.note_loan(loan, wanted, @learner.running) }
}

pub fn Store.note_loan_end(edit self, id: LoanId) {
  edit lending = @lending else panic("the loan was noted")
  lending.note_end(id)
}

pub fn Store.end_period(edit self) {
  claim @learner.periods > 0

  if edit @cycle is some(cycle) {
    cycle.end_period(period_of(@learner, @lending), @plain.band, @costs)
  }

  if edit @room is some(room) { room.end_period(period_of(@learner, @lending), @costs) }
  @end_plain_period()
  @refit()
  @band = @band_ahead(0)
}

fn Store.end_plain_period(edit self) {
  was_warming_up = @is_warming_up()
  @learner.end_period(@learning.memory)
  if edit @lending is some(lending) {
    lending.end_period(@learner.weight(@learning.memory), @learning.memory)
  }

  if @learner.periods == 1 or was_warming_up {
    @plain.retune(@learner, @lending?.usage, @costs)
  } else {
    @plain.end_period(@learner, @lending?.usage, @costs)
  }
}

// What has been reported in the period that's under way.
fn period_of(learner: Learner, lending: Box<Lending>?) -> Stretch {
  flows = Stretch { net: learner.running, depth: -learner.lowest }
  if lending is some(found) { Stretch { ..flows, loans: found.this_period } } else { flows }
}

pub fn Store.set_costs(edit self, costs: Costs) {
  @costs = costs
  if @learner.periods > 0 { @plain.retune(@learner, @lending?.usage, @costs) }
  if edit @cycle is some(cycle) { cycle.set_costs(costs) }
  if edit @room is some(room) { room.set_costs(costs) }
  @refit()
  @band = @band_ahead(0)
}

pub fn Store.set_cycle(edit self, length: CycleLength) {
  @cycle = if length == 1 { none } else { Box.of(Cycle(length, @learning.memory)) }
  if edit @room is some(room) { room.set_cycle(@cycle?.value, @costs) }
  @band = @band_ahead(0)
}

// No level is ever above `max_units`, so that's the same as having no capacity.
pub fn Store.set_capacity(edit self, capacity: Units) {
  if capacity == @capacity() { return }
  @room = if capacity == max_units {
    none
  } else {
    Box.of(Room(capacity, @cycle?.value, @costs, @room?.value))
  }

  @refit()
  @band = @band_ahead(0)
}

pub fn Store.capacity(self) -> Units { @room?.capacity else max_units }

fn Store.refit(edit self) {
  if @learner.periods > 0 and edit @room is some(room) {
    usage = @lending?.usage else Usage {}
    remembered = min(@learner.periods, @learning.memory)
    room.refit(@plain.band, @plain.tuned_for(), usage, @costs, remembered)
  }
}

// The band that it would have some periods from now, if it learned nothing more.
pub fn Store.band_ahead(self, periods: Periods) -> Band {
  claim if @learner.periods > 0 { result.ceiling <= @capacity() }
  claim if @learner.periods > 0 and @is_warming_up() { result.ceiling == @capacity() }

  if @learner.periods == 0 { return @plain.band }

  var band = @plain.band
  if @room is some(room) and @highest_ceiling() > room.capacity {
    band = room.band(periods)
  } else if @cycle is some(cycle) and cycle.band(periods) is some(scheduled) {
    band = scheduled
  }

  if @is_warming_up() { Band(band.floor, band.return_level, @capacity()) } else { band }
}

// The highest of the ceilings that it would have with no capacity.
fn Store.highest_ceiling(self) -> Units { @cycle?.highest_ceiling() else @plain.band.ceiling }

// What it can expect while it waits for units.
pub fn Store.forecast(self) -> Forecast {
  Forecast(@learner, @plain.floods?.value, @lending?.usage, @cycle?.known_rhythm())
}

pub fn Store.is_warming_up(self) -> Bool { @learner.periods < @learning.warm_up }

// The claims are written in terms of these definitions.

pub spec fn route_between(stores: Map<Place, Store>, from: Place, to: Place) -> Route? {
  store = stores.get(from) else return none
  store.routes.get(to)
}

// Whether the two stores are now joined by `route`, both ways, and every other route is as it was.
pub spec fn only_rejoins(
  before: Map<Place, Store>,
  after: Map<Place, Store>,
  one: Place,
  other: Place,
  route: Route?,
) -> Bool {
  every from: Place {
    every to: Place {
      is_theirs = from == one and to == other or from == other and to == one
      identical(
        route_between(after, from, to),
        if is_theirs { route } else { route_between(before, from, to) },
      )
    }
  }
}

// Whether every store still has the costs and the routes that the caller gave it.
pub spec fn keeps_prices(before: Map<Place, Store>, after: Map<Place, Store>) -> Bool {
  every place, was in before {
    after.get(place) is some(now)
      and identical(now.costs, was.costs)
      and identical(now.routes, was.routes)
  }
}

// Whether every store still has the band that it had.
pub spec fn keeps_bands(before: Map<Place, Store>, after: Map<Place, Store>) -> Bool {
  every place, was in before { after.get(place) is some(now) and now.band == was.band }
}

// Whether every store that's left still has the capacity that it had, apart from any at one place.
pub spec fn keeps_capacities(
  before: Map<Place, Store>,
  after: Map<Place, Store>,
  apart_from: Place?,
) -> Bool {
  every place, was in before {
    if place != apart_from and after.get(place) is some(now) { now.capacity() == was.capacity() }
  }
}
