// What's known about one store, apart from its units: its costs, flows, band and routes.

import ./band { Band }
import ./exposure { shortfall_with_dips }
import ./flow { Learner, Memory, Pattern }
import ./ledger { Place, Units, max_units }
import ./tuning { Cost, Costs, Periods, tune }

pub data Learning {
  // About how many periods are remembered. Fewer follow a change sooner, and more are steadier.
  memory: Memory = 200,
  // A store has no ceiling until it has been watched for this many periods, so that a quiet start
  // doesn't cost it its stock.
  warm_up: Periods = 10,
}

// A way between two stores that doesn't pass through the pool. `cost` is for one trip.
pub data Route { cost: Cost, lead_time: Periods = 0 }

pub type Store {
  pub readonly costs: Costs,
  pub readonly learner: Learner,
  pub readonly band: Band,
  pub routes: Map<Place, Route>,
  learning: Learning,
  tuned_for: Pattern = Pattern {},
}

pub fn Store.new(costs: Costs, learning: Learning) -> Store {
  Store { costs, learner: Learner.new(), band: Band(0, 0, max_units), routes: Map(), learning }
}

pub fn Store.note_deposit(edit self, units: Units) { @learner.note_deposit(units) }

pub fn Store.note_withdrawal(edit self, wanted: Units) { @learner.note_withdrawal(wanted) }

pub fn Store.end_period(edit self) {
  was_warming_up = @is_warming_up()
  @learner.end_period(@learning.memory)

  // Tuning takes far longer than learning, so a band is kept until the flows have changed.
  is_first = @learner.periods == 1
  if is_first or was_warming_up or not @learner.pattern.is_like(@tuned_for) { @retune() }
}

pub fn Store.set_costs(edit self, costs: Costs) {
  @costs = costs
  if @learner.periods > 0 { @retune() }
}

// The units that the store is expected to turn away, if it starts at this level and gets nothing
// for a time.
pub fn Store.shortfall(self, level: Int, periods: F64) -> F64 {
  claim never panics
  claim terminates

  shortfall_with_dips(@learner.pattern, periods, F64(level))
}

pub fn Store.is_warming_up(self) -> Bool { @learner.periods < @learning.warm_up }

fn Store.retune(edit self) {
  @tuned_for = @learner.pattern
  @band = tune(@tuned_for, @costs)
  if @is_warming_up() { @band = Band(@band.floor, @band.return_level, max_units) }
}

// The claims are written in terms of these definitions.

pub spec fn route_between(stores: Map<Place, Store>, from: Place, to: Place) -> Route? {
  store = stores.get(from) else return none
  store.routes.get(to)
}

// Whether the two stores are now joined by `route`, both ways, and every other route is as it was.
pub spec fn only_rejoins(
  before: Map<Place, Store>,
  after: Map<Place, Store>,
  one: Place,
  other: Place,
  route: Route?,
) -> Bool {
  every from: Place {
    every to: Place {
      is_theirs = from == one and to == other or from == other and to == one
      identical(
        route_between(after, from, to),
        if is_theirs { route } else { route_between(before, from, to) },
      )
    }
  }
}

// Whether every store still has the costs and the routes that the caller gave it.
pub spec fn keeps_prices(before: Map<Place, Store>, after: Map<Place, Store>) -> Bool {
  every place, was in before {
    after.get(place) is some(now)
      and identical(now.costs, was.costs)
      and identical(now.routes, was.routes)
  }
}
