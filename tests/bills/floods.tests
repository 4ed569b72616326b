// Stores that get a rare large deposit or withdrawal, beside their everyday flows and loans.

import random
import reserve { Costs }
import ../helpers/caller { Call, Caller, Site }
import ../helpers/flows { depot_costs, machine_costs, scatter, weekend }
import ../helpers/hindsight { least_cost }

// A call that's made in about one period of so many, at uneven times.
fn once_in(apart: Int, period: Int, call: Call) -> List<Call> {
  if scatter(period) % apart == 0 { [call] } else { [] }
}

// Keeping 5 costs 1,160.
test "a store that gets a rare large deposit keeps just enough for its loans" {
  (lead_time, units) = each((10, 5000), (2, 5000), (2, 500))
  costs = Costs { ..depot_costs, lead_time }
  bill = Site(period => once_in(100, period, :deposit(units)) + [:lend(5, 0)]).run(costs).bill()
  expect bill.turned_away <= 50
  expect bill.cost(costs) <= 3500.0
}

// The best fixed bands cost 5,929 and 5,150.
test "a store that gets a rare large deposit keeps enough for its withdrawals" {
  (costs, units, limit) = each(
    (Costs { ..depot_costs, shortage: 100.0, lead_time: 10 }, 5000, 12_000.0),
    (depot_costs, 1000, 9000.0),
  )

  site = Site(period => [Call.withdraw(1)] + once_in(30, period, :deposit(units)))
  expect site.cost(costs) <= limit
}

// The band for its withdrawals alone costs 16,893.
test "a depot whose opening stock is reported as a deposit is still refilled" {
  depot = Site(period => [:deposit(if period == 1 { 100_000 } else { 0 }), :withdraw(10)])
  bill = Site { ..depot, unpaid: 10 }.run(depot_costs).bill()
  expect bill.turned_away <= 200
  expect bill.cost(depot_costs) <= 50_000.0
}

// A refill's units would cost 20 each to hold on their way, and so never pay.
test "a store that's too far to refill keeps what it can use of a rare large deposit" {
  costs = Costs { ..depot_costs, lead_time: 200 }
  site = Site(period => [Call.withdraw(10)] + once_in(30, period, :deposit(50_000)))
  expect site.cost(costs) <= 1.3 * least_cost(site, costs)
}

// The band that it had before costs 20,114.
test "a depot goes on being refilled after one very large order" {
  order = each(20_010, 100_010)
  depot = Site(period => [:withdraw(if period == 600 { order } else { 10 })], periods: 2000)
  bill = Site { ..depot, unpaid: 600 }.run(depot_costs).bill()
  expect bill.turned_away <= 200
  expect bill.cost(depot_costs) <= 60_000.0
}

// A depot that's asked for 10 in every period but period 600.
fn order_in(period: Int) -> List<Call> {
  [:withdraw(if period == 600 { 20_010 } else { 10 })]
}

// The units that were turned away, the trips and the whole cost.
fn figures_of(run: Caller) -> (Int, Int, F64) {
  (run.bill().turned_away, run.bill().trips, run.cost().round())
}

test "a band is fitted to a capacity without a very large order that isn't stocked for" {
  depot = Site(period => order_in(period), periods: 2000)
  run = Site { ..depot, unpaid: 600, capacity: 200 }.run(depot_costs)
  expect figures_of(run) == (20, 127, 20_065.0)
  expect "{run.network.band(:store(1))}" == "floor 30, return level 137, ceiling 200"
}

test "a store with a cycle pays the same after one very large order, whatever its size" {
  (order, trips, cost) = each((0, 400, 79_320.0), (20_000, 402, 98_259.0), (500_000, 402, 98_259.0))
  machine = Site(periods: 2000, calls: period => {
    [:withdraw(if period == 600 { order } else { 0 }), :withdraw(weekend(period))]
  })

  run = Site { ..machine, unpaid: 600, cycle: 7 }.run(machine_costs)
  expect figures_of(run) == (0, trips, cost)
}

test "a depot keeps its everyday band after both a very large deposit and a very large order" {
  depot = Site(periods: 2000, calls: period => {
    [Call.deposit(if period == 300 { 50_000 } else { 0 })] + order_in(period)
  })

  run = Site { ..depot, unpaid: 600 }.run(depot_costs)
  expect figures_of(run) == (20, 127, 20_060.0)
  expect "{run.network.band(:store(1))}" == "floor 30, return level 137, ceiling 246"
}

test "a very large order stays in the estimate, and is stocked for just while shortages are dear" {
  var network = Site(period => order_in(period), periods: 700).run(depot_costs).network
  everyday = network.band(:store(1))
  expect "{everyday}" == "floor 30, return level 136, ceiling 244"
  estimate = network.estimate(:store(1))
  expect estimate.drift.to_fixed(1) == "-70.6" and estimate.variability.to_fixed(1) == "1099.0"

  network.set_costs(:store(1), Costs { ..depot_costs, shortage: 1000.0 })
  expect "{network.band(:store(1))}" == "floor 30678, return level 30678, ceiling 32310"
  network.set_costs(:store(1), depot_costs)
  expect network.band(:store(1)) == everyday
}

// These deposits are worth collecting for one trip, so they still count toward the band.
test "a store that only gains keeps enough for its loans when it returns, and no more" {
  (apart, units) = each((8, 50), (30, 100))
  costs = Costs { ..depot_costs, trip: 500.0, shortage: each(15.0, 1000.0), lead_time: each(0, 40) }
  site = Site(period => once_in(apart, period, :deposit(units)) + [:lend(1, 0)])
  bill = site.run(costs).bill()
  expect bill.turned_away == 0
  expect bill.cost(costs) <= 1.2 * least_cost(site, costs)
}

// What a store is asked for in every period.
type Everyday = steady | uneven | borrowed | both | wandering | dipping

fn Everyday.calls(self, edit rng: random.Rng) -> List<Call> {
  match self {
    :steady => [:withdraw(10)]
    :uneven => [:withdraw(rng.below(21))]
    :borrowed => [:lend(10, 0)]
    :both => [:withdraw(5), :lend(5, 3)]
    :wandering => [:withdraw(rng.below(21)), :deposit(rng.below(21))]
    :dipping => [:withdraw(20), :deposit(20)]
  }
}

type Timing = at_first | once_later | often | seldom

fn Timing.is_now(self, period: Int, edit rng: random.Rng) -> Bool {
  match self {
    :at_first => period == 1
    :once_later => period == 300
    :often => rng.below(30) == 0
    :seldom => rng.below(100) == 0
  }
}

type Doublings = Int where 0 <= it <= 14
type Trip = Int where 5 <= it <= 300
type Shortage = Int where 10 <= it <= 200
type LeadTime = Int where 0 <= it <= 10

// The rare flows are of about 50 to 800,000 units. At all of these costs, it's far cheaper to serve
// the everyday customers than to turn them away.
data Setting {
  everyday: Everyday,
  timing: Timing,
  doublings: Doublings,
  trip: Trip,
  shortage: Shortage,
  lead_time: LeadTime,
}

fn Setting.costs(self) -> Costs {
  Costs { trip: F64(@trip), holding: 0.1, shortage: F64(@shortage), lead_time: @lead_time }
}

// The units of each period's rare flow, or 0 if it has none.
fn Setting.rare_flows(self) -> List<Int> {
  var rng = random.new(1)
  List.filled_by(1200, at => {
    if @timing.is_now(at + 1, edit rng) { rng.between(25, 75) << @doublings } else { 0 }
  })
}

fn Setting.site(self, rare: fn(Int) -> Call) -> Site {
  var rng = random.new(2)
  flows = @rare_flows()
  Site(period => [rare(flows[period - 1])] + @everyday.calls(edit rng))
}

test "no rare deposit makes a store pay far more than the best fixed band" (setting: Setting) {
  set_time_limit(120s)
  (site, costs) = (setting.site(units => :deposit(units)), setting.costs())
  expect site.cost(costs) <= 2.5 * (least_cost(site, costs) + costs.trip)
}

// A rare withdrawal may be turned away itself, and may empty the store until a refill comes. A
// period's everyday customers ask for no more than 20 units, and up to 2% of that may be cheaper to
// turn away.
test "no rare withdrawal makes a store go on turning its everyday customers away" (
  setting: Setting,
) {
  set_time_limit(120s)
  rare = setting.rare_flows()[200 - setting.lead_time..]
  excused = rare.sum() + 20 * (setting.lead_time + 1) * rare.count(units => units > 0)
  bill = setting.site(units => :withdraw(units)).run(setting.costs()).bill()
  expect bill.turned_away - excused <= 400
}
