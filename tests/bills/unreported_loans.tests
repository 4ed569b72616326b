// Borrowers who don't report their loans, but withdraw, and then deposit what they were handed.
// What such a caller was refused never comes back, so to the store it's a drain.

import reserve { Costs }
import ../../core/samples { Dipping }
import ../helpers/caller { Bill, Call, Site }

// Each request wants some units, and gives back what it got once `kept_for` more have been made.
data Borrower { requests: List<Int>, per_period: Int, kept_for: Int }

const learning_periods = 600
const measured_periods = 1400

fn mean_of(periods: [Bill], measure: fn(Bill) -> Int) -> F64 {
  F64(periods.sum(period => measure(period))) / F64(periods.size)
}

fn cost_of(periods: [Bill], costs: Costs) -> F64 {
  costs.holding * mean_of(periods, period => period.held)
    + costs.trip * mean_of(periods, period => period.trips)
    + shortage_cost_of(periods, costs)
}

fn shortage_cost_of(periods: [Bill], costs: Costs) -> F64 {
  costs.shortage * mean_of(periods, period => period.turned_away)
}

fn Borrower.new(dipping: Dipping, per_period: Int = 1, kept_for: Int = 0) -> Borrower {
  count = (learning_periods + measured_periods) * per_period
  requests = dipping.history(:bell(0.0, 0.0), count, seed: 7).map(flows => flows[1])
  Borrower { requests, per_period, kept_for }
}

// Each measured period's bill, if it follows a reserve's proposals.
fn Borrower.with_reserve(self, costs: Costs, level: Int) -> List<Bill> {
  history = @requests.chunks(@per_period).map(requests => {
    requests.flat_map(wanted => [Call.withdraw(wanted), Call.give_back(@kept_for)])
  })

  Site { history, level, unpaid: learning_periods }.run(costs).bills(:store(1))
}

// The same caller, with some units of its own and no reserve.
fn Borrower.with_own(self, units: Int) -> List<Bill> {
  var level = units, lent = List<Int>(), periods = List<Bill>()
  for requests in @requests.chunks(@per_period) {
    var turned_away = 0
    for wanted in requests {
      met = min(wanted, level)
      turned_away += wanted - met
      level -= met
      lent.push(met)
      if lent.size > @kept_for { level += lent[lent.size - 1 - @kept_for] }
    }

    periods.push(Bill { held: level, turned_away })
  }

  copy periods[learning_periods..]
}

// What it would pay with the best number of its own, in hindsight.
fn Borrower.least_cost(self, costs: Costs) -> F64 {
  enough = (@requests.max() else 0) * (@kept_for + 1)
  var least = F64.infinity()
  for part in 0..=20 {
    least = min(least, cost_of(@with_own(enough * part / 20), costs))
  }

  least
}

// About what it would cost to refill what's turned away, if that were a drain. It takes trips with
// the best loads, and stock for the mean and one deviation of the wait and the period after it.
fn cost_of_refilling(periods: [Bill], costs: Costs) -> F64 {
  drain = mean_of(periods, period => period.turned_away)
  variance = mean_of(periods, period => period.turned_away * period.turned_away) - drain * drain
  wait = F64(costs.lead_time + 1)
  (2.0 * costs.trip * costs.holding * drain).sqrt()
    + costs.holding * (drain * wait + (max(variance, 0.0) * wait).sqrt())
}

// Running dry costs no more than twice all that the best stock does. The one way out is that it
// would cost about as much to refill what's turned away, or more.
fn expect_not_left_dry(borrower: Borrower, costs: Costs, level: Int) {
  periods = borrower.with_reserve(costs, level)
  expect shortage_cost_of(periods, costs)
    <= max(2.0 * borrower.least_cost(costs), 1.25 * cost_of_refilling(periods, costs))
}

const dippings: List<Dipping> = [
  :by_turns([20]),
  :by_turns([10, 90]),
  :up_to(100),
  :timed_bursts(20, 200),
  :bursts(0.05, 200),
  :bursts(0.01, 200),
]

// The first misses are learned as a drain. While that fades, the band follows it down by small
// returns, which is most of the excess where trips are dear.
test "where refills clearly pay, a borrower pays under twice what the best stock costs" {
  set_time_limit(120s)
  borrower = Borrower(each(dippings))
  (trip, shortage) = each((1.0, 5.0), (50.0, 5.0), (50.0, 40.0), (500.0, 40.0))
  costs = Costs { trip, holding: 0.05, shortage, lead_time: each(0, 3) }
  periods = borrower.with_reserve(costs, each(0, 300))
  least = borrower.least_cost(costs)
  expect cost_of(periods, costs) < 2.0 * least
  expect shortage_cost_of(periods, costs) < 1.25 * least
}

test "a borrower isn't left dry, however its requests fall across periods" {
  set_time_limit(120s)
  (per_period, kept_for) = each((1, 1), (1, 3), (5, 0), (5, 2))
  (trip, shortage, lead_time) = each((50.0, 1.0, 0), (50.0, 5.0, 3), (500.0, 40.0, 0))
  costs = Costs { trip, holding: 0.05, shortage, lead_time }
  expect_not_left_dry(Borrower(each(dippings), per_period, kept_for), costs, 0)
}

type Depths = List<u8> where 1 <= it.size <= 30
type PerPeriod = Int where 1 <= it <= 4
type KeptFor = Int where 0 <= it <= 4
type LeadTime = Int where 0 <= it <= 5
type Trip = Int where 0 <= it <= 500
type Doublings = Int where 0 <= it <= 13

test "no borrower is left dry, unless trips are too dear to refill what it's refused" (
  depths: Depths,
  per_period: PerPeriod,
  kept_for: KeptFor,
  lead_time: LeadTime,
  trip: Trip,
  doublings: Doublings,
  level: u8,
) {
  set_time_limit(120s)
  borrower = Borrower(:any_of(depths.map(depth => Int(depth))), per_period, kept_for)
  costs = Costs {
    trip: F64(trip),
    holding: 0.05,
    shortage: 0.01 * (2.0).powi(doublings),
    lead_time,
  }

  expect_not_left_dry(borrower, costs, level)
}

// Trips are cheap here, but a lumpy drain with a lead time takes too much stock to refill.
test "a borrower whose drain is only just too dear to refill is within the limit" {
  costs = Costs { trip: 1.0, holding: 0.05, shortage: 0.32, lead_time: 3 }
  expect_not_left_dry(Borrower(:any_of([62, 4])), costs, 0)
}

// The two below record the limits that docs/LIMITS.md gives for such a caller.

test "a borrower is left dry where trips are too dear to refill a drain" {
  borrower = Borrower(:by_turns([20]))
  costs = Costs { trip: 50.0, holding: 0.05, shortage: 0.5 }
  expect cost_of(borrower.with_reserve(costs, 0), costs) == 10.0
    and borrower.least_cost(costs) == 1.0

  // It's covered if the store starts with enough, or if a shortage costs twice as much.
  expect cost_of(borrower.with_reserve(costs, 20), costs) == 1.0
  expect cost_of(borrower.with_reserve(Costs { ..costs, shortage: 1.0 }, 0), costs) == 1.0
}

test "a borrower's stock is kept where running dry is cheaper, to save returns that wouldn't come" {
  borrower = Borrower(:by_turns([20]))
  costs = Costs { trip: 50.0, holding: 0.05, shortage: 0.01 }
  expect cost_of(borrower.with_reserve(costs, 20), costs) == 1.0
    and borrower.least_cost(costs) == 0.2
}
