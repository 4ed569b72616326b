// Rules 8 and 9 of NOTES.md, for callers who report their loans.

import reserve { Costs, Stock }
import ../helpers/caller { Bill, Call, Site }
import ../helpers/habits { Flows, Habit, Timing, site_with }
import ../helpers/hindsight { least_cost }

fn costs_with(shortage: F64) -> Costs { Costs { trip: 50.0, holding: 0.05, shortage } }

// Keeping 1 costs 50.
test "a thread that borrows one buffer in each period gets it" {
  expect Site(_ => [:lend(1, 0)]).cost(costs_with(2.0)) <= 100.0
}

// Keeping nothing costs 200.
test "stock isn't kept for loans that are cheaper to turn away" {
  expect Site(_ => [:lend(20, 0)], level: 20).cost(costs_with(0.01)) <= 400.0
}

// Keeping 3 costs 150.
test "each loan that's turned away is a shortage, however many the same units could serve" {
  expect Site(_ => List.filled(100, Call.lend(3, 0))).cost(costs_with(0.01)) <= 300.0
}

// Keeping 121 costs 6,050.
test "loans that overlap and outlast periods are covered, and aren't learned as flows" {
  costs = costs_with(20.0)
  run = Site(period => [:lend(if period % 40 == 0 { 100 } else { period % 3 }, 20)]).run(costs)
  expect run.cost() <= 9075.0
  estimate = run.network.estimate(:store(1))
  expect estimate.drift == 0.0 and estimate.variability == 0.0
}

// Refilling to 82 whenever it's under 22 costs 4,197.
test "loans are covered in a store that drains" {
  costs = costs_with(40.0)
  run = Site(_ => [:withdraw(2), :lend(20, 0)]).run(costs)
  expect run.cost() <= 6300.0
  estimate = run.network.estimate(:store(1))
  expect estimate.drift == -2.0 and estimate.variability == 0.0
}

type Habits = List<Habit> where 1 <= it.size <= 2
type LeadTime = Int where 0 <= it <= 3
type Trip = Int where 0 <= it <= 500
type Doublings = Int where 0 <= it <= 13

// The shortage costs run from a fifth of a period's holding to 1,600 periods of it. A store that's
// still settling may make a few trips that a fixed band wouldn't.
test "no store goes on turning loans away, or keeps stock for them, when the other is far cheaper" (
  habits: Habits,
  flows: Flows,
  timing: Timing,
  lead_time: LeadTime,
  trip: Trip,
  doublings: Doublings,
  level: u8,
) {
  set_time_limit(120s)
  borrower = site_with(habits, flows, timing, level)
  costs = Costs {
    trip: F64(trip),
    holding: 0.05,
    shortage: 0.01 * (2.0).powi(doublings),
    lead_time,
  }

  // The largest habits can use up this pool.
  run = borrower.run(costs, pool: 1_000_000)
  expect run.cost() - run.forced_cost() <= 3.0 * (least_cost(borrower, costs) + costs.trip)
}

// Each period's loan is short of what the withdrawal will need, which then causes a return.
test "loans that aren't worth keeping stock for still get it, if they'd take a dip's" {
  borrower = Site(_ => [:withdraw(50), :deposit(50), :lend(1, 20)])
  expect borrower.cost(costs_with(0.04)) <= 4000.0
}

// The first loan gets nothing, so keeping 1 serves all the others for 50.
test "a loan that never ends doesn't hide the others for good" {
  borrower = Site(period => [:lend(if period == 1 { 1000 } else { 0 }, 5000), :lend(1, 0)])
  expect Site { ..borrower, unpaid: 500 }.cost(costs_with(each(2.0, 100.0))) <= 100.0
}

// Its 30 units stay out, and are no use to the others.
test "a store keeps stock beside a loan that never ends" {
  borrower = Site(period => [:lend(if period == 1 { 30 } else { 0 }, 5000), :lend(1, 0)], level: 30)

  expect borrower.run(costs_with(0.5)).network.stock(:store(1)) == Stock { level: 1, on_loan: 30 }
}

// Each unit that's lent costs 30 to hold. A loan ends a period before the next, or its units would
// never be on hand to be returned.
test "loans that outlast the memory get stock only if they're worth their whole holding" {
  every_other = Site(period => [:lend(2 * (period % 2), 599)], periods: 4000)
  borrower = Site { ..every_other, unpaid: 2000 }
  costs = Costs { ..costs_with(each(12.0, 100.0)), trip: 5.0 }
  expect borrower.cost(costs) <= 1.5 * 2000.0 * min(costs.shortage, 30.0)
}

// Keeping 1 takes one trip, and saves 1.95 in each period.
test "stock for loans is fetched in the end, however dear the trip" {
  borrower = Site(period => if period > 20 { [:lend(1, 0)] } else { [] })
  run = borrower.run(Costs { ..costs_with(2.0), trip: 1000.0 })
  expect run.network.stock(:store(1)).level == 1 and run.bill().trips == 1
}

test "the stock for loans is given up once they've stopped" {
  borrower = Site(period => if period <= 200 { [:lend(50, 3)] } else { [] })
  expect Site { ..borrower, unpaid: 450 }.cost(costs_with(40.0)) == 0.0
}

test "new costs change the stock for loans at once" {
  var network = Site(_ => [:lend(20, 0)], periods: 50).run(costs_with(2.0)).network
  expect network.band(:store(1)).floor == 20
  network.set_costs(:store(1), costs_with(0.01))
  expect network.band(:store(1)).ceiling == 0
}

// The pool's 2 units save 2 in each period, though they could never pay for a trip by one use each.
test "a short pool sends a part load that many loans will use" {
  borrower = Site(_ => List.filled(100, Call.lend(3, 0)))
  expect borrower.run(costs_with(0.01), pool: 2).bill() == Bill { held: 2000, turned_away: 100_000 }
}
