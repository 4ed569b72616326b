// What a store pays when its capacity is less than it would like. "Fixed" is the cost of the best
// fixed band within the capacity, in hindsight.

import reserve { Costs, Units }
import ../helpers/caller { Call, Site }
import ../helpers/flows { depot_costs, machine_costs, scatter, weekend, wobble }
import ../helpers/habits { Flows, Habit, site_with }
import ../helpers/hindsight { least_cost }

fn within(capacity: Units, calls: fn(Int) -> List<Call>) -> Site {
  Site { ..Site(calls), capacity }
}

// Fixed is 17,701.
test "a till that fills is emptied before it's over its capacity" {
  till = within(100, period => [:withdraw(10), :deposit(20 + wobble(period))])
  expect till.cost(depot_costs) <= 21_000.0
}

// Fixed is 11,522.
test "a drawer that wanders has room on both sides of its return level" {
  drawer = within(100, period => [:withdraw(scatter(period) % 41), :deposit(20)])
  expect drawer.cost(Costs { ..depot_costs, lead_time: 0 }) <= 15_000.0
}

// It's slow beside its band, so cutting that down would leave it returning to its ceiling.
test "a store whose trips are far apart keeps them so" {
  drawer = Site(period => [:withdraw(scatter(period) % 41), :deposit(20)], periods: 4000)
  depot = Site { ..drawer, capacity: 300 }
  cheap_to_hold = Costs { ..depot_costs, holding: 0.001 }
  expect depot.cost(cheap_to_hold) <= 1.5 * least_cost(depot, cheap_to_hold)
}

// Each load of 50 is worth its trip if a shortage costs 15, and none is if it costs 1.
test "a store with no room for a lead time's withdrawals is refilled just when that pays" {
  shop = within(50, period => [:withdraw(10 + wobble(period))])
  slow = Costs { ..depot_costs, shortage: each(1.0, 15.0), lead_time: 5 }
  run = shop.run(slow)
  expect run.cost() <= 1.05 * least_cost(shop, slow)
  expect (run.bill().trips == 0) == (slow.shortage == 1.0)
}

test "a store with no room for its bursts doesn't make a trip in every period" {
  shop = within(180, period => {
    dip = if period % 20 == 0 { 200 } else { 3 }
    [:withdraw(dip), :deposit(dip + period % 5)]
  })

  dear_trips = Costs { ..depot_costs, trip: 500.0 }
  expect shop.cost(dear_trips) <= 1.25 * least_cost(shop, dear_trips)
}

test "a capacity that's set late gives at once about the band that it would have from the start" {
  calls = Site(period => [:withdraw(scatter(period) % 41), :deposit(15)], periods: 300)
  early = Site { ..calls, capacity: 80 }.run(depot_costs).network
  var late = calls.run(depot_costs).network
  late.set_capacity(:store(1), 80)
  (got, wanted) = (late.band(:store(1)), early.band(:store(1)))
  expect (got.floor - wanted.floor).abs() <= 5
    and (got.return_level - wanted.return_level).abs() <= 5
}

// With its floor at its capacity too, it would make a trip for every 2 units that are withdrawn.
test "a store with no room for all its loans still makes its trips in loads" {
  lender = within(60, _ => [:withdraw(2), :lend(100, 0)])
  dear_trips = Costs { ..depot_costs, trip: 500.0, shortage: 1.0 }
  expect lender.cost(dear_trips) <= 1.05 * least_cost(lender, dear_trips)
}

// Its 30 units stay out, and leave room for 40 others.
test "a loan that never ends takes up room" {
  calls = within(70, period => [:lend(if period == 1 { 30 } else { 0 }, 5000), :withdraw(10)])
  run = Site { ..calls, level: 30, unpaid: 400 }.run(depot_costs)
  expect run.bill().turned_away == 0 and run.bill().trips <= 800 / 2
}

const loan_habits = [
  Habit { size: :many, pace: :regular, length: :instant, is_steady: false },
  Habit { size: :few, pace: :busy, length: :brief, is_steady: false },
  Habit { size: :many, pace: :occasional, length: :long, is_steady: true },
]

test "a store with loans pays little more than the best in hindsight within its capacity" {
  set_time_limit(120s)
  calls = site_with([each(loan_habits)], each(Flows.all), :between, 0)
  lender = Site { ..calls, capacity: each(50, 110) }
  cheap_shortages = Costs { ..depot_costs, shortage: 1.0 }
  run = lender.run(cheap_shortages)

  // As with no capacity, units that are lent again as soon as they're back can't be returned.
  expect run.cost() - run.forced_cost() <= 1.2 * least_cost(lender, cheap_shortages)
}

fn machine_within(capacity: Units) -> Site {
  calls = within(capacity, period => [:withdraw(weekend(period) + wobble(period))])
  Site { ..calls, cycle: 7 }
}

test "a weekend's stock isn't held all week, though there's barely room for it" {
  machine = machine_within(each(1000, 1150))
  expect machine.cost(machine_costs) < 0.9 * least_cost(machine, machine_costs)
}

// Its schedule asks for no refill that's too late for the rush, so it keeps to its plain band.
test "a store with no room for its weekend does as well as a fixed band" {
  machine = machine_within(each(300, 700))
  expect machine.cost(machine_costs) <= 1.03 * least_cost(machine, machine_costs)
}

// Cutting each band down would leave the busy steps returning to their ceiling.
test "a schedule keeps room for deposits, as well as for a rush" {
  shop = within(150, period => {
    [
      :withdraw(if period % 7 == 0 { 120 + wobble(period) } else { 0 }),
      :deposit(scatter(period) % 41),
    ]
  })

  dear_trips = Costs { ..depot_costs, trip: 500.0 }
  expect Site { ..shop, cycle: 7 }.cost(dear_trips) <= least_cost(shop, dear_trips)
}

// With room for them all, at least 600 units would always be out.
test "a store with a cycle keeps stock for loans that overlap beyond its capacity" {
  lender = within(500, period => [:lend(if period % 3 == 0 { 0 } else { 300 }, 4)])
  expect Site { ..lender, cycle: 3 }.cost(depot_costs) <= 1.05 * least_cost(lender, depot_costs)
}
