// What a store pays when its capacity is less than it would like. "Fixed" is the cost of the best
// fixed band within the capacity, in hindsight.

import reserve { Costs, Units }
import ./borrowers { Borrower, Call }

const costs = Costs { trip: 60.0, holding: 0.1, shortage: 15.0, lead_time: 2 }

// From 0 to 40, in no order.
fn scatter(period: Int) -> Int { period * period * period % 1013 % 41 }

fn within(capacity: Units, calls: fn(Int) -> List<Call>) -> Borrower {
  Borrower { ..Borrower(calls), capacity }
}

// Fixed is 11,522.
test "a drawer that wanders has room on both sides of its return level" {
  drawer = within(100, period => [:withdraw(scatter(period)), :deposit(20)])
  expect drawer.cost(Costs { ..costs, lead_time: 0 }) <= 15_000.0
}

// It's slow beside its band, so cutting that down would leave it returning to its ceiling.
test "a store whose trips are far apart keeps them so" {
  drawer = Borrower(period => [:withdraw(scatter(period)), :deposit(20)], periods: 4000)
  depot = Borrower { ..drawer, capacity: 300 }
  cheap_to_hold = Costs { ..costs, holding: 0.001 }
  expect depot.cost(cheap_to_hold) <= 1.5 * depot.least_cost(cheap_to_hold)
}
