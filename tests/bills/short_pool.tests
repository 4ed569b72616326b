// What a store pays when the pool never has as much as it would like.

import reserve { Costs }
import ../helpers/caller { Caller, Site }
import ../helpers/flows { depot_costs }

// docs/LIMITS.md gives this limit. The pool gets just what the store is asked for.
test "a pool that's restocked little by little sends each part on at once" {
  (apart, trips, cost) = each((1, 1000, 71_000.0), (10, 100, 21_500.0))
  costs = Costs { ..depot_costs, lead_time: 10 }
  var caller = Caller([(Site(_ => [:withdraw(10)]), costs)], pool: 0)
  for period in 1..=1200 {
    if period % apart == 0 { caller.network.deposit(:pool, 10 * apart) }
    _ = caller.play()
  }

  expect caller.bill().trips == trips and caller.bill().turned_away == 0
  expect caller.cost().round() == cost
}
