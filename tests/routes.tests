// Rule 6 of NOTES.md with an ample pool, judged by what two stores pay over a long run.

import reserve { Costs, Route }
import ./neighbors { Neighbor, run_both }

const usual = Costs { trip: 60.0, holding: 0.1, shortage: 15.0, lead_time: 2 }

// A load of 50 can save 750 in shortages and 120 in trips.
test "a store with a capacity is paired only by a route that its load can pay for" {
  sender = Neighbor(usual, _ => [:deposit(50)])
  var receiver = Neighbor(Costs { ..usual, lead_time: 10 }, _ => [:withdraw(50)])
  receiver.capacity = 100
  expect run_both(sender, receiver, Route { cost: each(5000.0, 2000.0) }).pairs.is_empty()

  cheap = run_both(sender, receiver, Route { cost: 100.0 })
  expect not cheap.pairs.is_empty() and cheap.cost <= 200_000.0
}
