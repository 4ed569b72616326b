// Times stores whose capacity is less than they would like, beside the same ones with none.

import random
import reserve { Costs, CycleLength, Periods, Reserve, Units }

const stores = 20
const periods = 3000

// Prints what it takes to end one store's period, on average and at worst, and to change its
// capacity.
fn time(capacity: Units?, cycle: CycleLength, lead_time: Periods) {
  var rng = random.new(1), network = Reserve(1_000_000_000), all = 0s, longest = 0s
  costs = Costs { trip: 50.0, holding: 0.1, shortage: 20.0, lead_time }
  places = List.filled_by(stores, _ => network.add_store(costs) catch _ { panic("it's empty") })
  for place in places {
    network.set_cycle(place, cycle)
    if capacity is some(units) { network.set_capacity(place, units) }
  }

  for period in 0..periods {
    for place in places {
      _ = network.withdraw(place, rng.below(if period % cycle <= cycle / 2 { 200 } else { 20 }))
      network.deposit(place, rng.below(100))
    }

    start = Clock.monotonic()
    network.end_period()
    took = Clock.monotonic() - start
    all += took
    longest = max(longest, took)
    for transfer in network.propose() { network.receive(network.send(transfer)) }
  }

  start = Clock.monotonic()
  for place in places { network.set_capacity(place, 400) }
  Console.print(
    "capacity {capacity.map(units => "{units}") else "none"}, cycle {cycle}, lead time {lead_time}: "
      + "{all / (stores * periods)} a period, at most {longest / stores}, "
      + "and {(Clock.monotonic() - start) / stores} to set one"
  )
}

fn main() {
  for (cycle, lead_time) in [(1, 2), (24, 2), (1000, 2), (1000, 1999)] {
    time(none, cycle, lead_time)
    time(500, cycle, lead_time)
  }
}
