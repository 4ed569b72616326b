// Times stores that follow a cycle, beside the same ones with none declared.

import random
import reserve { Costs, CycleLength, Periods, Reserve }

const stores = 20
const periods = 10_000

// Prints what it takes to end one store's period, on average and at worst.
fn time(length: CycleLength, declared: CycleLength, lead_time: Periods) {
  var rng = random.new(1), network = Reserve(1_000_000_000), all = 0s, longest = 0s
  costs = Costs { trip: 50.0, holding: 0.1, shortage: 20.0, lead_time }
  places = List.filled_by(stores, _ => network.add_store(costs) catch _ { panic("it's empty") })
  for place in places { network.set_cycle(place, declared) }

  for period in 0..periods {
    for place in places {
      _ = network.withdraw(place, rng.below(if period % length < length / 2 { 200 } else { 20 }))
      network.deposit(place, rng.below(100))
    }

    start = Clock.monotonic()
    network.end_period()
    took = Clock.monotonic() - start
    all += took
    longest = max(longest, took)
    for transfer in network.propose() { network.receive(network.send(transfer)) }
  }

  Console.print(
    "cycle {length}, declared {declared}, lead time {lead_time}: "
      + "{all / (stores * periods)} a period, and at most {longest / stores}"
  )
}

fn main() {
  for length in [2, 7, 24, 365, 1000] {
    time(length, 1, 2)
    time(length, length, 2)
  }

  time(1000, 1000, 1999)
}
