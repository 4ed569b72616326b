// Times a reserve of 10,000 stores, each with ten routes.

import random
import reserve { Costs, Place, Reserve, Route }

const stores = 10_000
const periods = 500
const flows_per_store = 20

fn main() {
  var rng = random.new(1), network = Reserve(pool: 10_000_000), places = List<Place>()
  for _ in 0..stores {
    places.push(network.add_store(Costs { trip: 50.0, holding: 0.1, shortage: 20.0, lead_time: 1 }))
  }

  for i, place in places {
    for step in 1..=5 {
      network.connect(place, places[(i + step) % stores], Route { cost: 30.0 })
    }
  }

  var reporting = 0s, tuning = 0s, proposing = 0s, transfers = 0
  for _ in 0..periods {
    start = Clock.monotonic()
    for _ in 0..stores * flows_per_store / 2 {
      network.deposit(places[rng.below(stores)], rng.below(20))
      _ = network.withdraw(places[rng.below(stores)], rng.below(20))
    }

    reported = Clock.monotonic()
    network.end_period()
    tuned = Clock.monotonic()
    proposals = network.propose()
    proposing += Clock.monotonic() - tuned
    tuning += tuned - reported
    reporting += reported - start

    for transfer in proposals { network.receive(network.send(transfer)) }
    transfers += proposals.size
  }

  Console.print("{reporting.micros() * 1000 / (periods * stores * flows_per_store)}ns a flow")
  Console.print("{tuning / periods} to end a period")
  Console.print("{proposing / periods} to propose {transfers / periods} transfers")
}
