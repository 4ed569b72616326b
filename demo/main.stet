// A year of empty crates at three depots, with a day as the period. The brewery uses crates up,
// the market collects them, and the harbor goes both ways. The year is run twice: once with every
// trip going through the pool, and once with a road between the brewery and the market.

import random
import reserve { Costs, Place, Reserve, Route, ShipmentId, Transfer }

// The reserve isn't told `most_in` or `most_out`. It has to learn the flows.
data Depot { name: Text, most_in: Int, most_out: Int }

const depots: List<Depot> = [
  Depot { name: "brewery", most_in: 10, most_out: 40 },
  Depot { name: "market", most_in: 40, most_out: 10 },
  Depot { name: "harbor", most_in: 30, most_out: 30 },
]

const costs = Costs { trip: 60.0, holding: 0.1, shortage: 15.0, lead_time: 2 }
const road = Route { cost: 20.0, lead_time: 1 }

data Truck { shipment: ShipmentId, arrives: Int }
data Tally { pool_trips: Int = 0, direct_trips: Int = 0, turned_away: Int = 0, held: Int = 0 }

fn run_year(edit network: Reserve, places: [Place]) -> Tally {
  var rng = random.new(1), trucks = List<Truck>(), tally = Tally {}
  for day in 0..365 {
    // Report what happens at each depot.
    for i, place in places {
      wanted = rng.between(0, depots[i].most_out)
      tally.turned_away += wanted - network.withdraw(place, wanted)
      network.deposit(place, rng.between(0, depots[i].most_in))
    }

    // At the end of the day, send what's proposed.
    network.end_period()
    for transfer in network.propose() {
      is_direct = transfer.from != :pool and transfer.to != :pool
      if is_direct { tally.direct_trips += 1 } else { tally.pool_trips += 1 }
      days = if is_direct { road.lead_time } else { costs.lead_time }
      trucks.push(Truck { shipment: network.send(transfer), arrives: day + days })
    }

    // Report what has arrived.
    for truck in trucks {
      if truck.arrives == day { network.receive(truck.shipment) }
    }

    trucks.retain(truck => truck.arrives > day)
    for place in places {
      tally.held += network.stock(place).level + network.stock(place).incoming
    }
  }

  tally
}

fn Tally.summary(self) -> Text {
  cost = F64(@pool_trips) * costs.trip
    + F64(@direct_trips) * road.cost
    + F64(@held) * costs.holding
    + F64(@turned_away) * costs.shortage
  "{@pool_trips} pool trips, {@direct_trips} direct, {@turned_away} crates short, cost {cost.to_fixed(0)}"
}

fn main() {
  var network = Reserve(pool: 2000), places = List<Place>()
  for _ in depots { places.push(network.add_store(costs, level: 100)) }

  var with_road = copy network
  with_road.connect(places[0], places[1], road)

  Console.print("Without the road: {run_year(edit network, places).summary()}")
  Console.print("With the road:    {run_year(edit with_road, places).summary()}")
  for i, place in places {
    estimate = network.estimate(place)
    learned = "drift {estimate.drift.to_fixed(1)}, variability {estimate.variability.to_fixed(1)}"
    Console.print("{depots[i].name}: {learned}, {network.band(place)}")
  }
}
