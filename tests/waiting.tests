// Rule 6 of NOTES.md, judged by what happens. A low store waits for a route and for the pool, and
// the one that's proposed has to be the one that cost less.

import reserve { Costs, Place, Reserve, Route, ShipmentId, Transfer }
import ./helpers { costs }

const full = Place.store(1)
const low = Place.store(2)

type Drain = Int where 1 <= it <= 20
type Wait = Int where 0 <= it <= 6
type Price = Int where 0 <= it <= 3000

// The low store's flows never vary, so the cost of a wait isn't a matter of luck.
data Flows { drain: Drain, dip: u8 }

// Runs one period, and returns what the low store turned away.
fn Flows.run(self, edit network: Reserve) -> Int {
  wanted = @drain + Int(@dip)
  met = network.withdraw(low, wanted)
  network.deposit(low, @dip)
  network.end_period()
  wanted - met
}

// The full store is so full that it needs its trip to the pool either way.
fn Flows.network(self, pool_wait: Wait, level: u8) -> Reserve {
  var network = Reserve(100_000)
  _ = network.add_store(costs, level: 100_000)
  _ = network.add_store(Costs { ..costs, lead_time: pool_wait })
  for _ in 0..10 { _ = @run(edit network) }

  if @dip > 0 {
    network.receive(network.send(Transfer { from: low, to: :pool, units: @dip }))
  }

  units = Int(level) % network.band(low).floor
  if units > 0 {
    network.receive(network.send(Transfer { from: :pool, to: low, units }))
  }

  network
}

fn Flows.turned_away_in(self, periods: Int, take network: Reserve) -> Int {
  var turned_away = 0
  for _ in 0..periods { turned_away += @run(edit network) }
  turned_away
}

test "a pair is proposed just when it turns out cheaper than the pool" (
  flows: Flows,
  level: u8,
  pool_wait: Wait,
  route_wait: Wait,
  price: Price,
) {
  var network = flows.network(pool_wait, level)
  by_pool = costs.trip + costs.shortage * F64(flows.turned_away_in(pool_wait, network))
  direct = F64(price) + costs.shortage * F64(flows.turned_away_in(route_wait, network))

  network.connect(full, low, Route { cost: F64(price), lead_time: route_wait })
  is_paired = network.propose().any(transfer => transfer.from == full and transfer.to == low)
  if direct != by_pool { expect is_paired == (direct < by_pool) }
}
