// Two stores with an ample pool, and what they pay with a route between them and without.

import reserve { Costs, Place, Reserve, Route, ShipmentId, Transfer, Units }

// A loan ends at once.
pub type Call = lend(Int) | withdraw(Int) | deposit(Int)

pub data Neighbor { costs: Costs, history: List<List<Call>>, capacity: Units? = none }

const unpaid = 200

// Periods are numbered from 1.
pub fn Neighbor.new(costs: Costs, calls: fn(Int) -> List<Call>, periods: Size = 1200) -> Neighbor {
  Neighbor { costs, history: List.filled_by(periods, at => calls(at + 1)) }
}

// `pairs` has the load of every pair, even in the periods that aren't charged.
pub data Joint { cost: F64 = 0.0, turned_away: Int = 0, pairs: List<Units> = [] }

// Follows every proposal.
pub fn run_both(first: Neighbor, second: Neighbor, route: Route?) -> Joint {
  var network = Reserve(1_000_000_000), stores = Map<Place, Neighbor>(), joint = Joint {}
  for store in [first, second] {
    place = network.add_store(store.costs)
    if store.capacity is some(capacity) { network.set_capacity(place, capacity) }
    stores[place] = store
  }

  if route is some(open) { network.connect(:store(1), :store(2), open) }

  var arriving = Map<Int, List<ShipmentId>>()
  for now in 0..first.history.size {
    if now == unpaid { joint = Joint { pairs: joint.pairs } }
    for place, store in stores {
      missing = turned_away(edit network, place, store.history[now])
      joint.turned_away += missing
      joint.cost += store.costs.shortage * F64(missing)
    }

    network.end_period()
    for transfer in network.propose() {
      way = way_of(transfer, stores, route)
      arriving.get_or_insert(now + way.lead_time, []).push(network.send(transfer))
      joint.cost += way.cost
      if transfer.from != :pool and transfer.to != :pool { joint.pairs.push(transfer.units) }
    }

    for id in arriving.swap_remove(now) else [] { network.receive(id) }
    for place, store in stores {
      stock = network.stock(place)
      joint.cost += store.costs.holding * F64(stock.level + stock.incoming)
    }
  }

  joint
}

// Makes a period's calls at a store, and returns the units that it couldn't hand out.
fn turned_away(edit network: Reserve, place: Place, calls: [Call]) -> Int {
  var missing = 0
  for call in calls {
    match call {
      :deposit(units) => network.deposit(place, units)
      :withdraw(wanted) => missing += wanted - network.withdraw(place, wanted)
      :lend(wanted) => {
        loan = network.lend(place, wanted)
        network.end_loan(loan.id)
        missing += wanted - loan.units
      }
    }
  }

  missing
}

fn way_of(transfer: Transfer, stores: Map<Place, Neighbor>, route: Route?) -> Route {
  match (transfer.from, transfer.to) {
    (:pool, place) | (place, :pool) => Route {
      cost: stores[place].costs.trip,
      lead_time: stores[place].costs.lead_time,
    }
    else => route else panic("only connected stores are paired")
  }
}
