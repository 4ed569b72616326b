// Rule 6 of NOTES.md with an ample pool, judged by what two stores pay over a long run.

import reserve { Costs, Route }
import ../helpers/flows { depot_costs, scatter }
import ../helpers/neighbors { Call, Neighbor, run_both }

// A load of 50 can save 750 in shortages and 120 in trips.
test "a store with a capacity is paired only by a route that its load can pay for" {
  sender = Neighbor(depot_costs, _ => [:deposit(50)])
  var receiver = Neighbor(Costs { ..depot_costs, lead_time: 10 }, _ => [:withdraw(50)])
  receiver.capacity = 100
  expect run_both(sender, receiver, Route { cost: each(5000.0, 2000.0) }).pairs.is_empty()

  cheap = run_both(sender, receiver, Route { cost: 100.0 })
  expect not cheap.pairs.is_empty() and cheap.cost <= 200_000.0
}

test "a pair leaves its sender the stock that it needs for the next period" {
  costs = Costs { ..depot_costs, shortage: 100.0 }
  route = Route { cost: 20.0, lead_time: 1 }
  receiver = Neighbor(costs, _ => [:withdraw(50)])
  dipping = Neighbor(costs, _ => [:withdraw(300), :deposit(310)])
  paired = run_both(dipping, receiver, route)
  expect paired.turned_away == 0
  expect paired.cost <= 1.05 * run_both(dipping, receiver, none).cost

  gaining = Neighbor(costs, _ => [:deposit(10)])
  used = run_both(gaining, receiver, route)
  expect not used.pairs.is_empty() and used.cost < run_both(gaining, receiver, none).cost
}

type Flow = Int where 1 <= it <= 200
type LeadTime = Int where 0 <= it <= 12
type Price = Int where 0 <= it <= 10_000

// A unit that's withdrawn is gone, so it prevents one shortage at most.
test "no pair's route costs more than both trips and a shortage for each unit of its load" (
  gain: Flow,
  drain: Flow,
  capacity: u8?,
  lead_time: LeadTime,
  price: Price,
  route_wait: LeadTime,
) {
  set_time_limit(120s)
  sender = Neighbor(depot_costs, _ => [:deposit(gain)], periods: 40)
  var receiver = Neighbor(Costs { ..depot_costs, lead_time }, _ => [:withdraw(drain)], periods: 40)
  receiver.capacity = capacity.map(units => Int(units))
  route = Route { cost: F64(price), lead_time: route_wait }
  for load in run_both(sender, receiver, route).pairs {
    expect route.cost < 2.0 * depot_costs.trip + depot_costs.shortage * F64(load)
  }
}

// A store that gains 10 in a period, and what else it's asked for.
type Sender = gaining | dipping | dipping_seldom | lending | lending_seldom | drawn_on

fn Sender.calls(self, period: Int) -> List<Call> {
  is_due = scatter(period) % 25 == 0
  match self {
    :gaining => [:deposit(10)]
    :dipping => [:withdraw(300), :deposit(310)]
    :dipping_seldom => if is_due { [:withdraw(300), :deposit(310)] } else { [:deposit(10)] }
    :lending => [:lend(300), :deposit(10)]
    :lending_seldom => [:lend(if is_due { 300 } else { 0 }), :deposit(10)]
    :drawn_on => if period % 7 == 0 { [:withdraw(230)] } else { [:deposit(50)] }
  }
}

type Wait = Int where 0 <= it <= 5
type Shortage = Int where 10 <= it <= 200

// A pair also moves the two stores' later trips and dips about, which its price can't foresee.
test "no cheap route makes two stores pay clearly more than they would without it" (
  flows: Sender,
  drain: Flow,
  shortage: Shortage,
  lead_time: Wait,
  price: u8,
  route_wait: Wait,
) {
  set_time_limit(120s)
  costs = Costs { ..depot_costs, shortage: F64(shortage), lead_time }
  sender = Neighbor(costs, period => flows.calls(period))
  receiver = Neighbor(costs, _ => [:withdraw(drain)])
  route = Route { cost: F64(price), lead_time: route_wait }
  expect run_both(sender, receiver, route).cost <= 1.1 * run_both(sender, receiver, none).cost
}

// Its band counts on its having 400, 200 or nothing, so a load of 110 would leave it to run dry.
test "a pair doesn't leave its receiver inside its band with too little for the next period" {
  costs = Costs { ..depot_costs, shortage: 100.0, lead_time: 0 }
  sender = Neighbor(Costs { ..costs, trip: 300.0 }, _ => [:deposit(2)])
  var receiver = Neighbor(costs, _ => [:withdraw(200)])
  receiver.capacity = 400
  expect run_both(sender, receiver, Route { cost: 100.0 }).turned_away == 0
}

// The receiver's refills are in time for its withdrawals of 50, so a route could only spare trips.
test "a dear route isn't used just because its receiver has once had a huge flow" {
  costs = Costs { ..depot_costs, shortage: 100.0 }
  flood = each(Call.deposit(50_000), :withdraw(50_000))
  sender = Neighbor(costs, _ => [:deposit(50)])
  var receiver = Neighbor(costs, period => if period == 300 { [flood] } else { [:withdraw(50)] })
  receiver.capacity = each(none, 250)
  paired = run_both(sender, receiver, Route { cost: 2000.0 })
  expect paired.cost <= 1.05 * run_both(sender, receiver, none).cost
}
