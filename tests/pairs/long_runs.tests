// Rule 6 of NOTES.md with an ample pool, judged by what two stores pay over a long run.

import reserve { Costs, Route }
import ../helpers/caller { Call, Caller, Site }
import ../helpers/flows { depot_costs, scatter }

// A caller who has played both stores' whole histories.
fn run_both(sender: (Site, Costs), receiver: (Site, Costs), route: Route?) -> Caller {
  var caller = Caller([sender, receiver], route: route)
  for _ in sender.0.history { _ = caller.play() }
  caller
}

// A load of 50 can save 750 in shortages and 120 in trips.
test "a store with a capacity is paired only by a route that its load can pay for" {
  sender = (Site(_ => [:deposit(50)]), depot_costs)
  shop = Site(_ => [:withdraw(50)])
  receiver = (Site { ..shop, capacity: 100 }, Costs { ..depot_costs, lead_time: 10 })
  expect run_both(sender, receiver, Route { cost: each(5000.0, 2000.0) }).pairs.is_empty()

  cheap = run_both(sender, receiver, Route { cost: 100.0 })
  expect not cheap.pairs.is_empty() and cheap.cost() <= 200_000.0
}

test "a pair leaves its sender the stock that it needs for the next period" {
  costs = Costs { ..depot_costs, shortage: 100.0 }
  route = Route { cost: 20.0, lead_time: 1 }
  receiver = (Site(_ => [:withdraw(50)]), costs)
  dipping = (Site(_ => [:withdraw(300), :deposit(310)]), costs)
  paired = run_both(dipping, receiver, route)
  expect paired.bill().turned_away == 0
  expect paired.cost() <= 1.05 * run_both(dipping, receiver, none).cost()

  gaining = (Site(_ => [:deposit(10)]), costs)
  used = run_both(gaining, receiver, route)
  expect not used.pairs.is_empty() and used.cost() < run_both(gaining, receiver, none).cost()
}

type Flow = Int where 1 <= it <= 200
type LeadTime = Int where 0 <= it <= 12
type Price = Int where 0 <= it <= 10_000

// A unit that's withdrawn is gone, so it prevents one shortage at most.
test "no pair's route costs more than both trips and a shortage for each unit of its load" (
  gain: Flow,
  drain: Flow,
  capacity: u8?,
  lead_time: LeadTime,
  price: Price,
  route_wait: LeadTime,
) {
  set_time_limit(120s)
  sender = (Site(_ => [:deposit(gain)], periods: 40), depot_costs)
  shop = Site(_ => [:withdraw(drain)], periods: 40)
  receiver = (
    Site { ..shop, capacity: capacity.map(units => Int(units)) },
    Costs { ..depot_costs, lead_time },
  )
  route = Route { cost: F64(price), lead_time: route_wait }
  for load in run_both(sender, receiver, route).pairs {
    expect route.cost < 2.0 * depot_costs.trip + depot_costs.shortage * F64(load)
  }
}

// A store that gains 10 in a period, and what else it's asked for.
type Sender = gaining | dipping | dipping_seldom | lending | lending_seldom | drawn_on

fn Sender.calls(self, period: Int) -> List<Call> {
  is_due = scatter(period) % 25 == 0
  match self {
    :gaining => [:deposit(10)]
    :dipping => [:withdraw(300), :deposit(310)]
    :dipping_seldom => if is_due { [:withdraw(300), :deposit(310)] } else { [:deposit(10)] }
    :lending => [:lend(300, 0), :deposit(10)]
    :lending_seldom => [:lend(if is_due { 300 } else { 0 }, 0), :deposit(10)]
    :drawn_on => if period % 7 == 0 { [:withdraw(230)] } else { [:deposit(50)] }
  }
}

type Wait = Int where 0 <= it <= 5
type Shortage = Int where 10 <= it <= 200

// A pair also moves the two stores' later trips and dips about, which its price can't foresee.
test "no cheap route makes two stores pay clearly more than they would without it" (
  flows: Sender,
  drain: Flow,
  shortage: Shortage,
  lead_time: Wait,
  price: u8,
  route_wait: Wait,
) {
  set_time_limit(120s)
  costs = Costs { ..depot_costs, shortage: F64(shortage), lead_time }
  sender = (Site(period => flows.calls(period)), costs)
  receiver = (Site(_ => [:withdraw(drain)]), costs)
  route = Route { cost: F64(price), lead_time: route_wait }
  expect run_both(sender, receiver, route).cost() <= 1.1 * run_both(sender, receiver, none).cost()
}

// Its band counts on its having 400, 200 or nothing, so a load of 110 would leave it to run dry.
test "a pair doesn't leave its receiver inside its band with too little for the next period" {
  costs = Costs { ..depot_costs, shortage: 100.0, lead_time: 0 }
  sender = (Site(_ => [:deposit(2)]), Costs { ..costs, trip: 300.0 })
  shop = Site(_ => [:withdraw(200)])
  receiver = (Site { ..shop, capacity: 400 }, costs)
  expect run_both(sender, receiver, Route { cost: 100.0 }).bill().turned_away == 0
}

// The receiver's refills are in time for its withdrawals of 50, so a route could only spare trips.
test "a dear route isn't used just because its receiver has once had a huge flow" {
  costs = Costs { ..depot_costs, shortage: 100.0 }
  flood = each(Call.deposit(50_000), :withdraw(50_000))
  sender = (Site(_ => [:deposit(50)]), costs)
  shop = Site(period => if period == 300 { [flood] } else { [:withdraw(50)] })
  receiver = (Site { ..shop, capacity: each(none, 250) }, costs)
  paired = run_both(sender, receiver, Route { cost: 2000.0 })
  expect paired.cost() <= 1.05 * run_both(sender, receiver, none).cost()
}
