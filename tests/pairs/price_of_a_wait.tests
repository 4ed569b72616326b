// Rule 6 of NOTES.md, judged by what happens. A low store waits for a route and for the pool, and
// the one that's proposed has to be the one that cost less.

import reserve { Costs, Place, Reserve, Route, ShipmentId, Transfer, Units }
import ../helpers/taught { costs }

const full = Place.store(1)
const low = Place.store(2)

type Drain = Int where 1 <= it <= 20
type Wait = Int where 0 <= it <= 6
type Price = Int where 0 <= it <= 3000

// The low store's flows never vary, so the cost of a wait isn't a matter of luck.
data Flows { drain: Drain, dip: u8 }

// Runs one period, and returns what the low store turned away.
fn Flows.run(self, edit network: Reserve) -> Int {
  wanted = @drain + Int(@dip)
  met = network.withdraw(low, wanted)
  network.deposit(low, @dip)
  network.end_period()
  wanted - met
}

// The pool is stocked, or it's empty and depends on the full store's return. A third store may
// have a return to make too, or may just have sent it.
type Supply = stocked | only_the_sender | to_be_returned(Wait) | on_its_way(Wait)

data Setting { flows: Flows, level: u8, supply: Supply, full_wait: Wait, low_wait: Wait }

// A reserve, and the period in which each of its shipments arrives.
data World { network: Reserve, due: List<(ShipmentId, Int)> = [] }

// The full store is so full that it needs its trip to the pool either way.
fn Setting.world(self) -> World {
  var network = Reserve(), third_wait = 0
  if @supply is :to_be_returned(wait) | :on_its_way(wait) { third_wait = wait }
  _ = network.add_store(Costs { ..costs, lead_time: @full_wait }, level: 100_000)
  _ = network.add_store(Costs { ..costs, lead_time: @low_wait })
  third = network.add_store(Costs { ..costs, lead_time: third_wait })
  for _ in 0..10 { _ = @flows.run(edit network) }

  // Units pass through the pool here, so that the low store learns nothing from them.
  if @flows.dip > 0 { move(edit network, low, :pool, @flows.dip) }
  _ = network.withdraw(:pool, @flows.dip)
  level = Int(@level) % network.band(low).floor
  network.deposit(:pool, level)
  if level > 0 { move(edit network, :pool, low, level) }

  if @supply is :only_the_sender { return World { network } }
  network.deposit(:pool, 10_000)
  if @supply is :stocked { return World { network } }
  move(edit network, :pool, third, 10_000)
  if @supply is :to_be_returned(_) { return World { network } }
  id = network.send(Transfer { from: third, to: :pool, units: 10_000 })
  World { network, due: [(id, third_wait)] }
}

fn move(edit network: Reserve, from: Place, to: Place, units: Units) {
  network.receive(network.send(Transfer { from, to, units }))
}

// Follows the proposals, and returns how many periods pass before the pool sends a refill.
fn Setting.periods_to_refill(self) -> Int {
  World { network, due } = take @world()
  var running = network, moving = due, now = 0
  loop {
    for transfer in running.propose() {
      if transfer.to == low { return now }
      wait = match @supply {
        :to_be_returned(wait) if transfer.from != full => wait
        else => @full_wait
      }

      moving.push((running.send(transfer), now + wait))
    }

    _ = @flows.run(edit running)
    now += 1
    for (id, at) in moving {
      if at <= now { running.receive(id) }
    }

    moving.retain(((_, at)) => at > now)
  }
}

// What the low store loses if nothing reaches it for this long.
fn Setting.cost_of_waiting(self, periods: Int) -> F64 {
  var network = @world().network, turned_away = 0
  for _ in 0..periods { turned_away += @flows.run(edit network) }
  costs.shortage * F64(turned_away)
}

test "a pair is proposed just when it turns out cheaper than the pool" (
  setting: Setting,
  route_wait: Wait,
  price: Price,
) {
  by_pool = costs.trip + setting.cost_of_waiting(setting.periods_to_refill() + setting.low_wait)
  direct = F64(price) + setting.cost_of_waiting(route_wait)

  var network = setting.world().network
  network.connect(full, low, Route { cost: F64(price), lead_time: route_wait })
  is_paired = network.propose().any(transfer => transfer.from == full and transfer.to == low)
  if direct > by_pool { expect not is_paired }

  // The route's load is also held for as long as a short pool would have sent nothing.
  held = network.band(low).return_level * setting.periods_to_refill()
  if direct + costs.holding * F64(held) < by_pool { expect is_paired }
}
