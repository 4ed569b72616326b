// Rule 6 of NOTES.md for a pool of any size, judged by what happens when every proposal is
// followed. A village is dry, and has a route from a far store that's full. A town may want the
// pool's units too.

import reserve { Costs, Place, Reserve, Route, ShipmentId, Transfer }

const village = Place.store(1)
const far = Place.store(2)
const town = Place.store(3)
const costs = Costs { trip: 50.0, holding: 0.05, shortage: 20.0 }

type Drain = Int where 1 <= it <= 200
type Wait = Int where 0 <= it <= 30
type ShortWait = Int where 0 <= it <= 3
type Percent = Int where 0 <= it <= 400

type Shortage = Int where 5 <= it <= 50

data Town { drain: Drain, shortage: Shortage }

// The pool has a percentage of the village's floor.
data Setting {
  drain: Drain,
  // Whether the village is asked for loans that end at once, in place of withdrawals.
  is_borrower: Bool,
  pool: Percent,
  far_wait: Wait,
  village_wait: ShortWait,
  route_wait: ShortWait,
  town: Town?,
  // How long ago the far store sent an earlier return, if that's still in transit.
  returned: Wait?,
}

data World { network: Reserve, setting: Setting, now: Int = 0, due: List<(ShipmentId, Int)> = [] }

fn World.new(setting: Setting) -> World {
  var world = World { network: Reserve(), setting }
  _ = world.network.add_store(Costs { ..costs, lead_time: setting.village_wait })
  _ = world.network.add_store(Costs { ..costs, lead_time: setting.far_wait })
  if setting.town is some(its) {
    _ = world.network.add_store(Costs { ..costs, shortage: F64(its.shortage) })
  }

  for _ in 0..12 { _ = world.run_period() }

  if setting.returned is some(ago) and ago < setting.far_wait {
    world.network.deposit(far, 5000)
    world.send(Transfer { from: far, to: :pool, units: 5000 })
    for _ in 0..ago { _ = world.run_period() }
  }

  world.network.deposit(far, 100_000)
  world.network.deposit(:pool, world.network.band(village).floor * setting.pool / 100)
  world
}

// Returns what the village turned away.
fn World.run_period(edit self) -> Int {
  met = if @setting.is_borrower {
    loan = @network.lend(village, @setting.drain)
    @network.end_loan(loan.id)
    loan.units
  } else {
    @network.withdraw(village, @setting.drain)
  }

  if @setting.town is some(its) { _ = @network.withdraw(town, its.drain) }
  @network.end_period()
  @now += 1
  @receive()
  @setting.drain - met
}

fn World.send(edit self, transfer: Transfer) {
  wait = if transfer.from == far and transfer.to == village {
    @setting.route_wait
  } else if transfer.from == far {
    @setting.far_wait
  } else if transfer.to == town {
    0
  } else {
    @setting.village_wait
  }

  @due.push((@network.send(transfer), @now + wait))
  @receive()
}

fn World.receive(edit self) {
  for (id, at) in @due {
    if at <= @now { @network.receive(id) }
  }

  now = @now
  @due.retain(((_, at)) => at > now)
}

// The periods until the pool has taken the village to its floor.
fn World.wait_for_pool(take self) -> Int {
  start = @now
  loop {
    for transfer in @network.propose() { @send(transfer) }
    stock = @network.stock(village)
    if stock.level + stock.incoming >= @network.band(village).floor {
      return @now - start + @setting.village_wait
    }

    _ = @run_period()
  }
}

// What the village's shortages and stock cost in some periods. Any route is used only in the first.
// The pool's refill is on its way in the last few, and is stock for later, so those aren't charged
// holding.
fn World.loss_in(take self, periods: Int) -> F64 {
  var turned_away = 0, held = 0
  for period in 0..periods {
    for transfer in @network.propose() { @send(transfer) }
    @network.disconnect(far, village)
    stock = @network.stock(village)
    if period < periods - @setting.village_wait { held += stock.level + stock.incoming }
    turned_away += @run_period()
  }

  costs.shortage * F64(turned_away) + costs.holding * F64(held)
}

fn World.with_route(take self, cost: F64) -> World {
  @network.connect(far, village, Route { cost, lead_time: @setting.route_wait })
  self
}

fn World.is_paired(self) -> Bool {
  @network.propose().any(transfer => transfer.from == far and transfer.to == village)
}

// A pair may also spare a trip, or leave the next one nearer.
const margin = 2.0 * costs.trip

test "a route is used when it costs clearly less than it spares, and not when it costs more" (
  setting: Setting,
) {
  world = World(setting)
  periods = max(world.wait_for_pool(), setting.route_wait)
  spared = world.loss_in(periods) - world.with_route(0.0).loss_in(periods)
  expect not world.with_route(max(spared + margin, 0.0)).is_paired()

  // The route may only put off a part load from the pool, so it isn't credited with that holding.
  // It may also lose that load to the town.
  part = min(world.network.stock(:pool).level, world.network.band(village).floor)
  at_stake = costs.holding * F64(periods) + if setting.town is none { 0.0 } else { costs.shortage }
  clearly_less = spared - margin - at_stake * F64(part)
  if clearly_less > 0.0 { expect world.with_route(clearly_less).is_paired() }
}
