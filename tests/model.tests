// Runs a reserve beside plain books that are kept from the spec's words, and checks every rule
// after every step.

import random
import reserve {
  Band, Costs, CycleLength, Learning, LoanId, Place, Reserve, Route, ShipmentId, Transfer, Units,
  max_units,
}

type Slot = Int where 0 <= it <= 4  // The pool, and then four stores.

type Step =
  | deposit(Slot, Units)
  | withdraw(Slot, Units)
  | lend(Slot, Units)
  | end_loan(u8)
  | send(Slot, Slot, Units)
  | set_costs(Slot, Costs)
  | set_cycle(Slot, CycleLength)
  | set_capacity(Slot, Units)
  | remove_capacity(Slot)
  | connect(Slot, Slot, Route)
  | end_period
  | send_proposed
  | receive(u8)
  | cancel(u8)

data Lent { id: LoanId, slot: Int, units: Int }

type World {
  network: Reserve,
  levels: List<Int>,
  costs: List<Costs>,
  capacities: Map<Int, Int> = Map(),
  has_begun: Bool = false,
  routes: Map<(Int, Int), Route> = Map(),
  moving: List<(ShipmentId, Transfer)> = [],
  loans: List<Lent> = [],
  pairs_seen: Int = 0,
}

fn place_of(slot: Int) -> Place {
  if slot == 0 { :pool } else { :store(slot) }
}

fn slot_of(place: Place) -> Int {
  if place is :store(slot) { slot } else { 0 }
}

fn World.new(pool: Units) -> World {
  costs = Costs { trip: 20.0, holding: 0.2, shortage: 10.0 }
  var network = Reserve(pool)
  for _ in 1..=4 {
    _ = network.add_store(costs, learning: Learning { memory: 30, warm_up: 1 })
  }

  World { network, levels: [pool, 0, 0, 0, 0], costs: List.filled(5, costs) }
}

fn World.total(self) -> Int {
  @levels.sum()
    + @moving.sum(((_, transfer)) => Int(transfer.units))
    + @loans.sum(loan => loan.units)
}

fn World.on_loan(self, slot: Int) -> Int {
  @loans.filter(loan => loan.slot == slot).sum(loan => loan.units)
}

fn World.incoming(self, slot: Int) -> Int {
  @moving.sum(((_, transfer)) => if transfer.to == place_of(slot) {
    Int(transfer.units)
  } else {
    0
  })
}

fn World.send(edit self, transfer: Transfer) {
  @moving.push((@network.send(transfer), transfer))
  @levels[slot_of(transfer.from)] -= transfer.units
}

fn World.take_step(edit self, step: Step) {
  match step {
    :deposit(slot, units) => if @total() + units > max_units {
      expect @network.deposit(place_of(slot), units) fails :too_many_units
    } else {
      @network.deposit(place_of(slot), units)
      @levels[slot] += units
    }
    :withdraw(slot, wanted) => {
      expect @network.withdraw(place_of(slot), wanted) == min(wanted, @levels[slot])
      @levels[slot] = max(@levels[slot] - wanted, 0)
    }
    :lend(0, wanted) => expect @network.lend(:pool, wanted) fails :no_such_store(:pool)
    :lend(slot, wanted) => {
      loan = @network.lend(place_of(slot), wanted)
      expect loan.units == min(wanted, @levels[slot])
      @levels[slot] -= loan.units
      @loans.push(Lent { id: loan.id, slot, units: loan.units })
    }
    :end_loan(pick) => if not @loans.is_empty() {
      loan = @loans.remove(Int(pick) % @loans.size)
      @network.end_loan(loan.id)
      expect @network.end_loan(loan.id) fails :not_open(_)
      @levels[loan.slot] += loan.units
    }
    :send(from, to, units) => {
      transfer = Transfer { from: place_of(from), to: place_of(to), units }
      if from != to and 0 < units <= @levels[from] {
        @send(transfer)
      } else {
        expect @network.send(transfer) fails _
      }
    }
    :set_costs(slot, costs) => if slot > 0 {
      @network.set_costs(place_of(slot), costs)
      @costs[slot] = costs
    }
    :set_cycle(0, length) => expect @network.set_cycle(:pool, length) fails :no_such_store(:pool)
    :set_cycle(slot, length) => @network.set_cycle(place_of(slot), length)
    :set_capacity(0, units) =>
      expect @network.set_capacity(:pool, units) fails :no_such_store(:pool)
    :set_capacity(slot, units) => {
      @network.set_capacity(place_of(slot), units)
      @capacities[slot] = units
    }
    :remove_capacity(0) => expect @network.remove_capacity(:pool) fails :no_such_store(:pool)
    :remove_capacity(slot) => {
      @network.remove_capacity(place_of(slot))
      _ = @capacities.swap_remove(slot)
    }
    :connect(one, other, route) => if one > 0 and other > 0 and one != other {
      @network.connect(place_of(one), place_of(other), route)
      @routes[(min(one, other), max(one, other))] = route
    }
    :end_period => {
      @network.end_period()
      @has_begun = true
    }
    :send_proposed => @send_proposed()
    :receive(pick) => if not @moving.is_empty() {
      (id, transfer) = @moving.remove(Int(pick) % @moving.size)
      @network.receive(id)
      @levels[slot_of(transfer.to)] += transfer.units
    }
    :cancel(pick) => if not @moving.is_empty() {
      (id, transfer) = @moving.remove(Int(pick) % @moving.size)
      @network.cancel(id)
      @levels[slot_of(transfer.from)] += transfer.units
    }
  }

  expect @network.total() == @total()
  for slot, level in @levels {
    stock = @network.stock(place_of(slot))
    expect stock.level == level and stock.incoming == @incoming(slot)
    expect stock.on_loan == @on_loan(slot)
  }

  for slot, capacity in @capacities {
    for ahead in 0..14 {
      ceiling = @network.band_ahead(place_of(slot), ahead).ceiling
      expect if @has_begun { ceiling <= capacity } else { ceiling == max_units }
    }
  }
}

fn World.band(self, slot: Int) -> Band { @network.band(place_of(slot)) }

fn World.owned(self, slot: Int) -> Int { @levels[slot] + @on_loan(slot) }

fn World.expected(self, slot: Int) -> Int { @owned(slot) + @incoming(slot) }

fn World.send_proposed(edit self) {
  needs = [1, 2, 3, 4].filter(slot => @expected(slot) < @band(slot).floor)
  pool_is_ample = @levels[0] >= needs.sum(slot => @band(slot).return_level - @expected(slot))

  for transfer in @network.propose() {
    from = slot_of(transfer.from)
    to = slot_of(transfer.to)
    expect from == 0 or @expected(from) > @band(from).ceiling
    expect to == 0 or @expected(to) < @band(to).floor
    if from > 0 and to > 0 { @check_pair(from, to, pool_is_ample) }

    @send(transfer)
    expect from == 0 or @owned(from) >= @band(from).floor
    expect to == 0 or @expected(to) <= @band(to).ceiling
    if from == 0 and pool_is_ample { expect @expected(to) == @band(to).return_level }
  }

  for slot in 1..=4 {
    band = @band(slot)
    expect band.floor <= band.return_level <= band.ceiling
    expect @network.band_ahead(place_of(slot), 0) == band
    expect @owned(slot) <= band.ceiling or @levels[slot] == 0
    if pool_is_ample { expect @expected(slot) >= band.floor }
  }

  if pool_is_ample { expect @network.propose().is_empty() }
}

// A direct trip that's no faster than the pool has to cost less than the two that it stands for.
fn World.check_pair(edit self, from: Int, to: Int, pool_is_ample: Bool) {
  route = @routes.get((min(from, to), max(from, to))) else panic("a pair needs a route")
  if pool_is_ample and route.lead_time >= @costs[to].lead_time {
    expect route.cost < @costs[from].trip + @costs[to].trip
  }

  @pairs_seen += 1
}

test "any steps keep the rules" (pool: Units, steps: List<Step>) {
  var world = World(pool)
  for step in steps + [:end_period, :send_proposed] { world.take_step(step) }
}

// Generated steps seldom run long enough for stores to pair up or to drain the pool.
test "a long, busy run keeps the rules" {
  var rng = random.new(each(1, 2, 3)), world = World(each(0, 150, 100_000))
  has_loans = each(false, true)
  for _ in 0..1000 {
    (one, other) = (rng.between(1, 4), rng.between(1, 4))
    costs = Costs {
      trip: 40.0 * rng.float(),
      holding: 0.2,
      shortage: 30.0 * rng.float(),
      lead_time: rng.below(3),
    }

    world.take_step(:set_costs(one, costs))
    world.take_step(:connect(one, other, Route {
      cost: 80.0 * rng.float(),
      lead_time: rng.below(3),
    }))

    for slot in 1..=4 {
      world.take_step(:withdraw(slot, rng.below(10 * slot)))
      world.take_step(:deposit(slot, rng.below(50 - 10 * slot)))
      if has_loans {
        world.take_step(:lend(slot, rng.below(30)))
        if world.loans.size > 12 { world.take_step(:end_loan(u8(rng.below(256)))) }
      }
    }

    world.take_step(:end_period)
    world.take_step(:send_proposed)
    if rng.chance(0.1) { world.take_step(:cancel(u8(rng.below(256)))) }
    for _ in 0..rng.below(6) { world.take_step(:receive(u8(rng.below(256)))) }
  }

  expect world.pairs_seen > 20
}

// Each store is busy at one step of its own cycle.
test "stores with different cycles keep the rules" {
  var rng = random.new(1), world = World(each(0, 150, 100_000))
  for one in 1..=4 {
    world.take_step(:set_cycle(one, 2 * one - 1))
    world.take_step(:set_costs(one, Costs { ..world.costs[one], lead_time: one % 3 }))
    for other in 1..one { world.take_step(:connect(one, other, Route { cost: 25.0 })) }
  }

  for period in 0..300 {
    if period == 150 { world.take_step(:set_cycle(4, 14)) }
    for slot in 1..=4 {
      is_busy = period % (2 * slot - 1) == 0
      world.take_step(:withdraw(slot, if is_busy { 30 * slot + rng.below(10) } else { 0 }))
      world.take_step(:deposit(slot, rng.below(45)))
      world.take_step(:lend(slot, rng.below(if is_busy { 30 } else { 5 })))
      if world.loans.size > 6 { world.take_step(:end_loan(u8(rng.below(256)))) }
    }

    world.take_step(:end_period)
    world.take_step(:send_proposed)
    for _ in 0..rng.below(6) { world.take_step(:receive(u8(rng.below(256)))) }
  }

  expect world.pairs_seen > 20
  expect world.network.band_ahead(place_of(3), 1) != world.band(3)
}

test "stores whose capacities come and go keep the rules" {
  var rng = random.new(1), world = World(each(0, 150, 100_000))
  for one in 1..=4 {
    world.take_step(:set_cycle(one, if one % 2 == 0 { 7 } else { 1 }))
    world.take_step(:set_costs(one, Costs { ..world.costs[one], lead_time: one % 3 }))
    for other in 1..one { world.take_step(:connect(one, other, Route { cost: 25.0 })) }
  }

  for period in 0..300 {
    for slot in 1..=4 {
      if rng.chance(0.1) { world.take_step(:set_capacity(slot, rng.below(200))) }
      if rng.chance(0.02) { world.take_step(:remove_capacity(slot)) }
      world.take_step(:withdraw(slot, rng.below(if period % 7 == slot { 40 * slot } else { 30 })))
      world.take_step(:deposit(slot, rng.below(45)))
      if slot > 2 { world.take_step(:lend(slot, rng.below(20))) }
      if world.loans.size > 4 { world.take_step(:end_loan(u8(rng.below(256)))) }
    }

    world.take_step(:end_period)
    world.take_step(:send_proposed)
    for _ in 0..rng.below(8) { world.take_step(:receive(u8(rng.below(256)))) }
  }

  expect world.pairs_seen > 20
}
