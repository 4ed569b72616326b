// Declaring a store's cycle, and asking for its schedule.

import reserve { Band, Costs, CycleLength, Learning, Place, Reserve, max_units }
import ../helpers/flows { machine_costs, weekend, wobble }

const store = Place.store(1)

// A reserve whose one store is busy at weekends.
type Machine { network: Reserve, period: Int = 1 }

fn Machine.new(cycle: CycleLength? = none, learning: Learning = Learning {}) -> Machine {
  var network = Reserve(1_000_000)
  _ = network.add_store(machine_costs, learning: learning)
  if cycle is some(length) { network.set_cycle(store, length) }
  Machine { network }
}

fn Machine.withdraw(edit self) {
  _ = @network.withdraw(store, weekend(@period) + wobble(@period))
}

fn Machine.end_period(edit self) {
  @network.end_period()
  @period += 1
}

// What's proposed as each period begins arrives at once.
fn Machine.run(edit self, periods: Int) {
  for _ in 0..periods {
    for transfer in @network.propose() { @network.receive(@network.send(transfer)) }
    @withdraw()
    @end_period()
  }
}

fn Machine.band(self) -> Band { @network.band(store) }

fn Machine.week(self) -> List<Band> {
  List.filled_by(7, ahead => @network.band_ahead(store, ahead))
}

fn Machine.is_flat(self) -> Bool { @week().all(band => band == @band()) }

expect CycleLength.of(0) is none and CycleLength.of(1001) is none
expect CycleLength.of(1) == 1 and CycleLength.of(1000) == 1000

test "a store is just like one with no cycle until two have ended" {
  var machine = Machine(7), twin = Machine()
  for _ in 1..=13 {
    machine.run(1)
    twin.run(1)
    expect machine.week() == twin.week() and machine.network.propose() == twin.network.propose()
  }

  machine.run(1)
  twin.run(1)
  expect not machine.is_flat() and twin.is_flat()
  expect machine.network.estimate(store) == twin.network.estimate(store)
}

test "a schedule repeats, and begins with the band in force" {
  var machine = Machine(7), twin = Machine()
  machine.run(1200)
  twin.run(1200)
  for ahead in [0, 7, Int.max_value()] {
    expect machine.network.band_ahead(store, ahead) == machine.band()
  }

  expect machine.week().any(band => band.floor != machine.band().floor)
  expect twin.is_flat()
}

test "a band comes into force when the schedule said that it would" {
  var machine = Machine(7)
  machine.run(70)
  for band in machine.week() {
    expect machine.band() == band
    machine.run(1)
  }
}

test "declaring again starts afresh, from the band that the store would have with no cycle" {
  var machine = Machine(7), twin = Machine()
  machine.run(100)
  twin.run(100)
  length = each(1, 7)
  machine.network.set_cycle(store, length)
  for _ in 1..=14 {
    expect machine.week() == twin.week()
    machine.run(1)
    twin.run(1)
  }

  expect machine.is_flat() == (length == 1)
}

test "a cycle counts what was reported earlier in the period that's under way" {
  var early = Machine()
  early.run(4)
  var late = copy early
  early.network.set_cycle(store, 7)
  early.withdraw()
  early.network.end_loan(early.network.lend(store, 300).id)
  late.withdraw()
  late.network.end_loan(late.network.lend(store, 300).id)
  late.network.set_cycle(store, 7)

  early.end_period()
  late.end_period()
  early.run(13)
  late.run(13)
  expect early.week() == late.week() and not late.is_flat()
}

test "flows and questions don't move a band" {
  var machine = Machine(7)
  machine.run(30)
  before = machine.week()
  machine.withdraw()
  machine.network.deposit(store, 5000)
  _ = machine.network.lend(store, 50)
  _ = machine.network.propose()
  expect machine.week() == before and machine.band() == before[0]
}

test "new costs retune every step at once, and keep to the steps" {
  var machine = Machine(7)
  machine.run(each(70, 73))
  before = machine.week()
  machine.network.set_costs(store, Costs { ..machine_costs, shortage: 0.0 })
  expect machine.band().floor == 0 and machine.week().all(band => band.return_level == 0)

  machine.network.set_costs(store, machine_costs)
  for ahead, band in machine.week() {
    expect (band.return_level - before[ahead].return_level).abs() <= 60
  }
}

test "a store that's still warming up has no ceiling at any step" {
  var machine = Machine(7, Learning { warm_up: 30 })
  machine.run(29)
  expect machine.week().all(band => band.ceiling == max_units) and not machine.is_flat()
  machine.run(1)
  expect machine.week().all(band => band.ceiling < 5000)
}

test "the pool and a store that's gone have no cycle and no schedule" {
  var network = Machine(7).network
  network.remove_store(store)
  place = each(:pool, store)
  expect network.set_cycle(place, 7) fails :no_such_store(_)
  expect network.band_ahead(place, 0) fails :no_such_store(_)
}
