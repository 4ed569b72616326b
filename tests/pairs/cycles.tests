// A store with a cycle stands to lose what the periods of its wait bring, and not its average.

import reserve { Costs, Place, Reserve, Route, Transfer }

const costs = Costs { trip: 60.0, holding: 0.1, shortage: 15.0, lead_time: 1 }
const rush = [0, 0, 0, 0, 0, 300, 300]

const first = Place.store(1)
const second = Place.store(2)

// Two stores that have run for some periods. The first has a cycle of 7, and ends up empty.
fn after(periods: Int, calls: fn(edit Reserve, Int)) -> Reserve {
  var network = Reserve(1_000_000)
  for _ in 0..2 { _ = network.add_store(costs) }
  network.set_cycle(first, 7)
  for period in 0..periods {
    calls(edit network, period % 7)
    network.end_period()
    arriving = network.in_transit().keys()
    for transfer in network.propose() { _ = network.send(transfer) }
    for id in arriving { network.receive(id) }
  }

  for id in network.in_transit().keys() { network.receive(id) }
  empty(edit network, first)
  network
}

fn empty(edit network: Reserve, store: Place) {
  units = network.stock(store).level
  if units > 0 {
    network.receive(network.send(Transfer { from: store, to: :pool, units }))
  }
}

fn withdrawing(periods: Int) -> Reserve {
  after(periods, (edit network, step) => { _ = network.withdraw(first, rush[step]) })
}

fn is_paired(take network: Reserve, cost: F64) -> Bool {
  network.deposit(second, 5000)
  network.connect(first, second, Route { cost })
  network.propose().any(transfer => transfer.from == second and transfer.to == first)
}

// It would lose 4,500 by waiting.
test "a dear pair is made just before a rush" {
  expect is_paired(withdrawing(705), 3000.0)
  expect not is_paired(withdrawing(705), 4700.0)
}

test "a cheaper pair isn't made when quiet periods come next" {
  expect not is_paired(withdrawing(707), 300.0)
}

test "loans count in the periods that have them" {
  lending = after(each(705, 707), (edit network, step) => {
    network.end_loan(network.lend(first, rush[step]).id)
  })

  is_before_rush = lending.estimate(first).periods == 705
  expect is_paired(lending, if is_before_rush { 3000.0 } else { 300.0 }) == is_before_rush
}

// The second store is asked for more on average, and the first for more in the next two periods.
test "a short pool goes to the store whose rush is about to come" {
  var network = after(705, (edit each, step) => {
    _ = each.withdraw(first, rush[step])
    _ = each.withdraw(second, 200)
  })

  empty(edit network, second)
  _ = network.withdraw(:pool, network.stock(:pool).level - 100)
  expect network.propose() == [Transfer { from: :pool, to: first, units: 100 }]
}
