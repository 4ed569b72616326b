// Where a loan's units are, and what can be done with them.

import reserve { Costs, LoanId, Place, Reserve, Route, Stock, Transfer }
import ../helpers/taught { costs, taught }

const a = Place.store(1)
const b = Place.store(2)

test "a loan gets what's on hand, and just that comes back" {
  var network = Reserve()
  store = network.add_store(costs, level: 10)
  first = network.lend(store, 7)
  second = network.lend(store, 7)
  third = network.lend(store, 1)
  expect (first.units, second.units, third.units) == (7, 3, 0)
  expect network.stock(store) == Stock { level: 0, on_loan: 10 } and network.total() == 10
  expect network.withdraw(store, 1) == 0
  expect network.send(Transfer { from: store, to: :pool, units: 1 }) fails :not_enough(0)

  network.end_loan(first.id)
  expect network.stock(store) == Stock { level: 7, on_loan: 3 }
  expect network.end_loan(first.id) fails :not_open(_)
  network.end_loan(second.id)
  expect network.stock(store) == Stock { level: 10 }

  expect network.withdraw(store, 10) == 10 and network.total() == 0
  expect network.remove_store(store) fails :still_in_use(_)
  network.end_loan(third.id)
  expect network.total() == 0
  network.remove_store(store)
}

test "only a store can lend" {
  var network = Reserve(10)
  expect network.lend(each(Place.pool, a), 1) fails :no_such_store(_)
  expect network.stock(:pool) == Stock { level: 10 }
}

test "a store isn't refilled for what it has on loan" {
  var network = taught(1000, [(costs, 39)]).0
  expect network.lend(a, 39).units == 39
  expect network.propose().is_empty()
}

test "a store that's over its ceiling gives no more than it has on hand" {
  var network = taught(1000, [(costs, 500), (costs, 0)]).0
  network.connect(a, b, Route { cost: 1.0 })
  loan = network.lend(a, 480)
  expect network.propose() == [Transfer { from: a, to: b, units: 20 }]

  network.disconnect(a, b)
  expect network.propose().last() == Transfer { from: a, to: :pool, units: 20 }
  _ = network.lend(a, 20)
  expect network.propose().all(transfer => transfer.from != a)

  network.end_loan(loan.id)
  expect network.propose().last() == Transfer { from: a, to: :pool, units: 461 }
}

// It's far cheaper to turn a loan away than to hold its units.
const cheap_shortage = Costs { trip: 50.0, holding: 0.05, shortage: 0.01 }

test "a store that's over its ceiling goes on lending, and keeps units that are always out" {
  var network = Reserve(1_000_000), open: LoanId? = none
  store = network.add_store(cheap_shortage, level: 20)
  for _ in 1..=1200 {
    if open is some(id) { network.end_loan(id) }
    loan = network.lend(store, 20)
    open = loan.id
    network.end_period()
    expect loan.units == 20 and network.propose().is_empty()
  }

  expect network.band(store).ceiling == 0
  network.end_loan(open else panic("a loan is open"))
  expect network.propose() == [Transfer { from: store, to: :pool, units: 20 }]
}

test "units that aren't worth keeping are returned, if proposals are asked for between loans" {
  var network = Reserve(1_000_000), open: LoanId? = none, proposed = List<(Int, Transfer)>()
  store = network.add_store(cheap_shortage, level: 20)
  for period in 1..=1200 {
    if open is some(id) { network.end_loan(id) }
    for transfer in network.propose() {
      proposed.push((period, transfer))
      network.receive(network.send(transfer))
    }

    loan = network.lend(store, 20)
    open = loan.id
    network.end_period()
    expect loan.units == (if period <= 10 { 20 } else { 0 })
  }

  expect proposed == [(11, Transfer { from: store, to: :pool, units: 20 })]
}
