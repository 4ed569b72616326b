// Removing a store.

import reserve { Place, Route, Transfer }
import ../helpers/taught { costs, taught }

const a = Place.store(1)
const b = Place.store(2)

test "a store can be removed once all its units have reached somewhere else" {
  var network = taught(10, [(costs, 5)]).0
  expect network.remove_store(a) fails :still_in_use(_)
  leaving = network.send(Transfer { from: a, to: :pool, units: 5 })
  expect network.remove_store(a) fails :still_in_use(_)
  network.receive(leaving)
  coming = network.send(Transfer { from: :pool, to: a, units: 1 })
  expect network.remove_store(a) fails :still_in_use(_)
  network.cancel(coming)

  network.remove_store(a)
  expect network.total() == 15 and network.stock(:pool).level == 15
  expect network.deposit(a, 1) fails :no_such_store(_)
  expect network.add_store(costs) == b
}

test "a removed store's routes go with it" {
  var network = taught(10, [(costs, 0), (costs, 500)]).0
  network.connect(a, b, Route { cost: 1.0 })
  network.remove_store(a)
  expect network.propose().map(each => each.to) == [:pool]
}

test "the pool can't be removed" {
  var network = taught(0, []).0
  expect network.remove_store(:pool) fails :no_such_store(:pool)
}
