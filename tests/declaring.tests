// Declaring a store's cycle.

import reserve { CycleLength, Place }
import ./helpers { costs, taught }

const store = Place.store(1)

expect CycleLength.of(0) is none and CycleLength.of(1001) is none
expect CycleLength.of(1) == 1 and CycleLength.of(1000) == 1000

test "the pool and a store that's gone have no cycle" {
  var network = taught(10, [(costs, 0)]).0
  network.remove_store(store)
  place = each(:pool, store)
  expect network.set_cycle(place, 7) fails :no_such_store(_)
}
