// How the problem of a call that's refused reads.

import reserve { Problem, Reserve, Transfer, max_units }
import ../helpers/flows { depot_costs }

fn refusal(call: fn() fails Problem) -> Text {
  call() catch problem { return "{problem}" }
  "it wasn't refused"
}

test "each refusal says what's wrong, and loses no units" {
  var network = Reserve(5)
  depot = network.add_store(depot_costs, level: 3)
  expect refusal(() => {
    _ = network.send(Transfer { from: depot, to: depot, units: 1 })
  }) == "the two ends have to be different places"

  expect refusal(() => {
    _ = network.send(Transfer { from: :pool, to: depot, units: 0 })
  }) == "a transfer needs at least one unit"

  expect refusal(() => {
    _ = network.send(Transfer { from: :pool, to: depot, units: 6 })
  }) == "the sender has only 5 units"

  expect refusal(() => network.remove_store(depot))
    == "store(1) still has units, open loans or shipments in transit"
  expect refusal(() => network.deposit(depot, max_units))
    == "a reserve can't hold more than 9007199254740992 units in all"

  shipment = network.send(Transfer { from: :pool, to: depot, units: 1 })
  network.receive(shipment)
  expect refusal(() => network.receive(shipment)) == "shipment 1 isn't in transit"

  loan = network.lend(depot, 1)
  network.end_loan(loan.id)
  expect refusal(() => network.end_loan(loan.id)) == "loan 1 isn't open"
  expect network.total() == 8
}
