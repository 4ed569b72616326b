test "a withdrawal gets what there is, and no more" {
  var ledger = Ledger.new(0)
  till = ledger.open_store(5)
  ledger.deposit(till, 2)
  expect ledger.withdraw(till, 3) == 3
  expect ledger.withdraw(till, 9) == 4
  expect ledger.stock(till).level == 0 and ledger.total == 0
}

test "a store has to be opened before it's used" {
  var ledger = Ledger.new(5)
  expect ledger.deposit(:store(1), 1) fails :no_such_store(:store(1))
  expect ledger.withdraw(:store(1), 1) fails :no_such_store(:store(1))
  expect ledger.send(Transfer { from: :pool, to: :store(1), units: 1 }) fails :no_such_store(_)
  expect ledger.total == 5
}

test "the limit on units covers all places together" {
  var ledger = Ledger.new(max_units - 1)
  expect ledger.open_store(2) fails :too_many_units
  till = ledger.open_store(1)
  expect ledger.deposit(till, 1) fails :too_many_units
  expect ledger.total == max_units
}

test "a shipment is in transit until it ends, and ends only once" {
  var ledger = Ledger.new(10)
  till = ledger.open_store(1)
  id = ledger.send(Transfer { from: :pool, to: till, units: 4 })
  expect ledger.stock(:pool).level == 6 and ledger.stock(till) == Stock { level: 1, incoming: 4 }

  ending = each(Ending.all)
  ledger.settle(id, ending)
  expect ledger.settle(id, each(Ending.all)) fails :not_in_transit(_)
  expect ledger.stock(till) == Stock { level: if ending is :arrived { 5 } else { 1 } }
  expect ledger.stock(:pool).level == if ending is :arrived { 6 } else { 10 }
}

test "a transfer has to move units that its sender has" {
  var ledger = Ledger.new(10)
  till = ledger.open_store(1)
  expect ledger.send(Transfer { from: till, to: :pool, units: 2 }) fails :not_enough(1)
  expect ledger.send(Transfer { from: till, to: :pool, units: 0 }) fails :moves_nothing
  expect ledger.send(Transfer { from: till, to: till, units: 1 }) fails :same_place
}

expect "{Problem.no_such_store(:store(7))}" == "store(7) isn't one of this reserve's stores"
expect "{Problem.not_enough(1)}" == "the sender has only 1 unit"
