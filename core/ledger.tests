test "a withdrawal gets what there is, and no more" {
  var ledger = Ledger.new()
  ledger.open("till", 5)
  ledger.deposit(:store("till"), 2)
  expect ledger.withdraw(:store("till"), 3) == 3
  expect ledger.withdraw(:store("till"), 9) == 4
  expect ledger.level(:store("till")) == 0 and ledger.total == 0
}

test "a name has to be new to be opened, and known to be used" {
  var ledger = Ledger.new()
  ledger.open("till", 5)
  expect ledger.open("till", 1) fails :name_taken("till")
  expect ledger.deposit(:store("safe"), 1) fails :unknown_store("safe")
  expect ledger.withdraw(:store("safe"), 1) fails :unknown_store("safe")
  expect ledger.total == 5
}

test "the limit on units covers all places together" {
  var ledger = Ledger.new()
  ledger.deposit(:pool, max_units - 1)
  expect ledger.open("till", 2) fails :too_many_units
  ledger.open("till", 1)
  expect ledger.deposit(:store("till"), 1) fails :too_many_units
  expect ledger.total == max_units
}
