fn lending(wanted: F64) -> Stretch { Stretch { loans: Loans { deepest: Asked(wanted, wanted) } } }

fn in_a_row(periods: [Stretch]) -> Stretch {
  var all = Stretch {}
  for period in periods { all = all.then(period) }
  all
}

test "many small loans aren't mistaken for a large one that's among them" {
  all = in_a_row(List.filled(50, lending(3.0)) + [lending(200.0)] + List.filled(50, lending(3.0)))
  expect all.loan_shortfall(0.0) == 500.0
  expect all.loan_shortfall(3.0) == 197.0
  expect all.loan_shortfall(200.0) == 0.0
}

test "a loan needs less after a deposit, and more after a withdrawal" {
  expect Stretch { net: 15.0 }.then(lending(20.0)).loan_shortfall(0.0) == 5.0
  expect Stretch { net: 25.0 }.then(lending(20.0)).loan_shortfall(0.0) == 0.0

  drained = Stretch { net: -15.0, depth: 15.0 }.then(lending(20.0))
  expect drained.loan_shortfall(0.0) == 20.0 and drained.loan_shortfall(30.0) == 5.0
}

// A loan of 30 is open throughout.
test "withdrawals lose what loans have taken, and are never counted twice" {
  period = Stretch { net: -10.0, depth: 10.0, loans: Loans { withdrawn: Asked(10.0, 40.0) } }
  all = in_a_row(List.filled(5, period))
  level = each(0.0, 20.0, 30.0, 60.0, 80.0)
  expect all.flow_shortfall(level) + all.loan_shortfall(level) == min(80.0 - level, 50.0)
}

test "a store with nothing turns every loan away, and one with the largest turns none" (
  sizes: List<u8>,
) {
  all = in_a_row(sizes.map(size => lending(F64(size))))
  expect all.loan_shortfall(0.0).is_near(sizes.sum(size => F64(size)), 1e-6)
  expect all.loan_shortfall(F64(sizes.max() else 0)) < 1e-6
}
