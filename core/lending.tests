fn loan(number: Int, units: Units = 0) -> Loan {
  Loan { id: LoanId(number), store: :store(1), units }
}

fn units_deeper_than(layers: [Layer], level: Int) -> F64 {
  layers.filter(layer => layer.depth > level).sum(layer => layer.units)
}

test "units that serve one loan after another are counted each time" {
  var lending = Lending()
  for number in 0..100 {
    lending.note_loan(loan(number), 3, 0.0)
    lending.note_end(LoanId(number))
  }

  lending.end_period(1.0, 200)
  expect lending.usage.asked == [3, 2, 1][..].map(depth => Layer { depth, units: 100.0 })
}

test "a loan needs more stock after withdrawals, and less after deposits" {
  (net_flow, depth, units) = each((0.0, 20, 20.0), (-2.0, 22, 20.0), (15.0, 5, 5.0))
  var lending = Lending()
  lending.note_loan(loan(1), 20, net_flow)
  lending.end_period(1.0, 200)
  expect lending.usage.asked[0].depth == depth
  expect units_deeper_than(lending.usage.asked, 0) == units
}

test "a withdrawal needs more stock while a loan is open" {
  var lending = Lending()
  lending.note_withdrawal(5, 0.0)
  lending.note_loan(loan(1), 20, 0.0)
  lending.note_withdrawal(3, 0.0)
  lending.end_period(1.0, 200)
  expect units_deeper_than(lending.usage.withdrawn, 20) == 3.0
  expect units_deeper_than(lending.usage.regardless, 0) == 3.0
}

test "a loan that has been open for a whole memory counts for just what it was handed" {
  var lending = Lending()
  lending.note_loan(loan(1, units: 4), 1000, 0.0)
  for _ in 0..=10 { lending.end_period(0.1, 10) }
  expect lending.usage.tied_up == 4.0 and units_deeper_than(lending.usage.overstayed, 0) == 1000.0
  expect lending.shadow.first_free(1) == [Part { tier: 0, from: 0, units: 1 }]

  lending.note_end(LoanId(1))
  lending.end_period(0.1, 10)
  expect lending.usage.tied_up == 0.0 and lending.usage.overstayed.is_empty()
}

test "loans that have stopped are forgotten" {
  var lending = Lending()
  for period in 0..300 {
    if period < 100 {
      lending.note_loan(loan(period), 50, 0.0)
      lending.note_end(LoanId(period))
    }

    lending.end_period(0.05, 20)
  }

  expect lending.usage.asked.is_empty()
}
