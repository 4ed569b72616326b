// Stores that get a rare large deposit or withdrawal, beside their everyday flows and loans.

import reserve { Costs }
import ./borrowers { Bill, Borrower, Call }

const usual = Costs { trip: 60.0, holding: 0.1, shortage: 15.0, lead_time: 2 }

fn bill_of(borrower: Borrower, costs: Costs) -> Bill {
  borrower.run(costs, pool: 1_000_000_000).bill
}

// A call that's made in about one period of so many, at uneven times.
fn once_in(apart: Int, period: Int, call: Call) -> List<Call> {
  if period * period * period % 1013 % apart == 0 { [call] } else { [] }
}

// Keeping 5 costs 1,160.
test "a store that gets a rare large deposit keeps just enough for its loans" {
  (lead_time, units) = each((10, 5000), (2, 5000), (2, 500))
  costs = Costs { ..usual, lead_time }
  bill = bill_of(Borrower(period => once_in(100, period, :deposit(units)) + [:lend(5, 0)]), costs)
  expect bill.turned_away <= 50
  expect bill.cost(costs) <= 3500.0
}

// The best fixed bands cost 5,929 and 5,150.
test "a store that gets a rare large deposit keeps enough for its withdrawals" {
  (costs, units, limit) =
    each((Costs { ..usual, shortage: 100.0, lead_time: 10 }, 5000, 12_000.0), (usual, 1000, 9000.0))

  borrower = Borrower(period => [Call.withdraw(1)] + once_in(30, period, :deposit(units)))
  expect bill_of(borrower, costs).cost(costs) <= limit
}

// The band for its withdrawals alone costs 16,893.
test "a depot whose opening stock is reported as a deposit is still refilled" {
  depot = Borrower(period => [:deposit(if period == 1 { 100_000 } else { 0 }), :withdraw(10)])
  bill = bill_of(Borrower { ..depot, unpaid: 10 }, usual)
  expect bill.turned_away <= 200
  expect bill.cost(usual) <= 50_000.0
}
