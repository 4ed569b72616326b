// Made-up callers who report their loans, and what they pay.

import reserve { Costs, Learning, LoanId, Reserve, ShipmentId }

// A loan of 0 periods ends at once. Any other ends at the start of a later period.
pub type Call = lend(wanted: Int, periods: Int) | withdraw(Int) | deposit(Int)

// A store's calls in each period, and the level that it starts at. Nothing is charged for the first
// `unpaid` periods.
pub data Borrower { history: List<List<Call>>, level: Int, unpaid: Int = 200 }

// Periods are numbered from 1.
pub fn Borrower.new(calls: fn(Int) -> List<Call>, level: Int = 0, periods: Size = 1200) -> Borrower {
  Borrower { history: List.filled_by(periods, i => calls(i + 1)), level }
}

pub data Bill { held: Int = 0, trips: Int = 0, turned_away: Int = 0 }

pub fn Bill.cost(self, costs: Costs) -> F64 {
  costs.holding * F64(@held) + costs.trip * F64(@trips) + costs.shortage * F64(@turned_away)
}

pub data Run { bill: Bill, network: Reserve }

// Follows every proposal. The store is the reserve's first.
pub fn Borrower.run(self, costs: Costs, pool: Int = 1_000_000, learning: Learning = Learning {}) -> Run {
  var network = Reserve(pool), bill = Bill {}
  var ending = Map<Int, List<LoanId>>(), arriving = Map<Int, List<ShipmentId>>()
  store = network.add_store(costs, @level, learning)
  for now, calls in @history {
    if now == @unpaid { bill = Bill {} }
    for id in ending.swap_remove(now) else [] { network.end_loan(id) }
    for call in calls {
      match call {
        :lend(wanted, periods) => {
          loan = network.lend(store, wanted)
          bill.turned_away += wanted - loan.units
          if periods == 0 {
            network.end_loan(loan.id)
          } else {
            ending.get_or_insert(now + periods, []).push(loan.id)
          }
        }
        :withdraw(wanted) => bill.turned_away += wanted - network.withdraw(store, wanted)
        :deposit(units) => network.deposit(store, units)
      }
    }

    network.end_period()
    for transfer in network.propose() {
      arriving.get_or_insert(now + costs.lead_time, []).push(network.send(transfer))
      bill.trips += 1
    }

    for id in arriving.swap_remove(now) else [] { network.receive(id) }
    stock = network.stock(store)
    bill.held += stock.level + stock.on_loan + stock.incoming
  }

  Run { bill, network }
}

pub fn Borrower.cost(self, costs: Costs) -> F64 { @run(costs).bill.cost(costs) }
