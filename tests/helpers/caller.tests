// A made-up caller of the package, and what it pays.

import reserve { Costs, CycleLength, Learning, LoanId, Reserve, ShipmentId, Units }

// A loan of 0 periods ends at once. Any other ends at the start of a later period.
pub type Call = lend(wanted: Int, periods: Int) | withdraw(Int) | deposit(Int)

// A store's calls in each period, the level that it starts at, and the cycle and the capacity that
// are declared for it. Nothing is charged for the first `unpaid` periods.
pub data Site {
  history: List<List<Call>>,
  level: Int,
  unpaid: Int = 200,
  cycle: CycleLength = 1,
  capacity: Units? = none,
}

// Periods are numbered from 1.
pub fn Site.new(calls: fn(Int) -> List<Call>, level: Int = 0, periods: Size = 1200) -> Site {
  Site { history: List.filled_by(periods, i => calls(i + 1)), level }
}

pub data Bill { held: Int = 0, trips: Int = 0, turned_away: Int = 0 }

pub fn Bill.cost(self, costs: Costs) -> F64 {
  costs.holding * F64(@held) + costs.trip * F64(@trips) + costs.shortage * F64(@turned_away)
}

// `forced` is the part of the bill for units that were on loan when the store wanted to return
// them: their holding, and the returns that had to go without them.
pub data Run { bill: Bill, forced: Bill, network: Reserve }

// Follows every proposal, and checks that they keep the store within any capacity. The store is the
// reserve's first.
pub fn Site.run(
  self,
  costs: Costs,
  pool: Int = 1_000_000,
  learning: Learning = Learning {},
) -> Run {
  var network = Reserve(pool), bill = Bill {}, forced = Bill {}
  var ending = Map<Int, List<LoanId>>(), arriving = Map<Int, List<ShipmentId>>()
  store = network.add_store(costs, @level, learning)
  network.set_cycle(store, @cycle)
  if @capacity is some(capacity) { network.set_capacity(store, capacity) }
  for now, calls in @history {
    if now == @unpaid { (bill, forced) = (Bill {}, Bill {}) }
    for id in ending.swap_remove(now) else [] { network.end_loan(id) }
    for call in calls {
      match call {
        :lend(wanted, periods) => {
          loan = network.lend(store, wanted)
          bill.turned_away += wanted - loan.units
          if periods == 0 {
            network.end_loan(loan.id)
          } else {
            ending.get_or_insert(now + periods, []).push(loan.id)
          }
        }
        :withdraw(wanted) => bill.turned_away += wanted - network.withdraw(store, wanted)
        :deposit(units) => network.deposit(store, units)
      }
    }

    network.end_period()
    beyond = max(network.stock(store).on_loan - network.band(store).return_level, 0)
    forced.held += beyond
    for transfer in network.propose() {
      arriving.get_or_insert(now + costs.lead_time, []).push(network.send(transfer))
      bill.trips += 1
      if beyond > 0 { forced.trips += 1 }
    }

    if @capacity is some(capacity) {
      expect network.band(store).ceiling <= capacity and network.stock(store).level <= capacity
    }

    for id in arriving.swap_remove(now) else [] { network.receive(id) }
    stock = network.stock(store)
    bill.held += stock.level + stock.on_loan + stock.incoming
  }

  Run { bill, forced, network }
}

pub fn Site.cost(self, costs: Costs) -> F64 { @run(costs).bill.cost(costs) }
