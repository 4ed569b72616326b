// Made-up callers who report their loans, and what they pay.

import random
import reserve { Costs, CycleLength, Learning, LoanId, Reserve, ShipmentId, Units, max_units }

// A loan of 0 periods ends at once. Any other ends at the start of a later period.
pub type Call = lend(wanted: Int, periods: Int) | withdraw(Int) | deposit(Int)

// A store's calls in each period, the level that it starts at, and the cycle and the capacity that
// are declared for it. Nothing is charged for the first `unpaid` periods.
pub data Borrower {
  history: List<List<Call>>,
  level: Int,
  unpaid: Int = 200,
  cycle: CycleLength = 1,
  capacity: Units? = none,
}

// Periods are numbered from 1.
pub fn Borrower.new(
  calls: fn(Int) -> List<Call>,
  level: Int = 0,
  periods: Size = 1200,
) -> Borrower {
  Borrower { history: List.filled_by(periods, i => calls(i + 1)), level }
}

pub data Bill { held: Int = 0, trips: Int = 0, turned_away: Int = 0 }

pub fn Bill.cost(self, costs: Costs) -> F64 {
  costs.holding * F64(@held) + costs.trip * F64(@trips) + costs.shortage * F64(@turned_away)
}

// `forced` is the part of the bill for units that were on loan when the store wanted to return
// them: their holding, and the returns that had to go without them.
pub data Run { bill: Bill, forced: Bill, network: Reserve }

// Follows every proposal, and checks that they keep the store within any capacity. The store is the
// reserve's first.
pub fn Borrower.run(
  self,
  costs: Costs,
  pool: Int = 1_000_000,
  learning: Learning = Learning {},
) -> Run {
  var network = Reserve(pool), bill = Bill {}, forced = Bill {}
  var ending = Map<Int, List<LoanId>>(), arriving = Map<Int, List<ShipmentId>>()
  store = network.add_store(costs, @level, learning)
  network.set_cycle(store, @cycle)
  if @capacity is some(capacity) { network.set_capacity(store, capacity) }
  for now, calls in @history {
    if now == @unpaid { (bill, forced) = (Bill {}, Bill {}) }
    for id in ending.swap_remove(now) else [] { network.end_loan(id) }
    for call in calls {
      match call {
        :lend(wanted, periods) => {
          loan = network.lend(store, wanted)
          bill.turned_away += wanted - loan.units
          if periods == 0 {
            network.end_loan(loan.id)
          } else {
            ending.get_or_insert(now + periods, []).push(loan.id)
          }
        }
        :withdraw(wanted) => bill.turned_away += wanted - network.withdraw(store, wanted)
        :deposit(units) => network.deposit(store, units)
      }
    }

    network.end_period()
    beyond = max(network.stock(store).on_loan - network.band(store).return_level, 0)
    forced.held += beyond
    for transfer in network.propose() {
      arriving.get_or_insert(now + costs.lead_time, []).push(network.send(transfer))
      bill.trips += 1
      if beyond > 0 { forced.trips += 1 }
    }

    if @capacity is some(capacity) {
      expect network.band(store).ceiling <= capacity and network.stock(store).level <= capacity
    }

    for id in arriving.swap_remove(now) else [] { network.receive(id) }
    stock = network.stock(store)
    bill.held += stock.level + stock.on_loan + stock.incoming
  }

  Run { bill, forced, network }
}

pub fn Borrower.cost(self, costs: Costs) -> F64 { @run(costs).bill.cost(costs) }

data Levels { floor: Int, back: Int, ceiling: Int }

// The same calls at a store with a fixed band and an endless pool. This is written from the meaning
// of a loan and of a band, and shares nothing with the package.
fn Borrower.with_band(self, band: Levels, lead_time: Int) -> Bill {
  var level = band.back, on_loan = 0, incoming = 0, bill = Bill {}
  var ending = List.filled(@history.size, 0), arriving = List.filled(@history.size + lead_time, 0)
  for now, calls in @history {
    if now == @unpaid { bill = Bill {} }
    level += ending[now]
    on_loan -= ending[now]
    for call in calls {
      match call {
        :lend(wanted, periods) => {
          units = min(wanted, level)
          bill.turned_away += wanted - units
          if periods > 0 {
            level -= units
            on_loan += units
            if now + periods < ending.size { ending[now + periods] += units }
          }
        }
        :withdraw(wanted) => {
          bill.turned_away += max(wanted - level, 0)
          level = max(level - wanted, 0)
        }
        :deposit(units) => level += units
      }
    }

    owned = level + on_loan
    if owned + incoming < band.floor {
      arriving[now + lead_time] = band.back - owned - incoming
      incoming = band.back - owned
      bill.trips += 1
    } else if owned > band.ceiling and level > 0 {
      level = max(max(band.back - incoming, band.floor) - on_loan, 0)
      bill.trips += 1
    }

    level += arriving[now]
    incoming -= arriving[now]
    bill.held += level + on_loan + incoming
  }

  bill
}

const moves = [(1, 0, 0), (0, 1, 0), (0, 0, 1), (1, 1, 0), (0, 1, 1), (1, 1, 1)]

// The least that a fixed band is found to cost in hindsight, within any capacity. The search tries
// stocks of every scale, and then moves the best band's levels while that helps.
pub fn Borrower.least_cost(self, costs: Costs) -> F64 {
  most = @capacity else max_units
  var band = Levels { floor: 0, back: 0, ceiling: 0 }, least = F64.infinity()
  for stock in [0] + List.filled_by(18, doublings => 1 << doublings) {
    for room in [0, 100] {
      start = Levels {
        floor: min(stock, most),
        back: min(stock + room, most),
        ceiling: min(stock + 2 * room, most),
      }

      cost = @with_band(start, costs.lead_time).cost(costs)
      if cost < least { (band, least) = (start, cost) }
    }
  }

  var step = max(band.ceiling / 2, 1)
  while step > 0 {
    before = least
    for (floor, back, ceiling) in moves {
      for by in [step, -step] {
        moved = Levels {
          floor: band.floor + by * floor,
          back: band.back + by * back,
          ceiling: band.ceiling + by * ceiling,
        }

        if not 0 <= moved.floor <= moved.back <= moved.ceiling <= most { continue }
        cost = @with_band(moved, costs.lead_time).cost(costs)
        if cost < least { (band, least) = (moved, cost) }
      }
    }

    if least >= 0.99 * before { step /= 2 }
  }

  least
}

// A kind of loan that a caller keeps asking for. With `is_steady` they come like clockwork, and
// otherwise their times, sizes and lengths vary about these means.
pub data Habit { size: LoanSize, pace: Pace, length: Length, is_steady: Bool }

pub table LoanSize | units: Int {
  single           | 1
  few              | 4
  many             | 30
  huge             | 500
}

pub table Pace | apart: Int | together: Int {
  rare         | 40         | 1
  occasional   | 5          | 1
  regular      | 1          | 1
  busy         | 1          | 12
}

pub table Length | periods: Int {
  instant        | 0
  brief          | 2
  long           | 20
  very_long      | 80
}

fn Habit.calls(self, period: Int, edit rng: random.Rng) -> List<Call> {
  (units, periods) = (@size.units, @length.periods)
  if @is_steady {
    count = if period % @pace.apart == 0 { @pace.together } else { 0 }
    return List.filled(count, Call.lend(units, periods))
  }

  count = if rng.below(@pace.apart) == 0 { rng.between(1, 2 * @pace.together - 1) } else { 0 }
  List.filled_by(count, _ => Call.lend(rng.between(1, 2 * units - 1), rng.between(0, 2 * periods)))
}

// A period's withdrawal, and the deposit that follows it.
pub type Flows = still | draining | draining_fast | filling | wandering | dipping

fn Flows.draw(self, edit rng: random.Rng) -> (Int, Int) {
  match self {
    :still => (0, 0)
    :draining => (2, 0)
    :draining_fast => (rng.below(60), 0)
    :filling => (rng.below(3), rng.below(7))
    :wandering => (rng.below(20), rng.below(20))
    :dipping => (50, 50)
  }
}

// When a period's loans are asked for, beside its withdrawal and its deposit.
pub type Timing = before | between | after

// The loans repeat within a store's memory, so by the time that it's charged it has seen them all.
pub fn Borrower.with_habits(habits: [Habit], flows: Flows, timing: Timing, level: Int) -> Borrower {
  var rng = random.new(7)
  loans = List.filled_by(160, period => habits.flat_map(habit => habit.calls(period, edit rng)))
  history = List.filled_by(1600, period => {
    (wanted, deposited) = flows.draw(edit rng)
    calls = [Call.withdraw(wanted), Call.deposit(deposited)]
    copy calls[..Int(timing)] + loans[period % loans.size] + calls[Int(timing)..]
  })

  Borrower { history, level, unpaid: 600 }
}
