// The made-up caller that the tests share. It reports each period's calls, follows every proposal
// and adds up the bill.

import reserve {
  Costs, CycleLength, Learning, LoanId, Place, Reserve, Route, ShipmentId, Transfer, Units,
}

pub type Call =
  | withdraw(Int)
  | deposit(Int)
  // A loan of 0 periods ends at once. Any other ends at the start of a later period.
  | lend(wanted: Int, periods: Int)
  // Deposits what a withdrawal was handed, if there has been one this many before the latest.
  | give_back(ago: Int)

// A store's calls in each period, the level that it starts at, and what's declared for it. Nothing
// is charged for the first `unpaid` periods.
pub data Site {
  history: List<List<Call>>,
  level: Int,
  unpaid: Int = 200,
  cycle: CycleLength = 1,
  capacity: Units? = none,
  learning: Learning = Learning {},
}

// Periods are numbered from 1.
pub fn Site.new(calls: fn(Int) -> List<Call>, level: Int = 0, periods: Size = 1200) -> Site {
  Site { history: List.filled_by(periods, i => calls(i + 1)), level }
}

// `trips` are those to or from the pool.
pub data Bill { held: Int = 0, trips: Int = 0, turned_away: Int = 0 }

pub fn Bill.cost(self, costs: Costs) -> F64 {
  costs.holding * F64(@held) + costs.trip * F64(@trips) + costs.shortage * F64(@turned_away)
}

fn total(bills: [Bill]) -> Bill {
  Bill {
    held: bills.sum(bill => bill.held),
    trips: bills.sum(bill => bill.trips),
    turned_away: bills.sum(bill => bill.turned_away),
  }
}

// What the caller knows of one store.
data Account {
  site: Site,
  costs: Costs,
  // What each withdrawal was handed.
  handed: List<Int> = [],
  // The bill of the period that's under way, and of each earlier one that was charged.
  current: Bill = Bill {},
  bills: List<Bill> = [],
  forced: Bill = Bill {},
}

pub type Caller {
  pub network: Reserve,
  accounts: Map<Place, Account> = Map(),
  // Any route between the first two stores, and what has been charged for it.
  route: Route?,
  route_cost: F64 = 0.0,
  // The load of every pair, even in the periods that aren't charged.
  pub readonly pairs: List<Units> = [],
  // The periods that have ended, and what's due in later ones.
  now: Size = 0,
  ending: Map<Int, List<LoanId>> = Map(),
  arriving: Map<Int, List<ShipmentId>> = Map(),
}

const ample = 1_000_000_000

// The stores are numbered from 1, in this order.
pub fn Caller.new(stores: [(Site, Costs)], pool: Units = ample, route: Route? = none) -> Caller {
  var caller = Caller { network: Reserve(pool), route }
  for (site, costs) in stores {
    place = caller.network.add_store(costs, site.level, site.learning)
    caller.network.set_cycle(place, site.cycle)
    if site.capacity is some(capacity) { caller.network.set_capacity(place, capacity) }
    caller.accounts[place] = Account { site, costs }
  }

  if route is some(open) { caller.network.connect(:store(1), :store(2), open) }
  caller
}

// A caller who has played this site's whole history, at the reserve's only store.
pub fn Site.run(self, costs: Costs, pool: Units = ample) -> Caller {
  var caller = Caller([(self, costs)], pool)
  for _ in @history { _ = caller.play() }
  caller
}

pub fn Site.cost(self, costs: Costs) -> F64 { @run(costs).cost() }

// Plays the next period, and returns its proposals. A history that has ended starts again.
pub fn Caller.play(edit self) -> List<Transfer> {
  for id in @ending.swap_remove(@now) else [] { @network.end_loan(id) }
  places = @accounts.keys()
  for place in places {
    history = @accounts[place].site.history
    calls = copy history[@now % history.size]
    for call in calls { @report(place, call) }
  }

  @network.end_period()
  proposals = @network.propose()
  for transfer in proposals { @send(transfer) }
  for place in places { @expect_within_capacity(place) }
  for id in @arriving.swap_remove(@now) else [] { @network.receive(id) }
  for place in places { @charge(place) }
  @now += 1
  proposals
}

fn Caller.report(edit self, place: Place, call: Call) {
  edit account = @accounts[place]
  match call {
    :withdraw(wanted) => {
      units = @network.withdraw(place, wanted)
      account.current.turned_away += wanted - units
      account.handed.push(units)
    }
    :deposit(units) => @network.deposit(place, units)
    :lend(wanted, periods) => {
      loan = @network.lend(place, wanted)
      account.current.turned_away += wanted - loan.units
      if periods == 0 {
        @network.end_loan(loan.id)
      } else {
        @ending.get_or_insert(@now + periods, []).push(loan.id)
      }
    }
    :give_back(ago) => if account.handed.get(account.handed.size - 1 - ago) is some(units) {
      @network.deposit(place, units)
    }
  }
}

fn Caller.send(edit self, transfer: Transfer) {
  edit account = @accounts[if transfer.from == :pool { transfer.to } else { transfer.from }]
  var lead_time = account.costs.lead_time
  if transfer.from == :pool or transfer.to == :pool {
    account.current.trips += 1
  } else {
    route = @route else panic("only connected stores are paired")
    lead_time = route.lead_time
    @pairs.push(transfer.units)
    if @now >= account.site.unpaid { @route_cost += route.cost }
  }

  @arriving.get_or_insert(@now + lead_time, []).push(@network.send(transfer))
}

// This holds once the proposals have been sent, though what arrives may take a store over again.
fn Caller.expect_within_capacity(self, place: Place) {
  if @accounts[place].site.capacity is some(capacity) {
    expect @network.band(place).ceiling <= capacity and @network.stock(place).level <= capacity
  }
}

fn Caller.charge(edit self, place: Place) {
  edit account = @accounts[place]
  stock = @network.stock(place)
  held = stock.level + stock.on_loan + stock.incoming
  bill = Bill { ..replace(edit account.current, Bill {}), held }
  if @now < account.site.unpaid { return }

  account.bills.push(bill)
  beyond = stock.on_loan - @network.band(place).return_level
  if beyond > 0 {
    account.forced.held += beyond
    account.forced.trips += bill.trips
  }
}

// A store's bill for each period that was charged.
pub fn Caller.bills(self, place: Place) -> List<Bill> { @accounts[place].bills }

// What all the stores have been charged for.
pub fn Caller.bill(self) -> Bill { total(@accounts.map((_, account) => total(account.bills))) }

pub fn Caller.cost(self) -> F64 {
  @accounts.map((_, account) => total(account.bills).cost(account.costs)).sum() + @route_cost
}

// The part of that for units that were on loan when a store wanted to return them: their holding,
// and the returns that had to go without them.
pub fn Caller.forced_cost(self) -> F64 {
  @accounts.map((_, account) => account.forced.cost(account.costs)).sum()
}
