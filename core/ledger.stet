// Counts where every unit is: in the pool, in a store, in transit or on loan. No other module can
// change a count.

must only panic explicitly

// Bands are worked out in floats, which count exactly up to here.
pub const max_units = 1 << 53

pub type Units = Int where 0 <= it <= max_units

// Stores are numbered from 1, in the order that they were added.
pub type Place = pool | store(Int)

pub data Transfer { from: Place, to: Place, units: Units }

// Names a transfer that has been sent. A ledger never issues the same one twice.
pub type ShipmentId = distinct Int

// Names a loan. A ledger never issues the same one twice.
pub type LoanId = distinct Int

// `units` is how many the store handed out, which may be none.
pub data Loan { id: LoanId, store: Place, units: Units }

pub type Problem =
  | no_such_store(Place)
  | still_in_use(Place)
  | too_many_units
  | same_place
  | moves_nothing
  | not_enough(available: Units)
  | not_in_transit(ShipmentId)
  | not_open(LoanId)

pub Problem is Shown {
  fn text(self) -> Text {
    match self {
      :no_such_store(place) => "{place} isn't one of this reserve's stores"
      :still_in_use(place) => "{place} still has units, open loans or shipments in transit"
      :too_many_units => "a reserve can't hold more than {max_units} units in all"
      :same_place => "the two ends have to be different places"
      :moves_nothing => "a transfer needs at least one unit"
      :not_enough(available) => "the sender has only {available.with_noun("unit", "units")}"
      :not_in_transit(id) => "shipment {Int(id)} isn't in transit"
      :not_open(id) => "loan {Int(id)} isn't open"
    }
  }
}

// `level` is the units that a place has on hand, `incoming` is those in transit to it, and
// `on_loan` is those that it has lent.
pub data Stock { level: Units, incoming: Units = 0, on_loan: Units = 0 }

// `total` is what has been put in, less what has been withdrawn.
pub type Ledger {
  pub readonly total: Units,
  pub readonly stocks: Map<Place, Stock>,
  pub readonly in_transit: Map<ShipmentId, Transfer>,
  pub readonly loans: Map<LoanId, Loan>,
  last_store: Int,
  last_shipment: Int,
  last_loan: Int,
}
  // No unit is ever created or lost.
  claim @total
    == @stocks.values().sum(stock => stock.level)
      + @in_transit.values().sum(sent => sent.units)
      + @loans.values().sum(loan => loan.units)
  claim every place, stock in @stocks { stock.incoming == units_to(@in_transit.values(), place) }
  claim every place, stock in @stocks { stock.on_loan == units_lent(@loans.values(), place) }
  claim @stocks.has(:pool)
  claim every place, _ in @stocks { place is not :store(number) or number <= @last_store }
  claim every id, sent in @in_transit {
    Int(id) <= @last_shipment and @stocks.has(sent.from) and @stocks.has(sent.to)
  }
  claim every id, loan in @loans {
    loan.id == id and Int(id) <= @last_loan and loan.store != :pool and @stocks.has(loan.store)
  }

pub fn Ledger.new(pool: Units) -> Ledger {
  claim result.total == pool and result.held(:pool) == pool and result.in_transit.is_empty()
  claim every place: Place { result.stocks.has(place) == (place == :pool) }

  stocks = Map.of_pairs([(Place.pool, Stock { level: pool })])
  Ledger {
    total: pool,
    stocks,
    in_transit: Map(),
    loans: Map(),
    last_store: 0,
    last_shipment: 0,
    last_loan: 0,
  }
}

pub fn Ledger.open_store(edit self, level: Units) -> Place fails Problem {
  claim fails == (old @total + level > max_units)
  claim if fails { identical(self, old self) } else { @total == old @total + level }
  claim if succeeds {
    not (old @stocks).has(result) and only_changes(old self, self, result, level)
  }

  @total = Units.of(@total + level) else fail :too_many_units
  @last_store += 1
  @stocks[:store(@last_store)] = Stock { level }
  :store(@last_store)
}

// A shipment that has left a store keeps it open too, since it may turn back.
pub fn Ledger.close_store(edit self, place: Place) fails Problem {
  claim succeeds == (place != :pool and (old @stocks).has(place) and (old self).is_idle(place))
  claim if fails { identical(self, old self) } else { @total == old @total }
  claim if succeeds {
    not @stocks.has(place) and only_changes(old self, self, place, 0)
  }

  if place == :pool { fail :no_such_store(place) }
  if @stock(place).level > 0
      or @in_transit.any((_, sent) => sent.from == place or sent.to == place)
      or @loans.any((_, loan) => loan.store == place) {
    fail :still_in_use(place)
  }

  _ = @stocks.swap_remove(place)
}

pub fn Ledger.stock(self, place: Place) -> Stock fails Problem {
  @stocks.get(place) else fail :no_such_store(place)
}

pub fn Ledger.deposit(edit self, place: Place, units: Units) fails Problem {
  claim succeeds == ((old @stocks).has(place) and old @total + units <= max_units)
  claim if fails { identical(self, old self) } else { @total == old @total + units }
  claim if succeeds { only_changes(old self, self, place, units) }

  edit stock = @stocks.get(place) else fail :no_such_store(place)
  @total = Units.of(@total + units) else fail :too_many_units
  stock.level += units
}

// Hands out as many of the wanted units as the place has, and returns how many that is.
pub fn Ledger.withdraw(edit self, place: Place, wanted: Units) -> Units fails Problem {
  claim succeeds == (old @stocks).has(place)
  claim if fails { identical(self, old self) } else { @total == old @total - result }
  claim if succeeds {
    result == min(wanted, (old self).held(place)) and only_changes(old self, self, place, -result)
  }

  edit stock = @stocks.get(place) else fail :no_such_store(place)
  units = min(stock.level, wanted)
  stock.level -= units
  @total -= units
  units
}

// Opens a loan of as many of the wanted units as a store has on hand.
pub fn Ledger.lend(edit self, place: Place, wanted: Units) -> Loan fails Problem {
  claim succeeds == (place != :pool and (old @stocks).has(place))
  claim if fails { identical(self, old self) } else { @total == old @total }
  claim if succeeds {
    result.store == place and result.units == min(wanted, (old self).held(place))
  }

  claim if succeeds { only_changes(old self, self, place, -result.units) }
  claim if succeeds {
    not (old @loans).has(result.id) and @loans.get(result.id) == result
  }

  claim if succeeds { keeps_other_loans(old self, self, result.id) }

  if place == :pool { fail :no_such_store(place) }
  edit stock = @stocks.get(place) else fail :no_such_store(place)
  @last_loan += 1
  loan = Loan { id: LoanId(@last_loan), store: place, units: min(stock.level, wanted) }
  stock.level -= loan.units
  stock.on_loan += loan.units
  @loans[loan.id] = loan
  loan
}

// Gives a loan's units back to its store, and returns the loan.
pub fn Ledger.end_loan(edit self, id: LoanId) -> Loan fails Problem {
  claim succeeds == (old @loans).has(id)
  claim if fails { identical(self, old self) } else { @total == old @total }
  claim not @loans.has(id) and keeps_other_loans(old self, self, id)
  claim if succeeds {
    (old @loans).get(id) == result and only_changes(old self, self, result.store, result.units)
  }

  loan = @loans.swap_remove(id) else fail :not_open(id)
  edit stock = @stocks[loan.store]
  stock.on_loan -= loan.units
  stock.level += loan.units
  loan
}

// Takes a transfer's units from its sender, and puts them in transit.
pub fn Ledger.send(edit self, transfer: Transfer) -> ShipmentId fails Problem {
  claim succeeds == (old self).can_send(transfer)
  claim if fails { identical(self, old self) } else { @total == old @total }
  claim if succeeds { only_changes(old self, self, transfer.from, -transfer.units) }
  claim if succeeds {
    not (old @in_transit).has(result) and @in_transit.get(result) == transfer
  }

  claim if succeeds { keeps_other_shipments(old self, self, result) }

  available = @stock(transfer.from).level
  _ = @stock(transfer.to)
  if transfer.from == transfer.to { fail :same_place }
  if transfer.units == 0 { fail :moves_nothing }
  if transfer.units > available { fail :not_enough(available) }

  @last_shipment += 1
  id = ShipmentId(@last_shipment)
  @stocks[transfer.from].level -= transfer.units
  @stocks[transfer.to].incoming += transfer.units
  @in_transit[id] = transfer
  id
}

pub type Ending = arrived | turned_back

// Ends a shipment, and gives its units to the place where it ended.
pub fn Ledger.settle(edit self, id: ShipmentId, ending: Ending) fails Problem {
  claim succeeds == (old @in_transit).has(id)
  claim if fails { identical(self, old self) } else { @total == old @total }
  claim not @in_transit.has(id)
  claim keeps_other_shipments(old self, self, id)
  claim if (old @in_transit).get(id) is some(sent) {
    match ending {
      :arrived => only_changes(old self, self, sent.to, sent.units)
      :turned_back => only_changes(old self, self, sent.from, sent.units)
    }
  }

  transfer = @in_transit.swap_remove(id) else fail :not_in_transit(id)
  place = if ending is :arrived { transfer.to } else { transfer.from }
  @stocks[transfer.to].incoming -= transfer.units
  @stocks[place].level += transfer.units
}

// The claims are written in terms of these definitions.

pub spec fn units_to(transfers: [Transfer], place: Place) -> Int {
  transfers.sum(transfer => if transfer.to == place { transfer.units } else { 0 })
}

pub spec fn units_lent(loans: [Loan], place: Place) -> Int {
  loans.sum(loan => if loan.store == place { loan.units } else { 0 })
}

// The units that a place has on loan.
pub spec fn Ledger.lent(self, place: Place) -> Int { units_lent(@loans.values(), place) }

// The units that a place has on hand, or 0 if there's no such place.
pub spec fn Ledger.held(self, place: Place) -> Int { @stocks.get(place)?.level else 0 }

pub spec fn Ledger.can_send(self, transfer: Transfer) -> Bool {
  @stocks.has(transfer.to)
    and transfer.from != transfer.to
    and 0 < transfer.units <= @held(transfer.from)
}

// Whether a place has no units or open loans, and no shipment is in transit to it or from it.
pub spec fn Ledger.is_idle(self, place: Place) -> Bool {
  @held(place) == 0
    and every _, sent in @in_transit { sent.from != place and sent.to != place }
    and every _, loan in @loans { loan.store != place }
}

// Whether one place's level has moved by `change`, and every other level is as it was.
pub spec fn only_changes(before: Ledger, after: Ledger, place: Place, change: Int) -> Bool {
  every other: Place {
    after.held(other) == before.held(other) + if other == place { change } else { 0 }
  }
}

// Whether every shipment but this one is as it was, and no other has appeared.
pub spec fn keeps_other_shipments(before: Ledger, after: Ledger, id: ShipmentId) -> Bool {
  every other: ShipmentId {
    other == id or after.in_transit.get(other) == before.in_transit.get(other)
  }
}

// Whether every loan but this one is as it was, and no other has appeared.
pub spec fn keeps_other_loans(before: Ledger, after: Ledger, id: LoanId) -> Bool {
  every other: LoanId {
    other == id or after.loans.get(other) == before.loans.get(other)
  }
}

pub proof fn counts_within_total(ledger: Ledger, place: Place) {
  claim ledger.held(place) + units_to(ledger.in_transit.values(), place) + ledger.lent(place)
    <= ledger.total
}
