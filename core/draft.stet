// A list of proposals that's being drawn up. It only accepts a transfer that keeps the rules, so
// the code that chooses transfers is free to change.

import ./ledger { Ledger, Place, Stock, Transfer, Units, units_to }
import ./rationing { Request }
import ./rules {
  all_needs, does_no_harm, each_is_called_for, expected_at, is_called_for, is_whole, left_at,
  need_at, needs_shrink, owned_at, pool_is_ample, units_from,
}
import ./store { Store }

pub type Draft {
  pub readonly ledger: read Ledger,
  pub readonly stores: read Map<Place, Store>,
  pub readonly transfers: List<Transfer>,
  // What `transfers` take from each place, and bring to each store.
  taken: Map<Place, Units>,
  brought: Map<Place, Units>,
}
  claim every place: Place { (@taken.get(place) else 0) == units_from(@transfers, place) }
  claim every place, _ in @stores { (@brought.get(place) else 0) == units_to(@transfers, place) }
  claim is_whole(@ledger, @stores)
  claim every place: Place { left_at(@ledger, @transfers, place) >= 0 }
  claim every transfer in @transfers { @ledger.can_send(transfer) }
  claim each_is_called_for(@ledger, @stores, @transfers)
  claim every place, store in @stores { does_no_harm(@ledger, @transfers, place, store.band) }
  claim if pool_is_ample(@ledger, @stores) {
    all_needs(@ledger, @stores, @transfers) <= left_at(@ledger, @transfers, :pool)
  }

pub fn Draft.new(ledger: Ledger, stores: Map<Place, Store>) -> Draft {
  proved require is_whole(ledger, stores)

  Draft { ledger, stores, transfers: [], taken: Map(), brought: Map() }
}

// What a place has left on hand once the proposals so far have been sent.
pub fn Draft.left(self, place: Place) -> Units {
  proved require @ledger.stocks.has(place)
  claim result == left_at(@ledger, @transfers, place)

  @stock(place).level - (@taken.get(place) else 0)
}

// The same, with what it has on loan.
pub fn Draft.owned(self, place: Place) -> Units {
  proved require @ledger.stocks.has(place)
  claim result == owned_at(@ledger, @transfers, place)

  @left(place) + @stock(place).on_loan
}

// What a store will own once those, and all that's in transit, have arrived.
pub fn Draft.expected(self, place: Place) -> Int {
  proved require @stores.has(place)
  claim result == expected_at(@ledger, @transfers, place)

  @owned(place) + @stock(place).incoming + (@brought.get(place) else 0)
}

// What would bring a store down to its return level, or 0 if it isn't over its ceiling.
pub fn Draft.surplus(self, place: Place) -> Units {
  proved require @stores.has(place)

  band = @store(place).band
  if @owned(place) <= band.ceiling { return 0 }
  min(@expected(place) - band.return_level, @most_from(place))
}

// Units on loan can't be sent. Nor can those that are on their way, so a store keeps its floor
// until they come.
fn Draft.most_from(self, place: Place) -> Int {
  proved require @stores.has(place)

  min(@left(place), @owned(place) - @store(place).band.floor)
}

// What would bring a store up to its return level, or 0 if it won't be under its floor.
pub fn Draft.need(self, place: Place) -> Units {
  proved require @stores.has(place)
  claim result == need_at(@ledger, @stores, @transfers, place)

  band = @store(place).band
  expected = @expected(place)
  if expected < band.floor { band.return_level - expected } else { 0 }
}

// Whether what's left of the pool can't meet every need.
pub fn Draft.is_short(self) -> Bool {
  claim result == (@all_needs() > left_at(@ledger, @transfers, :pool))

  @stores.keys().sum(place => i128(@need(place))) > @left(:pool)
}

// The most that can go from a full store to a low one without pushing either through its band.
pub fn Draft.most_between(self, from: Place, to: Place) -> Units {
  proved require @stores.has(from) and @stores.has(to)

  if @surplus(from) == 0 or @need(to) == 0 { return 0 }

  // A store that has no ceiling yet would otherwise look like a free place to leave anything.
  receiver = @store(to)
  top = if receiver.is_warming_up() { receiver.band.return_level } else { receiver.band.ceiling }
  min(@most_from(from), top - @expected(to))
}

pub fn Draft.request(self, place: Place) -> Request {
  proved require @stores.has(place)

  store = @store(place)
  to_floor = max(store.band.floor - @expected(place), 0)
  need = @need(place)
  uses = if need == 0 { 1.0 } else { store.forecast().uses_of(need, @expected(place)) }
  Request { need, to_floor, costs: store.costs, uses }
}

pub fn Draft.add(edit self, transfer: Transfer) {
  proved require is_called_for(@ledger, @stores, @transfers, transfer)
  claim @transfers == old @transfers + [transfer]

  proof needs_shrink(@ledger, @stores, @transfers, transfer)
  @transfers.push(transfer)
  @taken.get_or_insert(transfer.from, 0) += transfer.units
  if transfer.to != :pool { @brought.get_or_insert(transfer.to, 0) += transfer.units }
}

pub fn Draft.store(self, place: Place) -> read Store {
  proved require @stores.has(place)

  @stores[place]
}

fn Draft.stock(self, place: Place) -> Stock {
  proved require @ledger.stocks.has(place)

  @ledger.stocks[place]
}

// The claims of the code that chooses transfers are written in terms of these.

pub spec fn Draft.all_needs(self) -> Int { all_needs(@ledger, @stores, @transfers) }

pub spec fn Draft.began_ample(self) -> Bool { pool_is_ample(@ledger, @stores) }

pub spec fn Draft.has_need(self, place: Place, need: Int) -> Bool {
  @stores.has(place) and need_at(@ledger, @stores, @transfers, place) == need
}

pub spec fn Draft.will_reach_floor(self, place: Place) -> Bool {
  @stores.get(place) is some(store) and expected_at(@ledger, @transfers, place) >= store.band.floor
}

pub spec fn Draft.meets_every_need(self) -> Bool {
  every place, _ in @stores { @will_reach_floor(place) }
}
