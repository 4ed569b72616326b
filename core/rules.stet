// The rules that a list of proposals has to keep. Only claims use these, and none of them runs.

import ./band { Band }
import ./ledger { Ledger, Place, Transfer, Units, units_to }
import ./store { Route, Store, route_between }

// Whether every store is in the ledger, and every route leads to a store.
pub spec fn is_whole(ledger: Ledger, stores: Map<Place, Store>) -> Bool {
  every place, store in stores {
    place != :pool and ledger.stocks.has(place) and every to, _ in store.routes { stores.has(to) }
  }
}

pub spec fn units_from(transfers: [Transfer], place: Place) -> Int {
  transfers.sum(transfer => if transfer.from == place { transfer.units } else { 0 })
}

// What a place has left on hand once the proposals have been sent.
pub spec fn left_at(ledger: Ledger, proposals: [Transfer], place: Place) -> Int {
  ledger.held(place) - units_from(proposals, place)
}

// The same, with what it has on loan. That counts toward its band.
pub spec fn owned_at(ledger: Ledger, proposals: [Transfer], place: Place) -> Int {
  left_at(ledger, proposals, place) + ledger.lent(place)
}

// What a place will own once those, and all that's in transit, have arrived.
pub spec fn expected_at(ledger: Ledger, proposals: [Transfer], place: Place) -> Int {
  pending = units_to(ledger.in_transit.values(), place) + units_to(proposals, place)
  owned_at(ledger, proposals, place) + pending
}

pub spec fn is_inside(band: Band, level: Int) -> Bool { band.floor <= level <= band.ceiling }

// Whether `next` may follow the earlier proposals. It can be sent, it takes only from a store
// that's over its ceiling, it brings only to one that will be under its floor, and it moves neither
// past the far side of its band. Refills, returns and pairs then each have a rule of their own.
pub spec fn is_called_for(
  ledger: Ledger,
  stores: Map<Place, Store>,
  earlier: [Transfer],
  next: Transfer,
) -> Bool {
  owned = owned_at(ledger, earlier, next.from)
  expected = expected_at(ledger, earlier, next.to)
  can_spare = stores.get(next.from) is some(sender)
    and owned > sender.band.ceiling
    and owned - next.units >= sender.band.floor
  has_need = stores.get(next.to) is some(receiver)
    and expected < receiver.band.floor
    and expected + next.units <= receiver.band.ceiling

  next.from != next.to
    and 0 < next.units <= left_at(ledger, earlier, next.from)
    and (next.from == :pool or can_spare)
    and (next.to == :pool or has_need)
    and (next.from != :pool or is_right_refill(ledger, stores, earlier, next))
    and (next.to != :pool or is_right_return(ledger, stores, earlier, next))
    and (next.from == :pool or next.to == :pool or is_right_pair(ledger, stores, earlier, next))
}

// A refill brings a store up to its return level, and stops short only if the pool isn't ample.
spec fn is_right_refill(
  ledger: Ledger,
  stores: Map<Place, Store>,
  earlier: [Transfer],
  next: Transfer,
) -> Bool {
  store = stores.get(next.to) else return false
  after = expected_at(ledger, earlier, next.to) + next.units
  after == store.band.return_level
    or after < store.band.return_level and not pool_is_ample(ledger, stores)
}

// A return brings a store down to its return level. It stops short only to leave the store its
// floor until pending transfers arrive, or because the rest is on loan.
spec fn is_right_return(
  ledger: Ledger,
  stores: Map<Place, Store>,
  earlier: [Transfer],
  next: Transfer,
) -> Bool {
  store = stores.get(next.from) else return false
  after = expected_at(ledger, earlier, next.from) - next.units
  keeps_just_its_floor = owned_at(ledger, earlier, next.from) - next.units == store.band.floor
  gives_all_on_hand = next.units == left_at(ledger, earlier, next.from)
  after == store.band.return_level
    or after > store.band.return_level and (keeps_just_its_floor or gives_all_on_hand)
}

// A pair follows a route, and is cheaper than the pool. It may count a wait for the pool to be
// restocked only if the pool can't meet every need, and no longer than the sender's
// units would take to get there.
pub spec fn is_right_pair(
  ledger: Ledger,
  stores: Map<Place, Store>,
  earlier: [Transfer],
  next: Transfer,
) -> Bool {
  opaque

  route = route_between(stores, next.from, next.to) else return false
  sender = stores.get(next.from) else return false
  receiver = stores.get(next.to) else return false
  start = Units.of(expected_at(ledger, earlier, next.to)) else return false
  trips = trip_spared(sender, expected_at(ledger, earlier, next.from) - next.units)
    + trip_spared(receiver, start + next.units)
  refill = F64(receiver.costs.lead_time)
  longest_delay = if pool_is_ample(ledger, stores) { 0 } else { max(sender.costs.lead_time, 1) }

  any delay in 0..=longest_delay {
    beats_pool(route, trips, receiver, start, F64(delay) + refill)
  }
}

// The most that's saved by leaving a store at this level. Outside its band, it still needs a trip.
pub spec fn trip_spared(store: Store, level: Int) -> F64 {
  if is_inside(store.band, level) { store.costs.trip } else { 0.0 }
}

// Whether a route costs less than the trips that it spares. Only one that's faster than the pool
// may add the shortages that the receiver is expected to avoid. Those estimates always return, as
// `shortfall` claims.
pub spec fn beats_pool(
  route: Route,
  trips: F64,
  receiver: Store,
  start: Units,
  pool_wait: F64,
) -> Bool {
  opaque

  wait = F64(route.lead_time)
  if route.cost < trips { return true }
  if wait >= pool_wait { return false }
  if receiver.forecast().shortfall(start, pool_wait) returns by_pool {
    if receiver.forecast().shortfall(start, wait) returns direct {
      trips - route.cost + receiver.costs.shortage * (by_pool - direct) > 0.0
    }
  }
}

pub spec fn each_is_called_for(
  ledger: Ledger,
  stores: Map<Place, Store>,
  proposals: [Transfer],
) -> Bool {
  every i, next in proposals { is_called_for(ledger, stores, proposals[..i], next) }
}

// What the proposals do to one store, taken together. It's left alone, or it only gives and keeps
// at least its floor, or it only gets and ends up no higher than its ceiling.
pub spec fn does_no_harm(ledger: Ledger, proposals: [Transfer], place: Place, band: Band) -> Bool {
  gives = units_from(proposals, place) > 0
  gets = units_to(proposals, place) > 0
  without = expected_at(ledger, [], place)

  (not gives or without > band.ceiling and owned_at(ledger, proposals, place) >= band.floor)
    and (not gets or without < band.floor and expected_at(ledger, proposals, place) <= band.ceiling)
}

// What would bring a store up to its return level, or 0 if it won't be under its floor.
pub spec fn need_at(
  ledger: Ledger,
  stores: Map<Place, Store>,
  proposals: [Transfer],
  place: Place,
) -> Int {
  store = stores.get(place) else return 0
  expected = expected_at(ledger, proposals, place)
  if expected < store.band.floor { store.band.return_level - expected } else { 0 }
}

pub spec fn all_needs(ledger: Ledger, stores: Map<Place, Store>, proposals: [Transfer]) -> Int {
  stores.keys().sum(place => need_at(ledger, stores, proposals, place))
}

// Whether the pool can meet every need, before anything is proposed.
pub spec fn pool_is_ample(ledger: Ledger, stores: Map<Place, Store>) -> Bool {
  all_needs(ledger, stores, []) <= ledger.held(:pool)
}

// A transfer that's called for makes no new need, and one from the pool meets as much as it takes.
pub proof fn needs_shrink(
  ledger: Ledger,
  stores: Map<Place, Store>,
  earlier: [Transfer],
  next: Transfer,
) {
  require is_called_for(ledger, stores, earlier, next), not stores.has(:pool)
  claim all_needs(ledger, stores, earlier + [next])
    <= all_needs(ledger, stores, earlier) - if next.from == :pool { next.units } else { 0 }

  prove every place: Place {
    need_at(ledger, stores, earlier + [next], place)
      <= need_at(ledger, stores, earlier, place)
        - if next.from == :pool and place == next.to { next.units } else { 0 }
  }
}
