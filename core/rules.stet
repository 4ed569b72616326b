// The rules that a list of proposals has to keep. Only claims use these, and none of them runs.

import ./band { Band }
import ./ledger { Ledger, Place, Transfer, units_to }
import ./store { Store }

pub spec fn units_from(transfers: [Transfer], place: Place) -> Int {
  transfers.sum(transfer => if transfer.from == place { transfer.units } else { 0 })
}

// What a place has left once the proposals have been sent.
pub spec fn left_at(ledger: Ledger, proposals: [Transfer], place: Place) -> Int {
  ledger.held(place) - units_from(proposals, place)
}

// What a place will have once those, and all that's in transit, have arrived.
pub spec fn expected_at(ledger: Ledger, proposals: [Transfer], place: Place) -> Int {
  pending = units_to(ledger.in_transit.values(), place) + units_to(proposals, place)
  left_at(ledger, proposals, place) + pending
}

pub spec fn is_inside(band: Band, level: Int) -> Bool { band.floor <= level <= band.ceiling }

// Whether `next` may follow the earlier proposals. It can be sent, it takes only from a store
// that's over its ceiling, it brings only to one that will be under its floor, and it moves neither
// past the far side of its band.
pub spec fn is_called_for(
  ledger: Ledger,
  stores: Map<Place, Store>,
  earlier: [Transfer],
  next: Transfer,
) -> Bool {
  left = left_at(ledger, earlier, next.from)
  expected = expected_at(ledger, earlier, next.to)
  can_spare = stores.get(next.from) is some(sender)
    and left > sender.band.ceiling
    and left - next.units >= sender.band.floor
  has_need = stores.get(next.to) is some(receiver)
    and expected < receiver.band.floor
    and expected + next.units <= receiver.band.ceiling

  next.from != next.to
    and 0 < next.units <= left
    and (next.from == :pool or can_spare)
    and (next.to == :pool or has_need)
}

pub spec fn each_is_called_for(
  ledger: Ledger,
  stores: Map<Place, Store>,
  proposals: [Transfer],
) -> Bool {
  every i, next in proposals { is_called_for(ledger, stores, proposals[..i], next) }
}

// What the proposals do to one store, taken together. It's left alone, or it only gives and keeps
// at least its floor, or it only gets and ends up no higher than its ceiling.
pub spec fn does_no_harm(ledger: Ledger, proposals: [Transfer], place: Place, band: Band) -> Bool {
  gives = units_from(proposals, place) > 0
  gets = units_to(proposals, place) > 0
  without = expected_at(ledger, [], place)

  (not gives or without > band.ceiling and left_at(ledger, proposals, place) >= band.floor)
    and (not gets or without < band.floor and expected_at(ledger, proposals, place) <= band.ceiling)
}
