// Chooses the transfers that bring stores back into their bands.

import ./draft { Draft }
import ./ledger { Ledger, Place, Transfer, Units }
import ./rules { does_no_harm, each_is_called_for, left_at }
import ./store { Store }

pub fn plan(ledger: Ledger, stores: Map<Place, Store>) -> List<Transfer> {
  proved require every place, _ in stores { place != :pool and ledger.stocks.has(place) }
  claim each_is_called_for(ledger, stores, result)
  claim every place, store in stores { does_no_harm(ledger, result, place, store.band) }
  claim every place, store in stores { left_at(ledger, result, place) <= store.band.ceiling }

  var draft = Draft(ledger, stores)
  add_refills(edit draft)
  add_returns(edit draft)
  copy draft.transfers
}

fn add_refills(edit draft: Draft) {
  for place, store in draft.stores {
    units = min(draft.need(place, store.band), draft.left(:pool))
    if units > 0 { draft.add(Transfer { from: :pool, to: place, units }) }
  }
}

fn add_returns(edit draft: Draft) {
  claim every place, store in draft.stores {
    left_at(draft.ledger, draft.transfers, place) <= store.band.ceiling
  }

  for place, store in draft.stores {
    invariant every done, its in draft.stores {
      _rest.has(done) or left_at(draft.ledger, draft.transfers, done) <= its.band.ceiling
    }

    units = draft.surplus(place, store.band)
    if units > 0 { draft.add(Transfer { from: place, to: :pool, units }) }
  }
}
