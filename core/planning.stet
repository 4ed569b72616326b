// Chooses the transfers that bring stores back into their bands.

import ./draft { Draft }
import ./ledger { Ledger, Place, Transfer }
import ./rationing
import ./rules { does_no_harm, each_is_called_for, left_at }
import ./store { Store }

pub fn plan(ledger: Ledger, stores: Map<Place, Store>) -> List<Transfer> {
  proved require every place, _ in stores { place != :pool and ledger.stocks.has(place) }
  claim each_is_called_for(ledger, stores, result)
  claim every place, store in stores { does_no_harm(ledger, result, place, store.band) }
  claim every place, store in stores { left_at(ledger, result, place) <= store.band.ceiling }

  var draft = Draft(ledger, stores)
  add_refills(edit draft)
  add_returns(edit draft)
  copy draft.transfers
}

// The stores with the most to lose are served first, in case the pool runs out.
fn add_refills(edit draft: Draft) {
  var low = draft.stores.keys().filter(place => draft.need(place) > 0)
  low.sort_by(place => -urgency(draft, place))

  var total_need = draft.total_need()
  for place in low {
    request = draft.request(place)
    units = rationing.share(request, draft.left(:pool), total_need)
    total_need -= request.need
    if units > 0 { draft.add(Transfer { from: :pool, to: place, units }) }
  }
}

// What a store stands to lose if its refill is put off for a period.
fn urgency(draft: Draft, place: Place) -> F64 {
  store = draft.store(place)
  store.shortage_cost(draft.expected(place), F64(store.costs.lead_time) + 1.0)
}

fn add_returns(edit draft: Draft) {
  claim every place, store in draft.stores {
    left_at(draft.ledger, draft.transfers, place) <= store.band.ceiling
  }

  for place, _ in draft.stores {
    invariant every done, its in draft.stores {
      _rest.has(done) or left_at(draft.ledger, draft.transfers, done) <= its.band.ceiling
    }

    units = draft.surplus(place)
    if units > 0 { draft.add(Transfer { from: place, to: :pool, units }) }
  }
}
