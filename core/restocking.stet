// Works out how soon returns will let a short pool refill the stores that are low.

import ./draft { Draft }
import ./ledger { Place }
import ./rationing
import ./tuning { Periods }

// Units that are sure to reach the pool, and the most periods that they can take.
data Return { units: Int, periods: Periods }

// The periods until the pool has enough to get every low store to its floor, or none if it may
// never.
pub fn periods_until_enough(draft: Draft) -> Periods? {
  var lack = -i128(draft.left(:pool))
  for place, _ in draft.stores {
    if draft.need(place) > 0 { lack += rationing.load_to_floor(draft.request(place)) }
  }

  if lack <= 0 { return 0 }
  for next in sure_returns(draft).sorted_by(each => each.periods) {
    lack -= next.units
    if lack <= 0 { return next.periods }
  }

  none
}

fn sure_returns(draft: Draft) -> List<Return> {
  var found = List<Return>()
  for _, sent in draft.ledger.in_transit {
    if sent.to == :pool and draft.stores.get(sent.from) is some(sender) {
      found.push(Return { units: sent.units, periods: sender.costs.lead_time })
    }
  }

  for place, store in draft.stores {
    units = sure_surplus(draft, place)
    if units > 0 { found.push(Return { units, periods: store.costs.lead_time }) }
  }

  found
}

// What a store will return even if it's paired with every low store that it has a route to.
fn sure_surplus(draft: Draft, place: Place) -> Int {
  proved require draft.stores.has(place)

  surplus = draft.surplus(place)
  if surplus == 0 { return 0 }

  store = draft.store(place)
  var paired = 0
  for to, _ in store.routes {
    paired += draft.most_between(place, to)
    if draft.owned(place) - paired <= store.band.ceiling or paired >= surplus { return 0 }
  }

  surplus - paired
}
