// Chooses the transfers that bring stores back into their bands.

import ./costs { Periods }
import ./draft { Draft }
import ./ledger { Ledger, Place, Transfer, Units, counts_within_total, max_units }
import ./pairing { End, Pair, Prospect }
import ./rationing { Request }
import ./restocking { Line, Supply, UnderWay }
import ./rules {
  does_no_harm, each_is_called_for, expected_at, is_right_pair, is_whole, left_at, owned_at,
  pool_is_ample,
}
import ./store { Route, Store, route_between }

pub fn propose(ledger: Ledger, stores: Map<Place, Store>, under_way: UnderWay) -> List<Transfer> {
  proved require is_whole(ledger, stores)
  claim every transfer in result { ledger.can_send(transfer) }
  claim every place: Place { left_at(ledger, result, place) >= 0 }
  claim each_is_called_for(ledger, stores, result)
  claim every place, store in stores { does_no_harm(ledger, result, place, store.band) }
  claim every place, store in stores {
    owned_at(ledger, result, place) <= max(store.band.ceiling, ledger.lent(place))
  }

  claim if pool_is_ample(ledger, stores) {
    every place, store in stores { expected_at(ledger, result, place) >= store.band.floor }
  }

  var draft = Draft(ledger, stores)
  add_pairs(edit draft, under_way)
  add_refills(edit draft)
  add_returns(edit draft)
  copy draft.transfers
}

data Link { from: Place, to: Place, route: Route }
data Offer { units: Units, saving: F64 }

// What the pool will have for each low store. It's empty if the pool can meet every need.
data Supplies { left_for: Map<Place, List<Supply>> = Map(), has_rivals: Bool = false }

// A short pool's supplies count on pairs and returns that may not all be made. So the stores that
// are still low are looked at again, until that brings no more pairs.
fn add_pairs(edit draft: Draft, under_way: UnderWay) {
  while draft.is_short() {
    before = draft.transfers.size
    add_best_first(edit draft, short_supplies(draft, under_way))
    if draft.transfers.size == before { return }
  }

  add_best_first(edit draft, Supplies {})
}

// The low stores take their turns at the pool as they will for refills. One with a route that pays
// is taken to leave its share, so that no pair is made which that one would make needless.
fn short_supplies(draft: Draft, under_way: UnderWay) -> Supplies {
  proved require not draft.began_ample()

  lows = low_stores(draft)
  var line = Line(draft, under_way), supplies = Supplies { has_rivals: lows.size > 1 }
  for low in lows {
    supplies.left_for[low.place] = line.left_for(low.request)
    if not has_paying_route(draft, low.place, supplies) { line.serve(low.request) }
  }

  supplies
}

fn has_paying_route(draft: Draft, to: Place, supplies: Supplies) -> Bool {
  proved require draft.stores.has(to) and not draft.began_ample()

  for from, _ in draft.store(to).routes {
    if draft.store(from).routes.get(to) is some(route)
        and best_offer(draft, Link { from, to, route }, supplies).saving > 0.0 {
      return true
    }
  }

  false
}

// Takes the links that save most first. Each is priced again when its turn comes, since an earlier
// one may have served one of its ends.
fn add_best_first(edit draft: Draft, supplies: Supplies) {
  proved require fits_pool(draft, supplies)

  var ranked = links(draft).map(link => (link, best_offer(draft, link, supplies).saving))
  ranked.sort_by(((_, saving)) => -saving)

  prove every (link, _) in ranked { is_route(draft, link) }

  for (link, _) in ranked {
    offer = best_offer(draft, link, supplies)
    if offer.units > 0 and offer.saving > 0.0 {
      draft.add(Transfer { from: link.from, to: link.to, units: offer.units })
    }
  }
}

// The routes that lead from a full store to a low one.
fn links(draft: Draft) -> List<Link> {
  claim every link in result { is_route(draft, link) }

  var found = List<Link>()
  for from, store in draft.stores {
    if draft.surplus(from) == 0 { continue }
    for to, route in store.routes {
      if draft.need(to) > 0 { found.push(Link { from, to, route }) }
    }
  }

  found
}

// The trips that are saved peak where one end or the other lands on its return level. A receiver
// that faces a wait may do better still with all that there's room for.
fn best_offer(draft: Draft, link: Link, supplies: Supplies) -> Offer {
  proved require is_route(draft, link) and fits_pool(draft, supplies)
  claim if result.saving > 0.0 { may_pair(draft, link, result.units) }

  most = draft.most_between(link.from, link.to)
  if most == 0 { return Offer { units: 0, saving: 0.0 } }

  proof counts_within_total(draft.ledger, link.from)
  pool = prospect(draft, link, supplies)
  for_receiver = offer_of(draft, link, pool, min(draft.need(link.to), most))
  for_sender = offer_of(draft, link, pool, min(draft.surplus(link.from), most))
  best = if for_receiver.saving >= for_sender.saving { for_receiver } else { for_sender }
  if not pool.is_delayed() or for_sender.units == most { return best }

  largest = offer_of(draft, link, pool, most)
  if largest.saving > best.saving { largest } else { best }
}

fn offer_of(draft: Draft, link: Link, pool: Prospect, units: Units) -> Offer {
  proved require is_route(draft, link) and may_wait(draft, link, pool.delay)
  proved require draft.need(link.to) > 0 and 0 <= draft.expected(link.from) <= max_units
  claim result.units == units
  claim if result.saving > 0.0 { may_pair(draft, link, units) }

  pair = Pair {
    sender: End { store: draft.store(link.from), expected: draft.expected(link.from) },
    receiver: End { store: draft.store(link.to), expected: draft.expected(link.to) },
    route: link.route,
    pool,
  }

  Offer { units, saving: pair.saving(units) }
}

// At worst the receiver waits for the sender's return. If other stores would take even that, they
// need the units more.
fn prospect(draft: Draft, link: Link, supplies: Supplies) -> Prospect {
  proved require is_route(draft, link) and fits_pool(draft, supplies)
  claim may_wait(draft, link, result.delay)

  left = supplies.left_for.get(link.to) else return Prospect {}
  by_sender = max(draft.store(link.from).costs.lead_time, 1)
  restocking.prospect(left, draft.request(link.to), by_sender, supplies.has_rivals)
}

spec fn fits_pool(draft: Draft, supplies: Supplies) -> Bool {
  supplies.left_for.is_empty() or not draft.began_ample()
}

spec fn may_wait(draft: Draft, link: Link, delay: Periods) -> Bool {
  delay == 0
    or not draft.began_ample()
      and draft.stores.get(link.from) is some(sender)
      and delay <= max(sender.costs.lead_time, 1)
}

spec fn is_route(draft: Draft, link: Link) -> Bool {
  draft.stores.has(link.to)
    and identical(route_between(draft.stores, link.from, link.to), link.route)
}

spec fn may_pair(draft: Draft, link: Link, units: Units) -> Bool {
  is_right_pair(draft.ledger, draft.stores, draft.transfers, Transfer {
    from: link.from,
    to: link.to,
    units,
  })
}

data Low { place: Place, request: Request, urgency: F64 }

fn add_refills(edit draft: Draft) {
  claim if draft.began_ample() { draft.meets_every_need() }

  lows = low_stores(draft)
  shares = rationing.shares(lows.map(low => low.request), draft.left(:pool))
  for at, low in lows {
    invariant shares[at..].sum() <= left_at(draft.ledger, draft.transfers, :pool)
    invariant every i in at..lows.size { draft.has_need(lows[i].place, lows[i].request.need) }
    invariant if draft.began_ample() {
      every place, _ in draft.stores {
        draft.will_reach_floor(place) or is_among(place, lows[at..])
      }
    }

    units = shares[at]
    prove units <= low.request.need and draft.has_need(low.place, low.request.need)
    prove if draft.began_ample() { units == low.request.need }
    if units > 0 { draft.add(Transfer { from: :pool, to: low.place, units }) }
  }
}

// The stores with the most to lose come first, in case the pool runs out.
fn low_stores(draft: Draft) -> List<Low> {
  claim every low in result { draft.has_need(low.place, low.request.need) }
  claim every place, _ in draft.stores { draft.will_reach_floor(place) or is_among(place, result) }
  claim every i, one in result {
    every j, other in result { i == j or one.place != other.place }
  }

  claim result.sum(low => low.request.need) == draft.all_needs()

  var found = List<Low>()
  for place, _ in draft.stores {
    invariant every other, _ in draft.stores {
      _rest.has(other) or draft.will_reach_floor(other) or is_among(other, found)
    }

    invariant every low in found { not _rest.has(low.place) }

    if draft.need(place) > 0 {
      found.push(Low { place, request: draft.request(place), urgency: urgency(draft, place) })
    }
  }

  found.sort_by(low => -low.urgency)
  found
}

spec fn is_among(place: Place, lows: [Low]) -> Bool { lows.any(low => low.place == place) }

// What a store stands to lose if its refill is put off for a period. Only the order matters, so
// it's the square root of that, which can't overflow.
fn urgency(draft: Draft, place: Place) -> F64 {
  proved require draft.stores.has(place)

  store = draft.store(place)
  units = store.forecast().shortfall(draft.expected(place), F64(store.costs.lead_time) + 1.0)
  store.costs.shortage.sqrt() * units.sqrt()
}

fn add_returns(edit draft: Draft) {
  claim if (old draft).meets_every_need() { draft.meets_every_need() }
  claim every place, store in draft.stores {
    owned_at(draft.ledger, draft.transfers, place)
      <= max(store.band.ceiling, draft.ledger.lent(place))
  }

  for place, _ in draft.stores {
    invariant every done, its in draft.stores {
      _rest.has(done)
        or owned_at(draft.ledger, draft.transfers, done)
          <= max(its.band.ceiling, draft.ledger.lent(done))
    }

    units = draft.surplus(place)
    if units > 0 { draft.add(Transfer { from: place, to: :pool, units }) }
  }
}
