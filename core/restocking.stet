// Works out what a short pool will have for each low store, now and as returns reach it.

import ./costs { Periods }
import ./draft { Draft }
import ./flow { too_many_periods }
import ./ledger { Ledger, ShipmentId, Units }
import ./pairing { Prospect }
import ./rationing { Request }

// The periods that have ended since each return was sent. One that isn't here has just left.
pub type UnderWay = Map<ShipmentId, Size>

pub fn a_period_later(under_way: UnderWay, ledger: Ledger) -> UnderWay {
  var later = Map<ShipmentId, Size>()
  for id, sent in ledger.in_transit {
    if sent.to == :pool {
      later[id] = Size.of((under_way.get(id) else 0) + 1) else too_many_periods()
    }
  }

  later
}

// Units that will reach the pool, and the periods that they'll take.
data Return { periods: Periods, units: Units }

// All that the pool will have had by the time that some periods have ended.
pub data Supply { periods: Periods, units: i128 } where units >= 0

// What's left of the pool for the next low store in line, from now on.
pub type Line { left: List<Supply> }

// Every surplus is counted, though a pair may yet take it. That can only make the pool look better.
pub fn Line.new(draft: Draft, under_way: UnderWay) -> Line {
  var returns = List<Return>()
  for id, sent in draft.ledger.in_transit {
    if sent.to == :pool and draft.stores.get(sent.from) is some(sender) {
      periods = max(sender.costs.lead_time - (under_way.get(id) else 0), 0)
      returns.push(Return { periods, units: sent.units })
    }
  }

  for place, store in draft.stores {
    units = draft.surplus(place)
    if units > 0 {
      returns.push(Return { periods: store.costs.lead_time, units })
    }
  }

  // Even a return that takes no time is only offered at a later proposal.
  var left = List<Supply>(), latest = Supply { periods: 0, units: draft.left(:pool) }
  returns.sort_by(each => each.periods)
  for next in returns {
    periods = max(next.periods, 1)
    if periods > latest.periods { left.push(latest) }
    latest = Supply { periods, units: latest.units + next.units }
  }

  Line { left: left + [latest] }
}

// What's there for the next store, each time that it changes, until it's enough.
pub fn Line.left_for(self, request: Request) -> List<Supply> {
  var found = List<Supply>()
  for supply in @left {
    if supply.units != (found.last()?.units else 0) { found.push(supply) }
    if supply.load_for(request) >= request.to_floor { break }
  }

  found
}

// Takes out what the next store gets. While a later one is under its floor, that's all it gets.
pub fn Line.serve(edit self, request: Request) {
  for edit supply in @left { supply.units -= supply.load_for(request) }
}

fn Supply.load_for(self, request: Request) -> Units {
  rationing.first_load(request, Int(min(@units, i128(request.need))))
}

// What a store can expect, given what's left for it. It's taken to wait no longer than `longest`.
pub fn prospect(left: [Supply], request: Request, longest: Periods, has_rival: Bool) -> Prospect {
  claim result.delay <= longest

  var part: Units = 0
  for supply in left {
    if supply.periods >= longest { break }
    load = supply.load_for(request)
    if load >= request.to_floor { return Prospect { delay: supply.periods, part, has_rival } }
    part = load
  }

  Prospect { delay: longest, part, has_rival }
}
