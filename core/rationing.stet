// Decides how much of the pool one store gets.

import ./ledger { Units }
import ./tuning { Costs }

// A store's `need` would take it to its return level, and `to_floor` would take it to its floor.
pub data Request { need: Units, to_floor: Units, costs: Costs }

// `total_need` is the need of this store and of all those that are still to be served. If the pool
// can't cover that, a store gets its proportion, or more if that wouldn't reach its floor or pay
// for the trip. It gets nothing if even the rest of the pool wouldn't pay for the trip.
pub fn share(request: Request, pool: Units, total_need: i128) -> Units {
  claim result <= pool and result <= request.need
  claim if request.need <= total_need <= pool { result == request.need }

  if total_need <= pool { return min(request.need, pool) }

  least = least_load(request)
  if pool < least { return 0 }
  proportion = Int(i128(request.need) * pool / total_need)
  min(max(proportion, max(least, request.to_floor)), min(request.need, pool))
}

// Whether the pool would get this store up to its floor, if no other store were served first.
pub fn can_reach_floor(request: Request, pool: Units) -> Bool {
  share(request, pool, request.need) >= request.to_floor
}

// The smallest load that gets a store up to its floor and pays for its trip.
pub fn load_to_floor(request: Request) -> Units {
  min(max(least_load(request), request.to_floor), request.need)
}

// A unit can save at most one shortage, so a part load has to have enough of them to beat the cost
// of its trip. A full load is always worth it, since the band was tuned for that.
fn least_load(request: Request) -> Units {
  claim never panics

  Costs { trip, shortage, .. } = request.costs
  if shortage == 0.0 or trip / shortage >= F64(request.need) { return request.need }
  min(Int(trip / shortage) + 1, request.need)
}
