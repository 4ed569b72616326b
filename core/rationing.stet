// Decides how much of the pool each low store gets.

import ./costs { Costs }
import ./ledger { Units }

// A store's `need` would take it to its return level, and `to_floor` would take it to its floor.
pub data Request { need: Units, to_floor: Units, costs: Costs, uses: Uses = 1.0 }

// How many shortages one unit could prevent.
pub type Uses = F64 where it.is_finite() and it >= 1.0

// Each store in turn gets enough to reach its floor and pay for its trip, while the pool lasts. The
// rest goes to those that are getting a trip, in proportion to what they still need.
pub fn shares(requests: [Request], pool: Units) -> List<Units> {
  claim result.size == requests.size and result.sum() <= pool
  claim every i, units in result { units <= requests[i].need }
  claim if requests.sum(request => request.need) <= pool {
    every i, units in result { units == requests[i].need }
  }

  if requests.sum(request => i128(request.need)) <= pool {
    return requests.map(request => request.need)
  }

  // A store that's getting no trip has no room for a little more.
  var loads = List<Units>(), rooms = List<Units>(), spare = pool
  for request in requests {
    invariant loads.sum() + spare == pool
    invariant rooms.size == loads.size
    invariant every i, load in loads { load + rooms[i] <= requests[i].need }

    load = first_load(request, spare)
    loads.push(load)
    rooms.push(if load == 0 { 0 } else { request.need - load })
    spare -= load
  }

  var all_room = rooms.sum(room => i128(room))
  for at, room in rooms {
    invariant loads.sum() + spare == pool and loads.size == requests.size

    // The last load with any room therefore gets all that's still spare.
    invariant all_room == rooms[at..].sum()

    // A load that hasn't had its turn still has all of its room.
    invariant every i, load in loads {
      load + (if i < at { 0 } else { rooms[i] }) <= requests[i].need
    }

    extra = part_of(spare, room, all_room)
    loads[at] += extra
    spare -= extra
    all_room -= room
  }

  loads
}

// The smallest load that gets a store up to its floor and pays for its trip.
fn load_to_floor(request: Request) -> Units {
  min(max(least_load(request), request.to_floor), request.need)
}

// What a store gets before any is taken beyond its floor, if this much is left at its turn.
pub fn first_load(request: Request, pool: Units) -> Units {
  if pool < least_load(request) { 0 } else { min(load_to_floor(request), pool) }
}

// One load's part of the spare units. `all_room` is its own room and that of the loads after it.
fn part_of(spare: Units, room: Units, all_room: i128) -> Units {
  proved require room <= all_room
  claim result <= spare and result <= room

  if all_room <= spare { room } else { Int(i128(spare) * room / all_room) }
}

// A part load has to have enough units for the shortages that they could prevent to cost more than
// its trip. A full load is always worth it, since the band was tuned for that.
fn least_load(request: Request) -> Units {
  claim never panics

  Costs { trip, shortage, .. } = request.costs
  if shortage == 0.0 { return request.need }
  break_even = trip / shortage / request.uses
  if break_even >= F64(request.need) { return request.need }
  min(Int(break_even) + 1, request.need)
}
