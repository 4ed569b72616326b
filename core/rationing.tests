// It takes 11 units to be worth a trip.
const costs = Costs { trip: 50.0, holding: 0.1, shortage: 5.0 }

expect share(Request { need: 100, to_floor: 5, costs }, 300, 300) == 100
expect share(Request { need: 100, to_floor: 5, costs }, 150, 300) == 50
expect share(Request { need: 100, to_floor: 70, costs }, 150, 300) == 70
expect share(Request { need: 100, to_floor: 70, costs }, 40, 300) == 40
expect share(Request { need: 100, to_floor: 5, costs }, 15, 300) == 11
expect share(Request { need: 100, to_floor: 5, costs }, 10, 300) == 0
expect share(Request { need: 8, to_floor: 5, costs }, 10, 300) == 8

expect can_reach_floor(Request { need: 100, to_floor: 70, costs }, 70)
expect not can_reach_floor(Request { need: 100, to_floor: 70, costs }, 69)
expect not can_reach_floor(Request { need: 100, to_floor: 5, costs }, 10)

test "any costs give a share" (request: Request, pool: Units, others: Units) {
  expect share(request, pool, i128(request.need) + others) <= pool
}

test "a part load goes only if the shortages that it could prevent cost more than its trip" (
  need: u8,
  to_floor: u8,
  pool: u8,
  others: u8,
  trip: u8,
  shortage: u8,
) {
  prices = Costs { trip: F64(trip), holding: 0.1, shortage: F64(shortage) }
  request = Request { need, to_floor: min(to_floor, need), costs: prices }
  units = share(request, pool, i128(need) + others)
  expect units == 0 or units == need or units * shortage > trip
}

expect share(Request { need: 100, to_floor: 5, costs: Costs { ..costs, shortage: 0.0 } }, 99, 100)
  == 0
