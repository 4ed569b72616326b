// It takes 11 units to be worth a trip.
const usual = Costs { trip: 50.0, holding: 0.1, shortage: 5.0 }

const shallow = Request { need: 100, to_floor: 5, costs: usual }
const deep = Request { need: 100, to_floor: 70, costs: usual }
const other = Request { need: 200, to_floor: 5, costs: usual }

expect shares([shallow, other], 300) == [100, 200]
expect shares([shallow, other], 150) == [51, 99]
expect shares([deep, other], 150) == [79, 71]
expect shares([other, deep], 81) == [11, 70]
expect shares([deep, other], 40) == [40, 0]
expect shares([shallow, other], 22) == [11, 11]
expect shares([shallow, other], 15) == [15, 0]
expect shares([shallow, other], 10) == [0, 0]
expect shares([Request { ..shallow, need: 8 }, other], 10) == [8, 0]

expect first_load(deep, 70) == 70
expect first_load(deep, 69) == 69
expect first_load(shallow, 10) == 0

test "any costs give shares" (requests: List<Request>, pool: Units) {
  expect shares(requests, pool).sum() <= pool
}

test "a part load goes only if the shortages that it could prevent cost more than its trip" (
  need: u8,
  to_floor: u8,
  pool: u8,
  others: u8,
  trip: u8,
  shortage: u8,
) {
  prices = Costs { trip: F64(trip), holding: 0.1, shortage: F64(shortage) }
  request = Request { need, to_floor: min(to_floor, need), costs: prices }
  units = shares([request, Request { need: others, to_floor: 0, costs: usual }], pool)[0]
  expect units == 0 or units == need or units * shortage > trip
}

expect shares([Request { ..shallow, costs: Costs { ..usual, shortage: 0.0 } }], 99) == [0]
