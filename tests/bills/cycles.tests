// What a store pays when its flows follow the cycle that's declared. "Fixed" is the cost of the
// best fixed band in hindsight.

import reserve { Costs, CycleLength }
import ../helpers/caller { Call, Site }
import ../helpers/flows { depot_costs, machine_costs, weekend, wobble }
import ../helpers/hindsight { least_cost }

// `calls` is given the step, from 0, and the period, from 1.
fn cycling(cycle: CycleLength, calls: fn(Int, Int) -> List<Call>, periods: Size = 1200) -> Site {
  Site { ..Site(period => calls((period - 1) % cycle, period), periods: periods), cycle }
}

// Fixed is 29,940.
test "a drawer that pays out all morning keeps what it takes in all afternoon" {
  drawer = cycling(24, (step, _) => if step < 12 { [:withdraw(100)] } else { [:deposit(100)] })
  expect drawer.cost(Costs { trip: 500.0, holding: 0.05, shortage: 50.0, lead_time: 5 }) <= 45_000.0
}

// Fixed is 17,898.
test "a week's deposits are kept for its withdrawals" {
  (wanted, deposited) = ([0, 0, 0, 10, 110, 140, 0], [140, 90, 40, 20, 20, 20, 10])
  shop = cycling(7, (step, period) => {
    [:withdraw(wanted[step] + wobble(period)), :deposit(deposited[step])]
  })

  expect shop.cost(depot_costs) <= 27_000.0
}

// Fixed is 102,900.
test "a weekend's stock isn't held all week" {
  machine = cycling(7, (_, period) => [:withdraw(weekend(period) + wobble(period))])
  expect machine.cost(machine_costs) <= 85_000.0
}

// Fixed is 30,838.
test "a rush that moves is followed" {
  moved = [400, 500, 20, 20, 20, 20, 20]
  machine = cycling(7, (step, period) => {
    [:withdraw((if period < 204 { weekend(period) } else { moved[step] }) + wobble(period))]
  })

  expect Site { ..machine, unpaid: 900 }.cost(machine_costs) <= 29_000.0
}

// Fixed is 11,060.
test "stock for a rush of loans is fetched in time, and given back" {
  lender = cycling(24, (step, period) => {
    [:lend(wobble(period) + if step is 8 | 9 { 200 } else { 0 }, 0)]
  })

  expect lender.cost(Costs { trip: 20.0, holding: 0.05, shortage: 5.0, lead_time: 1 }) <= 7000.0
}

// Fixed is 86,599.
test "a depot follows its summer" {
  depot = cycling(365, periods: 2190, calls: (step, period) => {
    [:withdraw(wobble(period) + if 150 <= step < 240 { 80 } else { 5 }), :deposit(10)]
  })

  expect Site { ..depot, unpaid: 1095 }.cost(Costs { ..depot_costs, lead_time: 7 }) <= 65_000.0
}

// With no cycle it's 25,262.
test "a cycle that the flows don't have does no harm" {
  steady = cycling(24, (_, period) => [:withdraw(20 + wobble(period)), :deposit(10)])
  expect steady.cost(depot_costs) <= 29_000.0
}

// With no cycle it's 152,004.
test "a cycle of the wrong length does no harm" {
  machine = cycling(7, (_, period) => [:withdraw(weekend(period) + wobble(period))])
  expect Site { ..machine, cycle: 5 }.cost(machine_costs) <= 175_000.0
}

// These flows seem to follow the cycle, but have always moved on from where they last were.
test "a cycle that's nearly right does little harm" {
  (declared, real, busy) = each((24, 25, 12), (24, 23, 4), (365, 7, 2), (7, 365, 90))
  shop = Site(period => [:withdraw(if period % real < busy { 100 } else { 5 })], periods: 2400)
  costs = each(depot_costs, Costs { trip: 5.0, holding: 0.05, shortage: 80.0 })
  expect Site { ..shop, cycle: declared }.cost(costs) <= 1.1 * shop.cost(costs)
}

test "a rhythm that begins late is followed, though the cycle did badly until then" {
  shop = cycling(24, periods: 2400, calls: (step, period) => {
    [:withdraw(if (if period <= 1000 { period % 23 } else { step }) < 4 { 300 } else { 10 })]
  })

  late = Site { ..shop, unpaid: 1600 }
  expect late.cost(depot_costs) <= 0.5 * Site { ..late, cycle: 1 }.cost(depot_costs)
}

// Each dip is turned away while loans have the stock, and leaves a few units over to be returned.
test "a store doesn't keep making trips to return units that are out on loan" {
  lender = cycling(24, (step, period) => {
    [:lend(if step < 22 { 20 + wobble(period) } else { 0 }, 4), :withdraw(30), :deposit(30)]
  })

  costs = Costs { trip: 500.0, holding: 0.05, shortage: 0.04 }
  expect lender.cost(costs) <= 1.5 * least_cost(lender, costs)
}

// Some of the loans are always open, though the units of others are on hand.
test "stock for long loans is given up when shortages become cheap" {
  lender = cycling(7, periods: 203, calls: (step, _) => [:lend(if step < 4 { 50 } else { 0 }, 5)])
  var network = lender.run(depot_costs).network
  expect network.band(:store(1)).ceiling >= 200

  network.set_costs(:store(1), Costs { ..depot_costs, shortage: 0.01 })
  week = List.filled_by(7, ahead => network.band_ahead(:store(1), ahead))
  expect week.all(band => band.return_level == 0)
  expect week.any(band => band.ceiling < 25)
}
