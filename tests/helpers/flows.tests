// The made-up flows and costs that the tickets' cases share. Periods are numbered from 1.

import reserve { Costs }

pub const depot_costs = Costs { trip: 60.0, holding: 0.1, shortage: 15.0, lead_time: 2 }
pub const machine_costs = Costs { ..depot_costs, trip: 30.0 }

// From 0 to 22, in an order that repeats every 23 periods.
pub fn wobble(period: Int) -> Int { period * period * period % 23 }

// From 0 to 1,012, in no order.
pub fn scatter(period: Int) -> Int { period * period * period % 1013 }

const week = [20, 20, 20, 20, 400, 500, 20]

// What's withdrawn from a cash machine that's busy at weekends.
pub fn weekend(period: Int) -> Int { week[(period - 1) % 7] }
