// What a caller says that a store's trips, stock and shortages cost.

// Any currency will do, as long as all of a reserve's costs are in the same one.
pub type Cost = F64 where it.is_finite() and it >= 0.0

// If holding were free, a higher band would always be better, and none would be best.
pub type HoldingCost = F64 where it.is_finite() and it > 0.0

pub type Periods = Int where it >= 0

pub data Costs {
  // One trip to or from the pool, whatever it carries.
  trip: Cost,
  // Keeping one unit for one period at the store, or on its way there, instead of in the pool.
  holding: HoldingCost,
  // Each unit that's asked for when the store is dry.
  shortage: Cost,
  // How many periods end between sending a transfer to or from the pool and its arrival.
  lead_time: Periods = 0,
}

// The costs, divided by the largest so that no product overflows.
pub data Prices { trip: F64, holding: F64, shortage: F64 }

pub fn Prices.new(costs: Costs) -> Prices {
  largest = max(costs.holding, max(costs.trip, costs.shortage))
  Prices {
    trip: costs.trip / largest,
    holding: costs.holding / largest,
    shortage: costs.shortage / largest,
  }
}

// `held` is units times the periods for which they're kept.
pub fn Prices.cost_of(self, held: F64, trips: F64, turned_away: F64) -> F64 {
  @holding * held + @trip * trips + @shortage * turned_away
}
