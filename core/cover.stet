// Decides how much stock to keep for dips, on top of the band that a store's net flow calls for.

import ./amount { Distance }
import ./costs { Prices }
import ./dips { Dip }
import ./search { Lowest }

// The stock that a store has to spare for a period's dip, before any cover is added. It varies as
// the level moves about its band. The chance that it's under x is taken to be x / most, raised to
// `power`, so with a power of 1 it's spread evenly.
pub type Spare { mean: F64, most: F64, power: F64 }

pub fn Spare.new(mean: F64, variance: F64) -> Spare {
  if mean < 0.5 { return Spare { mean: 0.0, most: 0.0, power: 1.0 } }

  // This solves ratio = power * (power + 2). The twelfth is because units are whole.
  ratio = mean * mean / max(variance, 1.0 / 12.0)
  power = ratio / (1.0 + (1.0 + ratio).sqrt())
  Spare { mean, most: mean + mean / power, power }
}

// The units that a dip of this depth is expected to be short by.
fn Spare.shortfall(self, depth: F64) -> F64 {
  if depth >= @most { return depth - @mean }
  depth * (depth / @most).pow(@power) / (@power + 1.0)
}

// The cover that costs least. `dips` run from the deepest down to 0, and `headroom` is the distance
// from the store's return level to its ceiling.
pub fn best_cover(dips: [Dip], spare: Spare, prices: Prices, headroom: F64) -> Distance {
  proved require not dips.is_empty()

  var best = search.lowest(dips[0].depth, cover => {
    prices.holding * cover + loss(cover, dips, spare, prices, headroom)
  })

  // That may be the wrong valley. A trip is only saved by covering nearly all of a dip, so there
  // can be one at each depth.
  for dip in dips {
    lost = loss(dip.depth, dips, spare, prices, headroom)
    if lost >= best.value { break }
    value = prices.holding * dip.depth + lost
    if value < best.value { best = Lowest { at: dip.depth, value } }
  }

  best.at
}

// The cost per period of the dips that go below this cover.
fn loss(cover: F64, dips: [Dip], spare: Spare, prices: Prices, headroom: F64) -> F64 {
  var cost = 0.0
  for dip in dips {
    if dip.depth <= cover { break }

    // The deposits still come, so what's turned away leaves the store that much nearer a return.
    missing = spare.shortfall(dip.depth - cover)
    trips = min(missing / (headroom + 1.0), 1.0)
    cost += dip.chance * (prices.shortage * missing + prices.trip * trips)
  }

  cost
}
