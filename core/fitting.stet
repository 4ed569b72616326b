// Finds the band that costs least within a capacity, for a store whose best band doesn't fit.
//
// The tuner's formulas take a band to be wide beside a period's flow, and its floor to cover a lead
// time. A capacity may allow neither, so bands are tried in a rehearsal too. That sees only a few
// trips of a wide band, and no rare run of bad luck, so the formulas stand unless it clearly wins.

import ./amount { excess }
import ./band { Band, units_of }
import ./band_model { BandModel }
import ./costs { Costs, Prices }
import ./flow { Pattern, Powers }
import ./ledger { Units }
import ./lending { Usage }
import ./rehearsal { Rehearsal, Score, longest_lead_time }
import ./search

// `free` is the band that the store would have with no capacity.
pub fn fit(free: Band, capacity: Units, pattern: Pattern, usage: Usage, costs: Costs) -> Band {
  claim result.ceiling <= capacity

  band = squeezed(free, capacity, pattern, costs)
  if costs.lead_time > longest_lead_time { return band }

  rehearsal = Rehearsal(pattern, usage, costs, capacity)
  first = rehearsal.play(band)
  best = best_played(rehearsal, first, capacity)
  if first.cost - best.cost > luck(first, pattern.fall, Prices(costs)) { best.band } else { band }
}

// A band that keeps as much of this one's floor as a capacity has room for, with the return level
// that then costs least. One that was just cut down could end up returning to its ceiling.
fn squeezed(band: Band, capacity: Units, pattern: Pattern, costs: Costs) -> Band {
  model = BandModel(pattern, costs)
  cut = band.cut_to(capacity)
  floor = F64(cut.floor)
  best = search.lowest(excess(F64(cut.return_level), floor), rise => {
    narrow = BandModel { ..model, headroom: excess(F64(cut.ceiling), floor + rise) }
    if floor > 0.0 {
      narrow.cost_with_refills(floor, rise)
    } else {
      narrow.cost_without_refills(rise)
    }
  })

  Band(cut.floor, min(cut.floor + units_of(best.at), cut.return_level), cut.ceiling)
}

// What a band could save in a rehearsal by luck. That's some of the trips, and the shortages from a
// few bad periods or from one large withdrawal, as far as any band could have prevented them.
fn luck(score: Score, fall: Powers, prices: Prices) -> F64 {
  variance = excess(fall.square, fall.mean * fall.mean)
  units = if fall.mean > 0.0 { max(4.0 * variance.sqrt(), variance / fall.mean) } else { 0.0 }
  prices.trip * (score.trips + 4.0).sqrt() + prices.shortage * min(units, F64(score.band.ceiling))
}

// Which way a move takes the floor and the return level.
const moves = [(1, 0), (-1, 0), (0, 1), (0, -1), (1, 1), (-1, -1)]

// Tries bands all over the room, and then moves the best one while that helps, in smaller steps.
fn best_played(rehearsal: Rehearsal, first: Score, capacity: Units) -> Score {
  claim result.band == first.band or result.band.ceiling == capacity

  var best = first
  for floor in 0..=4 {
    for back in floor..=4 {
      best = better(best, rehearsal, capacity * floor / 4, capacity * back / 4, capacity)
    }
  }

  var step: Units = capacity.ceil_div(8)
  for _ in 0..16 {
    if step == 0 { break }
    before = best.band
    for (floor, back) in moves {
      band = best.band
      best = better(
        best,
        rehearsal,
        band.floor + step * floor,
        band.return_level + step * back,
        capacity,
      )
    }

    if best.band == before { step /= 2 }
  }

  best
}

// The better of a score and that of a band with these levels, if they're in order.
fn better(best: Score, rehearsal: Rehearsal, floor: Int, back: Int, ceiling: Units) -> Score {
  if not 0 <= floor <= back <= ceiling { return best }
  other = rehearsal.play(Band(floor, back, ceiling))
  if other.cost < best.cost { other } else { best }
}
