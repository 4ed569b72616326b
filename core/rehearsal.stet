// Makes up a run of periods that's like what a store has learned, and plays bands against it.
//
// Each size of flow comes just as often as it's expected to, and the order is always the same. So
// the same pattern always gives the same band.

import random
import ./amount { excess }
import ./band { Band }
import ./costs { Costs, Periods, Prices }
import ./demand { Layer, units_beyond }
import ./dips { Dip }
import ./flow { Pattern, Powers }
import ./ladder { Curve, curve_of, rungs }
import ./ledger { Units }
import ./lending { Usage }
import ./runner { Runner }
import ./stretch { Loans, Stretch }

const length = 1024

// A run is repeated until it spans eight lead times, and a longer one than this would be too slow.
pub const longest_lead_time = 2 * length

pub type Rehearsal {
  periods: List<Stretch>,
  // What a period is expected to turn away besides, from the level at which it begins. The first is
  // loans and dips that are too rare to play, and the second is withdrawals whose units are on
  // loan.
  unplayed: Table,
  displaced: Table,
  prices: Prices,
  lead_time: Periods,
}
  claim @periods.size == length and @lead_time <= longest_lead_time

pub fn Rehearsal.new(pattern: Pattern, usage: Usage, costs: Costs, capacity: Units) -> Rehearsal {
  proved require costs.lead_time <= longest_lead_time

  var rng = random.new(1)
  (falls, rises) = (sizes_of(pattern.fall), sizes_of(pattern.rise).reversed())
  var nets = List.filled_by(length, at => rises[at] - falls[at])
  rng.shuffle(edit nets)

  dips = pattern.dips.deepest_in(1.0)
  var depths = List.filled_by(length, at => depth_at(dips, F64(at + 1) / F64(length)))
  rng.shuffle(edit depths)

  var lent = List.filled_by(length, at => units_at(usage.lent, (F64(at) + 0.5) / F64(length)))
  rng.shuffle(edit lent)

  tied_up = usage.tied_up
  deepest_played = depth_at(dips, 1.0 / F64(length))
  rare = dips.filter(dip => dip.depth > deepest_played)
  Rehearsal {
    periods: List.filled_by(length, at => Stretch {
      net: nets[at],
      depth: tied_up + excess(0.0, nets[at]) + depths[at],
      loans: Loans { open: tied_up + lent[at] },
    }),
    unplayed: Table(capacity, level => {
      usable = excess(level, tied_up)
      units_beyond(usable, usage.asked) + rare.sum(dip => dip.chance * excess(dip.depth, usable))
    }),
    displaced: Table(capacity, level => {
      usable = excess(level, tied_up)
      excess(units_beyond(usable, usage.withdrawn), units_beyond(usable, usage.regardless))
    }),
    prices: Prices(costs),
    lead_time: costs.lead_time,
  }
}

pub data Score { band: Band, cost: F64, trips: F64 }

pub fn Rehearsal.play(self, band: Band) -> Score {
  // The first periods aren't counted, since they depend on how the store began.
  settling = max(length / 8, @lead_time)
  var runner = Runner(F64(band.return_level)), unplayed = 0.0, gained = 0.0
  for now in 0..9 * settling {
    kept = if now <= settling { 0.0 } else { 1.0 }
    period = @periods[now % length]
    runner.run(Stretch { ..period, net: period.net + gained.floor() }, band, @lead_time, kept)

    // A store gains the withdrawals that it turns away, here in whole units and a period late.
    displaced = @displaced.at(runner.lendable)
    gained += displaced - gained.floor()
    unplayed = kept * unplayed + @unplayed.at(runner.lendable) + displaced
  }

  Score { band, cost: runner.cost(@prices) + @prices.shortage * unplayed, trips: runner.trips }
}

// One side of the net flow in each period of a run, from the largest down. It's taken to be 0 or
// else log-normal, which can match all three of the powers that were learned.
fn sizes_of(side: Powers) -> List<F64> {
  claim result.size == length

  total = side.mean * F64(length)
  if total < 0.5 { return List.filled(length, 0.0) }

  skew = max(side.cube / side.square * side.mean / side.square, 1.0)
  count = (total * side.mean / side.square * skew).round().to_int_clamped(1, length)
  spread = skew.ln().sqrt()
  var sizes = List.filled_by(length, at => {
    if at < count { (spread * normal_above((F64(at) + 0.5) / F64(count))).exp() } else { 0.0 }
  })

  // Units are whole, and what's rounded off is carried on so that the drift stays as it was.
  scale = total / sizes.sum()
  var carried = 0.0
  for edit size in sizes {
    carried += scale * size
    size = carried.round()
    carried -= size
  }

  sizes
}

// The point that a standard normal is above with this chance, by Tukey's approximation.
fn normal_above(chance: F64) -> F64 { 4.91 * ((1.0 - chance).pow(0.14) - chance.pow(0.14)) }

// The deepest dip that's reached with at least this chance.
fn depth_at(dips: [Dip], chance: F64) -> F64 {
  var reached = 0.0
  for dip in dips {
    reached += dip.chance
    if reached >= chance { return dip.depth }
  }

  0.0
}

// The units in the layers that have any with at least this chance.
fn units_at(layers: [Layer], chance: F64) -> F64 {
  layers.sum(layer => if layer.chance >= chance { layer.units / layer.chance } else { 0.0 })
}

// A function's values at evenly spaced levels, from 0 to at least a capacity.
type Table { spacing: F64, values: Curve }

fn Table.new(capacity: Units, value: fn(F64) -> F64) -> Table {
  spacing = max(F64(capacity) / F64(rungs - 1), 1.0)
  Table { spacing, values: curve_of(rung => value(F64(rung) * spacing)) }
}

fn Table.at(self, level: F64) -> F64 {
  along = level / @spacing
  below = along.to_int_clamped(0, rungs - 2)
  @values[below] + min(along - F64(below), 1.0) * (@values[below + 1] - @values[below])
}
