// The levels at which a schedule is worked out, and curves that have a value at each of them.

import ./ledger { Units, max_units }

pub const rungs = 128

pub type Rung = Int where 0 <= it < rungs
pub type Curve = [F64; rungs]

pub fn curve_of(value: fn(Rung) -> F64) -> Curve {
  var curve: Curve = [0.0; rungs]
  for rung in 0..rungs { curve[rung] = value(rung) }
  curve
}

// The levels are whole numbers from 0. They're closest at the bottom, so that a quiet step isn't
// tuned as coarsely as a rush.
pub type Ladder { pub readonly levels: Curve }

// It reaches `top`, unless no level can.
pub fn Ladder.new(top: F64) -> Ladder {
  last = F64(rungs - 1)
  extra = max(min(top, F64(max_units)) - last, 0.0)
  levels = curve_of(rung => {
    part = F64(rung) / last
    F64(rung) + (extra * part * part).floor()
  })

  Ladder { levels }
}

// The same, but it stops just above a capacity and has a rung at that, since a store may keep the
// one and not the other.
pub fn Ladder.within(top: F64, capacity: Units) -> Ladder {
  most = F64(capacity)
  var levels = Ladder(min(top, most + 1.0)).levels
  if levels[rungs - 2] < most < levels[rungs - 1] { levels[rungs - 2] = most }
  Ladder { levels }
}

// The level between a rung and the next at which a curve passes 0.
pub fn Ladder.crossing(self, curve: Curve, rung: Rung) -> F64 {
  if rung == rungs - 1 { return @levels[rung] }
  part = curve[rung] / (curve[rung] - curve[rung + 1])
  @levels[rung] + part * (@levels[rung + 1] - @levels[rung])
}

pub fn units_at(level: F64) -> Units { level.to_int_clamped(0, max_units) }

// A curve that can be read between its rungs. Straight lines would blur it a little at each step of
// a cycle, as if the flows were noisier than they are. These are cubics that never overshoot.
pub type Spline { levels: Curve, values: Curve, slopes: Curve }

pub fn Spline.new(ladder: Ladder, values: Curve) -> Spline {
  levels = ladder.levels
  var slopes: Curve = [0.0; rungs], before = (values[1] - values[0]) / levels[1]
  for rung in 0..rungs - 1 {
    after = (values[rung + 1] - values[rung]) / (levels[rung + 1] - levels[rung])
    if before * after > 0.0 {
      steepest = 3.0 * min(before.abs(), after.abs())
      slopes[rung] = min((before + after).abs() / 2.0, steepest).copysign(after)
    }

    before = after
  }

  Spline { levels, values, slopes }
}

// Its value at each of some levels, which have to be in order. It's flat above the top rung.
pub fn Spline.at(self, levels: Curve) -> Curve {
  var found: Curve = [@values[rungs - 1]; rungs], next = 0
  for rung in 0..rungs - 1 {
    width = @levels[rung + 1] - @levels[rung]
    mean_slope = (@values[rung + 1] - @values[rung]) / width
    while next < rungs and levels[next] < @levels[rung + 1] {
      along = levels[next] - @levels[rung]
      part = along / width
      bend = (@slopes[rung] - mean_slope) * (1.0 - part) - (@slopes[rung + 1] - mean_slope) * part
      found[next] = @values[rung] + along * (mean_slope + (1.0 - part) * bend)
      next += 1
    }
  }

  found
}
