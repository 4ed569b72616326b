// Learns how a store's level moves by itself, from its deposits and withdrawals.

import ./dips { Dips }
import ./ledger { Units }

// The mean and variance of a series of numbers, in which recent ones count for more.
pub data Average { mean: F64 = 0.0, variance: F64 = 0.0 }

fn Average.add(edit self, value: F64, weight: F64) {
  surprise = value - @mean
  @mean += weight * surprise
  @variance = (1.0 - weight) * (@variance + weight * surprise * surprise)
}

// The means of a number that's never negative, of its square and of its cube.
pub data Powers { mean: F64 = 0.0, square: F64 = 0.0, cube: F64 = 0.0 }

fn Powers.add(edit self, value: F64, weight: F64) {
  @mean += weight * (value - @mean)
  @square += weight * (value * value - @square)
  @cube += weight * (value * value * value - @cube)
}

// What has been learned about one period at a store.
pub data Pattern {
  // Deposits less withdrawals. Its mean is the store's drift.
  net: Average = Average {},
  // The net flow's two sides, each of which is 0 in a period that goes the other way. They tell
  // a steady trickle from a rare flood of the same variance.
  rise: Powers = Powers {},
  fall: Powers = Powers {},
  // How far the level sinks during a period, below both where it began and where it ended. A
  // drawer that pays out all morning and takes it back in the afternoon has no net flow, but it
  // still needs stock.
  dips: Dips = Dips.new(),
}

// Whether two patterns differ by too little to be worth a new band. These margins are smaller than
// the noise in a few hundred periods of flows.
pub fn Pattern.is_like(self, other: Pattern) -> Bool {
  @net.is_like(other.net)
    and @dips.is_like(other.dips)
    and @rise.is_like(other.rise)
    and @fall.is_like(other.fall)
}

fn Average.is_like(self, other: Average) -> Bool {
  @mean.is_near(other.mean, 0.02 * @variance.sqrt()) and is_close(@variance, other.variance)
}

fn Powers.is_like(self, other: Powers) -> Bool {
  is_close(@mean, other.mean) and is_close(@square, other.square) and is_close(@cube, other.cube)
}

fn is_close(one: F64, other: F64) -> Bool { one.is_near(other, 0.05 * one) }

// About how many periods are remembered. It takes two to see any variability.
pub type Memory = Int where it >= 2

pub type Learner {
  pub readonly pattern: Pattern = Pattern {},
  pub readonly periods: Int = 0,
  // The net flow so far in this period, and the lowest that it has been.
  running: F64 = 0.0,
  lowest: F64 = 0.0,
}

pub fn Learner.new() -> Learner { Learner {} }

pub fn Learner.note_deposit(edit self, units: Units) { @running += F64(units) }

pub fn Learner.note_withdrawal(edit self, wanted: Units) {
  @running -= F64(wanted)
  @lowest = min(@lowest, @running)
}

// The first periods count equally. After `memory` of them, the older ones fade.
pub fn Learner.end_period(edit self, memory: Memory) {
  @periods += 1
  weight = 1.0 / F64(min(@periods, memory))
  @pattern.net.add(@running, weight)
  @pattern.rise.add(max(@running, 0.0), weight)
  @pattern.fall.add(max(-@running, 0.0), weight)
  @pattern.dips.add(min(@running, 0.0) - @lowest, weight, memory)
  @running = 0.0
  @lowest = 0.0
}
