// Learns how a store's level moves by itself, from its deposits and withdrawals.

import ./amount { Amount, Fraction, part_way }
import ./dips { Dips }
import ./ledger { Units }
import ./sizes { Sizes }

// The mean and variance of a series of numbers, in which recent ones count for more.
pub data Average { mean: F64 = 0.0, variance: F64 = 0.0 }

fn Average.add(edit self, value: F64, weight: F64) {
  surprise = value - @mean
  @mean += weight * surprise
  @variance = (1.0 - weight) * (@variance + weight * surprise * surprise)
}

// The means of a number that's never negative, of its square and of its cube.
pub data Powers { mean: Amount = 0.0, square: Amount = 0.0, cube: Amount = 0.0 }

pub fn Powers.add(edit self, value: NetFlow, weight: Fraction) {
  proved require value >= 0.0

  // The prover bounds a float this large only one factor at a time.
  square = value * value
  prove 0.0 <= square <= 1e34 * value
  prove 1e34 * value <= 1e34 * 1e34
  prove square <= 1e69
  prove 0.0 <= square * value <= 1e69 * value
  prove 1e69 * value <= 1e69 * 1e34
  @mean = part_way(@mean, value, weight)
  @square = part_way(@square, square, weight)
  @cube = part_way(@cube, square * value, weight)
}

// A float that's this large is unchanged by adding `max_units` to it, so no flows can take a total
// any further.
pub type NetFlow = F64 where -1e34 <= it <= 1e34

// What has been learned about one period at a store.
pub data Pattern {
  // Deposits less withdrawals. Its mean is the store's drift.
  net: Average = Average {},
  // The net flow's two sides, each of which is 0 in a period that goes the other way. They tell
  // a steady trickle from occasional batches of the same variance.
  rise: Powers = Powers {},
  fall: Powers = Powers {},
  // How far the level sinks during a period, below both where it began and where it ended. A
  // drawer that pays out all morning and takes it back in the afternoon has no net flow, but it
  // still needs stock.
  dips: Dips = Dips.new(),
}

// Whether two patterns differ by too little to be worth a new band. These margins are smaller than
// the noise in a few hundred periods of flows.
pub fn Pattern.is_like(self, other: Pattern) -> Bool {
  @net.is_like(other.net)
    and @dips.is_like(other.dips)
    and @rise.is_like(other.rise)
    and @fall.is_like(other.fall)
}

fn Average.is_like(self, other: Average) -> Bool {
  @mean.is_near(other.mean, 0.02 * @variance.sqrt()) and is_close(@variance, other.variance)
}

fn Powers.is_like(self, other: Powers) -> Bool {
  is_close(@mean, other.mean) and is_close(@square, other.square) and is_close(@cube, other.cube)
}

fn is_close(one: F64, other: F64) -> Bool { one.is_near(other, 0.05 * one) }

// About how many periods are remembered. It takes two to see any variability.
pub type Memory = Int where it >= 2

pub type Learner {
  pub readonly pattern: Pattern = Pattern {},
  // The pattern's two sides again, by size.
  pub readonly rises: Sizes = Sizes.new(),
  pub readonly falls: Sizes = Sizes.new(),
  pub readonly periods: Size = 0,
  // The net flow so far in this period, and the lowest that it has been.
  pub readonly running: NetFlow = 0.0,
  pub readonly lowest: NetFlow = 0.0,
}

pub fn Learner.new() -> Learner { Learner {} }

pub fn Learner.note_deposit(edit self, units: Units) {
  prove @running + F64(units) <= 1e34 + F64(units)
  prove 1e34 + F64(units) <= 1e34 + 1e16
  @running += F64(units)
}

pub fn Learner.note_withdrawal(edit self, wanted: Units) {
  prove @running - F64(wanted) >= -1e34 - F64(wanted)
  prove -1e34 - F64(wanted) >= -1e34 - 1e16
  @running -= F64(wanted)
  @lowest = min(@lowest, @running)
}

pub fn Learner.end_period(edit self, memory: Memory) {
  @periods = Size.of(@periods + 1) else too_many_periods()
  weight = @weight(memory)
  (rise, fall) = (max(@running, 0.0), max(-@running, 0.0))
  @rises.add(rise, weight, @pattern.rise)
  @falls.add(fall, weight, @pattern.fall)
  @pattern.net.add(@running, weight)
  @pattern.rise.add(rise, weight)
  @pattern.fall.add(fall, weight)
  @pattern.dips.add(min(@running, 0.0) - @lowest, weight, memory)
  @running = 0.0
  @lowest = 0.0
}

// How much the latest period counts for. The first periods count equally, and after `memory` of
// them the older ones fade.
pub fn Learner.weight(self, memory: Memory) -> Fraction {
  proved require @periods > 0

  1.0 / F64(min(@periods, memory))
}

pub fn too_many_periods() -> never { panic("a store can't count more than 2^56 periods") }
