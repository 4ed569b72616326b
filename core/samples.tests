// Made-up flows for the tests. A positive flow is a deposit, and a negative one is a withdrawal.

import random
import ./band { Band }
import ./costs { Costs }
import ./flow { Learner, Pattern }
import ./tuning { plans_for }

pub type Shape =
  | bell(mean: F64, deviation: F64)
  | singles(deposit_chance: F64, withdrawal_chance: F64, tries: Int)
  | lumps(deposit_chance: F64, withdrawal_chance: F64, mean_size: F64)
  | out_and_back(mean: F64, deviation: F64)
  | batches(deposits: Batches, withdrawals: Batches)

// A batch comes in a period with this chance, and its size varies by a tenth either way.
pub data Batches { chance: F64, per_period: F64 }

fn Batches.draw(self, edit rng: random.Rng) -> Int {
  if rng.chance(@chance) { whole(@per_period / @chance * (0.9 + 0.2 * rng.float())) } else { 0 }
}

// One period's flows, in order.
pub fn Shape.draw(self, edit rng: random.Rng) -> List<Int> {
  var flows = List<Int>()
  match self {
    :bell(mean, deviation) => flows.push(whole(mean + deviation * rng.normal()))
    :singles(deposit_chance, withdrawal_chance, tries) => for _ in 0..tries {
      if rng.chance(deposit_chance) { flows.push(1) }
      if rng.chance(withdrawal_chance) { flows.push(-1) }
    }
    :lumps(deposit_chance, withdrawal_chance, size) => {
      if rng.chance(deposit_chance) { flows.push(whole(-size * (1.0 - rng.float()).ln())) }
      if rng.chance(withdrawal_chance) { flows.push(whole(size * (1.0 - rng.float()).ln())) }
    }
    :out_and_back(mean, deviation) => {
      flows.push(-whole(mean + deviation * rng.normal()))
      flows.push(whole(mean + deviation * rng.normal()))
    }
    :batches(deposits, withdrawals) => {
      flows.push(deposits.draw(edit rng))
      flows.push(-withdrawals.draw(edit rng))
    }
  }

  flows
}

pub fn Shape.history(self, periods: Size, seed: Int) -> List<List<Int>> {
  var rng = random.new(seed)
  List.filled_by(periods, _ => @draw(edit rng))
}

// How many units go out and come back in a period. Between bursts, it's 3.
pub type Dipping =
  | by_turns(List<Int>)
  | any_of(List<Int>)
  | up_to(Int)
  | long_tailed(mean: F64)
  | bursts(chance: F64, depth: Int)
  | timed_bursts(apart: Int, depth: Int)

fn Dipping.draw(self, period: Int, edit rng: random.Rng) -> Int {
  match self {
    :by_turns(depths) => depths[period % depths.size]
    :any_of(depths) => depths[rng.below(depths.size)]
    :up_to(most) => rng.between(0, most)
    :long_tailed(mean) => whole(-mean * (1.0 - rng.float()).ln())
    :bursts(chance, depth) => if rng.chance(chance) { depth } else { 3 }
    :timed_bursts(apart, depth) => if (period + 1) % apart == 0 { depth } else { 3 }
  }
}

// In each period the units go out, and come back with a net flow of the given shape.
pub fn Dipping.history(self, net: Shape, periods: Size, seed: Int) -> List<List<Int>> {
  var rng = random.new(seed)
  List.filled_by(periods, period => {
    depth = @draw(period, edit rng)
    change = net.draw(edit rng).sum()
    [min(change, 0) - depth, max(change, 0) + depth]
  })
}

// What a learner makes of a history, if it forgets nothing.
pub fn pattern_of(history: [List<Int>]) -> Pattern {
  var learner = Learner.new()
  for flows in history {
    for flow in flows {
      if flow > 0 { learner.note_deposit(flow) } else { learner.note_withdrawal(-flow) }
    }

    learner.end_period(history.size + 2)
  }

  learner.pattern
}

pub fn tune(pattern: Pattern, costs: Costs) -> Band { plans_for(pattern, costs).band() }

fn whole(x: F64) -> Int { x.round().to_int() else panic("a sample is small") }
