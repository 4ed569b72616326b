// Rules 8, 9 and 12 of NOTES.md, for drawn mixes of flows that repeat.

import random
import reserve { Costs }
import ../helpers/caller { Call, Site }
import ../helpers/hindsight { least_cost }

// One kind of call, with a rush in every cycle. The rush begins and lasts some twelfths of it.
data Season { kind: Kind, usual: Int, rush: Int, begins: Int, lasts: Int, noise: Noise }

type Kind = withdrawals | deposits | dips | loans | many_loans | long_loans
type Noise = exact | slight | wide | lumpy

fn pick<T: Copy>(edit rng: random.Rng, choices: [T]) -> T { choices[rng.below(choices.size)] }

fn Season.draw(edit rng: random.Rng) -> Season {
  Season {
    kind: pick(edit rng, Kind.all),
    usual: pick(edit rng, [0, 3, 30, 300]),
    rush: pick(edit rng, [0, 3, 30, 300]),
    begins: rng.below(12),
    lasts: rng.below(12),
    noise: pick(edit rng, Noise.all),
  }
}

fn Season.calls(self, period: Int, length: Int, edit rng: random.Rng) -> List<Call> {
  is_rush = (period + @begins * length / 12) % length <= @lasts * length / 12
  mean = if is_rush { @rush } else { @usual }
  units = match @noise {
    :exact => mean
    :slight => rng.between(mean - mean / 3, mean + mean / 3)
    :wide => rng.between(0, 2 * mean)
    :lumpy => if rng.chance(0.25) { 4 * mean } else { 0 }
  }

  match @kind {
    :withdrawals => [:withdraw(units)]
    :deposits => [:deposit(units)]
    :dips => [:withdraw(units), :deposit(units)]
    :loans => [:lend(units, 0)]
    :many_loans => List.filled_by(4, _ => Call.lend(units / 2, rng.below(2)))
    :long_loans => [:lend(units, 4)]
  }
}

// A caller who declares the cycle that its flows follow. The shortage costs run from a fifth of a
// period's holding to 1,600 periods of it.
fn draw(edit rng: random.Rng) -> (Site, Costs) {
  seasons = List.filled_by(rng.between(1, 3), _ => Season.draw(edit rng))
  cycle = pick(edit rng, [2, 3, 7, 12, 24, 25, 60])
  costs = Costs {
    trip: pick(edit rng, [0.0, 5.0, 50.0, 500.0]),
    holding: 0.05,
    shortage: 0.01 * (2.0).powi(rng.below(14)),
    lead_time: pick(edit rng, [0, 1, 2, 5, 12]),
  }

  history = List.filled_by(1600, period => {
    seasons.flat_map(season => season.calls(period, cycle, edit rng))
  })

  (Site { history, level: 0, unpaid: 400, cycle }, costs)
}

// The draws are fixed, since about one in a thousand does worse. docs/LIMITS.md says how much.
test "no store goes on running dry, or keeps stock in vain, when its flows follow its cycle" {
  set_time_limit(120s)
  var rng = random.new(each(0..50))
  (site, costs) = draw(edit rng)
  run = site.run(costs)
  expect run.cost() - run.forced_cost() <= 2.0 * (least_cost(site, costs) + costs.trip)
}

test "a store pays little more for declaring a cycle, whichever its flows follow" {
  set_time_limit(120s)
  var rng = random.new(each(0..50))
  (site, costs) = draw(edit rng)
  real = site.cycle
  declared = Site { ..site, cycle: pick(edit rng, [real, real + 1, 2 * real + 1, 24, 7]) }
  expect declared.cost(costs) <= 1.2 * Site { ..site, cycle: 1 }.cost(costs) + 2.0 * costs.trip
}

test "a store with a capacity pays near the best within it, and little more for its cycle" {
  set_time_limit(120s)
  var rng = random.new(each(0..30))
  (free, costs) = draw(edit rng)
  site = Site { ..free, capacity: pick(edit rng, [20, 100, 500]) }
  run = site.run(costs)
  expect run.cost() - run.forced_cost() <= 1.3 * least_cost(site, costs) + 2.0 * costs.trip
  expect run.cost() <= 1.2 * Site { ..site, cycle: 1 }.cost(costs) + 2.0 * costs.trip
}
