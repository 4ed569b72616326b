import random

const runs = 4000

// A period is many steps of one unit, so a walk meets an edge exactly. Its variance is nearly 100.
const steps_per_period = 100

fn step(edit rng: random.Rng, drift: F64) -> Int {
  if rng.chance(0.5 + drift / F64(2 * steps_per_period)) { 1 } else { -1 }
}

test "an excursion agrees with walks that are run step by step" {
  drift = each(-6.0, -1.0, 0.0, 2.0)
  var rng = random.new(1), highs = 0, steps = 0, area = 0
  for _ in 0..runs {
    var level = 0
    while -10 < level < 30 {
      steps += 1
      area += level
      level += step(edit rng, drift)
    }

    if level == 30 { highs += 1 }
  }

  excursion = Walk { drift, variance: 100.0 }.excursion(10.0, 30.0)
  expect excursion.ends_high.is_near(F64(highs) / F64(runs), 0.02)
  expect (excursion.ends_low + excursion.ends_high).is_near(1.0, 1e-12)
  expect (excursion.periods * F64(runs * steps_per_period) / F64(steps)).is_near(1.0, 0.05)
  expect excursion.mean_offset.is_near(F64(area) / F64(steps), 0.4)
}

test "the deepest drop agrees with walks that are run step by step" {
  drift = each(-6.0, 0.0, 3.0)
  var rng = random.new(2), total = 0
  for _ in 0..runs {
    var level = 0, lowest = 0
    for _ in 0..4 * steps_per_period {
      level += step(edit rng, drift)
      lowest = min(lowest, level)
    }

    total -= lowest
  }

  // Whole steps miss the lowest point by half a unit, on average.
  expect Walk { drift, variance: 100.0 }.deepest_drop(4.0)
    .is_near(F64(total) / F64(runs) + 0.5, 0.5)
}

test "a walk with almost no variance goes straight to the edge" {
  excursion = Walk { drift: -2.0, variance: 1e-12 }.excursion(10.0, 30.0)
  expect excursion.ends_high == 0.0 and excursion.periods.is_near(5.0, 1e-9)
  expect excursion.mean_offset.is_near(-5.0, 1e-9)
}

test "nothing jumps where a drift stops being slight" {
  still = Walk { drift: 0.0, variance: 100.0 }
  moving = Walk { drift: each(-0.011, -0.0013, 0.0013, 0.011), variance: 100.0 }
  expect moving.excursion(10.0, 30.0).periods.is_near(still.excursion(10.0, 30.0).periods, 0.01)
  expect moving.excursion(10.0, 30.0).mean_offset.is_near(20.0 / 3.0, 0.02)
  expect moving.deepest_drop(1.0).is_near(still.deepest_drop(1.0), 0.01)
  expect moving.holding_saved(10.0).is_near(still.holding_saved(10.0), 0.001)
}

// Using 5 units a period, at 40 a trip and 1 to hold, the economic order quantity is 20.
expect Walk { drift: -5.0, variance: 1e-12 }.holding_saved(20.0).is_near(40.0, 1e-6)

// Tuning relies on this, and it isn't proved. A learner's net flows are within 1e34 of 0, and a
// lead time is an Int.
test "the deepest drop is a number, at every scale of drift, variance and wait" {
  var drifts: List<F64> = [0.0, 5e-324, 1e-300, 1e-160]
  for power in -60..=120 by 3 { drifts.push((2.0).powi(power)) }

  for drift in drifts.flat_map(size => [size, -size]) {
    for power in -40..=230 by 5 {
      walk = Walk { drift, variance: (2.0).powi(power) }
      for periods in [1.5, 2.5, 100.5, 1e6, 1e12, 1e19] {
        expect walk.deepest_drop(periods).is_finite()
      }
    }
  }
}
