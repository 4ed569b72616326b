// Measures tuned bands against the best that a search by replay can find. The replay is written
// from the meaning of a band, and shares nothing with the tuner's formulas.

import ./samples { Shape, pattern_of }
import ./tuning { Costs, tune }

data Period { net: Int, lowest: Int }
data Levels { floor: Int, back: Int, ceiling: Int }

fn period_of(flows: [Int]) -> Period {
  var net = 0, lowest = 0
  for flow in flows {
    net += flow
    lowest = min(lowest, net)
  }

  Period { net, lowest }
}

// What a store with an endless pool pays over these periods.
fn replay(periods: [Period], costs: Costs, band: Levels) -> F64 {
  var level = band.back, incoming = 0, trips = 0, held = 0, turned_away = 0
  var due = List.filled(costs.lead_time + 1, 0)
  for now, period in periods {
    if level + incoming < band.floor {
      due[(now + costs.lead_time) % due.size] = band.back - level - incoming
      incoming = band.back - level
      trips += 1
    } else if level > band.ceiling {
      level = max(band.back - incoming, band.floor)
      trips += 1
    }

    arriving = replace(edit due[now % due.size], 0)
    level += arriving
    incoming -= arriving
    held += level + incoming

    missing = max(-(level + period.lowest), 0)
    turned_away += missing
    level += period.net + missing
  }

  F64(trips) * costs.trip + F64(held) * costs.holding + F64(turned_away) * costs.shortage
}

const moves = [(1, 0, 0), (0, 1, 0), (0, 0, 1), (1, 1, 0), (0, 1, 1), (1, 1, 1)]

// Moves a band's levels while that helps, in steps that get smaller, and returns the cost there.
fn least_cost_near(start: Levels, periods: [Period], costs: Costs) -> F64 {
  var band = start, least = replay(periods, costs, start), step = max(start.ceiling / 4, 1)
  while step > 0 {
    before = least
    for (floor, back, ceiling) in moves {
      for by in [step, -step] {
        moved = Levels {
          floor: band.floor + by * floor,
          back: band.back + by * back,
          ceiling: band.ceiling + by * ceiling,
        }

        if not 0 <= moved.floor <= moved.back <= moved.ceiling { continue }
        cost = replay(periods, costs, moved)
        if cost < least {
          least = cost
          band = moved
        }
      }
    }

    if least == before { step /= 2 }
  }

  least
}

// How much more the tuned band costs than the best one found, as a fraction.
fn excess_cost(history: [List<Int>], costs: Costs) -> F64 {
  band = tune(pattern_of(history), costs)
  tuned = Levels { floor: band.floor, back: band.return_level, ceiling: band.ceiling }
  never_refilled = Levels { floor: 0, back: 0, ceiling: tuned.ceiling - tuned.back }
  cautious = Levels {
    floor: tuned.ceiling / 2 + 1,
    back: tuned.ceiling + 1,
    ceiling: 2 * tuned.ceiling + 1,
  }

  periods = history.map(flows => period_of(flows))
  var least = F64.infinity()
  for start in [tuned, never_refilled, cautious] {
    least = min(least, least_cost_near(start, periods, costs))
  }

  replay(periods, costs, tuned) / least - 1.0
}

const shapes: List<Shape> = [
  :bell(0.0, 10.0),
  :bell(-3.0, 10.0),
  :bell(3.0, 10.0),
  :bell(-20.0, 5.0),
  :singles(0.3, 0.3, 20),
  :singles(0.02, 0.03, 1),
  :lumps(0.8, 0.8, 10.0),
  :lumps(0.05, 0.05, 60.0),
  :out_and_back(100.0, 10.0),
]

test "a tuned band costs little more than the best in hindsight" {
  set_time_limit(120s)
  history = each(shapes).history(20_000, seed: 7)
  var excesses = List<F64>()
  for (trip, shortage) in [(50.0, 5.0), (50.0, 100.0), (500.0, 20.0)] {
    for lead_time in [0, 3] {
      excesses.push(excess_cost(history, Costs { trip, holding: 0.1, shortage, lead_time }))
    }
  }

  expect excesses.all(excess => excess < 0.08)
}
