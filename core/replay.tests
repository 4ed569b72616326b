// Measures tuned bands against the best that a search by replay can find. The replay is written
// from the meaning of a band, and shares nothing with the tuner's formulas.

import ./band { Band }
import ./samples { Shape, pattern_of }
import ./store { Learning, Store }
import ./tuning { Costs, tune }

data Period { net: Int, lowest: Int }
data Levels { floor: Int, back: Int, ceiling: Int }

fn period_of(flows: [Int]) -> Period {
  var net = 0, lowest = 0
  for flow in flows {
    net += flow
    lowest = min(lowest, net)
  }

  Period { net, lowest }
}

fn levels_of(band: Band) -> Levels {
  Levels { floor: band.floor, back: band.return_level, ceiling: band.ceiling }
}

fn replay(periods: [Period], costs: Costs, band: Levels) -> F64 {
  replay_changing(periods, costs, _ => band)
}

// What a store with an endless pool pays over these periods.
fn replay_changing(periods: [Period], costs: Costs, band_at: fn(Int) -> Levels) -> F64 {
  var level = band_at(0).back, incoming = 0, trips = 0, held = 0, turned_away = 0
  var due = List.filled(costs.lead_time + 1, 0)
  for now, period in periods {
    band = band_at(now)
    if level + incoming < band.floor {
      due[(now + costs.lead_time) % due.size] = band.back - level - incoming
      incoming = band.back - level
      trips += 1
    } else if level > band.ceiling {
      level = max(band.back - incoming, band.floor)
      trips += 1
    }

    arriving = replace(edit due[now % due.size], 0)
    level += arriving
    incoming -= arriving
    held += level + incoming

    missing = max(-(level + period.lowest), 0)
    turned_away += missing
    level += period.net + missing
  }

  F64(trips) * costs.trip + F64(held) * costs.holding + F64(turned_away) * costs.shortage
}

const moves = [(1, 0, 0), (0, 1, 0), (0, 0, 1), (1, 1, 0), (0, 1, 1), (1, 1, 1)]

// Moves a band's levels while that helps, in steps that get smaller, and returns the cost there.
fn least_cost_near(start: Levels, periods: [Period], costs: Costs) -> F64 {
  var band = start, least = replay(periods, costs, start), step = max(start.ceiling / 4, 1)
  while step > 0 {
    before = least
    for (floor, back, ceiling) in moves {
      for by in [step, -step] {
        moved = Levels {
          floor: band.floor + by * floor,
          back: band.back + by * back,
          ceiling: band.ceiling + by * ceiling,
        }

        if not 0 <= moved.floor <= moved.back <= moved.ceiling { continue }
        cost = replay(periods, costs, moved)
        if cost < least {
          least = cost
          band = moved
        }
      }
    }

    if least == before { step /= 2 }
  }

  least
}

// The least that any fixed band is found to cost, searching from three very different ones.
fn least_cost(tuned: Levels, periods: [Period], costs: Costs) -> F64 {
  never_refilled = Levels { floor: 0, back: 0, ceiling: tuned.ceiling - tuned.back }
  cautious = Levels {
    floor: tuned.ceiling / 2 + 1,
    back: tuned.ceiling + 1,
    ceiling: 2 * tuned.ceiling + 1,
  }

  var least = F64.infinity()
  for start in [tuned, never_refilled, cautious] {
    least = min(least, least_cost_near(start, periods, costs))
  }

  least
}

// The band that a store has at the start of each period, when it knows only the earlier ones.
fn bands_while_learning(history: [List<Int>], costs: Costs) -> List<Levels> {
  var store = Store(costs, Learning {}), bands = List<Levels>()
  for flows in history {
    bands.push(levels_of(store.band))
    for flow in flows {
      if flow > 0 { store.note_deposit(flow) } else { store.note_withdrawal(-flow) }
    }

    store.end_period()
  }

  bands
}

// How much more than the best fixed band is paid, as a fraction: first with a band that's tuned to
// the whole history, and then by a store that learns as it goes.
fn excess_costs(history: [List<Int>], costs: Costs) -> (F64, F64) {
  periods = history.map(flows => period_of(flows))
  tuned = levels_of(tune(pattern_of(history), costs))
  least = least_cost(tuned, periods, costs)
  bands = bands_while_learning(history, costs)
  learning = replay_changing(periods, costs, now => bands[now])
  (replay(periods, costs, tuned) / least - 1.0, learning / least - 1.0)
}

const shapes: List<Shape> = [
  :bell(0.0, 10.0),
  :bell(-3.0, 10.0),
  :bell(3.0, 10.0),
  :bell(-20.0, 5.0),
  :singles(0.3, 0.3, 20),
  :singles(0.02, 0.03, 1),
  :lumps(0.8, 0.8, 10.0),
  :lumps(0.05, 0.05, 60.0),
  :out_and_back(100.0, 10.0),
]

test "a tuned band costs little more than the best in hindsight" {
  set_time_limit(120s)
  history = each(shapes).history(20_000, seed: 7)
  (trip, shortage) = each((50.0, 5.0), (50.0, 100.0), (500.0, 20.0))
  costs = Costs { trip, holding: 0.1, shortage, lead_time: each(0, 3) }
  (tuned, learning) = excess_costs(history, costs)
  expect tuned < 0.08
  expect learning < 0.2
}
