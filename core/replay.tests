// Measures tuned bands against the best that a search by replay can find. The replay is written
// from the meaning of a band, and shares nothing with the tuner's formulas.

import ./band { Band }
import ./costs { Costs }
import ./ledger { Units, max_units }
import ./samples { Batches, Dipping, Shape, pattern_of, tune }
import ./store { Learning, Store }

data Period { net: Int, lowest: Int }
data FixedBand { floor: Int, back: Int, ceiling: Int }

fn period_of(flows: [Int]) -> Period {
  var net = 0, lowest = 0
  for flow in flows {
    net += flow
    lowest = min(lowest, net)
  }

  Period { net, lowest }
}

fn levels_of(band: Band) -> FixedBand {
  FixedBand { floor: band.floor, back: band.return_level, ceiling: band.ceiling }
}

fn replay(periods: [Period], costs: Costs, band: FixedBand) -> F64 {
  replay_changing(periods, costs, _ => band)
}

// What a store with an endless pool pays over these periods.
fn replay_changing(periods: [Period], costs: Costs, band_at: fn(Int) -> FixedBand) -> F64 {
  var level = band_at(0).back, incoming = 0, trips = 0, held = 0, turned_away = 0
  var due = List.filled(costs.lead_time + 1, 0)
  for now, period in periods {
    band = band_at(now)
    if level + incoming < band.floor {
      due[(now + costs.lead_time) % due.size] = band.back - level - incoming
      incoming = band.back - level
      trips += 1
    } else if level > band.ceiling {
      level = max(band.back - incoming, band.floor)
      trips += 1
    }

    arriving = replace(edit due[now % due.size], 0)
    level += arriving
    incoming -= arriving
    held += level + incoming

    missing = max(-(level + period.lowest), 0)
    turned_away += missing
    level += period.net + missing
  }

  F64(trips) * costs.trip + F64(held) * costs.holding + F64(turned_away) * costs.shortage
}

const moves = [(1, 0, 0), (0, 1, 0), (0, 0, 1), (1, 1, 0), (0, 1, 1), (1, 1, 1)]

// Moves a band's levels while that helps, in steps that get smaller, and returns the cost there.
fn least_cost_near(
  start: FixedBand,
  periods: [Period],
  costs: Costs,
  capacity: Units = max_units,
) -> F64 {
  var band = start, least = replay(periods, costs, start), step = max(start.ceiling / 4, 1)
  while step > 0 {
    before = least
    for (floor, back, ceiling) in moves {
      for by in [step, -step] {
        moved = FixedBand {
          floor: band.floor + by * floor,
          back: band.back + by * back,
          ceiling: band.ceiling + by * ceiling,
        }

        if not 0 <= moved.floor <= moved.back <= moved.ceiling <= capacity { continue }
        cost = replay(periods, costs, moved)
        if cost < least {
          least = cost
          band = moved
        }
      }
    }

    if least == before { step /= 2 }
  }

  least
}

// The least that any fixed band is found to cost, searching from three very different ones.
fn least_cost(tuned: FixedBand, periods: [Period], costs: Costs) -> F64 {
  never_refilled = FixedBand { floor: 0, back: 0, ceiling: tuned.ceiling - tuned.back }
  cautious = FixedBand {
    floor: tuned.ceiling / 2 + 1,
    back: tuned.ceiling + 1,
    ceiling: 2 * tuned.ceiling + 1,
  }

  var least = F64.infinity()
  for start in [tuned, never_refilled, cautious] {
    least = min(least, least_cost_near(start, periods, costs))
  }

  least
}

// The band that a store has at the start of each period, when it knows only the earlier ones.
fn bands_while_learning(
  history: [List<Int>],
  costs: Costs,
  capacity: Units = max_units,
) -> List<FixedBand> {
  var store = Store(costs, Learning {}), bands = List<FixedBand>()
  store.set_capacity(capacity)
  for flows in history {
    bands.push(levels_of(store.band))
    for flow in flows {
      if flow > 0 { store.note_deposit(flow) } else { store.note_withdrawal(-flow) }
    }

    store.end_period()
  }

  bands
}

// How much more than the best fixed band is paid, as a fraction: first with a band that's tuned to
// the whole history, and then by a store that learns as it goes.
fn excess_costs(history: [List<Int>], costs: Costs) -> (F64, F64) {
  periods = history.map(flows => period_of(flows))
  tuned = levels_of(tune(pattern_of(history), costs))
  least = least_cost(tuned, periods, costs)
  bands = bands_while_learning(history, costs)
  learning = replay_changing(periods, costs, now => bands[now])
  (replay(periods, costs, tuned) / least - 1.0, learning / least - 1.0)
}

const shapes: List<Shape> = [
  :bell(0.0, 10.0),
  :bell(-3.0, 10.0),
  :bell(3.0, 10.0),
  :bell(-20.0, 5.0),
  :singles(0.3, 0.3, 20),
  :singles(0.02, 0.03, 1),
  :lumps(0.8, 0.8, 10.0),
  :lumps(0.05, 0.05, 60.0),
  :out_and_back(100.0, 10.0),
]

test "a tuned band costs little more than the best in hindsight" {
  set_time_limit(120s)
  history = each(shapes).history(20_000, seed: 7)
  (trip, shortage) = each((50.0, 5.0), (50.0, 100.0), (500.0, 20.0))
  costs = Costs { trip, holding: 0.1, shortage, lead_time: each(0, 3) }
  (tuned, learning) = excess_costs(history, costs)
  expect tuned < 0.08
  expect learning < 0.2
}

// What a store that learns as it goes pays after its first 400 periods, and the least that a fixed
// band is found to cost there. The search starts from keeping nothing and from covering every dip,
// so that it doesn't depend on the tuner's being near the mark.
fn paid_and_least(history: [List<Int>], costs: Costs) -> (F64, F64) {
  periods = history[400..].map(flows => period_of(flows))
  bands = bands_while_learning(history, costs)
  deepest = periods.map(period => -period.lowest).max() else 0

  var least = least_cost_near(bands[400], periods, costs)
  for (floor, back) in [(0, 0), (0, deepest), (deepest, deepest + 20)] {
    least =
      min(least, least_cost_near(FixedBand { floor, back, ceiling: back + 40 }, periods, costs))
  }

  (replay_changing(periods, costs, now => bands[400 + now]), least)
}

const dippings: List<Dipping> = [
  :by_turns([10, 90]),
  :up_to(100),
  :long_tailed(30.0),
  :timed_bursts(20, 200),
  :bursts(0.05, 200),
  :bursts(0.01, 200),
]

test "a store with deep dips pays little more than the best in hindsight" {
  set_time_limit(120s)
  net = each(Shape.bell(0.0, 0.0), :bell(-2.0, 1.0), :bell(2.0, 1.0), :bell(0.0, 10.0))
  history = each(dippings).history(net, 4000, seed: 7)
  (trip, shortage) = each((50.0, 0.2), (50.0, 5.0), (50.0, 40.0), (500.0, 40.0))
  costs = Costs { trip, holding: 0.05, shortage, lead_time: each(0, 3) }
  (paid, least) = paid_and_least(history, costs)
  expect paid < 1.4 * least
}

type Depths = List<u8> where 1 <= it.size <= 30
type Drift = Int where -5 <= it <= 5
type Deviation = Int where 0 <= it <= 10
type LeadTime = Int where 0 <= it <= 5
type Trip = Int where 20 <= it <= 500
type Doublings = Int where 0 <= it <= 13

// The shortage costs run from a fifth of a period's holding to 1,600 periods of it.
test "no store goes on running dry, or keeps stock for dips, when the other is far cheaper" (
  depths: Depths,
  drift: Drift,
  deviation: Deviation,
  lead_time: LeadTime,
  trip: Trip,
  doublings: Doublings,
) {
  set_time_limit(120s)
  net = Shape.bell(F64(drift), F64(deviation))
  history = Dipping.any_of(depths.map(depth => Int(depth))).history(net, 3000, seed: 7)
  costs = Costs {
    trip: F64(trip),
    holding: 0.05,
    shortage: 0.01 * (2.0).powi(doublings),
    lead_time,
  }

  (paid, least) = paid_and_least(history, costs)
  expect paid <= 2.0 * least
}

type Halvings = Int where 0 <= it <= 4
type Quarters = Int where 0 <= it <= 12
type Quadruplings = Int where 1 <= it <= 5

table TripCost | cost: F64 {
  free         | 0.0
  cheap        | 100.0
  fair         | 1000.0
  dear         | 10_000.0
}

table Wait  | periods: Int {
  nil       | 0
  short     | 1
  long      | 8
  very_long | 27
}

// Withdrawals come to 100 a period, and deposits to between none and three times that. Each side
// comes in every period, or as seldom as once in 16. A shortage costs 4 to 1,024 periods of
// holding.
test "no store goes on running dry, whatever its batches, trips and lead time" (
  deposits: Halvings,
  withdrawals: Halvings,
  inflow: Quarters,
  trip: TripCost,
  wait: Wait,
  shortage: Quadruplings,
) {
  set_time_limit(120s)
  shape = Shape.batches(
    Batches { chance: (0.5).powi(deposits), per_period: 25.0 * F64(inflow) },
    Batches { chance: (0.5).powi(withdrawals), per_period: 100.0 },
  )

  costs = Costs {
    trip: trip.cost,
    holding: 1.0,
    shortage: (4.0).powi(shortage),
    lead_time: wait.periods,
  }

  history = shape.history(3000, seed: 7)
  periods = history[400..].map(flows => period_of(flows))
  bands = bands_while_learning(history, costs)
  paid = replay_changing(periods, costs, now => bands[400 + now])
  if_dry_were_free =
    replay_changing(periods, Costs { ..costs, shortage: 0.0 }, now => bands[400 + now])

  least = least_cost(bands[400], periods, costs)
  expect paid - if_dry_were_free <= 2.0 * least
  expect paid <= 4.0 * least
}

// What a store pays after its first 400 periods, over the least that a fixed band is found to cost
// there. Its capacity is this percentage of the ceiling that it would have with none.
fn cost_ratio_within(percent: Int, history: [List<Int>], costs: Costs) -> F64 {
  capacity = tune(pattern_of(history), costs).ceiling * percent / 100
  periods = history[400..].map(flows => period_of(flows))
  bands = bands_while_learning(history, costs, capacity)

  var least = least_cost_near(bands[400], periods, costs, capacity)
  for (floor, back) in [(0, 0), (0, capacity), (capacity / 2, capacity), (capacity, capacity)] {
    start = FixedBand { floor, back, ceiling: capacity }
    least = min(least, least_cost_near(start, periods, costs, capacity))
  }

  replay_changing(periods, costs, now => bands[400 + now]) / least
}

const cramped_costs = [
  Costs { trip: 50.0, holding: 0.1, shortage: 5.0 },
  Costs { trip: 500.0, holding: 0.1, shortage: 20.0, lead_time: 3 },
]

// A shorter history has so few bursts that hindsight wins by more, with no capacity too.
test "a store pays little more than the best in hindsight within its capacity" {
  set_time_limit(120s)
  history = each(shapes).history(4000, seed: 7)
  expect cost_ratio_within(each(25, 70), history, each(cramped_costs)) < 1.2
}

test "a store with deep dips pays little more than the best in hindsight within its capacity" {
  set_time_limit(120s)
  history = each(dippings).history(each(Shape.bell(-2.0, 1.0), :bell(2.0, 5.0)), 4000, seed: 7)
  expect cost_ratio_within(each(25, 70), history, each(cramped_costs)) < 1.2
}
