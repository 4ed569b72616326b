// Finds the band that costs least at each step of a store's cycle.
//
// It works backward through the cycle. The outlook is what it costs to go on from each level. Given
// the next step's, it's plain which level is best now, and from where that's worth a trip. That
// gives this step's band and outlook. It goes round and round until the outlook has settled.

import math { pi }
import ./band { Band }
import ./costs { Costs, Periods, Prices }
import ./ladder { Curve, Ladder, Rung, Spline, curve_of, rungs, units_at }
import ./ledger { Units }
import ./rhythm { Rhythm }
import ./risk { Risks }
import ./stretch { Asked, Loans, Stretch, mean }

// The first band is for the period that was under way when it was tuned, and so is the outlook.
pub type Schedule { bands: List<Band>, outlook: Spline, pub readonly highest_ceiling: Units }
  claim not @bands.is_empty()
  claim every band in @bands { band.ceiling <= @highest_ceiling }

// How many periods a new schedule looks ahead, unless it settles sooner.
const first_horizon = 600

// The same for one that carries on from an earlier outlook, and so sees further each time.
const later_horizon = 60

// `earlier` has to be for the same costs and capacity, and from a whole number of cycles ago.
pub fn Schedule.new(
  rhythm: Rhythm,
  costs: Costs,
  capacity: Units,
  earlier: read Schedule?,
) -> Schedule {
  proved require rhythm.is_learned()
  claim result.highest_ceiling <= capacity

  model = CycleModel(rhythm, costs, capacity)
  var outlook = copy model.steps[0].waiting, horizon = first_horizon
  if earlier is some(found) {
    outlook = found.outlook.at(model.ladder.levels)
    horizon = later_horizon
  }

  var bands = List<Band>()
  for round in 0..max(horizon / rhythm.length, 2) {
    invariant round == 0 or not bands.is_empty()

    before = outlook
    bands = model.go_round(edit outlook)
    if round > 0 and has_settled(before, outlook) { break }
  }

  // Only the differences matter, and the rest would otherwise grow for ever.
  least = lowest(outlook)
  highest = bands.max_by(band => band.ceiling) else panic("a cycle has a step")
  Schedule {
    bands,
    outlook: Spline(model.ladder, curve_of(rung => outlook[rung] - least)),
    highest_ceiling: highest.ceiling,
  }
}

// The band some periods after it was tuned.
pub fn Schedule.band(self, periods: Periods) -> Band { @bands[periods % @bands.size] }

// The best schedule's cost for a cycle lies between the least and the most that a round adds.
fn has_settled(before: Curve, after: Curve) -> Bool {
  added = curve_of(rung => after[rung] - before[rung])
  most = 1.02 * lowest(added)
  added.all(cost => cost <= most)
}

// `loan_length` is how many periods a loan usually lasts, if it outlasts its own.
type CycleModel {
  ladder: Ladder,
  capacity: Units,
  prices: Prices,
  loan_length: F64,
  steps: List<StepCosts>,
}

data StepCosts {
  // The holding and the shortages of a period that begins at each level.
  cost: Curve,
  // The shortages of a lead time that does.
  waiting: Curve,
  moves: List<Move>,
  // What's usually out on loan as it begins, and so can't be returned at once.
  on_loan: F64,
}

// One way that a period may go.
data Move { chance: F64, period: Stretch }

fn CycleModel.new(rhythm: Rhythm, costs: Costs, capacity: Units) -> CycleModel {
  proved require rhythm.is_learned()
  claim result.steps.size == rhythm.length and result.capacity == capacity

  prices = Prices(costs)
  Prices { holding, shortage, .. } = prices
  (period, wait) = (Risks(rhythm, 1), Risks(rhythm, costs.lead_time))
  moves = List.filled_by(rhythm.length, ahead => moves_of(rhythm.samples(ahead, 1)))

  // No ceiling is much above what a wait needs and the economic load for the fastest flow.
  var fastest = 1.0
  for each in moves {
    for move in each { fastest = max(fastest, move.period.net.abs()) }
  }

  load = (2.0 * fastest * costs.trip / costs.holding).sqrt()
  ladder = Ladder.within(1.5 * (wait.reach() + period.reach()) + 2.0 * load + fastest, capacity)

  (in_period, in_wait) = (period.curves(ladder), wait.curves(ladder))
  steps = List.filled_by(rhythm.length, at => StepCosts {
    cost: curve_of(rung => holding * ladder.levels[rung] + shortage * in_period[at][rung]),
    waiting: curve_of(rung => shortage * in_wait[at][rung]),
    moves: moves[at],
    on_loan: moves[at].sum(move => move.chance * move.period.loans.open),
  })

  // This is Little's law.
  lent = rhythm.expected(rhythm.length, cycle => cycle.loans.units())
  loan_length = max(steps.sum(step => step.on_loan) / max(lent, 1.0), 1.0)
  CycleModel { ladder, capacity, prices, loan_length, steps }
}

// A step's samples are averaged in this many groups, which are smallest at the two extremes.
const groups = 7

fn moves_of(take samples: List<Stretch>) -> List<Move> {
  samples.sort_by(sample => sample.net)
  var moves = List<Move>(), from = 0
  for group in 1..=groups {
    share = (1.0 - (pi * F64(group) / F64(groups)).cos()) / 2.0
    to = (share * F64(samples.size)).round().to_int_clamped(from, samples.size)
    if to == from { continue }
    moves.push(Move {
      chance: F64(to - from) / F64(samples.size),
      period: typical(samples[from..to]),
    })

    from = to
  }

  moves
}

// A period that moves a store's level as these do on average.
fn typical(periods: [Stretch]) -> Stretch {
  withdrawn = Asked(
    mean(periods, period => period.loans.withdrawn.units),
    mean(periods, period => period.loans.withdrawn.to),
  )

  Stretch {
    net: mean(periods, period => period.net),
    depth: mean(periods, period => period.depth),
    loans: Loans { withdrawn, open: mean(periods, period => period.loans.open) },
  }
}

// Takes the outlook back by one cycle, and returns each step's band.
fn CycleModel.go_round(self, edit outlook: Curve) -> List<Band> {
  claim result.size == @steps.size
  claim every band in result { band.ceiling <= @capacity }

  var bands = List<Band>()
  for _, step in reverse @steps {
    outlook = @without_trip(step, outlook)
    bands.push(@choose_band(step, edit outlook))
  }

  bands.reverse()
  bands
}

// The outlook of a store that makes no trip before this step.
fn CycleModel.without_trip(self, step: StepCosts, next: Curve) -> Curve {
  later = Spline(@ladder, next)
  var outlook = step.cost
  for move in step.moves {
    after = later.at(curve_of(rung => move.period.level_after(@ladder.levels[rung])))
    for rung in 0..rungs { outlook[rung] += move.chance * after[rung] }
  }

  outlook
}

// Returns the best band, and puts its trips into the outlook.
fn CycleModel.choose_band(self, step: StepCosts, edit outlook: Curve) -> Band {
  claim result.ceiling <= @capacity

  top: Rung = @ladder.levels.find_last_where(level => level <= F64(@capacity)) else 0
  var best: Rung = 0
  for rung in 0..=top {
    if outlook[rung] < outlook[best] { best = rung }
  }

  gain = @gains(step, outlook, best)
  return_level = units_at(@ladder.levels[best])
  var floor = 0, ceiling = return_level
  if gain[..best].find_last_where(saved => saved > 0.0) is some(last) {
    floor = units_at(@ladder.crossing(gain, last).ceil())
    for rung in 0..=last { outlook[rung] -= gain[rung] }
  }

  // A store that's over its capacity makes a return, whether that pays or not.
  if gain[..=top].find_last_where(saved => saved <= 0.0) is some(last) {
    ceiling =
      units_at(if last == top { @ladder.levels[top] } else { @ladder.crossing(gain, last).floor() })
    for rung in last + 1..rungs { outlook[rung] -= gain[rung] }
  }

  // The levels are floats, and rounding mustn't put them out of order or past the capacity.
  Band(min(floor, return_level), return_level, max(ceiling, return_level)).cut_to(@capacity)
}

// What a trip to the best level saves, from each level.
fn CycleModel.gains(self, step: StepCosts, outlook: Curve, best: Rung) -> Curve {
  on_loan = max(best, @ladder.levels.find_last_where(level => level <= step.on_loan) else 0)
  curve_of(rung => {
    after = if rung < best {
      // A refill can't prevent the shortages of its own lead time.
      outlook[best] + step.waiting[rung] - step.waiting[best]
    } else {
      // Units on loan either stay, or go back a few at a time as their loans end.
      stuck = min(rung, on_loan)
      each_period = @prices.trip + @prices.holding * @ladder.levels[stuck]
      min(outlook[stuck], outlook[best] + @loan_length * each_period)
    }

    outlook[rung] - after - @prices.trip
  })
}

fn lowest(curve: Curve) -> F64 {
  var least = curve[0]
  for value in curve { least = min(least, value) }
  least
}
