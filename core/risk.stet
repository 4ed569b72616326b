// Estimates what a store will turn away at each step of its cycle, from a few samples of each.
//
// The samples alone would say that nothing worse than they've seen can come. So two more risks are
// added: that a step breaks its own record, and that it gets a burst like one that another step
// had.

import ./amount { excess }
import ./costs { Periods }
import ./ladder { Curve, Ladder, rungs }
import ./rhythm { Rhythm }
import ./stretch { Stretch }

// The risks of some periods in a row. They begin at each step in turn, from the one under way.
pub type Risks { steps: List<StepRisk>, bursts: List<F64> }

data StepRisk {
  samples: List<Stretch>,
  // The most that any sample needed, and the most that any other did.
  record: F64,
  runner_up: F64,
  // How far a new record is expected to pass the old one.
  margin: F64,
  // Whether the record is further from the other samples than they are from each other.
  is_freak: Bool,
}

// A step's margin is judged from this many of its worst samples.
const worst = 3

pub fn Risks.new(rhythm: Rhythm, periods: Periods) -> Risks {
  proved require rhythm.is_learned()
  claim result.steps.size == rhythm.length

  steps = List.filled_by(rhythm.length, ahead => StepRisk(rhythm.samples(ahead, periods)))
  bursts = steps.filter(step => step.is_freak).map(step => step.record - step.runner_up)
  Risks { steps, bursts: bursts.sorted_by(burst => -burst) }
}

fn StepRisk.new(take samples: List<Stretch>) -> StepRisk {
  proved require samples.size >= 2

  needs = samples.map(sample => sample.need()).sorted_by(need => -need)
  (record, runner_up) = (needs[0], needs[1])
  count = min(worst, needs.size - 1)
  StepRisk {
    samples,
    record,
    runner_up,
    margin: needs[..count].sum() / F64(count) - needs[count],
    is_freak: record - runner_up > runner_up - needs[needs.size - 1],
  }
}

// A level above which little risk is left, at any step.
pub fn Risks.reach(self) -> F64 {
  var reach = 0.0
  for step in @steps { reach = max(reach, step.record + 2.0 * step.margin) }
  reach + (@bursts.first() else 0.0)
}

// The units that are expected to be turned away, for each step and each level that it may begin at.
pub fn Risks.curves(self, ladder: Ladder) -> List<Curve> {
  claim result.size == @steps.size

  @steps.map(step => @curve(step, ladder))
}

fn Risks.curve(self, step: StepRisk, ladder: Ladder) -> Curve {
  count = F64(step.samples.size)
  var curve: Curve = [0.0; rungs], passing = 0, passing_units = 0.0
  for rung in reverse 0..rungs {
    level = ladder.levels[rung]
    if level < step.record {
      curve[rung] = step.samples.sum(sample => sample.shortfall(level)) / count
    }

    // The samples already count the units that are short of the record.
    beyond = excess(level, step.record)
    if step.margin > 0.0 {
      curve[rung] += step.margin * (-beyond / step.margin).exp() / (count + 1.0)
    }

    // A burst comes as often as freaks have, among all the samples of all the steps.
    room = step.record + beyond - step.runner_up
    while @bursts.get(passing) is some(burst) and burst > room {
      passing += 1
      passing_units += burst
    }

    curve[rung] += (passing_units - F64(passing) * room) / (count * F64(@steps.size))
  }

  curve
}
