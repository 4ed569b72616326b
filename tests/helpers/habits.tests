// Made-up borrowers, whose loans are mixed with other flows.

import random
import ./caller { Call, Site }

// A kind of loan that a caller keeps asking for. With `is_steady` they come like clockwork, and
// otherwise their times, sizes and lengths vary about these means.
pub data Habit { size: LoanSize, pace: Pace, length: Length, is_steady: Bool }

pub table LoanSize | units: Int {
  single           | 1
  few              | 4
  many             | 30
  huge             | 500
}

pub table Pace | apart: Int | together: Int {
  rare         | 40         | 1
  occasional   | 5          | 1
  regular      | 1          | 1
  busy         | 1          | 12
}

pub table Length | periods: Int {
  instant        | 0
  brief          | 2
  long           | 20
  very_long      | 80
}

fn Habit.calls(self, period: Int, edit rng: random.Rng) -> List<Call> {
  (units, periods) = (@size.units, @length.periods)
  if @is_steady {
    count = if period % @pace.apart == 0 { @pace.together } else { 0 }
    return List.filled(count, Call.lend(units, periods))
  }

  count = if rng.below(@pace.apart) == 0 { rng.between(1, 2 * @pace.together - 1) } else { 0 }
  List.filled_by(count, _ => Call.lend(rng.between(1, 2 * units - 1), rng.between(0, 2 * periods)))
}

// A period's withdrawal, and the deposit that follows it.
pub type Flows = still | draining | draining_fast | filling | wandering | dipping

fn Flows.draw(self, edit rng: random.Rng) -> (Int, Int) {
  match self {
    :still => (0, 0)
    :draining => (2, 0)
    :draining_fast => (rng.below(60), 0)
    :filling => (rng.below(3), rng.below(7))
    :wandering => (rng.below(20), rng.below(20))
    :dipping => (50, 50)
  }
}

// When a period's loans are asked for, beside its withdrawal and its deposit.
pub type Timing = before | between | after

// The loans repeat within a store's memory, so by the time that it's charged it has seen them all.
pub fn site_with(habits: [Habit], flows: Flows, timing: Timing, level: Int) -> Site {
  var rng = random.new(7)
  loans = List.filled_by(160, period => habits.flat_map(habit => habit.calls(period, edit rng)))
  history = List.filled_by(1600, period => {
    (wanted, deposited) = flows.draw(edit rng)
    calls = [Call.withdraw(wanted), Call.deposit(deposited)]
    copy calls[..Int(timing)] + loans[period % loans.size] + calls[Int(timing)..]
  })

  Site { history, level, unpaid: 600 }
}
