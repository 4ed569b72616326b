import random
import ./stretch { Asked, Loans }

fn period_of(wanted: Int, deposited: Int) -> Stretch {
  Stretch { net: F64(deposited - wanted), depth: F64(wanted) }
}

type Short = Int where 2 <= it <= 5
type Flows = List<(u8, u8)> where 10 <= it.size <= 15

test "a wait of any length turns away what its periods would, one by one" (
  length: Short,
  flows: Flows,
  ahead: u8,
  wait: u8,
  start: u8,
) {
  var rhythm = Rhythm(length, 200)
  for (wanted, deposited) in flows { rhythm.add(period_of(wanted, deposited)) }

  whole = flows[flows.size % length..]
  samples = rhythm.samples(ahead, wait)
  expect samples.size == flows.size / length
  for cycle, sample in samples {
    var level = Int(start), turned_away = 0
    for period in 0..Int(wait) {
      (wanted, deposited) = whole[(cycle * length + Int(ahead) + period) % whole.size]
      turned_away += max(Int(wanted) - level, 0)
      level = max(level - Int(wanted), 0) + Int(deposited)
    }

    expect sample.flow_shortfall(F64(start)) == F64(turned_away)
  }
}

test "a period is remembered for the memory or for eight cycles, whichever is longer" {
  (length, memory, kept) = each((10, 200, 200), (10, 20, 80), (7, 200, 203), (365, 200, 2920))
  var rhythm = Rhythm(length, memory)
  rhythm.add(period_of(100, 0))
  for _ in 1..kept { rhythm.add(Stretch {}) }
  expect rhythm.expected(length, stretch => stretch.depth) > 0.0

  rhythm.add(Stretch {})
  expect rhythm.expected(length, stretch => stretch.depth) == 0.0
}

fn rhythm_of(length: CycleLength, cycles: Int, period: fn(Int) -> Stretch) -> Rhythm {
  var rhythm = Rhythm(length, 200)
  for at in 0..cycles * length { rhythm.add(period(at % length)) }
  rhythm
}

test "noise is seldom taken for a rhythm" {
  var rng = random.new(1), taken = 0
  (length, cycles) = each((7, 20), (24, 8), (100, 2))
  for _ in 0..100 {
    noise = rhythm_of(length, cycles, _ => period_of(rng.below(50), rng.below(50)))
    if noise.is_evident() { taken += 1 }
  }

  expect taken <= 5
}

test "two cycles show a rhythm in deposits, in dips or in how many loans there are" {
  loans = Loans {}.plus(Asked(3.0, 3.0))
  (usual, busy) = each(
    (Stretch {}, period_of(0, 10)),
    (Stretch {}, period_of(10, 10)),
    (Stretch { loans }, Stretch { loans: loans.plus(Asked(3.0, 3.0)) }),
  )

  expect rhythm_of(24, 2, step => if step == 5 { busy } else { usual }).is_evident()
  expect not rhythm_of(24, 2, _ => busy).is_evident()
}
