fn period_of(wanted: Int, deposited: Int) -> Stretch {
  Stretch { net: F64(deposited - wanted), depth: F64(wanted) }
}

type Short = Int where 2 <= it <= 5
type Flows = List<(u8, u8)> where 10 <= it.size <= 15

test "a wait of any length turns away what its periods would, one by one" (
  length: Short,
  flows: Flows,
  ahead: u8,
  wait: u8,
  start: u8,
) {
  var rhythm = Rhythm(length, 200)
  for (wanted, deposited) in flows { rhythm.add(period_of(wanted, deposited)) }

  whole = flows[flows.size % length..]
  samples = rhythm.samples(ahead, wait)
  expect samples.size == flows.size / length
  for cycle, sample in samples {
    var level = Int(start), turned_away = 0
    for period in 0..Int(wait) {
      (wanted, deposited) = whole[(cycle * length + Int(ahead) + period) % whole.size]
      turned_away += max(Int(wanted) - level, 0)
      level = max(level - Int(wanted), 0) + Int(deposited)
    }

    expect sample.flow_shortfall(F64(start)) == F64(turned_away)
  }
}

test "a period is remembered for the memory or for eight cycles, whichever is longer" {
  (length, memory, kept) = each((10, 200, 200), (10, 20, 80), (7, 200, 203), (365, 200, 2920))
  var rhythm = Rhythm(length, memory)
  rhythm.add(period_of(100, 0))
  for _ in 1..kept { rhythm.add(Stretch {}) }
  expect rhythm.expected(length, stretch => stretch.depth) > 0.0

  rhythm.add(Stretch {})
  expect rhythm.expected(length, stretch => stretch.depth) == 0.0
}
