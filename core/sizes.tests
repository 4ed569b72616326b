import ./flow { Learner }

fn falls_after(flows: [Int], memory: Int) -> Sizes {
  var learner = Learner.new()
  for units in flows {
    learner.note_withdrawal(units)
    learner.end_period(memory)
  }

  learner.falls
}

test "each threshold splits the flows at its size, in whatever order they came" (units: List<u8>) {
  flows = units.map(each => Int(each))
  thresholds = falls_after(flows, flows.size + 2).thresholds
  expect flows.all(
    flow => flow == 0
      or thresholds.any(threshold => Int(threshold.size) <= flow < 2 * Int(threshold.size))
  )

  count = F64(flows.size)
  for threshold in thresholds {
    line = Int(threshold.size)
    (smaller, reaching) = (flows.filter(flow => flow < line), flows.filter(flow => flow >= line))
    expect threshold.chance.is_near(F64(reaching.size) / count, 1e-9)
    expect threshold.smaller.square.is_near(F64(smaller.sum(flow => flow * flow)) / count, 1e-6)
    expect threshold.reaching.mean.is_near(F64(reaching.sum()) / count, 1e-6)
  }
}

test "a huge flow leaves no trace in what's known of the smaller ones, and is forgotten" {
  flows = [1 << 50] + List.filled(2000, 3)
  expect falls_after(flows[..200], 10).thresholds.last()?.smaller.cube.is_near(27.0, 1e-6) == true
  expect falls_after(flows, 10).thresholds.map(threshold => threshold.size) == [3.0]
}
