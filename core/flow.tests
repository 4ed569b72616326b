// Reports one period, in which a positive flow is a deposit and a negative one is a withdrawal.
fn Learner.watch(edit self, flows: [Int], memory: Memory = 100) {
  for flow in flows {
    if flow > 0 { @note_deposit(flow) } else { @note_withdrawal(-flow) }
  }

  @end_period(memory)
}

test "within its memory, it finds the plain mean and variance" (first: i8, rest: List<i8>) {
  flows = [Int(first)] + rest.map(flow => Int(flow))
  var learner = Learner.new()
  for flow in flows { learner.watch([flow], memory: flows.size + 1) }

  count = F64(flows.size)
  mean = F64(flows.sum()) / count
  variance = F64(flows.sum(flow => flow * flow)) / count - mean * mean
  expect learner.pattern.net.mean.is_near(mean, 1e-6)
  expect learner.pattern.net.variance.is_near(variance, 1e-6)
  expect learner.pattern.rise.mean.is_near(F64(flows.sum(flow => max(flow, 0))) / count, 1e-6)
  expect learner.pattern.fall.mean.is_near(F64(flows.sum(flow => max(-flow, 0))) / count, 1e-6)
}

test "an old pattern is forgotten" {
  var learner = Learner.new()
  for _ in 0..1000 { learner.watch([10], memory: 20) }
  for _ in 0..200 { learner.watch([-3], memory: 20) }

  expect learner.pattern.net.mean.is_near(-3.0, 0.01) and learner.pattern.net.variance < 0.01
}

fn dip_of(flows: [Int]) -> F64 {
  var learner = Learner.new()
  learner.watch(flows)
  learner.pattern.dips.deepest_in(1.0)[0].depth
}

expect dip_of([-30, 30]) == 30.0
expect dip_of([30, -30]) == 0.0
expect dip_of([-30, 10]) == 10.0
expect dip_of([-30, 50]) == 30.0
expect dip_of([-30]) == 0.0
