// Reports one period, in which a positive flow is a deposit and a negative one is a withdrawal.
fn Learner.watch(edit self, flows: [Int], memory: Memory = 100) {
  for flow in flows {
    if flow > 0 { @note_deposit(flow) } else { @note_withdrawal(-flow) }
  }

  @end_period(memory)
}

test "within its memory, it finds the plain mean and variance" (first: i8, rest: List<i8>) {
  flows = [Int(first)] + rest.map(flow => Int(flow))
  var learner = Learner.new()
  for flow in flows { learner.watch([flow], memory: flows.size + 1) }

  count = F64(flows.size)
  mean = F64(flows.sum()) / count
  variance = F64(flows.sum(flow => flow * flow)) / count - mean * mean
  expect learner.pattern.net.mean.is_near(mean, 1e-6)
  expect learner.pattern.net.variance.is_near(variance, 1e-6)
  expect learner.pattern.rise.mean.is_near(F64(flows.sum(flow => max(flow, 0))) / count, 1e-6)
  expect learner.pattern.fall.mean.is_near(F64(flows.sum(flow => max(-flow, 0))) / count, 1e-6)
}

test "an old pattern is forgotten" {
  var learner = Learner.new()
  for _ in 0..1000 { learner.watch([10], memory: 20) }
  for _ in 0..200 { learner.watch([-3], memory: 20) }

  expect learner.pattern.net.mean.is_near(-3.0, 0.01) and learner.pattern.net.variance < 0.01
}

fn dip_of(flows: [Int]) -> F64 {
  var learner = Learner.new()
  learner.watch(flows)
  learner.pattern.dips.deepest_in(1.0)[0].depth
}

expect dip_of([-30, 30]) == 30.0
expect dip_of([30, -30]) == 0.0
expect dip_of([-30, 10]) == 10.0
expect dip_of([-30, 50]) == 30.0
expect dip_of([-30]) == 0.0

const usual_side = Powers { mean: 4.0, square: 50.0, cube: 800.0 }
const usual_net = Average { mean: 1.0, variance: 100.0 }

fn usual_pattern() -> Pattern {
  Pattern { net: usual_net, rise: usual_side, fall: usual_side }
}

test "patterns are alike until the drift has moved by 2% of the variability" {
  (change, is_like) = each((0.19, true), (-0.19, true), (0.21, false), (-0.21, false))
  moved = Pattern { ..usual_pattern(), net: Average { ..usual_net, mean: 1.0 + change } }
  expect moved.is_like(usual_pattern()) == is_like
}

test "patterns are alike until any other measure of the net flow has moved by 5%" {
  (factor, is_like) = each((1.04, true), (0.96, true), (1.06, false), (0.94, false))
  var moved = usual_pattern()
  match each(0..7) {
    0 => moved.net.variance *= factor
    1 => moved.rise.mean *= factor
    2 => moved.rise.square *= factor
    3 => moved.rise.cube *= factor
    4 => moved.fall.mean *= factor
    5 => moved.fall.square *= factor
    else => moved.fall.cube *= factor
  }

  expect moved.is_like(usual_pattern()) == is_like
}
