fn Dips.watch(edit self, depths: [Int], memory: Int = 200) {
  for depth in depths { @add(F64(depth), 1.0 / F64(memory), memory) }
}

fn Dips.chance_of(self, at_least: Int, periods: F64 = 1.0) -> F64 {
  @deepest_in(periods).filter(dip => dip.depth >= F64(at_least)).sum(dip => dip.chance)
}

fn after_bursts(apart: Int, periods: Size) -> Dips {
  var dips = Dips.new()
  dips.watch(List.filled_by(periods, i => if (i + 1) % apart == 0 { 200 } else { 3 }))
  dips
}

test "any dips give chances that add up to 1, from the deepest down" (depths: List<u32>, more: u8) {
  var dips = Dips.new()
  dips.watch(depths.map(depth => Int(depth)), memory: 10)
  found = dips.deepest_in(F64(more) + 1.0)
  expect found.all(dip => dip.chance >= 0.0) and found.sum(dip => dip.chance).is_near(1.0, 1e-9)
  for i in 1..found.size { expect found[i].depth < found[i - 1].depth }
}

test "a dip is counted at its own depth, or less than a sixteenth deeper" (one: u16, other: u16) {
  var dips = Dips.new()
  dips.watch([Int(one), Int(other)])
  for depth in [F64(one), F64(other)] {
    expect dips.deepest_in(1.0).any(dip => depth <= dip.depth <= depth * 17.0 / 16.0)
  }
}

test "a burst's chance is about right, and holds until the next one" {
  apart = each(1, 2, 20, 100, 200)
  for since in [0, apart - 1] {
    expect (after_bursts(apart, 2000 + since).chance_of(200) * F64(apart)).is_near(1.0, 0.1)
  }
}

test "a longer wait is likelier to have a burst" {
  expect after_bursts(20, 2000).chance_of(200, periods: 14.0).is_near(0.5, 0.02)
}

test "frequent dips that stop are remembered for one memory, and then soon forgotten" {
  var dips = after_bursts(2, 2000)
  dips.watch(List.filled(200, 3))
  expect dips.chance_of(200) > 0.49
  dips.watch(List.filled(50, 3))
  expect dips.chance_of(4) == 0.0
}

test "a lone burst begins to fade at once" {
  expect after_bursts(1000, 1000).chance_of(200).is_near(0.0025, 1e-4)
  expect after_bursts(1000, 1200).chance_of(200) < 0.0016
}

test "dips are unlike once there's a new depth, or a chance has moved" {
  dips = after_bursts(20, 2000)
  expect dips.is_like(after_bursts(20, 2019)) and not dips.is_like(after_bursts(40, 2000))

  var deeper = copy dips
  deeper.watch([each(201, 400)])
  expect not deeper.is_like(dips)
}
