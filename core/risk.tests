// Its rungs are the levels from 0 to 127.
const by_ones = Ladder(0.0)

// Eight cycles of ten periods, with one withdrawal in each.
fn rhythm_of(wanted: fn(Int, Int) -> Int) -> Rhythm {
  var rhythm = Rhythm(10, 2)
  for period in 0..80 {
    units = F64(wanted(period / 10, period % 10))
    rhythm.add(Stretch { net: -units, depth: units })
  }

  rhythm
}

test "flows that never vary have just the risk that has been seen" {
  rhythm = rhythm_of((_, step) => if step == 3 { 50 } else { 1 })
  curves = Risks(rhythm, 2).curves(by_ones)
  expect curves.map(curve => curve[1]) == [1.0, 1.0, 50.0, 50.0, 1.0, 1.0, 1.0, 1.0, 1.0, 1.0]
  expect curves.all(curve => curve[51] == 0.0)
}

test "a step that varies may break its record, and the others aren't blamed for it" {
  rhythm = rhythm_of((cycle, step) => if step == 3 { 10 * cycle } else { 0 })
  curves = Risks(rhythm, 1).curves(by_ones)
  expect 0.0 < curves[3][100] < curves[3][70] < 3.0
  expect curves[4][0] == 0.0
}

// Four periods in 80 had a burst of 100.
test "bursts that keep to no step are expected at those that haven't had one" {
  rhythm = rhythm_of((cycle, step) => if cycle == step and step < 4 { 100 } else { 0 })
  curve = Risks(rhythm, 1).curves(by_ones)[9]
  expect curve[0] == 5.0 and curve[60] == 2.0 and curve[100] == 0.0
}
