import ./flow { Learner }
import ./ledger { max_units }
import ./samples { Shape, pattern_of, tune }

const usual = Costs { trip: 50.0, holding: 0.1, shortage: 5.0 }

fn band_for(shape: Shape, costs: Costs) -> Band {
  tune(pattern_of(shape.history(5000, seed: 1)), costs)
}

test "single steps with no drift get the band of Miller and Orr" {
  // Their return level is the cube root of 3/4 of trip times variance over holding, which is 10
  // here, and their ceiling is three times that. They act on reaching 0 and 30.
  band = tune(pattern_of([[1], [-1]]), Costs { trip: 4000.0, holding: 3.0, shortage: 1e6 })
  expect (band.floor, band.return_level, band.ceiling) == (1, 10, 29)
}

test "a steady outflow gets the economic order quantity, ordered in time" {
  // That's the square root of twice trip times demand over holding.
  band = tune(pattern_of([[-1]]), Costs { trip: 80.0, holding: 0.1, shortage: 50.0, lead_time: 6 })
  expect band.floor == 7 and band.return_level - (band.floor - 1) == 40
}

test "a store that only fills is never refilled, and is emptied by each return" {
  band = band_for(each(Shape.bell(10.0, 0.0), :lumps(0.5, 0.0, 20.0)), usual)
  expect band.floor == 0 and band.return_level == 0 and band.ceiling > 50
}

test "a store isn't refilled if running dry is cheaper" {
  expect band_for(:bell(-3.0, 10.0), Costs { ..usual, shortage: each(0.0, 0.5) }).floor == 0
}

test "a store that nobody uses keeps nothing" {
  expect band_for(:bell(0.0, 0.0), usual).ceiling == 0
}

test "a store with no net flow still covers its dip" {
  expect 100 <= band_for(:out_and_back(100.0, 0.0), usual).return_level <= 102
}

test "each cost moves the band the way that it should" {
  shape = Shape.bell(-1.0, 10.0)
  band = band_for(shape, usual)
  dear_trips = band_for(shape, Costs { ..usual, trip: 100.0 })
  expect dear_trips.ceiling - dear_trips.floor > band.ceiling - band.floor
  expect band_for(shape, Costs { ..usual, holding: 0.2 }).ceiling < band.ceiling
  dear_shortage = band_for(shape, Costs { ..usual, shortage: 50.0 })
  expect dear_shortage.floor > band.floor

  // Where running dry is cheap, a slow refill may not be worth having at all.
  expect band_for(shape, Costs { ..usual, shortage: 50.0, lead_time: 5 }).floor
    > dear_shortage.floor
}

test "the currency makes no difference" {
  rate = each(1e-300, 128.0, 1e300)
  converted = Costs { trip: 50.0 * rate, holding: 0.1 * rate, shortage: 5.0 * rate }
  expect band_for(:bell(-1.0, 10.0), converted) == band_for(:bell(-1.0, 10.0), usual)
}

test "a flow that's a billion times larger gets a band to match" {
  small = band_for(:bell(-100.0, 1000.0), Costs { ..usual, trip: 5e3 })
  large = band_for(:bell(-100e9, 1000e9), Costs { ..usual, trip: 5e12 })
  expect (F64(large.floor) / F64(small.floor)).is_near(1e9, 1e7)
  expect (F64(large.ceiling) / F64(small.ceiling)).is_near(1e9, 1e7)
}

type AnyFlow = Int where -max_units <= it <= max_units

test "any flows and costs give finite costs, and a band" (
  history: List<List<AnyFlow>>,
  costs: Costs,
) {
  pattern = pattern_of(history.map(flows => flows.map(flow => Int(flow))))
  band = tune(pattern, costs)
  model = BandModel(pattern, costs)
  rise = F64(band.return_level - band.floor)
  expect model.cost_with_refills(F64(band.floor), rise).is_finite()
  expect model.cost_without_refills(rise).is_finite()
}

test "a store that falls idle is soon emptied, and stays so as its flows fade to nothing" {
  var learner = Learner.new()
  learner.note_withdrawal(each(0, 1, 1000, max_units))
  learner.note_deposit(each(0, 7))
  for period in 0..1200 {
    learner.end_period(2)
    if period > 200 and period % 5 == 0 { expect tune(learner.pattern, usual).ceiling == 0 }
  }
}
