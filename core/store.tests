import ./samples { Shape, tune }

const usual = Costs { trip: 50.0, holding: 0.1, shortage: 20.0, lead_time: 2 }

test "a band that's kept stays close to a fresh one, and most periods keep it" {
  var store = Store(usual, Learning {}), kept = 0
  for flows in Shape.bell(-30.0, 100.0).history(1000, seed: 1) {
    if flows[0] > 0 { store.note_deposit(flows[0]) } else { store.note_withdrawal(-flows[0]) }
    store.end_period()
    if store.plain.learned != store.learner.pattern { kept += 1 }

    fresh = tune(store.learner.pattern, usual)
    expect (store.band.return_level - fresh.return_level).abs() <= fresh.return_level / 20
  }

  expect kept > 600
}

test "an idle store gets its ceiling when its warm-up ends, though nothing has changed" {
  warm_up = each(0, 1, 2)
  var store = Store(usual, Learning { warm_up })
  for _ in 0..max(warm_up, 1) { store.end_period() }

  expect store.band.ceiling == 0
}
