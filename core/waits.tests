import ./costs { Costs }
import ./samples { Dipping }
import ./store { Learning, Store }

const usual = Costs { trip: 50.0, holding: 0.1, shortage: 20.0, lead_time: 2 }

// Pairs and a short pool are decided by this cost.
test "the cost of a wait is near what dips turn away during one" {
  dipping = each(Dipping.by_turns([10, 90]), :up_to(100), :bursts(0.05, 200))
  (wait, level) = (each(1, 5), each(20, 80))
  history = dipping.history(:bell(0.0, 0.0), 5000, seed: 1)
  var store = Store(usual, Learning { memory: 5000 })
  for flows in history {
    store.note_withdrawal(-flows[0])
    store.note_deposit(flows[1])
    store.end_period()
  }

  var turned_away = 0
  for periods in history.chunks(wait) {
    deepest = periods.map(flows => -flows[0]).max() else 0
    turned_away += max(deepest - level, 0)
  }

  measured = usual.shortage * F64(turned_away * wait) / F64(history.size)
  expect (usual.shortage * store.forecast().shortfall(level, F64(wait)) / measured).is_near(
    1.0,
    0.25,
  )
}

// A pair's load is held and used up at this rate, while the pool is short.
test "a store with a cycle drains as its next steps do" {
  var store = Store(usual, Learning {})
  store.set_cycle(7)
  for period in 0..25 {
    if period % 7 >= 5 { store.note_withdrawal(350) }
    store.end_period()
  }

  expect [1, 2, 7, 7000].map(periods => store.forecast().drain(periods))
    == [0.0, 175.0, 100.0, 100.0]
}
