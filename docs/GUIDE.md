# Guide
This page describes each call and each feature. Read [README.md](../README.md) first. [LIMITS.md](LIMITS.md) says where the package does badly, and has the measurements.

The code here is in excerpts, which take a `Reserve` named `cash` or `buffers` as given.

## The calls
A `Place` is `:pool`, or a store that `add_store` returned. A call that's refused fails with a `Problem`, and changes nothing.

| Call | What it does |
|-|-|
| `add_store(costs, level, learning)` | Adds a store. `Learning` says how many periods it remembers (200), and how many pass before anything is taken from it (10). |
| `set_costs(store, costs)` | Changes its costs, and tunes its band at once, at every step of any cycle. |
| `set_cycle(store, length)` | Declares how many periods it takes for its flows to repeat, and starts learning that afresh. A length of 1 means no cycle, which is the default. |
| `set_capacity(store, units)`, `remove_capacity(store)` | Keeps its ceiling at or under that many units, or takes that limit away. A store has none by default. |
| `remove_store(store)` | Removes one that's empty, and has no open loans or shipments in transit. |
| `connect(one, other, route)`, `disconnect(one, other)` | Opens or closes a direct `Route`, which has a cost and a lead time. Only connected stores are paired. |
| `deposit(place, units)` | Reports units that came in from outside. |
| `withdraw(place, wanted)` | Reports a demand, and returns how much of it was met. The rest is lost, and is learned from too. |
| `lend(store, wanted)` | Opens a `Loan` of as many as are on hand, even if that's none. The pool can't lend. |
| `end_loan(id)` | Gives just the units that were handed out back to their store. |
| `end_period()` | Learns from the period's flows, and keeps the bands tuned. |
| `propose()` | Returns the transfers that are worth making. It changes nothing, and a transfer is pending only once it's sent. So send or drop one list before you ask for the next. |
| `send(transfer)` | Puts a transfer in transit, whether it was proposed or is your own. |
| `receive(shipment)`, `cancel(shipment)` | Gives its units to the receiver, or back to the sender. |
| `band_ahead(store, periods)` | Returns the band that it would have that many periods from now, on what it has learned so far. |
| `band(store)`, `estimate(store)`, `stock(place)`, `in_transit()`, `total()` | Say how things stand. A `Stock` has the units on hand (`level`), `incoming` and `on_loan`. |

A Reserve is a plain value in memory, with no clock, files or locks. Tasks that share one need to keep it in a shared type. Places, loan ids and shipment ids are numbered within one reserve, so another reserve would take them for its own.

A cost is a finite float that isn't negative, and a count of units is a whole number from 0 to 2^53. A cycle's length is a whole number from 1 to 1,000, and a number of periods isn't negative. Passing anything else panics, so check outside input with `Cost.of`, `HoldingCost.of`, `Units.of`, `CycleLength.of` and `Periods.of`. A reserve holds at most 2^53 units in all, which is `max_units`.

## How it decides
- **A band** is the one with the least expected cost per period, taking the level as a random walk with drift. That's the cash model of Miller and Orr, extended for drift, lead times and lumpy flows. If refills wouldn't pay, the floor is 0. The model sees seasons and weekdays as variability, so a store that has them can run dry in every cycle unless you declare it.
- **A flood** is a period whose net flow is far larger than the rest. It's kept out of that model unless stocking for it pays, as [Rare large flows](#rare-large-flows) says.
- **A dip** is units that go out and come back within a period. A store learns how often its dips reach each depth, and its band is raised to cover them as far as that's cheaper than running dry and then returning what comes back.
- **For loans,** a store learns what each size of stock would have turned away. Its band is raised as far as that's cheaper than the shortages, and moves once that would have paid for a trip.
- **With a cycle,** each step has its own band. They're found together, by working backward through what the steps have brought. [Cycles](#cycles) says when they're used.
- **Within a capacity,** a band that doesn't fit keeps its floor as far as it can, and gets a new return level. Other bands are then tried on 1,024 made-up periods that are like the store's, and one is taken if it's clearly cheaper.
- **A pair** is proposed if its route costs less than it saves. That counts the trips to the pool that each store is spared, less a part for leaving one away from its return level, and the shortages that the load prevents during the wait. It's charged for what either store may then turn away for being left under its return level. The best pair is taken first, so the whole set isn't always the cheapest possible.
- **A pair is priced for its two ends alone,** and "cheaper than the pool" means that price. While the pool is short, the sender's return might have reached another store that needs the units more. What that store loses isn't counted.
- **When the pool is short,** the wait lasts until the receiver's own share gets it to its floor, or at most until the sender's return arrives. A pair is charged for holding its load until then. A store that the pool takes to its floor counts as served, even if the pool is then empty and it soon runs dry again. Each store is taken to draw on the pool once, so the wait is longer than estimated if one that's ahead runs low again.

## Cycles
**If a store's flows repeat, say how many periods that takes.** The package learns the rest. Here a period is a day, and a cash machine is emptied at weekends:

```stet
machine = cash.add_store(Costs { trip: 30.0, holding: 0.1, shortage: 15.0, lead_time: 1 })
cash.set_cycle(machine, 7)

// Report flows, end periods and send proposals as usual. After two weeks, you can book vans ahead.
for days in 0..7 {
  Console.print("in {days} days: {cash.band_ahead(machine, days)}")
}
```

A cycle begins with the period that's under way. Until two whole cycles have ended, the store has its *plain* band, which is the one that it would have with no cycle. From then on it goes by the withdrawals, deposits, dips and loans of each step, over its memory or eight cycles, whichever is longer. Its floor rises in time for a refill to arrive before a rush, and its ceiling falls afterward if a return pays. Its pairs, and its turn at a short pool, go by what the periods of the wait usually bring. The schedule is tuned at the end of a cycle, and on `set_costs`. `estimate` is the same as with no cycle.

**A wrong cycle usually does little harm.** While the steps differ by no more than chance, the store acts as if it had none. It also keeps count of what its schedule and its plain band would each have cost, and goes by the plain one while that's clearly cheaper. `band_ahead` then gives the same band for every number.

## Capacity
**If a store has room for only so much, say how much.** Here a till is insured for 100:

```stet
till = cash.add_store(Costs { trip: 60.0, holding: 0.1, shortage: 15.0, lead_time: 2 })
cash.set_capacity(till, 100)

cash.deposit(till, 130)  // All of it is accepted.
cash.end_period()
Console.print("{cash.band(till).ceiling}")  // 100
Console.print("{cash.propose()[0].units}")  // A return of 130.

cash.remove_capacity(till)
```

No ceiling is then above the capacity, at any step of a schedule. While the store warms up, its ceiling is just its capacity. A change takes effect at once, or when the store's first period ends if that's later, and the capacity stays when the costs or the cycle change.

**A capacity limits the band, and turns nobody away.** Deposits, loans that end, shipments and your own transfers are all accepted in full, so a store can hold more until you send its next proposal. Units on loan and on their way count as they do for any ceiling. If you must never pass a limit, leave room for a period's deposits.

A store whose bands already fit keeps them. Otherwise its floor and its return level are tuned for the room that it has, so it may keep less for shortages, or stop asking for refills that are too small to pay. It goes on tuning the bands that it would have with no capacity, and has those again as soon as you remove it.

## Rare large flows
**A rare large flow doesn't stop a store from serving its everyday customers.** A period's net flow is a *flood* if it's over about four times that of most periods, and four times the store's ordinary withdrawals, and holding it until another as large would cost more than six trips. That's judged afresh as the store learns, so opening stock that's reported as a deposit is seen for what it is in the next period. `estimate` counts floods like any other flow.

- **A flood of deposits is left out of the band,** and is returned if it takes the store over its ceiling. A store that isn't worth refilling keeps the part that it's likely to use in time.
- **A flood of withdrawals is stocked for only while that's cheaper than turning it away.** Otherwise it takes what's on hand, and the store is refilled as usual.

The rule for whether one will come again is that **its chance is its share of the periods that are remembered.** One that has come once counts as one period in `memory`, or in all of the store's periods if that's fewer, and fades from there. It's never stocked for once that chance times its shortages and a trip is less than the cost of holding it for a period.

## Borrowers
**If units come back, as a thread's buffers do, report a loan.** A withdrawal and a deposit can't say that what was turned away would have come back.

```stet
loan = buffers.lend(thread, 3)  // loan.units is how many there were to hand out.
buffers.end_loan(loan.id)  // Call this when they're back, or would have been.
```

Units on loan are still the store's. They count in the total and toward its band, and cost holding, but can't be sent, withdrawn or lent. Loans may overlap, outlast periods and mix with other flows, and are no part of the drift or the variability.
