# reserve
Tunes when a local store should refill from or return to a central pool, and by how much, as deposits and withdrawals push it both ways. A store might be a thread's spare buffers, a shop's change drawer or a depot's empty crates.

You report the flows and the costs. The package learns each store's drift, variability and dips, and sets its *band*: a floor, a ceiling and a level to return to. It then proposes transfers, and pairs a full store with a low one when that's cheaper than the pool.

## Start here
Add the package to your project with `stet add PATH/TO/THIS/FOLDER local/reserve`. That can take two minutes the first time, while Stet proves the package's guards.

```stet
import local/reserve { Costs, Reserve }

fn main() {
  var coins = Reserve(pool: 5000)
  drawer = coins.add_store(Costs { trip: 20.0, holding: 0.05, shortage: 5.0 }, level: 100)

  for hour in 0..50 {
    coins.deposit(drawer, hour % 7)
    _ = coins.withdraw(drawer, 8)  // This returns how many there were to hand out.
    coins.end_period()

    for transfer in coins.propose() {
      Console.print("hour {hour}: {transfer.units} from {transfer.from} to {transfer.to}")
      shipment = coins.send(transfer)
      coins.receive(shipment)  // Call this when the units really arrive.
    }
  }

  Console.print("{coins.band(drawer)}")
}
```

If units are borrowed and given back, use `lend` and `end_loan` in place of `withdraw` and `deposit`. See [Borrowers](#borrowers). If a store has a daily, weekly or yearly rhythm, see [Cycles](#cycles). If it has room for only so much, see [Capacity](#capacity).

demo/main.stet runs three depots for a year, with lead times and a direct route.

## Periods and costs
You choose what a period is, such as an hour or a thousand requests. Call `end_period` at the end of each, even a quiet one, and then `propose`. Choose one that's short beside the time between trips.

| In `Costs` | What it means |
|-|-|
| `trip` | One trip to or from the pool, whatever it carries. |
| `holding` | Keeping one unit for one period at the store, on its way there or on loan from it. It has to be above 0. |
| `shortage` | Each unit of a withdrawal or a loan that's turned away. |
| `lead_time` | How many periods a trip takes. The default is 0. |

A cost is a finite float that isn't negative, and a count of units is a whole number from 0 to 2^53. A cycle's length is a whole number from 1 to 1,000, and a number of periods isn't negative. Passing anything else panics, so check outside input with `Cost.of`, `HoldingCost.of`, `Units.of`, `CycleLength.of` and `Periods.of`.

## The calls
A `Place` is `:pool`, or a store that `add_store` returned. A call that's refused fails with a `Problem`, and changes nothing.

| Call | What it does |
|-|-|
| `add_store(costs, level, learning)` | Adds a store. `Learning` says how many periods it remembers (200), and how many pass before anything is taken from it (10). |
| `set_costs(store, costs)` | Changes its costs, and tunes its band at once, at every step of any cycle. |
| `set_cycle(store, length)` | Declares how many periods it takes for its flows to repeat, and starts learning that afresh. A length of 1 means no cycle, which is the default. |
| `set_capacity(store, units)`, `remove_capacity(store)` | Keeps its ceiling at or under that many units, or takes that limit away. A store has none by default. |
| `remove_store(store)` | Removes one that's empty, and has no open loans or shipments in transit. |
| `connect(one, other, route)`, `disconnect(one, other)` | Opens or closes a direct `Route`, which has a cost and a lead time. Only connected stores are paired. |
| `deposit(place, units)` | Reports units that came in from outside. |
| `withdraw(place, wanted)` | Reports a demand, and returns how much of it was met. The rest is lost, and is learned from too. |
| `lend(store, wanted)` | Opens a `Loan` of as many as are on hand, even if that's none. The pool can't lend. |
| `end_loan(id)` | Gives just the units that were handed out back to their store. |
| `end_period()` | Learns from the period's flows, and keeps the bands tuned. |
| `propose()` | Returns the transfers that are worth making. It changes nothing, so send or drop one list before you ask for the next. |
| `send(transfer)` | Puts a transfer in transit, whether it was proposed or is your own. |
| `receive(shipment)`, `cancel(shipment)` | Gives its units to the receiver, or back to the sender. |
| `band_ahead(store, periods)` | Returns the band that it would have that many periods from now, on what it has learned so far. |
| `band(store)`, `estimate(store)`, `stock(place)`, `in_transit()`, `total()` | Say how things stand. A `Stock` has the units on hand (`level`), `incoming` and `on_loan`. |

A Reserve is a plain value in memory, with no clock, files or locks. Tasks that share one need to keep it in a shared type. Places, loan ids and shipment ids are numbered within one reserve, so another reserve would take them for its own.

## How it decides
- **A band** is the one with the least expected cost per period, taking the level as a random walk with drift. That's the cash model of Miller and Orr, extended for drift, lead times and lumpy flows. If refills wouldn't pay, the floor is 0. The model sees seasons and weekdays as variability, so a store that has them can run dry in every cycle unless you declare it.
- **A flood** is a period whose net flow is far larger than the rest. It's kept out of that model unless stocking for it pays, as [Rare large flows](#rare-large-flows) says.
- **A dip** is units that go out and come back within a period. A store learns how often its dips reach each depth, and its band is raised to cover them as far as that's cheaper than running dry and then returning what comes back.
- **For loans,** a store learns what each size of stock would have turned away. Its band is raised as far as that's cheaper than the shortages, and moves once that would have paid for a trip.
- **With a cycle,** each step has its own band. They're found together, by working backward through what the steps have brought. [Cycles](#cycles) says when they're used.
- **Within a capacity,** a band that doesn't fit keeps its floor as far as it can, and gets a new return level. Other bands are then tried on 1,024 made-up periods that are like the store's, and one is taken if it's clearly cheaper.
- **A pair** is proposed if its route costs less than it saves. That counts the trips to the pool that each store is spared, less a part for leaving one away from its return level, and the shortages that the load prevents during the wait. It's charged for what either store may then turn away for being left under its return level. The best pair is taken first, so the whole set isn't always the cheapest possible.
- **A pair's price looks one wait ahead.** In 3,000 drawn runs of two stores with an ample pool, 11 paid over 5% more with their route than without it, and the worst 38% more. Nine of those had a receiver with a capacity.
- **A pair is priced for its two ends alone,** and "cheaper than the pool" means that price. While the pool is short, the sender's return might have reached another store that needs the units more. What that store loses isn't counted.
- **When the pool is short,** the wait lasts until the receiver's own share gets it to its floor, or at most until the sender's return arrives. A pair is charged for holding its load until then. A store that the pool takes to its floor counts as served, even if the pool is then empty and it soon runs dry again. Each store is taken to draw on the pool once, so the wait is longer than estimated if one that's ahead runs low again.

With 10,000 stores and ten routes each, bench/main.stet measures about 45 ns to report a flow, 0.4 s to end a period and 5 ms to propose. In side experiments, a loan took about 2 µs from start to end, and a short pool made proposing two or three times as slow.

## Cycles
**If a store's flows repeat, say how many periods that takes.** The package learns the rest. Here a period is a day, and a cash machine is emptied at weekends:

```stet
machine = cash.add_store(Costs { trip: 30.0, holding: 0.1, shortage: 15.0, lead_time: 1 })
cash.set_cycle(machine, 7)

// Report flows, end periods and send proposals as usual. After two weeks, you can book vans ahead.
for days in 0..7 {
  Console.print("in {days} days: {cash.band_ahead(machine, days)}")
}
```

A cycle begins with the period that's under way. Until two whole cycles have ended, the store has its *plain* band, which is the one that it would have with no cycle. From then on it goes by the withdrawals, deposits, dips and loans of each step, over its memory or eight cycles, whichever is longer. Its floor rises in time for a refill to arrive before a rush, and its ceiling falls afterward if a return pays. Its pairs, and its turn at a short pool, go by what the periods of the wait usually bring. `estimate` is the same as with no cycle.

**A wrong cycle does little harm.** While the steps differ by no more than chance, the store acts as if it had none. It also keeps count of what its schedule and its plain band would each have cost, and goes by the plain one while that's clearly cheaper. `band_ahead` then gives the same band for every number.

These figures are from 3,600 drawn mixes of flows, costs and cycles, and allow a store one extra trip:
- Whether the cycle was right or wrong, 99 stores in 100 paid at most 10% more than with none. The worst paid 1.9 times as much, where the plain band happened to be timed to flows that came like clockwork.
- With the right cycle, a store paid 12% less than the best fixed band in hindsight on average, and 97 in 100 paid under 25% more. The worst paid 2.9 times as much, or 5 times counting units that were on loan when it wanted to return them.

**A cycle adds 5 to 20 µs to each of a store's periods,** which can double the time of `end_period`. Most of that comes at once, when the schedule is tuned at the end of a cycle. bench/cycles.stet measures about 0.5 ms then for a cycle of 24, 7 ms for 365 and 15 ms for 1,000, or 0.2 s if the lead time is 1,999 too. `set_costs` tunes from scratch, which takes 4 to 17 ms. Reporting a flow is no slower. Each period that's remembered takes about 100 bytes, so a memory with no end grows without one.

Its limits are:
- **A store has one cycle, of up to 1,000 periods.** For hours of the day and days of the week together, declare 168. A holiday or a month of uneven length isn't foreseen.
- **A step is learned from few samples,** such as two to eight for a year of days. So a store keeps a margin over each step's record, and expects a burst that came once at one step to come at any. If a step's demand is rare and large, it may still miss the first, or keep stock out of season.
- **A rush that moves is missed once or twice,** and its old place is stocked for until that's forgotten. If you know that a rhythm has changed, declare it again.
- **A band counts on the pool's lead time.** A floor may be 0 in a rush that a refill would be too late for. The store is then inside its band, and isn't paired even by a faster route.
- **A step's return level is one of 128 levels,** so it may be a few percent more than is needed, and more than that at steps that are very quiet beside the rush.

## Capacity
**If a store has room for only so much, say how much.** Here a till is insured for 100:

```stet
till = cash.add_store(Costs { trip: 60.0, holding: 0.1, shortage: 15.0, lead_time: 2 })
cash.set_capacity(till, 100)

cash.deposit(till, 130)  // All of it is accepted.
cash.end_period()
Console.print("{cash.band(till).ceiling}")  // 100
Console.print("{cash.propose()[0].units}")  // A return of 130.

cash.remove_capacity(till)
```

No ceiling is then above the capacity, at any step of a schedule. While the store warms up, its ceiling is just its capacity. A change takes effect at once, or when the store's first period ends if that's later, and the capacity stays when the costs or the cycle change.

**A capacity limits the band, and turns nobody away.** Deposits, loans that end, shipments and your own transfers are all accepted in full, so a store can hold more until you send its next proposal. Units on loan and on their way count as they do for any ceiling. If you must never pass a limit, leave room for a period's deposits.

A store whose bands already fit keeps them. Otherwise its floor and its return level are tuned for the room that it has, so it may keep less for shortages, or stop asking for refills that are too small to pay. It goes on tuning the bands that it would have with no capacity, and has those again as soon as you remove it.

In 5,600 drawn mixes of flows, loans, cycles and costs, a store was given a capacity of 10% to 95% of its ceiling. It typically paid the same as the best fixed band within that in hindsight. Nine in ten paid under 6% more, 99 in 100 under 30% more, and the worst 2.6 times as much. Those figures allow it one extra trip.

**A capacity that's less than a store would like adds about 0.1 ms to each of its periods,** which makes `end_period` up to six times as slow for that store. bench/capacity.stet measures 1 to 2 ms to fit a band. That's done on `set_capacity` and `set_costs`, in each of a store's first 16 periods, and then less often, down to once in 16. A store with a capacity and a cycle also keeps that cycle twice, which doubles the time and memory that Cycles gives.

Its limits are:
- **A fitted band may follow a change in the flows up to 16 periods late.**
- **A schedule asks for no refill in a rush whose lead time would use up the whole capacity,** though one might serve the rest of that rush. The store goes by its plain band if that's cheaper, and has paid 1.5 times the best fixed band.
- **With a lead time over 2,048, only the return level is tuned.** The floor is just cut down to the capacity.

## Rare large flows
**A rare large flow doesn't stop a store from serving its everyday customers.** A period's net flow is a *flood* if it's over about four times that of most periods, and four times the store's ordinary withdrawals, and holding it until another as large would cost more than six trips. That's judged afresh as the store learns, so opening stock that's reported as a deposit is seen for what it is in the next period. `estimate` counts floods like any other flow.

- **A flood of deposits is left out of the band,** and is returned if it takes the store over its ceiling. A store that isn't worth refilling keeps the part that it's likely to use in time.
- **A flood of withdrawals is stocked for only while that's cheaper than turning it away.** Otherwise it takes what's on hand, and the store is refilled as usual.

The rule for whether one will come again is that **its chance is its share of the periods that are remembered.** One that has come once counts as one period in `memory`, or in all of the store's periods if that's fewer, and fades from there. It's never stocked for once that chance times its shortages and a trip is less than the cost of holding it for a period.

Its limits are:
- **A one-off order can't be told from the first of many.** If a shortage costs more periods of holding than the store remembers, it keeps stock for the order until that has faded. That's about 280 periods if a shortage costs 800 periods of holding, and 800 if it costs 10,000. A depot that's asked for 10 a period at a shortage of 150 periods' holding keeps no extra stock after an order of 20,000 in period 600. If that comes in its first period, it pays 360,000 for holding, or 19 times its usual cost for 1,400 periods. To take out units that won't be asked for again, `send` them to the pool and withdraw them there.
- **A flood that isn't stocked for empties the store,** which turns everyone away until its refill arrives. If such floods come about as often as a refill can, it's dry for much of the time.
- **A store that can be refilled doesn't count on a flood of deposits.** If they come more often than a refill could, it holds more than it needs. In 1,300 drawn mixes with large deposits, a store typically paid 2% more than the best fixed band in hindsight, nine in ten under 36% more, and the worst 3.9 times as much.

## Bursts that are too rare to learn
**A burst has to come at least once in every `memory` periods,** which is 200 by default. A rarer one may be forgotten before the next, and the store then runs dry each time, after holding stock for a while in vain. For those, give the store a longer memory. A dip that's deeper than any it remembers is never foreseen.

Stock for bursts that have stopped is kept for one memory, and then given up as they become overdue: sooner if they were frequent, and later if a shortage is dear. A lone burst begins to fade at once. If a shortage costs 800 periods of holding, either is given up after about 200 to 400 periods.

## Borrowers
**If units come back, as a thread's buffers do, report a loan.** A withdrawal and a deposit can't say that what was turned away would have come back.

```stet
loan = buffers.lend(thread, 3)  // loan.units is how many there were to hand out.
buffers.end_loan(loan.id)  // Call this when they're back, or would have been.
```

Units on loan are still the store's. They count in the total and toward its band, and cost holding, but can't be sent, withdrawn or lent. Loans may overlap, outlast periods and mix with other flows, and are no part of the drift or the variability.

**A store with loans typically pays within 1% of the best fixed band in hindsight.** In 20,000 drawn mixes of loans, flows and costs, nine in ten paid under 5% more, and 99 in 100 under 30% more. Five paid over 3 times the best, and the worst 4.6 times. Those figures allow it one extra trip, and leave out the first two of these limits:
- **Only units on hand can be returned.** A store that's over its ceiling goes on lending, since nobody is turned away while there are units on hand. So if they're out on loan whenever you call `propose`, it keeps paying for them, whatever its band says. If they come back a few at a time, each few take a trip. Counting that, one mix in 30 paid over twice the best, and the worst 200 times. It helps to call `propose` after loans have ended and before new ones begin.
- **A peak that's higher than any it remembers is never foreseen.** With loans that never repeat and a shortage that costs 1,600 periods of holding, a store paid up to 9 times the best.
- **Give a store a memory that's longer than its loans.** A loan that never ends can mislead it for about two memories, and until loans have lasted a while it can't tell how dear they are to hold.

If you report a borrower's flows as withdrawals and deposits, what was turned away looks like a drain. The store can then stay dry for good, or keep stock that isn't worth keeping, and has paid 50 times the best.

## What's proved
**Units.**
- No unit is created or lost. The units in the pool, in the stores, in transit and on loan always add up to what was put in, less what was withdrawn.
- Units go where the call says, and no other level, shipment or loan changes. `deposit` and `withdraw` change the place that they name, `send` takes from the sender, `receive` gives to the receiver, and `cancel` gives back to the sender. `lend` takes as many as are wanted and on hand, and `end_loan` gives just those back to that store. `stock` reports those levels, what's on its way and what's on loan.
- A call that fails changes nothing, and each call that changes a reserve is refused only if it names a place, a shipment or a loan that it can't use, moves no units or more than the sender has, or would pass `max_units`. Which `Problem` it gives is only tested.

**Bands.** Only these things are proved about a band, and not that it's a good one:
- A return level always lies between its floor and its ceiling, in a schedule too.
- Reporting a deposit, a withdrawal, a loan or its end never moves a band that's in force.
- Once its first period has ended, no store's ceiling is above its capacity, now or any number of periods ahead. That goes by the store's own count of its periods. It's only tested that new costs or a new cycle don't restart that count.
- Only `set_capacity` and `remove_capacity` change a capacity, and only for the store that they name. They move no units, and change no costs, no routes and nothing in that store's estimate.

**Proposals.** Units on loan count as their store's in these rules, so a store that's at its floor may have nothing on hand.
- No transfer is proposed for a store that will be inside its band once pending transfers arrive. That also holds if the earlier proposals in the same list count as pending.
- Proposals can all be sent. They never take more than a place has on hand, take a store below its floor or fill one past its ceiling.
- Once they're sent, no store is over its ceiling, unless all that it has left is on loan. That leaves out units on their way to it, which may take it past its ceiling and its capacity when they arrive.
- A return takes a store to its return level, counting units on their way to it. It stops short only if the rest is on loan, or to leave the store its floor until those units arrive. If that floor is 0, the store may be empty while it waits.
- If the pool has enough to bring every low store to its return level, each refill does so, and no store will be under its floor once all transfers arrive.
- A pair follows a route that's open, and the route costs less than the most that it could save. That's one trip to the pool for each store that it brings inside its band. A route that's faster than the pool may add the shortages that are estimated between its arrival and the pool's. The pool counts as delayed only if it can't meet every need.
- Whether a pair really is cheaper is only tested, and so is whether one is proposed when it would pay. The proof leaves out how good that estimate is, how many of those shortages the load can prevent, what a slower route loses in shortages, and how soon a short pool is restocked.

**Panics.**
- `propose`, `deposit`, `withdraw`, `remove_store`, `set_cycle`, `set_capacity`, `remove_capacity` and `band_ahead` never panic, given arguments of their types.
- Tuning never panics for a store with no lead time, unless it has run for 2^56 periods. With a lead time there's one more way, which is next.

## What's checked at run time
- With a lead time, tuning needs the expected drop during a delivery. Its formula uses `exp` and `erf`, which the prover can't follow. If that ever gave no number, `end_period` or `set_costs` would panic instead of setting a band. It's tested at scales from the least float to the largest flows, and through generated spells of extreme flows and costs.

## What's only tested
- How a short pool is shared: floors come first, and no unit sits idle while a load has room for it.
- That a pair is proposed just when it turns out cheaper than the pool, and which of several pairs is taken. The tests have steady withdrawals or loans, one or two low stores and a pool of any size. With a short pool the price is right to within two trips, except that a pair may be passed over if it wins by less than a part load from the pool is worth.
- That a route doesn't lose money with an ample pool. With any capacity and steady withdrawals, no pair's route costs more than both trips and a shortage for each unit of its load. With senders that have dips, loans or withdrawals of their own, two stores pay at most 10% more than with no route.
- All that's said of floods. With generated everyday flows, loans and costs, a store that gets rare deposits of any size pays at most 2.5 times the best fixed band and a trip. One that gets rare withdrawals turns away at most 2% more than those and the wait after each can account for.
- How good the bands are for loans. With generated loans, flows and costs, a store pays at most 3 times the best fixed band, leaving out what Borrowers does. That section has the few exceptions that a longer search found. That loans are no part of the drift or the variability is only tested too.
- That a store isn't left dry if you don't report loans, and deposit only what you were handed. With generated requests, loans, costs and lead times, running dry costs at most twice all that the best fixed stock does, unless it's under 1.25 times the cost of refilling what's turned away. For six kinds of dip that come back within the period, and four sets of costs at which refills clearly pay, a store's whole cost after 600 periods is under twice the best.
- The learning, and how good the bands are. Over nine kinds of flow and six sets of costs, a band that's tuned to a long history costs under 8% more than the best fixed band that a search finds in hindsight. A store that learns as it goes pays under 20% more, and typically 3%.
- How good the bands are for flows that come in batches, with trips from free to dear, lead times up to 27 and shortages that cost up to 1,024 periods of holding. Running dry costs at most twice all that the best fixed band does. The whole cost is at most 4 times the best, and typically 8% over it. It's furthest off when trips are nearly free, where a store keeps more than it needs. Side experiments found two things that cost more than is typical:
  - Withdrawals with no upper limit, when a shortage costs 10,000 periods of holding. A store paid up to 8 times the best.
  - Rare large withdrawals, when a shortage costs less than a period's holding. The ceiling is too high, and a store paid up to 3 times the best.
- How good the bands are for deep dips, when the deposits come whatever was turned away. The tests replay six kinds that are regular, uneven or in bursts, with four net flows and eight sets of costs and lead times. After its first 400 periods, a store pays under 40% more than the best fixed band that a search finds in hindsight, and typically 2%. With generated dips and costs, it never pays more than double. Side experiments found two things that cost more:
  - Dips with no upper limit, when a shortage costs thousands of periods of holding. Each new record is dear, and a store paid up to 3.5 times the best.
  - Rare bursts that come like clockwork in a store with a steady drift. A band can be timed to those in hindsight, and a store paid up to 2.5 times as much.
- All that a cycle does to bands and waits, and that a schedule begins with the band in force and repeats. In 50 drawn mixes, a store with the right cycle pays at most twice the best fixed band, leaving out units that it can't return. With a cycle that's right or wrong, it pays at most 20% more than with none. Both allow two extra trips, and Cycles has the exceptions that a longer search found.
- How good the bands are within a capacity. For the kinds of flow, dip and loan that the tests replay, a store pays at most 20% more than the best fixed band that fits, and in 30 drawn cycles at most 30% more and two trips. That leaves out units that it can't return, and Capacity has the figures from a longer search. It's also only tested that a capacity waits for the first period's end and is the ceiling while a store warms up, and that one which isn't reached or has been removed changes no other band.
- That a store's estimate and its band's expected cost are numbers, for any flows and costs. If one weren't, a band could be poor, but would still be in order.
- That you can follow Start here in an empty project, and meet no error.

## Checking a change
Run `stet prove --thorough`, and then `stet test --thorough --scripts`. The second includes test/first_steps.sh, which follows Start here in an empty project, since `stet add` can refuse code that `stet prove` accepts. You can run that script by itself, and it takes seconds once the cache is warm.

If you changed a claim or a proof, also run slow/empty_cache.sh. It takes the same steps with an empty cache, and then proves all the claims in the user's copy, in about four minutes.
