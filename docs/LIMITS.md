# Limits and figures
This page says where the package does badly, how close it usually comes to the best, and how fast it is. All of these limits are known, and stay as built. [GUIDE.md](GUIDE.md) explains the features.

The *best fixed band* is the cheapest one that a search found in hindsight. The worst of a set of drawn mixes is only the worst that was drawn, and isn't a bound. Where an example lists costs, they're the trip, holding, shortage and lead time, and its bill is for periods 201 to 1,200.

## Pairs
**A pair is "cheaper" by its price, and not in every long run.** That price looks one wait ahead. In 3,000 drawn runs of two stores with an ample pool, 11 paid over 5% more with their route than without it, and the worst that was drawn 38% more. Nine had a receiver with a capacity. A short pool can do worse, as the next section says.

## A short pool
- **A big store can shut out a small one for good.** Turns go by what a store stands to lose in all, and not by what each unit would save. Say that the pool gets 900 a period, one store is asked for 1,000 at a shortage of 2, and another for 5 at a shortage of 100. The second turns away all 5,000 units, which costs 500,000, to save the first 10,000.
- **A trickle can cause a trip in every period.** Say that a store costs 60, 0.1, 15 and 10, and is asked for 10 a period. If the pool gets 10 a period, it makes 1,000 trips and pays 71,000. If the pool gets 100 in every tenth period, it makes 100 and pays 21,500.
- **A dear route can be used though there will never be enough units.** Say that the pool is empty, and two stores cost 60, 0.1, 15 and 5. One gains 10 a period, and the other is asked for 20. With an instant route that costs 1,000, they turn away just as many as without it, and pay 43% more.

## Cycles
- **A cycle can cost far more than none, where shortages are extremely dear and large withdrawals are rare.** With a shortage that costs a million periods of holding, single drawn mixes paid 60 times as much with the right cycle as with none, and 150 times within a capacity. One missed burst can do that in 1,200 periods. A review found this before floods were set apart, and it hasn't been run again.
- **A store has one cycle, of up to 1,000 periods.** For hours of the day and days of the week together, declare 168. A holiday or a month of uneven length isn't foreseen.
- **A step is learned from few samples,** such as two to eight for a year of days. So a store keeps a margin over each step's record, and expects a burst that came once at one step to come at any. If a step's demand is rare and large, it may still miss the first, or keep stock out of season.
- **A rush that moves is missed once or twice,** and its old place is stocked for until that's forgotten. If you know that a rhythm has changed, declare it again.
- **A band counts on the pool's lead time.** A floor may be 0 in a rush that a refill would be too late for. The store is then inside its band, and isn't paired even by a faster route.
- **A step's return level is one of 128 levels,** so it may be a few percent more than is needed, and more than that at steps that are very quiet beside the rush.

These figures are from 3,600 drawn mixes of flows, costs and cycles, and allow a store one extra trip. The first limit above is far worse than any of them.
- Whether the cycle was right or wrong, 99 stores in 100 paid at most 10% more than with none. The worst that was drawn paid 1.9 times as much, where the plain band happened to be timed to flows that came like clockwork.
- With the right cycle, a store paid 12% less than the best fixed band in hindsight on average, and 97 in 100 paid under 25% more. The worst that was drawn paid 2.9 times as much, or 5 times counting units that were on loan when it wanted to return them.

## Capacity
- **Rare large withdrawals can put the floor at the capacity,** for a trip in nearly every period. Say that a store costs 60, 0.01, 15 and 0, and has a capacity of 110. It's asked for 1 in most periods, and for 101 in about one of 30. It makes 896 trips in 1,000 periods, and pays 9.5 times the best fixed band.
- **A few capacities just under a store's own ceiling make a steady drain run dry.** Say that a store costs 60, 0.1, 15 and 2, and drains by about 98 a period, so that its own ceiling is 972. With a capacity of 923, 930 or 940, it turns away about 4,000 units and pays twice as much as with none. With 920 or 950, it turns nobody away.
- **A store that's warming up can be emptied for being one over its capacity.** One that starts with 301 and has a capacity of 300 returns all 301 after a quiet first period, since its return level is still 0. One that starts with 300 keeps them all.
- **A lead time over 2,048 costs far more.** Only the return level is then tuned, and the floor is just cut down to the capacity. One store paid 4.6 times as much with a lead time of 2,049 as with 2,048.
- **Loans can keep a store over its capacity,** if its units are out whenever you call `propose`.
- **A fitted band may follow a change in the flows up to 16 periods late.**
- **A schedule asks for no refill in a rush whose lead time would use up the whole capacity,** though one might serve the rest of that rush. The store goes by its plain band if that's cheaper, and has paid 1.5 times the best fixed band.

In 5,600 drawn mixes of flows, loans, cycles and costs, a store was given a capacity of 10% to 95% of its ceiling. It typically paid the same as the best fixed band within that in hindsight. Nine in ten paid under 6% more, 99 in 100 under 30% more, and the worst that was drawn 2.6 times as much. Those figures allow it one extra trip. The worst that's known is the 9.5 times above.

## Rare large flows
- **A one-off order can't be told from the first of many.** If a shortage costs more periods of holding than the store remembers, it keeps stock for the order until that has faded. That's about 280 periods if a shortage costs 800 periods of holding, and 800 if it costs 10,000. A depot that's asked for 10 a period at a shortage of 150 periods' holding keeps no extra stock after an order of 20,000 in period 600. If that comes in its first period, it pays 360,000 for holding, or 19 times its usual cost for 1,400 periods. To take out units that won't be asked for again, `send` them to the pool and withdraw them there.
- **A flood that isn't stocked for empties the store,** which turns everyone away until its refill arrives. If such floods come about as often as a refill can, it's dry for much of the time.
- **A store that can be refilled doesn't count on a flood of deposits.** If they come more often than a refill could, it holds more than it needs. In 1,300 drawn mixes with large deposits, a store typically paid 2% more than the best fixed band in hindsight, nine in ten under 36% more, and the worst 3.9 times as much.

## Bursts that are too rare to learn
**A burst has to come at least once in every `memory` periods,** which is 200 by default. A rarer one may be forgotten before the next, and the store then runs dry each time, after holding stock for a while in vain. For those, give the store a longer memory. A dip that's deeper than any it remembers is never foreseen.

Stock for bursts that have stopped is kept for one memory, and then given up as they become overdue: sooner if they were frequent, and later if a shortage is dear. A lone burst begins to fade at once. If a shortage costs 800 periods of holding, either is given up after about 200 to 400 periods.

## Borrowers
**A store with loans typically pays within 1% of the best fixed band in hindsight.** In 20,000 drawn mixes of loans, flows and costs, nine in ten paid under 5% more, and 99 in 100 under 30% more. Five paid over 3 times the best, and the worst 4.6 times. Those figures allow it one extra trip, and leave out the first two of these limits:
- **Only units on hand can be returned.** A store that's over its ceiling goes on lending, since nobody is turned away while there are units on hand. So if they're out on loan whenever you call `propose`, it keeps paying for them, whatever its band says. If they come back a few at a time, each few take a trip. Counting that, one mix in 30 paid over twice the best, and the worst 200 times. It helps to call `propose` after loans have ended and before new ones begin.
- **A peak that's higher than any it remembers is never foreseen.** With loans that never repeat and a shortage that costs 1,600 periods of holding, a store paid up to 9 times the best.
- **Give a store a memory that's longer than its loans.** A loan that never ends can mislead it for about two memories, and until loans have lasted a while it can't tell how dear they are to hold.

If you report a borrower's flows as withdrawals and deposits, what was turned away looks like a drain. The store can then stay dry for good, or keep stock that isn't worth keeping, and has paid 50 times the best.

## Speed
With 10,000 stores and ten routes each, bench/main.stet measures about 45 ns to report a flow, 0.4 s to end a period and 5 ms to propose. In side experiments, a loan took about 2 µs from start to end, and a short pool made proposing two or three times as slow. The slowest `propose` that a review found took 1.4 s, for 500 stores with cycles, 62,500 routes and an empty pool.

**A cycle adds 5 to 20 µs to each of a store's periods,** which can double the time of `end_period`. Most of that comes at once, when the schedule is tuned at the end of a cycle. bench/cycles.stet measures about 0.5 ms then for a cycle of 24, 7 ms for 365 and 15 ms for 1,000, or 0.2 s if the lead time is 1,999 too. `set_costs` tunes from scratch, which takes 4 to 17 ms. Reporting a flow is no slower. Each period that's remembered takes about 100 bytes, so a memory with no end grows without one.

**A capacity that's less than a store would like adds about 0.1 ms to each of its periods,** which makes `end_period` about six times as slow for that store. bench/capacity.stet measures 1 to 2 ms to fit a band. That's done on `set_capacity` and `set_costs`, in each of a store's first 16 periods, and then less often, down to once in 16. A store with a capacity and a cycle also keeps that cycle twice, which doubles the time and memory that it takes.

**A capacity is slower still with a short memory or a long lead time.** A memory under 16 fits the band in every period, which takes 0.8 ms. A lead time of 2,048 takes 0.75 ms a period, and both together take 7 ms.

## The tests' margins
README.md lists what's only tested. This is how close to the best those tests ask a store to come, and what longer searches found beside them.

- **Learning and tuning.** Over nine kinds of flow and six sets of costs, a band that's tuned to a long history costs under 8% more than the best fixed band. A store that learns as it goes pays under 20% more, and typically 3%.
- **Batches.** The tests have trips from free to dear, lead times up to 27 and shortages that cost up to 1,024 periods of holding. Running dry costs at most twice all that the best fixed band does. The whole cost is at most 4 times the best, and typically 8% over it. It's furthest off when trips are nearly free, where a store keeps more than it needs. Side experiments found two things that cost more than is typical:
  - Withdrawals with no upper limit, when a shortage costs 10,000 periods of holding. A store paid up to 8 times the best.
  - Rare large withdrawals, when a shortage costs less than a period's holding. The ceiling is too high, and a store paid up to 3 times the best.
- **Deep dips.** Here the deposits come whatever was turned away. The tests replay six kinds that are regular, uneven or in bursts, with four net flows and eight sets of costs and lead times. After its first 400 periods, a store pays under 40% more than the best fixed band, and typically 2%. With generated dips and costs, it never pays more than double. Side experiments found two things that cost more:
  - Dips with no upper limit, when a shortage costs thousands of periods of holding. Each new record is dear, and a store paid up to 3.5 times the best.
  - Rare bursts that come like clockwork in a store with a steady drift. A band can be timed to those in hindsight, and a store paid up to 2.5 times as much.
- **Floods.** With generated everyday flows, loans and costs, a store that gets rare deposits of any size pays at most 2.5 times the best fixed band and a trip. One that gets rare withdrawals turns away at most 2% more than those and the wait after each can account for.
- **Loans.** With generated loans, flows and costs, a store pays at most 3 times the best fixed band and a trip, leaving out units that it can't return.
- **Loans that aren't reported.** Here the caller deposits only what it was handed. With generated requests, loans, costs and lead times, running dry costs at most twice all that the best fixed stock does, unless it's under 1.25 times the cost of refilling what's turned away. For six kinds of dip that come back within the period, and four sets of costs at which refills clearly pay, a store's whole cost after 600 periods is under twice the best.
- **Cycles.** In 50 drawn mixes, a store with the right cycle pays at most twice the best fixed band, leaving out units that it can't return. With a cycle that's right or wrong, it pays at most 20% more than with none. Both allow two extra trips.
- **Capacities.** For the kinds of flow, dip and loan that the tests replay, a store pays at most 20% more than the best fixed band that fits. In 30 drawn cycles, it pays at most 30% more and two trips. That leaves out units that it can't return.
- **A pair's price.** The tests have steady withdrawals or loans, one or two low stores and a pool of any size. With a short pool the price is right to within two trips, except that a pair may be passed over if it wins by less than a part load from the pool is worth.
- **Routes with an ample pool.** With any capacity and steady withdrawals, no pair's route costs more than both trips and a shortage for each unit of its load. With senders that have dips, loans or withdrawals of their own, two stores pay at most 10% more than with no route.
