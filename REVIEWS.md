# Reviews

## 2027-01-09, at 238cc07
I drove the package from a caller of my own, and compared what one store pays with the best fixed band that a search found in hindsight. That took 7,000 drawn mixes of flows, dips, loans, cycles and capacities, and grids of rare large withdrawals and deposits. Another 1,200 runs had extreme costs, sizes, lead times and memories, and changed capacities and cycles as they went. Nothing panicked, and no ceiling passed its capacity. With moderate costs and random flows, the typical store paid the same as the best fixed band, as README.md says. I read the code for pairs and a short pool, and didn't run it.

### Bugs
Each is run as the cases in TICKET.md are: one store that starts with 0, the default learning, an ample pool, periods 1 to 1,200, and costs charged from period 201. Costs are trip, holding, shortage and lead time. The *scatter* of period p is the remainder of p × p × p divided by 1,013. None of the five fades in a run of 10,200 periods. `Borrower` in tests/borrowers.tests gives the same costs for 1 to 3.

**1. A store that gets a rare large deposit is kept dry for good.** It has no capacity or cycle.
- Input: costs are 60, 0.1, 15 and 10. Deposit 5,000 if the scatter is a multiple of 100. Then, in every period, lend 5 and end that loan at once.
- Right: keep 5 units, which turns nobody away and costs 1,160. Rule 8 says that a store doesn't go on running dry when keeping more would cost far less.
- Got: floor, return level and ceiling are all 0. Each deposit is returned in full, 4,945 of the 5,000 units asked for are turned away, and the cost is **74,835**, or 65 times as much. README.md's worst for loans is 4.6 times.
- Withdrawals do it too. With costs of 60, 0.1, 100 and 10, withdraw 1 in every period, and then deposit 5,000 if the scatter is a multiple of 30. The band is 0, 1, 1, and 967 of 1,000 are turned away. That costs **98,683**, and a band of 11, 37, 4,976 costs 5,957. A memory of 5,000 is no better. With costs of 60, 0.1, 15 and 2 and deposits of 1,000, it turns away 770, and pays 13,649 against 5,150.

**2. With a shorter lead time, the same store keeps hundreds of units for a loan of 5.**
- Input: as in 1, with a lead time of 2. Nothing is ever withdrawn, so its stock can't fall.
- Right: keep 5 units, for 1,160. The spec's bands are tuned to the costs, and units beyond 5 can never be used.
- Got: the band ends at 124, 406, 406. It holds about 410 units, makes 104 trips for 11 deposits, and pays **47,292**, or 41 times as much. With deposits of 500 it pays 16,762, or 14 times as much.

**3. Within a capacity, a store with rare large withdrawals makes a trip for each single unit.**
- Input: costs are 60, 0.01, 15 and 0, and the capacity is 110. Withdraw 101 if the scatter is a multiple of 30, and otherwise 1.
- Right: the ticket says that it should pay near the least that it can. A band of 86, 110, 110 costs 5,768.
- Got: the floor is at or next to the capacity (108, 110, 110 at the end). It makes 896 trips in 1,000 periods, and pays **54,858**, or 9.5 times as much. README.md's worst is 2.6 times.
- With the ticket's own costs of 60, 0.1, 15 and 2 and a capacity of 80, the band is 80, 80, 80. It makes 1,000 trips, and pays 81,695 against 28,575.

**4. A capacity that's close to the store's own ceiling makes it order a refill, and then return all that it has.**
- Input: costs are 60, 0.01, 100 and 40, and the capacity is 3,480. Deposit 5,000 in every 30th period. Then, in every period, withdraw 2, lend 5 and end that loan at once.
- Right: the ticket says that it should pay near the least that it can, and nobody need be turned away. It pays 3,864 with a capacity of 3,000, and 29,870 with none, and turns nobody away in either.
- Got: the floor jumps between 0 and about 1,449. In period 670 it orders 2,606. In period 690 it returns all 5,153 that it has on hand, and is dry for 20 periods. That repeats every 60 periods. It turns away 1,260 and pays **153,558**.

**5. A capacity that a store never comes near makes it run dry again and again.**
- Input: costs are 60, 0.1, 15 and 2, and the capacity is 923. Withdraw 100, and deposit the remainder of the scatter divided by 5.
- Right: about 63,314 with nobody turned away, as with no capacity. That store's return level is never above 634, and it only drains, so it has room to spare.
- Got: the band is 230, 696, 923. It turns away 4,281 and pays **124,142**. Capacities of 930 and 940 turn away about as many, and 920 and 950 turn away none.

### For the owner to decide
README.md or NOTES.md allows each of these, but it could hurt a user.
- **Should a store that's warming up be emptied for being one over its capacity?** One that starts with 301 and has a capacity of 300 returns all 301 after a quiet first period. With withdrawals of 20 and a lead time of 2, it then turns away 60. Starting with 300, it keeps them all. The warm-up is there so that a quiet start doesn't cost a store its stock, but case 4 asks for the return level, which is 0 here.
- **Should loans be able to keep a store over its capacity for good?** One that starts with 500, has a capacity of 100 and lends all 500 in every period gets no proposal in 100 periods.
- **Should a lead time over 2,048 cost so much more?** With costs of 60, 0.001 and 15, a capacity of 1,000 and a withdrawal of 1, periods 4,001 to 9,000 cost 44,460 at a lead time of 2,048. At 2,049 they cost 206,000, in 2,800 trips.
- **Is a cycle safe enough when a shortage is very dear?** Where one costs a million periods of holding and withdrawals are rare and large, single drawn mixes paid 60 times as much with the right cycle as with none, and 150 times within a capacity. Those were over 1,200 periods, in which one missed burst can do that. Where it costs at most 2,000 periods of holding, the worst was 1.44 times.
- **Is a capacity fast enough with a short memory or a long lead time?** README.md gives about 0.1 ms a period, which I got too. A memory under 16 fits the band in every period, for 0.8 ms. A lead time of 2,048 takes 0.75 ms, and both together take 7 ms.

## 2027-01-09, at d7be53f
This review looked where the one above didn't: at pairs, a short pool, and things that change or happen only once. From a caller of my own, I ran 3,100 drawn networks of two to five stores with and without their routes, with ample and empty pools, cycles, loans and capacities. Another 2,000 runs compared one store with a twin that differed in one thing, such as its earlier flows or costs, its memory, the size of a unit or a lone burst. Earlier costs, a removed capacity, the memory and the size of a unit never cost more than 1.31 times the twin. In 600 random series of calls, with late and canceled shipments, removed stores and extreme values, nothing panicked and no unit was lost. The slowest `propose` took 1.4 s, for 500 stores with cycles, 62,500 routes and an empty pool. I didn't search for pairs that should have been proposed and weren't.

### Bugs
These are numbered on from the five above, which are still open. They're run in the same way, unless one says otherwise, and the cost is that of all the stores. A route is given as its cost and lead time.

**6. One very large withdrawal leaves a store dry for nearly 1,000 periods.** It has no capacity, cycle or route.
- Input: costs are 60, 0.1, 15 and 2. Withdraw 10 in every period, and 20,000 more in period 600 alone. Run to period 2,000, and charge from period 601, so the burst itself isn't counted.
- Right: go on refilling for the 10 a period, which costs 19,800 with no burst. Rule 8 says that a store doesn't go on running dry when keeping more would cost far less.
- Got: the band goes from 30, 137, 246 to 0, 0, 1,927, and the floor is 0 until period 1,580. Nothing is sent from a full pool. It turns away 9,820 of 14,000 units, and pays **179,281**, or 9 times as much. A burst of 10,000 leaves it dry for 662 periods, and one of 100,000 for 1,642.
- One deposit does it too, which may be bug 1 again. With no burst, deposit 100,000 as opening stock in period 1. The store returns all that it has in period 10, and is dry in periods 11 to 503.

**7. A store with a capacity is paired by a route that costs far more than its load could save.**
- Input: one store costs 60, 0.1, 15 and 2, and has a deposit of 50 in every period. Another costs 60, 0.1, 15 and 10, has a capacity of 100, and has a withdrawal of 50 in every period. Their route is 5,000 and 0.
- Right: never use the route, for 657,110. The spec and rule 6 pair stores only when that's cheaper. A load of 50 can save at most 750 in shortages and 120 in trips.
- Got: it sends 50 units by the route in every period, for 5,000 each time, and pays **5,030,000**, or 7.7 times as much. Turning away every withdrawal would cost only 750,000 in shortages. With no capacity, the route isn't used.
- With a lead time of 3 and a route of 1,000 and 0, it pays 1,030,000 against 437,000.

**8. A pair takes the stock that its sender needs for the next period, though the pool is ample.** There's no capacity or cycle.
- Input: both stores cost 60, 0.1, 100 and 2, and their route is 20 and 1. In every period, the first has a withdrawal of 300 and then a deposit of 310, and the second has a withdrawal of 50.
- Right: no more than the 83,063 that they pay with no route, when nobody is turned away. The spec and rule 6 pair stores only when that's cheaper, and the loss here is at one of the pair's own ends.
- Got: in period 253 the first has 410 and a band of 0, 300, 404. It sends 250 by the route, to save 100 in trips, and in period 254 it turns away 140, which costs 14,000. That happens 18 times, and they pay **333,011**, or 4 times as much. It doesn't fade in 10,200 periods.

**9. Stock for a lone withdrawal is kept for over 1,400 periods, where README.md says 200 to 400.**
- Input: costs are 60, 0.1, 80 and 2, so a shortage costs README.md's 800 periods of holding. Withdraw 10 in every period, and 5,000 more in period 600 alone. Run to period 2,000, and charge from period 1,001.
- Right: about 14,462, as with no burst. "Bursts that are too rare to learn" says that a lone burst is given up after about 200 to 400 periods. If the 5,000 are deposited again in the same period, the band is indeed back at 34, 140, 249 by period 1,000.
- Got: the floor is 2,736 after period 1,000, and still 361 after period 2,000. It pays **130,707**, or 9 times as much.

### For the owner to decide
README.md or NOTES.md allows each of these, but it could hurt a user. In each, the pool starts empty.
- **Should a short pool go by what a store loses in all, or by what each unit would save?** Today a big store can shut out a small one for good.
  - The pool gets 900 a period. One store is asked for 1,000 a period at a shortage of 2, and another for 5 at a shortage of 100. Their other costs are 60, 0.1 and a lead time of 2. The second turns away all 5,000 units, for 500,000, to save the first 10,000.
  - The pool gets 90 a period, and both stores cost 60, 0.1, 15 and 2. One is asked for 100 a period, and the other lends 20 and gets them back at once. That one never gets its 20 units, and they pay 537,000. If it starts with them, they pay 239,000.
- **Should a pool that's restocked little by little send a part load in every period?** One store costs 60, 0.1, 15 and 10, and is asked for 10 a period. If the pool gets 10 a period, it makes 1,000 trips and pays 71,000. If the pool gets 100 in every tenth period, it makes 100 and pays 21,500. Nobody is turned away in either.
- **Should a dear route be used when there will never be enough units?** Both stores cost 60, 0.1, 15 and 5. One gains 10 a period, and the other is asked for 20. A route of 1,000 and 0 is used 91 times, and just as many units are turned away, 10,010. They pay 249,422, against 174,347 with no route.
