# Notes

## Open questions about the spec
None.

## Rules that must always hold
1. No unit is created or lost, counting those in transit and on loan.
2. A store's return level lies between its floor and its ceiling, in every band of its schedule.
3. No transfer is proposed for a store that will be inside its band once pending transfers arrive.
4. Whatever is proposed can be sent, and doesn't push a store out of the other side of its band.
5. A store that holds more than its ceiling gets a proposal if it has any units on hand, and so does one that will be under its floor, if the pool can meet every need.
6. Two stores are paired only when that's cheaper than going through the pool, whether the pool is short or ample. A store that the pool's shares leave under its floor is paired whenever that's cheaper than its wait. Both go by the pair's price for its two ends alone, and not by a long run. That price counts no more shortages than the load can prevent, and counts what the sender will then turn away.
7. A call that's refused changes nothing.
8. A store doesn't go on turning away withdrawals or loans, in a way that it has seen many times, when serving them would cost far less. That holds after a rare large deposit or withdrawal too.
9. A store doesn't keep stock for dips or loans when running dry would cost far less.
10. A newcomer can follow README.md's first steps in an empty project, and meet no error.
11. Nobody is turned away while there are units on hand, even at a store that's over its ceiling.
12. Declaring a cycle is safe. If the flows don't follow it, or follow another, the store pays little more over many cycles than it would with none.
13. Reporting a flow, or asking for proposals or a schedule, never moves a band.
14. Once its first period has ended, no store's ceiling is above its capacity, in any band of its schedule.

A store's band is the one that's in force now. Rules 8 and 9 cover flows that follow a declared cycle. They don't cover a borrower who doesn't report loans, or withdrawals and deposits whose cycle is longer than a period and isn't declared. Rule 9 doesn't cover units that are out on loan whenever proposals are asked for. For a store with a capacity, rules 8, 9 and 12 compare it only with what it could do within that. docs/LIMITS.md has the known cases that fall short of rules 8 and 12, which stay as built.

## Other rules
These are the ones that SPEC.md, README.md and its pages in docs/ don't give.

### Proposals
- A store gets no proposal before its first period has ended. While it warms up, its ceiling is its capacity, or `max_units` if it has none, at every step of its schedule, and a pair fills it no higher than its return level.
- A store that will be over its ceiling only because of units in transit waits for them.
- Units that are on their way to the pool aren't offered to a store until they arrive.
- A short pool takes stores to their floors first, starting with those that have the most to lose. A part load goes only if the shortages that it could prevent cost more than its trip, taking a store's loans to go on for as many periods again as it has been watched. The rest goes to the stores that are getting a trip, in proportion to what they still need.

### Pairs
- Both ends of a pair must be outside their bands: one will be under its floor, and the other holds more than its ceiling. If a pair would cost the same as the pool, the pool is used.
- While the pool is short, a receiver's wait counts its share of the returns to come. One that's in transit is taken to need the rest of its lead time, or one period if it's late. A pair is credited only with the shortages that it prevents beyond what a part load from the pool would.
- A pair's sender is taken to be at risk until the pool could refill it, which is at least a period and its lead time. If its floor is 0, that lasts until its own flows would have moved it as far as it's left under its return level. A receiver that the pool could refill at once is charged for the period after its wait.
- A wait is estimated from a store's everyday flows, and a flood of withdrawals counts by its chance of coming in that time. A store with a cycle goes by its steps instead, even while it keeps to its plain band, once two cycles have ended and its steps differ by more than chance.

### Bands
- Transfers aren't flows, and nothing is learned from them.
- A store that nobody uses is emptied once it has warmed up.
- Apart from stock for loans, a plain band is kept until the drift has moved by 2% of the variability, or another measure of the net flow by 5%, or until there's a new depth of dip, or a depth's chance has moved by a quarter.
- Dips that differ by less than a sixteenth may all be counted as the deepest of them. Stock for loans may be off by as much.
- Floods are told apart by powers of two, each of which goes by the smallest flow that it has had. A store with loans may treat a withdrawal as a flood however cheap it is to hold. Deposits that come more than once in a lead time are floods only if they're four times what's withdrawn in one.

### Loans
- A loan may ask for no units, and is open like any other.
- Stock for loans raises a store's whole plain band, floor and all. It changes once the change would have saved a trip's cost in the time since the last one, or at once while the store warms up, after its first loan and on `set_costs`.
- A loan that has been open for a whole memory may never end. The band is raised by just what it was handed, and what it asked for counts against keeping stock for more like it.

### Cycles
- A cycle counts what has been reported so far in the period in which it's declared.
- A store's memory is rounded up to whole cycles for its steps, and older periods count for nothing in them.
- A schedule learns from floods like any other period, and only the plain band leaves them out.
- If 64 or more cycles are remembered, a schedule isn't tuned at the end of each, but is kept until about one in 32 is new.
- A store changes between its schedule and its plain band once the other leads by a trip and 3% of the plain band's cost. It starts with the schedule, and that count fades over twice the time for which steps are remembered. New costs reprice the count, and don't clear it.

### Capacities
- A capacity of 0 is allowed. Setting the capacity that a store already has changes nothing.
- A plain band that doesn't fit is fitted again once in every eighth of the periods that are remembered, and at least once in 16. Its ceiling is the capacity.
- Within a capacity, a store keeps a second count of what its schedule and its plain band would cost. That starts from the first, and a new capacity doesn't clear it.
