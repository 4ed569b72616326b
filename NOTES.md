# Notes

## Open questions about the spec
None.

## Rules that must always hold
1. No unit is created or lost, counting those in transit and on loan.
2. A store's return level lies between its floor and its ceiling, in every band of its schedule.
3. No transfer is proposed for a store that will be inside its band once pending transfers arrive.
4. Whatever is proposed can be sent, and doesn't push a store out of the other side of its band.
5. A store that holds more than its ceiling gets a proposal if it has any units on hand, and so does one that will be under its floor, if the pool can meet every need.
6. Two stores are paired only when that's cheaper than going through the pool, whether the pool is short or ample. That counts no more shortages than the load can prevent, and counts what the sender will then turn away. A store that the pool's shares leave under its floor is paired whenever that's cheaper than its wait. Both go by the pair's price for its two ends alone.
7. A call that's refused changes nothing.
8. A store doesn't go on running dry, in a way that it has seen many times, when keeping more would cost far less. That includes turning away loans that it's told of.
9. A store doesn't keep stock for dips or loans when running dry would cost far less.
10. A newcomer can follow README.md's first steps in an empty project, and meet no error.
11. Nobody is turned away while there are units on hand, even at a store that's over its ceiling.
12. Declaring a cycle is safe. If the flows don't follow it, or follow another, the store pays little more over many cycles than it would with none.
13. Reporting a flow, or asking for proposals or a schedule, never moves a band.
14. Once its first period has ended, no store's ceiling is above its capacity, in any band of its schedule.
15. A store with no capacity gets just the bands and proposals that it would if there were no capacities.
16. A rare large deposit or withdrawal never leaves a store turning away its everyday withdrawals or loans, period after period, when serving them would cost far less.

A store's band is the one that's in force now. Rules 8 and 9 cover flows that follow a declared cycle. They don't cover a borrower who doesn't report loans, or withdrawals and deposits whose cycle is longer than a period and isn't declared. Rule 9 doesn't cover units that are out on loan whenever proposals are asked for. For a store with a capacity, rules 8, 9, 12 and 16 compare it only with what it could do within that.

## Other rules
- A withdrawal that can't be met is lost, so a level is never negative.
- Units on loan are still their store's, and count toward its band. So a store that's over its ceiling may give them up in several trips, as they come back.
- A loan may ask for no units, and is open like any other.
- A transfer is pending once it's sent, so the user may turn a proposal down.
- The pool is finite, so a store below its floor may get less than it needs, or nothing.
- Both ends of a pair must be outside their bands: one will be under its floor, and the other holds more than its ceiling.
- The floor and the ceiling are both inside the band.
- A store gets no proposal before its first period has ended. While it warms up, its ceiling is its capacity, or `max_units` if it has none, at every step of its schedule, and a pair fills it no higher than its return level.
- A store that nobody uses is emptied once it has warmed up.
- A store that will be over its ceiling only because of units in transit waits for them. One that's over it already gives no more than leaves it its floor.
- Units that are on their way to the pool aren't offered to a store until they arrive.
- A short pool takes stores to their floors first, starting with those that have the most to lose. A part load goes only if the shortages that it could prevent cost more than its trip, taking a store's loans to go on for as many periods again as it has been watched. The rest goes to the stores that are getting a trip, in proportion to what they still need.
- A pair's receiver is taken to wait until its own share of the pool, and of the returns to come, gets it to its floor, and no longer than the sender's return takes. It then counts as served, even if the pool is empty. A return that's in transit is taken to need the rest of its lead time, or one period if it's late.
- While the pool is short, a pair is credited only with the shortages that its load prevents, beyond what a part load from the pool would.
- A pair's sender is taken to be at risk until the pool could refill it, which is at least a period and its lead time. If its floor is 0, that lasts until its own flows would have moved it as far as it's left under its return level. A receiver that the pool could refill at once is charged for the period after its wait.
- A wait is estimated from a store's everyday flows, and a flood of withdrawals counts by its chance of coming in that time.
- Floods are told apart by powers of two, each of which goes by the smallest flow that it has had. A store with loans may treat a withdrawal as a flood however cheap it is to hold. Deposits that come more than once in a lead time are floods only if they're four times what's withdrawn in one.
- A cycle's schedule learns from floods like any other period, and only the plain band leaves them out.
- If a pair would cost the same as the pool, the pool is used.
- Stock for loans raises a store's whole plain band, floor and all. It changes once the change would have saved a trip's cost in the time since the last one, or at once while the store warms up, after its first loan and on `set_costs`.
- A loan that has been open for a whole memory may never end. The band is raised by just what it was handed, and what it asked for counts against keeping stock for more like it.
- The rest of a plain band is kept until the drift has moved by 2% of the variability, or another measure of the net flow by 5%, or until there's a new depth of dip, or a depth's chance has moved by a quarter.
- Dips that differ by less than a sixteenth may all be counted as the deepest of them. Stock for loans may be off by as much.
- A cycle begins with the period that's under way, counting what has been reported in it so far. Declaring one forgets any earlier one, and until two whole cycles have ended the store has just the band that it would have with none.
- A cycle's steps are remembered for the store's memory, rounded up to whole cycles, or for eight cycles, whichever is longer. Older periods count for nothing.
- A schedule is tuned at the end of each cycle, and on `set_costs`. If 64 or more cycles are remembered, it's kept until about one in 32 is new.
- A store changes between its schedule and its plain band once the other leads by a trip and 3% of the plain band's cost. It starts with the schedule, and that count fades over twice the time for which steps are remembered. New costs reprice the count, and don't clear it.
- What a store with a cycle stands to lose by waiting is what its cycle brings in the periods of that wait, even while it keeps to its plain band. Its averages are used only until two cycles have ended, and while its steps differ by no more than chance.
- A capacity limits only the band, so a store may hold more until its proposal is sent. A capacity of 0 is allowed.
- A store whose bands would all fit in its capacity has just those bands. Otherwise it has the ones that cost least within it, whose floors and return levels may differ too.
- A plain band that doesn't fit is fitted again once in every eighth of the periods that are remembered, and at least once in 16, or at once on `set_costs` or a new capacity. Its ceiling is the capacity. With a lead time over 2,048, its floor is only cut down to fit.
- Within a capacity, a store keeps a second count of what its schedule and its plain band would cost. That starts from the first, and a new capacity doesn't clear it.
- A store goes on tuning the bands that it would have with no capacity, and gets them back when that's removed. Setting the capacity that it already has changes nothing.
- Transfers aren't flows, and nothing is learned from them.
- A reserve holds at most 2^53 units in all.
