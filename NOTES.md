# Notes

## Open questions about the spec
- **Would units that were turned away have come back?** If a caller deposits only what was handed out, the rest of a burst looks just like a drain, and here it's taken as one. It's learned as a dip once a refill has covered it. So where refills wouldn't pay for a drain of that size, the store stays dry, even if keeping the burst would be cheaper. That breaks rule 8, and has no limit: a thread that borrows one buffer a period, with a trip of 50, holding of 0.05 and a shortage of 2, never gets it and pays 40 times the best. Telling the two apart would take a trial refill or a new call.
- **Should such a caller's dips be covered to save returns?** A missed dip is taken to leave a surplus that has to be returned, which isn't so for that caller. So a store that's asked for 20 in each period and has them, with a trip of 50, holding of 0.05 and a shortage of 0.01, keeps them and pays 5 times what running dry would. That breaks rule 9, and a new call would settle both questions.
- **Should cycles that last several periods be learned?** They're seen as variability, which breaks rule 8. A drawer that pays out 100 an hour for 12 hours and takes it back over the next 12 runs dry every day, and pays 12 times the best (trip 500, holding 0.05, shortage 50, lead time 5). Loans that outlast a period err the other way. Today the caller has to choose a longer period. The alternative is to learn dips across periods.
- **Should a store that a short pool won't reach use a dear route?** A pair is priced as if the pool served its receiver before any other store, which keeps rule 6 safe. So if another store gets the pool's last units, the receiver waits for a return even where a route was cheaper. Pricing by the real shares would mend that, but could make a dear pair that an earlier pair had made needless.
- **Must the set of pairs be the cheapest?** The best pair is taken first. With two full stores and two low ones, that can cost 101 where 4 would do. The alternative is a matching, which is slower.

## Rules that must always hold
1. No unit is created or lost, counting those in transit and on loan.
2. A store's return level lies between its floor and its ceiling.
3. No transfer is proposed for a store that will be inside its band once pending transfers arrive.
4. Whatever is proposed can be sent, and doesn't push a store out of the other side of its band.
5. A store that holds more than its ceiling gets a proposal if it has any units on hand, and so does one that will be under its floor, if the pool can meet every need.
6. Two stores are paired only when that's cheaper than going through the pool.
7. A call that's refused changes nothing.
8. A store doesn't go on running dry, in a way that it has seen many times, when keeping more would cost far less.
9. A store doesn't keep stock for dips when running dry would cost far less.

## Other rules
- A withdrawal that can't be met is lost, so a level is never negative.
- Units on loan are still their store's, and count toward its band. So a store that's over its ceiling may give them up in several trips, as they come back.
- A loan may ask for no units, and is open like any other.
- A transfer is pending once it's sent, so the user may turn a proposal down.
- The pool is finite, so a store below its floor may get less than it needs, or nothing.
- Both ends of a pair must be outside their bands: one will be under its floor, and the other holds more than its ceiling.
- The floor and the ceiling are both inside the band.
- A store gets no proposal before its first period has ended. While it warms up, its ceiling is `max_units`, and a pair fills it no higher than its return level.
- A store that nobody uses is emptied once it has warmed up.
- A store that will be over its ceiling only because of units in transit waits for them. One that's over it already gives no more than leaves it its floor.
- Units that are on their way to the pool aren't offered to a store until they arrive.
- A short pool takes stores to their floors first, starting with those that have the most to lose. A part load goes only if the shortages that it could prevent cost more than its trip. The rest goes to the stores that are getting a trip, in proportion to what they still need.
- If the pool can't get a pair's receiver to its floor, it's taken to wait for the sender's return, or less if other returns are sure to give it enough for every low store. A return that's in transit is taken to need its whole lead time.
- If a pair would cost the same as the pool, the pool is used.
- A band is kept until the drift has moved by 2% of the variability, or another measure of the net flow by 5%, or until there's a new depth of dip, or a depth's chance has moved by a quarter.
- Dips that differ by less than a sixteenth may all be counted as the deepest of them.
- Transfers aren't flows, and nothing is learned from them.
- A reserve holds at most 2^53 units in all.
