# Notes

## Open questions about the spec
- **Would units that were turned away have come back?** If a caller deposits only what was handed out, the rest of a burst looks just like a drain, and here it's taken as one. It's learned as a dip once a refill has covered it. So where refills wouldn't pay for a drain of that size, the store stays dry, even if keeping the burst would be cheaper. That breaks rule 8. Telling the two apart would take a trial refill or a new call.
- **Should such a caller's dips be covered to save returns?** A missed dip is taken to leave a surplus that has to be returned, which isn't so for that caller. So a store that's asked for 20 in each period and has them, with a trip of 50, holding of 0.05 and a shortage of 0.01, keeps them and pays 5 times what running dry would. That breaks rule 9, and a new call would settle both questions.

## Rules that must always hold
1. Transfers never create or lose a unit, counting those in transit.
2. A store's return level lies between its floor and its ceiling.
3. No transfer is proposed for a store that will be inside its band once pending transfers arrive.
4. Whatever is proposed can be sent, and doesn't push a store out of the other side of its band.
5. A store that holds more than its ceiling gets a proposal, and so does one that will be under its floor, if the pool can meet every need.
6. Two stores are paired only when that's cheaper than going through the pool.
7. A call that's refused changes nothing.
8. A store doesn't go on running dry, in a way that it has seen many times, when keeping more would cost far less.
9. A store doesn't keep stock for dips when running dry would cost far less.

## Other rules
- A withdrawal that can't be met is lost, so a level is never negative.
- A transfer is pending once it's sent, so the user may turn a proposal down.
- The pool is finite, so a store below its floor may get less than it needs, or nothing.
- Both ends of a pair must be outside their bands: one will be under its floor, and the other holds more than its ceiling.
- The floor and the ceiling are both inside the band.
- A store gets no proposal before its first period has ended. While it warms up, its ceiling is `max_units`, and a pair fills it no higher than its return level.
- A store that nobody uses is emptied once it has warmed up.
- A store that will be over its ceiling only because of units in transit waits for them. One that's over it already gives no more than leaves it its floor.
- Units that are on their way to the pool aren't offered to a store until they arrive.
- A short pool serves first the stores with the most to lose. Each gets its proportion, or enough to reach its floor if that's more. A part load goes only if the shortages that it could prevent cost more than its trip.
- A pair is priced as if the pool served its receiver before any other store.
- If a pair would cost the same as the pool, the pool is used.
- A band is kept until the drift has moved by 2% of the variability, or another measure of the net flow by 5%, or until there's a new depth of dip, or a depth's chance has moved by a quarter.
- Dips that differ by less than a sixteenth may all be counted as the deepest of them.
- Transfers aren't flows, and nothing is learned from them.
- A reserve holds at most 2^53 units in all.
