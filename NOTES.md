# Notes

## Open questions about the spec
- **What does running dry cost?** The spec doesn't say whether a withdrawal that can't be met waits or is lost. Here it's lost: the store hands out what it has, and each missing unit costs a fixed amount. A level is never negative.
- **Is a transfer pending once it's proposed, or once it's sent?** Here it's once it's sent, so the user may turn a proposal down. Within one list of proposals, the earlier ones count as pending too.
- **Is the pool endless?** Here it isn't, since units couldn't be counted otherwise. So a store below its floor may get less than it needs, or nothing.
- **Is an "empty" store one with no units?** Here it's any that will be under its floor, and a full one is any that holds more than its ceiling. Both ends of a pair have to be outside their bands, so pairs are rare among a few stores.

## Rules that must always hold
1. Transfers never create or lose a unit, counting those in transit.
2. A store's return level lies between its floor and its ceiling.
3. No transfer is proposed for a store that will be inside its band once pending transfers arrive.
4. Whatever is proposed can be sent, and doesn't push a store out of the other side of its band.
5. A store that holds more than its ceiling gets a proposal, and so does one that will be under its floor, if the pool can meet every need.
6. Two stores are paired only when that's cheaper than going through the pool.
7. A call that's refused changes nothing.

## Other rules
- The floor and the ceiling are both inside the band.
- A store gets no proposal before its first period has ended. While it warms up, its ceiling is `max_units`, and a pair fills it no higher than its return level.
- A store that nobody uses is emptied once it has warmed up.
- A store that will be over its ceiling only because of units in transit waits for them. One that's over it already gives no more than leaves it its floor.
- Units that are on their way to the pool aren't offered to a store until they arrive.
- A short pool serves first the stores with the most to lose. Each gets its proportion, or enough to reach its floor if that's more. A part load goes only if the shortages that it could prevent cost more than its trip.
- If a pair would cost the same as the pool, the pool is used.
- A band is kept until the drift has moved by 2% of the variability, or another learned measure by 5%.
- Transfers aren't flows, and nothing is learned from them.
- A reserve holds at most 2^53 units in all.
