# Notes

## Open questions about the spec
- **What does running dry cost?** The spec doesn't say whether a withdrawal that can't be met waits or is lost. Here it's lost: the store hands out what it has, and each missing unit costs a fixed amount. A level is never negative.
- **Is a transfer pending once it's proposed, or once it's sent?** Here it's once it's sent, so the user may turn a proposal down. Within one list of proposals, the earlier ones count as pending too.
- **Is the pool endless?** Here it isn't, since units couldn't be counted otherwise. So a store below its floor may get less than it needs, or nothing.

## Rules that must always hold
1. Transfers never create or lose a unit, counting those in transit.
2. A store's return level lies between its floor and its ceiling.
3. No transfer is proposed for a store that will be inside its band once pending transfers arrive.
4. Whatever is proposed can be sent, and doesn't push a store out of the other side of its band.
5. A store that's outside its band gets a proposal, if there are units to move.
6. Two stores are paired only when that's cheaper than going through the pool.
7. A call that's refused changes nothing.
