# How core/ fits together
reserve.stet is all that callers see. A `Reserve` holds one `Ledger`, which counts the units, and one `Store` for each place, which learns from its flows and keeps its band. A store doesn't know how many units it has, and the ledger knows nothing of bands. They meet only when transfers are proposed.

Three paths cover most of the code:
1. **A flow is reported.** The ledger moves the units, and the store notes what was asked for.
2. **A period ends.** Each store learns from it, and keeps its plain band tuned, along with any schedule and any bands within a capacity. It then chooses the one that's in force.
3. **Transfers are proposed.** `proposing` adds pairs, then refills and then returns to a `Draft`, which accepts only those that keep the rules.

To start reading, open store.stet for bands or proposing.stet for transfers. In each table, the first module is the way in.

## The modules
| Units and stores | |
|-|-|
| store | Passes each flow and period on, and chooses the band in force. |
| ledger | Counts where every unit is. No other module can change a count. |
| band, costs | Define a band, and a store's costs and prices. |

| Learning from deposits and withdrawals | |
|-|-|
| flow | Learns a store's `Pattern`, which is its net flow and its dips. |
| sizes | Learns each side of the net flow by size, so that floods can be found. |
| dips | Learns how often the level dips to each depth. |
| grades, frequency | Group sizes that are near each other, and learn the chance of a rare event. |

| Learning from loans | |
|-|-|
| lending | Learns a store's `Usage`, which is what its loans ask of its stock. |
| shadow | Plays the loans against an imaginary store that has every unit. |
| demand, tiers | Count the units that are asked for at each depth, in groups. |

| The plain band | |
|-|-|
| plain | Decides when to tune, and keeps the result. |
| floods | Sets floods apart, and chooses which of them to stock for. |
| tuning | Searches for the best plan with refills, and the best without. |
| band_model | Works out what a band would cost. |
| walk, exposure | Give the formulas for a random walk, and for how far it sinks in a wait. |
| cover | Adds stock for dips. |
| stocking, levels | Add stock for loans, and estimate what a varying level turns away. |

| A cycle's schedule | |
|-|-|
| cycle | Decides when to tune the schedule, and whether to go by it. |
| rhythm, stretch | Remember what each step has brought, and sum up periods in a row. |
| schedule | Finds the best band for each step. |
| risk, ladder | Estimate each step's shortages, at a fixed set of levels. |
| trial, runner | Play the schedule against the plain band, on imaginary stores. |

| Within a capacity | |
|-|-|
| room | Keeps a second plain band and a second cycle, which fit. |
| fitting | Finds the best band that fits. |
| rehearsal | Makes up periods to try bands on. |

| Proposals | |
|-|-|
| proposing | Chooses the transfers. |
| draft, rules | Hold the list so far, and state the rules that it's proved to keep. |
| pairing | Prices one pair against the pool. |
| waits | Estimates what a store turns away while it waits. |
| rationing, restocking | Share a short pool, and work out what it will have later. |

amount and search are small tools for floats. A module's own tests are beside it. replay.tests measures tuned bands against the best in hindsight, and samples.tests makes up flows for it and the others.

## The words
Each of these has one meaning here.

| Word | What it means |
|-|-|
| costs, prices | `Costs` are what the caller gave. `Prices` are the same, scaled so that nothing overflows. |
| plain band | The band that a store would have with no cycle. |
| plan | A band that the tuner found, with what it's expected to cost. |
| proposal | A transfer that `propose` returns. |
| stay | The time from one trip to the next. |
| cycle, step | A run of periods that a caller declares to repeat, and one place in it. |
| schedule | A band for each step of a cycle. |
| dip | Units that go out and come back within a period. |
| flood | A period whose net flow is far larger than most. |
| cover | Stock that's added to a band for dips or loans. |
| wait | The time until some units reach a store. |

## What has to stay apart
The spec functions, tests/model.tests and the tests' own replays (`with_band`, `with_own` and `replay_changing`) may look like copies of the code. They're what it's checked against, so don't merge them with it.
