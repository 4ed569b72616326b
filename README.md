# reserve
This Stet package decides when a local store should refill from a central pool or return units to it, and how many units to move. A store might be a thread's spare buffers, a shop's change drawer or a depot's empty crates. Deposits and withdrawals push its level both ways, and each trip to the pool costs something.

You report the flows, and say what trips, holding and running dry cost. The package learns how each store behaves, and gives it a *band*, which is a floor, a ceiling and a return level between them. A store is left alone from its floor up to its ceiling. When it leaves that range, the package proposes a transfer that takes it back to its return level. If you connect two stores, it may also *pair* them, so that a full one sends straight to a low one.

## Start here
Make a project, and add the package to it. Adding it can take two minutes the first time, while Stet proves the package's guards.

```sh
stet new shop tool empty
cd shop
stet add PATH/TO/THIS/FOLDER local/reserve
```

Put this program in src/main.stet. It runs a change drawer for 50 hours, in which more coins go out than come in.

```stet
import local/reserve { Costs, Reserve }

fn main() {
  var coins = Reserve(pool: 5000)
  drawer = coins.add_store(Costs { trip: 20.0, holding: 0.05, shortage: 5.0 }, level: 100)

  for hour in 0..50 {
    coins.deposit(drawer, hour % 7)
    _ = coins.withdraw(drawer, 8)  // This returns how many there were to hand out.
    coins.end_period()

    for transfer in coins.propose() {
      Console.print("hour {hour}: {transfer.units} from {transfer.from} to {transfer.to}")
      shipment = coins.send(transfer)
      coins.receive(shipment)  // Call this when the units really arrive.
    }
  }

  Console.print("{coins.band(drawer)}")
}
```

Run `stet build`, and then `tmp/main`. It prints three refills, and the band that the drawer has learned:

```text
hour 17: 65 from pool to store(1)
hour 30: 64 from pool to store(1)
hour 43: 64 from pool to store(1)
floor 6, return level 68, ceiling 131
```

## Using it in your program
You choose what a *period* is, such as an hour or a thousand requests. It should be short beside the time between trips. In each period, do what the example does:

1. Report each flow with `deposit` or `withdraw`. Pass all that was wanted, since a store learns from what it turns away too.
2. Call `end_period`, even if nothing happened.
3. Call `propose`, and `send` each transfer that you agree with. The pool is finite, so a low store may be offered less than it needs, or nothing.
4. Call `receive` for each shipment that has arrived.

Each store has its own `Costs`, in any one currency.

| In `Costs` | What it means |
|-|-|
| `trip` | One trip to or from the pool, whatever it carries. |
| `holding` | Keeping one unit for one period at the store, on its way there or on loan from it. It has to be above 0. |
| `shortage` | Each unit of a withdrawal or a loan that's turned away. |
| `lead_time` | How many periods a trip takes. The default is 0. |

The [guide](docs/GUIDE.md) describes every call, and says how the package decides. Read its section if one of these fits your stores:
- If units are borrowed and come back, [report them as loans](docs/GUIDE.md#borrowers).
- If the flows have a daily, weekly or yearly rhythm, [declare a cycle](docs/GUIDE.md#cycles).
- If a store has room for only so much, [give it a capacity](docs/GUIDE.md#capacity).
- If a store sometimes gets a huge order or deposit, see [rare large flows](docs/GUIDE.md#rare-large-flows).

demo/main.stet is a larger example, which runs three depots for a year with lead times and a direct route.

The bands usually cost a few percent more than the best fixed band in hindsight, but some settings cost several times as much. Before you rely on a cycle, a capacity or a pool that runs short, read the [limits and figures](docs/LIMITS.md).

## What's proved
Stet proves these rules for every input.

**Units are never created or lost.**
- The units in the pool, in the stores, in transit and on loan always add up to what was put in, less what was withdrawn.
- Each call moves just the units that it says, between the places that it names. `stock` reports what a place has on hand, on its way and on loan.
- A call that fails changes nothing. A call that changes a reserve is refused only if it names a place, a shipment or a loan that it can't use, sends no units or more than the sender has, or would pass `max_units`.

**Bands are in order.** It isn't proved that they're good ones.
- A return level always lies between its floor and its ceiling.
- Reporting a deposit, a withdrawal, a loan or its end never moves a band that's in force.
- Once a store has counted its first period, its ceiling is never above its capacity, now or any number of periods ahead.
- Only `set_capacity` and `remove_capacity` change a capacity, and only for the store that they name. They move no units, and change no costs, no routes and nothing in that store's estimate.

**Proposals are called for, and can be sent.** Units on loan count as their store's in these rules.
- No transfer is proposed for a store that will be inside its band once pending transfers arrive, counting the earlier proposals in the same list.
- Proposals never take more than a place has on hand, take a store below its floor or fill one past its ceiling.
- Once they're sent, no store is over its ceiling, unless all that it has left is on loan. Units that are still on their way may take it over again.
- A return takes a store to its return level, counting units on their way to it. It stops short only if the rest is on loan, or to leave the store its floor until those units arrive.
- If the pool has enough for every low store, each refill reaches the return level, and no store will be under its floor once all transfers arrive.
- A pair follows an open route, which costs less than the most that it's estimated to save. That's a trip to the pool for each store that it brings inside its band, and the shortages between its arrival and the pool's if it's faster. The pool counts as delayed only if it can't meet every need.

**These calls don't panic.** Given arguments of their types, `propose`, `deposit`, `withdraw`, `remove_store`, `set_cycle`, `set_capacity`, `remove_capacity` and `band_ahead` never do. Nor do `end_period` and `set_costs`, short of 2^56 periods, apart from one check that's made at run time. With a lead time, tuning uses a formula that the prover can't follow, and it would panic if that ever gave no number. The formula is tested with extreme flows and costs.

## What's only tested
- The learning, and how good the bands are, are tested by comparing a store's bill with the best fixed band's. That covers steady flows, batches, dips, rare large flows, loans, cycles and capacities. [The margins](docs/LIMITS.md#the-tests-margins) are with the figures.
- It's only tested that a pair really is cheaper than the pool, that one is proposed when it would pay, and which of several is taken. "Cheaper" goes by the pair's own price, and doesn't hold for every long run.
- It's only tested how a short pool is shared. Floors come first, and no unit sits idle while a load has room for it.
- All that a cycle does to bands and waits is only tested, and so is the rule for rare large flows.
- It's only tested that a capacity waits for the first period's end, is the ceiling while a store warms up, and changes no other band if it isn't reached or has been removed. The same goes for new costs or a new cycle not restarting a store's count of its periods.
- It's only tested that loans are no part of the drift or the variability, and that estimates and expected costs are always numbers.
- It's only tested which `Problem` a refused call gives, and how that reads.
- A test follows Start here in an empty project, and checks that the example prints what's shown.

## Changing the package
[core/README.md](core/README.md) says how the modules fit together, [AGENTS.md](AGENTS.md) says where the tests are, and [NOTES.md](NOTES.md) has the rules that must always hold.

Run `stet prove --thorough`, and then `stet test --thorough --scripts`. The second includes test/first_steps.sh, since `stet add` can refuse code that `stet prove` accepts. If you changed a claim or a proof, also run slow/empty_cache.sh. It takes the same steps with an empty cache, and then proves all the claims in the user's copy, in about four minutes.
