// Tunes when a local store should refill from or return to a central pool, and by how much.
//
// Report each deposit, withdrawal and loan, and call `end_period` at a steady pace, such as once an
// hour. Every rate and every lead time is in those periods.

pub module

must only panic explicitly

import ./core/band
import ./core/costs
import ./core/flow
import ./core/ledger { Ledger, keeps_other_loans, keeps_other_shipments, only_changes, units_to }
import ./core/proposing
import ./core/restocking { UnderWay, a_period_later }
import ./core/rhythm
import ./core/rules {
  does_no_harm, each_is_called_for, expected_at, is_inside, left_at, owned_at, pool_is_ample,
}
import ./core/store {
  Store, keeps_bands, keeps_capacities, keeps_prices, only_rejoins, route_between,
}
import ./core/tuning

pub const max_units = ledger.max_units

pub type Band = band.Band
pub type Cost = costs.Cost
pub type Costs = costs.Costs
pub type CycleLength = rhythm.CycleLength
pub type HoldingCost = costs.HoldingCost
pub type Learning = store.Learning
pub type Loan = ledger.Loan
pub type LoanId = ledger.LoanId
pub type Memory = flow.Memory
pub type Periods = costs.Periods
pub type Place = ledger.Place
pub type Problem = ledger.Problem
pub type Route = store.Route
pub type ShipmentId = ledger.ShipmentId
pub type Stock = ledger.Stock
pub type Transfer = ledger.Transfer
pub type Units = ledger.Units

// What has been learned about a store, from the periods that have ended.
pub data Estimate {
  // The mean of a period's deposits less its withdrawals.
  drift: F64,
  // The standard deviation of the same.
  variability: F64,
  periods: Int,
}

// A central pool, its stores and the shipments between them. A call that fails changes nothing.
pub type Reserve { ledger: Ledger, stores: Map<Place, Store>, under_way: UnderWay = Map() }
  claim every place: Place {
    @stores.has(place) == (place != :pool and @ledger.stocks.has(place))
  }
  // A route is the same at both of its ends, so it never leads to a store that's gone.
  claim every from: Place {
    every to: Place {
      identical(route_between(@stores, from, to), route_between(@stores, to, from))
    }
  }
  claim every place: Place { route_between(@stores, place, place) is none }
  // Once its first period has ended, no store's ceiling is above its capacity.
  claim every _, store in @stores {
    store.learner.periods == 0 or store.band.ceiling <= store.capacity()
  }
  claim every pub method except [set_capacity, remove_capacity] {
    keeps_capacities(old @stores, @stores, none)
  }

// Makes a reserve with no stores, and with this many units in its pool.
pub fn Reserve.new(pool: Units = 0) -> Reserve {
  claim result.total() == pool and result.ledger.held(:pool) == pool and result.stores.is_empty()

  Reserve { ledger: Ledger(pool), stores: Map() }
}

// Adds a store that already holds `level` units, and returns the place to name it by.
pub fn Reserve.add_store(
  edit self,
  costs: Costs,
  level: Units = 0,
  learning: Learning = Learning {},
) -> Place fails Problem {
  claim fails == ((old self).total() + level > max_units)
  claim if fails { identical(self, old self) } else { @total() == (old self).total() + level }
  claim if succeeds { not (old @ledger).stocks.has(result) and @stores.has(result) }
  claim if succeeds { only_changes(old @ledger, @ledger, result, level) }
  claim identical(@in_transit(), (old self).in_transit())
  claim identical(@ledger.loans, old @ledger.loans)
  claim if succeeds {
    identical(@stores[result].costs, costs) and @stores[result].routes.is_empty()
  }

  place = @ledger.open_store(level)
  @stores[place] = Store(costs, learning)
  place
}

// Removes a store and its routes. It has to be empty, with no open loan, and no shipment in transit
// to it or from it. Its place is never used again.
pub fn Reserve.remove_store(edit self, place: Place) fails Problem {
  claim succeeds == ((old @stores).has(place) and (old @ledger).is_idle(place))
  claim if fails { identical(self, old self) } else { @total() == (old self).total() }
  claim if succeeds {
    not @stores.has(place) and only_changes(old @ledger, @ledger, place, 0)
  }

  claim identical(@in_transit(), (old self).in_transit())
  claim identical(@ledger.loans, old @ledger.loans)
  claim never panics

  // Only its own routes go with it.
  claim every from: Place {
    every to: Place {
      from == place
        or to == place
        or identical(route_between(@stores, from, to), route_between(old @stores, from, to))
    }
  }

  @ledger.close_store(place)
  removed = @stores.swap_remove(place) else panic("the ledger had it")
  for neighbor, _ in removed.routes {
    invariant every other: Place {
      @stores.has(other) == (other != place and (old @stores).has(other))
    }

    invariant every from: Place {
      every to: Place {
        is_gone = from == place or to == place and not _rest.has(from)
        identical(
          route_between(@stores, from, to),
          if is_gone { none } else { route_between(old @stores, from, to) },
        )
      }
    }

    edit found = @stores.get(neighbor) else panic("a route is kept at both of its ends")
    _ = found.routes.swap_remove(place)
  }
}

// Changes a store's costs, and tunes its band to them at once.
pub fn Reserve.set_costs(edit self, place: Place, costs: Costs) fails Problem {
  claim succeeds == (old @stores).has(place)
  claim if fails { identical(self, old self) } else { identical(@ledger, old @ledger) }
  claim if succeeds { identical(@stores[place].costs, costs) }
  claim never panics except [tuning.drop_is_not_a_number]

  edit found = @stores.get(place) else fail :no_such_store(place)
  found.set_costs(costs)
}

// Declares how many periods it takes for a store's flows to repeat, beginning with the one that's
// under way. It forgets any earlier cycle, and a length of 1 means none.
pub fn Reserve.set_cycle(edit self, place: Place, length: CycleLength) fails Problem {
  claim succeeds == (old @stores).has(place)
  claim if fails { identical(self, old self) } else { identical(@ledger, old @ledger) }
  claim keeps_prices(old @stores, @stores)
  claim never panics

  edit found = @stores.get(place) else fail :no_such_store(place)
  found.set_cycle(length)
}

// Keeps a store's ceiling at or under this many units, from now or from the end of its first
// period. It limits only the band, so nothing that comes to the store is turned away.
pub fn Reserve.set_capacity(edit self, place: Place, capacity: Units) fails Problem {
  claim succeeds == (old @stores).has(place)
  claim if fails { identical(self, old self) } else { identical(@ledger, old @ledger) }
  claim if succeeds { @stores[place].capacity() == capacity }
  claim if succeeds {
    identical(@stores[place].learner, (old @stores)[place].learner)
  }

  claim keeps_capacities(old @stores, @stores, place) and keeps_prices(old @stores, @stores)
  claim never panics

  edit found = @stores.get(place) else fail :no_such_store(place)
  found.set_capacity(capacity)
}

// Takes away a store's capacity, if it has one.
pub fn Reserve.remove_capacity(edit self, place: Place) fails Problem {
  claim succeeds == (old @stores).has(place)
  claim if fails { identical(self, old self) } else { identical(@ledger, old @ledger) }
  claim if succeeds { @stores[place].capacity() == max_units }
  claim if succeeds {
    identical(@stores[place].learner, (old @stores)[place].learner)
  }

  claim keeps_capacities(old @stores, @stores, place) and keeps_prices(old @stores, @stores)
  claim never panics

  @set_capacity(place, max_units)
}

// Lets two stores send to each other directly, in either direction. It replaces any route that was
// between them.
pub fn Reserve.connect(edit self, one: Place, other: Place, route: Route) fails Problem {
  claim succeeds == (one != other and (old @stores).has(one) and (old @stores).has(other))
  claim if fails { identical(self, old self) } else { identical(@ledger, old @ledger) }
  claim if succeeds { only_rejoins(old @stores, @stores, one, other, route) }

  @check_ends(one, other)
  @stores[one].routes[other] = route
  @stores[other].routes[one] = route
}

// Closes the route between two stores, if there is one. Shipments that are on it still arrive.
pub fn Reserve.disconnect(edit self, one: Place, other: Place) fails Problem {
  claim succeeds == (one != other and (old @stores).has(one) and (old @stores).has(other))
  claim if fails { identical(self, old self) } else { identical(@ledger, old @ledger) }
  claim if succeeds { only_rejoins(old @stores, @stores, one, other, none) }

  @check_ends(one, other)
  _ = @stores[one].routes.swap_remove(other)
  _ = @stores[other].routes.swap_remove(one)
}

// Reports that units came into a store, or into the pool, from outside.
pub fn Reserve.deposit(edit self, place: Place, units: Units) fails Problem {
  claim succeeds == ((old @ledger).stocks.has(place) and (old self).total() + units <= max_units)
  claim if fails { identical(self, old self) } else { @total() == (old self).total() + units }
  claim if succeeds { only_changes(old @ledger, @ledger, place, units) }
  claim identical(@in_transit(), (old self).in_transit())
  claim identical(@ledger.loans, old @ledger.loans)
  claim keeps_prices(old @stores, @stores)
  claim keeps_bands(old @stores, @stores)
  claim never panics

  @ledger.deposit(place, units)
  if edit @stores.get(place) is some(found) { found.note_deposit(units) }
}

// Reports that units were asked of a store or of the pool, and returns how many it could hand out.
// Pass all that was wanted, since a store learns from what it turns away too.
pub fn Reserve.withdraw(edit self, place: Place, wanted: Units) -> Units fails Problem {
  claim succeeds == (old @ledger).stocks.has(place)
  claim if fails { identical(self, old self) } else { @total() == (old self).total() - result }
  claim if succeeds { result == min(wanted, (old @ledger).held(place)) }
  claim if succeeds { only_changes(old @ledger, @ledger, place, -result) }
  claim identical(@in_transit(), (old self).in_transit())
  claim identical(@ledger.loans, old @ledger.loans)
  claim keeps_prices(old @stores, @stores)
  claim keeps_bands(old @stores, @stores)
  claim never panics

  units = @ledger.withdraw(place, wanted)
  if edit @stores.get(place) is some(found) { found.note_withdrawal(wanted) }
  units
}

// Reports that units were asked of a store and will come back. The loan says how many were handed
// out, and is open even if that's none. They're still the store's, but aren't on hand.
pub fn Reserve.lend(edit self, place: Place, wanted: Units) -> Loan fails Problem {
  claim succeeds == (old @stores).has(place)
  claim if fails { identical(self, old self) } else { @total() == (old self).total() }
  claim if succeeds {
    result.store == place and result.units == min(wanted, (old @ledger).held(place))
  }

  claim if succeeds { only_changes(old @ledger, @ledger, place, -result.units) }
  claim if succeeds {
    not (old @ledger.loans).has(result.id) and @ledger.loans.get(result.id) == result
  }

  claim if succeeds { keeps_other_loans(old @ledger, @ledger, result.id) }
  claim identical(@in_transit(), (old self).in_transit())
  claim keeps_prices(old @stores, @stores)
  claim keeps_bands(old @stores, @stores)

  loan = @ledger.lend(place, wanted)
  @stores[place].note_loan(loan, wanted)
  loan
}

// Reports that a loan's units are back, or would have been if it had got any. Just those that were
// handed out go back to its store.
pub fn Reserve.end_loan(edit self, id: LoanId) fails Problem {
  claim succeeds == (old @ledger.loans).has(id)
  claim if fails { identical(self, old self) } else { @total() == (old self).total() }
  claim if (old @ledger.loans).get(id) is some(loan) {
    only_changes(old @ledger, @ledger, loan.store, loan.units)
  }

  claim not @ledger.loans.has(id) and keeps_other_loans(old @ledger, @ledger, id)
  claim identical(@in_transit(), (old self).in_transit())
  claim keeps_prices(old @stores, @stores)
  claim keeps_bands(old @stores, @stores)

  loan = @ledger.end_loan(id)
  @stores[loan.store].note_loan_end(id)
}

// Learns from the flows since the last call, and tunes every band. Call it for quiet periods too.
pub fn Reserve.end_period(edit self) {
  claim identical(@ledger, old @ledger)
  claim keeps_prices(old @stores, @stores)
  claim every _, store in @stores { store.learner.periods > 0 }
  claim never panics except [tuning.drop_is_not_a_number, flow.too_many_periods]

  for _, edit each in @stores { each.end_period() }
  @under_way = a_period_later(@under_way, @ledger)
}

// Returns the transfers that are worth making now. Nothing changes until you `send` one, so the
// same ones are proposed again until you do.
pub fn Reserve.propose(self) -> List<Transfer> {
  // No transfer is proposed for a store that will be inside its band once pending ones arrive.
  claim every place, store in @stores {
    if is_inside(store.band, expected_at(@ledger, [], place)) {
      every transfer in result { transfer.from != place and transfer.to != place }
    }
  }

  // `send` accepts each one, and together they take no more than a place holds, so any of them can
  // be sent in any order.
  claim every transfer in result { @ledger.can_send(transfer) }
  claim every place: Place { left_at(@ledger, result, place) >= 0 }

  // Each is needed and is the right size, and a pair follows a route and is cheaper than the pool.
  claim each_is_called_for(@ledger, @stores, result)
  claim every place, store in @stores { does_no_harm(@ledger, result, place, store.band) }

  // No store is left over its ceiling, unless all that it has left is on loan.
  claim every place, store in @stores {
    owned_at(@ledger, result, place) <= max(store.band.ceiling, @ledger.lent(place))
  }

  // No store is left to end up under its floor, if the pool can meet every need.
  claim if pool_is_ample(@ledger, @stores) {
    every place, store in @stores { expected_at(@ledger, result, place) >= store.band.floor }
  }

  claim never panics

  proposing.propose(@ledger, @stores, @under_way)
}

// Takes a transfer's units from its sender, and counts them as in transit until they're received.
pub fn Reserve.send(edit self, transfer: Transfer) -> ShipmentId fails Problem {
  claim succeeds == (old @ledger).can_send(transfer)
  claim if fails { identical(self, old self) } else { @total() == (old self).total() }
  claim if succeeds {
    only_changes(old @ledger, @ledger, transfer.from, -transfer.units)
  }

  claim if succeeds {
    not (old self).in_transit().has(result) and @in_transit().get(result) == transfer
  }

  claim if succeeds { keeps_other_shipments(old @ledger, @ledger, result) }

  // Nothing is learned from a transfer, here or when it ends.
  claim identical(@stores, old @stores)
  claim identical(@ledger.loans, old @ledger.loans)

  @ledger.send(transfer)
}

// Reports that a shipment has arrived.
pub fn Reserve.receive(edit self, id: ShipmentId) fails Problem {
  claim succeeds == (old self).in_transit().has(id)
  claim if fails { identical(self, old self) } else { @total() == (old self).total() }
  claim if (old self).in_transit().get(id) is some(sent) {
    only_changes(old @ledger, @ledger, sent.to, sent.units)
  }

  claim not @in_transit().has(id) and keeps_other_shipments(old @ledger, @ledger, id)
  claim identical(@stores, old @stores)
  claim identical(@ledger.loans, old @ledger.loans)

  @ledger.settle(id, :arrived)
}

// Reports that a shipment is back with its sender, or never left.
pub fn Reserve.cancel(edit self, id: ShipmentId) fails Problem {
  claim succeeds == (old self).in_transit().has(id)
  claim if fails { identical(self, old self) } else { @total() == (old self).total() }
  claim if (old self).in_transit().get(id) is some(sent) {
    only_changes(old @ledger, @ledger, sent.from, sent.units)
  }

  claim not @in_transit().has(id) and keeps_other_shipments(old @ledger, @ledger, id)
  claim identical(@stores, old @stores)
  claim identical(@ledger.loans, old @ledger.loans)

  @ledger.settle(id, :turned_back)
}

// The units that a store or the pool has on hand, on their way to it and on loan.
pub fn Reserve.stock(self, place: Place) -> Stock fails Problem {
  // This is the level that the other calls' claims speak of.
  claim succeeds == (place == :pool or @stores.has(place))
  claim if succeeds { result.level == @ledger.held(place) }
  claim if succeeds { result.incoming == units_to(@in_transit().values(), place) }
  claim if succeeds { result.on_loan == @ledger.lent(place) }

  @ledger.stock(place)
}

pub fn Reserve.band(self, place: Place) -> Band fails Problem {
  // This is the band that the claims of `propose` speak of.
  claim if @stores.get(place) is some(found) { succeeds and result == found.band } else { fails }

  @store_at(place).band
}

// The band that a store would have some periods from now, on what it has learned so far.
pub fn Reserve.band_ahead(self, place: Place, periods: Periods) -> Band fails Problem {
  claim succeeds == @stores.has(place)
  claim if @stores.get(place) is some(found) and found.learner.periods > 0 {
    succeeds and result.ceiling <= found.capacity()
  }

  claim never panics

  @store_at(place).band_ahead(periods)
}

pub fn Reserve.estimate(self, place: Place) -> Estimate fails Problem {
  learner = @store_at(place).learner
  net = learner.pattern.net
  Estimate { drift: net.mean, variability: net.variance.sqrt(), periods: learner.periods }
}

// The shipments that have been sent, and haven't been received or canceled.
pub fn Reserve.in_transit(self) -> read Map<ShipmentId, Transfer> {
  claim identical(result, @ledger.in_transit)

  @ledger.in_transit
}

// All the units in the pool, in the stores, in transit and on loan.
pub fn Reserve.total(self) -> Units {
  claim result
    == @ledger.stocks.values().sum(at => at.level)
      + @in_transit().values().sum(sent => sent.units)
      + @ledger.loans.values().sum(loan => loan.units)

  @ledger.total
}

fn Reserve.store_at(self, place: Place) -> read Store fails Problem {
  @stores.get(place) else fail :no_such_store(place)
}

fn Reserve.check_ends(self, one: Place, other: Place) fails Problem {
  _ = @store_at(one)
  _ = @store_at(other)
  if one == other { fail :same_place }
}
