// Learns what a store's loans ask of its stock.

import ./amount { Distance }
import ./demand { Demand, Layer }
import ./ledger { Loan, LoanId, Units, max_units }
import ./shadow { Part, Shadow }
import ./stretch { Asked, Loans }
import ./tiers { Span, span_of, tier_count }

// What has been learned about one period's loans. Each list runs from the deepest down.
pub data Usage {
  // What loans ask for.
  asked: List<Layer> = [],
  // What withdrawals ask for while loans are open, since those may have taken their units.
  withdrawn: List<Layer> = [],
  // What the same withdrawals would have asked for with no loans.
  regardless: List<Layer> = [],
  // What's out on loan as a period ends.
  lent: List<Layer> = [],
  // A loan that has been open for a whole memory may never end, so it's taken out of the shadow.
  // These are the units that such loans had there, which would still be costing their holding.
  overstayed: List<Layer> = [],
  // The units that they really have, which are no use to any other loan.
  tied_up: Distance = 0.0,
  // The mean of a period's deposits.
  deposits: F64 = 0.0,
}

pub type Lending {
  pub readonly usage: Usage = Usage {},
  // What this period's loans have asked for so far, for a store that has a cycle or is given one.
  pub readonly this_period: Loans = Loans {},
  shadow: Shadow = Shadow.new(),
  open: Map<LoanId, OpenLoan> = Map(),
  asked: Demand = Demand.new(),
  withdrawn: Demand = Demand.new(),
  regardless: Demand = Demand.new(),
  lent: Demand = Demand.new(),
  // The net flow since the last loan. No loan can have taken what that has added.
  fresh: F64 = 0.0,
  // This period's deposits so far.
  deposited: F64 = 0.0,
}

// `overstayed` is what it had in the shadow, once it has been taken out.
data OpenLoan { handed: Units, age: Int = 0, overstayed: List<Part> = [] }

pub fn Lending.new() -> Lending { Lending {} }

// `net_flow` is the period's deposits less its withdrawals so far.
pub fn Lending.note_loan(edit self, loan: Loan, wanted: Units, net_flow: F64) {
  @this_period = @this_period.plus(@beside_loans(wanted, net_flow))
  for part in @shadow.lend(loan.id, wanted) {
    @asked.note(from_start(part.from, part.units, net_flow))
  }

  @open[loan.id] = OpenLoan { handed: loan.units }
  @fresh = 0.0
}

pub fn Lending.note_end(edit self, id: LoanId) {
  _ = @open.swap_remove(id) else panic("each loan that the ledger opens is noted")
  _ = @shadow.take_back(id)
}

pub fn Lending.note_deposit(edit self, units: Units) {
  @fresh += F64(units)
  @deposited += F64(units)
}

pub fn Lending.note_withdrawal(edit self, wanted: Units, net_flow: F64) {
  safe = @fresh.to_int_clamped(0, wanted)
  @fresh -= F64(wanted)
  if @open.is_empty() { return }

  flow = net_flow - F64(safe)
  for part in @shadow.first_free(wanted - safe) {
    @withdrawn.note(from_start(part.from, part.units, flow))
  }

  @regardless.note(from_start(0, wanted - safe, flow))
  @this_period = @this_period.plus_withdrawn(@beside_loans(wanted - safe, flow))
}

// The units that would be out on loan, if none had been turned away.
fn Lending.out(self) -> F64 { @shadow.units_lent() + @usage.tied_up }

// Where some units lie in a store that serves every loan. The shadow's numbers won't do for a store
// whose stock changes from step to step, since it doesn't always keep the lowest.
fn Lending.beside_loans(self, units: Units, net_flow: F64) -> Asked {
  Asked(F64(units), @out() + F64(units)).after(net_flow)
}

pub fn Lending.end_period(edit self, weight: F64, memory: Int) {
  @fresh = max(@fresh, 0.0)
  @asked.end_period(weight, memory)
  @withdrawn.end_period(weight, memory)
  @regardless.end_period(weight, memory)
  for part in @shadow.all_lent() { @lent.note(from_start(part.from, part.units, 0.0)) }
  @lent.end_period(weight, memory)

  var overstayed = List<F64>(), tied_up: Distance = 0.0
  for id, edit loan in @open {
    if loan.age < memory {
      loan.age += 1
      continue
    }

    loan.overstayed.append(@shadow.take_back(id))
    tied_up += F64(loan.handed)
    for part in loan.overstayed {
      overstayed.grow_to(part.tier + 1, 0.0)
      overstayed[part.tier] += F64(part.units)
    }
  }

  @usage = Usage {
    asked: @asked.layers(),
    withdrawn: @withdrawn.layers(),
    regardless: @regardless.layers(),
    lent: @lent.layers(),
    overstayed: layers_of(overstayed),
    tied_up,
    deposits: @usage.deposits + weight * (replace(edit @deposited, 0.0) - @usage.deposits),
  }

  @this_period = Loans { open: @out() }
}

fn layers_of(by_tier: [F64]) -> List<Layer> {
  proved require by_tier.size <= tier_count

  var layers = List<Layer>()
  for tier, units in reverse by_tier {
    if units > 0.0 { layers.push(Layer { depth: span_of(tier).from + 1, units }) }
  }

  layers
}

// Where some units lie in the stock that the period began with. Those that its deposits supply are
// left out, and so are those beyond what any store can hold.
fn from_start(first: Size, units: Units, net_flow: F64) -> Span {
  from = first - net_flow.to_int_clamped(-max_units, max_units)
  Span { from: from.clamp(0, max_units), to: (from + units).clamp(0, max_units) }
}
