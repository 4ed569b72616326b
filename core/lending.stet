// Learns what a store's loans ask of its stock.

import ./demand { Demand, Layer }
import ./ledger { Loan, LoanId, Units, max_units }
import ./shadow { Shadow }
import ./tiers { Span, span_of, tier_of }

// What has been learned about one period's loans. Each list runs from the deepest down.
pub data Usage {
  // What loans ask for.
  asked: List<Layer> = [],
  // What withdrawals ask for while loans are open, since those may have taken their units.
  withdrawn: List<Layer> = [],
  // What the same withdrawals would have asked for with no loans.
  regardless: List<Layer> = [],
  // What's out on loan as a period ends.
  lent: List<Layer> = [],
  // A loan that has been open for a whole memory may never end, so it's taken out of the shadow.
  // These are the units that such loans had there, which would still be costing their holding.
  overstayed: List<Layer> = [],
  // The units that they really have, which are no use to any other loan.
  tied_up: Int = 0,
  // The mean of a period's deposits.
  deposits: F64 = 0.0,
}

pub type Lending {
  pub readonly usage: Usage = Usage {},
  shadow: Shadow = Shadow.new(),
  open: Map<LoanId, OpenLoan> = Map(),
  asked: Demand = Demand.new(),
  withdrawn: Demand = Demand.new(),
  regardless: Demand = Demand.new(),
  lent: Demand = Demand.new(),
  // The net flow since the last loan. No loan can have taken what that has added.
  fresh: F64 = 0.0,
  // This period's deposits so far.
  deposited: F64 = 0.0,
}

// `spans` are what it got from the shadow, and `handed` is what it really got.
data OpenLoan { spans: List<Span>, handed: Units, age: Int = 0, has_overstayed: Bool = false }

pub fn Lending.new() -> Lending { Lending {} }

// `net_flow` is the period's deposits less its withdrawals so far.
pub fn Lending.note_loan(edit self, loan: Loan, wanted: Units, net_flow: F64) {
  spans = @shadow.lend(wanted)
  for span in spans { @asked.note(from_start(span, net_flow)) }
  @open[loan.id] = OpenLoan { spans, handed: loan.units }
  @fresh = 0.0
}

pub fn Lending.note_end(edit self, id: LoanId) {
  loan = @open.swap_remove(id) else panic("each loan that the ledger opens is noted")
  if not loan.has_overstayed { @shadow.take_back(loan.spans) }
}

pub fn Lending.note_deposit(edit self, units: Units) {
  @fresh += F64(units)
  @deposited += F64(units)
}

pub fn Lending.note_withdrawal(edit self, wanted: Units, net_flow: F64) {
  safe = @fresh.to_int_clamped(0, wanted)
  @fresh -= F64(wanted)
  if @open.is_empty() { return }

  flow = net_flow - F64(safe)
  for span in @shadow.first_free(wanted - safe) { @withdrawn.note(from_start(span, flow)) }
  @regardless.note(from_start(Span { from: 0, to: wanted - safe }, flow))
}

pub fn Lending.end_period(edit self, weight: F64, memory: Int) {
  @fresh = max(@fresh, 0.0)
  @asked.end_period(weight, memory)
  @withdrawn.end_period(weight, memory)
  @regardless.end_period(weight, memory)
  for span in @shadow.all_lent() { @lent.note(span) }
  @lent.end_period(weight, memory)

  var overstayed = List<F64>(), tied_up = 0
  for _, edit loan in @open {
    if loan.age < memory {
      loan.age += 1
      continue
    }

    if not replace(edit loan.has_overstayed, true) { @shadow.take_back(loan.spans) }
    tied_up += loan.handed
    for span in loan.spans {
      tier = tier_of(span.from)
      overstayed.grow_to(tier + 1, 0.0)
      overstayed[tier] += F64(span.size())
    }
  }

  @usage = Usage {
    asked: @asked.layers(),
    withdrawn: @withdrawn.layers(),
    regardless: @regardless.layers(),
    lent: @lent.layers(),
    overstayed: layers_of(overstayed),
    tied_up,
    deposits: @usage.deposits + weight * (replace(edit @deposited, 0.0) - @usage.deposits),
  }
}

fn layers_of(by_tier: [F64]) -> List<Layer> {
  var layers = List<Layer>()
  for tier, units in reverse by_tier {
    if units > 0.0 { layers.push(Layer { depth: span_of(tier).from + 1, units }) }
  }

  layers
}

// Where some units lie in the stock that the period began with. Those that its deposits supply are
// left out, and so are those beyond what any store can hold.
fn from_start(span: Span, net_flow: F64) -> Span {
  rise = net_flow.to_int_clamped(-max_units, max_units)
  Span { from: (span.from - rise).clamp(0, max_units), to: (span.to - rise).clamp(0, max_units) }
}
