// Plays a store's loans against an imaginary store that has every unit there could be.
//
// Each loan takes the lowest-numbered units that are free. The first n units are then lent just as
// they would be in a store that had only n. So one shadow shows what each size of store would turn
// away, whatever the real one had.

import ./ledger { LoanId, Units }
import ./tiers { Tier, span_of, tier_count }

// Some of one tier's units, beginning with the one that's numbered `from`.
pub data Part { tier: Tier, from: Size, units: Units }

// `lent` is how many of each tier's units are out. They're taken to be its lowest.
pub type Shadow { lent: List<Units>, loans: Map<LoanId, List<Part>> }
  claim @lent.size <= tier_count
  claim every tier: Tier { lent_in(@lent, tier) >= units_of_loans(@loans, tier) }

pub fn Shadow.new() -> Shadow { Shadow { lent: [], loans: Map() } }

// The lowest of the free units.
pub fn Shadow.first_free(self, wanted: Units) -> List<Part> {
  var parts = List<Part>(), left = wanted
  for tier in 0..tier_count {
    if left == 0 { break }
    part = free_in(@lent, tier, left)
    if part.units > 0 { parts.push(part) }
    left -= part.units
  }

  parts
}

// Lends those units, and returns them.
pub fn Shadow.lend(edit self, id: LoanId, wanted: Units) -> List<Part> {
  var parts = List<Part>(), left = wanted
  for tier in 0..tier_count {
    invariant @lent.size <= tier_count
    invariant every each: Tier {
      lent_in(@lent, each) >= units_of_loans(@loans, each) + units_in(parts, each)
    }

    if left == 0 { break }
    part = free_in(@lent, tier, left)
    if part.units == 0 { continue }
    @lent.grow_to(tier + 1, 0)
    @lent[tier] += part.units
    parts.push(part)
    left -= part.units
  }

  @loans[id] = parts
  parts
}

// Frees a loan's units, if it still has them, and returns them.
pub fn Shadow.take_back(edit self, id: LoanId) -> List<Part> {
  parts = @loans.swap_remove(id) else return []
  for at, part in parts {
    invariant @lent.size <= tier_count
    invariant every tier: Tier {
      lent_in(@lent, tier) >= units_of_loans(@loans, tier) + units_in(parts[at..], tier)
    }

    prove lent_in(@lent, part.tier) >= part.units
    if part.units > 0 { @lent[part.tier] -= part.units }
  }

  parts
}

pub fn Shadow.all_lent(self) -> List<Part> {
  List.filled_by(@lent.size, tier => Part { tier, from: span_of(tier).from, units: @lent[tier] })
}

pub fn Shadow.units_lent(self) -> F64 { @lent.sum(units => F64(units)) }

fn free_in(lent: [Units], tier: Tier, wanted: Units) -> Part {
  whole = span_of(tier)
  from = whole.from + (lent.get(tier) else 0)
  Part { tier, from, units: (whole.to - from).clamp(0, wanted) }
}

spec fn lent_in(lent: [Units], tier: Int) -> Int { lent.get(tier) else 0 }

spec fn units_in(parts: [Part], tier: Int) -> Int {
  parts.sum(part => if part.tier == tier { part.units } else { 0 })
}

spec fn units_of_loans(loans: Map<LoanId, List<Part>>, tier: Int) -> Int {
  loans.values().sum(parts => units_in(parts, tier))
}
