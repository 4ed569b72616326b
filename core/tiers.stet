// Numbers a store's units from 0, and groups them into tiers so that a large loan takes little more
// work than a small one. The first 32 tiers have one unit each, and no later one has more than a
// sixteenth as many as all those before it.

import ./ledger { Units, max_units }

// The units that are numbered from `from` up to just before `to`.
pub data Span { from: Units, to: Units }

pub fn Span.size(self) -> Int { @to - @from }

pub fn tier_of(unit: Units) -> Size {
  doublings = max(unit.bit_width() - 5, 0)
  16 * doublings + (unit >> doublings)
}

// No store can have a unit beyond these.
pub const tier_count = tier_of(max_units)

pub type Tier = Int where 0 <= it < tier_count

pub fn span_of(tier: Tier) -> Span {
  doublings = max(tier / 16 - 1, 0)
  step = tier - 16 * doublings
  Span { from: step << doublings, to: (step + 1) << doublings }
}
