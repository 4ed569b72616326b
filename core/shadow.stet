// Plays a store's loans against an imaginary store that has every unit there could be.
//
// Each loan takes the lowest-numbered units that are free. The first n units are then lent just as
// they would be in a store that had only n. So one shadow shows what each size of store would turn
// away, whatever the real one had.

import ./ledger { Units }
import ./tiers { Span, span_of, tier_count, tier_of }

// How many of each tier's units are lent. They're taken to be its lowest.
pub type Shadow { lent: List<Units> }

pub fn Shadow.new() -> Shadow { Shadow { lent: [] } }

// The lowest of the free units, as a span in each tier that has any.
pub fn Shadow.first_free(self, wanted: Units) -> List<Span> {
  var found = List<Span>(), left = wanted
  for tier in 0..tier_count {
    if left == 0 { break }
    whole = span_of(tier)
    from = whole.from + (@lent.get(tier) else 0)
    units = min(whole.to - from, left)
    if units > 0 { found.push(Span { from, to: from + units }) }
    left -= units
  }

  found
}

pub fn Shadow.lend(edit self, wanted: Units) -> List<Span> {
  spans = @first_free(wanted)
  for span in spans {
    tier = tier_of(span.from)
    @lent.grow_to(tier + 1, 0)
    @lent[tier] += span.size()
  }

  spans
}

pub fn Shadow.take_back(edit self, spans: [Span]) {
  for span in spans { @lent[tier_of(span.from)] -= span.size() }
}

pub fn Shadow.all_lent(self) -> List<Span> {
  List.filled_by(@lent.size, tier => {
    from = span_of(tier).from
    Span { from, to: from + @lent[tier] }
  })
}
