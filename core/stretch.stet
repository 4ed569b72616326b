// Sums up what some periods in a row asked of a store, whatever it had.
//
// A unit's depth is the level at which a store has to begin in order to hand it out.

import ./amount { excess }

pub data Stretch {
  // Deposits less withdrawals.
  net: F64 = 0.0,
  // The depth of the deepest unit that withdrawals asked for.
  depth: F64 = 0.0,
  loans: Loans = Loans {},
}

// This stretch, followed by another.
pub fn Stretch.then(self, next: Stretch) -> Stretch {
  Stretch {
    net: @net + next.net,
    depth: max(@depth, next.depth - @net),
    loans: Loans { ..@loans, open: max(@loans.open, next.loans.open) }
      .plus(next.loans.deepest.after(@net))
      .plus(next.loans.rest.after(@net))
      .plus_withdrawn(next.loans.withdrawn.after(@net)),
  }
}

// The withdrawals that are turned away by a store that begins at this level, and gets nothing.
pub fn Stretch.flow_shortfall(self, level: F64) -> F64 { excess(@depth, level) }

// What loans add to that, counting the withdrawals whose units they take.
pub fn Stretch.loan_shortfall(self, level: F64) -> F64 {
  withdrawals = excess(@loans.withdrawn.beyond(level), @flow_shortfall(level))
  @loans.deepest.beyond(level) + @loans.rest.beyond(level) + withdrawals
}

pub fn Stretch.shortfall(self, level: F64) -> F64 {
  @flow_shortfall(level) + @loan_shortfall(level)
}

// The deposits come regardless, so a store gains the withdrawals that it turns away.
pub fn Stretch.level_after(self, level: F64) -> F64 {
  level + @net + max(@flow_shortfall(level), @loans.withdrawn.beyond(level))
}

// The least level at which nothing is turned away.
pub fn Stretch.need(self) -> F64 { max(@depth, max(@loans.deepest.to, @loans.withdrawn.to)) }

// The same, for a store that can have no more than this out on loan. It would have handed out only
// a part of each loan, and could have lent those units again. The rest is short at any level.
pub fn Stretch.within(self, capacity: F64) -> Stretch {
  if @loans.open <= capacity { return self }

  part = capacity / @loans.open
  loans = Loans {
    deepest: @loans.deepest.scaled(part),
    rest: @loans.rest.scaled(part),
    withdrawn: Asked(@loans.withdrawn.units, part * @loans.withdrawn.to),
    open: capacity,
  }

  Stretch { ..self, loans }
}

pub data Loans {
  // What the deepest loan asked for, and all the others lumped together.
  deepest: Asked = Asked {},
  rest: Asked = Asked {},
  // What withdrawals asked for while loans were open.
  withdrawn: Asked = Asked {},
  // The most that was out on loan as a period began, if none was turned away.
  open: F64 = 0.0,
}

pub fn Loans.units(self) -> F64 { @deepest.units + @rest.units }

// Loans use the same units again and again, so each one that's out of reach is another shortage.
pub fn Loans.plus(self, more: Asked) -> Loans {
  if more.units == 0.0 { return self }
  if more.to > @deepest.to {
    Loans { ..self, deepest: more, rest: @rest.merged(@deepest) }
  } else {
    Loans { ..self, rest: @rest.merged(more) }
  }
}

// A unit is withdrawn only once, so a store can't lack more than it would take to reach the
// deepest.
pub fn Loans.plus_withdrawn(self, more: Asked) -> Loans {
  if more.units == 0.0 { return self }
  Loans { ..self, withdrawn: Asked(@withdrawn.units + more.units, max(@withdrawn.to, more.to)) }
}

// Some units, whose depths are spread evenly between two others.
pub data Asked { units: F64 = 0.0, from: F64 = 0.0, to: F64 = 0.0 }

// One unit at each depth, down to the deepest.
pub fn Asked.new(units: F64, deepest: F64) -> Asked {
  Asked { units, from: deepest - units, to: deepest }
}

// The same units, if a net flow comes first. Those that it supplies are left out.
pub fn Asked.after(self, net: F64) -> Asked {
  if @units == 0.0 or @to <= net { return Asked {} }
  Asked { units: @beyond(net), from: excess(@from, net), to: @to - net }
}

fn Asked.scaled(self, part: F64) -> Asked {
  Asked { units: part * @units, from: part * @from, to: part * @to }
}

// How many are deeper than a level.
fn Asked.beyond(self, level: F64) -> F64 {
  if level >= @to { return 0.0 }
  if level <= @from { @units } else { @units * (@to - level) / (@to - @from) }
}

// This keeps their mean depth, and reaches no further than either did.
fn Asked.merged(self, other: Asked) -> Asked {
  if @units == 0.0 { return other }
  if other.units == 0.0 { return self }

  units = @units + other.units
  middle = (@units * (@from + @to) + other.units * (other.from + other.to)) / (2.0 * units)
  half = min(middle - min(@from, other.from), max(@to, other.to) - middle)
  Asked { units, from: middle - half, to: middle + half }
}

pub fn mean(stretches: [Stretch], measure: fn(Stretch) -> F64) -> F64 {
  stretches.sum(measure) / F64(stretches.size)
}
