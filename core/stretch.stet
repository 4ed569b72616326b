// Sums up what some periods in a row asked of a store, whatever it had.

import ./amount { excess }

pub data Stretch {
  // Deposits less withdrawals.
  net: F64 = 0.0,
  // The level at which a store has to begin in order to meet every withdrawal.
  depth: F64 = 0.0,
}

// This stretch, followed by another.
pub fn Stretch.then(self, next: Stretch) -> Stretch {
  Stretch { net: @net + next.net, depth: max(@depth, next.depth - @net) }
}

// The withdrawals that are turned away by a store that begins at this level, and gets nothing.
pub fn Stretch.flow_shortfall(self, level: F64) -> F64 { excess(@depth, level) }
