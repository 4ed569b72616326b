// The levels between which a store is left alone.

import ./ledger { Units }

// The floor and the ceiling are both inside the band. A store that leaves it is brought back to
// `return_level`.
pub type Band {
  pub readonly floor: Units,
  pub readonly return_level: Units,
  pub readonly ceiling: Units,
}
  claim @floor <= @return_level <= @ceiling

internal fn Band.new(floor: Units, return_level: Units, ceiling: Units) -> Band {
  proved require floor <= return_level <= ceiling

  Band { floor, return_level, ceiling }
}

// The same band, with any level that's above a capacity brought down to it.
internal fn Band.cut_to(self, capacity: Units) -> Band {
  Band(min(@floor, capacity), min(@return_level, capacity), min(@ceiling, capacity))
}

pub Band is Shown {
  fn text(self) -> Text {
    "floor {@floor}, return level {@return_level}, ceiling {@ceiling}"
  }
}
