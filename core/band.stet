// The levels between which a store is left alone.

import ./amount { Distance }
import ./ledger { Units, max_units }

// The floor and the ceiling are both inside the band. A store that leaves it is brought back to
// `return_level`.
pub type Band {
  pub readonly floor: Units,
  pub readonly return_level: Units,
  pub readonly ceiling: Units,
}
  claim @floor <= @return_level <= @ceiling

internal fn Band.new(floor: Units, return_level: Units, ceiling: Units) -> Band {
  proved require floor <= return_level <= ceiling

  Band { floor, return_level, ceiling }
}

// A band with these distances between its levels. No level is ever above `max_units`, so a band
// stops there too.
internal fn Band.spaced(floor: Distance, rise: Distance, headroom: Distance) -> Band {
  lowest = units_of(floor)
  return_level = min(lowest + units_of(rise), max_units)
  Band(lowest, return_level, min(return_level + units_of(headroom), max_units))
}

// A band whose floor is higher by one distance, and whose other levels are by another.
internal fn Band.raised(self, floor: Distance, rest: Distance) -> Band {
  return_level = min(@return_level + units_of(rest), max_units)
  Band(
    min(@floor + units_of(floor), return_level),
    return_level,
    min(@ceiling + units_of(rest), max_units),
  )
}

// The same band, with any level that's above a capacity brought down to it.
internal fn Band.cut_to(self, capacity: Units) -> Band {
  Band(min(@floor, capacity), min(@return_level, capacity), min(@ceiling, capacity))
}

pub Band is Shown {
  fn text(self) -> Text {
    "floor {@floor}, return level {@return_level}, ceiling {@ceiling}"
  }
}

internal fn units_of(distance: Distance) -> Units {
  if distance > F64(max_units) { max_units } else { Int(distance.round()) }
}
