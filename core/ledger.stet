// Counts where every unit is: in the pool, in a store or in transit. No other module can change a
// count.

// Bands are worked out in floats, which count exactly up to here.
pub const max_units = 1 << 53

pub type Units = Int where 0 <= it <= max_units
pub type Place = pool | store(Text)

pub type Problem = unknown_store(Text) | name_taken(Text) | too_many_units

pub Problem is Shown {
  fn text(self) -> Text {
    match self {
      :unknown_store(name) => "there is no store named {name}"
      :name_taken(name) => "there is already a store named {name}"
      :too_many_units => "a reserve can't hold more than {max_units} units in all"
    }
  }
}

// `total` is what has been deposited, less what has been handed out.
pub type Ledger {
  pub readonly total: Units = 0,
  pub readonly pool: Units = 0,
  pub readonly levels: Map<Text, Units> = Map(),
}
  claim @total == @pool + @levels.values().sum()

pub fn Ledger.new() -> Ledger { Ledger {} }

pub fn Ledger.open(edit self, name: Str, level: Units) fails Problem {
  claim fails == ((old @levels).has(name) or old @total + level > max_units)
  claim if fails { identical(self, old self) }
  claim if succeeds { @total == old @total + level and @levels.get(name) == level }

  if @levels.has(name) { fail :name_taken(name) }
  @total = Units.of(@total + level) else fail :too_many_units
  @levels[name] = level
}

pub fn Ledger.level(self, place: Place) -> Units fails Problem {
  match place {
    :pool => @pool
    :store(name) => @levels.get(name) else fail :unknown_store(name)
  }
}

pub fn Ledger.deposit(edit self, place: Place, units: Units) fails Problem {
  claim if fails { identical(self, old self) } else { @total == old @total + units }

  level = @level(place)
  @total = Units.of(@total + units) else fail :too_many_units
  match place {
    :pool => @pool = level + units
    :store(name) => @levels[name] = level + units
  }
}

// Hands out as many of the wanted units as the place has, and returns how many that is.
pub fn Ledger.withdraw(edit self, place: Place, wanted: Units) -> Units fails Problem {
  claim if fails { identical(self, old self) } else { @total == old @total - result }

  level = @level(place)
  units = min(level, wanted)
  @total -= units
  match place {
    :pool => @pool = level - units
    :store(name) => @levels[name] = level - units
  }

  units
}
