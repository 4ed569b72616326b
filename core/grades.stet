// Groups sizes that are near each other into grades, so that what's learned about them takes only
// one entry for each.

pub type Bits = Int where 0 <= it <= 52

// Sizes of one grade have the same exponent as floats, and the same first `bits` of their fraction.
// So with 0 they lie between two powers of two, and with 4 they differ by less than a sixteenth.
pub fn grade_of(size: F64, bits: Bits) -> u64 { size.abs().bits() >> (52 - bits) }

// Returns where a grade's entry is, in a list that runs from the lowest grade up. If it has none
// yet, `start` makes one from the entry above it.
pub fn find_or_add<Entry: Plain>(
  edit entries: List<Entry>,
  wanted: u64,
  grade: fn(Entry) -> u64,
  start: fn(Entry?) -> Entry,
) -> Size {
  claim result < entries.size

  at = entries.partition_point(entry => grade(entry) < wanted)
  if at == entries.size or grade(entries[at]) != wanted {
    entries.insert(at, start(entries.get(at)))
  }

  at
}
