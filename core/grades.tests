expect grade_of(8.0, 0) == grade_of(15.0, 0) and grade_of(15.0, 0) < grade_of(16.0, 0)
expect grade_of(32.0, 4) == grade_of(33.0, 4) and grade_of(33.0, 4) < grade_of(34.0, 4)

test "each grade gets one entry, in order, which starts from the one above it" (grades: List<u8>) {
  var entries = List<u8>()
  for wanted in grades {
    next = entries.filter(entry => entry > wanted).min()
    at = find_or_add(
      edit entries,
      wanted,
      entry => u64(entry),
      above => {
        expect above == next
        wanted
      },
    )

    expect entries[at] == wanted
  }

  expect entries == Set.of(grades).keys().sorted()
}
