test "the tiers take in every unit once, and each is narrow" {
  var next = 0
  for tier in 0..tier_count {
    span = span_of(tier)
    expect span.from == next and 1 <= span.size() <= max(span.from / 16, 1)
    expect tier_of(span.from) == tier and tier_of(span.to - 1) == tier
    next = span.to
  }

  expect next == max_units
}
