type Step = lend(u8) | end(u8)
type SmallTier = Int where 0 <= it <= 100

test "the lowest units are lent just as in a store that has only those" (
  tier: SmallTier,
  steps: List<Step>,
) {
  size = span_of(tier).from
  var shadow = Shadow(), on_hand = size, open = List<(List<Span>, Int)>()
  for step in steps {
    match step {
      :lend(wanted) => {
        spans = shadow.lend(wanted)
        handed = min(Int(wanted), on_hand)
        expect spans.sum(span => span.size()) == wanted
        expect spans.filter(span => span.to <= size).sum(span => span.size()) == handed
        on_hand -= handed
        open.push((spans, handed))
      }
      :end(pick) => if not open.is_empty() {
        (spans, handed) = open.remove(Int(pick) % open.size)
        shadow.take_back(spans)
        on_hand += handed
      }
    }
  }
}

test "what no store could hand out isn't lent" {
  var shadow = Shadow()
  _ = shadow.lend((1 << 53) - 1)
  expect shadow.lend(5).sum(span => span.size()) == 1
  expect shadow.lend(5).is_empty()
}
