type Step = lend(u8) | end(u8)
type SmallTier = Int where 0 <= it <= 100

test "the lowest units are lent just as in a store that has only those" (
  tier: SmallTier,
  steps: List<Step>,
) {
  size = span_of(tier).from
  var shadow = Shadow(), on_hand = size, open = List<(LoanId, Int)>()
  for number, step in steps {
    match step {
      :lend(wanted) => {
        parts = shadow.lend(LoanId(number), wanted)
        handed = min(Int(wanted), on_hand)
        expect parts.sum(part => part.units) == wanted
        expect parts.filter(part => part.from < size).sum(part => part.units) == handed
        on_hand -= handed
        open.push((LoanId(number), handed))
      }
      :end(pick) => if not open.is_empty() {
        (id, handed) = open.remove(Int(pick) % open.size)
        _ = shadow.take_back(id)
        on_hand += handed
      }
    }
  }
}

test "what no store could hand out isn't lent" {
  var shadow = Shadow()
  _ = shadow.lend(LoanId(1), (1 << 53) - 1)
  expect shadow.lend(LoanId(2), 5).sum(part => part.units) == 1
  expect shadow.lend(LoanId(3), 5).is_empty()
}
