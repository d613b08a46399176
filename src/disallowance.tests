fn span(finding: Int, start: Money, end: Money) -> Span {
  Span { finding: FindingId(finding), start, end }
}

test "separate parts add up, in any order" {
  expect Audited(100, [span(0, 70, 100), span(1, 0, 20)]).disallowed(Set()) == 50
}

test "cents that two findings name are removed once" {
  expect Audited(100, [span(0, 0, 60), span(1, 40, 70)]).disallowed(Set()) == 70
  expect Audited(100, [span(0, 0, 100), span(1, 0, 100), span(2, 5, 9)]).disallowed(Set()) == 100
}

test "reversing a finding restores only the cents that no other names" {
  cost = Audited(100, [span(0, 0, 60), span(1, 40, 70)])
  expect cost.disallowed(Set.of([FindingId(0)])) == 30
  expect cost.disallowed(Set.of([FindingId(1)])) == 60
  expect cost.disallowed(Set.of([FindingId(0), FindingId(1)])) == 0
}
