import ./disallowance { Span }

const first_finding = FindingId(0)

fn local_cost(amount: Money, earner: Earner) -> Cost {
  Cost { audited: Audited(amount, []), is_local: true, earner }
}

test "a person's payments are gathered, and other costs are kept apart" {
  costs = [local_cost(30, :declared(1)), local_cost(7, :nobody), local_cost(50, :declared(1))]
  expect add_up(costs, 2, Set())
    == Spending { local_spend: 87, disallowed: 0, pay: [0, 80], other_spend: 7 }
}

test "a finding removes nothing more from a cost that isn't local" {
  audited = Audited(100, [Span { finding: first_finding, start: 0, end: 40 }])
  costs = [true, false].map(is_local => Cost { audited, is_local, earner: :declared(0) })
  expect add_up(costs, 1, Set())
    == Spending { local_spend: 100, disallowed: 40, pay: [60], other_spend: 0 }
}

test "a vendor's fees are its owner's pay only while the finding stands" {
  costs = [local_cost(30, :found(0, [first_finding]))]
  expect add_up(costs, 1, Set()).pay == [30]
  expect add_up(costs, 1, Set.of([first_finding])).pay == [0]
}
