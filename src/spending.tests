import ./disallowance { Span }
import ./findings { FindingId }

const first_finding = FindingId(0)

fn local_cost(amount: Money, earner: Earner) -> Cost {
  Cost { audited: Audited(amount, []), is_local: true, earner }
}

test "a person's payments are gathered, and other costs are kept apart" {
  costs = [local_cost(30, :declared(1)), local_cost(7, :nobody), local_cost(50, :declared(1))]
  expect add_up(costs, 2, Set())
    == Spending { local_spend: 87, refunded: 0, disallowed: 0, pay: [0, 80], other_spend: 7 }
}

test "a finding removes nothing more from a cost that isn't local" {
  audited = Audited(100, [Span { finding: first_finding, start: 0, end: 40 }])
  costs = [true, false].map(is_local => Cost { audited, is_local, earner: :declared(0) })
  expect add_up(costs, 1, Set())
    == Spending { local_spend: 100, refunded: 0, disallowed: 40, pay: [60], other_spend: 0 }
}

test "a vendor's fees are its owner's pay only while the finding stands" {
  costs = [local_cost(30, :found(Frozen.of(Ruling { says: 0, first: first_finding })))]
  expect add_up(costs, 1, Set()).pay == [30]
  expect add_up(costs, 1, Set.of([first_finding])).pay == [0]
}

fn first(amount: Money) -> Box<Refund> { Box.of(Refund { start: 0, end: amount }) }

test "a refund comes off the pay or the other spend that it was, if that's local" {
  costs = [
    Cost { ..local_cost(30, :declared(0)), refund: first(10) },
    Cost { ..local_cost(7, :nobody), refund: first(7) },
    Cost { ..local_cost(50, :declared(0)), refund: first(5), is_local: false },
  ]

  expect add_up(costs, 1, Set())
    == Spending { local_spend: 37, refunded: 17, disallowed: 0, pay: [20], other_spend: 0 }
}

fn with_refund_of_20(start: Money, end: Money) -> Cost {
  audited = Audited(100, [Span { finding: first_finding, start, end }])
  Cost { audited, refund: first(20), is_local: true, earner: :nobody }
}

test "a refund and a disallowed part both come off, if they don't overlap" {
  start = each(Money(20), Money(35), Money(70))
  expect with_refund_of_20(start, start + 30).split(Set())
    == Split { disallowed: 30, refunded: 20, allowed: 50 }
}

test "a refund takes only what the findings leave, and stays when they're reversed" {
  expect with_refund_of_20(0, 30).split(Set()) == Split { disallowed: 30, refunded: 0, allowed: 70 }
  expect with_refund_of_20(10, 100).split(Set())
    == Split { disallowed: 90, refunded: 10, allowed: 0 }
  expect with_refund_of_20(0, 100).split(Set())
    == Split { disallowed: 100, refunded: 0, allowed: 0 }
  expect with_refund_of_20(0, 100).split(Set.of([first_finding]))
    == Split { disallowed: 0, refunded: 20, allowed: 80 }
}
