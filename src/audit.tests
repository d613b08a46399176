import ./disallowance { Audited, Span }

const first_finding = FindingId(0)
const unchallenged = Assertion { is_claimed: true }
const challenged = Assertion { is_claimed: true, findings: [first_finding] }
const resident_crew = Person { listed_role: :crew, residency: unchallenged }

fn pay(person: Int, amount: Money, spans: [Span] = []) -> Cost {
  Cost { audited: Audited(amount, spans), is_local: true, earner: :declared(person) }
}

test "the cap applies to a person's total, and not to each payment" {
  books = Books { people: [resident_crew], costs: [pay(0, 80), pay(0, 70)], rural_days: [] }
  audited = audit(books, 100, Set())
  expect audited.figures.qualified_spend == 100 and audited.over_cap == 50
}

test "disallowing pay that was already over the cap costs nothing more" {
  costs = [pay(0, 150, [Span { finding: first_finding, start: 0, end: 30 }])]
  audited = audit(Books { people: [resident_crew], costs, rural_days: [] }, 100, Set())
  expect audited.spending.disallowed == 30 and audited.over_cap == 20
  expect audited.figures.qualified_spend == 100
}

test "a residency finding moves pay out of the residents' share, and cast aren't in it" {
  books = Books {
    people: [
      resident_crew,
      Person { listed_role: :crew, residency: challenged },
      Person { listed_role: :cast, residency: unchallenged },
    ],
    costs: [pay(0, 10), pay(1, 500), pay(2, 7)],
    rural_days: [],
  }

  expect audit(books, 100, Set()).figures
    == Figures { qualified_spend: 117, crew_pay: 110, resident_pay: 10, rural_days: 0 }
  expect audit(books, 100, Set.of([first_finding])).figures.resident_pay == 110
}

test "a day is rural if it was claimed and no finding says otherwise" {
  rural_days = [
    unchallenged,
    challenged,
    Assertion { is_claimed: false, findings: [first_finding] },
  ]
  books = Books { people: [], costs: [], rural_days }
  expect audit(books, 100, Set()).figures.rural_days == 1
  expect audit(books, 100, Set.of([first_finding])).figures.rural_days == 2
}
