// What it means for books, which refer to things by position, to say the same as a case.
import ./audit { Books }
import ./case { Case, Finding, LedgerLine }
import ./findings { FindingId, Reversed }
import ./rules
import ./spending { Cost }

// Those of the case's first `count` findings that aren't reversed.
pub spec fn standing(case: Case, count: Int, reversed: Reversed) -> [Finding] {
  claim every finding in result {
    any listed in case.findings { identical(listed, finding) }
  }

  if not 0 < count <= case.findings.size { return [] }
  earlier = standing(case, count - 1, reversed)
  if reversed.has(FindingId(count - 1)) { earlier } else { earlier + [case.findings[count - 1]] }
}

pub spec fn in_force(case: Case, reversed: Reversed) -> [Finding] {
  standing(case, case.findings.size, reversed)
}

pub spec fn has_same_cents(cost: Cost, line: LedgerLine, case: Case, reversed: Reversed) -> Bool {
  cost.audited.amount == line.amount
    and cost.is_local == line.local
    and every cent in 0..line.amount.units {
      cost.audited.is_disallowed(reversed, cent)
          == rules.is_disallowed(in_force(case, reversed), line, cent)
        and cost.is_refunded(cent) == rules.is_refunded(line, cent)
    }
}

pub spec fn has_same_earner(cost: Cost, line: LedgerLine, case: Case, reversed: Reversed) -> Bool {
  (if cost.person_spec(reversed) is some(at) { 0 <= at < case.people.size })
    and every at, person in case.people {
      (cost.person_spec(reversed) == at)
        == rules.is_pay_of(case, in_force(case, reversed), line, person.id)
    }
}

pub spec fn has_same_costs(books: Books, case: Case, reversed: Reversed) -> Bool {
  books.costs.size == case.ledger.size and every at, line in case.ledger {
    has_same_cents(books.costs[at], line, case, reversed)
      and has_same_earner(books.costs[at], line, case, reversed)
  }
}

pub spec fn has_same_people(books: Books, case: Case, reversed: Reversed) -> Bool {
  books.people.size == case.people.size and every at, person in case.people {
    books.people[at].is_in_crew_test_spec(reversed)
        == rules.is_crew(in_force(case, reversed), person)
      and books.people[at].residency.holds_spec(reversed)
        == rules.is_resident(in_force(case, reversed), person)
  }
}

pub spec fn has_same_days(books: Books, case: Case, reversed: Reversed) -> Bool {
  books.rural_days.size == case.shooting_days.size and every at, day in case.shooting_days {
    books.rural_days[at].holds_spec(reversed) == rules.is_rural(in_force(case, reversed), day)
  }
}

pub spec fn matches(books: Books, case: Case, reversed: Reversed) -> Bool {
  has_same_costs(books, case, reversed)
    and has_same_people(books, case, reversed)
    and has_same_days(books, case, reversed)
}

pub spec fn always_match(books: Books, case: Case) -> Bool {
  every reversed: Reversed { matches(books, case, reversed) }
}

pub proof fn nothing_reversed(case: Case, count: Int, reversed: Reversed) {
  require 0 <= count <= case.findings.size, reversed.is_empty()
  claim identical(standing(case, count, reversed), case.findings[..count])

  if count > 0 { nothing_reversed(case, count - 1, reversed) }
}

pub proof fn one_reversed(case: Case, count: Int, reversed: Reversed, at: Int) {
  require 0 <= count <= case.findings.size, 0 <= at
  require every other in 0..count { reversed.has(FindingId(other)) == (other == at) }

  spec first = case.findings[..count]
  claim identical(
    standing(case, count, reversed),
    if at < count { first.without(at) } else { first },
  )

  if count > 0 { one_reversed(case, count - 1, reversed, at) }
}

pub proof fn disputed_reversed(case: Case, count: Int, reversed: Reversed) {
  require 0 <= count <= case.findings.size
  require every at, finding in case.findings { reversed.has(FindingId(at)) == finding.disputed }
  claim identical(
    standing(case, count, reversed),
    case.findings[..count].filter(finding => not finding.disputed),
  )

  if count > 0 { disputed_reversed(case, count - 1, reversed) }
}

proof fn line_agrees(cost: Cost, line: LedgerLine, case: Case, reversed: Reversed) {
  require has_same_cents(cost, line, case, reversed), has_same_earner(cost, line, case, reversed)

  spec findings = in_force(case, reversed)
  claim cost.audited.disallowed_cents(reversed) == rules.disallowed_cents(findings, line)
  claim cost.allowed_cents(reversed) == rules.allowed_cents(findings, line)
  claim (cost.person_spec(reversed) is not none)
    == case.people.any(person => rules.is_pay_of(case, findings, line, person.id))

  if cost.person_spec(reversed) is some(at) {
    prove rules.is_pay_of(case, findings, line, case.people[at].id)
  }
}

// Books that match a case add up to what the case does.
pub proof fn spending_agrees(books: Books, case: Case, reversed: Reversed) {
  require has_same_costs(books, case, reversed)

  spec findings = in_force(case, reversed)
  claim books.costs.sum(cost => if cost.is_local { cost.audited.amount.units } else { 0 })
    == rules.local_spend(case)
  claim books.costs.sum(cost => if cost.is_local { cost.refunded_cents(reversed) } else { 0 })
    == rules.refunded(case, findings)
  claim books.costs.sum(cost => if cost.is_local {
    cost.audited.disallowed_cents(reversed)
  } else {
    0
  }) == rules.disallowed(case, findings)

  claim spending.cents_earned(books.costs, reversed, none) == rules.other_spend(case, findings)
  claim every at, person in case.people {
    spending.cents_earned(books.costs, reversed, at) == rules.pay(case, findings, person)
  }

  prove every at, line in case.ledger {
    cost = books.costs[at]
    cost.audited.disallowed_cents(reversed) == rules.disallowed_cents(findings, line)
      and cost.allowed_cents(reversed) == rules.allowed_cents(findings, line)
      and (cost.person_spec(reversed) is not none)
        == case.people.any(person => rules.is_pay_of(case, findings, line, person.id))
  } by {
    line_agrees(books.costs[at], line, case, reversed)
  }
}

pub proof fn figures_agree(books: Books, case: Case, reversed: Reversed) {
  require matches(books, case, reversed)
  claim audit.figures(books, case.award.pay_cap, reversed)
    == rules.figures(case, in_force(case, reversed))

  spending_agrees(books, case, reversed)
}
