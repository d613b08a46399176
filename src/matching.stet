// What it means for books, which refer to things by position, to say the same as a case.
import ./audit { Books }
import ./case { Case, Finding, LedgerLine }
import ./findings { FindingId, Reversed }
import ./rules
import ./spending { Cost }

// Those of the case's first `count` findings that aren't reversed.
pub spec fn standing(case: Case, count: Int, reversed: Reversed) -> [Finding] {
  claim every finding in result {
    any listed in case.findings { identical(listed, finding) }
  }

  if not 0 < count <= case.findings.size { return [] }
  earlier = standing(case, count - 1, reversed)
  if reversed.has(FindingId(count - 1)) { earlier } else { earlier + [case.findings[count - 1]] }
}

pub spec fn in_force(case: Case, reversed: Reversed) -> [Finding] {
  standing(case, case.findings.size, reversed)
}

pub spec fn has_same_cents(cost: Cost, line: LedgerLine, case: Case, reversed: Reversed) -> Bool {
  cost.audited.amount == line.amount
    and cost.is_local == line.local
    and every cent in 0..line.amount.units {
      cost.audited.is_disallowed(reversed, cent)
        == rules.is_disallowed(in_force(case, reversed), line, cent)
    }
}

pub spec fn has_same_earner(cost: Cost, line: LedgerLine, case: Case, reversed: Reversed) -> Bool {
  (if cost.earned_by(reversed) is some(at) { 0 <= at < case.people.size })
    and every at, person in case.people {
      (cost.earned_by(reversed) == at)
        == rules.is_pay_of(case, in_force(case, reversed), line, person.id)
    }
}

pub spec fn has_same_costs(books: Books, case: Case, reversed: Reversed) -> Bool {
  books.costs.size == case.ledger.size and every at, line in case.ledger {
    has_same_cents(books.costs[at], line, case, reversed)
      and has_same_earner(books.costs[at], line, case, reversed)
  }
}

pub spec fn has_same_people(books: Books, case: Case, reversed: Reversed) -> Bool {
  books.people.size == case.people.size and every at, person in case.people {
    books.people[at].is_crew == (person.role is :crew)
      and books.people[at].residency.is_upheld(reversed)
        == rules.is_resident(in_force(case, reversed), person)
  }
}

pub spec fn has_same_days(books: Books, case: Case, reversed: Reversed) -> Bool {
  books.rural_days.size == case.shooting_days.size and every at, day in case.shooting_days {
    books.rural_days[at].is_upheld(reversed) == rules.is_rural(in_force(case, reversed), day)
  }
}

pub spec fn matches(books: Books, case: Case, reversed: Reversed) -> Bool {
  has_same_costs(books, case, reversed)
    and has_same_people(books, case, reversed)
    and has_same_days(books, case, reversed)
}
