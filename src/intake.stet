// Checks a case, and turns it into books. Whatever would make the award a guess is refused.
import ./audit { Assertion, Books }
import ./case { Case }
import ./costing
import ./directory { Directory, check_spellings_differ }
import ./filing
import ./findings { Reversed }
import ./grounds
import ./matching
import ./money { Money, SignedMoney }
import ./problem { Problem }
import ./spending { Cost }
import ./validity

fn checked_total(of: Str, amounts: [Money]) -> Money {
  claim succeeds == (amounts.sum(amount => amount.units) <= Int.max_value())
  claim if succeeds { result == amounts.sum() }

  var total: SignedMoney = 0
  for amount in amounts {
    total = total.checked_add(amount) else fail Problem.total_too_large(of)
  }

  total
}

fn total_advanced(case: Case) -> Money {
  claim never panics
  claim succeeds == validity.has_valid_advances(case)
  claim if succeeds { result == case.advances.sum(advance => advance.amount) }

  check_spellings_differ("advance", case.advances.map(advance => Text(advance.id)))
  checked_total("advances", case.advances.map(advance => advance.amount))
}

// Otherwise the auditor would take a person's pay to be disallowed, when it had all gone through
// someone else and none of it came off.
fn check_disallowed_payees(case: Case) {
  claim succeeds == validity.disallowed_payees_were_paid(case)

  paid = Set.of(case.ledger.map(line => Text(line.payee)))
  for finding in case.findings {
    if finding.effect is :disallow_payee(id) and not paid.has(id) {
      fail Problem.payee_not_paid(finding.id, id)
    }
  }
}

fn books(case: Case) -> Books {
  claim never panics
  claim succeeds == validity.has_valid_books(case)
  claim if succeeds { matching.always_match(result, case) }
  claim if succeeds { result.can_be_added_up() }

  // Every later sum is a part of this one, so none of them can overflow.
  _ = checked_total("ledger", case.ledger.map(line => line.amount))

  directory = Directory(case)
  behind_payees = costing.people_behind_payees(case, directory)
  filed = filing.file_findings(case, directory)

  var costs = List<Cost>()
  for at in 0..case.ledger.size {
    invariant costs.size == at
    invariant costs.sum(cost => cost.audited.amount.units)
      == case.ledger[..at].sum(line => line.amount.units)
    invariant every cost in costs { cost.has_earners_among(case.people.size) }
    invariant every done in 0..at {
      every reversed: Reversed {
        matching.has_same_cents(costs[done], case.ledger[done], case, reversed)
          and matching.has_same_earner(costs[done], case.ledger[done], case, reversed)
      }
    }

    costs.push(costing.line_cost(case, directory, behind_payees, filed, at))
  }

  check_disallowed_payees(case)
  Books {
    people: List.filled_by(case.people.size, at => audit.Person {
      listed_role: case.people[at].role,
      residency: Assertion {
        is_claimed: case.people[at].resident,
        findings: filed.not_resident[at],
      },
      found_role: findings.own_copy(filed.roles[at]),
    }),
    costs,
    rural_days: List.filled_by(case.shooting_days.size, at => Assertion {
      is_claimed: case.shooting_days[at].rural,
      findings: filed.not_rural[at],
    }),
  }
}

fn check_bonuses(case: Case) {
  claim never panics
  claim succeeds == validity.spells_each_bonus_one_way(case)

  check_spellings_differ("bonus", case.award.bonuses.map(bonus => bonus.name))
}

// What's worked out in checking a case.
pub data Checked { books: Books, advanced: Money }

// Runs every check. A case with several faults is refused for the first that's found, so the order
// here and in `books` decides what its user is told.
pub fn check(case: Case) -> Checked {
  claim never panics
  claim succeeds == validity.is_valid(case)
  claim if succeeds {
    matching.always_match(result.books, case) and result.books.can_be_added_up()
  }

  claim if succeeds {
    result.advanced == case.advances.sum(advance => advance.amount)
  }

  checked = Checked { books: books(case), advanced: total_advanced(case) }
  check_bonuses(case)
  grounds.check(case)
  checked
}
