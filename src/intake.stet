// Checks a case, and turns it into books. Whatever would make the award a guess is refused.
import ./audit { Assertion, Books }
import ./case { Case, LedgerLine }
import ./directory { Directory, check_spellings_differ }
import ./disallowance { Audited }
import ./filing { Filed, PayeeFindings, file_findings, whole_cost }
import ./findings { Reversed, Ruling }
import ./matching
import ./money { Money, SignedMoney }
import ./problem { Problem }
import ./spending { Cost, Earner, Refund }
import ./validity { payee_ids }

part intake_proofs

pub fn check_bonuses(case: Case) {
  claim never panics
  claim succeeds == validity.lists_each_bonus_once(case)

  check_spellings_differ("bonus", case.award.bonuses.map(bonus => bonus.name))
}

// For each payee, the people who are paid through it. A vendor has none.
fn people_behind_payees(case: Case, directory: Directory) -> List<Set<Int>> {
  proved require validity.lists_each_record_once(case)
  proved require directory.people.lists(case.people.map(person => Text(person.id)))
  claim succeeds == validity.has_valid_companies(case)
  claim if succeeds { are_behind_payees(case, result) }

  List.filled_by(case.people.size, person => Set.of([person]))
    + case.companies.map(
      company => Set.of(company.people.map(id => directory.find_person(id, company.id)))
    )
    + List.filled(case.vendors.size, Set<Int>())
}

// `owner` is the person whom the auditor found to own the payee, if there is one.
fn declared_earner(
  line: LedgerLine,
  behind_payee: Set<Int>,
  owner: Frozen<Ruling<Int>>?,
  directory: Directory,
) -> Earner {
  claim succeeds
    == if line.pay_for is some(id) {
      directory.people.positions.get(id) is some(person)
        and (behind_payee.is_empty() or behind_payee.has(person))
        and (if owner is some(found) { found.says == person })
    } else {
      behind_payee.size <= 1
    }

  if line.pay_for is some(id) {
    person = directory.find_person(id, line.id)

    // Otherwise one person's pay could be passed off as another's, and escape its cap.
    is_listed_as_anothers = not behind_payee.is_empty() and not behind_payee.has(person)
    is_found_to_be_anothers = owner is some(found) and found.says != person
    if is_listed_as_anothers or is_found_to_be_anothers {
      fail Problem.pay_for_outsider(line.id, id)
    }

    return :declared(person)
  }

  match behind_payee.keys() {
    [] => :nobody
    [person] => :declared(person)
    else => fail Problem.pay_not_attributed(line.id)
  }
}

fn checked_total(of: Str, amounts: [Money]) -> Money {
  claim succeeds == (amounts.sum(amount => amount.units) <= Int.max_value())
  claim if succeeds { result == amounts.sum() }

  var total: SignedMoney = 0
  for amount in amounts {
    total = total.checked_add(amount) else fail Problem.total_too_large(of)
  }

  total
}

pub fn total_advanced(case: Case) -> Money {
  claim never panics
  claim succeeds == validity.has_valid_advances(case)
  claim if succeeds { result == case.advances.sum(advance => advance.amount) }

  check_spellings_differ("advance", case.advances.map(advance => Text(advance.id)))
  checked_total("advances", case.advances.map(advance => advance.amount))
}

fn refund_of(line: LedgerLine) -> Box<Refund>? {
  start = line.refunded_from else Money(0)
  if line.refunded > line.amount { fail Problem.refund_too_large(line.id) }
  if line.refunded > line.amount - start { fail Problem.refund_outside_cost(line.id) }
  if line.refunded == 0 { none } else { Box.of(Refund { start, end: start + line.refunded }) }
}

// The ledger line at this position, with its findings and the person whose pay it is.
fn line_cost(
  case: Case,
  directory: Directory,
  behind_payees: [Set<Int>],
  filed: Filed,
  at: Int,
) -> Cost {
  proved require validity.lists_each_record_once(case), validity.has_valid_companies(case)
  proved require directory.lists(case), are_behind_payees(case, behind_payees)
  proved require filed.fits(case, case.findings), 0 <= at < case.ledger.size
  proved require filed.has_findings(case, case.findings.size), validity.has_valid_findings(case)
  claim never panics
  claim succeeds
    == (validity.is_valid_line(case, case.ledger[at]) and validity.refund_fits(case.ledger[at]))
  claim if succeeds {
    result.audited.amount == case.ledger[at].amount and result.has_earners_among(case.people.size)
  }

  claim if succeeds {
    every reversed: Reversed {
      matching.has_same_cents(result, case.ledger[at], case, reversed)
    }
  }

  claim if succeeds {
    every reversed: Reversed {
      matching.has_same_earner(result, case.ledger[at], case, reversed)
    }
  }

  line = case.ledger[at]
  refund = refund_of(line)
  payee = directory.payees.find(line.payee, line.id)
  PayeeFindings { disallowed_by, owner } = filed.payees[payee]
  spans = filed.spans[at] + disallowed_by.map(finding => whole_cost(finding, line))
  proof behind_payee_decides_validity(case, line, behind_payees[payee])
  declared = declared_earner(line, behind_payees[payee], owner, directory)
  Cost {
    audited: Audited(line.amount, spans),
    refund,
    is_local: line.local,
    earner: if declared is :nobody and owner is some(found) { :found(found) } else { declared },
    attributed: filed.attributed[at],
  }
}

// Otherwise the auditor would take a person's pay to be disallowed, when it had all gone through
// someone else and none of it came off.
fn check_disallowed_payees(case: Case) {
  claim succeeds == validity.disallowed_payees_were_paid(case)

  paid = Set.of(case.ledger.map(line => Text(line.payee)))
  for finding in case.findings {
    if finding.effect is :disallow_payee(id) and not paid.has(id) {
      fail Problem.payee_not_paid(finding.id, id)
    }
  }
}

pub fn books(case: Case) -> Books {
  claim never panics
  claim succeeds == validity.has_valid_books(case)
  claim if succeeds { matching.always_match(result, case) }
  claim if succeeds { result.can_be_added_up() }

  // Every later sum is a part of this one, so none of them can overflow.
  _ = checked_total("ledger", case.ledger.map(line => line.amount))

  directory = Directory(case)
  behind_payees = people_behind_payees(case, directory)
  filed = file_findings(case, directory)

  var costs = List<Cost>()
  for at in 0..case.ledger.size {
    invariant costs.size == at
    invariant costs.sum(cost => cost.audited.amount.units)
      == case.ledger[..at].sum(line => line.amount.units)
    invariant every cost in costs { cost.has_earners_among(case.people.size) }
    invariant every done in 0..at {
      every reversed: Reversed {
        matching.has_same_cents(costs[done], case.ledger[done], case, reversed)
          and matching.has_same_earner(costs[done], case.ledger[done], case, reversed)
      }
    }

    costs.push(line_cost(case, directory, behind_payees, filed, at))
  }

  check_disallowed_payees(case)
  Books {
    people: List.filled_by(case.people.size, at => audit.Person {
      is_crew: case.people[at].role is :crew,
      residency: Assertion {
        is_claimed: case.people[at].resident,
        findings: filed.not_resident[at],
      },
      found_role: filed.roles[at],
    }),
    costs,
    rural_days: List.filled_by(case.shooting_days.size, at => Assertion {
      is_claimed: case.shooting_days[at].rural,
      findings: filed.not_rural[at],
    }),
  }
}
