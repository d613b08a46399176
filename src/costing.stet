// Checks a ledger line, and turns it into a cost, with its findings and the person whose pay it is.
import ./case { Case, LedgerLine }
import ./directory { Directory }
import ./disallowance { Audited }
import ./filing { Filed, PayeeFindings, whole_cost }
import ./findings { Reversed, Ruling }
import ./matching
import ./money { Money }
import ./problem { Problem }
import ./spending { Cost, Earner, Refund }
import ./validity { payee_ids }

// Whether these are the positions of all the people who are paid through this payee.
spec fn are_behind(case: Case, payee: Text, behind: Set<Int>) -> Bool {
  (every at in behind { 0 <= at < case.people.size }) and every at, person in case.people {
    behind.has(at) == validity.is_paid_through(case, payee, person.id)
  }
}

pub spec fn are_behind_payees(case: Case, behind_payees: [Set<Int>]) -> Bool {
  behind_payees.size == payee_ids(case).size
    and every at, behind in behind_payees { are_behind(case, payee_ids(case)[at], behind) }
}

proof fn behind_payee_decides_validity(case: Case, line: LedgerLine, behind: Set<Int>) {
  require validity.lists_each_payee_once(case), validity.has_valid_companies(case)
  require validity.is_payee(case, line.payee), are_behind(case, line.payee, behind)
  claim behind.is_empty() == validity.is_vendor(case, line.payee)
  claim if line.pay_for is none { validity.has_valid_earner(case, line) == (behind.size <= 1) }
}

// For each payee, the people who are paid through it. A vendor has none.
pub fn people_behind_payees(case: Case, directory: Directory) -> List<Set<Int>> {
  proved require validity.lists_each_payee_once(case)
  proved require directory.people.lists(case.people.map(person => Text(person.id)))
  claim succeeds == validity.has_valid_companies(case)
  claim if succeeds { are_behind_payees(case, result) }

  List.filled_by(case.people.size, person => Set.of([person]))
    + case.companies.map(
      company => Set.of(company.people.map(id => directory.find_person(id, company.id)))
    )
    + List.filled(case.vendors.size, Set<Int>())
}

// `owner` is the person whom the auditor found to own the payee, if there is one.
fn declared_earner(
  line: LedgerLine,
  behind_payee: Set<Int>,
  owner: Frozen<Ruling<Int>>?,
  directory: Directory,
) -> Earner {
  claim succeeds
    == if line.pay_for is some(id) {
      directory.people.positions.get(id) is some(person)
        and (behind_payee.is_empty() or behind_payee.has(person))
        and (if owner is some(found) { found.says == person })
    } else {
      behind_payee.size <= 1
    }

  if line.pay_for is some(id) {
    person = directory.find_person(id, line.id)

    // Otherwise one person's pay could be passed off as another's, and escape its cap.
    is_listed_as_anothers = not behind_payee.is_empty() and not behind_payee.has(person)
    is_found_to_be_anothers = owner is some(found) and found.says != person
    if is_listed_as_anothers or is_found_to_be_anothers {
      fail Problem.pay_for_outsider(line.id, id)
    }

    return :declared(person)
  }

  match behind_payee.keys() {
    [] => :nobody
    [person] => :declared(person)
    else => fail Problem.pay_not_attributed(line.id)
  }
}

fn refund_of(line: LedgerLine) -> Box<Refund>? {
  start = line.refunded_from else Money(0)
  if line.refunded > line.amount { fail Problem.refund_too_large(line.id) }
  if line.refunded > line.amount - start { fail Problem.refund_outside_cost(line.id) }
  if line.refunded == 0 { none } else { Box.of(Refund { start, end: start + line.refunded }) }
}

// The ledger line at this position, with its findings and the person whose pay it is.
pub fn line_cost(
  case: Case,
  directory: Directory,
  behind_payees: [Set<Int>],
  filed: Filed,
  at: Int,
) -> Cost {
  proved require validity.lists_each_payee_once(case), validity.has_valid_companies(case)
  proved require directory.lists(case), are_behind_payees(case, behind_payees)
  proved require filed.fits(case, case.findings), 0 <= at < case.ledger.size
  proved require filed.has_findings(case, case.findings.size), validity.has_valid_findings(case)
  claim never panics
  claim succeeds == validity.is_valid_line(case, case.ledger[at])
  claim if succeeds {
    result.audited.amount == case.ledger[at].amount and result.has_earners_among(case.people.size)
  }

  claim if succeeds {
    every reversed: Reversed {
      matching.has_same_cents(result, case.ledger[at], case, reversed)
    }
  }

  claim if succeeds {
    every reversed: Reversed {
      matching.has_same_earner(result, case.ledger[at], case, reversed)
    }
  }

  line = case.ledger[at]
  refund = refund_of(line)
  payee = directory.payees.find(line.payee, line.id)
  PayeeFindings { disallowed_by, owner } = filed.payees[payee]
  spans = filed.spans[at] + disallowed_by.map(finding => whole_cost(finding, line))
  proof behind_payee_decides_validity(case, line, behind_payees[payee])
  declared = declared_earner(line, behind_payees[payee], owner, directory)
  Cost {
    audited: Audited(line.amount, spans),
    refund,
    is_local: line.local,
    earner: if declared is :nobody and owner is some(found) { :found(found) } else { declared },
    attributed: findings.own_copy(filed.attributed[at]),
  }
}
