// Checks a case, and turns it into books. Whatever would make the award a guess is refused.
import ./audit { Assertion, Books }
import ./case { Assignment, Attribution, Case, Finding, LedgerLine, Ownership, Part, Role }
import ./directory { Directory, check_ids_differ, check_spellings_differ }
import ./disallowance { Audited, Span }
import ./findings { FindingId, Reversed, Ruling, add_to_ruling, any_stands_spec }
import ./matching
import ./money { Money, SignedMoney }
import ./problem { Problem }
import ./rules
import ./spending { Cost, Earner, Refund }
import ./validity { payee_ids }

part intake_proofs

pub fn check_bonuses(case: Case) {
  claim never panics
  claim succeeds == validity.lists_each_bonus_once(case)

  check_spellings_differ("bonus", case.award.bonuses.map(bonus => bonus.name))
}

// For each payee, the people who are paid through it. A vendor has none.
fn people_behind_payees(case: Case, directory: Directory) -> List<Set<Int>> {
  proved require validity.lists_each_record_once(case)
  proved require directory.people.lists(case.people.map(person => Text(person.id)))
  claim succeeds == validity.has_valid_companies(case)
  claim if succeeds { are_behind_payees(case, result) }

  List.filled_by(case.people.size, person => Set.of([person]))
    + case.companies.map(
      company => Set.of(company.people.map(id => directory.find_person(id, company.id)))
    )
    + List.filled(case.vendors.size, Set<Int>())
}

// `owner` is the person whom the auditor found to own the payee, if there is one.
fn declared_earner(
  line: LedgerLine,
  behind_payee: Set<Int>,
  owner: Frozen<Ruling<Int>>?,
  directory: Directory,
) -> Earner {
  claim succeeds
    == if line.pay_for is some(id) {
      directory.people.positions.get(id) is some(person)
        and (behind_payee.is_empty() or behind_payee.has(person))
        and (if owner is some(found) { found.says == person })
    } else {
      behind_payee.size <= 1
    }

  if line.pay_for is some(id) {
    person = directory.find_person(id, line.id)

    // Otherwise one person's pay could be passed off as another's, and escape its cap.
    is_listed_as_anothers = not behind_payee.is_empty() and not behind_payee.has(person)
    is_found_to_be_anothers = owner is some(found) and found.says != person
    if is_listed_as_anothers or is_found_to_be_anothers {
      fail Problem.pay_for_outsider(line.id, id)
    }

    return :declared(person)
  }

  match behind_payee.keys() {
    [] => :nobody
    [person] => :declared(person)
    else => fail Problem.pay_not_attributed(line.id)
  }
}

fn checked_total(of: Str, amounts: [Money]) -> Money {
  claim succeeds == (amounts.sum(amount => amount.units) <= Int.max_value())
  claim if succeeds { result == amounts.sum() }

  var total: SignedMoney = 0
  for amount in amounts {
    total = total.checked_add(amount) else fail Problem.total_too_large(of)
  }

  total
}

pub fn total_advanced(case: Case) -> Money {
  claim never panics
  claim succeeds == validity.has_valid_advances(case)
  claim if succeeds { result == case.advances.sum(advance => advance.amount) }

  check_spellings_differ("advance", case.advances.map(advance => Text(advance.id)))
  checked_total("advances", case.advances.map(advance => advance.amount))
}

// What the findings say about one payee.
data PayeeFindings { disallowed_by: List<FindingId> = [], owner: Frozen<Ruling<Int>>? = none }

// The findings, sorted by what they're about. Each list is in the order of the case's own.
data Filed {
  costs: List<List<Span>>,
  attributed: List<Frozen<Ruling<Int?>>?>,  // For each cost.
  payees: List<PayeeFindings>,
  people: List<List<FindingId>>,
  roles: List<Frozen<Ruling<Role>>?>,  // For each person.
  days: List<List<FindingId>>,
}

fn whole_cost(finding: FindingId, line: LedgerLine) -> Span {
  Span { finding, start: 0, end: line.amount }
}

// Returns none if the part doesn't fit inside the cost.
fn part_of_cost(finding: FindingId, part: Part, line: LedgerLine) -> Span? {
  start = part.from else Money(0)
  if part.amount > line.amount - start { return none }
  Span { finding, start, end: start + part.amount }
}

// Two findings of 100 on one cost could remove 100 or 200, unless each says where it starts.
fn check_parts_are_placed(findings: [Finding]) {
  claim succeeds == validity.parts_are_placed(findings)

  var part_counts = Map<Text, Int>()
  for at, finding in findings {
    invariant every cost: Text {
      (part_counts.get(cost) else 0) == validity.count_parts(findings[..at], cost)
    }

    if finding.effect is :disallow_part(part) { part_counts.increment(part.cost) }
  }

  for finding in findings {
    if finding.effect is :disallow_part(part) and part.from is none and part_counts[part.cost] > 1 {
      fail Problem.part_not_placed(finding.id, part.cost)
    }
  }
}

// A refund of 100 and a finding of 100 on one cost are in the same doubt.
fn check_refunds_are_placed(case: Case, directory: Directory) {
  proved require directory.lists(case)
  proved require every finding in case.findings { validity.is_valid_effect(case, finding.effect) }
  claim succeeds == validity.refunds_are_placed(case)

  for finding in case.findings {
    :disallow_part(part) = finding.effect else continue
    line = case.ledger[directory.costs.find(part.cost, finding.id)]
    if 0 < line.refunded < line.amount and (line.refunded_from is none or part.from is none) {
      unplaced = case.findings.filter(other => {
        other.effect is :disallow_part(named) and named.cost == line.id and named.from is none
      })

      ids = unplaced.map(other => Text(other.id))
      fail Problem.refund_not_placed(line.id, line.refunded_from is none, ids)
    }
  }
}

// Files the finding at this position, after all those before it.
fn Filed.add(edit self, case: Case, directory: Directory, at: Int) {
  proved require directory.lists(case), 0 <= at < case.findings.size
  proved require @fits(case, case.findings[..at]), @has_findings(case, at)
  claim if succeeds { validity.is_valid_effect(case, case.findings[at].effect) }
  claim if fails {
    not validity.is_valid_effect(case, case.findings[at].effect)
      or not validity.owners_agree(case.findings)
      or not validity.attributions_agree(case.findings)
      or not validity.roles_agree(case.findings)
  }

  claim if succeeds { @fits(case, case.findings[..at + 1]) }
  claim if succeeds { @has_costs(case, at + 1) }
  claim if succeeds { @has_payees(case, at + 1) }
  claim if succeeds { @has_owners(case, at + 1) }
  claim if succeeds { @has_attributions(case, at + 1) }
  claim if succeeds { @has_people(case, at + 1) }
  claim if succeeds { @has_roles(case, at + 1) }
  claim if succeeds { @has_days(case, at + 1) }

  Finding { id: name, effect, .. } = case.findings[at]
  finding = FindingId(at)
  match effect {
    :disallow_cost(id) => {
      cost = directory.costs.find(id, name)
      @costs[cost].push(whole_cost(finding, case.ledger[cost]))
    }
    :disallow_part(part) => {
      cost = directory.costs.find(part.cost, name)
      span = part_of_cost(finding, part, case.ledger[cost])
        else fail Problem.part_outside_cost(name, part.cost)
      @costs[cost].push(span)
    }
    :disallow_payee(id) => @payees[directory.payees.find(id, name)].disallowed_by.push(finding)
    :owned_by(Ownership { vendor, person }) => {
      edit payee = @payees[directory.find_vendor(vendor, name)]
      if not add_to_ruling(edit payee.owner, finding, directory.find_person(person, name)) {
        fail Problem.two_owners(vendor)
      }
    }
    :pay_of(Attribution { cost, person }) => {
      edit attributed = @attributed[directory.costs.find(cost, name)]
      if not add_to_ruling(edit attributed, finding, some(directory.find_person(person, name))) {
        if attributed is some(ruling) and ruling.says is none { fail Problem.pay_and_not_pay(cost) }
        fail Problem.two_earners(cost)
      }
    }
    :not_pay(cost) => {
      edit attributed = @attributed[directory.costs.find(cost, name)]
      if not add_to_ruling(edit attributed, finding, none) { fail Problem.pay_and_not_pay(cost) }
    }
    :role_of(Assignment { person, role }) => {
      edit found_role = @roles[directory.find_person(person, name)]
      if not add_to_ruling(edit found_role, finding, role) { fail Problem.two_roles(person) }
    }
    :not_resident(id) => @people[directory.find_person(id, name)].push(finding)
    :not_rural(date) => @days[directory.days.find("{date}", name)].push(finding)
  }
}

fn file_findings(case: Case, directory: Directory) -> Filed {
  proved require directory.lists(case)
  claim succeeds == validity.has_valid_findings(case)
  claim if succeeds {
    result.fits(case, case.findings) and result.has_findings(case, case.findings.size)
  }

  check_ids_differ("finding", case.findings.map(finding => Text(finding.id)))

  var filed = Filed {
    costs: List.filled(case.ledger.size, List<Span>()),
    attributed: List.filled(case.ledger.size, none),
    payees: List.filled(directory.payees.positions.size, PayeeFindings {}),
    people: List.filled(case.people.size, List<FindingId>()),
    roles: List.filled(case.people.size, none),
    days: List.filled(case.shooting_days.size, List<FindingId>()),
  }

  for at in 0..case.findings.size {
    invariant filed.fits(case, case.findings[..at]), filed.has_findings(case, at)
    invariant every done in 0..at { validity.is_valid_effect(case, case.findings[done].effect) }

    filed.add(case, directory, at)
  }

  // A part with no `from` can fail both checks. The refund's goes first, since its refusal lists
  // all that the line is missing, and the other names only one finding.
  check_refunds_are_placed(case, directory)
  check_parts_are_placed(case.findings)
  filed
}

fn refund_of(line: LedgerLine) -> Box<Refund>? {
  start = line.refunded_from else Money(0)
  if line.refunded > line.amount { fail Problem.refund_too_large(line.id) }
  if line.refunded > line.amount - start { fail Problem.refund_outside_cost(line.id) }
  if line.refunded == 0 { none } else { Box.of(Refund { start, end: start + line.refunded }) }
}

// The ledger line at this position, with its findings and the person whose pay it is.
fn line_cost(
  case: Case,
  directory: Directory,
  behind_payees: [Set<Int>],
  filed: Filed,
  at: Int,
) -> Cost {
  proved require validity.lists_each_record_once(case), validity.has_valid_companies(case)
  proved require directory.lists(case), are_behind_payees(case, behind_payees)
  proved require filed.fits(case, case.findings), 0 <= at < case.ledger.size
  proved require filed.has_findings(case, case.findings.size), validity.has_valid_findings(case)
  claim never panics
  claim succeeds
    == (validity.is_valid_line(case, case.ledger[at]) and validity.refund_fits(case.ledger[at]))
  claim if succeeds {
    result.audited.amount == case.ledger[at].amount and result.has_earners_among(case.people.size)
  }

  claim if succeeds {
    every reversed: Reversed {
      matching.has_same_cents(result, case.ledger[at], case, reversed)
    }
  }

  claim if succeeds {
    every reversed: Reversed {
      matching.has_same_earner(result, case.ledger[at], case, reversed)
    }
  }

  line = case.ledger[at]
  refund = refund_of(line)
  payee = directory.payees.find(line.payee, line.id)
  PayeeFindings { disallowed_by, owner } = filed.payees[payee]
  spans = filed.costs[at] + disallowed_by.map(finding => whole_cost(finding, line))
  proof behind_payee_decides_validity(case, line, behind_payees[payee])
  declared = declared_earner(line, behind_payees[payee], owner, directory)
  Cost {
    audited: Audited(line.amount, spans),
    refund,
    is_local: line.local,
    earner: if declared is :nobody and owner is some(found) { :found(found) } else { declared },
    attributed: filed.attributed[at],
  }
}

// Otherwise the auditor would take a person's pay to be disallowed, when it had all gone through
// someone else and none of it came off.
fn check_disallowed_payees(case: Case) {
  claim succeeds == validity.disallowed_payees_were_paid(case)

  paid = Set.of(case.ledger.map(line => Text(line.payee)))
  for finding in case.findings {
    if finding.effect is :disallow_payee(id) and not paid.has(id) {
      fail Problem.payee_not_paid(finding.id, id)
    }
  }
}

pub fn books(case: Case) -> Books {
  claim never panics
  claim succeeds == validity.has_valid_books(case)
  claim if succeeds { matching.always_match(result, case) }
  claim if succeeds { result.can_be_added_up() }

  // Every later sum is a part of this one, so none of them can overflow.
  _ = checked_total("ledger", case.ledger.map(line => line.amount))

  directory = Directory(case)
  behind_payees = people_behind_payees(case, directory)
  filed = file_findings(case, directory)

  var costs = List<Cost>()
  for at in 0..case.ledger.size {
    invariant costs.size == at
    invariant costs.sum(cost => cost.audited.amount.units)
      == case.ledger[..at].sum(line => line.amount.units)
    invariant every cost in costs { cost.has_earners_among(case.people.size) }
    invariant every done in 0..at {
      every reversed: Reversed {
        matching.has_same_cents(costs[done], case.ledger[done], case, reversed)
          and matching.has_same_earner(costs[done], case.ledger[done], case, reversed)
      }
    }

    costs.push(line_cost(case, directory, behind_payees, filed, at))
  }

  check_disallowed_payees(case)
  Books {
    people: List.filled_by(case.people.size, at => audit.Person {
      is_crew: case.people[at].role is :crew,
      residency: Assertion { is_claimed: case.people[at].resident, findings: filed.people[at] },
      found_role: filed.roles[at],
    }),
    costs,
    rural_days: List.filled_by(case.shooting_days.size, at => Assertion {
      is_claimed: case.shooting_days[at].rural,
      findings: filed.days[at],
    }),
  }
}
