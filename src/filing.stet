// Checks the auditor's findings, and files each under the payee, cost, person or day that it's
// about.
import ./case { Assignment, Attribution, Case, Finding, LedgerLine, Ownership, Part, Role }
import ./directory { Directory, check_ids_differ }
import ./disallowance { Span }
import ./findings { FindingId, Reversed, Ruling, add_to_ruling, any_stands_spec }
import ./matching
import ./money { Money }
import ./problem { Problem }
import ./rules
import ./validity { payee_ids }

part filing_proofs

// What the findings say about one payee.
pub data PayeeFindings { disallowed_by: List<FindingId> = [], owner: Frozen<Ruling<Int>>? = none }

// The findings, sorted by what they're about. Each list is in the order of the case's own.
pub data Filed {
  payees: List<PayeeFindings>,

  // For each cost.
  spans: List<List<Span>>,
  attributed: List<Frozen<Ruling<Int?>>?>,

  // For each person.
  not_resident: List<List<FindingId>>,
  roles: List<Frozen<Ruling<Role>>?>,

  // For each shooting day.
  not_rural: List<List<FindingId>>,
}

pub fn whole_cost(finding: FindingId, line: LedgerLine) -> Span {
  Span { finding, start: 0, end: line.amount }
}

// Returns none if the part doesn't fit inside the cost.
fn part_of_cost(finding: FindingId, part: Part, line: LedgerLine) -> Span? {
  start = part.from else Money(0)
  if part.amount > line.amount - start { return none }
  Span { finding, start, end: start + part.amount }
}

// Two findings of 100 on one cost could remove 100 or 200, unless each says where it starts.
fn check_parts_are_placed(findings: [Finding]) {
  claim succeeds == validity.parts_are_placed(findings)

  var part_counts = Map<Text, Int>()
  for at, finding in findings {
    invariant every cost: Text {
      (part_counts.get(cost) else 0) == validity.count_parts(findings[..at], cost)
    }

    if finding.effect is :disallow_part(part) { part_counts.increment(part.cost) }
  }

  for finding in findings {
    if finding.effect is :disallow_part(part) and part.from is none and part_counts[part.cost] > 1 {
      fail Problem.part_not_placed(finding.id, part.cost)
    }
  }
}

// A refund of 100 and a finding of 100 on one cost are in the same doubt.
fn check_refunds_are_placed(case: Case, directory: Directory) {
  proved require directory.lists(case)
  proved require every finding in case.findings { validity.is_valid_effect(case, finding.effect) }
  claim succeeds == validity.refunds_are_placed(case)

  for finding in case.findings {
    :disallow_part(part) = finding.effect else continue
    line = case.ledger[directory.costs.find(part.cost, finding.id)]
    if 0 < line.refunded < line.amount and (line.refunded_from is none or part.from is none) {
      unplaced = case.findings.filter(other => {
        other.effect is :disallow_part(named) and named.cost == line.id and named.from is none
      })

      ids = unplaced.map(other => Text(other.id))
      fail Problem.refund_not_placed(line.id, line.refunded_from is none, ids)
    }
  }
}

// Files the finding at this position, after all those before it.
fn Filed.add(edit self, case: Case, directory: Directory, at: Int) {
  proved require directory.lists(case), 0 <= at < case.findings.size
  proved require @fits(case, case.findings[..at]), @has_findings(case, at)
  claim if succeeds { validity.is_valid_effect(case, case.findings[at].effect) }
  claim if fails {
    not validity.is_valid_effect(case, case.findings[at].effect)
      or not validity.owners_agree(case.findings)
      or not validity.attributions_agree(case.findings)
      or not validity.roles_agree(case.findings)
  }

  claim if succeeds { @fits(case, case.findings[..at + 1]) }
  claim if succeeds { @has_spans(case, at + 1) }
  claim if succeeds { @has_payees(case, at + 1) }
  claim if succeeds { @has_owners(case, at + 1) }
  claim if succeeds { @has_attributions(case, at + 1) }
  claim if succeeds { @has_residency(case, at + 1) }
  claim if succeeds { @has_roles(case, at + 1) }
  claim if succeeds { @has_rural_days(case, at + 1) }

  Finding { id: name, effect, .. } = case.findings[at]
  finding = FindingId(at)
  match effect {
    :disallow_cost(id) => {
      cost = directory.costs.find(id, name)
      @spans[cost].push(whole_cost(finding, case.ledger[cost]))
    }
    :disallow_part(part) => {
      cost = directory.costs.find(part.cost, name)
      span = part_of_cost(finding, part, case.ledger[cost])
        else fail Problem.part_outside_cost(name, part.cost)
      @spans[cost].push(span)
    }
    :disallow_payee(id) => @payees[directory.payees.find(id, name)].disallowed_by.push(finding)
    :owned_by(Ownership { vendor, person }) => {
      edit payee = @payees[directory.find_vendor(vendor, name)]
      if not add_to_ruling(edit payee.owner, finding, directory.find_person(person, name)) {
        fail Problem.two_owners(vendor)
      }
    }
    :pay_of(Attribution { cost, person }) => {
      edit attributed = @attributed[directory.costs.find(cost, name)]
      if not add_to_ruling(edit attributed, finding, some(directory.find_person(person, name))) {
        if attributed is some(ruling) and ruling.says is none { fail Problem.pay_and_not_pay(cost) }
        fail Problem.two_earners(cost)
      }
    }
    :not_pay(cost) => {
      edit attributed = @attributed[directory.costs.find(cost, name)]
      if not add_to_ruling(edit attributed, finding, none) { fail Problem.pay_and_not_pay(cost) }
    }
    :role_of(Assignment { person, role }) => {
      edit found_role = @roles[directory.find_person(person, name)]
      if not add_to_ruling(edit found_role, finding, role) { fail Problem.two_roles(person) }
    }
    :not_resident(id) => @not_resident[directory.find_person(id, name)].push(finding)
    :not_rural(date) => @not_rural[directory.days.find("{date}", name)].push(finding)
  }
}

pub fn file_findings(case: Case, directory: Directory) -> Filed {
  proved require directory.lists(case)
  claim succeeds == validity.has_valid_findings(case)
  claim if succeeds {
    result.fits(case, case.findings) and result.has_findings(case, case.findings.size)
  }

  check_ids_differ("finding", case.findings.map(finding => Text(finding.id)))

  var filed = Filed {
    payees: List.filled(directory.payees.positions.size, PayeeFindings {}),
    spans: List.filled(case.ledger.size, List<Span>()),
    attributed: List.filled(case.ledger.size, none),
    not_resident: List.filled(case.people.size, List<FindingId>()),
    roles: List.filled(case.people.size, none),
    not_rural: List.filled(case.shooting_days.size, List<FindingId>()),
  }

  for at in 0..case.findings.size {
    invariant filed.fits(case, case.findings[..at]), filed.has_findings(case, at)
    invariant every done in 0..at { validity.is_valid_effect(case, case.findings[done].effect) }

    filed.add(case, directory, at)
  }

  // A part with no `from` can fail both checks. The refund's goes first, since its refusal lists
  // all that the line is missing, and the other names only one finding.
  check_refunds_are_placed(case, directory)
  check_parts_are_placed(case.findings)
  filed
}
