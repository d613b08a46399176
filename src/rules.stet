// What a valid case comes to, in terms of its own ledger lines, payees and findings. Only claims
// use this, so it's as slow and plain as it can be. Each rule takes the findings that are in force.
import ./award { ExactFigures }
import ./case { Case, Effect, Finding, LedgerLine, Person, ShootingDay }
import ./money { Money }
import ./validity

// A line's cents are numbered from 0.
pub spec fn names_cent(effect: Effect, line: LedgerLine, cent: Int) -> Bool {
  match effect {
    :disallow_cost(id) => id == line.id
    :disallow_payee(id) => id == line.payee
    :disallow_part(part) =>
      part.cost == line.id and 0 <= cent - (part.from else Money(0)).units < part.amount.units
    :owned_by(_) | :pay_of(_) | :not_pay(_) | :role_of(_) | :not_resident(_) | :not_rural(_) =>
      false
  }
}

pub spec fn is_disallowed(findings: [Finding], line: LedgerLine, cent: Int) -> Bool {
  any finding in findings { names_cent(finding.effect, line, cent) }
}

pub spec fn is_refunded(line: LedgerLine, cent: Int) -> Bool {
  0 <= cent - (line.refunded_from else Money(0)).units < line.refunded.units
}

pub spec fn owns(findings: [Finding], person: Text, vendor: Text) -> Bool {
  any finding in findings {
    finding.effect is :owned_by(owned) and owned.vendor == vendor and owned.person == person
  }
}

// Every way in which a line can be a person's pay. A finding on the line itself beats the rest.
pub spec fn is_pay_of(case: Case, findings: [Finding], line: LedgerLine, person: Text) -> Bool {
  if any finding in findings { finding.effect is :not_pay(id) and id == line.id } { return false }
  if any finding in findings { finding.effect is :pay_of(said) and said.cost == line.id } {
    return any finding in findings {
      finding.effect is :pay_of(said) and said.cost == line.id and said.person == person
    }
  }

  if line.pay_for is some(id) { return id == person }
  validity.is_paid_through(case, line.payee, person) or owns(findings, person, line.payee)
}

// A finding on a person's role beats the listed one.
pub spec fn is_crew(findings: [Finding], person: Person) -> Bool {
  if any finding in findings {
    finding.effect is :role_of(said) and said.person == person.id
  } {
    return any finding in findings {
      finding.effect is :role_of(said) and said.person == person.id and said.role is :crew
    }
  }

  person.role is :crew
}

pub spec fn is_resident(findings: [Finding], person: Person) -> Bool {
  person.resident and not any finding in findings { finding.effect == :not_resident(person.id) }
}

pub spec fn is_rural(findings: [Finding], day: ShootingDay) -> Bool {
  day.rural and not any finding in findings { finding.effect == :not_rural(day.date) }
}

// The amounts below are in cents. A cent counts once, however many findings name it.
pub spec fn disallowed_cents(findings: [Finding], line: LedgerLine) -> Int {
  range_list(0, line.amount.units).count(cent => is_disallowed(findings, line, cent))
}

// A cent that's both refunded and disallowed counts only as disallowed.
pub spec fn refunded_cents(findings: [Finding], line: LedgerLine) -> Int {
  range_list(0, line.amount.units)
    .count(cent => is_refunded(line, cent) and not is_disallowed(findings, line, cent))
}

pub spec fn allowed_cents(findings: [Finding], line: LedgerLine) -> Int {
  if not line.local { return 0 }
  line.amount.units - disallowed_cents(findings, line) - refunded_cents(findings, line)
}

pub spec fn local_spend(case: Case) -> Int {
  case.ledger.sum(line => if line.local { line.amount.units } else { 0 })
}

pub spec fn refunded(case: Case, findings: [Finding]) -> Int {
  case.ledger.sum(line => if line.local { refunded_cents(findings, line) } else { 0 })
}

pub spec fn disallowed(case: Case, findings: [Finding]) -> Int {
  case.ledger.sum(line => if line.local { disallowed_cents(findings, line) } else { 0 })
}

// All of a person's allowed local pay, before the cap.
pub spec fn pay(case: Case, findings: [Finding], person: Person) -> Int {
  case.ledger.sum(line => if is_pay_of(case, findings, line, person.id) {
    allowed_cents(findings, line)
  } else {
    0
  })
}

// The allowed local spend that's nobody's pay.
pub spec fn other_spend(case: Case, findings: [Finding]) -> Int {
  case.ledger.sum(line => if case.people.any(person => is_pay_of(case, findings, line, person.id)) {
    0
  } else {
    allowed_cents(findings, line)
  })
}

// The qualified pay of the people who are `chosen`. The cap applies once, to each one's total.
pub spec fn capped_pay(case: Case, findings: [Finding], chosen: fn(Person) -> Bool) -> Int {
  case.people.sum(person => if chosen(person) {
    min(pay(case, findings, person), case.award.pay_cap.units)
  } else {
    0
  })
}

pub spec fn figures(case: Case, findings: [Finding]) -> ExactFigures {
  ExactFigures {
    qualified_spend: other_spend(case, findings) + capped_pay(case, findings, _ => true),
    crew_pay: capped_pay(case, findings, person => is_crew(findings, person)),
    resident_pay: capped_pay(
      case,
      findings,
      person => is_crew(findings, person) and is_resident(findings, person),
    ),
    rural_days: case.shooting_days.count(day => is_rural(findings, day)),
  }
}

pub spec fn final_award(case: Case, findings: [Finding]) -> Int {
  award.amount_due(case.award, figures(case, findings))
}
