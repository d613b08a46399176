// What a valid case comes to, in terms of its own ledger lines, payees and findings. Only claims
// use this, so it's as slow and plain as it can be. Each rule takes the findings that are in force.
import ./case { Case, Effect, Finding, LedgerLine, Person, ShootingDay }
import ./money { Money }
import ./validity

// A line's cents are numbered from 0.
pub spec fn names_cent(effect: Effect, line: LedgerLine, cent: Int) -> Bool {
  match effect {
    :disallow_cost(id) => id == line.id
    :disallow_payee(id) => id == line.payee
    :disallow_part(part) =>
      part.cost == line.id and 0 <= cent - (part.from else Money(0)).units < part.amount.units
    :owned_by(_) | :not_resident(_) | :not_rural(_) => false
  }
}

pub spec fn is_disallowed(findings: [Finding], line: LedgerLine, cent: Int) -> Bool {
  any finding in findings { names_cent(finding.effect, line, cent) }
}

pub spec fn owns(findings: [Finding], person: Text, vendor: Text) -> Bool {
  any finding in findings {
    finding.effect is :owned_by(owned) and owned.vendor == vendor and owned.person == person
  }
}

// Every way in which a line can be a person's pay.
pub spec fn is_pay_of(case: Case, findings: [Finding], line: LedgerLine, person: Text) -> Bool {
  if line.pay_for is some(id) { return id == person }
  validity.is_paid_through(case, line.payee, person) or owns(findings, person, line.payee)
}

pub spec fn is_resident(findings: [Finding], person: Person) -> Bool {
  person.resident and not any finding in findings { finding.effect == :not_resident(person.id) }
}

pub spec fn is_rural(findings: [Finding], day: ShootingDay) -> Bool {
  day.rural and not any finding in findings { finding.effect == :not_rural(day.date) }
}
