// Which cases must be settled. All others are refused. Only claims use this, so it reads the case
// by its ids in the plainest way, and shares no code with intake.stet's checks.
import ./case { Case, Effect, Finding, Ground, LedgerLine }
import ./money { Money }

pub spec fn is_valid(case: Case) -> Bool {
  spells_each_bonus_one_way(case)
    and has_valid_advances(case)
    and has_valid_books(case)
    and has_valid_appeal(case)
}

pub spec fn has_valid_advances(case: Case) -> Bool {
  spells_each_advance_one_way(case)
    and case.advances.sum(advance => advance.amount.units) <= Int.max_value()
}

pub spec fn has_valid_books(case: Case) -> Bool {
  case.ledger.sum(line => line.amount.units) <= Int.max_value()
    and has_valid_directory(case)
    and has_valid_companies(case)
    and has_valid_findings(case)
    and disallowed_payees_were_paid(case)
    and every line in case.ledger { is_valid_line(case, line) }
}

pub spec fn has_valid_directory(case: Case) -> Bool {
  lists_each_payee_once(case)
    and lists_each_cost_once(case)
    and lists_each_day_once(case)
    and spells_each_payee_one_way(case)
    and spells_each_cost_one_way(case)
}

pub spec fn is_person(case: Case, id: Text) -> Bool {
  any person in case.people { person.id == id }
}

pub spec fn is_company(case: Case, id: Text) -> Bool {
  any company in case.companies { company.id == id }
}

pub spec fn is_vendor(case: Case, id: Text) -> Bool {
  any vendor in case.vendors { vendor == id }
}

pub spec fn is_payee(case: Case, id: Text) -> Bool {
  is_person(case, id) or is_company(case, id) or is_vendor(case, id)
}

pub spec fn payee_ids(case: Case) -> [Text] {
  case.people.map(person => Text(person.id))
    + case.companies.map(company => Text(company.id))
    + case.vendors.map(vendor => Text(vendor))
}

// Each `lists_each_…_once` compares ids exactly.

pub spec fn lists_each_payee_once(case: Case) -> Bool {
  case.people.all_distinct(person => person.id)
    and case.companies.all_distinct(company => company.id)
    and case.vendors.all_distinct(vendor => vendor)
    and (every company in case.companies { not is_person(case, company.id) })
    and (every vendor in case.vendors {
      not is_person(case, vendor) and not is_company(case, vendor)
    })
}

pub spec fn lists_each_cost_once(case: Case) -> Bool { case.ledger.all_distinct(line => line.id) }

pub spec fn lists_each_day_once(case: Case) -> Bool {
  case.shooting_days.all_distinct(day => day.date)
}

pub spec fn lists_each_finding_once(case: Case) -> Bool {
  case.findings.all_distinct(finding => finding.id)
}

pub spec fn lists_each_ground_once(case: Case) -> Bool {
  listed_grounds(case).all_distinct(ground => ground.id)
}

// Each `spells_each_…_one_way` asks for more, since it compares their plain spellings.

// Two names are the same if they're equal once spaces are dropped and A to Z are read as a to z.
pub spec fn plain_spelling(name: Text) -> [u8] {
  name.bytes
    .filter(byte => byte != ' ')
    .map(byte => if byte is 'A'..='Z' { byte + 32 } else { byte })
}

pub spec fn spells_each_payee_one_way(case: Case) -> Bool {
  payee_ids(case).all_distinct(id => plain_spelling(id))
}

pub spec fn spells_each_cost_one_way(case: Case) -> Bool {
  case.ledger.all_distinct(line => plain_spelling(line.id))
}

pub spec fn spells_each_advance_one_way(case: Case) -> Bool {
  case.advances.all_distinct(advance => plain_spelling(advance.id))
}

pub spec fn spells_each_bonus_one_way(case: Case) -> Bool {
  case.award.bonuses.all_distinct(bonus => plain_spelling(bonus.name))
}

pub spec fn has_valid_companies(case: Case) -> Bool {
  every company in case.companies {
    every id in company.people { is_person(case, id) }
  }
}

// Whether this payee is the person, or one of their companies.
pub spec fn is_paid_through(case: Case, payee: Text, person: Text) -> Bool {
  payee == person and is_person(case, person) or any company in case.companies {
    company.id == payee and any id in company.people { id == person }
  }
}

pub spec fn has_no_other_owner(findings: [Finding], vendor: Text, person: Text) -> Bool {
  every finding in findings {
    if finding.effect is :owned_by(owned) and owned.vendor == vendor { owned.person == person }
  }
}

pub spec fn is_valid_line(case: Case, line: LedgerLine) -> Bool {
  has_valid_earner(case, line) and refund_fits(line)
}

pub spec fn refund_fits(line: LedgerLine) -> Bool {
  (line.refunded_from else Money(0)).units + line.refunded.units <= line.amount.units
}

// The line's payee is listed, and with its `pay_for` leaves no doubt whose pay it is, if anyone's.
pub spec fn has_valid_earner(case: Case, line: LedgerLine) -> Bool {
  if not is_payee(case, line.payee) { return false }
  if line.pay_for is some(id) {
    return is_person(case, id)
      and (is_vendor(case, line.payee) or is_paid_through(case, line.payee, id))
      and has_no_other_owner(case.findings, line.payee, id)
  }

  // Without `pay_for`, the payee can't stand for two people.
  every company in case.companies {
    if company.id == line.payee {
      every id in company.people { id == company.people[0] }
    }
  }
}

pub spec fn has_valid_findings(case: Case) -> Bool {
  lists_each_finding_once(case)
    and (every finding in case.findings { is_valid_effect(case, finding.effect) })
    and owners_agree(case.findings)
    and attributions_agree(case.findings)
    and roles_agree(case.findings)
    and parts_are_placed(case.findings)
    and refunds_are_placed(case)
}

// What a finding names is listed, and a part lies inside its cost.
pub spec fn is_valid_effect(case: Case, effect: Effect) -> Bool {
  match effect {
    :disallow_cost(id) | :not_pay(id) => any line in case.ledger { line.id == id }
    :disallow_part(part) => any line in case.ledger {
      line.id == part.cost
        and (part.from else Money(0)).units + part.amount.units <= line.amount.units
    }
    :disallow_payee(id) => is_payee(case, id)
    :owned_by(owned) => is_vendor(case, owned.vendor) and is_person(case, owned.person)
    :pay_of(said) => is_person(case, said.person)
      and any line in case.ledger { line.id == said.cost }
    :role_of(said) => is_person(case, said.person)
    :not_resident(id) => is_person(case, id)
    :not_rural(date) => any day in case.shooting_days { day.date == date }
  }
}

pub spec fn disallowed_payees_were_paid(case: Case) -> Bool {
  every finding in case.findings {
    if finding.effect is :disallow_payee(id) {
      any line in case.ledger { line.payee == id }
    }
  }
}

pub spec fn owners_agree(findings: [Finding]) -> Bool {
  every one in findings {
    every other in findings {
      if one.effect is :owned_by(a) and other.effect is :owned_by(b) and a.vendor == b.vendor {
        a.person == b.person
      }
    }
  }
}

pub spec fn attributions_agree(findings: [Finding]) -> Bool {
  every one in findings {
    every other in findings {
      if one.effect is :pay_of(a) {
        (if other.effect is :pay_of(b) and a.cost == b.cost { a.person == b.person })
          and not (other.effect is :not_pay(cost) and a.cost == cost)
      }
    }
  }
}

pub spec fn roles_agree(findings: [Finding]) -> Bool {
  every one in findings {
    every other in findings {
      if one.effect is :role_of(a) and other.effect is :role_of(b) and a.person == b.person {
        a.role == b.role
      }
    }
  }
}

pub spec fn count_parts(findings: [Finding], cost: Text) -> Int {
  findings.count(finding => finding.effect is :disallow_part(part) and part.cost == cost)
}

// A part may leave out where it starts only if it's the only part of its cost.
pub spec fn parts_are_placed(findings: [Finding]) -> Bool {
  every finding in findings {
    if finding.effect is :disallow_part(part) and part.from is none {
      count_parts(findings, part.cost) <= 1
    }
  }
}

// If only some of a line came back, its refund and each of its parts have to say where they start.
pub spec fn refunds_are_placed(case: Case) -> Bool {
  every finding in case.findings {
    every line in case.ledger {
      if finding.effect is :disallow_part(part)
          and part.cost == line.id
          and 0 < line.refunded < line.amount {
        line.refunded_from is not none and part.from is not none
      }
    }
  }
}

pub spec fn listed_grounds(case: Case) -> [Ground] {
  if case.appeal is some(appeal) { appeal.grounds } else { [] }
}

pub spec fn is_ground_by_itself(case: Case, finding: Finding) -> Bool {
  finding.disputed and not any ground in listed_grounds(case) { ground.findings.has(finding.id) }
}

pub spec fn is_valid_ground(case: Case, ground: Ground) -> Bool {
  ground.findings.size > 0
    and (every id in ground.findings {
      any finding in case.findings { finding.id == id and finding.disputed }
    })
    and every finding in case.findings {
      if is_ground_by_itself(case, finding) { finding.id != ground.id }
    }
}

pub spec fn has_valid_appeal(case: Case) -> Bool {
  lists_each_ground_once(case)
    and every ground in listed_grounds(case) { is_valid_ground(case, ground) }
}
