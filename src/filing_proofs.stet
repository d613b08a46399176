// What filing.stet's tables hold, for the proofs of its steps.
part of filing

// Whether `owner` is the person whom these findings say the payee belongs to, if they name one.
spec fn is_owner_in(
  findings: [Finding],
  case: Case,
  payee: Text,
  owner: Frozen<Ruling<Int>>?,
) -> Bool {
  is_owned = any finding in findings {
    finding.effect is :owned_by(owned) and owned.vendor == payee
  }

  ruling = owner else return not is_owned
  0 <= ruling.says < case.people.size and is_owned and every finding in findings {
    if finding.effect is :owned_by(owned) and owned.vendor == payee {
      owned.person == case.people[ruling.says].id
    }
  }
}

// Whether `attributed` is what these findings say of whose pay the cost is, if they say anything.
spec fn is_attributed_in(
  findings: [Finding],
  case: Case,
  cost: Text,
  attributed: Frozen<Ruling<Int?>>?,
) -> Bool {
  is_pay = any finding in findings { finding.effect is :pay_of(said) and said.cost == cost }
  is_not_pay = any finding in findings { finding.effect is :not_pay(id) and id == cost }
  ruling = attributed else return not is_pay and not is_not_pay
  person = ruling.says else return is_not_pay and not is_pay
  0 <= person < case.people.size and is_pay and not is_not_pay and every finding in findings {
    if finding.effect is :pay_of(said) and said.cost == cost {
      said.person == case.people[person].id
    }
  }
}

// Whether `role` is the one that these findings give the person, if they give one.
spec fn is_role_in(findings: [Finding], person: Text, role: Frozen<Ruling<Role>>?) -> Bool {
  is_given = any finding in findings { finding.effect is :role_of(said) and said.person == person }
  ruling = role else return not is_given
  is_given and every finding in findings {
    if finding.effect is :role_of(said) and said.person == person { said.role == ruling.says }
  }
}

// Whether this has a place for each of the case's records, and the earners and roles in `done`.
pub spec fn Filed.fits(self, case: Case, done: [Finding]) -> Bool {
  @spans.size == case.ledger.size
    and @attributed.size == case.ledger.size
    and @payees.size == payee_ids(case).size
    and @not_resident.size == case.people.size
    and @roles.size == case.people.size
    and @not_rural.size == case.shooting_days.size
    and (every at, person in case.people { is_role_in(done, person.id, @roles[at]) })
    and (every at, line in case.ledger {
      every span in @spans[at] { span.end <= line.amount }
    })
    and (every at, line in case.ledger { is_attributed_in(done, case, line.id, @attributed[at]) })
    and every at, payee in @payees { is_owner_in(done, case, payee_ids(case)[at], payee.owner) }
}

spec fn Filed.has_spans(self, case: Case, count: Int) -> Bool {
  @spans.size == case.ledger.size and every at, line in case.ledger {
    every reversed: Reversed {
      every cent in 0..line.amount.units {
        disallowance.covers(@spans[at], reversed, cent)
          == any finding in matching.standing(case, count, reversed) {
            finding.effect is not :disallow_payee(_)
              and rules.names_cent(finding.effect, line, cent)
          }
      }
    }
  }
}

spec fn Filed.has_payees(self, case: Case, count: Int) -> Bool {
  @payees.size == payee_ids(case).size and every at, id in payee_ids(case) {
    every reversed: Reversed {
      any_stands_spec(@payees[at].disallowed_by, reversed)
        == any finding in matching.standing(case, count, reversed) {
          finding.effect is :disallow_payee(named) and named == id
        }
    }
  }
}

spec fn Filed.has_owners(self, case: Case, count: Int) -> Bool {
  @payees.size == payee_ids(case).size and every at, id in payee_ids(case) {
    every reversed: Reversed {
      (@payees[at].owner is some(ruling) and ruling.holds_spec(reversed))
        == any finding in matching.standing(case, count, reversed) {
          finding.effect is :owned_by(owned) and owned.vendor == id
        }
    }
  }
}

spec fn Filed.has_attributions(self, case: Case, count: Int) -> Bool {
  @attributed.size == case.ledger.size and every at, line in case.ledger {
    every reversed: Reversed {
      (@attributed[at] is some(ruling) and ruling.holds_spec(reversed))
        == any finding in matching.standing(case, count, reversed) {
          finding.effect is :pay_of(said) and said.cost == line.id
            or finding.effect is :not_pay(id) and id == line.id
        }
    }
  }
}

spec fn Filed.has_residency(self, case: Case, count: Int) -> Bool {
  @not_resident.size == case.people.size and every at, person in case.people {
    every reversed: Reversed {
      any_stands_spec(@not_resident[at], reversed)
        == any finding in matching.standing(case, count, reversed) {
          finding.effect == :not_resident(person.id)
        }
    }
  }
}

spec fn Filed.has_roles(self, case: Case, count: Int) -> Bool {
  @roles.size == case.people.size and every at, person in case.people {
    every reversed: Reversed {
      (@roles[at] is some(ruling) and ruling.holds_spec(reversed))
        == any finding in matching.standing(case, count, reversed) {
          finding.effect is :role_of(said) and said.person == person.id
        }
    }
  }
}

spec fn Filed.has_rural_days(self, case: Case, count: Int) -> Bool {
  @not_rural.size == case.shooting_days.size and every at, day in case.shooting_days {
    every reversed: Reversed {
      any_stands_spec(@not_rural[at], reversed)
        == any finding in matching.standing(case, count, reversed) {
          finding.effect == :not_rural(day.date)
        }
    }
  }
}

// Whether what's filed says the same as the case's first `count` findings, whichever are reversed.
pub spec fn Filed.has_findings(self, case: Case, count: Int) -> Bool {
  @has_spans(case, count)
    and @has_payees(case, count)
    and @has_owners(case, count)
    and @has_attributions(case, count)
    and @has_residency(case, count)
    and @has_roles(case, count)
    and @has_rural_days(case, count)
}
