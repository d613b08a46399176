// What must never happen, worded from the side of whoever it would hurt. `settle` is proved to
// follow rules.stet, and `plan` appeal_rules.stet, and these catch a mistake in the rules
// themselves.
import ./appeal { Plan }
import ./appeal_rules
import ./case { Case, Finding, LedgerLine, Person, Role }
import ./money { Money }
import ./rules
import ./settlement
import ./validity

// Ids.

// Nobody gets a second cap, or gets out of their own, by being listed again with other capitals or
// spaces, whether as a person, a company or a vendor.
pub proof fn retyping_an_id_makes_no_new_payee(case: Case, one: Text, other: Text) {
  require validity.is_valid(case), validity.is_payee(case, one), validity.is_payee(case, other)
  require validity.plain_spelling(one) == validity.plain_spelling(other)
  claim one == other
}

// The commission doesn't count a cost twice, and a production doesn't repay an advance twice,
// because it was listed again with other capitals or spaces.
pub proof fn retyping_an_id_makes_no_new_money(case: Case, one: Int, other: Int) {
  require validity.is_valid(case), 0 <= one < other
  claim if other < case.ledger.size {
    validity.plain_spelling(case.ledger[one].id) != validity.plain_spelling(case.ledger[other].id)
  }

  claim if other < case.advances.size {
    validity.plain_spelling(case.advances[one].id)
      != validity.plain_spelling(case.advances[other].id)
  }
}

// Pay and its cap.

// Whether the payee is the star, or a business that the case or the auditor says is theirs alone.
spec fn goes_only_to(case: Case, line: LedgerLine, star: Text) -> Bool {
  line.payee == star
    or (any company in case.companies {
      company.id == line.payee and every id in company.people { id == star }
    })
    or any finding in case.findings {
      finding.effect is :owned_by(owned) and owned.vendor == line.payee and owned.person == star
    }
}

spec fn is_found_to_be_theirs(case: Case, line: LedgerLine, star: Text) -> Bool {
  any finding in case.findings {
    finding.effect is :pay_of(said) and said.cost == line.id and said.person == star
  }
}

spec fn is_found_not_to_be_theirs(case: Case, line: LedgerLine, star: Text) -> Bool {
  any finding in case.findings {
    finding.effect is :pay_of(said) and said.cost == line.id and said.person != star
      or finding.effect is :not_pay(cost) and cost == line.id
  }
}

// The commission never counts one payment for two people.
pub proof fn no_line_is_two_peoples_pay(case: Case, line: LedgerLine, one: Text, other: Text) {
  require validity.is_valid(case), validity.has_valid_earner(case, line)
  require rules.is_pay_of(case, case.findings, line, one)
  require rules.is_pay_of(case, case.findings, line, other)
  claim one == other
}

// Only a finding that it's someone else's pay, or nobody's, gets a payment out of the cap of
// someone whom it was paid to, or paid for.
pub proof fn no_payment_escapes_its_cap(case: Case, at: Int, star: Person) {
  require validity.is_valid(case), 0 <= at < case.ledger.size, validity.is_person(case, star.id)

  spec line = case.ledger[at]
  claim if goes_only_to(case, line, star.id) or line.pay_for == star.id {
    rules.is_pay_of(case, case.findings, line, star.id)
      or is_found_not_to_be_theirs(case, line, star.id)
  }
}

// However a star's pay is split among them, their own companies, listed or found, and other lines
// that the auditor finds to be theirs, and whatever `pay_for` says, it never adds more than one
// cap.
pub proof fn splitting_pay_gains_nothing(case: Case, at: Int) {
  require validity.is_valid(case), 0 <= at < case.people.size
  require every line in case.ledger {
    id = case.people[at].id
    is_found_to_be_theirs(case, line, id)
      or goes_only_to(case, line, id) and not is_found_not_to_be_theirs(case, line, id)
  }

  claim rules.figures(case, case.findings).qualified_spend <= case.award.pay_cap.units

  spec star = case.people[at]
  prove every line in case.ledger { rules.is_pay_of(case, case.findings, line, star.id) }
  prove rules.other_spend(case, case.findings) == 0
  prove every other, person in case.people {
    if other != at { rules.pay(case, case.findings, person) == 0 }
  }
}

// Findings on pay and roles.

// If the auditor says whose pay a line is, nothing else in the case can make it anyone else's.
pub proof fn the_auditor_has_the_last_word_on_whose_pay(
  case: Case,
  line: LedgerLine,
  star: Text,
  person: Text,
) {
  require validity.is_valid(case), is_found_to_be_theirs(case, line, star)
  claim rules.is_pay_of(case, case.findings, line, person) == (person == star)
}

// Whichever other findings are reversed, a line that the auditor says isn't pay is nobody's.
pub proof fn the_auditor_has_the_last_word_on_what_isnt_pay(
  case: Case,
  standing: [Finding],
  line: LedgerLine,
  person: Text,
) {
  require any finding in standing { finding.effect == :not_pay(line.id) }
  claim not rules.is_pay_of(case, standing, line, person)
}

// Whichever other findings are reversed, listing someone in another role gains nothing once the
// auditor has given theirs.
pub proof fn the_auditor_has_the_last_word_on_a_role(
  case: Case,
  standing: [Finding],
  person: Person,
  role: Role,
) {
  require validity.is_valid(case), every finding in standing { case.findings.has(finding) }
  require any finding in standing {
    finding.effect is :role_of(said) and said.person == person.id and said.role == role
  }

  claim rules.is_crew(standing, person) == (role is :crew)
}

// Saying whose pay a line is, or that it's nobody's, neither removes nor restores a cent, and moves
// no other line.
pub proof fn attribution_changes_nothing_else(
  case: Case,
  findings: [Finding],
  added: Finding,
  line: LedgerLine,
  person: Text,
) {
  require added.effect is :pay_of(_) | :not_pay(_)

  spec more = findings + [added]
  claim rules.allowed_cents(more, line) == rules.allowed_cents(findings, line)
  claim if added.effect is :pay_of(said) and said.cost != line.id
      or added.effect is :not_pay(cost) and cost != line.id {
    rules.is_pay_of(case, more, line, person) == rules.is_pay_of(case, findings, line, person)
  }
}

// A role decides only who's in the crew test. It moves no cap, and nobody else's role.
pub proof fn a_role_changes_nothing_else(
  case: Case,
  findings: [Finding],
  added: Finding,
  line: LedgerLine,
  person: Person,
) {
  require added.effect is :role_of(_)

  spec more = findings + [added]
  claim rules.allowed_cents(more, line) == rules.allowed_cents(findings, line)
  claim rules.is_pay_of(case, more, line, person.id)
    == rules.is_pay_of(case, findings, line, person.id)
  claim rules.is_resident(more, person) == rules.is_resident(findings, person)
  claim if added.effect is :role_of(said) and said.person != person.id {
    rules.is_crew(more, person) == rules.is_crew(findings, person)
  }
}

// Disallowances, and findings of any kind.

// An auditor who disallows something is never answered with an award in which that matched no line.
pub proof fn no_disallowance_misses_the_ledger(case: Case, finding: Finding) {
  require validity.is_valid(case), case.findings.has(finding)
  claim if finding.effect is :disallow_cost(_) | :disallow_payee(_) {
    any line in case.ledger { rules.names_cent(finding.effect, line, 0) }
  }

  claim if finding.effect is :disallow_part(part) {
    any line in case.ledger { line.id == part.cost and part.amount <= line.amount }
  }
}

// The commission pays nothing for a ledger that the auditor threw out.
pub proof fn disallowed_costs_earn_nothing(case: Case) {
  require every line in case.ledger {
    any finding in case.findings {
      finding.effect == :disallow_cost(line.id) or finding.effect == :disallow_payee(line.payee)
    }
  }

  claim rules.final_award(case, case.findings) == 0

  prove every line in case.ledger { rules.allowed_cents(case.findings, line) == 0 }
  prove every person in case.people { rules.pay(case, case.findings, person) == 0 }
}

// A production isn't charged twice because the auditor said something twice.
pub proof fn repeating_a_finding_costs_nothing(case: Case, findings: [Finding], repeat: Finding) {
  require any finding in findings { finding.effect == repeat.effect }

  spec repeated = findings + [repeat]
  claim rules.final_award(case, repeated) == rules.final_award(case, findings)

  prove every person in case.people {
    rules.pay(case, repeated, person) == rules.pay(case, findings, person)
  }

  prove rules.other_spend(case, repeated) == rules.other_spend(case, findings)
  prove rules.figures(case, repeated) == rules.figures(case, findings)
}

// Refunds.

// Whether this cent of the line neither came back nor is named by a finding.
spec fn is_untouched(findings: [Finding], line: LedgerLine, cent: Int) -> Bool {
  start = (line.refunded_from else Money(0)).units
  (cent < start or cent >= start + line.refunded.units)
    and every finding in findings { not rules.names_cent(finding.effect, line, cent) }
}

proof fn refund_has_its_length(line: LedgerLine, size: Int) {
  require size >= 0

  spec start = (line.refunded_from else Money(0)).units
  claim range_list(0, size).count(cent => rules.is_refunded(line, cent))
    == min(start + line.refunded.units, size) - min(start, size)

  if size > 0 { refund_has_its_length(line, size - 1) }
}

// Whichever findings stand, a local line counts for just its untouched cents. So the commission
// pays on no cent that's refunded or disallowed, and the production loses none twice.
pub proof fn a_line_counts_for_just_what_was_kept(findings: [Finding], line: LedgerLine) {
  require validity.refund_fits(line)

  spec allowed = rules.allowed_cents(findings, line)
  claim 0 <= allowed <= (line.amount - line.refunded).units
  claim if line.local {
    allowed == range_list(0, line.amount.units).count(cent => is_untouched(findings, line, cent))
  }

  refund_has_its_length(line, line.amount.units)
}

// Nobody gains or loses by leaving out a `refunded_from` where that's allowed. Wherever such a
// refund starts, it takes what the findings leave of its line, up to its own amount.
pub proof fn an_optional_start_changes_nothing(findings: [Finding], line: LedgerLine) {
  require validity.refund_fits(line)
  require line.refunded == 0 or line.refunded == line.amount or every finding in findings {
    not (finding.effect is :disallow_part(part) and part.cost == line.id)
  }

  claim rules.refunded_cents(findings, line)
    == min(line.refunded.units, line.amount.units - rules.disallowed_cents(findings, line))

  refund_has_its_length(line, line.amount.units)
}

// The commission never counts money that came back, or pays an award on it.
pub proof fn money_that_came_back_never_qualifies(case: Case) {
  require validity.is_valid(case)

  spec kept =
    case.ledger.sum(line => if line.local { (line.amount - line.refunded).units } else { 0 })
  spec settled = settlement.settle(case)
  claim settled.figures.qualified_spend.units <= kept and settled.final_award.units <= kept

  prove every line in case.ledger {
    rules.allowed_cents(case.findings, line) <= (line.amount - line.refunded).units
  } by {
    a_line_counts_for_just_what_was_kept(case.findings, line)
  }
}

// A production isn't charged for more than came back on its local lines. So with no refunds there,
// it's charged nothing.
pub proof fn no_more_is_taken_off_than_came_back(case: Case) {
  require validity.is_valid(case)
  claim settlement.settle(case).refunded.units
    <= case.ledger.sum(line => if line.local { line.refunded.units } else { 0 })

  prove every line in case.ledger {
    rules.refunded_cents(case.findings, line) <= line.refunded.units
  } by {
    refund_has_its_length(line, line.amount.units)
  }
}

// Appeals.

// No choice of grounds removes a finding that isn't disputed, and every disputed one can be
// appealed.
pub proof fn just_the_disputes_can_be_appealed(case: Case, won: [Bool], finding: Finding) {
  require validity.is_valid(case), case.findings.has(finding)

  spec grounds = appeal_rules.offered(case)
  claim finding.disputed or appeal_rules.findings_left(case, won).has(finding)
  claim if finding.disputed {
    any ground in grounds { ground.findings.has(finding.id) }
  }
}

// A production that wins its plan is never worse off after its fees, and the worst award allows for
// losing every ground, or winning them all.
pub proof fn a_plan_beats_not_appealing(case: Case, set: List<Bool>, plan: Plan) {
  require appeal_rules.is_best(case, set), plan.describes(case, set)

  spec today = rules.final_award(case, case.findings)
  claim plan.if_won.final_award.units - plan.fees.units >= today
  claim plan.worst_award.units <= today and plan.worst_award <= plan.if_won.final_award

  spec nothing = set.map(_ => false)
  prove appeal_rules.findings_left(case, nothing) == case.findings
  prove appeal_rules.fees(appeal_rules.offered(case), nothing) == 0
}

proof fn dropping_a_ground_loses_money(case: Case, set: List<Bool>, at: Int) {
  require appeal_rules.is_best(case, set), appeal_rules.has(set, at)

  spec grounds = appeal_rules.offered(case)
  spec others = set.with_item_at(at, false)
  claim appeal_rules.award(case, set) - appeal_rules.award(case, others) > grounds[at].fee.units

  prove appeal_rules.fees(grounds, others)
    == appeal_rules.fees(grounds, set) - grounds[at].fee.units
  prove others.count_of(true) < set.count_of(true)
  prove appeal_rules.is_within_budget(case, others) and others != set
  prove appeal_rules.beats(case, set, others)
}

// It never pays for a ground, or even argues a free one, that doesn't bring in more than its fee.
pub proof fn every_ground_earns_its_fee(case: Case, set: List<Bool>, plan: Plan) {
  require appeal_rules.is_best(case, set), plan.describes(case, set)
  claim every ground in plan.grounds { ground.at_stake > ground.fee }

  spec positions = range_list(0, set.size).filter(at => appeal_rules.has(set, at))
  prove every nth, ground in plan.grounds { ground.at_stake > ground.fee } by {
    dropping_a_ground_loses_money(case, set, positions[nth])
  }
}

// The fees that the plan lists are all that it costs, and fit in the budget.
pub proof fn a_plan_keeps_to_its_budget(case: Case, set: List<Bool>, plan: Plan) {
  require appeal_rules.is_best(case, set), plan.describes(case, set)
  claim plan.grounds.sum(ground => ground.fee.units) == plan.fees.units
  claim if case.appeal?.budget is some(budget) { plan.fees <= budget }

  spec grounds = appeal_rules.offered(case)
  spec positions = range_list(0, grounds.size).filter(at => appeal_rules.has(set, at))
  prove plan.grounds.map(ground => ground.fee.units) == positions.map(at => grounds[at].fee.units)
  prove plan.grounds.sum(ground => ground.fee.units) == positions.sum(at => grounds[at].fee.units)
}

// Thinking about an appeal costs a production nothing, and its fees earn no incentive.
pub proof fn an_appeal_changes_no_settlement(case: Case, bare: Case) {
  require validity.is_valid(case), identical(bare, Case { ..case, appeal: none })
  claim settlement.settle(case) == settlement.settle(bare)
}
