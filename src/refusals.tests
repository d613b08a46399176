// Spoils random cases, and compares what `settle` refuses with a slow list of all that's wrong.
import random { Rng }
import ./appeal { plan }
import ./award { Bonus, Terms }
import ./case { Advance, Appeal, Assignment, Attribution, Case, Company, Effect, Finding, Ground }
import ./case { Id, LedgerLine, Ownership, Part, Person }
import ./money { Money }
import ./problem { Problem }
import ./random_cases { is_partly_refunded, parts, payees, pick, random_case, random_role }
import ./samples { may }
import ./settlement { settle }

fn repeats(kind: Str, ids: [Id]) -> List<Problem> {
  ids.filter(id => ids.count(other => other == id) > 1).map(id => Problem.duplicate(kind, id))
}

// Goes by characters, where the library goes by bytes.
fn is_same(one: Str, other: Str) -> Bool {
  one.replace(" ", "").char_list().map(letter => letter.lower_ascii())
    == other.replace(" ", "").char_list().map(letter => letter.lower_ascii())
}

fn repeated_names(kind: Str, names: [Text]) -> List<Problem> {
  var found = List<Problem>()
  for at, second in names {
    for first in names[..at].filter(name => is_same(name, second)) {
      found.push(
        if first == second { :duplicate(kind, first) } else { :respelled(kind, first, second) }
      )
    }
  }

  found
}

fn missing(kind: Str, id: Str, listed: [Id], named_by: Str) -> List<Problem> {
  if listed.any(other => other == id) { [] } else { [:unknown(kind, id, named_by)] }
}

fn excess(of: Str, amounts: [Money]) -> List<Problem> {
  var total: i128 = 0
  for amount in amounts { total += amount.units }
  if total > Int.max_value() { [:total_too_large(of)] } else { [] }
}

fn people(case: Case) -> List<Id> { case.people.map(person => person.id) }

fn costs(case: Case) -> List<Id> { case.ledger.map(line => line.id) }

fn days(case: Case) -> List<Id> { case.shooting_days.map(day => Id("{day.date}")) }

fn companies(case: Case) -> List<Id> { case.companies.map(company => company.id) }

// An id is called unlisted only if no payee has it. Otherwise the refusal says what it is.
fn person_problems(case: Case, id: Id, named_by: Str) -> List<Problem> {
  if companies(case).has(id) { return [:not_a_person(id, "company", named_by)] }
  if case.vendors.has(id) { return [:not_a_person(id, "vendor", named_by)] }
  missing("person", id, payees(case), named_by)
}

fn vendor_problems(case: Case, id: Id, named_by: Str) -> List<Problem> {
  if companies(case).has(id) { return [:not_a_vendor(id, "company", named_by)] }
  if people(case).has(id) { return [:not_a_vendor(id, "person", named_by)] }
  missing("vendor", id, payees(case), named_by)
}

fn refund_problems(case: Case, line: LedgerLine) -> List<Problem> {
  var found = List<Problem>()
  end: i128 = (line.refunded_from else Money(0)).units + line.refunded.units
  if end > line.amount.units {
    found.push(
      if line.refunded > line.amount {
        :refund_too_large(line.id)
      } else {
        :refund_outside_cost(line.id)
      }
    )
  }

  if is_partly_refunded(line) and parts(case).any(part => part.cost == line.id) {
    unplaced = case.findings.filter(finding => {
      finding.effect is :disallow_part(part) and part.cost == line.id and part.from is none
    })

    if line.refunded_from is none or not unplaced.is_empty() {
      ids = unplaced.map(finding => Text(finding.id))
      found.push(:refund_not_placed(line.id, line.refunded_from is none, ids))
    }
  }

  found
}

fn line_problems(case: Case, line: LedgerLine) -> List<Problem> {
  var found = missing("payee", line.payee, payees(case), line.id) + refund_problems(case, line)
  behind = people(case).filter(id => id == line.payee)
    + case.companies.filter(company => company.id == line.payee).flat_map(company => company.people)
  if line.pay_for is some(id) {
    found += person_problems(case, id, line.id)
    is_found_to_be_anothers = case.findings.any(finding => {
      finding.effect is :owned_by(owned) and owned.vendor == line.payee and owned.person != id
    })

    if behind.size > 0 and not behind.has(id) or is_found_to_be_anothers {
      found.push(:pay_for_outsider(line.id, id))
    }
  } else if behind.any(id => id != behind[0]) {
    found.push(:pay_not_attributed(line.id))
  }

  found
}

fn part_problems(case: Case, name: Str, part: Part) -> List<Problem> {
  var found = missing("cost", part.cost, costs(case), name)
  end: i128 = (part.from else Money(0)).units + part.amount.units
  if case.ledger.any(line => line.id == part.cost and end > line.amount.units) {
    found.push(:part_outside_cost(name, part.cost))
  }

  if part.from is none and parts(case).count(other => other.cost == part.cost) > 1 {
    found.push(:part_not_placed(name, part.cost))
  }

  found
}

fn payee_problems(case: Case, name: Str, id: Id) -> List<Problem> {
  if payees(case).has(id) and case.ledger.all(line => line.payee != id) {
    return [:payee_not_paid(name, id)]
  }

  missing("payee", id, payees(case), name)
}

fn ownership_problems(case: Case, name: Str, owned: Ownership) -> List<Problem> {
  var found = vendor_problems(case, owned.vendor, name) + person_problems(case, owned.person, name)
  for finding in case.findings {
    if finding.effect is :owned_by(other) and other.vendor == owned.vendor and other != owned {
      found.push(:two_owners(owned.vendor))
    }
  }

  found
}

fn attribution_problems(case: Case, name: Str, said: Attribution) -> List<Problem> {
  var found =
    missing("cost", said.cost, costs(case), name) + person_problems(case, said.person, name)
  for finding in case.findings {
    if finding.effect is :pay_of(other) and other.cost == said.cost and other != said {
      found.push(:two_earners(said.cost))
    }

    if finding.effect == :not_pay(said.cost) { found.push(:pay_and_not_pay(said.cost)) }
  }

  found
}

fn role_problems(case: Case, name: Str, said: Assignment) -> List<Problem> {
  var found = person_problems(case, said.person, name)
  for finding in case.findings {
    if finding.effect is :role_of(other) and other.person == said.person and other != said {
      found.push(:two_roles(said.person))
    }
  }

  found
}

fn ground_problems(case: Case, listed: [Ground], ground: Ground) -> List<Problem> {
  var found = List<Problem>()
  if ground.findings.is_empty() { found.push(:empty_ground(ground.id)) }
  for id in ground.findings {
    found += missing("finding", id, case.findings.map(finding => finding.id), ground.id)
    if case.findings.any(finding => finding.id == id and not finding.disputed) {
      found.push(:not_disputed(id, ground.id))
    }
  }

  if case.findings.any(finding => finding.id == ground.id and finding.disputed)
      and not listed.any(other => other.findings.has(ground.id)) {
    found.push(:ground_id_taken(ground.id))
  }

  found
}

fn appeal_problems(case: Case) -> List<Problem> {
  listed = (case.appeal else return []).grounds
  repeats("ground", listed.map(ground => ground.id))
    + listed.flat_map(ground => ground_problems(case, listed, ground))
}

fn problems(case: Case) -> List<Problem> {
  repeats("person", people(case))
    + repeats("vendor", case.vendors)
    + repeated_names("payee", payees(case).map(id => Text(id)))
    + repeated_names("cost", costs(case).map(id => Text(id)))
    + repeats("shooting day", days(case))
    + repeats("finding", case.findings.map(finding => finding.id))
    + repeated_names("advance", case.advances.map(advance => Text(advance.id)))
    + repeated_names("bonus", case.award.bonuses.map(bonus => bonus.name))
    + excess("ledger", case.ledger.map(line => line.amount))
    + excess("advances", case.advances.map(advance => advance.amount))
    + appeal_problems(case)
    + case.companies.flat_map(company => {
      company.people.flat_map(id => person_problems(case, id, company.id))
    })
    + case.ledger.flat_map(line => line_problems(case, line))
    + case.findings.flat_map(finding => match finding.effect {
      :disallow_cost(id) | :not_pay(id) => missing("cost", id, costs(case), finding.id)
      :disallow_part(part) => part_problems(case, finding.id, part)
      :disallow_payee(id) => payee_problems(case, finding.id, id)
      :owned_by(owned) => ownership_problems(case, finding.id, owned)
      :pay_of(said) => attribution_problems(case, finding.id, said)
      :role_of(said) => role_problems(case, finding.id, said)
      :not_resident(id) => person_problems(case, id, finding.id)
      :not_rural(date) => missing("shooting day", "{date}", days(case), finding.id)
    })
}

// Often an id of the wrong kind, or one that's taken.
fn any_id(edit rng: Rng, case: Case) -> Id {
  pick(edit rng, payees(case) + costs(case).first_items(2) + [Id("nobody")])
}

fn nearly_most(edit rng: Rng) -> Money { Money.units(Int.max_value() - rng.below(60)) }

fn any_amount(edit rng: Rng) -> Money {
  if rng.below(3) == 0 { nearly_most(edit rng) } else { Money.units(rng.below(40)) }
}

fn any_effect(edit rng: Rng, case: Case) -> Effect {
  match rng.below(13) {
    0 => :disallow_cost(any_id(edit rng, case))
    1 => :disallow_payee(any_id(edit rng, case))
    2 => :not_resident(any_id(edit rng, case))
    3 => :not_rural(may(1 + rng.below(4)))
    4 => :owned_by(Ownership { vendor: any_id(edit rng, case), person: any_id(edit rng, case) })
    5 => :owned_by(Ownership { vendor: case.vendors[0], person: any_id(edit rng, case) })
    6 | 7 => :pay_of(Attribution { cost: "{rng.below(4)}", person: any_id(edit rng, case) })
    8 | 9 => :not_pay("{rng.below(4)}")
    10 => :role_of(Assignment { person: any_id(edit rng, case), role: random_role(edit rng) })
    else => :disallow_part(Part {
      cost: "{rng.below(3)}",
      amount: any_amount(edit rng),
      from: if rng.below(2) == 0 { any_amount(edit rng) } else { none },
    })
  }
}

// The name as someone else might type it, which may or may not count as the same.
fn retyped(edit rng: Rng, name: Str) -> Text {
  pick(edit rng, [
    Text(name),
    name.upper_ascii(),
    " {name.upper_ascii()} ",
    name.replace(" ", ""),
    name.replace(" ", "-"),
    "{name}\t",
    "{name}\u{a0}",
  ])
}

fn repeat_one<T: Copy>(edit rng: Rng, edit items: List<T>) {
  if not items.is_empty() { items.push(pick(edit rng, items)) }
}

// Findings are numbered from "0", so these ids are often theirs.
fn spoil_appeal(edit rng: Rng, edit case: Case) {
  var appeal = copy case.appeal else Appeal {}
  if rng.below(5) == 0 {
    repeat_one(edit rng, edit appeal.grounds)
  } else {
    appeal.grounds.push(Ground {
      id: pick(edit rng, [Id("0"), Id("1"), Id("2"), Id("Ground 0")]),
      findings: List.filled_by(rng.below(3), _ => "{rng.below(5)}"),
    })
  }

  case.appeal = appeal
}

// Makes one careless change, which may or may not leave the case fit to settle.
fn spoil(edit rng: Rng, edit case: Case) {
  id = any_id(edit rng, case)
  line = rng.below(case.ledger.size)
  match rng.below(44) {
    0 => repeat_one(edit rng, edit case.people)
    1 => repeat_one(edit rng, edit case.companies)
    2 => repeat_one(edit rng, edit case.shooting_days)
    3 => repeat_one(edit rng, edit case.advances)
    4 => repeat_one(edit rng, edit case.findings)
    5 => case.vendors.push(id)
    6 => if edit case.companies.first() is some(company) { company.people.push(id) }
    7 => case.advances.push(Advance { id: "huge", amount: nearly_most(edit rng) })
    8 => case.ledger[line].id = "{rng.below(3)}"
    9 => case.ledger[line].amount = any_amount(edit rng)
    10 | 11 => case.ledger[line].payee = id
    12 | 13 => case.ledger[line].pay_for = id
    14 => case.ledger[line].pay_for = none
    15 if not case.people.is_empty() => for edit finding in case.findings {
      if edit finding.effect is :owned_by(owned) { owned.person = pick(edit rng, case.people).id }
    }
    16 | 17 if not case.award.bonuses.is_empty() => {
      bonus = pick(edit rng, case.award.bonuses)
      again = Bonus { ..bonus, name: retyped(edit rng, bonus.name), rate: 0 }
      case.award = Terms { ..case.award, bonuses: case.award.bonuses + [again] }
    }
    18 => case.people.push(Person { id: retyped(edit rng, id), role: :cast, resident: true })
    19 => case.companies.push(Company {
      id: retyped(edit rng, id),
      people: [any_id(edit rng, case)],
    })
    20 => case.vendors.push(retyped(edit rng, id))
    21 => case.ledger[line].payee = retyped(edit rng, case.ledger[line].payee)
    22 if not case.people.is_empty() => for edit finding in case.findings {
      if edit finding.effect is :pay_of(said) { said.person = pick(edit rng, case.people).id }
    }
    23..=27 => spoil_appeal(edit rng, edit case)
    28 => case.ledger[line].refunded = any_amount(edit rng)
    29 => case.ledger[line].refunded_from = any_amount(edit rng)
    30 => for edit listed in case.ledger { listed.refunded_from = none }
    31 => for edit finding in case.findings {
      if edit finding.effect is :disallow_part(part) { part.from = none }
    }
    32 => {
      again = retyped(edit rng, case.ledger[line].id)
      case.ledger.push(LedgerLine { ..case.ledger[line], id: again })
    }
    33 => for name in [Text("Advance b"), retyped(edit rng, "Advance b")] {
      case.advances.push(Advance { id: name, amount: 0.01 })
    }
    34 => for edit finding in case.findings {
      if edit finding.effect is :role_of(said) { said.role = random_role(edit rng) }
    }
    else => {
      effect = any_effect(edit rng, case)
      at = rng.below(case.findings.size + 1)
      case.findings.insert(at, Finding { id: "new {case.findings.size}", effect })
    }
  }
}

fn spoiled_case(seed: u64) -> Case {
  var case = random_case(seed), rng = random.new(~seed)
  for _ in 0..1 + rng.below(2) { spoil(edit rng, edit case) }
  case
}

fn problem_with(case: Case) -> Problem? {
  _ = settle(case) catch reason { return reason }
  none
}

fn is_judged_rightly(case: Case) -> Bool {
  if problem_with(case) is some(reason) {
    problems(case).has(reason)
  } else {
    problems(case).is_empty()
  }
}

test "a case is refused only for something that's wrong with it, and otherwise settled" (
  seed: u64,
) {
  expect is_judged_rightly(spoiled_case(seed))
}

test "a plan is refused for just the reason that its case is" (seed: u64) {
  case = spoiled_case(seed)
  _ = plan(case) catch reason {
    expect problem_with(case) == reason
    return
  }

  expect problem_with(case) is none
}

fn is_paid_to_vendor(case: Case, cost: Str) -> Bool {
  case.ledger.any(line => line.id == cost and case.vendors.has(line.payee))
}

test "the spoiled cases reach every kind of refusal, and some are still settled" {
  var reached = Set<Text>()
  for seed in 0..1000 {
    case = spoiled_case(u64(seed))
    expect is_judged_rightly(case)
    reached.add(match problem_with(case) {
      none => "settled"
      some(:duplicate(kind, _)) => "duplicate {kind}"
      some(:respelled(kind, _, _)) => "respelled {kind}"
      some(:unknown(kind, _, _)) => "unknown {kind}"
      some(:not_a_person(_, listed_as, _)) => "{listed_as} as person"
      some(:not_a_vendor(_, listed_as, _)) => "{listed_as} as vendor"
      some(:pay_not_attributed(_)) => "pay not attributed"
      some(:pay_for_outsider(cost, _)) if is_paid_to_vendor(case, cost) => "pay for non-owner"
      some(:pay_for_outsider(_, _)) => "pay for outsider"
      some(:refund_too_large(_)) => "refund too large"
      some(:refund_outside_cost(_)) => "refund outside cost"
      some(:refund_not_placed(_, true, _)) => "refund not placed"
      some(:refund_not_placed(_, false, _)) => "part not placed by refund"
      some(:part_outside_cost(_, _)) => "part outside cost"
      some(:part_not_placed(_, _)) => "part not placed"
      some(:payee_not_paid(_, _)) => "payee not paid"
      some(:two_owners(_)) => "two owners"
      some(:two_earners(_)) => "two earners"
      some(:pay_and_not_pay(_)) => "pay and not pay"
      some(:two_roles(_)) => "two roles"
      some(:total_too_large(of)) => "{of} too large"
      some(:empty_ground(_)) => "empty ground"
      some(:not_disputed(_, _)) => "not disputed"
      some(:ground_id_taken(_)) => "ground id taken"
      some(:too_many_grounds(_, _)) => panic("only a plan is refused for that")
    })
  }

  listed = ["person", "vendor", "payee", "cost", "shooting day"]
  expected = listed.flat_map(kind => ["duplicate {kind}", "unknown {kind}"])
    + ["duplicate finding", "duplicate advance", "ledger too large", "advances too large"]
    + ["pay not attributed", "pay for outsider", "part outside cost", "part not placed"]
    + ["refund outside cost", "refund not placed", "part not placed by refund", "payee not paid"]
    + ["duplicate bonus", "respelled bonus", "respelled payee"]
    + ["respelled cost", "respelled advance", "pay and not pay", "two roles"]
    + ["company as person", "vendor as person", "company as vendor", "person as vendor"]
    + ["pay for non-owner", "two owners", "two earners", "refund too large", "settled"]
    + ["duplicate ground", "unknown finding", "empty ground", "not disputed", "ground id taken"]
  expect expected.filter(outcome => not reached.has(outcome)) == []
}
