// Random cases that must all be settled. They're small and crowded, so that findings overlap,
// people are paid in several ways, and figures land on their thresholds.
import random { Rng }
import ./award { Bonus, Figures, Terms }
import ./case { Advance, Appeal, Assignment, Attribution, Case, Company, Effect, Finding, Ground }
import ./case { Id, LedgerLine, Ownership, Part, Person, Role, ShootingDay }
import ./money { Money, Percent }
import ./samples { may }
import ./settlement

fn cents_below(edit rng: Rng, limit: Int) -> Money { Money.units(rng.below(limit)) }

pub fn pick<T: Copy>(edit rng: Rng, items: [T]) -> T { items[rng.below(items.size)] }

// This many of the items, in a random order.
fn some_of<T: Copy>(edit rng: Rng, items: [T], count: Int) -> List<T> {
  var chosen = copy items
  rng.shuffle(edit chosen)
  chosen.truncate(count)
  chosen
}

fn random_terms(edit rng: Rng) -> Terms {
  bonuses = List.filled_by(rng.below(4), at => Bonus {
    name: "bonus {at}",
    rate: Percent.units(rng.below(3334)),
    test: if rng.below(3) == 0 {
      :rural_days(rng.below(4))
    } else {
      :resident_pay_share(Percent.units(pick(edit rng, [0, 3333, 5000, 6667, 10_000])))
    },
  })

  // A high rate keeps rounding from hiding a wrong cent, so half of the cases offer 100% in all.
  room = 10_000 - bonuses.sum(bonus => bonus.rate.units)
  Terms {
    reserved: cents_below(edit rng, 200),
    base_rate: Percent.units(if rng.below(2) == 0 { room } else { rng.below(room + 1) }),
    minimum_spend: cents_below(edit rng, 50),
    pay_cap: cents_below(edit rng, 60),
    bonuses,
  }
}

// A case with its people, payees and days, and nothing in its ledger. Some of its ids only just
// count as different.
fn random_production(edit rng: Rng) -> Case {
  names: List<Id> = some_of(edit rng, ["ann", "ann\t", "änn", "Änn", "Bo B"], pick(edit rng, [
    0, 1, 2, 2, 3, 3, 4, 5,
  ]))
  Case {
    production: "Random",
    award: random_terms(edit rng),
    advances: List.filled_by(rng.below(3), at => Advance {
      id: "{at}",
      amount: cents_below(edit rng, 60),
    }),
    people: names.map(id => Person {
      id,
      role: if rng.below(4) > 0 { :crew } else { :cast },
      resident: rng.below(5) < 3,
    }),
    companies: List.filled_by(rng.below(min(names.size, 3) + 1), at => Company {
      id: "company {at}",
      people: List.filled_by(1 + rng.below(3), _ => pick(edit rng, names)),
    }),
    vendors: List.filled_by(1 + rng.below(3), at => Id("vendor {at}")),
    shooting_days: some_of(edit rng, [1, 2, 3, 4], rng.below(5))
      .map(day => ShootingDay { date: may(day), rural: rng.below(4) > 0 }),
    ledger: [],
    findings: [],
  }
}

pub fn payees(case: Case) -> List<Id> {
  case.people.map(person => person.id) + case.companies.map(company => company.id) + case.vendors
}

fn random_line(edit rng: Rng, case: Case, id: Id) -> LedgerLine {
  payee = pick(edit rng, payees(case))
  earners: List<Id> = match case.companies.first_where(company => company.id == payee) {
    some(company) => company.people
    none if case.vendors.has(payee) => case.people.map(person => person.id)
    none => [payee]
  }

  has_to_say = not case.vendors.has(payee) and Set.of(earners).size > 1
  says = has_to_say or not earners.is_empty() and rng.below(3) == 0
  LedgerLine {
    id,
    payee,
    amount: cents_below(edit rng, 40),
    local: rng.below(8) > 0,
    pay_for: if says { pick(edit rng, earners) } else { none },
  }
}

fn random_refund(edit rng: Rng, line: LedgerLine) -> Money {
  match rng.below(8) {
    0 => line.amount
    1..=3 => cents_below(edit rng, line.amount.units + 1)
    else => 0
  }
}

pub fn is_partly_refunded(line: LedgerLine) -> Bool { 0 < line.refunded < line.amount }

fn random_ownership(edit rng: Rng, case: Case) -> Ownership {
  vendor = pick(edit rng, case.vendors)
  for finding in case.findings {
    if finding.effect is :owned_by(owned) and owned.vendor == vendor { return owned }
  }

  Ownership { vendor, person: pick(edit rng, case.people).id }
}

// Says whose pay the cost is, or that it's nobody's, as any earlier finding did.
fn random_attribution(edit rng: Rng, case: Case, cost: Id) -> Effect {
  for finding in case.findings {
    effect = finding.effect
    if effect is :pay_of(said) and said.cost == cost or effect == :not_pay(cost) { return effect }
  }

  if rng.below(3) == 0 { return :not_pay(cost) }
  :pay_of(Attribution { cost, person: pick(edit rng, case.people).id })
}

pub fn random_role(edit rng: Rng) -> Role { pick(edit rng, Role.all) }

fn random_assignment(edit rng: Rng, case: Case) -> Assignment {
  person = pick(edit rng, case.people).id
  for finding in case.findings {
    if finding.effect is :role_of(said) and said.person == person { return said }
  }

  Assignment { person, role: random_role(edit rng) }
}

fn random_effect(edit rng: Rng, case: Case) -> Effect {
  line = pick(edit rng, case.ledger.first_items(4))  // With so few, findings often overlap.
  match rng.below(15) {
    0 => :disallow_cost(line.id)
    1 => :disallow_payee(
      if rng.below(3) > 0 { line.payee } else { pick(edit rng, case.ledger).payee }
    )
    2 | 3 if not case.people.is_empty() => :owned_by(random_ownership(edit rng, case))
    4 if not case.people.is_empty() => :not_resident(pick(edit rng, case.people).id)
    5 if not case.shooting_days.is_empty() => :not_rural(pick(edit rng, case.shooting_days).date)
    6..=8 if not case.people.is_empty() => random_attribution(edit rng, case, line.id)
    9 | 10 if not case.people.is_empty() => :role_of(random_assignment(edit rng, case))
    else => {
      from = cents_below(edit rng, line.amount.units + 1)
      amount = cents_below(edit rng, (line.amount - from).units + 1)
      :disallow_part(Part { cost: line.id, amount, from })
    }
  }
}

pub fn parts(case: Case) -> List<Part> {
  case.findings.filter_map(finding => if finding.effect is :disallow_part(part) {
    part
  } else {
    none
  })
}

// Moves thresholds to where the audited figures only just meet them, or only just miss.
fn move_to_the_edge(edit rng: Rng, edit terms: Terms, figures: Figures) {
  if rng.below(4) == 0 {
    terms.minimum_spend = figures.qualified_spend + cents_below(edit rng, 2)
  }

  if figures.resident_pay == figures.crew_pay { return }
  share = figures.resident_pay.units * 10_000 / figures.crew_pay.units
  terms.bonuses = terms.bonuses.map(bonus => if bonus.test is :resident_pay_share(_) {
    Bonus { ..bonus, test: :resident_pay_share(Percent.units(share + rng.below(2))) }
  } else {
    bonus
  })
}

// The fees are so small that sets of grounds often tie, or just fit the budget. A ground may take
// the id of a finding that it names.
fn random_appeal(edit rng: Rng, findings: [Finding]) -> Appeal {
  disputed = findings.filter(finding => finding.disputed).map(finding => Text(finding.id))
  var grounds = List<Ground>()
  for at in 0..rng.below(min(disputed.size, 5) + 1) {
    named = List.filled_by(1 + rng.below(3), _ => pick(edit rng, disputed))
    borrows_id = rng.below(4) == 0 and not grounds.any(ground => ground.id == named[0])
    grounds.push(Ground {
      id: if borrows_id { named[0] } else { "ground {at}" },
      findings: named,
      fee: cents_below(edit rng, pick(edit rng, [1, 3, 12])),
    })
  }

  Appeal { budget: if rng.below(2) == 0 { cents_below(edit rng, 8) } else { none }, grounds }
}

// Advances, costs and findings are all numbered from "0", since each kind has its own ids.
pub fn random_case(seed: u64) -> Case {
  var rng = random.new(seed)
  var case = random_production(edit rng)
  for at in 0..1 + rng.below(12) { case.ledger.push(random_line(edit rng, case, "{at}")) }
  for at in 0..rng.below(11) {
    effect = random_effect(edit rng, case)
    case.findings.push(Finding { id: "{at}", effect, disputed: rng.below(3) > 0, reason: "r{at}" })
  }

  // A vendor that has an owner can't be paid for anyone else.
  for finding in case.findings {
    :owned_by(owned) = finding.effect else continue
    for edit line in case.ledger {
      if line.payee == owned.vendor and line.pay_for is not none { line.pay_for = owned.person }
    }
  }

  // A partial refund on a line with parts has to say where it starts, and any other may.
  all_parts = parts(case)
  if rng.below(2) == 0 {
    for edit line in case.ledger {
      line.refunded = random_refund(edit rng, line)
      has_to_say = is_partly_refunded(line) and all_parts.any(part => part.cost == line.id)
      if has_to_say or rng.below(2) == 0 {
        line.refunded_from = cents_below(edit rng, (line.amount - line.refunded).units + 1)
      }
    }
  }

  // The only part of a cost needn't say where it starts, unless the cost has a partial refund.
  for edit finding in case.findings {
    if edit finding.effect is :disallow_part(part) {
      has_to_say = all_parts.count(other => other.cost == part.cost) > 1
        or case.ledger.any(line => line.id == part.cost and is_partly_refunded(line))
      if not has_to_say and rng.below(2) == 0 { part.from = none }
    }
  }

  rng.shuffle(edit case.findings)
  figures = settlement.settle(case).figures
  move_to_the_edge(edit rng, edit case.award, figures)
  if rng.below(4) > 0 { case.appeal = random_appeal(edit rng, case.findings) }
  case
}
