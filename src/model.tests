// Compares `settle` with a slow model that judges the ledger a cent at a time. The model reads the
// case by its ids, and calls none of the library, so it covers intake.stet, which isn't proved.
import random { Rng }
import ./award { Bonus, Terms }
import ./case { Advance, Case, Effect, Finding, LedgerLine, Ownership, Part, Person, ShootingDay }
import ./money { Money }
import ./samples { may, sample }
import ./settlement { settle }

fn names_cent(effect: Effect, line: LedgerLine, cent: Int) -> Bool {
  match effect {
    :disallow_cost(id) => id == line.id
    :disallow_payee(id) => id == line.payee
    :disallow_part(part) =>
      part.cost == line.id and 0 <= cent - (part.from else Money(0)).units < part.amount.units
    :owned_by(_) | :not_resident(_) | :not_rural(_) => false
  }
}

fn whose_pay(case: Case, line: LedgerLine) -> Text? {
  if line.pay_for is some(id) { return id }
  if case.people.any(person => person.id == line.payee) { return line.payee }
  for company in case.companies {
    if company.id == line.payee { return company.people[0] }
  }

  for finding in case.findings {
    if finding.effect is :owned_by(owned) and owned.vendor == line.payee { return owned.person }
  }

  none
}

// In cents.
fn model_award(case: Case) -> Int {
  effects = case.findings.map(finding => finding.effect)
  var qualified = 0, crew = 0, residents = 0, counted = Map<Text, Int>()
  for line in case.ledger {
    for cent in 0..line.amount.units {
      if not line.local or effects.any(effect => names_cent(effect, line, cent)) { continue }
      if whose_pay(case, line) is some(id) {
        counted.increment(id)
        if counted[id] > case.award.pay_cap.units { continue }
        person = case.people.first_where(listed => listed.id == id) else panic("it's listed")
        if person.role is :crew {
          crew += 1
          if person.resident and not effects.has(:not_resident(id)) { residents += 1 }
        }
      }

      qualified += 1
    }
  }

  rural = case.shooting_days.count(day => day.rural and not effects.has(:not_rural(day.date)))
  var rate = case.award.base_rate.units
  for bonus in case.award.bonuses {
    is_met = match bonus.test {
      :resident_pay_share(share) => crew > 0 and residents * 10_000 >= crew * share.units
      :rural_days(days) => rural >= days
    }

    if is_met { rate += bonus.rate.units }
  }

  if qualified < case.award.minimum_spend.units { return 0 }
  min(qualified * rate / 10_000, case.award.reserved.units)
}

fn model_award_without(case: Case, is_reversed: fn(Finding) -> Bool) -> Int {
  model_award(Case { ..case, findings: case.findings.filter(finding => not is_reversed(finding)) })
}

fn cents_below(edit rng: Rng, limit: Int) -> Money { Money.units(rng.below(limit)) }

fn pick(edit rng: Rng, ids: [Str]) -> Text { ids[rng.below(ids.size)] }

fn random_line(edit rng: Rng, id: Str) -> LedgerLine {
  payee = pick(edit rng, ["ann", "bo", "cy", "ann-ltd", "duo-ltd", "hotel", "trucks"])
  pay_for: Text? = match payee {
    "duo-ltd" => pick(edit rng, ["ann", "bo"])
    "hotel" if rng.below(2) == 0 => pick(edit rng, ["ann", "bo", "cy"])
    else => none
  }

  LedgerLine { id, payee, amount: cents_below(edit rng, 40), local: rng.below(8) > 0, pay_for }
}

fn random_effect(edit rng: Rng, ledger: [LedgerLine]) -> Effect {
  line = ledger[rng.below(min(ledger.size, 4))]  // With so few, findings often overlap.
  match rng.below(9) {
    0 => :disallow_cost(line.id)
    1 => :disallow_payee(line.payee)
    2 => :owned_by(Ownership { vendor: pick(edit rng, ["hotel", "trucks"]), person: "bo" })
    3 => :not_resident(pick(edit rng, ["ann", "bo", "cy"]))
    4 => :not_rural(may(1 + rng.below(3)))
    else => {
      from = cents_below(edit rng, line.amount.units + 1)
      amount = cents_below(edit rng, (line.amount - from).units + 1)
      :disallow_part(Part { cost: line.id, amount, from })
    }
  }
}

fn random_case(seed: u64) -> Case {
  var rng = random.new(seed)
  ledger = List.filled_by(1 + rng.below(12), at => random_line(edit rng, "L{at}"))
  Case {
    ..sample(),
    award: Terms {
      reserved: cents_below(edit rng, 200),
      base_rate: 61.25,  // A high rate keeps rounding from hiding a wrong cent.
      minimum_spend: cents_below(edit rng, 60),
      pay_cap: cents_below(edit rng, 60),
      bonuses: [
        Bonus { name: "crew", rate: 25, test: :resident_pay_share(50) },
        Bonus { name: "rural", rate: 13.75, test: :rural_days(2) },
      ],
    },
    advances: List.filled_by(rng.below(3), at => Advance {
      id: "A{at}",
      amount: cents_below(edit rng, 60),
    }),
    people: sample().people.map(person => Person {
      id: person.id,
      role: if rng.below(4) > 0 { :crew } else { :cast },
      resident: rng.below(3) > 0,
    }),
    shooting_days: [1, 2, 3].map(day => ShootingDay { date: may(day), rural: rng.below(4) > 0 }),
    ledger,
    findings: List.filled_by(rng.below(8), at => Finding {
      id: "F{at}",
      effect: random_effect(edit rng, ledger),
      disputed: rng.below(3) > 0,
    }),
  }
}

test "the award, the repayment and the ranking match the model" (seed: u64) {
  case = random_case(seed)
  settled = settle(case)
  expected = model_award(case)
  advanced = case.advances.sum(advance => advance.amount.units)
  expect settled.final_award.units == expected
  expect settled.repayment.units == max(advanced - expected, 0)
  expect settled.still_due.units == max(expected - advanced, 0)
  expect settled.award_if_all_reversed.units
    == model_award_without(case, finding => finding.disputed)

  worths = case.findings.filter(finding => finding.disputed).map(finding => {
    (Text(finding.id), model_award_without(case, other => other.id == finding.id) - expected)
  })

  expect settled.disputes.map(dispute => (dispute.finding, dispute.worth.units))
    == worths.sorted_by(((_, worth)) => -worth)
}

test "repeating every finding and reordering the records doesn't change the award" (seed: u64) {
  case = random_case(seed)
  repeats = case.findings.map(finding => Finding { ..finding, id: "{finding.id} again" })
  reordered = Case {
    ..case,
    people: case.people.reversed(),
    ledger: case.ledger.reversed(),
    findings: repeats.reversed() + case.findings,
  }

  expect settle(reordered).final_award == settle(case).final_award
}

test "the random cases reach every kind of outcome" {
  outcomes = List.filled_by(300, seed => settle(random_case(u64(seed))))
  expect outcomes.any(settled => settled.earned > settled.reserved)
  expect outcomes.any(settled => not settled.meets_minimum_spend)
  expect outcomes.any(settled => settled.over_cap > 0 and settled.repayment > 0)
  expect outcomes.any(settled => settled.disputes.any(dispute => dispute.worth < 0))
  expect Set.of(outcomes.map(settled => settled.rate.units)).size == 4
}
