// Compares `settle` and `plan` with a slow model that judges the ledger a cent at a time. The model
// reads the case by its ids, and calls none of the library.
import ./appeal { ChosenGround, Plan, plan }
import ./award { BonusResult, Figures }
import ./case { Case, Effect, Finding, Ground, LedgerLine, Person, Role }
import ./disputes { Dispute }
import ./money { Money, Percent, SignedMoney }
import ./random_cases { random_case }
import ./settlement { CappedPerson, Settlement, settle }

fn names_cent(effect: Effect, line: LedgerLine, cent: Int) -> Bool {
  match effect {
    :disallow_cost(id) => id == line.id
    :disallow_payee(id) => id == line.payee
    :disallow_part(part) =>
      part.cost == line.id and 0 <= cent - (part.from else Money(0)).units < part.amount.units
    :owned_by(_) | :pay_of(_) | :not_pay(_) | :role_of(_) | :not_resident(_) | :not_rural(_) =>
      false
  }
}

fn whose_pay(case: Case, line: LedgerLine) -> Text? {
  for finding in case.findings {
    if finding.effect is :pay_of(said) and said.cost == line.id { return said.person }
    if finding.effect == :not_pay(line.id) { return none }
  }

  if line.pay_for is some(id) { return id }
  if case.people.any(person => person.id == line.payee) { return line.payee }
  for company in case.companies {
    if company.id == line.payee { return company.people[0] }
  }

  for finding in case.findings {
    if finding.effect is :owned_by(owned) and owned.vendor == line.payee { return owned.person }
  }

  none
}

fn role_of(case: Case, person: Person) -> Role {
  for finding in case.findings {
    if finding.effect is :role_of(said) and said.person == person.id { return said.role }
  }

  person.role
}

const one_cent: Money = 0.01

data Tally {
  local: Money = 0,
  refunded: Money = 0,
  disallowed: Money = 0,
  over_cap: Money = 0,
  pay: Map<Text, Money> = Map(),
  figures: Figures = Figures { qualified_spend: 0, crew_pay: 0, resident_pay: 0, rural_days: 0 },
}

fn tally_cents(case: Case) -> Tally {
  effects = case.findings.map(finding => finding.effect)
  var tally = Tally {}
  for line in case.ledger.filter(listed => listed.local) {
    refund_start = (line.refunded_from else Money(0)).units
    for cent in 0..line.amount.units {
      tally.local += one_cent
      if effects.any(effect => names_cent(effect, line, cent)) {
        tally.disallowed += one_cent
        continue
      }

      if refund_start <= cent < refund_start + line.refunded.units {
        tally.refunded += one_cent
        continue
      }

      if whose_pay(case, line) is some(id) {
        tally.pay.get_or_insert(id, 0) += one_cent
        if tally.pay[id] > case.award.pay_cap {
          tally.over_cap += one_cent
          continue
        }

        person = case.people.first_where(listed => listed.id == id) else panic("it's listed")
        if role_of(case, person) is :crew {
          tally.figures.crew_pay += one_cent
          if person.resident and not effects.has(:not_resident(id)) {
            tally.figures.resident_pay += one_cent
          }
        }
      }

      tally.figures.qualified_spend += one_cent
    }
  }

  tally.figures.rural_days =
    case.shooting_days.count(day => day.rural and not effects.has(:not_rural(day.date)))
  tally
}

// The settlement, as if nothing were disputed.
fn model_undisputed(case: Case) -> Settlement {
  terms = case.award
  Tally { local, refunded, disallowed, over_cap, pay, figures } = tally_cents(case)
  bonuses = terms.bonuses.map(bonus => BonusResult {
    bonus,
    survives: match bonus.test {
      :resident_pay_share(share) => figures.crew_pay > 0
        and figures.resident_pay.units * 10_000 >= figures.crew_pay.units * share.units
      :rural_days(days) => figures.rural_days >= days
    },
  })

  rate = terms.base_rate.units
    + bonuses.sum(tested => if tested.survives { tested.bonus.rate.units } else { 0 })
  is_short = figures.qualified_spend < terms.minimum_spend
  earned = Money.units(if is_short { 0 } else { figures.qualified_spend.units * rate / 10_000 })
  final_award = min(earned, terms.reserved)
  advanced = case.advances.sum(advance => advance.amount)
  Settlement {
    production: case.production,
    reserved: terms.reserved,
    final_award,
    advanced,
    repayment: Money.units(max(advanced.units - final_award.units, 0)),
    still_due: Money.units(max(final_award.units - advanced.units, 0)),
    disputes: [],
    award_if_all_reversed: final_award,
    local_spend: local,
    refunded,
    disallowed,
    over_cap,
    capped_people: case.people.filter_map(person => {
      paid = try pay.get(person.id)
      if paid <= terms.pay_cap { return none }
      CappedPerson { id: person.id, pay: paid, over_cap: paid - terms.pay_cap }
    }),
    figures,
    minimum_spend: terms.minimum_spend,
    meets_minimum_spend: not is_short,
    bonuses,
    rate: Percent.units(rate),
    earned,
  }
}

fn without(case: Case, is_reversed: fn(Finding) -> Bool) -> Case {
  Case { ..case, findings: case.findings.filter(finding => not is_reversed(finding)), appeal: none }
}

fn model(case: Case) -> Settlement {
  settled = model_undisputed(case)
  var disputes = List<Dispute>()
  for finding in case.findings.filter(listed => listed.disputed) {
    award_if_reversed = model_undisputed(without(case, other => other == finding)).final_award
    worth = award_if_reversed - settled.final_award
    disputes.insert(disputes.count(earlier => earlier.worth >= worth), Dispute {
      finding: finding.id,
      reason: finding.reason,
      award_if_reversed,
      worth,
    })
  }

  all_reversed = model_undisputed(without(case, finding => finding.disputed))
  Settlement { ..settled, disputes, award_if_all_reversed: all_reversed.final_award }
}

test "every field of the settlement matches the model" (seed: u64) {
  case = random_case(seed)
  expect settle(case) == model(case)
}

test "winning a dispute gives the award that was promised for it" (seed: u64) {
  case = random_case(seed)
  settled = settle(case)
  expect settle(without(case, finding => finding.disputed)).final_award
    == settled.award_if_all_reversed
  for dispute in settled.disputes {
    expect settle(without(case, finding => finding.id == dispute.finding)).final_award
      == settled.final_award + dispute.worth
  }
}

test "a valid appeal never changes the settlement" (seed: u64) {
  case = random_case(seed)
  expect settle(case) == settle(Case { ..case, appeal: none })
}

test "repeating every finding and reordering the records doesn't change the award" (seed: u64) {
  case = random_case(seed)

  // Once a part is repeated, it has to say where it starts.
  var placed = copy case.findings
  for edit finding in placed {
    if edit finding.effect is :disallow_part(part) { part.from = part.from else Money(0) }
  }

  repeats = placed.map(finding => Finding { ..finding, id: "{finding.id} again" })
  reordered = Case {
    ..case,
    people: case.people.reversed(),
    companies: case.companies.reversed(),
    vendors: case.vendors.reversed(),
    shooting_days: case.shooting_days.reversed(),
    ledger: case.ledger.reversed(),
    findings: repeats.reversed() + placed,
  }

  expect settle(reordered).final_award == settle(case).final_award
}

// Whether a `pay_of` takes one of the chosen lines from someone else.
fn overrules(case: Case, is_chosen: fn(LedgerLine) -> Bool) -> Bool {
  unsaid = without(case, finding => finding.effect is :pay_of(_))
  case.ledger.any(line => {
    is_chosen(line) and whose_pay(unsaid, line) is some(id) and whose_pay(case, line) != id
  })
}

fn worth_of_all(case: Case, is_chosen: fn(Effect) -> Bool) -> SignedMoney {
  settle(without(case, finding => is_chosen(finding.effect))).final_award - settle(case).final_award
}

test "the random cases reach every kind of outcome" {
  cases = List.filled_by(300, seed => random_case(u64(seed)))
  expect cases.any(case => case.people.is_empty())
  expect cases.any(case => random_cases.parts(case).any(part => part.from is none))
  expect cases.any(
    case => Set.of(case.findings.filter_map(finding => {
      if finding.effect is :owned_by(owned) { Text(owned.person) } else { none }
    })).size > 1
  )

  expect cases.any(case => overrules(case, line => line.pay_for is not none))
  expect cases.any(
    case => overrules(case, line => line.pay_for is none and case.vendors.has(line.payee))
  )

  // A role, and a line that's nobody's pay, each sometimes raise the award and sometimes lower it.
  roles = cases.map(case => worth_of_all(case, effect => effect is :role_of(_)))
  expect roles.any(worth => worth > 0) and roles.any(worth => worth < 0)

  not_pay = cases.map(case => worth_of_all(case, effect => effect is :not_pay(_)))
  expect not_pay.any(worth => worth > 0) and not_pay.any(worth => worth < 0)

  outcomes = cases.map(case => settle(case))
  expect outcomes.any(settled => settled.earned > settled.reserved)
  expect outcomes.any(settled => not settled.meets_minimum_spend)
  expect outcomes.any(settled => settled.over_cap > 0 and settled.repayment > 0)
  expect outcomes.any(settled => settled.capped_people.size > 1)
  expect outcomes.any(settled => settled.disputes.any(dispute => dispute.worth < 0))

  // Some cases have no refunds, and in others a refund and the findings overlap.
  expect cases.any(case => case.ledger.size > 5 and case.ledger.all(line => line.refunded == 0))
  expect cases.any(case => {
    came_back = case.ledger.filter(line => line.local).sum(line => line.refunded)
    0 < settle(case).refunded < came_back
  })

  // Where a refund starts sometimes changes the award.
  expect cases.any(case => {
    ledger = case.ledger.map(line => LedgerLine { ..line, refunded_from: Money(0) })
    settle(Case { ..case, ledger }).final_award != settle(case).final_award
  })

  // Two bonuses are kept or lost in all four ways.
  pairs = outcomes.filter(settled => settled.bonuses.size == 2)
  expect Set.of(pairs.map(settled => settled.bonuses.map(tested => tested.survives))).size == 4
}

fn model_grounds(case: Case) -> List<Ground> {
  var all = List<Ground>()
  if case.appeal is some(given) { all.extend(given.grounds) }
  for finding in case.findings {
    if finding.disputed and not all.any(ground => ground.findings.has(finding.id)) {
      all.push(Ground { id: finding.id, findings: [finding.id], fee: 0 })
    }
  }

  all
}

fn subsets(all: [Ground]) -> List<List<Ground>> {
  last = all.last() else return [[]]
  subsets(all[..all.size - 1]).flat_map(set => [set, set + [last]])
}

fn after_winning(case: Case, won: [Ground]) -> Case {
  without(case, finding => won.any(ground => ground.findings.has(finding.id)))
}

fn award_after(case: Case, won: [Ground]) -> Money {
  model_undisputed(after_winning(case, won)).final_award
}

fn fees_of(set: [Ground]) -> Money { set.sum(ground => ground.fee) }

data Weighed { set: List<Ground>, net_gain: SignedMoney }

fn beats(one: Weighed, other: Weighed, all: [Ground]) -> Bool {
  if one.net_gain != other.net_gain { return one.net_gain > other.net_gain }
  if fees_of(one.set) != fees_of(other.set) { return fees_of(one.set) < fees_of(other.set) }
  if one.set.size != other.set.size { return one.set.size < other.set.size }
  all.first_where(ground => one.set.has(ground) != other.set.has(ground)) is some(earliest)
    and one.set.has(earliest)
}

fn model_plan(case: Case) -> Plan {
  all = model_grounds(case)
  today = award_after(case, [])
  var best = Weighed { set: [], net_gain: 0 }
  for set in subsets(all) {
    if case.appeal?.budget is some(budget) and fees_of(set) > budget { continue }
    weighed = Weighed { set, net_gain: award_after(case, set) - today - fees_of(set) }
    if beats(weighed, best, all) { best = weighed }
  }

  if_won = model(after_winning(case, best.set))
  Plan {
    grounds: best.set.map(ground => ChosenGround {
      id: ground.id,
      fee: ground.fee,
      at_stake: if_won.final_award - award_after(case, best.set.filter(other => other != ground)),
    }),
    fees: fees_of(best.set),
    net_gain: best.net_gain,
    worst_award: subsets(best.set).map(won => award_after(case, won)).min()
      else panic("there's one"),
    if_won,
  }
}

test "every field of the plan matches the model" (seed: u64) {
  case = random_case(seed)
  expect plan(case) == model_plan(case)
}

test "the random cases reach every kind of plan" {
  cases = List.filled_by(1000, seed => random_case(u64(seed)))
  plans = cases.map(case => plan(case))
  expect plans.any(planned => planned.grounds.is_empty())
  expect plans.any(planned => planned.grounds.size > 2 and planned.fees > 0)
  expect plans.any(planned => planned.grounds.any(ground => ground.at_stake > planned.net_gain))
  expect cases.any(case => plan(case).worst_award < settle(case).final_award)
  expect cases.any(case => plan(case).if_won.final_award > settle(case).award_if_all_reversed)

  expect cases.any(case => plan(case).if_won.refunded > settle(case).refunded)

  // The budget sometimes rules out a better plan, and is sometimes spent to the cent.
  expect cases.any(case => {
    var unlimited = copy case
    if edit unlimited.appeal is some(given) { given.budget = none }
    plan(unlimited).net_gain > plan(case).net_gain and case.appeal?.budget == plan(case).fees
  })
}
