// A small case that other tests vary, and the helpers that they share for any case.
import time
import ./appeal { Plan }
import ./award { Bonus, Terms }
import ./case { Advance, Appeal, Assignment, Attribution, Case, Company, Effect, Finding, Ground }
import ./case { Id, LedgerLine, Ownership, Part, Person, Role, ShootingDay }
import ./disputes { Dispute }
import ./money { Money, SignedMoney }

pub fn may(day: Int) -> time.Date { time.Date.of(2026, 5, day) else panic("a day in May") }

pub fn line(id: Id, payee: Id, amount: Money, pay_for: Id? = none) -> LedgerLine {
  LedgerLine { id, payee, amount, local: true, pay_for }
}

// With no findings, this qualifies 1,000 and earns both bonuses, for an award of 300.
pub fn sample() -> Case {
  Case {
    production: "Sample",
    award: Terms {
      reserved: 320,
      base_rate: 20,
      minimum_spend: 500,
      pay_cap: 200,
      bonuses: [
        Bonus { name: "resident crew", rate: 6, test: :resident_pay_share(50) },
        Bonus { name: "rural", rate: 4, test: :rural_days(2) },
      ],
    },
    advances: [Advance { id: "A1", amount: 150 }, Advance { id: "A2", amount: 100 }],
    people: [
      Person { id: "ann", role: :cast, resident: false },
      Person { id: "bo", role: :crew, resident: true },
      Person { id: "cy", role: :crew, resident: false },
    ],
    companies: [
      Company { id: "ann-ltd", people: ["ann"] },
      Company { id: "duo-ltd", people: ["ann", "bo"] },
    ],
    vendors: ["hotel", "trucks"],
    shooting_days: [4, 5].map(day => ShootingDay { date: may(day), rural: true }),
    ledger: [
      line("L1", "ann", 120),
      line("L2", "ann-ltd", 130),
      line("L3", "bo", 110),
      line("L4", "cy", 90),
      line("L5", "hotel", 400),
      line("L6", "trucks", 200),
    ],
    findings: [],
  }
}

pub fn with_lines(ledger: [LedgerLine]) -> Case { Case { ..sample(), ledger } }

// Adds disputed findings after the case's own. They're numbered on from those, as F1, F2 and so on.
pub fn with_disputes(case: Case, effects: [Effect]) -> Case {
  added = List.filled_by(effects.size, at => Finding {
    id: "F{case.findings.size + at + 1}",
    effect: effects[at],
    disputed: true,
  })

  Case { ..case, findings: case.findings + added }
}

pub fn with_findings(effects: [Effect]) -> Case { with_disputes(sample(), effects) }

pub fn with_grounds(case: Case, grounds: [Ground], budget: Money? = none) -> Case {
  Case { ..case, appeal: Appeal { budget, grounds } }
}

pub fn ground(id: Str, findings: [Str], fee: Money = 0) -> Ground {
  Ground { id, findings: findings.map(finding => Text(finding)), fee }
}

pub fn part(cost: Str, amount: Money, from: Money? = none) -> Effect {
  :disallow_part(Part { cost, amount, from })
}

pub fn owned_by(vendor: Str, person: Str) -> Effect { :owned_by(Ownership { vendor, person }) }

pub fn pay_of(cost: Str, person: Str) -> Effect { :pay_of(Attribution { cost, person }) }

pub fn role_of(person: Str, role: Role) -> Effect { :role_of(Assignment { person, role }) }

pub fn worths(disputes: [Dispute]) -> List<(Text, SignedMoney)> {
  disputes.map(dispute => (dispute.finding, dispute.worth))
}

pub fn chosen_ids(plan: Plan) -> List<Text> { plan.grounds.map(chosen => chosen.id) }

pub fn stakes(plan: Plan) -> List<(Text, SignedMoney)> {
  plan.grounds.map(chosen => (chosen.id, chosen.at_stake))
}
