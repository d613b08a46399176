// A small case that other tests vary.
import time
import ./award { Bonus, Terms }
import ./case { Advance, Case, Company, Effect, Finding, Id, LedgerLine, Person, ShootingDay }
import ./money { Money }

pub fn may(day: Int) -> time.Date { time.Date.of(2026, 5, day) else panic("a day in May") }

pub fn line(id: Id, payee: Id, amount: Money, pay_for: Id? = none) -> LedgerLine {
  LedgerLine { id, payee, amount, local: true, pay_for }
}

// With no findings, this qualifies 1,000 and earns both bonuses, for an award of 300.
pub fn sample() -> Case {
  Case {
    production: "Sample",
    award: Terms {
      reserved: 320,
      base_rate: 20,
      minimum_spend: 500,
      pay_cap: 200,
      bonuses: [
        Bonus { name: "resident crew", rate: 6, test: :resident_pay_share(50) },
        Bonus { name: "rural", rate: 4, test: :rural_days(2) },
      ],
    },
    advances: [Advance { id: "A1", amount: 150 }, Advance { id: "A2", amount: 100 }],
    people: [
      Person { id: "ann", role: :cast, resident: false },
      Person { id: "bo", role: :crew, resident: true },
      Person { id: "cy", role: :crew, resident: false },
    ],
    companies: [
      Company { id: "ann-ltd", people: ["ann"] },
      Company { id: "duo-ltd", people: ["ann", "bo"] },
    ],
    vendors: ["hotel", "trucks"],
    shooting_days: [4, 5].map(day => ShootingDay { date: may(day), rural: true }),
    ledger: [
      line("L1", "ann", 120),
      line("L2", "ann-ltd", 130),
      line("L3", "bo", 110),
      line("L4", "cy", 90),
      line("L5", "hotel", 400),
      line("L6", "trucks", 200),
    ],
    findings: [],
  }
}

pub fn with_lines(ledger: [LedgerLine]) -> Case { Case { ..sample(), ledger } }

// The findings are F1, F2 and so on, and all are disputed.
pub fn with_findings(effects: [Effect]) -> Case {
  findings = List.filled_by(effects.size, at => Finding {
    id: "F{at + 1}",
    effect: effects[at],
    disputed: true,
  })

  Case { ..sample(), findings }
}
