// Turns a film's provisional regional incentive into its final award, after the audit. This is all
// that other projects see: `settle`, `plan_appeal`, and the types that they take and return.

pub module

import ./src/appeal
import ./src/appeal_rules
import ./src/award
import ./src/case as cases
import ./src/disputes
import ./src/money
import ./src/problem
import ./src/settlement
import ./src/validity

pub type Money = money.Money
pub type SignedMoney = money.SignedMoney
pub type Percent = money.Percent
pub type Points = money.Points

// A case and its parts.
pub type Case = cases.Case
pub type Id = cases.Id
pub type Terms = award.Terms
pub type Bonus = award.Bonus
pub type BonusTest = award.BonusTest
pub type DayCount = award.DayCount
pub type Advance = cases.Advance
pub type Person = cases.Person
pub type Role = cases.Role
pub type Company = cases.Company
pub type ShootingDay = cases.ShootingDay
pub type LedgerLine = cases.LedgerLine
pub type Finding = cases.Finding
pub type Effect = cases.Effect
pub type Part = cases.Part
pub type Ownership = cases.Ownership
pub type Attribution = cases.Attribution
pub type Assignment = cases.Assignment
pub type Appeal = cases.Appeal
pub type Ground = cases.Ground

// What a case comes to.
pub type Settlement = settlement.Settlement
pub type Dispute = disputes.Dispute
pub type CappedPerson = settlement.CappedPerson
pub type Figures = award.Figures
pub type BonusResult = award.BonusResult
pub type Problem = problem.Problem

// What to appeal.
pub type Plan = appeal.Plan
pub type ChosenGround = appeal.ChosenGround

// Only claims use this, but a method of `Figures` returns it.
pub type ExactFigures = award.ExactFigures

// Fails if the case contradicts itself or leaves the award in doubt. What's proved of the answer is
// in src/settlement.stet.
pub fn settle(case: Case) -> Settlement fails Problem {
  claim never panics
  claim terminates
  claim succeeds == validity.is_valid(case)
  claim if succeeds { result == settlement.settle(case) }

  settlement.settle(case)
}

// Chooses the grounds that gain the most after their fees. Fails if `settle` would, or if there are
// more than 16 grounds. What's proved of the answer is in src/appeal.stet.
pub fn plan_appeal(case: Case) -> Plan fails Problem {
  claim never panics
  claim terminates
  claim succeeds == (validity.is_valid(case) and appeal_rules.offered(case).size <= 16)
  claim if succeeds { result == appeal.plan(case) }

  appeal.plan(case)
}
