// Plans the best appeal. Caps, thresholds and shared findings make a ground's worth depend on which
// others are won, so every set of grounds is tried.
import json { Json }
import parallel
import ./audit { Books }
import ./award
import ./case { Case, Finding, Ground }
import ./condensed
import ./disputes
import ./findings { FindingId, Reversed }
import ./grounds
import ./intake
import ./money { Money, SignedMoney }
import ./problem { Problem }
import ./settlement { Settlement }

pub const max_grounds = 16

pub data Plan {
  grounds: List<ChosenGround>,
  fees: Money,
  net_gain: SignedMoney,
  worst_award: Money,  // The lowest award if any number of the grounds are won, before fees.
  if_won: Settlement,
}

pub Plan is Json

pub data ChosenGround {
  id: Text,
  fee: Money,
  at_stake: SignedMoney,  // How far the award falls if this is lost and the others are won.
}

// Every set of this many grounds, as a flag for each ground. Of any two sets, the first has the
// earliest ground on which they differ.
fn every_set(count: Int) -> List<List<Bool>> {
  var sets: List<List<Bool>> = [[]]
  for _ in 0..count {
    sets = sets.map(rest => [true] + rest) + sets.map(rest => [false] + rest)
  }

  sets
}

// Returns none if the fees are over the budget, or are too large to add up and so exceed any award.
fn affordable_fees(offered: [Ground], won: [Bool], budget: Money?) -> Money? {
  var total: SignedMoney = 0
  for at, ground in offered {
    if won[at] { total = try total.checked_add(ground.fee) }
  }

  if budget is some(limit) and total > limit { none } else { total }
}

fn named_by(ground: Ground, findings: [Finding]) -> Reversed {
  ids = Set.of(ground.findings)
  var named = Reversed()
  for at, finding in findings {
    if ids.has(finding.id) { named.add(FindingId(at)) }
  }

  named
}

// `named` has the findings of each ground.
fn reversed_by(named: [Reversed], won: [Bool]) -> Reversed {
  var reversed = Reversed()
  for at, findings in named {
    if won[at] { reversed.add_all(findings) }
  }

  reversed
}

fn award_without(case: Case, books: Books, ledger: condensed.Ledger, reversed: Reversed) -> Money {
  award.decide(case.award, ledger.figures(books, case.award.pay_cap, reversed)).amount
}

// What winning one set of grounds comes to.
data Outcome { won: List<Bool>, fees: Money, award: Money }

// The outcome of each set that's affordable, in the order of `every_set`.
fn outcomes(
  offered: [Ground],
  budget: Money?,
  award_if: pure fn([Bool]) -> Money,
) -> List<Outcome> {
  parallel
    .map(every_set(offered.size), won => {
      affordable_fees(offered, won, budget).map(fees => Outcome { won, fees, award: award_if(won) })
    })
    .filter_map(outcome => outcome)
}

// Of outcomes that tie on all three counts, this is the first.
fn best_of(weighed: [Outcome]) -> Outcome {
  weighed.min_by(outcome => {
    (outcome.fees - outcome.award, outcome.fees, outcome.won.count(is_won => is_won))
  }) else never
}

// Any part of an affordable set is affordable, so all of the plan's parts have been weighed.
fn worst_award(weighed: [Outcome], best: Outcome) -> Money {
  var worst = best.award
  for outcome in weighed {
    is_part = every at, is_won in outcome.won { not is_won or best.won[at] }
    if is_part { worst = min(worst, outcome.award) }
  }

  worst
}

fn without(case: Case, reversed: Reversed) -> Case {
  var left = List<Finding>()
  for at, finding in case.findings {
    if not reversed.has(FindingId(at)) { left.push(finding) }
  }

  Case { ..case, findings: left, appeal: none }
}

// Fails with a `Problem` if `settle` would, or if there are too many grounds.
pub fn plan(case: Case) -> Plan {
  books = intake.books(case)
  _ = intake.total_advanced(case)
  intake.check_bonuses(case)
  grounds.check(case)
  offered = grounds.all(case)
  if offered.size > max_grounds { fail Problem.too_many_grounds(offered.size, max_grounds) }

  ledger = condensed.Ledger(books.costs, Set.of(disputes.disputed(case.findings)))
  named = offered.map(ground => named_by(ground, case.findings))
  weighed = outcomes(offered, case.appeal?.budget, won => {
    award_without(case, books, ledger, reversed_by(named, won))
  })

  best = best_of(weighed)
  var chosen = List<ChosenGround>()
  for at, ground in offered {
    if not best.won[at] { continue }
    var others = copy best.won
    others[at] = false
    if_lost = award_without(case, books, ledger, reversed_by(named, others))
    chosen.push(ChosenGround { id: ground.id, fee: ground.fee, at_stake: best.award - if_lost })
  }

  Plan {
    grounds: chosen,
    fees: best.fees,
    net_gain: best.award - best.fees - award_without(case, books, ledger, Reversed()),
    worst_award: worst_award(weighed, best),
    if_won: settlement.settle(without(case, reversed_by(named, best.won))),
  }
}
