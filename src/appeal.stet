// Plans the best appeal. Caps, thresholds and shared findings make a ground's worth depend on which
// others are won, so every set of grounds is tried.
import json { Json }
import parallel
import ./appeal_rules
import ./audit { Books }
import ./award
import ./case { Case, Finding, Ground }
import ./condensed
import ./disputes
import ./findings { FindingId, Reversed }
import ./grounds
import ./intake
import ./matching
import ./money { Money, SignedMoney }
import ./problem { Problem }
import ./rules
import ./settlement { Settlement }
import ./validity

part appeal_proofs

const max_grounds = 16

pub data Plan {
  grounds: List<ChosenGround>,
  fees: Money,
  net_gain: SignedMoney,
  worst_award: Money,  // The lowest award if any number of the grounds are won, before fees.
  if_won: Settlement,
}

pub Plan is Json

pub data ChosenGround {
  id: Text,
  fee: Money,
  at_stake: SignedMoney,  // How far the award falls if this is lost and the others are won.
}

// Every set of this many grounds, as a flag for each ground. Of any two sets, the first has the
// earliest ground on which they differ.
fn every_set(count: Size) -> List<List<Bool>> {
  proved require count <= max_grounds
  claim never panics
  claim are_all_sets(result, count)

  var sets: List<List<Bool>> = [[]]
  for size in 0..count {
    proof one_more_ground(sets, size)
    sets = sets.map(rest => [true] + rest) + sets.map(rest => [false] + rest)
  }

  sets
}

// Returns none if the fees are too large to add up, and so exceed any award.
fn total_fees(offered: [Ground], set: [Bool]) -> Money? {
  proved require set.size == offered.size
  claim never panics
  claim (result is none) == (appeal_rules.fees(offered, set) > Int.max_value())
  claim if result is some(fees) { fees.units == appeal_rules.fees(offered, set) }

  var total: SignedMoney = 0
  for at, ground in offered {
    if set[at] { total = try total.checked_add(ground.fee) }
  }

  total
}

fn named_by(ground: Ground, findings: [Finding]) -> Reversed {
  claim are_named_by(result, ground, findings)

  ids = Set.of(ground.findings)
  var named = Reversed()
  for at, finding in findings {
    if ids.has(finding.id) { named.add(FindingId(at)) }
  }

  named
}

// All that it takes to work out the award for any set of a case's grounds.
data Planner {
  offered: List<Ground>,
  named: List<Reversed>,  // The findings of each ground.
  books: Books,
  ledger: condensed.Ledger,
}

fn Planner.new(case: Case) -> Planner {
  claim never panics
  claim succeeds == (validity.is_valid(case) and appeal_rules.offered(case).size <= max_grounds)
  claim if succeeds { result.is_for(case) }

  books = intake.check(case).books
  offered = grounds.all(case)
  if offered.size > max_grounds { fail Problem.too_many_grounds(offered.size, max_grounds) }

  named = offered.map(ground => named_by(ground, case.findings))
  ledger = condensed.Ledger(books, Set.of(disputes.disputed(case.findings)))
  Planner { offered, named, books, ledger }
}

fn reversed_by(named: [Reversed], won: [Bool]) -> Reversed {
  proved require won.size == named.size
  claim every finding: FindingId {
    result.has(finding) == any at, findings in named { won[at] and findings.has(finding) }
  }

  var reversed = Reversed()
  for at, findings in named {
    if won[at] { reversed.add_all(findings) }
  }

  reversed
}

fn Planner.award_if_won(self, case: Case, won: [Bool]) -> Money {
  proved require @is_for(case), won.size == @offered.size
  claim never panics
  claim result.units == appeal_rules.award(case, won)

  reversed = reversed_by(@named, won)
  proof grounds_reversed(case, case.findings.size, reversed, won)
  proof matching.figures_agree(@books, case, reversed)
  award.decide(case.award, @ledger.figures(@books, case.award.pay_cap, reversed)).amount
}

// What winning one set of grounds comes to.
data Outcome { won: List<Bool>, fees: Money, award: Money }

// Returns none if the set isn't affordable.
fn Planner.outcome(self, case: Case, won: [Bool]) -> Outcome? {
  proved require @is_for(case), won.size == @offered.size
  claim never panics
  claim (result is not none) == is_affordable(case, won)
  claim if result is some(outcome) { outcome.won == won and outcome.is_right(case) }

  fees = try total_fees(@offered, won)
  if case.appeal?.budget is some(budget) and fees > budget { return none }
  Outcome { won, fees, award: @award_if_won(case, won) }
}

// The outcome of each set that's affordable, in the order of `every_set`.
fn Planner.outcomes(self, case: Case) -> List<Outcome> {
  proved require @is_for(case)
  claim never panics
  claim are_all_outcomes(result, case)

  sets = every_set(@offered.size)
  weighed = parallel.map(sets, won => @outcome(case, won))
  var outcomes = List<Outcome>()
  for at, found in weighed {
    invariant every outcome in outcomes { outcome.is_right(case) }
    invariant every outcome in outcomes {
      any done in 0..at { sets[done] == outcome.won }
    }

    invariant every done in 0..at {
      if is_affordable(case, sets[done]) {
        any outcome in outcomes { outcome.won == sets[done] }
      }
    }

    invariant are_in_order(outcomes)

    if found is some(outcome) { outcomes.push(outcome) }
  }

  outcomes
}

// Of outcomes that tie on all three counts, this is the first.
fn best_of(outcomes: [Outcome]) -> Outcome {
  proved require outcomes.size > 0
  claim never panics
  claim any at, outcome in outcomes { identical(outcome, result) and is_first_best(outcomes, at) }

  outcomes.min_by(outcome => {
    (outcome.fees - outcome.award, outcome.fees, outcome.won.count(is_won => is_won))
  }) else never
}

// Any part of an affordable set is affordable, so each part of the best set has an outcome.
fn worst_award(outcomes: [Outcome], best: Outcome) -> Money {
  proved require every outcome in outcomes { outcome.won.size == best.won.size }
  claim never panics
  claim every outcome in outcomes {
    if appeal_rules.is_part_of(outcome.won, best.won) { result <= outcome.award }
  }

  claim result == best.award or any outcome in outcomes {
    appeal_rules.is_part_of(outcome.won, best.won) and result == outcome.award
  }

  var worst = best.award
  for outcome in outcomes {
    is_part = every at, is_won in outcome.won { not is_won or best.won[at] }
    if is_part { worst = min(worst, outcome.award) }
  }

  worst
}

// Whether this is the right entry for the set's ground at this position.
spec fn ChosenGround.values(self, case: Case, set: [Bool], at: Int) -> Bool {
  offered = appeal_rules.offered(case)
  set.size == offered.size
    and 0 <= at < set.size
    and @id == offered[at].id
    and @fee == offered[at].fee
    and @at_stake.units
      == appeal_rules.award(case, set) - appeal_rules.award(case, set.with_item_at(at, false))
}

// Whether there's a right entry for each of the set's grounds before `end`, in order, and no other.
spec fn are_chosen(chosen: [ChosenGround], case: Case, set: [Bool], end: Int) -> Bool {
  positions = range_list(0, end).filter(at => appeal_rules.has(set, at))
  chosen.size == positions.size and every nth, at in positions { chosen[nth].values(case, set, at) }
}

fn Planner.chosen_grounds(self, case: Case, best: Outcome) -> List<ChosenGround> {
  proved require @is_for(case), best.is_right(case)
  claim never panics
  claim are_chosen(result, case, best.won, best.won.size)

  var chosen = List<ChosenGround>()
  for at, ground in @offered {
    // This keeps the proof quick.
    invariant are_chosen(chosen, case, best.won, at)

    if not best.won[at] { continue }
    var others = copy best.won
    others[at] = false
    at_stake = best.award - @award_if_won(case, others)
    chosen.push(ChosenGround { id: ground.id, fee: ground.fee, at_stake })
  }

  chosen
}

// Whether `after` is the case without the findings of the set, and without its appeal.
pub spec fn is_after_winning(after: Case, case: Case, won: [Bool]) -> Bool {
  after.findings == appeal_rules.findings_left(case, won)
    and identical(after, Case { ..case, findings: after.findings, appeal: none })
}

fn Planner.after_winning(self, case: Case, won: [Bool]) -> Case {
  proved require @is_for(case), won.size == @offered.size
  claim never panics
  claim is_after_winning(result, case, won)

  reversed = reversed_by(@named, won)
  var left = List<Finding>()
  for at, finding in case.findings {
    if not reversed.has(FindingId(at)) { left.push(finding) }
  }

  Case { ..case, findings: left, appeal: none }
}

// Whether each of the plan's figures is that of this set of grounds.
pub spec fn Plan.describes(self, case: Case, set: [Bool]) -> Bool {
  are_chosen(@grounds, case, set, set.size)
    and @fees.units == appeal_rules.fees(appeal_rules.offered(case), set)
    and @net_gain.units == appeal_rules.net_gain(case, set)
    and appeal_rules.is_worst_award(case, set, @worst_award.units)
    and @if_won.final_award.units == appeal_rules.award(case, set)
}

// Fails with a `Problem` if `settle` would, or if there are too many grounds.
pub fn plan(case: Case) -> Plan {
  claim never panics
  claim terminates
  claim succeeds == (validity.is_valid(case) and appeal_rules.offered(case).size <= 16)

  // The plan is that of the best set, and `if_won` is what `settle` gives once that's won.
  claim if succeeds {
    any set: List<Bool> {
      appeal_rules.is_best(case, set) and result.describes(case, set) and any after: Case {
        is_after_winning(after, case, set)
          and settlement.settle(after) returns settled
          and settled == result.if_won
      }
    }
  }

  planner = Planner(case)
  outcomes = planner.outcomes(case)
  none_won = List.filled(planner.offered.size, false)
  proof appealing_nothing(case, none_won)
  best = best_of(outcomes)
  today = planner.award_if_won(case, none_won)
  proof first_best_is_best(case, outcomes, best)
  worst = worst_award(outcomes, best)
  proof parts_are_weighed(case, outcomes, best, worst)
  after = planner.after_winning(case, best.won)
  proof winning_leaves_a_valid_case(after, case, best.won)
  Plan {
    grounds: planner.chosen_grounds(case, best),
    fees: best.fees,
    net_gain: best.award - best.fees - today,
    worst_award: worst,
    if_won: settlement.settle(after),
  }
}
