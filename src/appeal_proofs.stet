// What appeal.stet's working tables hold, and why trying them all finds the best set.
part of appeal

spec fn are_all_sets(sets: [List<Bool>], count: Int) -> Bool {
  (every set in sets { set.size == count })
    and (every set: List<Bool> {
      if set.size == count { sets.has(set) }
    })
    and every later in 0..sets.size {
      every earlier in 0..later {
        appeal_rules.has_earliest_difference(sets[earlier], sets[later])
      }
    }
}

proof fn one_more_ground(sets: [List<Bool>], count: Int) {
  require 0 <= count < max_grounds, are_all_sets(sets, count)
  claim are_all_sets(sets.map(rest => [true] + rest) + sets.map(rest => [false] + rest), count + 1)

  spec more = sets.map(rest => [true] + rest) + sets.map(rest => [false] + rest)
  prove every set: List<Bool> {
    if set.size == count + 1 { more.has(set) }
  } by {
    prove sets.has(set[1..])
    if sets.find(set[1..]) is some(at) {
      prove more[if set[0] { at } else { sets.size + at }] == set
    }
  }

  prove every later in 0..more.size {
    every earlier in 0..later {
      appeal_rules.has_earliest_difference(more[earlier], more[later])
    }
  }
}

spec fn are_named_by(named: Reversed, ground: Ground, findings: [Finding]) -> Bool {
  every finding: FindingId {
    named.has(finding)
      == (0 <= Int(finding) < findings.size and ground.findings.has(findings[Int(finding)].id))
  }
}

spec fn Planner.is_for(self, case: Case) -> Bool {
  @offered == appeal_rules.offered(case)
    and @offered.size <= max_grounds
    and @named.size == @offered.size
    and (every at, named in @named {
      are_named_by(named, @offered[at], case.findings)
        and findings.is_within(named, @ledger.disputed)
    })
    and matching.always_match(@books, case)
    and @books.can_be_added_up()
    and @ledger.stands_for(@books.costs, @books.people.size)
}

proof fn grounds_reversed(case: Case, count: Int, reversed: Reversed, won: [Bool]) {
  require 0 <= count <= case.findings.size
  require every at, finding in case.findings {
    reversed.has(FindingId(at)) == appeal_rules.reverses(appeal_rules.offered(case), won, finding)
  }

  claim identical(
    matching.standing(case, count, reversed),
    case.findings[..count].filter(
      finding => not appeal_rules.reverses(appeal_rules.offered(case), won, finding)
    ),
  )

  if count > 0 { grounds_reversed(case, count - 1, reversed, won) }
}

spec fn is_affordable(case: Case, set: [Bool]) -> Bool {
  appeal_rules.is_within_budget(case, set)
    and appeal_rules.fees(appeal_rules.offered(case), set) <= Int.max_value()
}

spec fn Outcome.is_right(self, case: Case) -> Bool {
  is_affordable(case, @won)
    and @fees.units == appeal_rules.fees(appeal_rules.offered(case), @won)
    and @award.units == appeal_rules.award(case, @won)
}

spec fn are_in_order(outcomes: [Outcome]) -> Bool {
  every later in 0..outcomes.size {
    every earlier in 0..later {
      appeal_rules.has_earliest_difference(outcomes[earlier].won, outcomes[later].won)
    }
  }
}

spec fn are_all_outcomes(outcomes: [Outcome], case: Case) -> Bool {
  (every outcome in outcomes { outcome.is_right(case) })
    and (every set: List<Bool> {
      if is_affordable(case, set) {
        any outcome in outcomes { outcome.won == set }
      }
    })
    and are_in_order(outcomes)
}

spec fn Outcome.is_better_than(self, other: Outcome) -> Bool {
  if @award - @fees != other.award - other.fees { return @award - @fees > other.award - other.fees }
  if @fees != other.fees { return @fees < other.fees }
  @won.count_of(true) < other.won.count_of(true)
}

spec fn is_first_best(outcomes: [Outcome], best: Int) -> Bool {
  0 <= best < outcomes.size and every at, outcome in outcomes {
    if at < best {
      outcomes[best].is_better_than(outcome)
    } else {
      not outcome.is_better_than(outcomes[best])
    }
  }
}

proof fn appealing_nothing(case: Case, set: [Bool]) {
  require set.size == appeal_rules.offered(case).size, every is_won in set { not is_won }
  claim is_affordable(case, set) and appeal_rules.fees(appeal_rules.offered(case), set) == 0
  claim appeal_rules.award(case, set) == rules.final_award(case, case.findings)
}

proof fn first_best_is_best(case: Case, outcomes: [Outcome], best: Outcome) {
  require are_all_outcomes(outcomes, case), appeal_rules.offered(case).size <= max_grounds
  require any at, outcome in outcomes { identical(outcome, best) and is_first_best(outcomes, at) }
  require any outcome in outcomes { outcome.fees == 0 }
  claim appeal_rules.is_best(case, best.won)
}

proof fn parts_are_weighed(case: Case, outcomes: [Outcome], best: Outcome, worst: Money) {
  require are_all_outcomes(outcomes, case), best.is_right(case)
  require every outcome in outcomes {
    if appeal_rules.is_part_of(outcome.won, best.won) { worst <= outcome.award }
  }

  require worst == best.award or any outcome in outcomes {
    appeal_rules.is_part_of(outcome.won, best.won) and worst == outcome.award
  }

  claim appeal_rules.is_worst_award(case, best.won, worst.units)
}

proof fn winning_leaves_a_valid_case(after: Case, case: Case, won: [Bool]) {
  require validity.is_valid(case), is_after_winning(after, case, won)
  claim validity.is_valid(after)
  claim rules.final_award(after, after.findings) == appeal_rules.award(case, won)
}
