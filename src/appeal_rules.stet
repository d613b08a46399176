// Which appeal is the best, in terms of the case's own grounds and findings. Only claims use this.
// A set of grounds is a list of flags, with one for each of the grounds that are `offered`.
import ./case { Case, Finding, Ground }
import ./rules
import ./validity

pub spec fn offered(case: Case) -> [Ground] {
  validity.listed_grounds(case)
    + case.findings
      .filter(finding => validity.is_ground_by_itself(case, finding))
      .map(finding => Ground { id: finding.id, findings: [finding.id] })
}

pub spec fn has(set: [Bool], at: Int) -> Bool { 0 <= at < set.size and set[at] }

pub spec fn is_part_of(part: [Bool], set: [Bool]) -> Bool {
  part.size == set.size and every at in 0..part.size {
    if part[at] { set[at] }
  }
}

pub spec fn reverses(grounds: [Ground], won: [Bool], finding: Finding) -> Bool {
  any at, ground in grounds { has(won, at) and ground.findings.has(finding.id) }
}

pub spec fn findings_left(case: Case, won: [Bool]) -> [Finding] {
  case.findings.filter(finding => not reverses(offered(case), won, finding))
}

// The amounts below are in cents.
pub spec fn award(case: Case, won: [Bool]) -> Int {
  rules.final_award(case, findings_left(case, won))
}

pub spec fn fees(grounds: [Ground], set: [Bool]) -> Int {
  range_list(0, grounds.size).sum(at => if has(set, at) { grounds[at].fee.units } else { 0 })
}

pub spec fn net_gain(case: Case, set: [Bool]) -> Int {
  award(case, set) - rules.final_award(case, case.findings) - fees(offered(case), set)
}

pub spec fn is_within_budget(case: Case, set: [Bool]) -> Bool {
  set.size == offered(case).size
    and if case.appeal is some(appeal) and appeal.budget is some(budget) {
      fees(offered(case), set) <= budget.units
    }
}

pub spec fn has_earliest_difference(one: [Bool], other: [Bool]) -> Bool {
  any at in 0..one.size {
    one[at]
      and not has(other, at)
      and every earlier in 0..at { one[earlier] == has(other, earlier) }
  }
}

pub spec fn beats(case: Case, one: [Bool], other: [Bool]) -> Bool {
  if net_gain(case, one) != net_gain(case, other) {
    return net_gain(case, one) > net_gain(case, other)
  }

  grounds = offered(case)
  if fees(grounds, one) != fees(grounds, other) { return fees(grounds, one) < fees(grounds, other) }
  if one.count_of(true) != other.count_of(true) { return one.count_of(true) < other.count_of(true) }
  has_earliest_difference(one, other)
}

pub spec fn is_best(case: Case, set: [Bool]) -> Bool {
  is_within_budget(case, set) and every other: List<Bool> {
    if is_within_budget(case, other) and other != set { beats(case, set, other) }
  }
}

// Whether this is the lowest award that winning some, none or all of the set can give.
pub spec fn is_worst_award(case: Case, set: [Bool], cents: Int) -> Bool {
  (every won: List<Bool> {
    if is_part_of(won, set) { cents <= award(case, won) }
  }) and any won: List<Bool> { is_part_of(won, set) and cents == award(case, won) }
}
