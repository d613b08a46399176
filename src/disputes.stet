// Ranks the disputed findings by what reversing each would be worth. Caps, thresholds and overlaps
// make that quite unlike a finding's own amount, so the whole award is worked out again for each.
import ./audit { Books }
import ./award
import ./case { Case, Finding }
import ./findings { FindingId, Reversed }
import ./matching
import ./money { Money, SignedMoney }
import ./rules

pub data Dispute {
  finding: Text,
  reason: Text,
  award_if_reversed: Money,
  worth: SignedMoney,  // This is negative if the reversal would lose a bonus.
}

fn award_without(case: Case, books: Books, reversed: Reversed) -> Money {
  proved require matching.always_match(books, case), books.can_be_added_up()
  claim result.units == rules.final_award(case, matching.in_force(case, reversed))
  claim result <= case.award.reserved

  proof matching.figures_agree(books, case, reversed)
  award.decide(case.award, audit.audit(books, case.award.pay_cap, reversed).figures).amount
}

pub fn disputed(findings: [Finding]) -> List<FindingId> {
  claim every at, finding in findings { result.has(FindingId(at)) == finding.disputed }

  var ids = List<FindingId>()
  for at, finding in findings {
    if finding.disputed { ids.push(FindingId(at)) }
  }

  ids
}

// Some findings only matter together, so this needn't be what their worths add up to.
pub fn award_if_all_reversed(case: Case, books: Books) -> Money {
  proved require matching.always_match(books, case), books.can_be_added_up()
  claim never panics
  claim result.units
    == rules.final_award(case, case.findings.filter(finding => not finding.disputed))
  claim result <= case.award.reserved

  reversed = Set.of(disputed(case.findings))
  proof matching.disputed_reversed(case, case.findings.size, reversed)
  award_without(case, books, reversed)
}

// Whether this is the right entry for the finding at this position. Reversing a finding means
// settling the case as if it had never been made.
spec fn Dispute.values(self, case: Case, at: Int) -> Bool {
  0 <= at < case.findings.size
    and @finding == case.findings[at].id
    and @reason == case.findings[at].reason
    and @award_if_reversed.units == rules.final_award(case, case.findings.without(at))
    and @worth.units == @award_if_reversed.units - rules.final_award(case, case.findings)
}

// Whether there's a right entry for each disputed finding, and no other.
pub spec fn are_valued(disputes: [Dispute], case: Case) -> Bool {
  disputes.size == case.findings.count(finding => finding.disputed)
    and every at, finding in case.findings {
      if finding.disputed {
        any dispute in disputes { dispute.values(case, at) }
      }
    }
}

// Whether the auditor listed the first of these findings before the second.
spec fn is_listed_before(findings: [Finding], first: Str, second: Str) -> Bool {
  any later in 0..findings.size {
    findings[later].id == second and any earlier in 0..later { findings[earlier].id == first }
  }
}

// The most valuable is first, and those that are worth the same stay in the auditor's order.
pub spec fn are_in_order(disputes: [Dispute], findings: [Finding]) -> Bool {
  every at in 1..disputes.size {
    above = disputes[at - 1]
    below = disputes[at]
    above.worth > below.worth
      or above.worth == below.worth and is_listed_before(findings, above.finding, below.finding)
  }
}

pub fn rank(case: Case, books: Books) -> List<Dispute> {
  proved require matching.always_match(books, case), books.can_be_added_up()
  claim never panics
  claim are_valued(result, case)
  claim are_in_order(result, case.findings)

  // No appeal is promised more than was reserved.
  claim every dispute in result { dispute.award_if_reversed <= case.award.reserved }

  findings = case.findings
  none_reversed = Reversed()
  proof matching.nothing_reversed(case, findings.size, none_reversed)
  final_award = award_without(case, books, none_reversed)
  var disputes = List<Dispute>()
  for at, finding in findings {
    invariant every done in 0..at {
      if findings[done].disputed {
        any dispute in disputes { dispute.values(case, done) }
      }
    }

    invariant every dispute in disputes {
      any done in 0..at { findings[done].id == dispute.finding }
    }

    invariant every later in 0..disputes.size {
      every earlier in 0..later {
        is_listed_before(findings, disputes[earlier].finding, disputes[later].finding)
      }
    }

    if not finding.disputed { continue }
    reversed = Set.of([FindingId(at)])
    proof matching.one_reversed(case, findings.size, reversed, at)
    award_if_reversed = award_without(case, books, reversed)
    disputes.push(Dispute {
      finding: finding.id,
      reason: finding.reason,
      award_if_reversed,
      worth: award_if_reversed - final_award,
    })
  }

  disputes.sort_by(dispute => -dispute.worth)
  disputes
}
