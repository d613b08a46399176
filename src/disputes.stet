// Ranks the disputed findings by what reversing each would be worth. Caps, thresholds and overlaps
// make that quite unlike a finding's own amount, so the whole award is worked out again for each.
import ./audit { Books }
import ./award { Terms }
import ./case { Finding }
import ./findings { FindingId, Reversed }
import ./money { Money, SignedMoney }

pub data Dispute {
  finding: Text,
  reason: Text,
  award_if_reversed: Money,
  worth: SignedMoney,  // This is negative if the reversal would lose a bonus.
}

pub fn award_without(terms: Terms, books: Books, reversed: Reversed) -> Money {
  claim result.units == award.amount_due(terms, audit.figures(books, terms.pay_cap, reversed))
  claim result <= terms.reserved

  award.decide(terms, audit.audit(books, terms.pay_cap, reversed).figures).amount
}

fn disputed(findings: [Finding]) -> List<FindingId> {
  var ids = List<FindingId>()
  for at, finding in findings {
    if finding.disputed { ids.push(FindingId(at)) }
  }

  ids
}

// Some findings only matter together, so this needn't be what their worths add up to.
pub fn award_if_all_reversed(terms: Terms, books: Books, findings: [Finding]) -> Money {
  claim result <= terms.reserved

  award_without(terms, books, Set.of(disputed(findings)))
}

// Whether this is the right entry for the finding at this position.
pub spec fn Dispute.values(self, terms: Terms, books: Books, finding: Finding, at: Int) -> Bool {
  @finding == finding.id
    and @reason == finding.reason
    and @award_if_reversed == award_without(terms, books, Set.of([FindingId(at)]))
    and @worth == @award_if_reversed - award_without(terms, books, Reversed())
}

// Whether the auditor listed the first of these findings before the second.
pub spec fn is_listed_before(findings: [Finding], first: Str, second: Str) -> Bool {
  any later in 0..findings.size {
    findings[later].id == second and any earlier in 0..later { findings[earlier].id == first }
  }
}

pub fn rank(terms: Terms, books: Books, findings: [Finding]) -> List<Dispute> {
  claim result.size == findings.count(finding => finding.disputed)
  claim every at, finding in findings {
    if finding.disputed {
      any dispute in result { dispute.values(terms, books, finding, at) }
    }
  }

  claim every at in 1..result.size { result[at - 1].worth >= result[at].worth }

  // Findings that are worth the same stay in the auditor's order.
  claim every at in 1..result.size {
    if result[at - 1].worth == result[at].worth {
      is_listed_before(findings, result[at - 1].finding, result[at].finding)
    }
  }

  // No appeal is promised more than was reserved.
  claim every dispute in result { dispute.award_if_reversed <= terms.reserved }

  final_award = award_without(terms, books, Reversed())
  var disputes = List<Dispute>()
  for at, finding in findings {
    invariant every done in 0..at {
      if findings[done].disputed {
        any dispute in disputes { dispute.values(terms, books, findings[done], done) }
      }
    }

    invariant every dispute in disputes {
      any done in 0..at { findings[done].id == dispute.finding }
    }

    invariant every later in 0..disputes.size {
      every earlier in 0..later {
        is_listed_before(findings, disputes[earlier].finding, disputes[later].finding)
      }
    }

    if not finding.disputed { continue }
    award_if_reversed = award_without(terms, books, Set.of([FindingId(at)]))
    disputes.push(Dispute {
      finding: finding.id,
      reason: finding.reason,
      award_if_reversed,
      worth: award_if_reversed - final_award,
    })
  }

  disputes.sort_by(dispute => -dispute.worth)
  disputes
}
