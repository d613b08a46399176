// How the rules refer to the auditor's findings.

// A finding's position in the auditor's list.
pub type FindingId = distinct Int

// The findings to leave out of a calculation. The audit itself leaves out none.
pub type Reversed = Set<FindingId>

pub spec fn is_within(reversed: Reversed, disputed: Reversed) -> Bool {
  every finding in reversed { disputed.has(finding) }
}

pub spec fn all_reversed(findings: [FindingId], reversed: Reversed) -> Bool {
  every finding in findings { reversed.has(finding) }
}

// Whether any of these findings is still in force.
pub fn any_stands(findings: [FindingId], reversed: Reversed) -> Bool {
  claim result == any finding in findings { not reversed.has(finding) }

  findings.any(finding => not reversed.has(finding))
}

// What some findings agree on. It beats the case's own records while any of them stands.
pub data Ruling<T> { says: T, by_findings: List<FindingId> }

pub spec fn Ruling.stands(self, reversed: Reversed) -> Bool {
  any finding in @by_findings { not reversed.has(finding) }
}
