// How the rules refer to the auditor's findings.

// A finding's position in the auditor's list.
pub type FindingId = distinct Int

// The findings to leave out of a calculation. The audit itself leaves out none.
pub type Reversed = Set<FindingId>

// Whether any of these findings is still in force.
pub fn any_stands(findings: [FindingId], reversed: Reversed) -> Bool {
  claim result == any finding in findings { not reversed.has(finding) }

  findings.any(finding => not reversed.has(finding))
}
