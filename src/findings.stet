// How the rules refer to the auditor's findings.

// A finding's position in the auditor's list.
pub type FindingId = distinct Int

// The findings to leave out of a calculation. The audit itself leaves out none.
pub type Reversed = Set<FindingId>

pub spec fn is_within(reversed: Reversed, disputed: Reversed) -> Bool {
  every finding in reversed { disputed.has(finding) }
}

// Whether any of these findings is still in force.
pub fn any_stands(findings: [FindingId], reversed: Reversed) -> Bool {
  claim result == any_stands_spec(findings, reversed)

  findings.any(finding => not reversed.has(finding))
}

pub spec fn any_stands_spec(findings: [FindingId], reversed: Reversed) -> Bool {
  any finding in findings { not reversed.has(finding) }
}

// What some findings agree on. It beats the case's own records while any of them stands.
pub data Ruling<T> { says: T, by_findings: List<FindingId> }

// Adds a finding to the ruling, or starts one. Returns false if another finding said otherwise.
// A ruling is frozen to keep what holds it small, and so that a vendor's lines can share one.
pub fn add_to_ruling<T: Equal + Copy + Owned>(
  edit ruling: Frozen<Ruling<T>>?,
  finding: FindingId,
  take says: T,
) -> Bool {
  if edit ruling is some(made) {
    if made.says != says { return false }
    made.edit_value(agreed => agreed.by_findings.push(finding))
  } else {
    ruling = Frozen.of(Ruling { says, by_findings: [finding] })
  }

  true
}
