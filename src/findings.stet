// How the rules refer to the auditor's findings.

// A finding's position in the auditor's list.
pub type FindingId = distinct Int

// The findings to leave out of a calculation. The audit itself leaves out none.
pub type Reversed = Set<FindingId>

pub spec fn is_within(reversed: Reversed, disputed: Reversed) -> Bool {
  every finding in reversed { disputed.has(finding) }
}

// Whether any of these findings is still in force.
pub fn any_stands(findings: [FindingId], reversed: Reversed) -> Bool {
  claim result == any_stands_spec(findings, reversed)

  findings.any(finding => not reversed.has(finding))
}

pub spec fn any_stands_spec(findings: [FindingId], reversed: Reversed) -> Bool {
  any finding in findings { not reversed.has(finding) }
}

// What some findings agree on. It beats the case's own records while any of them stands. Rulings
// are read again for each dispute, which is slower if the first finding is in the list too.
pub data Ruling<T> { says: T, first: FindingId, repeats: List<FindingId> = [] }

pub inline fn Ruling.holds(self, reversed: Reversed) -> Bool {
  claim result == @holds_spec(reversed)

  not reversed.has(@first) or any_stands(@repeats, reversed)
}

pub spec fn Ruling.holds_spec(self, reversed: Reversed) -> Bool {
  any_stands_spec([@first] + @repeats, reversed)
}

// Adds a finding to the ruling, or starts one. Returns false if another finding said otherwise.
// It's frozen so that a vendor's lines can share one.
pub fn add_to_ruling<T: Equal + Copy + Owned>(
  edit ruling: Frozen<Ruling<T>>?,
  finding: FindingId,
  take says: T,
) -> Bool {
  if edit ruling is some(made) {
    if made.says != says { return false }
    made.edit_value(agreed => agreed.repeats.push(finding))
  } else {
    ruling = Frozen.of(Ruling { says, first: finding })
  }

  true
}

// A cost or a person gets a copy of its ruling, so that those lie in memory in the order in which
// they're read, and not in the auditor's. Ranking the disputes is slower otherwise.
pub fn own_copy<T: Copy + Owned>(ruling: Frozen<Ruling<T>>?) -> Box<Ruling<T>>? {
  ruling.map(shared => Box.of(shared.value))
}
