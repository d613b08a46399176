// What intake.stet's working tables hold, for the proofs of its steps.
part of intake

// Whether these are the positions of all the people who are paid through this payee.
spec fn are_behind(case: Case, payee: Text, behind: Set<Int>) -> Bool {
  (every at in behind { 0 <= at < case.people.size }) and every at, person in case.people {
    behind.has(at) == validity.is_paid_through(case, payee, person.id)
  }
}

spec fn are_behind_payees(case: Case, behind_payees: [Set<Int>]) -> Bool {
  behind_payees.size == payee_ids(case).size
    and every at, behind in behind_payees { are_behind(case, payee_ids(case)[at], behind) }
}

proof fn behind_payee_decides_validity(case: Case, line: LedgerLine, behind: Set<Int>) {
  require validity.lists_each_record_once(case), validity.has_valid_companies(case)
  require validity.is_payee(case, line.payee), are_behind(case, line.payee, behind)
  claim behind.is_empty() == validity.is_vendor(case, line.payee)
  claim if line.pay_for is none { validity.is_valid_line(case, line) == (behind.size <= 1) }
}
