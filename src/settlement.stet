// `settle` turns a case into its final award.
import json { Json }
import ./advances
import ./audit
import ./award { BonusResult, Figures }
import ./case { Case, Person }
import ./disputes { Dispute }
import ./findings { Reversed }
import ./intake { Checked }
import ./matching
import ./money { Money, Percent }
import ./rules
import ./validity

pub data Settlement {
  production: Text,
  reserved: Money,
  final_award: Money,
  advanced: Money,
  repayment: Money,
  still_due: Money,
  disputes: List<Dispute>,  // The most valuable is first.
  award_if_all_reversed: Money,

  // How the final award was reached.
  local_spend: Money,   // What was first paid.
  refunded: Money = 0,  // The default lets JSON from before there were refunds be read.
  disallowed: Money,
  over_cap: Money,
  capped_people: List<CappedPerson>,
  figures: Figures,
  minimum_spend: Money,
  meets_minimum_spend: Bool,
  bonuses: List<BonusResult>,
  rate: Percent,
  earned: Money,  // What the award would be if the reservation didn't limit it.
}

pub Settlement is Json

// Someone whose allowed local pay, from all sources, is more than the cap.
pub data CappedPerson { id: Text, pay: Money, over_cap: Money }

// Whether these are just those of the people who are over the cap, in order, with their amounts.
pub spec fn are_all_over_cap(capped: [CappedPerson], people: [Person], case: Case) -> Bool {
  cap = case.award.pay_cap.units
  over = people.filter(person => rules.pay(case, case.findings, person) > cap)
  capped.size == over.size and every at, person in over {
    capped[at].id == person.id
      and capped[at].pay.units == rules.pay(case, case.findings, person)
      and capped[at].over_cap.units == capped[at].pay.units - cap
  }
}

fn capped_people(case: Case, pay: [Money]) -> List<CappedPerson> {
  proved require pay.size == case.people.size
  proved require every at, person in case.people {
    pay[at].units == rules.pay(case, case.findings, person)
  }

  claim never panics
  claim are_all_over_cap(result, case.people, case)
  claim result.sum(person => person.over_cap.units)
    == pay.sum(paid => max(paid.units - case.award.pay_cap.units, 0))

  cap = case.award.pay_cap
  var capped = List<CappedPerson>()
  for at, person in case.people {
    if pay[at] > cap {
      capped.push(CappedPerson { id: person.id, pay: pay[at], over_cap: pay[at] - cap })
    }
  }

  capped
}

// Fails with a `problem.Problem` if the case contradicts itself or leaves the award in doubt.
pub fn settle(case: Case) -> Settlement {
  claim never panics
  claim terminates
  claim succeeds == validity.is_valid(case)

  // The figures and the award are those of the case's own ledger and findings.
  claim if succeeds { result.figures.exact() == rules.figures(case, case.findings) }
  claim if succeeds {
    result.final_award.units == rules.final_award(case, case.findings)
  }

  claim if succeeds { result.local_spend.units == rules.local_spend(case) }
  claim if succeeds { result.refunded.units == rules.refunded(case, case.findings) }
  claim if succeeds {
    result.disallowed.units == rules.disallowed(case, case.findings)
  }

  claim if succeeds { disputes.are_valued(result.disputes, case) }
  claim if succeeds { disputes.are_in_order(result.disputes, case.findings) }
  claim if succeeds {
    result.award_if_all_reversed.units
      == rules.final_award(case, case.findings.filter(finding => not finding.disputed))
  }

  claim if succeeds { are_all_over_cap(result.capped_people, case.people, case) }
  claim if succeeds {
    result.over_cap == result.capped_people.sum(person => person.over_cap)
  }

  claim if succeeds {
    result.final_award.units == award.amount_due(case.award, result.figures.exact())
  }

  claim if succeeds {
    result.rate.units == award.rate_earned(case.award, result.figures.exact())
      and result.earned.units == award.amount_earned(case.award, result.figures.exact())
      and result.meets_minimum_spend == (result.figures.qualified_spend >= case.award.minimum_spend)
  }

  claim if succeeds {
    result.production == case.production
      and result.reserved == case.award.reserved
      and result.minimum_spend == case.award.minimum_spend
  }

  claim if succeeds {
    result.bonuses.size == case.award.bonuses.size and every at, bonus in case.award.bonuses {
      result.bonuses[at].bonus == bonus
        and result.bonuses[at].survives == award.meets(result.figures.exact(), bonus.test)
    }
  }

  claim if succeeds {
    result.local_spend
      == result.refunded + result.disallowed + result.over_cap + result.figures.qualified_spend
  }

  // The commission never pays more than it set aside, or more than the audit allowed.
  claim if succeeds { result.final_award <= case.award.reserved }
  claim if succeeds {
    result.final_award <= result.local_spend - result.refunded - result.disallowed
  }

  // It never pays one bonus twice, however its name is typed.
  claim if succeeds {
    result.bonuses.all_distinct(tested => validity.plain_spelling(tested.bonus.name))
  }

  // The production ends up with exactly its award, and never gives back more than it got.
  claim if succeeds {
    result.advanced == case.advances.sum(advance => advance.amount)
  }

  claim if succeeds {
    result.advanced - result.repayment + result.still_due == result.final_award
  }

  claim if succeeds { result.repayment == 0 or result.still_due == 0 }
  claim if succeeds { result.repayment <= result.advanced }

  terms = case.award
  Checked { books, advanced } = intake.check(case)
  none_reversed = Reversed()
  audited = audit.audit(books, terms.pay_cap, none_reversed)
  proof matching.nothing_reversed(case, case.findings.size, none_reversed)
  proof matching.spending_agrees(books, case, none_reversed)
  proof matching.figures_agree(books, case, none_reversed)

  decided = award.decide(terms, audited.figures)
  balance = advances.balance(decided.amount, advanced)
  Settlement {
    production: case.production,
    reserved: terms.reserved,
    final_award: decided.amount,
    advanced,
    repayment: balance.repayment,
    still_due: balance.still_due,
    disputes: disputes.rank(case, books),
    award_if_all_reversed: disputes.award_if_all_reversed(case, books),
    local_spend: audited.spending.local_spend,
    refunded: audited.spending.refunded,
    disallowed: audited.spending.disallowed,
    over_cap: audited.over_cap,
    capped_people: capped_people(case, audited.spending.pay),
    figures: audited.figures,
    minimum_spend: terms.minimum_spend,
    meets_minimum_spend: decided.meets_minimum_spend,
    bonuses: decided.bonuses,
    rate: decided.rate,
    earned: decided.earned,
  }
}
