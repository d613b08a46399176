import random
import ./disputes
import ./intake
import ./random_cases { random_case }
import ./samples { line, with_findings }

test "the figures are the audit's, whichever disputes are won" (seed: u64) {
  case = random_case(seed)
  books = intake.check(case).books
  disputed = disputes.disputed(case.findings)
  ledger = Ledger(books, Set.of(disputed))

  var rng = random.new(~seed)
  for _ in 0..8 {
    reversed = Set.of(disputed.filter(_ => rng.below(2) == 0))
    expect ledger.figures(books, case.award.pay_cap, reversed)
      == audit.audit(books, case.award.pay_cap, reversed).figures
  }
}

test "a disputed payee's lines are added up just once" {
  var case = with_findings([:disallow_payee("hotel")])
  case.ledger = List.filled_by(100, at => line("L{at}", "hotel", 2))
  ledger = Ledger(intake.check(case).books, Set.of([FindingId(0)]))
  expect ledger.singles.is_empty()
  expect ledger.batches.values().map(batch => batch.values()) == [[200]]
}
