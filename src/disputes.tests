import ./intake
import ./samples { may, with_findings, worths }

fn ranked(case: Case) -> List<Dispute> { rank(case, intake.check(case).books) }

test "a finding that costs a bonus outranks a larger one that doesn't" {
  expect worths(ranked(with_findings([:disallow_cost("L1"), :disallow_cost("L3")])))
    == [("F2", 82.2), ("F1", 16.8)]
}

test "a finding that isn't disputed isn't ranked, and still counts" {
  var case = with_findings([:not_resident("bo"), :disallow_cost("L6")])
  case.findings[0].disputed = false
  expect worths(ranked(case)) == [("F2", 48)]
  expect award_if_all_reversed(case, intake.check(case).books) == 240
}

test "findings that only matter together are each worth nothing, and keep their order" {
  case = with_findings([:not_rural(may(5)), :not_rural(may(4))])
  expect worths(ranked(case)) == [("F1", 0), ("F2", 0)]
  expect award_if_all_reversed(case, intake.check(case).books) == 300
}

test "a reversal is worth no more than what's left of the reservation" {
  var case = with_findings([:disallow_cost("L6")])
  case.award.reserved = 250
  expect worths(ranked(case)) == [("F1", 10)]
}

test "restoring a non-resident's pay can be worth less than nothing" {
  var case = with_findings([:disallow_cost("L4")])
  case.ledger[3].amount = 111                      // This is just over the resident's 110.
  expect worths(ranked(case)) == [("F1", -27.96)]  // 24% of 1,021, in place of 30% of 910
}
