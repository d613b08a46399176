import ./samples { line, may, owned_by, part, pay_of, sample, with_findings, with_lines }

test "a clean audit leaves the bonuses, and the rest of the award is due" {
  settled = settle(sample())
  expect settled.final_award == 300 and settled.still_due == 50 and settled.repayment == 0
  expect settled.capped_people == [CappedPerson { id: "ann", pay: 250, over_cap: 50 }]
}

test "losing both bonuses means repaying part of the advances" {
  settled = settle(with_findings([:not_resident("bo"), :not_rural(may(4))]))
  expect settled.final_award == 200 and settled.still_due == 0 and settled.repayment == 50
}

test "disallowing a resident's pay can undo the resident bonus" {
  expect settle(with_findings([:disallow_cost("L3")])).final_award == 213.6  // 24% of 890
}

test "falling below the minimum spend means repaying everything" {
  settled = settle(with_findings([:disallow_payee("hotel"), :disallow_cost("L6")]))
  expect not settled.meets_minimum_spend
  expect settled.final_award == 0 and settled.repayment == 250
}

test "a company that the auditor traces to a person shares their cap" {
  settled = settle(with_findings([owned_by("trucks", "ann")]))
  expect settled.capped_people == [CappedPerson { id: "ann", pay: 450, over_cap: 250 }]
  expect settled.final_award == 240
}

test "a payment to a company that the auditor traces to a person can't be someone else's pay" {
  var case = with_findings([owned_by("trucks", "ann")])
  case.findings[0].disputed = each(true, false)
  case.ledger[5].pay_for = "bo"
  expect settle(case) fails :pay_for_outsider("L6", "bo")

  case.ledger[5].pay_for = "ann"
  expect settle(case).final_award == 240
}

test "a line that's nobody's pay can be found to be someone's, until that's reversed" {
  settled = settle(with_findings([pay_of("L5", "cy")]))
  expect settled.capped_people.last() == CappedPerson { id: "cy", pay: 490, over_cap: 290 }
  expect settled.final_award == 170.4  // 24% of 710
  expect settled.award_if_all_reversed == 300
}

test "disallowing a payee goes by who was paid, and not by whose pay it's found to be" {
  expect settle(with_findings([pay_of("L4", "bo"), :disallow_payee("cy")])).disallowed == 90
  expect settle(with_findings([pay_of("L4", "bo"), :disallow_payee("bo")])).disallowed == 110
}

test "a line that isn't local counts for nothing, whoever's pay it's found to be" {
  var case = with_findings([pay_of("L6", "cy")])
  case.ledger[5].local = false
  expect settle(case).figures
    == Figures { qualified_spend: 800, crew_pay: 200, resident_pay: 110, rural_days: 2 }
}

test "findings can't give a line to two people, even if one is disputed" {
  var case = with_findings([pay_of("L5", "bo"), pay_of("L6", "cy"), pay_of("L5", "cy")])
  case.findings[0].disputed = each(true, false)
  case.findings[2].disputed = each(true, false)
  expect settle(case) fails :two_earners("L5")
}

test "a finding on whose pay a line is needs a listed cost and person" {
  expect settle(with_findings([pay_of("l1", "bo")])) fails :unknown("cost", "l1", "F1")
  expect settle(with_findings([pay_of("L1", "Bo")])) fails :unknown("person", "Bo", "F1")
  expect settle(with_findings([pay_of("L1", "ann-ltd")])) fails :not_a_person(
    "ann-ltd",
    "company",
    "F1",
  )
}

test "a finding on whose pay a line is excuses no fault in the line" {
  var case = with_findings([pay_of("L6", "bo"), owned_by("trucks", "ann")])
  case.ledger[5] = line("L6", "duo-ltd", 200)
  expect settle(case) fails :pay_not_attributed("L6")

  case.ledger[5] = line("L6", each("trucks", "ann-ltd"), 200, "bo")
  expect settle(case) fails :pay_for_outsider("L6", "bo")
}

test "an empty ledger earns nothing" { expect settle(with_lines([])).repayment == 250 }

test "the largest amounts don't overflow" {
  most = Money.units(Int.max_value())
  terms = award.Terms { ..sample().award, reserved: most, pay_cap: most, base_rate: 90 }
  expect settle(Case { ..with_lines([line("L1", "bo", most)]), award: terms }).final_award == most
}

test "the largest amount can be refunded, and disallowed too" {
  most = Money.units(Int.max_value())
  var case = with_lines([line("L1", "bo", most)])
  case.ledger[0].refunded = most
  expect settle(case).refunded == most and settle(case).figures.qualified_spend == 0

  case.findings = with_findings([:disallow_cost("L1")]).findings
  expect settle(case).disallowed == most and settle(case).refunded == 0
}

test "a part is measured against what was first paid" {
  var case = with_findings([part("L5", 50, from: 350)])
  case.ledger[4].refunded = 100
  case.ledger[4].refunded_from = Money(0)
  settled = settle(case)
  expect settled.refunded == 100 and settled.disallowed == 50
  expect settled.figures.qualified_spend == 850
}

test "a refund comes off the pay of whoever the auditor says" {
  var case = with_findings([pay_of("L5", "cy")])
  case.ledger[4].refunded = 250
  expect settle(case).capped_people.last() == CappedPerson { id: "cy", pay: 240, over_cap: 40 }
}
