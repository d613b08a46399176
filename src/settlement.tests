import ./case { Ownership }
import ./samples { line, may, sample, with_findings, with_lines }

test "a clean audit leaves the bonuses, and the rest of the award is due" {
  settled = settle(sample())
  expect settled.final_award == 300 and settled.still_due == 50 and settled.repayment == 0
  expect settled.capped_people == [CappedPerson { id: "ann", pay: 250, over_cap: 50 }]
}

test "losing both bonuses means repaying part of the advances" {
  settled = settle(with_findings([:not_resident("bo"), :not_rural(may(4))]))
  expect settled.final_award == 200 and settled.still_due == 0 and settled.repayment == 50
}

test "disallowing a resident's pay can undo the resident bonus" {
  expect settle(with_findings([:disallow_cost("L3")])).final_award == 213.6  // 24% of 890
}

test "falling below the minimum spend means repaying everything" {
  settled = settle(with_findings([:disallow_payee("hotel"), :disallow_cost("L6")]))
  expect not settled.meets_minimum_spend
  expect settled.final_award == 0 and settled.repayment == 250
}

test "a company that the auditor traces to a person shares their cap" {
  settled = settle(with_findings([:owned_by(Ownership { vendor: "trucks", person: "ann" })]))
  expect settled.capped_people == [CappedPerson { id: "ann", pay: 450, over_cap: 250 }]
  expect settled.final_award == 240
}

test "a payment to a company that the auditor traces to a person can't be someone else's pay" {
  var case = with_findings([:owned_by(Ownership { vendor: "trucks", person: "ann" })])
  case.findings[0].disputed = each(true, false)
  case.ledger[5].pay_for = "bo"
  expect settle(case) fails :pay_for_outsider("L6", "bo")

  case.ledger[5].pay_for = "ann"
  expect settle(case).final_award == 240
}

test "an empty ledger earns nothing" { expect settle(with_lines([])).repayment == 250 }

test "the largest amounts don't overflow" {
  most = Money.units(Int.max_value())
  terms = award.Terms { ..sample().award, reserved: most, pay_cap: most, base_rate: 90 }
  expect settle(Case { ..with_lines([line("L1", "bo", most)]), award: terms }).final_award == most
}
