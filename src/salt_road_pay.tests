// Whose pay a line is, and who's in the crew test.
import server/scenarios
import ./case { Case, Company, Effect, LedgerLine }
import ./running { plan_of, refusal_of, settlement_of }
import ./salt_road { salt_road, salt_road_with, with_line_changed, with_pay_for, with_refund }
import ./samples { chosen_ids, owned_by, pay_of, role_of, stakes, with_disputes, worths }

with scenarios

// Ada's fee goes to a company that she shares with Ben, under his name.
fn fee_under_bens_name() -> Case {
  var case = salt_road()
  case.companies.insert(0, Company { id: "duo", people: ["ada", "ben"] })
  with_line_changed(case, "L2", line => LedgerLine { ..line, payee: "duo", pay_for: "ben" })
}

test "a vendor has its owner until every finding that says so is reversed" {
  var case = salt_road_with([owned_by("star-trailers", "ada")])
  settled = settlement_of(case)
  expect settled.final_award == 320_512.61
  expect worths(settled.disputes).has(("F4", 0)) and worths(settled.disputes).has(("F7", 0))

  both = plan_of(case)
  expect stakes(both) == [("F1", 22_000), ("F3", 78_225.02), ("F4", 16_500), ("F7", 16_500)]
  expect both.net_gain == 109_725.02

  case.findings[6].disputed = false
  neither = plan_of(case)
  expect chosen_ids(neither) == ["F1", "F3"] and neither.net_gain == 93_225.02
}

test "the auditor can put pay that's under a partner's name back under its cap" {
  expect settlement_of(fee_under_bens_name()).final_award == 419_237.63

  settled = settlement_of(with_disputes(fee_under_bens_name(), [pay_of("L2", "ada")]))
  expect settled.final_award == 320_512.61 and settled.award_if_all_reversed == 441_237.63
  expect worths(settled.disputes)
    == [("F7", 98_725.02), ("F3", 71_225.02), ("F1", 18_000), ("F4", 13_500), ("F5", 0)]
}

test "the auditor can say whose pay a line is twice, but can't give it to two people" {
  once = with_disputes(fee_under_bens_name(), [pay_of("L2", "ada")])
  twice = settlement_of(with_disputes(once, [pay_of("L2", "ada")]))
  expect twice.final_award == 320_512.61
  expect worths(twice.disputes).last_items(2) == [("F7", 0), ("F8", 0)]
  expect refusal_of(with_disputes(once, [pay_of("L2", "dev")]))
    == "the findings make the cost 'L2' the pay of two different people"
}

test "pay that the auditor gives to someone else leaves its payee's" {
  settled = settlement_of(salt_road_with([pay_of("L6", "ada")]))
  expect settled.capped_people.map(person => (person.id, person.pay)) == [("ada", 530_000)]
  expect settled.figures.resident_pay == 110_000 and settled.figures.crew_pay == 200_000
  expect settled.bonuses[0].survives and settled.final_award == 353_237.63
  expect worths(settled.disputes).last_items(1) == [("F7", -32_725.02)]
}

test "a finding on whose pay a line is beats one on its vendor" {
  settled = settlement_of(salt_road_with([pay_of("L9", "ben")]))
  expect settled.figures.resident_pay == 170_000 and settled.figures.crew_pay == 400_000
  expect settled.final_award == 334_012.61
  expect worths(settled.disputes).has(("F4", 0)) and worths(settled.disputes).has(("F7", -13_500))
}

test "a line that the auditor gives to someone is their pay after its refund" {
  case = with_refund(salt_road_with([pay_of("L9", "ben")]), "L9", 10_000)
  settled = settlement_of(case)
  expect settled.final_award == 331_762.61
  expect settled.figures.resident_pay == 160_000 and settled.figures.crew_pay == 390_000
  expect worths(settled.disputes).has(("F4", 0)) and worths(settled.disputes).has(("F7", -11_250))

  plan = plan_of(case)
  expect chosen_ids(plan) == ["F1", "F3"] and plan.if_won.final_award == 427_487.63
}

test "the auditor can say that a bill under a resident's name is nobody's pay" {
  relabeled = with_pay_for(salt_road(), "L8", "ben")
  expect settlement_of(relabeled).final_award == 385_000

  once = settlement_of(with_disputes(relabeled, [:not_pay("L8")]))
  expect once.final_award == 320_512.61 and worths(once.disputes).has(("F7", 64_487.39))

  twice = settlement_of(with_disputes(relabeled, [:not_pay("L8"), :not_pay("L8")]))
  expect twice.final_award == 320_512.61
  expect worths(twice.disputes).last_items(2) == [("F7", 0), ("F8", 0)]
}

test "findings can't make a line both someone's pay and nobody's, in either order" {
  relabeled = with_pay_for(salt_road(), "L8", "ben")
  both: List<Effect> = [:not_pay("L8"), pay_of("L8", "ben")]
  expect refusal_of(with_disputes(relabeled, each(both, both.reversed())))
    == "the findings make the cost 'L8' both someone's pay and nobody's"
}

test "a finding that a line is nobody's pay beats one on its vendor" {
  settled = settlement_of(salt_road_with([:not_pay("L9")]))
  expect settled.final_award == 334_012.61
  expect worths(settled.disputes).has(("F4", 0)) and worths(settled.disputes).has(("F7", -13_500))
}

test "a finding that a line is nobody's pay needs a listed line, and excuses no fault in it" {
  expect refusal_of(salt_road_with([:not_pay("l8")]))
    == "'F7' names the cost 'l8', which isn't listed"

  faulty = with_pay_for(salt_road(), each("L1", "L9"), "ben")
  expect refusal_of(with_disputes(faulty, [:not_pay("L1"), :not_pay("L9")])) == refusal_of(faulty)
}

test "the auditor can take even a direct payment out of its payee's cap" {
  case = salt_road_with([:not_pay("L1")])
  settled = settlement_of(case)
  expect settled.capped_people.is_empty() and settled.final_award == 352_012.61
  expect worths(settled.disputes).has(("F4", 0)) and worths(settled.disputes).has(("F7", -31_500))

  plan = plan_of(case)
  expect chosen_ids(plan) == ["F1", "F3"] and plan.if_won.final_award == 450_000
}

test "the auditor can put someone who's listed as cast back in the crew test" {
  var dev_as_cast = salt_road()
  dev_as_cast.people[3].role = :cast
  expect settlement_of(dev_as_cast).final_award == 391_737.63

  once = with_disputes(dev_as_cast, [role_of("dev", :crew)])
  settled = settlement_of(once)
  expect settled.final_award == 320_512.61
  expect worths(settled.disputes).first_items(2) == [("F3", 71_225.02), ("F7", 71_225.02)]

  twice = settlement_of(with_disputes(once, [role_of("dev", :crew)]))
  expect twice.final_award == 320_512.61
  expect worths(twice.disputes).last_items(2) == [("F7", 0), ("F8", 0)]
  expect refusal_of(with_disputes(once, [role_of("dev", :cast)]))
    == "the findings give the person 'dev' two different roles"
}

test "the auditor can take someone out of the crew test" {
  settled = settlement_of(salt_road_with([role_of("dev", :cast)]))
  expect settled.final_award == 391_737.63 and worths(settled.disputes).has(("F7", -71_225.02))
}

test "someone who's found to be crew brings only their capped pay to the test" {
  case = salt_road_with([role_of("ada", :crew)])
  settled = settlement_of(case)
  expect settled.figures.crew_pay == 590_000 and settled.final_award == 320_512.61
  expect worths(settled.disputes).has(("F3", 0)) and worths(settled.disputes).has(("F7", 0))
  expect stakes(plan_of(case))
    == [("F1", 22_000), ("F3", 78_225.02), ("F4", 16_500), ("F7", 78_225.02)]
}

test "a finding on a role needs a listed person" {
  expect refusal_of(salt_road_with([role_of("Dev", :crew)]))
    == "'F7' names the person 'Dev', which isn't listed"
  expect refusal_of(salt_road_with([role_of("ada-inc", :crew)]))
    == "'F7' names the person 'ada-inc', but 'ada-inc' is a company"
}
