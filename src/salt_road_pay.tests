// Whose pay a line is, and who's in the crew test.
import server/scenarios
import ./running { plan_of, settlement_of }
import ./salt_road { salt_road_with, with_refund }
import ./samples { chosen_ids, owned_by, pay_of, role_of, stakes, worths }

with scenarios

test "a vendor has its owner until every finding that says so is reversed" {
  var case = salt_road_with([owned_by("star-trailers", "ada")])
  settled = settlement_of(case)
  expect settled.final_award == 320_512.61
  expect worths(settled.disputes).has(("F4", 0)) and worths(settled.disputes).has(("F7", 0))

  both = plan_of(case)
  expect stakes(both) == [("F1", 22_000), ("F3", 78_225.02), ("F4", 16_500), ("F7", 16_500)]
  expect both.net_gain == 109_725.02

  case.findings[6].disputed = false
  neither = plan_of(case)
  expect chosen_ids(neither) == ["F1", "F3"] and neither.net_gain == 93_225.02
}

test "a line that the auditor gives to someone is their pay after its refund" {
  case = with_refund(salt_road_with([pay_of("L9", "ben")]), "L9", 10_000)
  settled = settlement_of(case)
  expect settled.final_award == 331_762.61
  expect settled.figures.resident_pay == 160_000 and settled.figures.crew_pay == 390_000
  expect worths(settled.disputes).has(("F4", 0)) and worths(settled.disputes).has(("F7", -11_250))

  plan = plan_of(case)
  expect chosen_ids(plan) == ["F1", "F3"] and plan.if_won.final_award == 427_487.63
}

test "the auditor can take even a direct payment out of its payee's cap" {
  case = salt_road_with([:not_pay("L1")])
  settled = settlement_of(case)
  expect settled.capped_people.is_empty() and settled.final_award == 352_012.61
  expect worths(settled.disputes).has(("F4", 0)) and worths(settled.disputes).has(("F7", -31_500))

  plan = plan_of(case)
  expect chosen_ids(plan) == ["F1", "F3"] and plan.if_won.final_award == 450_000
}

test "someone who's found to be crew brings only their capped pay to the test" {
  case = salt_road_with([role_of("ada", :crew)])
  settled = settlement_of(case)
  expect settled.figures.crew_pay == 590_000 and settled.final_award == 320_512.61
  expect worths(settled.disputes).has(("F3", 0)) and worths(settled.disputes).has(("F7", 0))
  expect stakes(plan_of(case))
    == [("F1", 22_000), ("F3", 78_225.02), ("F4", 16_500), ("F7", 78_225.02)]
}
