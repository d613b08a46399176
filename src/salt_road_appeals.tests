// Grounds, the plans that choose among them, and those plans' warnings.
import json
import server/scenarios { CommandResult }
import ./appeal { Plan }
import ./case { Case, Effect }
import ./main { run }
import ./money { Money }
import ./running { output_of, plan_of, printed_plan, refusal_of, settlement_of }
import ./salt_road { example_plan, salt_road, salt_road_with }
import ./samples { chosen_ids, ground, may, stakes, with_grounds, worths }

with scenarios

// F7 says that Ben isn't a resident either, so it takes both that and F3 to win the bonus back.
fn ben_not_resident() -> Case { salt_road_with([:not_resident("ben")]) }

fn four_grounds(budget: Money?) -> Case {
  listed = [
    ground("cleo", ["F3"], 6_000),
    ground("ben", ["F7"], 4_000),
    ground("stage", ["F1"], 25_000),
    ground("trailers", ["F4"], 3_000),
  ]

  with_grounds(ben_not_resident(), listed, budget)
}

// F7 disallows the pay of Dev, who isn't a resident, so winning it alone loses the bonus.
fn dev_disallowed() -> Case { salt_road_with([:disallow_cost("L6")]) }

test "a faulty ground refuses the case, and is named" {
  (faulty, message) = each(
    (ground("g", ["F2"]), "the ground 'g' names the finding 'F2', which isn't disputed"),
    (ground("g", ["F99"]), "'g' names the finding 'F99', which isn't listed"),
    (ground("g", ["f1"]), "'g' names the finding 'f1', which isn't listed"),
    (ground("g", [""]), "'g' names the finding '', which isn't listed"),
    (ground("g", []), "the ground 'g' has no findings"),
  )

  expect refusal_of(with_grounds(salt_road(), [faulty])) == message
}

test "a ground can't have another's id, even one that's a finding by itself" {
  expect refusal_of(with_grounds(salt_road(), [ground("g", ["F1"]), ground("g", ["F3"])]))
    == "the ground 'g' is listed twice"
  expect refusal_of(with_grounds(salt_road(), [ground("F1", ["F3"])]))
    == "the ground 'F1' has the id of a disputed finding that's a ground by itself, "
      + "since no ground names it"
}

test "a ground may have any id that no other ground has" {
  case = each(
    with_grounds(salt_road(), [ground("F1", ["F1"])]),
    with_grounds(salt_road(), [ground("F1", ["F3"]), ground("g", ["F1"])]),
    with_grounds(salt_road(), [ground("F2", ["F3"]), ground("f1", ["F3"])]),
  )

  expect settlement_of(case) == settlement_of(salt_road())
}

test "17 grounds refuse the plan until two are grouped, but the case still settles" {
  case = salt_road_with(List.filled(13, Effect.not_rural(may(7))))
  expect run(each("- --appeal", "- --appeal --json"), json.encode(case)) == CommandResult {
    exit_code: 1,
    stderr: "incentive: there are 17 grounds, and a plan can weigh at most 16, "
      + "but findings can be grouped into one ground under appeal.grounds\n",
  }

  expect settlement_of(case).final_award == 320_512.61

  plan = plan_of(with_grounds(case, [ground("days", ["F7", "F8"])]))
  expect plan.grounds == plan_of(salt_road()).grounds and plan.net_gain == 109_725.02
}

test "the example's appeal is planned" {
  plan = plan_of(salt_road())
  expect stakes(plan) == [("F1", 22_000), ("F3", 78_225.02), ("F4", 16_500)]
  expect plan.fees == 0 and plan.net_gain == 109_725.02 and plan.worst_award == 320_512.61
  expect plan.if_won.final_award == 430_237.63 and plan.if_won.still_due == 70_237.63
  expect worths(plan.if_won.disputes) == [("F5", 0)]
  expect printed_plan(salt_road()) == example_plan.utf8_lossy()
}

test "grounds that are worth nothing alone are appealed together" {
  case = four_grounds(budget: none)
  alone = worths(settlement_of(case).disputes)
  expect alone.has(("F3", 0)) and alone.has(("F7", 0))

  plan = plan_of(case)
  expect stakes(plan) == [("cleo", 74_225.02), ("ben", 74_225.02), ("trailers", 16_500)]
  expect plan.fees == 13_000 and plan.net_gain == 74_725.02
  expect plan.if_won.final_award == 408_237.63
}

test "without --appeal, grounds change nothing that's printed" {
  options = each("", "--json")
  expect output_of(four_grounds(budget: none), options) == output_of(ben_not_resident(), options)
}

test "the budget decides which grounds can be afforded" {
  just_enough = plan_of(four_grounds(budget: 10_000))
  expect stakes(just_enough) == [("cleo", 71_225.02), ("ben", 71_225.02)]
  expect just_enough.net_gain == 61_225.02

  expect printed_plan(four_grounds(budget: 9_999.99)) == """
    Ground to appeal       Fee   At stake  Findings
    trailers          3,000.00  13,500.00  F4

    Award if won  334,012.61
    Fees            3,000.00
    Net gain       10,500.00
    To repay       25,987.39

    """

  nothing = four_grounds(budget: 0)
  expect plan_of(nothing) == Plan {
    grounds: [],
    fees: 0,
    net_gain: 0,
    worst_award: 320_512.61,
    if_won: settlement_of(nothing),
  }

  expect printed_plan(nothing) == "No appeal gains more than it costs within the budget.\n"
}

test "a plan can meet the minimum spend again" {
  var case = salt_road()
  case.award.minimum_spend = 1_550_000
  settled = settlement_of(case)
  expect settled.final_award == 0 and settled.disputes.all(dispute => dispute.worth == 0)
  expect stakes(plan_of(case)) == [("F1", 430_237.63), ("F3", 78_225.02), ("F4", 430_237.63)]
  expect printed_plan(case)
    .ends_with("\n\nMinimum spend      would be met again\nResident crew +5%  would be won back\n")
}

test "a plan appeals no more than it takes to reach the reservation" {
  var case = salt_road()
  case.award.reserved = 330_000
  plan = plan_of(case)
  expect stakes(plan) == [("F1", 9_487.39)]
  expect plan.net_gain == 9_487.39 and plan.if_won.repayment == 30_000
  expect stakes(plan_of(with_grounds(case, [ground("stage", ["F1"], 0.01)]))) == [("F3", 9_487.39)]

  case.award.reserved = 300_000
  expect printed_plan(case) == "No appeal gains more than it costs.\n"
}

test "a finding that two grounds share is at stake in neither" {
  sharing = [ground("a", ["F1", "F3"], 1_000), ground("b", ["F3", "F4", "F4"], 1_000)]
  case = with_grounds(salt_road(), sharing)
  expect stakes(plan_of(case)) == [("a", 22_000), ("b", 16_500)]
  expect plan_of(case).net_gain == 107_725.02
  expect printed_plan(case).contains("16,500.00  F3, F4\n")
}

test "listing a finding as a ground by itself changes no stake" {
  expect stakes(plan_of(with_grounds(salt_road(), [ground("F1", ["F1"])])))
    == stakes(plan_of(salt_road()))
}

test "the report warns if a partial win could lower the award" {
  case = dev_disallowed()
  expect settlement_of(case).final_award == 353_237.63

  plan = plan_of(case)
  expect stakes(plan) == [("F1", 22_000), ("F3", 78_225.02), ("F4", 16_500), ("F7", 38_500)]
  expect plan.net_gain == 77_000 and plan.worst_award == 320_512.61
  expect printed_plan(case).ends_with(
    "\n\nWarning: a partial win could cut the award to 320,512.61, "
      + "which is 32,725.02 less than today's.\n"
  )

  dear = with_grounds(case, [ground("cleo", ["F3"], 40_000)])
  expect chosen_ids(plan_of(dear)) == ["F1", "F4"]
  expect plan_of(dear).net_gain == 38_500 and not printed_plan(dear).contains("Warning")
}

test "grouping a finding that would lower the award doesn't hide it" {
  free = with_grounds(dev_disallowed(), [ground("g", ["F3", "F7"])])
  expect chosen_ids(plan_of(free)) == ["g", "F1", "F4"]
  expect plan_of(free).worst_award == 353_237.63
  expect printed_plan(free).ends_with(
    "\n\nWarning: winning F7 alone would cut the award to 320,512.61, "
      + "which is 32,725.02 less than today's.\n"
  )

  dear = with_grounds(dev_disallowed(), [ground("g", ["F3", "F7"], 40_000)])
  expect chosen_ids(plan_of(dear)) == ["F1", "F4"]
  expect not printed_plan(dear).contains("Warning")
}

test "a finding is warned of once, and only if its ground has another" {
  sharing = [ground("a", ["F3", "F7"]), ground("b", ["F7", "F1", "F7"])]
  twice = with_grounds(dev_disallowed(), sharing)
  expect chosen_ids(plan_of(twice)) == ["a", "b", "F4"]
  expect printed_plan(twice).count("winning F7 alone") == 1

  alone = with_grounds(dev_disallowed(), [ground("g", ["F7", "F7"])])
  expect plan_of(alone).grounds[0].id == "g" and not printed_plan(alone).contains("alone")
}

test "a finding's warning follows that of a partial win, even at the same award" {
  case = with_grounds(dev_disallowed(), [ground("g", ["F5", "F7"])])
  expect chosen_ids(plan_of(case)) == ["g", "F1", "F3", "F4"]
  expect printed_plan(case).ends_with(
    "\n\nWarning: a partial win could cut the award to 320,512.61, "
      + "which is 32,725.02 less than today's.\n"
      + "Warning: winning F7 alone would cut the award to 320,512.61, "
      + "which is 32,725.02 less than today's.\n"
  )
}
