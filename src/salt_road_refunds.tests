// Money that came back, and how it overlaps with what's disallowed.
import server/scenarios
import ./case { Case }
import ./money { Money }
import ./running { output_of, plan_of, refusal_of, settlement_of }
import ./salt_road { example_json, example_report, salt_road, salt_road_with }
import ./salt_road { with_effect_changed, with_refund }
import ./samples { chosen_ids, part, with_disputes, worths }

with scenarios

fn refunded(line: Str, amount: Money, from: Money? = none) -> Case {
  with_refund(salt_road(), line, amount, from)
}

// The hotel returned 20,000 of L8, starting here, and F7 disallows its first 20,000.
fn hotel_refund(from: Money?) -> Case {
  with_disputes(refunded("L8", 20_000, from), [part("L8", 20_000, from: 0)])
}

// The refusal of a partial refund and a part that aren't both placed.
fn asks_for(cost: Str, missing: Str) -> Text {
  "the cost '{cost}' has a partial refund and a disallowed part, so {missing}; "
    + "the same money must overlap, and separate money mustn't"
}

test "a refund of nothing, or on a line that isn't local, changes nothing" {
  case = each(refunded("L8", 0), refunded("L10", 95_000))
  expect output_of(case) == example_report.utf8_lossy()
  expect output_of(case, "--json") == example_json.utf8_lossy()
}

test "a refund comes off the spend, the disputes and the plan" {
  case = refunded("L8", 20_000)
  expect output_of(case).contains("""
    Local spend            1,726,500.50
    Refunded                 -20,000.00
    Disallowed              -162,000.00
    Over the pay cap: ada   -140,000.00
    Qualified spend        1,404,500.50
    """)

  settled = settlement_of(case)
  expect settled.local_spend == 1_726_500.50 and settled.refunded == 20_000
  expect settled.final_award == 316_012.61 and settled.repayment == 43_987.39
  expect worths(settled.disputes).has(("F3", 70_225.02))

  plan = plan_of(case)
  expect chosen_ids(plan) == ["F1", "F3", "F4"] and plan.net_gain == 108_725.02
  expect plan.if_won.final_award == 424_737.63 and plan.if_won.refunded == 20_000
}

test "a refund comes off a person's pay before the cap" {
  partly = settlement_of(refunded("L2", 100_000))
  expect partly.capped_people.map(person => (person.id, person.pay, person.over_cap))
    == [("ada", 290_000, 40_000)]
  expect partly.final_award == 320_512.61 and worths(partly.disputes).has(("F4", 9_000))

  wholly = settlement_of(refunded("L2", 180_000))
  expect wholly.capped_people.is_empty()
  expect wholly.final_award == 311_512.61 and worths(wholly.disputes).has(("F4", 0))
}

test "the resident crew test sees pay after refunds" {
  kept = settlement_of(refunded("L6", 120_000))
  expect kept.figures.resident_pay == 110_000 and kept.figures.crew_pay == 220_000
  expect kept.bonuses[0].survives and kept.final_award == 358_737.63

  lost = settlement_of(refunded("L6", 119_999.99))
  expect not lost.bonuses[0].survives and lost.final_award == 293_512.61
}

test "refunded money doesn't help to meet the minimum spend" {
  var case = salt_road()
  case.award.minimum_spend = 1_404_500.50
  expect settlement_of(with_refund(case, "L8", 20_000)).final_award == 316_012.61

  short = settlement_of(with_refund(case, "L8", 20_000.01))
  expect short.final_award == 0 and short.repayment == 360_000
}

test "a refund can't be more than its line" {
  expect refusal_of(refunded("L8", 164_500.51))
    == "the cost 'L8' has a refund of more than its amount"
  expect refusal_of(refunded("L10", 95_000.01))
    == "the cost 'L10' has a refund of more than its amount"
}

test "a refund can't go past the end of its line" {
  (cost, case) = each(
    ("L8", hotel_refund(144_500.51)),
    ("L8", refunded("L8", 0, from: 164_500.51)),
    ("L8", refunded("L8", 1, from: Money.units(Int.max_value()))),
    ("L10", refunded("L10", 95_000, from: 0.01)),
  )

  expect refusal_of(case) == "the refund goes past the end of the cost '{cost}'"
}

// L3 is wholly disallowed. So is 150,000 of L7's 820,000, or 70,000 without F1.
test "a cent that's both refunded and disallowed is removed once, and never won back" {
  expect settlement_of(refunded("L3", 12_000)) == settlement_of(salt_road())

  var case = refunded("L7", 700_000, from: 120_000)
  case.award.minimum_spend = 0
  settled = settlement_of(case)
  expect settled.refunded == 670_000 and settled.disallowed == 162_000
  expect settled.figures.qualified_spend == 754_500.50
  expect worths(settled.disputes).has(("F1", 18_000))  // 22.5% of 80,000

  if_won = plan_of(case).if_won
  expect if_won.refunded == 670_000 and if_won.figures.qualified_spend == 894_500.50
}

test "money that's both refunded and disallowed comes off once, as disallowed" {
  same = settlement_of(hotel_refund(0))
  expect same.final_award == 316_012.61 and worths(same.disputes).has(("F7", 0))
  expect same.refunded == 0 and same.disallowed == 182_000

  half = settlement_of(hotel_refund(10_000))
  expect half.final_award == 313_762.61 and worths(half.disputes).has(("F7", 2_250))
  expect half.refunded == 10_000

  plan = plan_of(hotel_refund(10_000))
  expect chosen_ids(plan) == ["F1", "F3", "F4", "F7"]
  expect plan.if_won.final_award == 424_737.63 and plan.if_won.refunded == 20_000
}

test "a refund to a disallowed payee shows only once that finding is reversed" {
  case = with_refund(salt_road_with([:disallow_payee("hotel")]), "L8", 20_000)
  settled = settlement_of(case)
  expect settled.final_award == 283_500 and settled.disallowed == 326_500.50
  expect not output_of(case).contains("Refunded")
  expect worths(settled.disputes).has(("F7", 32_512.61))

  if_won = plan_of(case).if_won
  expect if_won.final_award == 424_737.63 and if_won.refunded == 20_000
}

test "a refund and a part that don't overlap both come off" {
  settled = settlement_of(each(hotel_refund(20_000), hotel_refund(144_500.50)))
  expect settled.final_award == 311_512.61 and worths(settled.disputes).has(("F7", 4_500))
}

test "a refund can lie under several parts" {
  under = settlement_of(refunded("L7", 100_000, from: 0))
  expect under.final_award == 320_512.61 and worths(under.disputes).has(("F1", 0))

  beside = settlement_of(refunded("L7", 100_000, from: 150_000))
  expect beside.final_award == 298_012.61 and worths(beside.disputes).has(("F1", 18_000))
}

test "a partial refund and a part of its line both have to say where they start" {
  expect refusal_of(hotel_refund(none)) == asks_for("L8", "it needs a refunded_from")

  unplaced_part = salt_road_with([part("L8", 20_000)])
  expect refusal_of(with_refund(unplaced_part, "L8", 20_000, from: 0))
    == asks_for("L8", "'F7' needs a from")
  expect refusal_of(with_refund(unplaced_part, "L8", 20_000))
    == asks_for("L8", "it needs a refunded_from and 'F7' needs a from")

  not_local = with_disputes(refunded("L10", 1), [part("L10", 20_000, from: 0)])
  expect refusal_of(not_local) == asks_for("L10", "it needs a refunded_from")
}

test "one refusal names all the parts that aren't placed on a partly refunded line" {
  var case = refunded("L7", 1, from: 0)
  case = with_effect_changed(case, "F1", part("L7", 120_000))
  case = with_effect_changed(case, "F2", part("L7", 70_000))
  expect refusal_of(case) == asks_for("L7", "'F1' needs a from and 'F2' needs a from")
}

test "a refund needn't say where it starts if it's whole, or its line has no part" {
  expect settlement_of(refunded("L3", 5_000)).final_award == 320_512.61

  whole = settlement_of(with_disputes(refunded("L8", 164_500.50), [part("L8", 20_000)]))
  expect whole.final_award == 283_500 and whole.refunded == 144_500.50
}
