// Money that came back, and how it overlaps with what's disallowed.
import server/scenarios
import ./running { output_of, plan_of, settlement_of }
import ./salt_road { salt_road_with, with_refund }
import ./samples { worths }

with scenarios

test "a refund to a disallowed payee shows only once that finding is reversed" {
  case = with_refund(salt_road_with([:disallow_payee("hotel")]), "L8", 20_000)
  settled = settlement_of(case)
  expect settled.final_award == 283_500 and settled.disallowed == 326_500.50
  expect not output_of(case).contains("Refunded")
  expect worths(settled.disputes).has(("F7", 32_512.61))

  if_won = plan_of(case).if_won
  expect if_won.final_award == 424_737.63 and if_won.refunded == 20_000
}
