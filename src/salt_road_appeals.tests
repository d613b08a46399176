// Grounds, the plans that choose among them, and those plans' warnings.
import server/scenarios
import ./running { plan_of, printed_plan }
import ./salt_road { salt_road_with }
import ./samples { chosen_ids, ground, with_grounds }

with scenarios

test "a finding's warning follows that of a partial win, even at the same award" {
  case = with_grounds(salt_road_with([:disallow_cost("L6")]), [ground("g", ["F5", "F7"])])
  expect chosen_ids(plan_of(case)) == ["g", "F1", "F3", "F4"]
  expect printed_plan(case).ends_with(
    "\n\nWarning: a partial win could cut the award to 320,512.61, "
      + "which is 32,725.02 less than today's.\n"
      + "Warning: winning F7 alone would cut the award to 320,512.61, "
      + "which is 32,725.02 less than today's.\n"
  )
}
