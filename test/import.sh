#!/bin/sh
# Adds the library to another project, and tries the example there. It runs in an empty folder.
set -eu

library="$(cd "$(dirname "$0")/.." && pwd)"

stet new . tool empty
stet add "$library" film/incentive
cp "$library/examples/salt-road.json" src/
cat > src/main.stet <<'END'
import json
import film/incentive { Appeal, Assignment, Attribution, Case, Effect, Finding, Ground, Problem }

const example: [u8] = embed "salt-road.json"

fn outcome(case: Case) -> Text {
  settled = incentive.settle(case) catch Problem(problem) { return problem.message() }
  "{settled.final_award}, or {settled.disputes[0].award_if_reversed}"
}

fn main() {
  var case = json.decode_strict<Case>(example)
  Console.print(outcome(case))
  case.findings.push(Finding { id: "F7", effect: Effect.disallow_cost("L99") })
  Console.print(outcome(case))
  case.findings[6].effect = Effect.pay_of(Attribution { cost: "L9", person: "ben" })
  Console.print(outcome(case))
  case.findings[6].effect = Effect.role_of(Assignment { person: "dev", role: :cast })
  Console.print("{incentive.settle(case).final_award} with dev as cast")

  case.findings.truncate(6)
  case.appeal = Appeal { grounds: [Ground { id: "stage", findings: ["F1"], fee: 25_000 }] }
  plan = incentive.plan_appeal(case)
  Console.print("{plan.grounds.map(ground => ground.id).join(" and ")} gain {plan.net_gain}")

  case.ledger[7].refunded = 20_000
  Console.print("{incentive.settle(case).refunded} back: {outcome(case)}")
  case.ledger[7].refunded = 164_500.51
  Console.print(outcome(case))
}
END

stet build --dev
tmp/main > printed
diff - printed <<'END'
320512.61, or 391737.63
'F7' names the cost 'L99', which isn't listed
334012.61, or 408237.63
391737.63 with dev as cast
F3 and F4 gain 87725.02
20000.00 back: 316012.61, or 386237.63
the cost 'L8' has a refund of more than its amount
END
