#!/bin/sh
# Adds the library to another project, and settles the example there. It runs in an empty folder.
set -eu

library="$(cd "$(dirname "$0")/.." && pwd)"

stet new . tool empty
stet add "$library" film/incentive
cp "$library/examples/salt-road.json" src/
cat > src/main.stet <<'END'
import json
import film/incentive { Attribution, Case, Effect, Finding, Problem }

const example: [u8] = embed "salt-road.json"

fn outcome(case: Case) -> Text {
  settled = incentive.settle(case) catch Problem(problem) { return problem.message() }
  "{settled.final_award}, or {settled.disputes[0].award_if_reversed}"
}

fn main() {
  var case = json.decode_strict<Case>(example)
  Console.print(outcome(case))
  case.findings.push(Finding { id: "F7", effect: Effect.disallow_cost("L99") })
  Console.print(outcome(case))
  case.findings[6].effect = Effect.pay_of(Attribution { cost: "L9", person: "ben" })
  Console.print(outcome(case))
}
END

stet build --dev
tmp/main > printed
diff - printed <<'END'
320512.61, or 391737.63
'F7' names the cost 'L99', which isn't listed
334012.61, or 408237.63
END
