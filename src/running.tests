// Helpers that give a case to the real command, check how it exits, and return what it printed.
import json { Json }
import ./appeal { Plan }
import ./case { Case }
import ./main { run }
import ./settlement { Settlement }

pub fn output_of(case: Case, options: Str = "") -> Text {
  outcome = run("- {options}", json.encode(case))
  expect outcome.exit_code == 0 and outcome.stderr == ""
  outcome.stdout
}

pub fn settlement_of(case: Case) -> Settlement {
  json.decode_strict<Settlement>(output_of(case, "--json"))
}

data BothOutputs is Json { settlement: Settlement, plan: Plan }

pub fn plan_of(case: Case) -> Plan {
  printed = json.decode_strict<BothOutputs>(output_of(case, "--json --appeal"))
  expect printed.settlement == settlement_of(case)
  printed.plan
}

// What --appeal adds to the report.
pub fn printed_plan(case: Case) -> Text {
  output_of(case, "--appeal").strip_prefix(output_of(case) + "\n")
    else panic("the settlement's report comes first")
}

// The message with which this input is refused, whether or not a plan is asked for.
pub fn refusal_of_json(input: Str) -> Text {
  outcome = run("-", input)
  expect outcome.exit_code == 1 and outcome.stdout == ""
  expect run("- --appeal", input) == outcome
  outcome.stderr.strip_prefix("incentive: ")?.strip_suffix("\n")
    else panic("a refusal is a line that begins with the command's name")
}

pub fn refusal_of(case: Case) -> Text { refusal_of_json(json.encode(case)) }
