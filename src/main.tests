// These tests run the real main on a simulated machine.
import tasks
import server/scenarios { CommandResult, run_command }
import ./case { Appeal, Effect }
import ./random_cases { random_case }
import ./running
import ./salt_road
import ./samples { worths }

const example: [u8] = embed "../examples/salt-road.json"
const example_report: [u8] = embed "../examples/salt-road.txt"
const example_json: [u8] = embed "../examples/salt-road.settled.json"

fn example_text() -> Text { example.utf8() else panic("the example is text") }

fn example_case() -> Case { json.decode_strict<Case>(example) }

fn with_tool(scene: fn()) {
  scenarios.run(main, autostart: false, files: [("case.json", example_text())], scene)
}

// Runs the command on a new simulated machine, where case.json is the example.
pub fn run(arguments: Str, input: Str = "") -> CommandResult {
  var outcome = CommandResult {}
  with_tool(() => { outcome = run_command(arguments, input: input) })
  outcome
}

fn settlement_of(input: Str) -> Settlement {
  outcome = run_command("- --json", input: input)
  expect outcome.exit_code == 0 and outcome.stderr == ""
  json.decode_strict<Settlement>(outcome.stdout)
}

fn refusal_of(input: Str) -> Text {
  outcome = run_command("-", input: input)
  expect outcome.exit_code == 1 and outcome.stdout == ""
  expect run_command("- --appeal", input: input) == outcome
  outcome.stderr
}

// Runs the example with one change that spoils it, and returns the message.
fn refusal(original: Str, replacement: Str) -> Text {
  refusal_of(example_text().replace(original, replacement))
}

// The example's text with one change, for what a `Case` can't show.
fn example_edited(original: Str, replacement: Str) -> Text {
  expect example_text().contains(original)
  example_text().replace(original, replacement)
}

fn example_with_appeal(written: Str) -> Text {
  example_edited(`"advances":`, `"appeal": ` + written + `, "advances":`)
}

fn expect_read_as(input: Str, case: Case) {
  expect json.decode_strict<Case>(input) == case
  expect run("- --appeal", input) == CommandResult { stdout: running.output_of(case, "--appeal") }
}

// These amounts were worked out by hand.
test "the example is settled" with scenarios {
  with_tool(() => {
    outcome = run_command("case.json --json")
    expect outcome.exit_code == 0 and outcome.stderr == ""

    settled = json.decode_strict<Settlement>(outcome.stdout)
    expect settled.figures.qualified_spend == 1_424_500.50
    expect settled.final_award == 320_512.61 and settled.repayment == 39_487.39
    expect settled.award_if_all_reversed == 430_237.63
    expect worths(settled.disputes)
      == [("F3", 71_225.02), ("F1", 18_000), ("F4", 13_500), ("F5", 0)]
  })
}

// Reading the output back as a Settlement wouldn't notice a field that had been renamed.
test "the JSON keeps its field names" with scenarios {
  with_tool(() => {
    expect run_command("case.json --json") == CommandResult { stdout: example_json.utf8_lossy() }
  })
}

test "the command prints what the library works out" (seed: u64) with scenarios {
  case = random_case(seed)
  with_tool(() => {
    outcome = run_command("- --json", input: json.encode(case))
    expect outcome.exit_code == 0 and outcome.stderr == ""
    expect json.decode_strict<Settlement>(outcome.stdout) == settlement.settle(case)
  })
}

test "a settlement that was written before there were refunds can still be read" {
  written = example_json.utf8_lossy().replace(`"refunded": 0.00,`, "")
  expect not written.contains("refunded")
  expect json.decode_strict<Settlement>(written) == settlement.settle(example_case())
}

test "without --json, it prints a report" with scenarios {
  with_tool(() => {
    expect run_command("case.json") == CommandResult { stdout: example_report.utf8_lossy() }
  })
}

// The other tests write their cases by `json.encode`, so they wouldn't notice a renamed field.
test "the fields of a line that the example leaves out are read" with scenarios {
  input = example_edited(`"id": "L8",`, `"id": "L8", "refunded": 20000, "refunded_from": 0.01,`)
  expect_read_as(input, salt_road.with_refund(salt_road.salt_road(), "L8", 20_000, from: 0.01))
}

test "the effects that the example leaves out are read" with scenarios {
  (written, effect) = each(
    (`{"disallow_part": {"cost": "L3", "amount": 20}}`, samples.part("L3", 20)),
    (`{"disallow_payee": "hotel"}`, Effect.disallow_payee("hotel")),
    (`{"pay_of": {"cost": "L3", "person": "ben"}}`, samples.pay_of("L3", "ben")),
    (`{"not_pay": "L3"}`, Effect.not_pay("L3")),
    (`{"role_of": {"person": "dev", "role": "cast"}}`, samples.role_of("dev", :cast)),
    (`{"role_of": {"person": "ada", "role": "crew"}}`, samples.role_of("ada", :crew)),
  )

  var case = salt_road.salt_road()
  case.findings[5].effect = effect
  expect_read_as(example_edited(`{"disallow_cost": "L3"}`, written), case)
}

test "an appeal is read, with or without its budget, its grounds and their fees" with scenarios {
  (written, meant) = each(
    (`{"budget": 9999.99}`, Appeal { budget: 9_999.99 }),
    (
      `{"grounds": [{"id": "g", "findings": ["F1", "F3"]}]}`,
      Appeal { grounds: [samples.ground("g", ["F1", "F3"])] },
    ),
    (
      `{"budget": null, "grounds": [{"id": "g", "findings": ["F1"], "fee": 6000}]}`,
      Appeal { grounds: [samples.ground("g", ["F1"], 6_000)] },
    ),
  )

  expect_read_as(example_with_appeal(written), Case { ..salt_road.salt_road(), appeal: meant })
}

test "a bad number or field is refused, with its place" with scenarios {
  with_tool(() => {
    expect refusal("164500.50", each("-1", "1.005", "1e30")).contains("ledger[7].amount")
    expect refusal(`"disputed"`, `"disputd"`)
      .contains(`"findings[0]": line 41: disputd isn't allowed here`)
  })
}

test "a refund follows the rules for amounts" with scenarios {
  amount = each("-1", "0.001", "1e30")
  of_amount = running.refusal_of_json(example_edited("164500.50", amount))
  expect running.refusal_of_json(example_edited(`"L8",`, `"L8", "refunded": ` + amount + ","))
    == of_amount.replace("ledger[7].amount", "ledger[7].refunded")
}

test "a second list of findings can't replace the first" with scenarios {
  with_tool(() => {
    expect refusal(`"vendors":`, `"findings": [], "vendors":`)
      == "incentive: \"findings\": appears twice\n"
  })
}

test "a blank id and a company of nobody are refused" with scenarios {
  with_tool(() => {
    expect refusal(`"id": "L4"`, `"id": " "`) == "incentive: \"ledger[3].id\": can't be blank\n"
    expect refusal(`["ada"]`, "[]") == "incentive: \"companies[0]\": a company needs a person\n"
  })
}

test "an id in a refusal can't forge a line or control the terminal" with scenarios {
  with_tool(() => {
    expect refusal(`"not_resident": "cleo"`, `"not_resident": "x\n\u001b[2J"`)
      == `incentive: 'F3' names the person 'x\x0a\x1b[2J', which isn't listed` + "\n"
  })
}

test "rates over 100% are refused" with scenarios {
  with_tool(() => {
    expect refusal(`"base_rate": 20`, `"base_rate": 92.51`).contains("add up to more than 100%")
  })
}

test "a ground needs an id and findings" with scenarios {
  expect running.refusal_of_json(example_with_appeal(`{"grounds": [{"id": "g"}]}`))
    == "the ground 'g' has no findings"
  expect running.refusal_of_json(
    example_with_appeal(`{"grounds": [{"id": " ", "findings": ["F1"]}]}`)
  ) == `"appeal.grounds[0].id": can't be blank`
}

test "a fee and a budget follow the rules for amounts" with scenarios {
  amount = each("-1", "1.005", "1e30")
  grounds = `{"grounds": [{"id": "g", "findings": ["F1"], "fee": ` + amount + "}]}"
  expect running.refusal_of_json(example_with_appeal(grounds)).contains("appeal.grounds[0].fee")
  expect running.refusal_of_json(example_with_appeal(`{"budget": ` + amount + "}"))
    .contains("appeal.budget")
}

test "the plan's JSON keeps its field names" with scenarios {
  printed = run("case.json --json --appeal").stdout.words().list().join("")
  settled = example_json.utf8_lossy().words().list().join("")
  expect printed.starts_with(
    `{"settlement":` + settled + `,"plan":{"grounds":[{"id":"F1","fee":0.00,"at_stake":22000.00},`
  )
  expect printed.contains(`}],"fees":0.00,"net_gain":109725.02,"worst_award":320512.61,"if_won":{`)
}

test "the command prints the plan that the library works out" (seed: u64) with scenarios {
  case = random_case(seed)
  plan = appeal.plan(case)
  expect running.plan_of(case) == plan
  expect running.printed_plan(case).contains("Warning: a partial win")
    == (plan.worst_award < settlement.settle(case).final_award)
}

test "a missing file and a wrong command line exit with 2" with scenarios {
  with_tool(() => {
    expect run_command("x")
      == CommandResult { exit_code: 2, stderr: "incentive: \"x\": no such file or folder\n" }
    expect run_command("").exit_code == 2
  })
}

fn settles_safely(source: [u8]) -> Bool {
  case = json.decode_strict<Case>(source) catch _ { return true }
  settled = settlement.settle(case) catch _ { return true }
  settled.final_award <= case.award.reserved
}

test "damaged input is refused or settled, and never panics" (position: u16, new_byte: u8?) {
  var input = copy example
  at = Int(position) % input.size
  if new_byte is some(byte) { input[at] = byte } else { input.truncate(at) }
  expect tasks.isolated(limits: tasks.Limits { cpu: :total(1s) }, () => settles_safely(input))
}
