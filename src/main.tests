// Tests the command itself: what it prints, how it reads JSON, and how it exits. The rules are
// tested through it in salt_road_*.tests.
import tasks
import server/scenarios { CommandResult, run_command }
import ./case { Appeal, Effect }
import ./random_cases { random_case }
import ./running { output_of, plan_of, printed_plan, refusal_of_json, settlement_of }
import ./salt_road { example, example_json, example_report, salt_road, with_effect_changed }
import ./salt_road { with_refund }
import ./samples { ground, part, pay_of, role_of, worths }

with scenarios

// Runs the real main on a new simulated machine, where case.json is the example.
pub fn run(arguments: Str, input: Str = "") -> CommandResult {
  var outcome = CommandResult {}
  scenarios.run(main, autostart: false, files: [("case.json", example)], () => {
    outcome = run_command(arguments, input: input)
  })

  outcome
}

// Replaces text that has to be in the example. Only tests of reading need this, and the rest edit a
// `Case`.
fn example_edited(original: Str, replacement: Str) -> Text {
  text = example.utf8_lossy()
  expect text.contains(original)
  text.replace(original, replacement)
}

fn example_with_appeal(written: Str) -> Text {
  example_edited(`"advances":`, `"appeal": ` + written + `, "advances":`)
}

fn refusal_of_edit(original: Str, replacement: Str) -> Text {
  refusal_of_json(example_edited(original, replacement))
}

fn expect_read_as(input: Str, case: Case) {
  expect json.decode_strict<Case>(input) == case
  expect run("- --appeal", input) == CommandResult { stdout: output_of(case, "--appeal") }
}

// What it prints.

// These amounts were worked out by hand.
test "the example is settled" {
  outcome = run("case.json --json")
  expect outcome.exit_code == 0 and outcome.stderr == ""

  settled = json.decode_strict<Settlement>(outcome.stdout)
  expect settled.figures.qualified_spend == 1_424_500.50
  expect settled.final_award == 320_512.61 and settled.repayment == 39_487.39
  expect settled.award_if_all_reversed == 430_237.63
  expect worths(settled.disputes) == [("F3", 71_225.02), ("F1", 18_000), ("F4", 13_500), ("F5", 0)]
}

test "without --json, the command prints a report" {
  expect run("case.json") == CommandResult { stdout: example_report.utf8_lossy() }
}

// Reading the output back as a Settlement wouldn't notice a field that had been renamed.
test "the settlement's JSON keeps its field names" {
  expect run("case.json --json") == CommandResult { stdout: example_json.utf8_lossy() }
}

test "the plan's JSON keeps its field names" {
  printed = run("case.json --json --appeal").stdout.words().list().join("")
  settled = example_json.utf8_lossy().words().list().join("")
  expect printed.starts_with(
    `{"settlement":` + settled + `,"plan":{"grounds":[{"id":"F1","fee":0.00,"at_stake":22000.00},`
  )
  expect printed.contains(`}],"fees":0.00,"net_gain":109725.02,"worst_award":320512.61,"if_won":{`)
}

test "the command prints the settlement that the library works out" (seed: u64) {
  case = random_case(seed)
  expect settlement_of(case) == settlement.settle(case)
}

test "the command prints the plan that the library works out" (seed: u64) {
  case = random_case(seed)
  plan = appeal.plan(case)
  expect plan_of(case) == plan
  expect printed_plan(case).contains("Warning: a partial win")
    == (plan.worst_award < settlement.settle(case).final_award)
}

test "an id in a refusal can't forge a line or control the terminal" {
  expect refusal_of_edit(`"not_resident": "cleo"`, `"not_resident": "x\n\u001b[2J"`)
    == `'F3' names the person 'x\x0a\x1b[2J', which isn't listed`
}

// What it reads. Other tests write their cases by `json.encode`, so only these and the example
// would notice a renamed field or a changed default.

test "a refund is read, with or without its start" {
  placed = example_edited(`"L8",`, `"L8", "refunded": 20000, "refunded_from": 0.01,`)
  expect_read_as(placed, with_refund(salt_road(), "L8", 20_000, from: 0.01))

  unplaced = example_edited(`"L8",`, `"L8", "refunded": 20000,`)
  expect_read_as(unplaced, with_refund(salt_road(), "L8", 20_000, from: none))
}

test "the effects that the example leaves out are read" {
  (written, effect) = each(
    (`{"disallow_part": {"cost": "L3", "amount": 20}}`, part("L3", 20)),
    (`{"disallow_payee": "hotel"}`, Effect.disallow_payee("hotel")),
    (`{"pay_of": {"cost": "L3", "person": "ben"}}`, pay_of("L3", "ben")),
    (`{"not_pay": "L3"}`, Effect.not_pay("L3")),
    (`{"role_of": {"person": "dev", "role": "cast"}}`, role_of("dev", :cast)),
    (`{"role_of": {"person": "ada", "role": "crew"}}`, role_of("ada", :crew)),
  )

  input = example_edited(`{"disallow_cost": "L3"}`, written)
  expect_read_as(input, with_effect_changed(salt_road(), "F6", effect))
}

test "an appeal is read, with or without its budget, its grounds and their fees" {
  (written, meant) = each(
    (`{"budget": 9999.99}`, Appeal { budget: 9_999.99 }),
    (
      `{"grounds": [{"id": "g", "findings": ["F1", "F3"]}]}`,
      Appeal { grounds: [ground("g", ["F1", "F3"])] },
    ),
    (
      `{"budget": null, "grounds": [{"id": "g", "findings": ["F1"], "fee": 6000}]}`,
      Appeal { grounds: [ground("g", ["F1"], 6_000)] },
    ),
  )

  expect_read_as(example_with_appeal(written), Case { ..salt_road(), appeal: meant })
}

test "a settlement that was written before there were refunds can still be read" {
  written = example_json.utf8_lossy().replace(`"refunded": 0.00,`, "")
  expect not written.contains("refunded")
  expect json.decode_strict<Settlement>(written) == settlement.settle(salt_road())
}

// What it can't read.

test "a bad number or field is refused, with its place" {
  expect refusal_of_edit("164500.50", each("-1", "1.005", "1e30")).contains("ledger[7].amount")
  expect refusal_of_edit(`"disputed"`, `"disputd"`)
    .contains(`"findings[0]": line 41: disputd isn't allowed here`)
}

test "a refund follows the rules for amounts" {
  amount = each("-1", "0.001", "1e30")
  expect refusal_of_edit(`"L8",`, `"L8", "refunded": ` + amount + ",")
    == refusal_of_edit("164500.50", amount).replace("ledger[7].amount", "ledger[7].refunded")
}

test "a fee and a budget follow the rules for amounts" {
  amount = each("-1", "1.005", "1e30")
  fee = `{"grounds": [{"id": "g", "findings": ["F1"], "fee": ` + amount + "}]}"
  expect refusal_of_json(example_with_appeal(fee)).contains("appeal.grounds[0].fee")

  budget = `{"budget": ` + amount + "}"
  expect refusal_of_json(example_with_appeal(budget)).contains("appeal.budget")
}

test "rates over 100% are refused" {
  expect refusal_of_edit(`"base_rate": 20`, `"base_rate": 92.51`)
    .contains("add up to more than 100%")
}

test "a second list of findings can't replace the first" {
  expect refusal_of_edit(`"vendors":`, `"findings": [], "vendors":`) == `"findings": appears twice`
}

test "a blank id and a company of nobody are refused" {
  expect refusal_of_edit(`"id": "L4"`, `"id": " "`) == `"ledger[3].id": can't be blank`
  expect refusal_of_edit(`["ada"]`, "[]") == `"companies[0]": a company needs a person`
}

test "a ground needs an id and findings" {
  expect refusal_of_json(example_with_appeal(`{"grounds": [{"id": " ", "findings": ["F1"]}]}`))
    == `"appeal.grounds[0].id": can't be blank`
  expect refusal_of_json(example_with_appeal(`{"grounds": [{"id": "g"}]}`))
    == "the ground 'g' has no findings"
}

test "a missing file and a wrong command line exit with 2" {
  expect run("x")
    == CommandResult { exit_code: 2, stderr: "incentive: \"x\": no such file or folder\n" }
  expect run("").exit_code == 2
}

fn settles_safely(source: [u8]) -> Bool {
  case = json.decode_strict<Case>(source) catch _ { return true }
  settled = settlement.settle(case) catch _ { return true }
  settled.final_award <= case.award.reserved
}

test "damaged input is refused or settled, and never panics" (position: u16, new_byte: u8?) {
  var input = copy example
  at = Int(position) % input.size
  if new_byte is some(byte) { input[at] = byte } else { input.truncate(at) }
  expect tasks.isolated(limits: tasks.Limits { cpu: :total(1s) }, () => settles_safely(input))
}
