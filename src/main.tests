// These tests run the real main on a simulated machine.
import tasks
import server/scenarios { CommandResult, run_command }
import ./case { Appeal, Effect }
import ./money { SignedMoney }
import ./random_cases { random_case }
import ./running
import ./salt_road
import ./samples { worths }

const example: [u8] = embed "../examples/salt-road.json"
const example_report: [u8] = embed "../examples/salt-road.txt"
const example_json: [u8] = embed "../examples/salt-road.settled.json"
const example_plan: [u8] = embed "../examples/salt-road.plan.txt"

fn example_text() -> Text { example.utf8() else panic("the example is text") }

fn example_case() -> Case { json.decode_strict<Case>(example) }

fn with_tool(scene: fn()) {
  scenarios.run(main, autostart: false, files: [("case.json", example_text())], scene)
}

// Runs the command on a new simulated machine, where case.json is the example.
pub fn run(arguments: Str, input: Str = "") -> CommandResult {
  var outcome = CommandResult {}
  with_tool(() => { outcome = run_command(arguments, input: input) })
  outcome
}

fn settlement_of(input: Str) -> Settlement {
  outcome = run_command("- --json", input: input)
  expect outcome.exit_code == 0 and outcome.stderr == ""
  json.decode_strict<Settlement>(outcome.stdout)
}

fn refusal_of(input: Str) -> Text {
  outcome = run_command("-", input: input)
  expect outcome.exit_code == 1 and outcome.stdout == ""
  expect run_command("- --appeal", input: input) == outcome
  outcome.stderr
}

// Runs the example with one change that spoils it, and returns the message.
fn refusal(original: Str, replacement: Str) -> Text {
  refusal_of(example_text().replace(original, replacement))
}

// The example's text with one change, for what a `Case` can't show.
fn example_edited(original: Str, replacement: Str) -> Text {
  expect example_text().contains(original)
  example_text().replace(original, replacement)
}

fn example_with_appeal(written: Str) -> Text {
  example_edited(`"advances":`, `"appeal": ` + written + `, "advances":`)
}

fn expect_read_as(input: Str, case: Case) {
  expect json.decode_strict<Case>(input) == case
  expect run("- --appeal", input) == CommandResult { stdout: running.output_of(case, "--appeal") }
}

// These amounts were worked out by hand.
test "the example is settled" with scenarios {
  with_tool(() => {
    outcome = run_command("case.json --json")
    expect outcome.exit_code == 0 and outcome.stderr == ""

    settled = json.decode_strict<Settlement>(outcome.stdout)
    expect settled.figures.qualified_spend == 1_424_500.50
    expect settled.final_award == 320_512.61 and settled.repayment == 39_487.39
    expect settled.award_if_all_reversed == 430_237.63
    expect worths(settled.disputes)
      == [("F3", 71_225.02), ("F1", 18_000), ("F4", 13_500), ("F5", 0)]
  })
}

// Reading the output back as a Settlement wouldn't notice a field that had been renamed.
test "the JSON keeps its field names" with scenarios {
  with_tool(() => {
    expect run_command("case.json --json") == CommandResult { stdout: example_json.utf8_lossy() }
  })
}

test "the command prints what the library works out" (seed: u64) with scenarios {
  case = random_case(seed)
  with_tool(() => {
    outcome = run_command("- --json", input: json.encode(case))
    expect outcome.exit_code == 0 and outcome.stderr == ""
    expect json.decode_strict<Settlement>(outcome.stdout) == settlement.settle(case)
  })
}

test "a settlement that was written before there were refunds can still be read" {
  written = example_json.utf8_lossy().replace(`"refunded": 0.00,`, "")
  expect not written.contains("refunded")
  expect json.decode_strict<Settlement>(written) == settlement.settle(example_case())
}

test "without --json, it prints a report" with scenarios {
  with_tool(() => {
    expect run_command("case.json") == CommandResult { stdout: example_report.utf8_lossy() }
  })
}

// The other tests write their cases by `json.encode`, so they wouldn't notice a renamed field.
test "the fields of a line that the example leaves out are read" with scenarios {
  input = example_edited(`"id": "L8",`, `"id": "L8", "refunded": 20000, "refunded_from": 0.01,`)
  expect_read_as(input, salt_road.with_refund(salt_road.salt_road(), "L8", 20_000, from: 0.01))
}

test "the effects that the example leaves out are read" with scenarios {
  (written, effect) = each(
    (`{"disallow_part": {"cost": "L3", "amount": 20}}`, samples.part("L3", 20)),
    (`{"disallow_payee": "hotel"}`, Effect.disallow_payee("hotel")),
    (`{"pay_of": {"cost": "L3", "person": "ben"}}`, samples.pay_of("L3", "ben")),
    (`{"not_pay": "L3"}`, Effect.not_pay("L3")),
    (`{"role_of": {"person": "dev", "role": "cast"}}`, samples.role_of("dev", :cast)),
    (`{"role_of": {"person": "ada", "role": "crew"}}`, samples.role_of("ada", :crew)),
  )

  var case = salt_road.salt_road()
  case.findings[5].effect = effect
  expect_read_as(example_edited(`{"disallow_cost": "L3"}`, written), case)
}

test "an appeal is read, with or without its budget, its grounds and their fees" with scenarios {
  (written, meant) = each(
    (`{"budget": 9999.99}`, Appeal { budget: 9_999.99 }),
    (
      `{"grounds": [{"id": "g", "findings": ["F1", "F3"]}]}`,
      Appeal { grounds: [samples.ground("g", ["F1", "F3"])] },
    ),
    (
      `{"budget": null, "grounds": [{"id": "g", "findings": ["F1"], "fee": 6000}]}`,
      Appeal { grounds: [samples.ground("g", ["F1"], 6_000)] },
    ),
  )

  expect_read_as(example_with_appeal(written), Case { ..salt_road.salt_road(), appeal: meant })
}

test "a bad number or field is refused, with its place" with scenarios {
  with_tool(() => {
    expect refusal("164500.50", each("-1", "1.005", "1e30")).contains("ledger[7].amount")
    expect refusal(`"disputed"`, `"disputd"`)
      .contains(`"findings[0]": line 41: disputd isn't allowed here`)
  })
}

test "a refund follows the rules for amounts" with scenarios {
  amount = each("-1", "0.001", "1e30")
  of_amount = running.refusal_of_json(example_edited("164500.50", amount))
  expect running.refusal_of_json(example_edited(`"L8",`, `"L8", "refunded": ` + amount + ","))
    == of_amount.replace("ledger[7].amount", "ledger[7].refunded")
}

test "a second list of findings can't replace the first" with scenarios {
  with_tool(() => {
    expect refusal(`"vendors":`, `"findings": [], "vendors":`)
      == "incentive: \"findings\": appears twice\n"
  })
}

test "a blank id and a company of nobody are refused" with scenarios {
  with_tool(() => {
    expect refusal(`"id": "L4"`, `"id": " "`) == "incentive: \"ledger[3].id\": can't be blank\n"
    expect refusal(`["ada"]`, "[]") == "incentive: \"companies[0]\": a company needs a person\n"
  })
}

test "an id in a refusal can't forge a line or control the terminal" with scenarios {
  with_tool(() => {
    expect refusal(`"not_resident": "cleo"`, `"not_resident": "x\n\u001b[2J"`)
      == `incentive: 'F3' names the person 'x\x0a\x1b[2J', which isn't listed` + "\n"
  })
}

test "rates over 100% are refused" with scenarios {
  with_tool(() => {
    expect refusal(`"base_rate": 20`, `"base_rate": 92.51`).contains("add up to more than 100%")
  })
}

// Adds a disputed finding after all the others.
fn with_finding(input: Str, id: Str, effect: Str) -> Text {
  input.replace(
    "\n  ]\n}",
    `, {"id": "` + id + `", "disputed": true, "effect": ` + effect + "}\n  ]\n}",
  )
}

fn with_appeal(input: Str, appeal: Str) -> Text {
  input.replace(`"advances":`, `"appeal": ` + appeal + `, "advances":`)
}

fn with_grounds(grounds: Str) -> Text {
  with_appeal(example_text(), `{"grounds": [` + grounds + "]}")
}

test "a faulty ground refuses the case, and is named" with scenarios {
  (grounds, message) = each(
    (
      `{"id": "g", "findings": ["F2"]}`,
      "the ground 'g' names the finding 'F2', which isn't disputed",
    ),
    (`{"id": "g", "findings": ["F99"]}`, "'g' names the finding 'F99', which isn't listed"),
    (`{"id": "g", "findings": ["f1"]}`, "'g' names the finding 'f1', which isn't listed"),
    (`{"id": "g", "findings": [""]}`, "'g' names the finding '', which isn't listed"),
    (`{"id": "g", "findings": []}`, "the ground 'g' has no findings"),
    (`{"id": "g"}`, "the ground 'g' has no findings"),
    (`{"id": " ", "findings": ["F1"]}`, `"appeal.grounds[0].id": can't be blank`),
    (
      `{"id": "g", "findings": ["F1"]}, {"id": "g", "findings": ["F3"]}`,
      "the ground 'g' is listed twice",
    ),
    (
      `{"id": "F1", "findings": ["F3"]}`,
      "the ground 'F1' has the id of a disputed finding that's a ground by itself, "
        + "since no ground names it",
    ),
  )

  with_tool(() => {
    expect refusal_of(with_grounds(grounds)) == "incentive: {message}\n"
  })
}

test "a ground may have any id that no other ground has" with scenarios {
  grounds = each(
    `{"id": "F1", "findings": ["F1"]}`,
    `{"id": "F1", "findings": ["F3"]}, {"id": "g", "findings": ["F1"]}`,
    `{"id": "F2", "findings": ["F3"]}, {"id": "f1", "findings": ["F3"]}`,
  )

  with_tool(() => {
    expect settlement_of(with_grounds(grounds)) == settlement_of(example_text())
  })
}

test "a fee and a budget follow the rules for amounts" with scenarios {
  amount = each("-1", "1.005", "1e30")
  with_tool(() => {
    expect refusal_of(with_grounds(`{"id": "g", "findings": ["F1"], "fee": ` + amount + "}"))
      .contains("appeal.grounds[0].fee")
    expect refusal_of(with_appeal(example_text(), `{"budget": ` + amount + "}"))
      .contains("appeal.budget")
  })
}

fn plan_of(input: Str) -> Plan {
  outcome = run_command("- --json --appeal", input: input)
  expect outcome.exit_code == 0 and outcome.stderr == ""

  planned = json.decode_strict<Planned>(outcome.stdout)
  expect planned.settlement == settlement_of(input)
  planned.plan
}

fn stakes(plan: Plan) -> List<(Text, SignedMoney)> {
  plan.grounds.map(ground => (ground.id, ground.at_stake))
}

// What --appeal adds to the report.
fn plan_report(input: Str) -> Text {
  outcome = run_command("- --appeal", input: input)
  expect outcome.exit_code == 0 and outcome.stderr == ""
  outcome.stdout.strip_prefix(run_command("-", input: input).stdout + "\n")
    else panic("the settlement's report comes first")
}

test "the example's appeal is planned" with scenarios {
  with_tool(() => {
    plan = plan_of(example_text())
    expect stakes(plan) == [("F1", 22_000), ("F3", 78_225.02), ("F4", 16_500)]
    expect plan.fees == 0 and plan.net_gain == 109_725.02 and plan.worst_award == 320_512.61
    expect plan.if_won.final_award == 430_237.63 and plan.if_won.still_due == 70_237.63
    expect worths(plan.if_won.disputes) == [("F5", 0)]
    expect plan_report(example_text()) == example_plan.utf8_lossy()
  })
}

test "the plan's JSON keeps its field names" with scenarios {
  with_tool(() => {
    printed = run_command("case.json --json --appeal").stdout.words().list().join("")
    settled = example_json.utf8_lossy().words().list().join("")
    expect printed.starts_with(
      `{"settlement":` + settled + `,"plan":{"grounds":[{"id":"F1","fee":0.00,"at_stake":22000.00},`
    )
    expect printed.contains(
      `}],"fees":0.00,"net_gain":109725.02,"worst_award":320512.61,"if_won":{`
    )
  })
}

test "the command prints the plan that the library works out" (seed: u64) with scenarios {
  case = random_case(seed)
  with_tool(() => {
    plan = appeal.plan(case)
    expect plan_of(json.encode(case)) == plan
    expect plan_report(json.encode(case)).contains("Warning: a partial win")
      == (plan.worst_award < settlement.settle(case).final_award)
  })
}

fn with_ben_not_resident() -> Text {
  with_finding(example_text(), "F7", `{"not_resident": "ben"}`)
}

fn with_four_grounds(budget: Str) -> Text {
  listed = [
    `{"id": "cleo", "findings": ["F3"], "fee": 6000}`,
    `{"id": "ben", "findings": ["F7"], "fee": 4000}`,
    `{"id": "stage", "findings": ["F1"], "fee": 25000}`,
    `{"id": "trailers", "findings": ["F4"], "fee": 3000}`,
  ]

  with_appeal(
    with_ben_not_resident(),
    `{"budget": ` + budget + `, "grounds": [` + listed.join(", ") + "]}",
  )
}

test "grounds that are worth nothing alone are appealed together" with scenarios {
  with_tool(() => {
    input = with_four_grounds("null")
    expect worths(settlement_of(input).disputes).has(("F3", 0))
      and worths(settlement_of(input).disputes).has(("F7", 0))

    plan = plan_of(input)
    expect stakes(plan) == [("cleo", 74_225.02), ("ben", 74_225.02), ("trailers", 16_500)]
    expect plan.fees == 13_000
      and plan.net_gain == 74_725.02
      and plan.if_won.final_award == 408_237.63

    command = each("-", "- --json")
    expect run_command(command, input: input)
      == run_command(command, input: with_ben_not_resident())
  })
}

test "the budget decides which grounds can be afforded" with scenarios {
  with_tool(() => {
    just_enough = plan_of(with_four_grounds("10000"))
    expect stakes(just_enough) == [("cleo", 71_225.02), ("ben", 71_225.02)]
    expect just_enough.net_gain == 61_225.02

    expect plan_report(with_four_grounds("9999.99")) == """
      Ground to appeal       Fee   At stake  Findings
      trailers          3,000.00  13,500.00  F4

      Award if won  334,012.61
      Fees            3,000.00
      Net gain       10,500.00
      To repay       25,987.39

      """

    nothing = with_four_grounds("0")
    expect plan_of(nothing) == Plan {
      grounds: [],
      fees: 0,
      net_gain: 0,
      worst_award: 320_512.61,
      if_won: settlement_of(nothing),
    }

    expect plan_report(nothing) == "No appeal gains more than it costs within the budget.\n"
  })
}

fn with_l6_disallowed() -> Text {
  with_finding(example_text(), "F7", `{"disallow_cost": "L6"}`)
}

test "the report warns if a partial win could lower the award" with scenarios {
  with_tool(() => {
    input = with_l6_disallowed()
    expect settlement_of(input).final_award == 353_237.63

    plan = plan_of(input)
    expect stakes(plan) == [("F1", 22_000), ("F3", 78_225.02), ("F4", 16_500), ("F7", 38_500)]
    expect plan.net_gain == 77_000 and plan.worst_award == 320_512.61
    expect plan_report(input).ends_with(
      "\n\nWarning: a partial win could cut the award to 320,512.61, "
        + "which is 32,725.02 less than today's.\n"
    )

    dear = with_appeal(input, `{"grounds": [{"id": "cleo", "findings": ["F3"], "fee": 40000}]}`)
    expect plan_of(dear).grounds.map(ground => ground.id) == ["F1", "F4"]
    expect plan_of(dear).net_gain == 38_500 and not plan_report(dear).contains("Warning")
  })
}

fn with_f7_grouped(fee: Str) -> Text {
  ground = `{"id": "g", "findings": ["F3", "F7"], "fee": ` + fee + "}"
  with_appeal(with_l6_disallowed(), `{"grounds": [` + ground + "]}")
}

test "grouping a finding that would lower the award doesn't hide it" with scenarios {
  with_tool(() => {
    free = with_f7_grouped("0")
    expect plan_of(free).grounds.map(ground => ground.id) == ["g", "F1", "F4"]
    expect plan_of(free).worst_award == 353_237.63
    expect plan_report(free).ends_with(
      "\n\nWarning: winning F7 alone would cut the award to 320,512.61, "
        + "which is 32,725.02 less than today's.\n"
    )

    dear = with_f7_grouped("40000")
    expect plan_of(dear).grounds.map(ground => ground.id) == ["F1", "F4"]
    expect not plan_report(dear).contains("Warning")
  })
}

test "a finding is warned of once, and only if its ground has another" with scenarios {
  with_tool(() => {
    shared = `{"id": "a", "findings": ["F3", "F7"]}, {"id": "b", "findings": ["F7", "F1", "F7"]}`
    twice = with_appeal(with_l6_disallowed(), `{"grounds": [` + shared + "]}")
    expect plan_of(twice).grounds.map(ground => ground.id) == ["a", "b", "F4"]
    expect plan_report(twice).count("winning F7 alone") == 1

    alone =
      with_appeal(with_l6_disallowed(), `{"grounds": [{"id": "g", "findings": ["F7", "F7"]}]}`)
    expect plan_of(alone).grounds[0].id == "g" and not plan_report(alone).contains("alone")
  })
}

test "a plan can meet the minimum spend again" with scenarios {
  with_tool(() => {
    input = example_text().replace(`"minimum_spend": 1000000`, `"minimum_spend": 1550000`)
    settled = settlement_of(input)
    expect settled.final_award == 0 and settled.disputes.all(dispute => dispute.worth == 0)
    expect stakes(plan_of(input)) == [("F1", 430_237.63), ("F3", 78_225.02), ("F4", 430_237.63)]
    expect plan_report(input).ends_with(
      "\n\nMinimum spend      would be met again\nResident crew +5%  would be won back\n"
    )
  })
}

fn with_reserved(amount: Str) -> Text { example_text().replace("450000", amount) }

test "a plan appeals no more than it takes to reach the reservation" with scenarios {
  with_tool(() => {
    input = with_reserved("330000")
    expect stakes(plan_of(input)) == [("F1", 9_487.39)]
    expect plan_of(input).net_gain == 9_487.39 and plan_of(input).if_won.repayment == 30_000

    with_fee = with_appeal(input, `{"grounds": [{"id": "stage", "findings": ["F1"], "fee": 0.01}]}`)
    expect stakes(plan_of(with_fee)) == [("F3", 9_487.39)]
    expect plan_report(with_reserved("300000")) == "No appeal gains more than it costs.\n"
  })
}

test "a finding that two grounds share is at stake in neither" with scenarios {
  with_tool(() => {
    input = with_grounds(
      `{"id": "a", "findings": ["F1", "F3"], "fee": 1000}, `
        + `{"id": "b", "findings": ["F3", "F4", "F4"], "fee": 1000}`
    )

    expect stakes(plan_of(input)) == [("a", 22_000), ("b", 16_500)]
    expect plan_of(input).net_gain == 107_725.02
    expect plan_report(input).contains("16,500.00  F3, F4\n")
    expect stakes(plan_of(with_grounds(`{"id": "F1", "findings": ["F1"]}`)))
      == stakes(plan_of(example_text()))
  })
}

test "17 grounds refuse the plan until two are grouped, but the case still settles" with scenarios {
  with_tool(() => {
    var input = example_text()
    for number in 7..=19 {
      input = with_finding(input, "F{number}", `{"not_rural": "2026-05-07"}`)
    }

    expect run_command(each("- --appeal", "- --appeal --json"), input: input) == CommandResult {
      exit_code: 1,
      stderr: "incentive: there are 17 grounds, and a plan can weigh at most 16, "
        + "but findings can be grouped into one ground under appeal.grounds\n",
    }

    expect settlement_of(input).final_award == 320_512.61

    plan = plan_of(with_appeal(input, `{"grounds": [{"id": "days", "findings": ["F7", "F8"]}]}`))
    expect plan.grounds == plan_of(example_text()).grounds and plan.net_gain == 109_725.02
  })
}

test "a missing file and a wrong command line exit with 2" with scenarios {
  with_tool(() => {
    expect run_command("x")
      == CommandResult { exit_code: 2, stderr: "incentive: \"x\": no such file or folder\n" }
    expect run_command("").exit_code == 2
  })
}

fn settles_safely(source: [u8]) -> Bool {
  case = json.decode_strict<Case>(source) catch _ { return true }
  settled = settlement.settle(case) catch _ { return true }
  settled.final_award <= case.award.reserved
}

test "damaged input is refused or settled, and never panics" (position: u16, new_byte: u8?) {
  var input = copy example
  at = Int(position) % input.size
  if new_byte is some(byte) { input[at] = byte } else { input.truncate(at) }
  expect tasks.isolated(limits: tasks.Limits { cpu: :total(1s) }, () => settles_safely(input))
}
