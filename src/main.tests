// These tests run the real main on a simulated machine.
import tasks
import server/scenarios { CommandResult, run_command }
import ./award { Bonus }
import ./case { Person }
import ./money { SignedMoney }
import ./random_cases { random_case }
import ./settlement { Settlement }

const example: [u8] = embed "../examples/salt-road.json"
const example_report: [u8] = embed "../examples/salt-road.txt"
const example_json: [u8] = embed "../examples/salt-road.settled.json"

fn example_text() -> Text { example.utf8() else panic("the example is text") }

fn example_case() -> Case { json.decode_strict<Case>(example) }

fn with_tool(scene: fn()) {
  scenarios.run(main, autostart: false, files: [("case.json", example_text())], scene)
}

fn settlement_of(input: Str) -> Settlement {
  outcome = run_command("- --json", input: input)
  expect outcome.exit_code == 0 and outcome.stderr == ""
  json.decode_strict<Settlement>(outcome.stdout)
}

fn refusal_of(input: Str) -> Text {
  outcome = run_command("-", input: input)
  expect outcome.exit_code == 1 and outcome.stdout == ""
  outcome.stderr
}

// Runs the example with one change that spoils it, and returns the message.
fn refusal(original: Str, replacement: Str) -> Text {
  refusal_of(example_text().replace(original, replacement))
}

// These amounts were worked out by hand.
test "the example is settled" with scenarios {
  with_tool(() => {
    outcome = run_command("case.json --json")
    expect outcome.exit_code == 0 and outcome.stderr == ""

    settled = json.decode_strict<Settlement>(outcome.stdout)
    expect settled.figures.qualified_spend == 1_424_500.50
    expect settled.final_award == 320_512.61 and settled.repayment == 39_487.39
    expect settled.award_if_all_reversed == 430_237.63
    expect worths(settled) == [("F3", 71_225.02), ("F1", 18_000), ("F4", 13_500), ("F5", 0)]
  })
}

// Reading the output back as a Settlement wouldn't notice a field that had been renamed.
test "the JSON keeps its field names" with scenarios {
  with_tool(() => {
    expect run_command("case.json --json") == CommandResult { stdout: example_json.utf8_lossy() }
  })
}

test "the command prints what the library works out" (seed: u64) with scenarios {
  case = random_case(seed)
  with_tool(() => {
    outcome = run_command("- --json", input: json.encode(case))
    expect outcome.exit_code == 0 and outcome.stderr == ""
    expect json.decode_strict<Settlement>(outcome.stdout) == settlement.settle(case)
  })
}

test "without --json, it prints a report" with scenarios {
  with_tool(() => {
    expect run_command("case.json") == CommandResult { stdout: example_report.utf8_lossy() }
  })
}

test "a bad number or field is refused, with its place" with scenarios {
  with_tool(() => {
    expect refusal("164500.50", each("-1", "1.005", "1e30")).contains("ledger[7].amount")
    expect refusal(`"disputed"`, `"disputd"`)
      .contains(`"findings[0]": line 41: disputd isn't allowed here`)
  })
}

test "a second list of findings can't replace the first" with scenarios {
  with_tool(() => {
    expect refusal(`"vendors":`, `"findings": [], "vendors":`)
      == "incentive: \"findings\": appears twice\n"
  })
}

test "a blank id and a company of nobody are refused" with scenarios {
  with_tool(() => {
    expect refusal(`"id": "L4"`, `"id": " "`) == "incentive: \"ledger[3].id\": can't be blank\n"
    expect refusal(`["ada"]`, "[]") == "incentive: \"companies[0]\": a company needs a person\n"
  })
}

test "an id in a refusal can't forge a line or control the terminal" with scenarios {
  with_tool(() => {
    expect refusal(`"not_resident": "cleo"`, `"not_resident": "x\n\u001b[2J"`)
      == `incentive: 'F3' names the person 'x\x0a\x1b[2J', which isn't listed` + "\n"
  })
}

test "rates over 100% are refused" with scenarios {
  with_tool(() => {
    expect refusal(`"base_rate": 20`, `"base_rate": 92.51`).contains("add up to more than 100%")
  })
}

test "a case that contradicts itself is refused" with scenarios {
  with_tool(() => {
    expect refusal(`"not_resident": "cleo"`, `"not_resident": "clio"`)
      == "incentive: 'F3' names the person 'clio', which isn't listed\n"
    expect refusal(`"from": 0, `, "")
      == "incentive: several findings disallow parts of the cost 'L7', so 'F1' needs a from\n"
  })
}

fn with_third_bonus(name: Str) -> Text {
  var case = example_case()
  case.award.bonuses.push(Bonus { name, rate: 2.5, test: :rural_days(2) })
  json.encode(case)
}

test "a bonus can't be listed twice, though two may share a test" with scenarios {
  with_tool(() => {
    expect refusal_of(with_third_bonus("Rural shooting"))
      == "incentive: the bonus 'Rural shooting' is listed twice\n"
    expect refusal_of(with_third_bonus("rural  Shooting"))
      == "incentive: the bonus 'Rural shooting' is listed again as 'rural  Shooting'\n"
    expect settlement_of(with_third_bonus("County top-up")).final_award == 356_125.12
  })
}

test "a payee can't be listed twice, however it's typed" with scenarios {
  with_tool(() => {
    var case = example_case()
    case.people.push(Person { id: "Ada", role: :cast, resident: false })
    case.ledger[0].payee = "Ada"
    expect refusal_of(json.encode(case)) == "incentive: the payee 'ada' is listed again as 'Ada'\n"
    expect refusal(`"vendors": [`, `"vendors": ["a da", `)
      == "incentive: the payee 'ada' is listed again as 'a da'\n"

    hyphenless = example_text().replace(`"vendors": [`, `"vendors": ["post house", `)
    expect settlement_of(hyphenless).final_award == 320_512.61
  })
}

test "an owned_by on a company or a person is refused for what that payee is" with scenarios {
  with_tool(() => {
    expect refusal(`"vendor": "star-trailers"`, `"vendor": "ada-inc"`)
      == "incentive: 'F4' names the vendor 'ada-inc', but 'ada-inc' is a company, "
        + "and owned_by is only for vendors\n"
    expect refusal(`"vendor": "star-trailers"`, `"vendor": "ben"`)
      == "incentive: 'F4' names the vendor 'ben', but 'ben' is a person, "
        + "and owned_by is only for vendors\n"
    expect refusal(`"vendor": "star-trailers"`, `"vendor": "nobody"`)
      == "incentive: 'F4' names the vendor 'nobody', which isn't listed\n"
  })
}

test "a company or a vendor in a person's place is refused for what it is" with scenarios {
  with_tool(() => {
    expect refusal(`"not_resident": "cleo"`, `"not_resident": "ada-inc"`)
      == "incentive: 'F3' names the person 'ada-inc', but 'ada-inc' is a company\n"
    expect refusal(`"pay_for": "ada"`, `"pay_for": "stages"`)
      == "incentive: 'L3' names the person 'stages', but 'stages' is a vendor\n"
  })
}

// Adds a disputed finding after all the others.
fn with_pay_of(input: Str, id: Str, cost: Str, person: Str) -> Text {
  effect = `{"pay_of": {"cost": "` + cost + `", "person": "` + person + `"}}`
  input.replace(
    "\n  ]\n}",
    `, {"id": "` + id + `", "disputed": true, "effect": ` + effect + "}\n  ]\n}",
  )
}

// Ada's fee goes to a company that she shares with Ben, under his name.
fn with_fee_under_bens_name() -> Text {
  example_text()
    .replace(`"companies": [`, `"companies": [{"id": "duo", "people": ["ada", "ben"]}, `)
    .replace(`"payee": "ada-inc"`, `"payee": "duo", "pay_for": "ben"`)
}

fn worths(settled: Settlement) -> List<(Text, SignedMoney)> {
  settled.disputes.map(dispute => (dispute.finding, dispute.worth))
}

test "the auditor can put pay that's under a partner's name back under its cap" with scenarios {
  with_tool(() => {
    expect settlement_of(with_fee_under_bens_name()).final_award == 419_237.63

    settled = settlement_of(with_pay_of(with_fee_under_bens_name(), "F7", "L2", "ada"))
    expect settled.final_award == 320_512.61 and settled.award_if_all_reversed == 441_237.63
    expect worths(settled)
      == [("F7", 98_725.02), ("F3", 71_225.02), ("F1", 18_000), ("F4", 13_500), ("F5", 0)]
  })
}

test "the auditor can say whose pay a line is twice, but can't give it to two people"
    with scenarios {
  with_tool(() => {
    once = with_pay_of(with_fee_under_bens_name(), "F7", "L2", "ada")
    twice = settlement_of(with_pay_of(once, "F8", "L2", "ada"))
    expect twice.final_award == 320_512.61
    expect worths(twice).last_items(2) == [("F7", 0), ("F8", 0)]
    expect refusal_of(with_pay_of(once, "F8", "L2", "dev"))
      == "incentive: the findings make the cost 'L2' the pay of two different people\n"
  })
}

test "pay that the auditor gives to someone else leaves its payee's" with scenarios {
  with_tool(() => {
    settled = settlement_of(with_pay_of(example_text(), "F7", "L6", "ada"))
    expect settled.capped_people.map(person => (person.id, person.pay)) == [("ada", 530_000)]
    expect settled.figures.resident_pay == 110_000 and settled.figures.crew_pay == 200_000
    expect settled.bonuses[0].survives and settled.final_award == 353_237.63
    expect worths(settled).last_items(1) == [("F7", -32_725.02)]
  })
}

test "a finding on a line beats one on its vendor" with scenarios {
  with_tool(() => {
    settled = settlement_of(with_pay_of(example_text(), "F7", "L9", "ben"))
    expect settled.figures.resident_pay == 170_000 and settled.figures.crew_pay == 400_000
    expect settled.final_award == 334_012.61
    expect worths(settled).has(("F4", 0)) and worths(settled).has(("F7", -13_500))
  })
}

fn with_appeal(input: Str, appeal: Str) -> Text {
  input.replace(`"advances":`, `"appeal": ` + appeal + `, "advances":`)
}

fn with_grounds(grounds: Str) -> Text {
  with_appeal(example_text(), `{"grounds": [` + grounds + "]}")
}

test "a faulty ground refuses the case, and is named" with scenarios {
  (grounds, message) = each(
    (
      `{"id": "g", "findings": ["F2"]}`,
      "the ground 'g' names the finding 'F2', which isn't disputed",
    ),
    (`{"id": "g", "findings": ["F99"]}`, "'g' names the finding 'F99', which isn't listed"),
    (`{"id": "g", "findings": ["f1"]}`, "'g' names the finding 'f1', which isn't listed"),
    (`{"id": "g", "findings": [""]}`, "'g' names the finding '', which isn't listed"),
    (`{"id": "g", "findings": []}`, "the ground 'g' has no findings"),
    (`{"id": "g"}`, "the ground 'g' has no findings"),
    (`{"id": " ", "findings": ["F1"]}`, `"appeal.grounds[0].id": can't be blank`),
    (
      `{"id": "g", "findings": ["F1"]}, {"id": "g", "findings": ["F3"]}`,
      "the ground 'g' is listed twice",
    ),
    (
      `{"id": "F1", "findings": ["F3"]}`,
      "the ground 'F1' has the id of a disputed finding that's a ground by itself, since no ground names it",
    ),
  )

  with_tool(() => {
    expect refusal_of(with_grounds(grounds)) == "incentive: {message}\n"
  })
}

test "a ground may have any id that no other ground has" with scenarios {
  grounds = each(
    `{"id": "F1", "findings": ["F1"]}`,
    `{"id": "F1", "findings": ["F3"]}, {"id": "g", "findings": ["F1"]}`,
    `{"id": "F2", "findings": ["F3"]}, {"id": "f1", "findings": ["F3"]}`,
  )

  with_tool(() => {
    expect settlement_of(with_grounds(grounds)) == settlement_of(example_text())
  })
}

test "a fee and a budget follow the rules for amounts" with scenarios {
  amount = each("-1", "1.005", "1e30")
  with_tool(() => {
    expect refusal_of(with_grounds(`{"id": "g", "findings": ["F1"], "fee": ` + amount + "}"))
      .contains("appeal.grounds[0].fee")
    expect refusal_of(with_appeal(example_text(), `{"budget": ` + amount + "}"))
      .contains("appeal.budget")
  })
}

test "a missing file and a wrong command line exit with 2" with scenarios {
  with_tool(() => {
    expect run_command("x")
      == CommandResult { exit_code: 2, stderr: "incentive: \"x\": no such file or folder\n" }
    expect run_command("").exit_code == 2
  })
}

fn settles_safely(source: [u8]) -> Bool {
  case = json.decode_strict<Case>(source) catch _ { return true }
  settled = settlement.settle(case) catch _ { return true }
  settled.final_award <= case.award.reserved
}

test "damaged input is refused or settled, and never panics" (position: u16, new_byte: u8?) {
  var input = copy example
  at = Int(position) % input.size
  if new_byte is some(byte) { input[at] = byte } else { input.truncate(at) }
  expect tasks.isolated(limits: tasks.Limits { cpu: :total(1s) }, () => settles_safely(input))
}
