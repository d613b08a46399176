import ./case { Ground, Person }
import ./random_cases { random_case }
import ./samples { ground, line, sample, with_findings, with_grounds }

fn has_row(report: Str, row: Str) -> Bool {
  report.lines().any(printed => printed.words().list().join(" ") == row)
}

test "a clean audit shows what's still due" {
  report = text(settlement.settle(sample()))
  expect has_row(report, "Still due 50.00") and has_row(report, "Disallowed 0.00")
  expect has_row(report, "No findings are disputed.")
}

test "a missed minimum shows why nothing is earned" {
  report = text(settlement.settle(with_findings([:disallow_cost("L5"), :disallow_cost("L6")])))
  expect has_row(report, "Minimum spend missed needs 500.00, has 400.00")
  expect has_row(report, "Final award 0.00") and has_row(report, "To repay 250.00")
}

test "text in a case can't forge a line or control the terminal" {
  var case = with_findings([:not_resident("bo")])
  case.production = "x\nFinal award 9"
  case.findings[0].reason = "x\nFinal award 9\n\u{1b}[2J"
  report = text(settlement.settle(case))
  expect not has_row(report, "Final award 9") and not report.contains("\u{1b}")
}

test "an id or a bonus's name can't forge a line or control the terminal" {
  forged = "x\nFinal award 9\n\u{1b}[2J"
  var case = with_findings([:not_resident("bo")])
  case.people.push(Person { id: forged, role: :cast, resident: false })
  case.ledger.push(line("L7", forged, 300))
  case.award.bonuses[0].name = forged
  case.findings[0].id = forged
  report = text(settlement.settle(case))
  expect report.count("Final award 9") == 3
  expect not has_row(report, "Final award 9") and not report.contains("\u{1b}")
}

// In the other reports, the award equals what was earned, and no dispute is worth less than
// nothing.
test "each amount is in its own row" {
  var case = with_findings([:disallow_cost("L4")])
  case.ledger[3].amount = 111
  case.award.reserved = 270
  report = text(settlement.settle(case))
  expect has_row(report, "Reserved 270.00") and has_row(report, "Final award 270.00")
  expect has_row(report, "Earned at 30% 273.00") and has_row(report, "Still due 20.00")
  expect has_row(report, "F1 -24.96") and has_row(report, "All together -24.96")
}

test "everyone over the cap has a row" {
  var case = sample()
  case.award.pay_cap = 100
  report = text(settlement.settle(case))
  expect has_row(report, "Over the pay cap: ann -150.00")
  expect has_row(report, "Over the pay cap: bo -10.00")
  expect report.count("Over the pay cap") == 2
}

fn plan_report(case: Case) -> Text { plan_text(case, settlement.settle(case), appeal.plan(case)) }

test "a plan names a bonus that it would lose, and none that it leaves alone" {
  var case = with_findings([:disallow_payee("cy"), :disallow_cost("L5")])
  case.ledger[3].amount = 111
  report = plan_report(with_grounds(case, [ground("both", ["F1", "F2"])]))
  expect has_row(report, "both 0.00 92.04 F1, F2")  // 24% of 1,021, in place of 30% of 510
  expect has_row(report, "resident crew +6% would be lost") and report.count("would be") == 1
}

test "text in a case can't forge a line of the plan" {
  forged = "x\nNet gain 9\n\u{1b}[2J"
  var case = with_findings([:not_resident("bo")])
  case.award.bonuses[0].name = forged
  case.findings[0].id = forged
  report = plan_report(case)
  expect report.count("Net gain 9") == 3
  expect not has_row(report, "Net gain 9") and not report.contains("\u{1b}")
}

test "an id in a warning can't forge a line, and the least harmful finding is warned of first" {
  forged = "x\nNet gain 9\n\u{1b}[2J"
  var case = with_findings([:disallow_cost("L4"), :disallow_cost("L7"), :disallow_cost("L5")])
  case.ledger[3].amount = 111
  case.ledger.push(line("L7", "cy", 112))
  case.findings[0].id = forged
  report = plan_report(with_grounds(case, [ground("all", [forged, "F2", "F3"])]))
  expect not has_row(report, "Net gain 9") and not report.contains("\u{1b}")

  [first, second] =
    report.lines().filter(printed => printed.starts_with("Warning")) else panic("there are two")
  expect first.contains("F2 alone would cut the award to 149.28")
  expect second.contains("alone would cut the award to 149.04")
}

// The findings that the plan appeals and that would lower the award if won alone, each with that
// award. The highest is first, and equals are in the auditor's order.
fn harmful_wins(case: Case, plan: Plan) -> List<(Text, SignedMoney)> {
  today = settlement.settle(case).final_award
  appealed = grounds.all(case).filter(ground => plan.grounds.any(chosen => chosen.id == ground.id))
  var wins = List<(Text, SignedMoney)>()
  for finding in case.findings {
    if not appealed.any(ground => ground.findings.has(finding.id)) { continue }
    others = case.findings.filter(other => other != finding)
    if_won = settlement.settle(Case { ..case, findings: others, appeal: none }).final_award
    if if_won < today { wins.push((finding.id, if_won)) }
  }

  wins.sorted_by(win => -win.1)
}

fn is_grouped(case: Case, plan: Plan, finding: Str) -> Bool {
  grounds.all(case).any(ground => {
    plan.grounds.any(chosen => chosen.id == ground.id)
      and ground.findings.any(id => id == finding)
      and ground.findings.any(id => id != finding)
  })
}

// Few plans choose a small ground that has a harmful finding, but more choose one that has them
// all.
fn with_one_ground(case: Case) -> Case {
  disputed = case.findings.filter(finding => finding.disputed).map(finding => Text(finding.id))
  if disputed.is_empty() { return case }
  with_grounds(case, [Ground { id: "all", findings: disputed }])
}

test "however findings are grouped, no plan appeals one that's harmful alone without a warning" {
  var grouped_count = 0
  drawn = List.filled_by(3000, seed => random_case(u64(seed)))
  for case in drawn + drawn.map(case => with_one_ground(case)) {
    today = settlement.settle(case).final_award
    plan = appeal.plan(case)
    var expected = List<Text>()
    if plan.worst_award < today {
      expected.push("Warning: a partial win could cut the award to {plan.worst_award}")
    }

    for (finding, if_won) in harmful_wins(case, plan) {
      if is_grouped(case, plan, finding) {
        grouped_count += 1
        expected.push("Warning: winning {finding} alone would cut the award to {if_won}")
      } else {
        expect plan.worst_award <= if_won
      }
    }

    warnings = plan_report(case).lines().filter(printed => printed.contains("Warning"))
    expect warnings.map(printed => Text(printed.cut(',').0)) == expected
  }

  expect grouped_count >= 10
}
