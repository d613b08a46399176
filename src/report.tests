import ./samples { sample, with_findings }

fn has_row(report: Str, row: Str) -> Bool {
  report.lines().any(line => line.words().list().join(" ") == row)
}

test "a clean audit shows what's still due" {
  report = text(settlement.settle(sample()))
  expect has_row(report, "Still due 50.00") and has_row(report, "Disallowed 0.00")
  expect has_row(report, "No findings are disputed.")
}

test "a missed minimum shows why nothing is earned" {
  report = text(settlement.settle(with_findings([:disallow_cost("L5"), :disallow_cost("L6")])))
  expect has_row(report, "Minimum spend missed needs 500.00, has 400.00")
  expect has_row(report, "Final award 0.00") and has_row(report, "To repay 250.00")
}

test "text in a case can't forge a line or control the terminal" {
  var case = with_findings([:not_resident("bo")])
  case.production = "x\nFinal award 9"
  case.findings[0].reason = "x\nFinal award 9\n\u{1b}[2J"
  report = text(settlement.settle(case))
  expect not has_row(report, "Final award 9") and not report.contains("\u{1b}")
}
