import ./case { Advance, Company }
import ./samples { line, sample, with_lines }

test "pay is traced to its person, whoever was paid" {
  case = with_lines([
    line("direct", "ann", 1),
    line("own company", "ann-ltd", 1),
    line("shared company", "duo-ltd", 1, "bo"),
    line("housing", "hotel", 1, "cy"),
    line("nobody's", "hotel", 1),
  ])

  expect books(case).costs.map(cost => cost.earner)
    == [:declared(0), :declared(0), :declared(1), :declared(2), :nobody]
}

test "pay can't be left unattributed, or passed off as someone else's" {
  expect books(with_lines([line("L1", "duo-ltd", 1)])) fails :pay_not_attributed("L1")
  expect books(with_lines([
    line("L1", each("ann", "ann-ltd", "duo-ltd"), 1, "cy"),
  ])) fails :pay_for_outsider("L1", "cy")
}

test "a misspelled id is refused" {
  expect books(with_lines([line("L1", "Ann", 1)])) fails :unknown("payee", "Ann", "L1")
  expect books(with_lines([line("L1", "hotel", 1, "di")])) fails :unknown("person", "di", "L1")
  expect books(Case {
    ..sample(),
    companies: [Company { id: "x", people: ["hotel"] }],
  }) fails :unknown("person", "hotel", "x")
}

test "nothing can be listed twice" {
  case = sample()
  expect books(with_lines(case.ledger + case.ledger)) fails :duplicate("cost", "L1")
  expect books(Case { ..case, people: case.people + case.people }) fails :duplicate("person", "ann")
  expect books(Case { ..case, vendors: ["ann-ltd"] }) fails :duplicate("payee", "ann-ltd")
  expect books(Case {
    ..case,
    shooting_days: case.shooting_days + case.shooting_days,
  }) fails :duplicate("shooting day", "2026-05-04")

  expect total_advanced(Case { ..case, advances: case.advances + case.advances }) fails :duplicate(
    "advance",
    "A1",
  )
}

test "totals that don't fit are refused" {
  most = Money.units(Int.max_value())
  expect books(with_lines([
    line("L1", "hotel", most),
    line("L2", "hotel", 0.01),
  ])) fails :total_too_large("ledger")

  advances = [Advance { id: "A1", amount: most }, Advance { id: "A2", amount: 0.01 }]
  expect total_advanced(Case { ..sample(), advances }) fails :total_too_large("advances")
}
