import ./award { Bonus, Terms }
import ./case { Advance, Company, Effect }
import ./findings { FindingId, Ruling }
import ./samples { line, may, owned_by, part, sample, with_findings, with_lines }

test "pay is traced to its person, whoever was paid" {
  case = with_lines([
    line("direct", "ann", 1),
    line("own company", "ann-ltd", 1),
    line("shared company", "duo-ltd", 1, "bo"),
    line("housing", "hotel", 1, "cy"),
    line("nobody's", "hotel", 1),
  ])

  expect books(case).costs.map(cost => cost.earner)
    == [:declared(0), :declared(0), :declared(1), :declared(2), :nobody]
}

test "pay can't be left unattributed, or passed off as someone else's" {
  expect books(with_lines([line("L1", "duo-ltd", 1)])) fails :pay_not_attributed("L1")
  expect books(with_lines([
    line("L1", each("ann", "ann-ltd", "duo-ltd"), 1, "cy"),
  ])) fails :pay_for_outsider("L1", "cy")
}

test "a misspelled id is refused" {
  expect books(with_lines([line("L1", "Ann", 1)])) fails :unknown("payee", "Ann", "L1")
  expect books(with_lines([line("L1", "hotel", 1, "di")])) fails :unknown("person", "di", "L1")
  expect books(Case {
    ..sample(),
    companies: [Company { id: "x", people: ["hotel"] }],
  }) fails :not_a_person("hotel", "vendor", "x")
}

test "nothing can be listed twice" {
  case = sample()
  expect books(with_lines(case.ledger + case.ledger)) fails :duplicate("cost", "L1")
  expect books(Case { ..case, people: case.people + case.people }) fails :duplicate("person", "ann")
  expect books(Case { ..case, vendors: ["ann-ltd"] }) fails :duplicate("payee", "ann-ltd")
  expect books(Case {
    ..case,
    shooting_days: case.shooting_days + case.shooting_days,
  }) fails :duplicate("shooting day", "2026-05-04")

  expect total_advanced(Case { ..case, advances: case.advances + case.advances }) fails :duplicate(
    "advance",
    "A1",
  )
}

fn with_bonuses(names: [Str]) -> Case {
  bonuses = names.map(name => Bonus { name, rate: 1, test: :rural_days(1) })
  Case { ..sample(), award: Terms { ..sample().award, bonuses } }
}

test "spaces and the capitals A to Z don't make a name different, and all else does" {
  expect check_bonuses(with_bonuses(["az", "b", " A  Z "])) fails :respelled(
    "bonus",
    "az",
    " A  Z ",
  )
  expect check_bonuses(with_bonuses(["", " "])) fails :respelled("bonus", "", " ")
  check_bonuses(with_bonuses(["az", "a-z", "a\tz", "a\u{a0}z", "é", "É", "@", "`", "[", "\{"]))
}

test "findings' ids may differ only in their capitals or spaces" {
  var case = with_findings([:disallow_cost("L2"), :not_resident("bo")])
  case.findings[1].id = "f 1"
  expect books(case).costs.map(cost => cost.audited.disallowed(Set())) == [0, 130, 0, 0, 0, 0]
}

test "capitals and spaces make no new cost or advance, though a mention is compared exactly" {
  var case = sample()
  case.ledger[1].id = "l 1"
  case.advances[1].id = "a 1"
  expect books(case) fails :respelled("cost", "L1", "l 1")
  expect total_advanced(case) fails :respelled("advance", "A1", "a 1")
  expect books(with_findings([:disallow_cost("l 1")])) fails :unknown("cost", "l 1", "F1")
}

test "totals that don't fit are refused" {
  most = Money.units(Int.max_value())
  expect books(with_lines([
    line("L1", "hotel", most),
    line("L2", "hotel", 0.01),
  ])) fails :total_too_large("ledger")

  advances = [Advance { id: "A1", amount: most }, Advance { id: "A2", amount: 0.01 }]
  expect total_advanced(Case { ..sample(), advances }) fails :total_too_large("advances")
}

fn disallowed(effects: [Effect]) -> List<Money> {
  books(with_findings(effects)).costs.map(cost => cost.audited.disallowed(Set()))
}

test "findings on a payee, a cost and a part of it remove each cent once" {
  expect disallowed([:disallow_payee("hotel"), :disallow_cost("L5"), part("L5", 30)])
    == [0, 0, 0, 0, 400, 0]
  expect disallowed([part("L1", 50, 0), part("L1", 50, 20), part("L2", 130)])
    == [70, 130, 0, 0, 0, 0]
}

test "disallowing a person doesn't disallow their company" {
  expect disallowed([:disallow_payee("ann")]) == [120, 0, 0, 0, 0, 0]
}

test "a part has to lie inside its cost" {
  most = Money.units(Int.max_value())
  expect disallowed([
    each(part("L1", 120.01), part("L1", 20, 100.01), part("L1", most, most)),
  ]) fails :part_outside_cost("F1", "L1")
}

test "two parts of one cost have to say where they start" {
  expect disallowed([part("L1", 10, 0), part("L1", 10)]) fails :part_not_placed("F2", "L1")
}

test "a vendor's owner earns its costs, and none can be someone else's pay" {
  ledger = [line("L1", "hotel", 1), line("L2", "hotel", 1, "cy"), line("L3", "trucks", 1)]
  case = Case { ..with_findings([owned_by("hotel", "cy"), owned_by("hotel", "cy")]), ledger }
  owner = Frozen.of(Ruling { says: 2, first: FindingId(0), repeats: [FindingId(1)] })
  expect books(case).costs.map(cost => cost.earner) == [:found(owner), :declared(2), :nobody]

  relabeled = [line("L2", "hotel", 1, "bo")]
  expect books(Case { ..case, ledger: relabeled }) fails :pay_for_outsider("L2", "bo")
  expect books(with_findings([owned_by("hotel", "cy"), owned_by("hotel", "bo")])) fails :two_owners(
    "hotel"
  )
}

test "findings on residency and rural days reach their person and day" {
  made = books(with_findings([:not_rural(may(5)), :not_resident("bo")]))
  expect made.people.map(person => person.residency.findings) == [[], [FindingId(1)], []]
  expect made.rural_days.map(day => day.findings) == [[], [FindingId(0)]]
}

test "a finding needs an id of its own, and has to be about something in the case" {
  expect disallowed([each(:disallow_cost("L9"), part("L9", 1))]) fails :unknown("cost", "L9", "F1")
  expect disallowed([:disallow_payee("di")]) fails :unknown("payee", "di", "F1")
  expect disallowed([each(:not_resident("di"), owned_by("hotel", "di"))]) fails :unknown(
    "person",
    "di",
    "F1",
  )
  expect disallowed([owned_by("di", "bo")]) fails :unknown("vendor", "di", "F1")
  expect disallowed([owned_by("ann-ltd", "bo")]) fails :not_a_vendor("ann-ltd", "company", "F1")
  expect disallowed([:not_rural(may(6))]) fails :unknown("shooting day", "2026-05-06", "F1")

  case = with_findings([:not_resident("bo")])
  expect books(Case { ..case, findings: case.findings + case.findings }) fails :duplicate(
    "finding",
    "F1",
  )
}
