// Ids and names that are listed twice, or that name the wrong thing.
import server/scenarios
import ./award { Bonus }
import ./case { Advance, Case, LedgerLine, Person }
import ./running { refusal_of, settlement_of }
import ./salt_road {
  salt_road, salt_road_with, with_effect_changed, with_line_changed, with_pay_for,
}
import ./samples { ground, owned_by, with_grounds }

with scenarios

fn with_third_bonus(name: Str) -> Case {
  var case = salt_road()
  case.award.bonuses.push(Bonus { name, rate: 2.5, test: :rural_days(2) })
  case
}

test "a bonus can't be listed twice, though two may share a test" {
  expect refusal_of(with_third_bonus("Rural shooting"))
    == "the bonus 'Rural shooting' is listed twice"
  expect refusal_of(with_third_bonus("rural  Shooting"))
    == "the bonus 'Rural shooting' is listed again as 'rural  Shooting'"
  expect settlement_of(with_third_bonus("County top-up")).final_award == 356_125.12
}

test "a person can't be listed twice, however they're typed" {
  var case = with_line_changed(salt_road(), "L1", line => LedgerLine { ..line, payee: "Ada" })
  case.people.push(Person { id: "Ada", role: :cast, resident: false })
  expect refusal_of(case) == "the payee 'ada' is listed again as 'Ada'"
}

test "a vendor can't retype another payee's id, though a hyphen makes it another" {
  var case = salt_road()
  case.vendors.insert(0, "a da")
  expect refusal_of(case) == "the payee 'ada' is listed again as 'a da'"

  case.vendors[0] = "post house"
  expect settlement_of(case).final_award == 320_512.61
}

test "a ledger line can't be listed twice, however it's typed" {
  id = each("L7 ", "l7")
  var case = salt_road()
  case.ledger.push(LedgerLine { ..case.ledger[6], id })
  expect refusal_of(case) == "the cost 'L7' is listed again as '{id}'"
}

test "an advance can't be listed twice, though a hyphen makes it another" {
  var case = salt_road()
  case.advances.push(Advance { ..case.advances[0], id: "a1" })
  expect refusal_of(case) == "the advance 'A1' is listed again as 'a1'"

  case.advances[2].id = "A-1"
  expect settlement_of(case).repayment == 239_487.39
}

test "a finding can't name someone who isn't listed" {
  expect refusal_of(with_effect_changed(salt_road(), "F3", :not_resident("clio")))
    == "'F3' names the person 'clio', which isn't listed"
}

test "an owned_by on a company or a person is refused for what that payee is" {
  (payee, reason) = each(
    ("ada-inc", "but 'ada-inc' is a company, and owned_by is only for vendors"),
    ("ben", "but 'ben' is a person, and owned_by is only for vendors"),
    ("nobody", "which isn't listed"),
  )

  expect refusal_of(with_effect_changed(salt_road(), "F4", owned_by(payee, "ada")))
    == "'F4' names the vendor '{payee}', {reason}"
}

test "a company or a vendor in a person's place is refused for what it is" {
  expect refusal_of(with_effect_changed(salt_road(), "F3", :not_resident("ada-inc")))
    == "'F3' names the person 'ada-inc', but 'ada-inc' is a company"
  expect refusal_of(with_pay_for(salt_road(), "L3", "stages"))
    == "'L3' names the person 'stages', but 'stages' is a vendor"
}

test "a case with several faults is refused for each in turn, as they're mended" {
  var case = with_grounds(salt_road_with([:not_resident("clio")]), [ground("g", [])])
  case.ledger.push(case.ledger[6])
  case.ledger.insert(1, LedgerLine { ..case.ledger[0], id: "l1" })
  case = with_line_changed(case, "L4", line => LedgerLine { ..line, payee: "benn" })
  case.advances.push(Advance { ..case.advances[0], id: "a1" })
  case.award.bonuses.push(case.award.bonuses[1])
  expect refusal_of(case) == "the cost 'L7' is listed twice"

  _ = case.ledger.pop()
  expect refusal_of(case) == "the cost 'L1' is listed again as 'l1'"

  _ = case.ledger.remove(1)
  expect refusal_of(case) == "'F7' names the person 'clio', which isn't listed"

  case.findings = salt_road().findings
  expect refusal_of(case) == "'L4' names the payee 'benn', which isn't listed"

  case.ledger = salt_road().ledger
  expect refusal_of(case) == "the advance 'A1' is listed again as 'a1'"

  case.advances = salt_road().advances
  expect refusal_of(case) == "the bonus 'Rural shooting' is listed twice"

  case.award = salt_road().award
  expect refusal_of(case) == "the ground 'g' has no findings"

  case.appeal = none
  expect settlement_of(case).final_award == 320_512.61
}
