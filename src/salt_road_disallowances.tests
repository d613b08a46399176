// Findings that disallow a part of a line, or a payee.
import server/scenarios
import ./case { LedgerLine }
import ./running { refusal_of, settlement_of }
import ./salt_road { salt_road, salt_road_with, with_effect_changed, with_line_changed }
import ./samples { part, with_disputes }

with scenarios

test "one of several parts of a line has to say where it starts" {
  expect refusal_of(with_effect_changed(salt_road(), "F1", part("L7", 120_000)))
    == "several findings disallow parts of the cost 'L7', so 'F1' needs a from"
}

test "a payee with no ledger line can't be disallowed" {
  // Ben's pay goes through a payroll service.
  var case = with_line_changed(salt_road(), "L4", line => {
    LedgerLine { ..line, payee: "payroll", pay_for: "ben" }
  })

  case.vendors.insert(0, "payroll")
  expect refusal_of(with_disputes(case, [:disallow_payee("ben")]))
    == "'F7' disallows the payee 'ben', but no ledger line has that payee, "
      + "and lines paid on someone's behalf need disallow_cost"
  expect settlement_of(with_disputes(case, [:disallow_cost("L4")])).final_award == 295_762.61
}

test "a payee whose only line isn't local can be disallowed" {
  expect settlement_of(salt_road_with([:disallow_payee("post-house")])).final_award == 320_512.61
}
