// The example, which the tests in salt_road_*.tests vary and give to the command. Their amounts
// were worked out by hand. The example's findings are F1 to F6, so the first that's added is F7.
import json
import ./case { Case, Effect, Id, LedgerLine }
import ./money { Money }
import ./samples { with_disputes }

pub const example: [u8] = embed "../examples/salt-road.json"
pub const example_report: [u8] = embed "../examples/salt-road.txt"
pub const example_json: [u8] = embed "../examples/salt-road.settled.json"
pub const example_plan: [u8] = embed "../examples/salt-road.plan.txt"

pub fn salt_road() -> Case { json.decode_strict<Case>(example) }

pub fn salt_road_with(effects: [Effect]) -> Case { with_disputes(salt_road(), effects) }

pub fn with_effect_changed(take case: Case, id: Str, effect: Effect) -> Case {
  edit finding = case.findings.first_where(listed => listed.id == id) else panic("no such finding")
  finding.effect = effect
  case
}

pub fn with_line_changed(take case: Case, id: Str, change: fn(LedgerLine) -> LedgerLine) -> Case {
  edit line = case.ledger.first_where(listed => listed.id == id) else panic("no such line")
  line = change(line)
  case
}

pub fn with_pay_for(case: Case, id: Str, person: Id) -> Case {
  with_line_changed(case, id, line => LedgerLine { ..line, pay_for: person })
}

pub fn with_refund(case: Case, id: Str, amount: Money, from: Money? = none) -> Case {
  with_line_changed(case, id, line => LedgerLine { ..line, refunded: amount, refunded_from: from })
}
