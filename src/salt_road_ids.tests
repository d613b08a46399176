// Ids and names that are listed twice, or that name the wrong thing.
import server/scenarios
import ./case { Advance, Case, LedgerLine }
import ./running { refusal_of, settlement_of }
import ./salt_road { salt_road, salt_road_with, with_line_changed }
import ./samples { ground, with_grounds }

with scenarios

test "a case with several faults is refused for each in turn, as they're mended" {
  var case = with_grounds(salt_road_with([:not_resident("clio")]), [ground("g", [])])
  case.ledger.push(case.ledger[6])
  case.ledger.insert(1, LedgerLine { ..case.ledger[0], id: "l1" })
  case = with_line_changed(case, "L4", line => LedgerLine { ..line, payee: "benn" })
  case.advances.push(Advance { ..case.advances[0], id: "a1" })
  case.award.bonuses.push(case.award.bonuses[1])
  expect refusal_of(case) == "the cost 'L7' is listed twice"

  _ = case.ledger.pop()
  expect refusal_of(case) == "the cost 'L1' is listed again as 'l1'"

  _ = case.ledger.remove(1)
  expect refusal_of(case) == "'F7' names the person 'clio', which isn't listed"

  case.findings = salt_road().findings
  expect refusal_of(case) == "'L4' names the payee 'benn', which isn't listed"

  case.ledger = salt_road().ledger
  expect refusal_of(case) == "the advance 'A1' is listed again as 'a1'"

  case.advances = salt_road().advances
  expect refusal_of(case) == "the bonus 'Rural shooting' is listed twice"

  case.award = salt_road().award
  expect refusal_of(case) == "the ground 'g' has no findings"

  case.appeal = none
  expect settlement_of(case).final_award == 320_512.61
}
