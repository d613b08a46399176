import ./samples { chosen_ids, ground, may, sample, with_findings, with_grounds }

fn best_grounds(case: Case) -> List<Text> { chosen_ids(plan(case)) }

// Each finding is worth 60 by itself.
fn two_disputes() -> Case {
  var case = with_findings([:disallow_cost("L5"), :disallow_cost("L6")])
  case.ledger[4].amount = 200
  case.award.minimum_spend = 0
  case
}

test "with nothing disputed, the plan is empty" {
  expect plan(sample()) == Plan {
    grounds: [],
    fees: 0,
    net_gain: 0,
    worst_award: 300,
    if_won: settlement.settle(sample()),
  }
}

test "findings that only matter together are both appealed, and each has the whole stake" {
  planned = plan(with_findings([:not_rural(may(5)), :not_rural(may(4))]))
  expect planned.grounds == ["F1", "F2"].map(id => ChosenGround { id, fee: 0, at_stake: 40 })
  expect planned.net_gain == 40 and planned.worst_award == 260
}

test "a ground that gains just what it costs is left out" {
  expect best_grounds(with_grounds(two_disputes(), [ground("a", ["F1"], 60)])) == ["F2"]
  expect best_grounds(with_grounds(two_disputes(), [ground("a", ["F1"], 59.99)])) == ["a", "F2"]
}

test "among equal gains, lower fees beat fewer grounds" {
  listed = [ground("both", ["F1", "F2"], 61), ground("one", ["F1"], 1), ground("two", ["F2"], 62)]
  expect best_grounds(with_grounds(two_disputes(), listed)) == ["one"]

  var together = with_findings([:not_rural(may(5)), :not_rural(may(4)), :disallow_cost("L6")])
  together.ledger[5].amount = 100
  dearer = [ground("all", ["F1", "F2", "F3"], 30), ground("five", ["F1"]), ground("four", ["F2"])]
  expect best_grounds(with_grounds(together, dearer)) == ["five", "four"]
}

test "among equal fees, fewer grounds beat earlier ones" {
  listed = [ground("one", ["F1"], 1), ground("two", ["F2"], 1), ground("both", ["F1", "F2"], 2)]
  expect best_grounds(with_grounds(two_disputes(), listed)) == ["both"]
}

test "the last tie goes to the set with the earliest ground on which they differ" {
  listed = [
    ground("a", ["F1"], 1),
    ground("b", ["F1"], 2),
    ground("c", ["F2"], 1),
    ground("d", ["F2"], 1),
  ]
  expect best_grounds(with_grounds(two_disputes(), listed)) == ["a", "c"]
  expect best_grounds(with_grounds(two_disputes(), listed.reversed())) == ["d", "a"]
  expect best_grounds(with_grounds(two_disputes(), listed, 1)) == ["a"]
}

test "fees that are too large to add up are never chosen, and refuse nothing" {
  most = Money.units(Int.max_value())
  listed = [ground("a", ["F1"], most), ground("b", ["F1"], most), ground("c", ["F2"], 1)]
  expect best_grounds(with_grounds(two_disputes(), listed, each(none, most))) == ["c"]
}

test "the limit is on all the grounds, whatever the budget" {
  listed = List.filled_by(16, at => ground("g{at}", ["F1"], 1))
  expect plan(with_grounds(two_disputes(), listed, 0)) fails :too_many_grounds(17, 16)
  expect best_grounds(with_grounds(two_disputes(), listed[1..], 1)) == ["g1", "F2"]
}
