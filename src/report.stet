// Writes a settlement for people to read.
import printf
import unicode
import ./award { BonusResult, Figures }
import ./money { Percent, SignedMoney }
import ./settlement { Settlement }

fn amount(value: SignedMoney) -> Text { value.text().with_commas() }

fn percent(value: Percent) -> Text { value.text().without_trailing_zeros() + "%" }

fn outcome(settled: Settlement) -> Text {
  var rows: List<List<Text>> = [
    ["Reserved", amount(settled.reserved)],
    ["Final award", amount(settled.final_award)],
    ["Advanced", amount(settled.advanced)],
  ]

  rows.push(
    if settled.repayment > 0 {
      ["To repay", amount(settled.repayment)]
    } else {
      ["Still due", amount(settled.still_due)]
    }
  )

  unicode.format_table(rows, [:left, :right])
}

fn spend(settled: Settlement) -> Text {
  var rows: List<List<Text>> = [
    ["Local spend", amount(settled.local_spend)],
    ["Disallowed", amount(-settled.disallowed)],
  ]

  for person in settled.capped_people {
    rows.push(["Over the pay cap: {person.id}", amount(-person.over_cap)])
  }

  rows.push(["Qualified spend", amount(settled.figures.qualified_spend)])
  rows.push(["Earned at {percent(settled.rate)}", amount(settled.earned)])
  unicode.format_table(rows, [:left, :right])
}

fn bonus_row(tested: BonusResult, figures: Figures) -> List<Text> {
  evidence = match tested.bonus.test {
    :resident_pay_share(share) => "needs {percent(share)} of crew pay to residents, "
      + "has {amount(figures.resident_pay)} of {amount(figures.crew_pay)}"
    :rural_days(days) =>
      "needs {days.with_noun("rural day", "rural days")}, has {figures.rural_days}"
  }

  [
    "{tested.bonus.name} +{percent(tested.bonus.rate)}",
    if tested.survives { "kept" } else { "lost" },
    evidence,
  ]
}

fn conditions(settled: Settlement) -> Text {
  var rows: List<List<Text>> = [
    [
      "Minimum spend",
      if settled.meets_minimum_spend { "met" } else { "missed" },
      "needs {amount(settled.minimum_spend)}, has {amount(settled.figures.qualified_spend)}",
    ],
  ]

  for tested in settled.bonuses { rows.push(bonus_row(tested, settled.figures)) }
  unicode.format_table(rows, [])
}

fn disputed_findings(settled: Settlement) -> Text {
  if settled.disputes.is_empty() { return "No findings are disputed.\n" }

  var rows: List<List<Text>> = [["Disputed finding", "Worth if reversed"]]
  for dispute in settled.disputes {
    rows.push([dispute.finding, amount(dispute.worth), dispute.reason])
  }

  rows.push(["All together", amount(settled.award_if_all_reversed - settled.final_award)])
  unicode.format_table(rows, [:left, :right])
}

pub fn text(settled: Settlement) -> Text {
  title = printf.replace_control_chars(settled.production) + "\n"
  [title, outcome(settled), spend(settled), conditions(settled), disputed_findings(settled)].join(
    "\n"
  )
}
