// Writes a settlement, and the plan for its appeal, for people to read.
import printf
import unicode
import ./appeal { Plan }
import ./award { Bonus, BonusResult, Figures }
import ./case { Case }
import ./grounds
import ./money { Money, Percent, SignedMoney }
import ./settlement { Settlement }

fn amount(value: SignedMoney) -> Text { value.text().with_commas() }

fn percent(value: Percent) -> Text { value.text().without_trailing_zeros() + "%" }

fn balance_row(settled: Settlement) -> List<Text> {
  if settled.repayment > 0 {
    ["To repay", amount(settled.repayment)]
  } else {
    ["Still due", amount(settled.still_due)]
  }
}

fn outcome(settled: Settlement) -> Text {
  rows: List<List<Text>> = [
    ["Reserved", amount(settled.reserved)],
    ["Final award", amount(settled.final_award)],
    ["Advanced", amount(settled.advanced)],
    balance_row(settled),
  ]

  unicode.format_table(rows, [:left, :right])
}

fn spend(settled: Settlement) -> Text {
  var rows: List<List<Text>> = [["Local spend", amount(settled.local_spend)]]
  if settled.refunded > 0 { rows.push(["Refunded", amount(-settled.refunded)]) }
  rows.push(["Disallowed", amount(-settled.disallowed)])
  for person in settled.capped_people {
    rows.push(["Over the pay cap: {person.id}", amount(-person.over_cap)])
  }

  rows.push(["Qualified spend", amount(settled.figures.qualified_spend)])
  rows.push(["Earned at {percent(settled.rate)}", amount(settled.earned)])
  unicode.format_table(rows, [:left, :right])
}

fn bonus_label(bonus: Bonus) -> Text { "{bonus.name} +{percent(bonus.rate)}" }

fn bonus_row(tested: BonusResult, figures: Figures) -> List<Text> {
  evidence = match tested.bonus.test {
    :resident_pay_share(share) => "needs {percent(share)} of crew pay to residents, "
      + "has {amount(figures.resident_pay)} of {amount(figures.crew_pay)}"
    :rural_days(days) =>
      "needs {days.with_noun("rural day", "rural days")}, has {figures.rural_days}"
  }

  [bonus_label(tested.bonus), if tested.survives { "kept" } else { "lost" }, evidence]
}

fn conditions(settled: Settlement) -> Text {
  var rows: List<List<Text>> = [
    [
      "Minimum spend",
      if settled.meets_minimum_spend { "met" } else { "missed" },
      "needs {amount(settled.minimum_spend)}, has {amount(settled.figures.qualified_spend)}",
    ],
  ]

  for tested in settled.bonuses { rows.push(bonus_row(tested, settled.figures)) }
  unicode.format_table(rows, [])
}

fn disputed_findings(settled: Settlement) -> Text {
  if settled.disputes.is_empty() { return "No findings are disputed.\n" }

  var rows: List<List<Text>> = [["Disputed finding", "Worth if reversed"]]
  for dispute in settled.disputes {
    rows.push([dispute.finding, amount(dispute.worth), dispute.reason])
  }

  rows.push(["All together", amount(settled.award_if_all_reversed - settled.final_award)])
  unicode.format_table(rows, [:left, :right])
}

pub fn text(settled: Settlement) -> Text {
  title = printf.replace_control_chars(settled.production) + "\n"
  [title, outcome(settled), spend(settled), conditions(settled), disputed_findings(settled)].join(
    "\n"
  )
}

// The findings of each of the plan's grounds.
fn chosen_findings(case: Case, plan: Plan) -> List<Set<Text>> {
  offered = grounds.all(case)
  plan.grounds.map(chosen => {
    ground =
      offered.first_where(listed => listed.id == chosen.id) else panic("it's this case's plan")
    Set.of(ground.findings)
  })
}

fn chosen_grounds(plan: Plan, findings: [Set<Text>]) -> Text {
  var rows: List<List<Text>> = [["Ground to appeal", "Fee", "At stake", "Findings"]]
  for at, chosen in plan.grounds {
    rows.push([
      chosen.id,
      amount(chosen.fee),
      amount(chosen.at_stake),
      findings[at].keys().join(", "),
    ])
  }

  unicode.format_table(rows, [:left, :right, :right])
}

fn outcome_if_won(plan: Plan) -> Text {
  rows: List<List<Text>> = [
    ["Award if won", amount(plan.if_won.final_award)],
    ["Fees", amount(plan.fees)],
    ["Net gain", amount(plan.net_gain)],
    balance_row(plan.if_won),
  ]

  unicode.format_table(rows, [:left, :right])
}

fn changed_conditions(today: Settlement, if_won: Settlement) -> Text {
  var rows = List<List<Text>>()
  if if_won.meets_minimum_spend and not today.meets_minimum_spend {
    rows.push(["Minimum spend", "would be met again"])
  }

  for at, tested in if_won.bonuses {
    if tested.survives == today.bonuses[at].survives { continue }
    change = if tested.survives { "would be won back" } else { "would be lost" }
    rows.push([bonus_label(tested.bonus), change])
  }

  unicode.format_table(rows, [])
}

fn warning(danger: Str, award: Money, today: Settlement) -> Text {
  "Warning: {danger} cut the award to {amount(award)}, "
    + "which is {amount(today.final_award - award)} less than today's.\n"
}

fn warnings(today: Settlement, plan: Plan, findings: [Set<Text>]) -> Text {
  var lines = ""
  if plan.worst_award < today.final_award {
    lines += warning("a partial win could", plan.worst_award, today)
  }

  // The worst award takes each ground as won or lost whole, so it misses these.
  for dispute in today.disputes {
    if dispute.worth < 0 and findings.any(named => named.size > 1 and named.has(dispute.finding)) {
      id = printf.replace_control_chars(dispute.finding)
      lines += warning("winning {id} alone would", dispute.award_if_reversed, today)
    }
  }

  lines
}

// `today` and `plan` are those of this case.
pub fn plan_text(case: Case, today: Settlement, plan: Plan) -> Text {
  if plan.grounds.is_empty() {
    limit = if case.appeal?.budget is none { "" } else { " within the budget" }
    return "No appeal gains more than it costs{limit}.\n"
  }

  findings = chosen_findings(case, plan)
  sections = [
    chosen_grounds(plan, findings),
    outcome_if_won(plan),
    changed_conditions(today, plan.if_won),
    warnings(today, plan, findings),
  ]

  sections.filter(section => not section.is_empty()).join("\n")
}
