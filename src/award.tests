const terms = Terms {
  reserved: 300,
  base_rate: 20,
  minimum_spend: 500,
  pay_cap: 100,
  bonuses: [
    Bonus { name: "crew", rate: 5, test: :resident_pay_share(50) },
    Bonus { name: "rural", rate: 2.5, test: :rural_days(3) },
  ],
}

// These only just meet both bonus tests.
const passing = Figures { qualified_spend: 1000, crew_pay: 400, resident_pay: 200, rural_days: 3 }

test "a figure that equals its threshold earns the bonus" {
  award = decide(terms, passing)
  expect award.rate == 27.5 and award.amount == 275
}

test "each bonus is lost by itself" {
  cent_short = decide(terms, Figures { ..passing, resident_pay: 199.99 })
  expect cent_short.bonuses.map(each_bonus => each_bonus.survives) == [false, true]
  expect cent_short.amount == 225
  expect decide(terms, Figures { ..passing, rural_days: 2 }).amount == 250
}

test "a production with no crew pay has no resident bonus" {
  expect decide(terms, Figures { ..passing, crew_pay: 0, resident_pay: 0 }).amount == 225
}

test "a cent below the minimum spend loses the whole award" {
  expect decide(terms, Figures { ..passing, qualified_spend: 500 }).amount == 137.5
  expect decide(terms, Figures { ..passing, qualified_spend: 499.99 }).amount == 0
}

test "overspending earns no more than was reserved" {
  award = decide(terms, Figures { ..passing, qualified_spend: 2000 })
  expect award.earned == 550 and award.amount == 300
}

test "the award is rounded down once, and not for each rate" {
  expect decide(terms, Figures { ..passing, qualified_spend: 1000.19 }).amount == 275.05
}
