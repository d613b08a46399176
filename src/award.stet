// Works out an award from the commission's terms and the audited figures.
import ./money { Money, Percent, Points }

pub type DayCount = Int where it >= 0, "can't be negative"

pub type BonusTest =
  | resident_pay_share(Percent)  // Residents got at least this share of the crew's qualified pay.
  | rural_days(DayCount)         // At least this many shooting days were rural.

pub data Bonus { name: Text, rate: Percent, test: BonusTest }

// The provisional award: what the commission promised, and on what conditions.
pub data Terms {
  reserved: Money,
  base_rate: Percent,
  minimum_spend: Money,
  pay_cap: Money,  // The most of one person's pay that qualifies.
  bonuses: List<Bonus> = [],
} where base_rate + bonuses.sum(bonus => bonus.rate) <= 100, "the rates add up to more than 100%"

// What the terms are tested against. Each amount is after disallowances, refunds and pay caps.
pub data Figures { qualified_spend: Money, crew_pay: Money, resident_pay: Money, rural_days: Int }

pub data BonusResult { bonus: Bonus, survives: Bool }

pub data Award {
  meets_minimum_spend: Bool,
  bonuses: List<BonusResult>,
  rate: Percent,  // The base rate and the surviving bonuses.
  earned: Money,  // What the award would be if the reservation didn't limit it.
  amount: Money,
}

// Figures as claims work them out, in cents and with no limit on their size.
pub spec data ExactFigures {
  qualified_spend: Int,
  crew_pay: Int,
  resident_pay: Int,
  rural_days: Int,
}

pub spec fn Figures.exact(self) -> ExactFigures {
  ExactFigures {
    qualified_spend: @qualified_spend.units,
    crew_pay: @crew_pay.units,
    resident_pay: @resident_pay.units,
    rural_days: @rural_days,
  }
}

pub spec fn meets(figures: ExactFigures, bonus_test: BonusTest) -> Bool {
  match bonus_test {
    :resident_pay_share(share) =>
      figures.crew_pay > 0 and figures.resident_pay * 10_000 >= figures.crew_pay * share.units
    :rural_days(days) => figures.rural_days >= days
  }
}

// In hundredths of a percent.
pub spec fn rate_earned(terms: Terms, figures: ExactFigures) -> Int {
  terms.base_rate.units
    + terms.bonuses.sum(bonus => if meets(figures, bonus.test) { bonus.rate.units } else { 0 })
}

// In cents, before the reservation limits it.
pub spec fn amount_earned(terms: Terms, figures: ExactFigures) -> Int {
  if figures.qualified_spend < terms.minimum_spend.units { return 0 }
  figures.qualified_spend * rate_earned(terms, figures) / 10_000
}

// In cents.
pub spec fn amount_due(terms: Terms, figures: ExactFigures) -> Int {
  min(amount_earned(terms, figures), terms.reserved.units)
}

fn BonusTest.is_met_by(self, figures: Figures) -> Bool {
  claim result == meets(figures.exact(), self)

  match self {
    :resident_pay_share(share) =>
      figures.crew_pay > 0 and money.reaches_share(figures.resident_pay, figures.crew_pay, share)
    :rural_days(days) => figures.rural_days >= days
  }
}

pub fn decide(terms: Terms, figures: Figures) -> Award {
  claim result.amount.units == amount_due(terms, figures.exact())
  claim result.rate.units == rate_earned(terms, figures.exact())
  claim result.earned.units == amount_earned(terms, figures.exact())
  claim result.meets_minimum_spend == (figures.qualified_spend >= terms.minimum_spend)
  claim result.bonuses.size == terms.bonuses.size
  claim every at, bonus in terms.bonuses {
    result.bonuses[at] == BonusResult { bonus, survives: meets(figures.exact(), bonus.test) }
  }

  // The commission never pays more than it set aside, or more than the production spent.
  claim result.amount <= terms.reserved
  claim result.amount <= figures.qualified_spend

  bonuses =
    terms.bonuses.map(bonus => BonusResult { bonus, survives: bonus.test.is_met_by(figures) })
  rate: Percent = terms.base_rate
    + terms.bonuses.sum(bonus => if bonus.test.is_met_by(figures) { bonus.rate } else { Points(0) })
  meets_minimum_spend = figures.qualified_spend >= terms.minimum_spend
  earned: Money = if meets_minimum_spend {
    money.percent_of(figures.qualified_spend, rate)
  } else {
    0
  }

  Award { meets_minimum_spend, bonuses, rate, earned, amount: min(earned, terms.reserved) }
}
