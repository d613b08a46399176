// Applies the findings and the pay cap to the books, giving the figures that the award is tested
// on.
import ./award { ExactFigures, Figures }
import ./case { Role }
import ./findings { FindingId, Reversed, Ruling, any_stands_spec }
import ./money { Money }
import ./spending { Cost, Spending }

// Something that the production says, such as that a person is a resident, and the findings that
// say otherwise.
pub data Assertion { is_claimed: Bool, findings: List<FindingId> = [] }

pub data Person {
  listed_role: Role,
  residency: Assertion,
  found_role: Box<Ruling<Role>>? = none,  // Few have one, and a plan reads every person many times.
}

// The production's records, with each finding attached to what it's about.
pub data Books { people: List<Person>, costs: List<Cost>, rural_days: List<Assertion> }

pub spec fn Books.can_be_added_up(self) -> Bool { spending.can_be_added_up(@costs, @people.size) }

pub data Audit { spending: Spending, over_cap: Money, figures: Figures }

fn Assertion.holds(self, reversed: Reversed) -> Bool {
  claim result == @holds_spec(reversed)

  @is_claimed and not findings.any_stands(@findings, reversed)
}

pub spec fn Assertion.holds_spec(self, reversed: Reversed) -> Bool {
  @is_claimed and not any_stands_spec(@findings, reversed)
}

inline fn Person.is_in_crew_test(self, reversed: Reversed) -> Bool {
  claim result == @is_in_crew_test_spec(reversed)

  if @found_role is some(ruling) and ruling.holds(reversed) { return ruling.says is :crew }

  @listed_role is :crew
}

pub spec fn Person.is_in_crew_test_spec(self, reversed: Reversed) -> Bool {
  if @found_role is some(ruling) and ruling.holds_spec(reversed) { return ruling.says is :crew }

  @listed_role is :crew
}

// The qualified pay, in cents, of the people who are `chosen`. Each person's costs are added up
// first, whoever was paid them, and the cap applies once, to the total.
spec fn capped_pay(
  books: Books,
  cap: Money,
  reversed: Reversed,
  chosen: fn(Person) -> Bool,
) -> Int {
  range_list(0, books.people.size).sum(at => if chosen(books.people[at]) {
    min(spending.cents_earned(books.costs, reversed, at), cap.units)
  } else {
    0
  })
}

pub spec fn figures(books: Books, cap: Money, reversed: Reversed) -> ExactFigures {
  ExactFigures {
    qualified_spend: spending.cents_earned(books.costs, reversed, none)
      + capped_pay(books, cap, reversed, _ => true),
    crew_pay: capped_pay(books, cap, reversed, person => person.is_in_crew_test_spec(reversed)),
    resident_pay: capped_pay(
      books,
      cap,
      reversed,
      person => person.is_in_crew_test_spec(reversed) and person.residency.holds_spec(reversed),
    ),
    rural_days: books.rural_days.count(day => day.holds_spec(reversed)),
  }
}

pub data Capped { over_cap: Money, figures: Figures }

// `pay` and `other_spend` are what's left of the books' local spend after disallowances and
// refunds.
pub fn apply_cap(
  books: Books,
  cap: Money,
  reversed: Reversed,
  pay: [Money],
  other_spend: Money,
) -> Capped {
  proved require pay.size == books.people.size
  proved require every at, paid in pay {
    paid.units == spending.cents_earned(books.costs, reversed, at)
  }

  proved require other_spend.units == spending.cents_earned(books.costs, reversed, none)
  proved require (other_spend + pay.sum()).units <= Int.max_value()
  claim never panics
  claim result.figures.exact() == figures(books, cap, reversed)
  claim result.over_cap.units == pay.sum(paid => max(paid.units - cap.units, 0))
  claim result.over_cap + result.figures.qualified_spend == other_spend + pay.sum()
  claim result.figures.qualified_spend <= other_spend + cap * books.people.size

  var qualified_spend = other_spend
  var over_cap: Money = 0, crew_pay: Money = 0, resident_pay: Money = 0
  for at, person in books.people {
    invariant qualified_spend + over_cap == other_spend + pay[..at].sum()
    invariant qualified_spend <= other_spend + cap * at
    invariant crew_pay.units
      == range_list(0, at).sum(done => if books.people[done].is_in_crew_test_spec(reversed) {
        min(pay[done], cap).units
      } else {
        0
      })

    invariant resident_pay.units
      == range_list(0, at)
        .sum(
          done => if books.people[done].is_in_crew_test_spec(reversed)
              and books.people[done].residency.holds_spec(reversed) {
            min(pay[done], cap).units
          } else {
            0
          }
        )

    capped = min(pay[at], cap)
    qualified_spend += capped
    over_cap += pay[at] - capped
    if person.is_in_crew_test(reversed) {
      crew_pay += capped
      if person.residency.holds(reversed) { resident_pay += capped }
    }
  }

  // These steps keep the proof of the figures quick.
  prove qualified_spend.units == figures(books, cap, reversed).qualified_spend
  prove crew_pay.units == figures(books, cap, reversed).crew_pay
  prove resident_pay.units == figures(books, cap, reversed).resident_pay

  rural_days = books.rural_days.count(day => day.holds(reversed))
  Capped { over_cap, figures: Figures { qualified_spend, crew_pay, resident_pay, rural_days } }
}

pub fn audit(books: Books, cap: Money, reversed: Reversed) -> Audit {
  proved require books.can_be_added_up()
  claim never panics
  claim result.spending.is_total_of(books.costs, books.people.size, reversed)
  claim result.figures.exact() == figures(books, cap, reversed)
  claim result.over_cap.units == result.spending.pay.sum(paid => max(paid.units - cap.units, 0))

  // Every local cent is refunded, disallowed, over a cap or qualified, and only one of those.
  claim result.spending.local_spend
    == result.spending.refunded
      + result.spending.disallowed
      + result.over_cap
      + result.figures.qualified_spend

  // However the ledger is arranged, people add no more than one cap each.
  claim result.figures.qualified_spend <= result.spending.other_spend + cap * books.people.size

  spent = spending.add_up(books.costs, books.people.size, reversed)
  capped = apply_cap(books, cap, reversed, spent.pay, spent.other_spend)
  Audit { spending: spent, over_cap: capped.over_cap, figures: capped.figures }
}
