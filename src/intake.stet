// Checks a case, and turns it into books. Whatever would make the award a guess is refused.
import ./audit { Assertion, Books }
import ./case { Case, LedgerLine }
import ./disallowance { Audited }
import ./money { Money, SignedMoney }
import ./problem { Problem }
import ./spending { Cost, Earner }

// Finds the records of one kind by their ids.
type Index { kind: Text, positions: Map<Text, Int> }

fn Index.new(kind: Str, take ids: List<Text>) -> Index {
  var positions = Map<Text, Int>()
  for at, id in take ids {
    if positions.has(id) { fail Problem.duplicate(kind, id) }
    positions[id] = at
  }

  Index { kind, positions }
}

fn Index.find(self, id: Str, named_by: Str) -> Int {
  @positions.get(id) else fail Problem.unknown(@kind, id, named_by)
}

type Directory { people: Index, payees: Index, costs: Index, days: Index }

// People, companies and vendors share one set of ids, in that order, so that a payee is never
// ambiguous.
fn Directory.new(case: Case) -> Directory {
  people = case.people.map(person => Text(person.id))
  companies = case.companies.map(company => Text(company.id))
  Directory {
    people: Index("person", people),
    payees: Index("payee", people + companies + case.vendors.map(vendor => Text(vendor))),
    costs: Index("cost", case.ledger.map(line => Text(line.id))),
    days: Index("shooting day", case.shooting_days.map(day => "{day.date}")),
  }
}

// For each payee, the people who are paid through it. A vendor has none.
fn people_behind_payees(case: Case, people: Index) -> List<Set<Int>> {
  List.filled_by(case.people.size, person => Set.of([person]))
    + case.companies.map(company => Set.of(company.people.map(id => people.find(id, company.id))))
    + List.filled(case.vendors.size, Set<Int>())
}

fn declared_earner(line: LedgerLine, behind_payee: Set<Int>, people: Index) -> Earner {
  if line.pay_for is some(id) {
    person = people.find(id, line.id)

    // Otherwise one person's pay could be passed off as another's, and escape its cap.
    if not behind_payee.is_empty() and not behind_payee.has(person) {
      fail Problem.pay_for_outsider(line.id, id)
    }

    return :declared(person)
  }

  match behind_payee.keys() {
    [] => :nobody
    [person] => :declared(person)
    else => fail Problem.pay_not_attributed(line.id)
  }
}

fn checked_total(of: Str, amounts: [Money]) -> Money {
  claim if succeeds { result == amounts.sum() }

  var total: SignedMoney = 0
  for amount in amounts {
    total = total.checked_add(amount) else fail Problem.total_too_large(of)
  }

  total
}

pub fn total_advanced(case: Case) -> Money {
  claim if succeeds { result == case.advances.sum(advance => advance.amount) }

  _ = Index("advance", case.advances.map(advance => Text(advance.id)))
  checked_total("advances", case.advances.map(advance => advance.amount))
}

pub fn books(case: Case) -> Books {
  // Every later sum is a part of this one, so none of them can overflow.
  _ = checked_total("ledger", case.ledger.map(line => line.amount))

  directory = Directory(case)
  behind_payees = people_behind_payees(case, directory.people)
  Books {
    people: case.people.map(person => audit.Person {
      is_crew: person.role is :crew,
      residency: Assertion { is_claimed: person.resident },
    }),
    costs: case.ledger.map(line => {
      payee = directory.payees.find(line.payee, line.id)
      earner = declared_earner(line, behind_payees[payee], directory.people)
      Cost { audited: Audited(line.amount, []), is_local: line.local, earner }
    }),
    rural_days: case.shooting_days.map(day => Assertion { is_claimed: day.rural }),
  }
}
