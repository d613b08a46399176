// Checks that a case lists nothing twice, and finds its records by their ids.
import ./case { Case }
import ./problem { Problem }
import ./validity { payee_ids }

// Where each name is, by its key. Refuses the first name that has the key of an earlier one.
fn positions_by<K: Key + Owned + Copy>(
  kind: Str,
  names: [Text],
  key_of: fn(Text) -> K,
) -> Map<K, Int> {
  claim succeeds == names.all_distinct(name => key_of(name))
  claim if succeeds {
    result.size == names.size
      and (every at, name in names { result.get(key_of(name)) == at })
      and every key, at in result { 0 <= at < names.size and key_of(names[at]) == key }
  }

  var positions = Map<K, Int>()
  for at, name in names {
    invariant every done in 0..at { positions.get(key_of(names[done])) == done }
    invariant every key, done in positions { 0 <= done < at and key_of(names[done]) == key }

    key = key_of(name)
    if positions.get(key) is some(first) {
      if names[first] == name { fail Problem.duplicate(kind, name) }
      fail Problem.respelled(kind, names[first], name)
    }

    positions.put(key, at)
  }

  positions
}

// Refuses two ids that are exactly equal.
pub fn check_ids_differ(kind: Str, ids: [Text]) {
  claim succeeds == ids.all_distinct(id => id)

  _ = positions_by(kind, ids, id => id)
}

// Refuses two names that are equal but for their spaces and the capitals A to Z.
pub fn check_spellings_differ(kind: Str, names: [Text]) {
  claim succeeds == names.all_distinct(name => validity.plain_spelling(name))

  _ = positions_by(kind, names, name => name.bytes.filter(byte => byte != ' ').lower_ascii())
}

// Finds the records of one kind by their ids.
pub data Index { kind: Text, positions: Map<Text, Int> }

// Whether this finds each of the ids at its position, and nothing else.
pub spec fn Index.lists(self, ids: [Text]) -> Bool {
  @positions.size == ids.size
    and (every at, id in ids { @positions.get(id) == at })
    and every id, at in @positions { 0 <= at < ids.size and ids[at] == id }
}

fn Index.new(kind: Str, ids: [Text]) -> Index {
  claim succeeds == ids.all_distinct(id => id)
  claim if succeeds { result.lists(ids) }

  Index { kind, positions: positions_by(kind, ids, id => id) }
}

pub fn Index.find(self, id: Str, named_by: Str) -> Int {
  @positions.get(id) else fail Problem.unknown(@kind, id, named_by)
}

pub data Directory { people: Index, vendors: Index, payees: Index, costs: Index, days: Index }

pub spec fn Directory.lists(self, case: Case) -> Bool {
  @people.lists(case.people.map(person => Text(person.id)))
    and @vendors.lists(case.vendors.map(vendor => Text(vendor)))
    and @payees.lists(payee_ids(case))
    and @costs.lists(case.ledger.map(line => Text(line.id)))
    and @days.lists(case.shooting_days.map(day => "{day.date}"))
}

// People, companies and vendors share one set of ids, in that order, so that a payee is never
// ambiguous.
pub fn Directory.new(case: Case) -> Directory {
  claim succeeds == validity.has_valid_directory(case)
  claim if succeeds { result.lists(case) }

  people = case.people.map(person => Text(person.id))
  companies = case.companies.map(company => Text(company.id))
  vendors = case.vendors.map(vendor => Text(vendor))
  payees = people + companies + vendors
  costs = case.ledger.map(line => Text(line.id))
  directory = Directory {
    people: Index("person", people),
    vendors: Index("vendor", vendors),
    payees: Index("payee", payees),
    costs: Index("cost", costs),
    days: Index("shooting day", case.shooting_days.map(day => "{day.date}")),
  }

  // Otherwise one person, typed two ways, would get two caps, and one cost would count twice.
  check_spellings_differ("payee", payees)
  check_spellings_differ("cost", costs)
  directory
}

fn Directory.payee_kind(self, id: Str) -> Str? {
  if @people.positions.has(id) { return "person" }
  if @vendors.positions.has(id) { return "vendor" }
  if @payees.positions.has(id) { "company" } else { none }
}

pub fn Directory.find_person(self, id: Str, named_by: Str) -> Int {
  if @people.positions.get(id) is some(person) { return person }
  kind = @payee_kind(id) else fail Problem.unknown("person", id, named_by)
  fail Problem.not_a_person(id, kind, named_by)
}

// Returns the vendor's position among the payees.
pub fn Directory.find_vendor(self, id: Str, named_by: Str) -> Int {
  if @vendors.positions.has(id) { return @payees.find(id, named_by) }
  kind = @payee_kind(id) else fail Problem.unknown("vendor", id, named_by)
  fail Problem.not_a_vendor(id, kind, named_by)
}
