// A plan adds up the ledger for as many as 65,536 sets of reversed findings. To make that quick,
// this adds up beforehand the costs that no dispute can tell apart.
import ./audit { Books }
import ./award { Figures }
import ./findings { FindingId, Reversed, any_stands_spec }
import ./money { Money }
import ./spending { Cost, Earner }

part condensed_proofs

// What each earner is allowed of some costs, once all of the disputes on them are won.
type Batch = Map<Earner, Money>

// Each key has the disputed findings that disallow the whole of each of the batch's costs.
type Batches = Map<List<FindingId>, Batch>

pub type Ledger {
  pub readonly disputed: Reversed,  // The findings that may be reversed.
  batches: Batches,

  // The costs with a disputed part, `pay_of` or `not_pay`. There's one at most for each dispute.
  singles: List<Cost>,
}

// Whether everyone earns as much from this as from the costs, whichever disputes are won.
pub spec fn Ledger.stands_for(self, costs: [Cost], people_count: Int) -> Bool {
  @total() <= costs.sum(cost => cost.audited.amount.units)
    and @has_earners_among(people_count)
    and every reversed: Reversed {
      every person: Int? {
        if findings.is_within(reversed, @disputed) {
          @cents_earned(reversed, person) == spending.cents_earned(costs, reversed, person)
        }
      }
    }
}

// Findings that aren't disputed always stand, so an earner whom they name is as good as declared.
// Returns none if a dispute could take the cost from one earner and give it to another.
fn sole_earner(cost: Cost, disputed: Reversed) -> Earner? {
  claim if result is some(earner) {
    every reversed: Reversed {
      if findings.is_within(reversed, disputed) {
        earner.person_spec(reversed) == cost.person_spec(reversed)
      }
    }
  }

  if cost.attributed is some(ruling) {
    if not ruling.holds(disputed) { return none }
    return if ruling.says is some(person) { Earner.declared(person) } else { Earner.nobody }
  }

  if cost.earner.person(disputed) is some(person) { :declared(person) } else { cost.earner }
}

fn add_to_batch(
  edit batches: Batches,
  disallowed_by: List<FindingId>,
  earner: Earner,
  allowed: Money,
) {
  proved require batches_total(batches.entry_list()) + allowed.units <= Int.max_value()
  claim never panics
  claim batches_total(batches.entry_list())
    == batches_total((old batches).entry_list()) + allowed.units
  claim every count: Int {
    if are_earners_among(old batches, count) and earner.is_among(count) {
      are_earners_among(batches, count)
    }
  }

  claim every reversed: Reversed {
    every person: Int? {
      batches_cents(batches.entry_list(), reversed, person)
        == batches_cents((old batches).entry_list(), reversed, person)
          + if not any_stands_spec(disallowed_by, reversed)
              and earner.person_spec(reversed) == person {
                allowed.units
              } else {
                0
              }
    }
  }

  batches.get_or_insert(disallowed_by, Batch()).get_or_insert(earner, 0) += allowed
}

fn Ledger.add(edit self, cost: Cost) {
  proved require @total() + cost.audited.amount.units <= Int.max_value()
  claim never panics
  claim identical(@disputed, old @disputed)
  claim @total() <= (old self).total() + cost.audited.amount.units
  claim every count: Int {
    if (old self).has_earners_among(count) and cost.has_earners_among(count) {
      @has_earners_among(count)
    }
  }

  claim every reversed: Reversed {
    every person: Int? {
      if findings.is_within(reversed, @disputed) {
        @cents_earned(reversed, person)
          == (old self).cents_earned(reversed, person)
            + if cost.person_spec(reversed) == person { cost.allowed_cents(reversed) } else { 0 }
      }
    }
  }

  if not cost.is_local { return }
  if cost.audited.disputed_as_a_whole(@disputed) is some(disallowed_by)
      and sole_earner(cost, @disputed) is some(earner) {
    add_to_batch(edit @batches, disallowed_by, earner, cost.split(@disputed).allowed)
  } else {
    @singles.push(cost)
  }
}

pub fn Ledger.new(books: Books, disputed: Reversed) -> Ledger {
  proved require books.can_be_added_up()
  claim never panics
  claim result.stands_for(books.costs, books.people.size) and identical(result.disputed, disputed)

  var ledger = Ledger { disputed, batches: Map(), singles: [] }
  for at, cost in books.costs {
    invariant ledger.stands_for(books.costs[..at], books.people.size)

    ledger.add(cost)
  }

  ledger
}

fn credit_earners(
  edit pay: List<Money>,
  edit other_spend: Money,
  batch: Batch,
  reversed: Reversed,
) {
  proved require every earner, _ in batch { earner.is_among(pay.size) }
  proved require (other_spend + pay.sum()).units + batch_total(batch) <= Int.max_value()
  claim never panics
  claim pay.size == (old pay).size
  claim (other_spend + pay.sum()).units
    == (old other_spend + (old pay).sum()).units + batch_total(batch)
  claim other_spend.units == (old other_spend).units + batch_cents(batch, reversed, none)
  claim every person, paid in pay {
    paid.units == (old pay)[person].units + batch_cents(batch, reversed, person)
  }

  for earner, allowed in batch {
    if earner.person(reversed) is some(person) {
      pay[person] += allowed
    } else {
      other_spend += allowed
    }
  }
}

// The figures that an audit of these books would give. Only disputed findings can be reversed.
pub fn Ledger.figures(self, books: Books, cap: Money, reversed: Reversed) -> Figures {
  proved require books.can_be_added_up(), @stands_for(books.costs, books.people.size)
  proved require findings.is_within(reversed, @disputed)
  claim never panics
  claim result.exact() == audit.figures(books, cap, reversed)

  var spent = spending.add_up(@singles, books.people.size, reversed)
  for disallowed_by, batch in @batches {
    invariant spent.pay.size == books.people.size
    invariant (spent.other_spend + spent.pay.sum()).units + batches_total(_rest.entry_list())
      <= @total()
    invariant spent.other_spend.units + batches_cents(_rest.entry_list(), reversed, none)
      == @cents_earned(reversed, none)
    invariant every person, paid in spent.pay {
      paid.units + batches_cents(_rest.entry_list(), reversed, person)
        == @cents_earned(reversed, person)
    }

    if findings.any_stands(disallowed_by, reversed) { continue }
    credit_earners(edit spent.pay, edit spent.other_spend, batch, reversed)
  }

  audit.apply_cap(books, cap, reversed, spent.pay, spent.other_spend).figures
}
