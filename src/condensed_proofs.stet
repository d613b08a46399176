// What condensed.stet's batches add up to, in cents, for the proofs of its steps.
part of condensed

type KeyedBatch = MapEntry<List<FindingId>, Batch>

spec fn batch_total(batch: Batch) -> Int { batch.entry_list().sum(entry => entry.value.units) }

spec fn batch_cents(batch: Batch, reversed: Reversed, person: Int?) -> Int {
  batch.entry_list()
    .sum(entry => if entry.key.person_spec(reversed) == person { entry.value.units } else { 0 })
}

spec fn batches_total(batches: [KeyedBatch]) -> Int {
  batches.sum(entry => batch_total(entry.value))
}

spec fn batches_cents(batches: [KeyedBatch], reversed: Reversed, person: Int?) -> Int {
  batches.sum(entry => if not any_stands_spec(entry.key, reversed) {
    batch_cents(entry.value, reversed, person)
  } else {
    0
  })
}

spec fn are_earners_among(batches: Batches, people_count: Int) -> Bool {
  every _, batch in batches {
    every earner, _ in batch { earner.is_among(people_count) }
  }
}

spec fn Ledger.total(self) -> Int {
  @singles.sum(cost => cost.audited.amount.units) + batches_total(@batches.entry_list())
}

spec fn Ledger.has_earners_among(self, people_count: Int) -> Bool {
  (every cost in @singles { cost.has_earners_among(people_count) })
    and are_earners_among(@batches, people_count)
}

spec fn Ledger.cents_earned(self, reversed: Reversed, person: Int?) -> Int {
  spending.cents_earned(@singles, reversed, person)
    + batches_cents(@batches.entry_list(), reversed, person)
}
