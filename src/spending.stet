// Adds up the ledger after disallowances and refunds, and gathers each person's pay however it
// reached them.
import ./disallowance { Audited }
import ./findings { Reversed, Ruling }
import ./money { Money }

// Whose pay a cost is. A person is a position in the list of people.
pub type Earner =
  | nobody
  | declared(person: Int)
  | found(owner: Frozen<Ruling<Int>>)  // The auditor found that its vendor is this person's.

// The cents of a cost that came back, from `start` up to, but not including, `end`.
pub data Refund { start: Money, end: Money } where start <= end

pub data Cost {
  audited: Audited,
  refund: Box<Refund>? = none,  // It's boxed to keep a Cost small, since few have one.
  is_local: Bool,
  earner: Earner,

  // Whose pay findings on this very cost say it is, if anyone's, which beats `earner`.
  attributed: Box<Ruling<Int?>>? = none,
} where refund is not some(run) or run.end <= audited.amount

// What's left of the local spend after disallowances and refunds is in `pay` or in `other_spend`.
pub data Spending {
  local_spend: Money,
  refunded: Money,
  disallowed: Money,
  pay: List<Money>,  // For each person, before the cap.
  other_spend: Money,
}

pub inline fn Earner.person(self, reversed: Reversed) -> Int? {
  claim result == @person_spec(reversed)

  match self {
    :nobody => none
    :declared(person) => person
    :found(owner) => if owner.holds(reversed) { owner.says } else { none }
  }
}

pub spec fn Earner.person_spec(self, reversed: Reversed) -> Int? {
  match self {
    :nobody => none
    :declared(person) => person
    :found(owner) => if owner.holds_spec(reversed) { owner.says } else { none }
  }
}

inline fn Cost.person(self, reversed: Reversed) -> Int? {
  claim result == @person_spec(reversed)

  if @attributed is some(ruling) and ruling.holds(reversed) { return ruling.says }

  @earner.person(reversed)
}

pub spec fn Cost.person_spec(self, reversed: Reversed) -> Int? {
  if @attributed is some(ruling) and ruling.holds_spec(reversed) { return ruling.says }

  @earner.person_spec(reversed)
}

pub spec fn Cost.is_refunded(self, cent: Int) -> Bool {
  @refund is some(refund) and refund.start.units <= cent < refund.end.units
}

pub spec fn Cost.refunded_cents(self, reversed: Reversed) -> Int {
  range_list(0, @audited.amount.units)
    .count(cent => @is_refunded(cent) and not @audited.is_disallowed(reversed, cent))
}

pub spec fn Cost.allowed_cents(self, reversed: Reversed) -> Int {
  if not @is_local { return 0 }
  @audited.amount.units - @audited.disallowed_cents(reversed) - @refunded_cents(reversed)
}

// The allowed cents of all the costs that this person earned, or for none, that nobody did.
pub spec fn cents_earned(costs: [Cost], reversed: Reversed, person: Int?) -> Int {
  costs.sum(cost => if cost.person_spec(reversed) == person {
    cost.allowed_cents(reversed)
  } else {
    0
  })
}

pub spec fn Spending.is_total_of(
  self,
  costs: [Cost],
  people_count: Int,
  reversed: Reversed,
) -> Bool {
  @pay.size == people_count
    and (every person, pay in @pay { pay.units == cents_earned(costs, reversed, person) })
    and @other_spend.units == cents_earned(costs, reversed, none)
    and @local_spend.units
      == costs.sum(cost => if cost.is_local { cost.audited.amount.units } else { 0 })
    and @refunded.units
      == costs.sum(cost => if cost.is_local { cost.refunded_cents(reversed) } else { 0 })
    and @disallowed.units
      == costs.sum(cost => if cost.is_local { cost.audited.disallowed_cents(reversed) } else { 0 })
}

pub spec fn Earner.is_among(self, people_count: Int) -> Bool {
  match self {
    :nobody => true
    :declared(person) => 0 <= person < people_count
    :found(owner) => 0 <= owner.says < people_count
  }
}

pub spec fn Cost.has_earners_among(self, people_count: Int) -> Bool {
  @earner.is_among(people_count)
    and if @attributed is some(ruling) and ruling.says is some(person) {
      0 <= person < people_count
    }
}

// Whether the total fits in an amount, and each earner is one of the people.
pub spec fn can_be_added_up(costs: [Cost], people_count: Int) -> Bool {
  costs.sum(cost => cost.audited.amount.units) <= Int.max_value()
    and every cost in costs { cost.has_earners_among(people_count) }
}

// What a local cost loses, and what it keeps.
pub data Split { disallowed: Money, refunded: Money, allowed: Money }

// A cent that's both refunded and disallowed comes off once, as disallowed.
pub inline fn Cost.split(self, reversed: Reversed) -> Split {
  claim result.disallowed.units == @audited.disallowed_cents(reversed)
  claim result.refunded.units == @refunded_cents(reversed)
  claim result.disallowed + result.refunded + result.allowed == @audited.amount

  disallowed = @audited.disallowed(reversed)
  left = @audited.amount - disallowed
  refund = @refund else return Split { disallowed, refunded: 0, allowed: left }

  overlap = @audited.disallowed_before(reversed, refund.end)
    - @audited.disallowed_before(reversed, refund.start)
  proof count_rest_of_run(
    @audited.amount.units,
    refund.start.units,
    refund.end.units,
    cent => @audited.is_disallowed(reversed, cent),
  )

  refunded = refund.end - refund.start - overlap
  Split { disallowed, refunded, allowed: left - refunded }
}

// What's left of a run is its length, less the cents that are taken between its ends.
proof fn count_rest_of_run(size: Int, start: Int, end: Int, is_taken: fn(Int) -> Bool) {
  require 0 <= start <= end <= size
  claim range_list(0, size).count(cent => start <= cent < end and not is_taken(cent))
    == end - start - (range_list(0, end).count(is_taken) - range_list(0, start).count(is_taken))

  if size > 0 {
    count_rest_of_run(size - 1, min(start, size - 1), min(end, size - 1), is_taken)
  }
}

// Ranking the disputes takes a fifth longer unless this and `Earner.person` are inline, and a tenth
// longer unless this and `Cost.split` skip a cost with no refund.
pub inline fn add_up(costs: [Cost], people_count: Size, reversed: Reversed) -> Spending {
  proved require can_be_added_up(costs, people_count)
  claim never panics
  claim result.is_total_of(costs, people_count, reversed)

  // No cent is lost, or counted in two places.
  claim result.local_spend
    == result.refunded + result.disallowed + result.pay.sum() + result.other_spend

  var local_spend: Money = 0, refunded: Money = 0, disallowed: Money = 0, other_spend: Money = 0
  var pay = List<Money>.filled(people_count, 0)
  for at, cost in costs {
    invariant local_spend.units <= costs[..at].sum(done => done.audited.amount.units)
    invariant local_spend == refunded + disallowed + pay.sum() + other_spend

    // A cost that isn't local never qualified, so a finding has nothing to remove from it.
    if not cost.is_local { continue }
    split = cost.split(reversed)
    local_spend += cost.audited.amount
    if split.refunded > 0 { refunded += split.refunded }
    disallowed += split.disallowed

    if cost.person(reversed) is some(person) {
      pay[person] += split.allowed
    } else {
      other_spend += split.allowed
    }
  }

  Spending { local_spend, refunded, disallowed, pay, other_spend }
}
