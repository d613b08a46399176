// A plan adds up the ledger for as many as 65,536 sets of reversed findings. To make that quick,
// this adds up beforehand the costs that no dispute can tell apart.
import ./audit { Books }
import ./award { Figures }
import ./findings { FindingId, Reversed }
import ./money { Money }
import ./spending { Cost, Earner }

// What each earner is allowed of some costs, once all of the disputes on them are won.
type Batch = Map<Earner, Money>

pub type Ledger {
  // Each key has the disputed findings that disallow all of the batch's costs.
  batches: Map<List<FindingId>, Batch>,

  // The costs with a disputed part or a disputed `pay_of`. There's one at most for each dispute.
  singles: List<Cost>,
}

// Findings that aren't disputed always stand, so an earner whom they name is as good as declared.
// Returns none if a dispute could take the cost from one earner and give it to another.
fn sole_earner(cost: Cost, disputed: Reversed) -> Earner? {
  if cost.attributed is some(attributed) { return :declared(try attributed.person(disputed)) }
  if cost.earner.person(disputed) is some(person) { :declared(person) } else { cost.earner }
}

fn Ledger.add(edit self, cost: Cost, disputed: Reversed) {
  if not cost.is_local { return }
  if cost.audited.disputed_as_a_whole(disputed) is some(disallowed_by)
      and sole_earner(cost, disputed) is some(earner) {
    allowed = cost.audited.amount - cost.audited.disallowed(disputed)
    @batches.get_or_insert(disallowed_by, Batch()).get_or_insert(earner, 0) += allowed
  } else {
    @singles.push(cost)
  }
}

pub fn Ledger.new(costs: [Cost], disputed: Reversed) -> Ledger {
  var ledger = Ledger { batches: Map(), singles: [] }
  for cost in costs { ledger.add(cost, disputed) }
  ledger
}

// The figures that an audit of these books would give. Only disputed findings can be reversed.
pub fn Ledger.figures(self, books: Books, cap: Money, reversed: Reversed) -> Figures {
  var spent = spending.add_up(@singles, books.people.size, reversed)
  for disallowed_by, batch in @batches {
    if findings.any_stands(disallowed_by, reversed) { continue }
    for earner, allowed in batch {
      if earner.person(reversed) is some(person) {
        spent.pay[person] += allowed
      } else {
        spent.other_spend += allowed
      }
    }
  }

  audit.apply_cap(books, cap, reversed, spent.pay, spent.other_spend).figures
}
