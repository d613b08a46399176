// The reasons why a case is refused.

pub type Problem =
  | duplicate(kind: Text, id: Text)
  | respelled(kind: Text, first: Text, second: Text)
  | unknown(kind: Text, id: Text, named_by: Text)
  | not_a_person(id: Text, listed_as: Text, named_by: Text)
  | not_a_vendor(id: Text, listed_as: Text, named_by: Text)
  | pay_not_attributed(cost: Text)
  | pay_for_outsider(cost: Text, person: Text)
  | refund_too_large(cost: Text)
  | refund_outside_cost(cost: Text)
  | refund_not_placed(cost: Text, needs_refunded_from: Bool, findings_with_no_from: List<Text>)
  | part_outside_cost(finding: Text, cost: Text)
  | part_not_placed(finding: Text, cost: Text)
  | payee_not_paid(finding: Text, payee: Text)
  | two_owners(vendor: Text)
  | two_earners(cost: Text)
  | pay_and_not_pay(cost: Text)
  | two_roles(person: Text)
  | total_too_large(of: Text)
  | empty_ground(ground: Text)
  | not_disputed(finding: Text, ground: Text)
  | ground_id_taken(ground: Text)
  | too_many_grounds(count: Int, limit: Int)  // This refuses only a plan.

pub fn Problem.message(self) -> Text {
  match self {
    :duplicate(kind, id) => "the {kind} '{id}' is listed twice"
    :respelled(kind, first, second) => "the {kind} '{first}' is listed again as '{second}'"
    :unknown(kind, id, named_by) => "'{named_by}' names the {kind} '{id}', which isn't listed"
    :not_a_person(id, listed_as, named_by) =>
      "'{named_by}' names the person '{id}', but '{id}' is a {listed_as}"
    :not_a_vendor(id, listed_as, named_by) =>
      "'{named_by}' names the vendor '{id}', but '{id}' is a {listed_as}, "
        + "and owned_by is only for vendors"
    :pay_not_attributed(cost) =>
      "the cost '{cost}' was paid to a company of several people, so it needs pay_for"
    :pay_for_outsider(cost, person) =>
      "the cost '{cost}' is pay for '{person}', but its payee is someone else or their company"
    :refund_too_large(cost) => "the cost '{cost}' has a refund of more than its amount"
    :refund_outside_cost(cost) => "the refund goes past the end of the cost '{cost}'"
    :refund_not_placed(cost, needs_refunded_from, findings_with_no_from) => {
      var missing = findings_with_no_from.map(finding => "'{finding}' needs a from")
      if needs_refunded_from { missing.insert(0, "it needs a refunded_from") }
      "the cost '{cost}' has a partial refund and a disallowed part, so {missing.join(" and ")}; "
        + "the same money must overlap, and separate money mustn't"
    }
    :part_outside_cost(finding, cost) =>
      "the finding '{finding}' goes past the end of the cost '{cost}'"
    :part_not_placed(finding, cost) =>
      "several findings disallow parts of the cost '{cost}', so '{finding}' needs a from"
    :payee_not_paid(finding, payee) =>
      "'{finding}' disallows the payee '{payee}', but no ledger line has that payee, "
        + "and lines paid on someone's behalf need disallow_cost"
    :two_owners(vendor) => "the findings give the vendor '{vendor}' two different owners"
    :two_earners(cost) => "the findings make the cost '{cost}' the pay of two different people"
    :pay_and_not_pay(cost) => "the findings make the cost '{cost}' both someone's pay and nobody's"
    :two_roles(person) => "the findings give the person '{person}' two different roles"
    :total_too_large(of) => "the total of the {of} is too large to work with"
    :empty_ground(ground) => "the ground '{ground}' has no findings"
    :not_disputed(finding, ground) =>
      "the ground '{ground}' names the finding '{finding}', which isn't disputed"
    :ground_id_taken(ground) =>
      "the ground '{ground}' has the id of a disputed finding that's a ground by itself, "
        + "since no ground names it"
    :too_many_grounds(count, limit) =>
      "there are {count} grounds, and a plan can weigh at most {limit}, "
        + "but findings can be grouped into one ground under appeal.grounds"
  }
}
