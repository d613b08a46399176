// The reasons why a case is refused.

pub type Problem =
  | duplicate(kind: Text, id: Text)
  | unknown(kind: Text, id: Text, named_by: Text)
  | pay_not_attributed(cost: Text)
  | pay_for_outsider(cost: Text, person: Text)
  | total_too_large(of: Text)

pub fn Problem.message(self) -> Text {
  match self {
    :duplicate(kind, id) => "the {kind} '{id}' is listed twice"
    :unknown(kind, id, named_by) => "'{named_by}' names the {kind} '{id}', which isn't listed"
    :pay_not_attributed(cost) =>
      "the cost '{cost}' was paid to a company of several people, so it needs pay_for"
    :pay_for_outsider(cost, person) =>
      "the cost '{cost}' is pay for '{person}', but its payee is someone else or their company"
    :total_too_large(of) => "the total of the {of} is too large to work with"
  }
}
