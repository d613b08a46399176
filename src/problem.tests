test "each message says what's wrong, and where" {
  expect Problem.duplicate("cost", "L1").message() == "the cost 'L1' is listed twice"
  expect Problem.pay_not_attributed("L1").message()
    == "the cost 'L1' was paid to a company of several people, so it needs pay_for"
  expect Problem.pay_for_outsider("L1", "cy").message()
    == "the cost 'L1' is pay for 'cy', but its payee is someone else or their company"
  expect Problem.part_outside_cost("F1", "L1").message()
    == "the finding 'F1' goes past the end of the cost 'L1'"
  expect Problem.two_owners("hotel").message()
    == "the findings give the vendor 'hotel' two different owners"
  expect Problem.total_too_large("ledger").message()
    == "the total of the ledger is too large to work with"
}
