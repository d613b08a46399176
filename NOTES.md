# Notes

## Open questions
None.

## Rules that must always hold
1. The final award never exceeds the amount reserved.
2. A person's pay cap applies once, across every way they were paid.
3. A bonus survives only if the audited figures meet its test, and nothing is awarded below the
   minimum spend.
4. Each disallowed cent is removed once, however many findings name it. A local cent that's
   refunded, disallowed or both never qualifies, and comes off once.
5. Once the repayment or the balance is paid, the production has had exactly its final award. It
   never repays more than it was advanced.
6. A disputed finding is worth just what the final award would change by if it alone were reversed,
   and the most valuable comes first.
7. A case is refused only for a reason given here or in README.md. Every other case is settled.
8. No award comes from a case that lists a bonus, a payee, a ledger line or an advance twice, under
   names or ids that README.md calls the same.
9. Each ledger line is at most one person's pay. If the auditor says whose, it's theirs, and their
   cap applies once. Only that finding, or one that the line is nobody's pay, takes a payment out of
   the cap that it's otherwise under.
10. No set of grounds within the budget has a greater net gain than the plan, and the plan's fees
    are within the budget.
11. Every award in a plan is just what settling the case without those findings gives.
12. A valid `appeal` never changes the settlement. Its fees are never production spend.
13. Money that came back never counts as qualified spend.
14. A case with no refunds shows no sign of them in its report, and none in its JSON but a
    `refunded` of 0.
15. If the auditor gives a person's role, or says that a line is nobody's pay, every award follows
    that until it's reversed.

## Other rules
- The resident crew bonus is tested by pay, not by head count: residents' share of the crew's local
  pay, after disallowances, refunds and caps. Cast are capped, but are outside this test. So
  restoring a non-resident's pay can lose the bonus, and a dispute can be worth less than nothing.
  Likewise a refund of a non-resident's pay can win the bonus, and raise the award.
- The rural bonus is tested by a number of rural shooting days, not a share of them.
- A bonus pays on all qualified spend, not just residents' pay or rural costs.
- The minimum spend is tested after refunds and pay caps. A cent short means no award.
- The rates are added up and applied once, and the award is rounded down to a cent.
- A figure that equals its threshold meets it.
- With no crew pay at all, the resident crew test isn't met.
- The base rate and the bonuses together can't be over 100%.
- A cost that isn't local never qualifies. It doesn't use up a pay cap or count in the crew's pay,
  and a finding against it or a refund on it changes nothing.
- Disallowances and refunds come before the cap, so losing pay that was over the cap costs nothing.
- A disputed finding counts in the final award. Disputes of equal worth stay in the auditor's order.
- Disallowing a person as a payee doesn't disallow their company.
- A case is refused if an id or a date is listed twice, or is named but not listed.
- A payee that's named in the wrong place refuses the case, and the refusal says what kind of payee
  it is: a company or a vendor where a person belongs, or a person or a company as `owned_by`'s
  vendor.
- A case is also refused if a part goes past the end of its cost, if findings give a vendor two
  owners, or if `pay_for` names someone who isn't the person paid or one of the company's people.
- If several findings name parts of one cost, each has to say where its part starts, since their
  amounts can't tell us whether they mean the same cents. Otherwise the case is refused.
- A payment to a company of several people has to say whose pay it is. It isn't divided by
  shareholding.
- If the auditor finds that a person owns a vendor, a `pay_for` on its lines that names anyone else
  refuses the case. If the line really is the other's, such as their room at the owner's hotel, list
  it under a second vendor id.
- A refund goes on the line that it refunds, since a negative amount is refused. The refusal of a
  refund that's too large, or goes past the end of its line, names the line by its id. Even a refund
  of 0 can't start past the end.
- A `disallow_part` is measured against what was first paid, whatever was refunded. Even a part of
  0, or of the whole line, needs a partial refund on its line to be placed.
- Reversing a finding never restores refunded money. It can move cents from `disallowed` to
  `refunded`, so a plan's `if_won` may have a greater `refunded` than today's settlement.
- A company may name the same person twice, and they count as one.
- Winning a ground reverses all of its findings. Grounds may share a finding, and it's reversed if
  any of them is won. A finding named twice in a ground counts once.
- Each disputed finding that no ground names is a ground by itself, with the finding's id and no
  fee. These come after the listed grounds, in the auditor's order.
- Whether or not a plan is asked for, a case is refused if a ground has no findings, names one
  that's unlisted or undisputed, or has a blank id or another ground's id. That includes the grounds
  that are findings by themselves. The refusal names the ground, by its position if its id is blank.
- A set of grounds' net gain is the final award without its findings, less today's award, less its
  fees. Among sets of equal net gain, the plan has the lowest fees, then the fewest grounds, then
  the earliest ground on which they differ.
- Fees have no limit on their total. A set whose fees are too large to add up costs more than any
  award, so it's never the plan.
- With more than 16 grounds in all, the plan is refused, even if the budget rules some of them out.
  The case still settles.
- The report warns of a partial win only if the plan's worst award is less than today's. Warnings of
  single findings follow that one, even if they give the same award. A finding that a ground names
  twice doesn't share that ground with itself.
- The report calls a bonus won back or lost by the bonus's test alone, even if the reservation or
  the minimum spend hides the difference.
