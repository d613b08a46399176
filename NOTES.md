# Notes

## Open questions
None.

## Rules that must always hold
1. The final award never exceeds the amount reserved.
2. Each ledger line is at most one person's pay, and a person's cap applies once, across every way
   they were paid. The auditor has the last word on whose pay a line is, on what's nobody's pay and
   on a person's role, and every award follows such a finding until it's reversed. Only a finding
   that a line is someone else's pay, or nobody's, takes it out of a cap.
3. A bonus survives only if the audited figures meet its test, and nothing is awarded below the
   minimum spend.
4. A cent that's refunded, disallowed or both never qualifies. It comes off once, however many
   findings name it.
5. Once the repayment or the balance is paid, the production has had exactly its final award. It
   never repays more than it was advanced.
6. A disputed finding is worth just what the final award would change by if it alone were reversed,
   and the most valuable comes first.
7. No award comes from a case that lists a bonus, a payee, a ledger line or an advance twice, under
   names or ids that README.md calls the same.
8. A case is refused only for a reason given here or in README.md. Every other case is settled.
9. The plan's fees are within the budget, and no set of grounds within the budget has a greater net
   gain. Every award in the plan is just what settling the case without those findings gives.
10. A valid `appeal` never changes the settlement. Its fees are never production spend.

## Other rules

### The award
- The resident crew bonus is tested by pay, not by head count: residents' share of the crew's local
  pay, after disallowances, refunds and caps. With no crew pay at all, the test isn't met. Cast are
  capped, but are outside this test. So a refund of a non-resident's pay can win the bonus, and
  restoring such pay can lose it, which makes that dispute worth less than nothing.
- The rural bonus is tested by a number of rural shooting days, not a share of them.
- The minimum spend is tested against the qualified spend, after refunds, disallowances and caps.
- A figure that equals its threshold meets it, and one that's a cent short doesn't.
- A cost that isn't local doesn't use up a pay cap, and a finding against it changes no award.
- Disallowances and refunds come before the cap, so losing pay that was over the cap costs nothing.
- A `disallow_part` is measured against what was first paid, whatever was refunded.
- Reversing a finding never restores refunded money. It can move cents from `disallowed` to
  `refunded`, so a plan's `if_won` may have a greater `refunded` than today's settlement.
- A company may name the same person twice, and they count as one.

### Refusals
- A case is refused if an id or a date is listed twice, or is named but not listed.
- A payee that's named in the wrong place refuses the case, and the refusal says what kind of payee
  it is: a company or a vendor where a person belongs, or a person or a company as `owned_by`'s
  vendor.
- A case is also refused if a part goes past the end of its cost, if findings give a vendor two
  owners, or if `pay_for` names someone who isn't the person paid or one of the company's people.
- If a `pay_for` names someone other than the vendor's owner, and the line really is theirs, such as
  their room at the owner's hotel, it has to be listed under a second vendor id.
- The refusal of a refund that's too large, or goes past the end of its line, names the line by its
  id. Even a refund of 0 can't start past the end.
- Even a part of 0, or of the whole line, needs a partial refund on its line to be placed.
- Whether or not a plan is asked for, a case is refused if a ground has no findings, names one
  that's unlisted or undisputed, or has a blank id or another ground's id. That includes the grounds
  that are findings by themselves. The refusal names the ground, by its position if its id is blank.

### Plans
- Grounds may share a finding, and it's reversed if any of them is won. A finding that a ground
  names twice counts once, so it doesn't share that ground with itself.
- A disputed finding that's a ground by itself gives that ground its id. These come after the listed
  grounds, in the auditor's order.
- Fees have no limit on their total. A set whose fees are too large to add up costs more than any
  award, so it's never the plan.
- The limit of 16 grounds counts even those that the budget rules out. A case that's over it still
  settles.
- The report's warnings of single findings follow its warning of a partial win, even if they give
  the same award.
- The report calls a bonus won back or lost by the bonus's test alone, even if the reservation or
  the minimum spend hides the difference.
