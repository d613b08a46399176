# Reviews

## 2027-01-09, at 2494194
**No bug found.** Some gaps that README.md or NOTES.md name can move real money, and are listed
below for the owner.

### What was tried
- 6,000 random cases through the built command, against a separately written model. They mixed
  refunds, overlapping parts, caps, every kind of finding, ties, shared grounds and budgets, with
  amounts from a cent to hundreds of billions. The awards, disputes and plans agreed, in the JSON
  and in the report.
- About 100 odd inputs: exponents, huge numbers, nulls, bad dates, repeated or misspelled keys, two
  effects in one finding, other encodings, control characters, and a file cut short or doubled. Each
  was read rightly or refused. Also a link, a pipe, closed streams and a full disk.
- README.md's library example from another project, and reading back the JSON of a case, a
  settlement and a plan.
- A million lines, 10,000 disputes on 200,000 lines, and plans of 16 grounds on many kinds of
  ledger.

### For the owner to decide
Each starts from examples/salt-road.json, whose award is 320,512.61. None gives a warning.

1. **Money that's both refunded and disallowed can come off twice.** Say that the auditor disallows
   20,000 of L8 because the hotel returned it, and the ledger has `"refunded": 20000` too. Either
   alone gives 316,012.61, and both give 311,512.61. With a minimum spend of 1,400,000, which either
   alone would meet, the award is 0.00 and all 360,000.00 is to be repaid. This is NOTES.md's first
   open question. Should a case be able to say that they're the same money?
2. **No finding can correct a person's role, or say that a line is nobody's pay.** List dev, a
   non-resident, as `cast`, and Resident crew is kept, for 391,737.63. Put `"pay_for": "ben"` on the
   hotel bill L8, and it's kept too, for 385,000.00. A `pay_of` can only give that line to another
   person. So the auditor has to edit the case, and the correction can't be disputed.
3. **Grouping findings can hide the warning about a partial win.** Add a disputed F7 that disallows
   L6. The plan warns that a partial win could cut 353,237.63 to 320,512.61. Put F3 and F7 in one
   ground, and the warning goes, though winning F7 alone still gives 320,512.61. That's right if a
   ground is won or lost whole. But a case with over 16 grounds is told to group its findings,
   whether or not they're one argument.
4. **A line or an advance that's listed again under a retyped id counts twice.** A copy of L7 called
   `"L7 "` gives 450,000.00, and escapes F1 and F2. A copy of A1 called `a1` raises the repayment
   from 39,487.39 to 239,487.39. Only payees and bonuses are checked for spaces and capitals.
5. **Names that print alike can be different.** Split ada's L1 and L2 between two people called
   `Zoë`, one with a combining accent, or between `ada` and `ada` with a no-break space after it.
   She gets two caps, for 352,012.61. A second `Rural shooting` with a no-break space is paid again,
   for 356,125.12. An earlier ticket set this limit.
6. **Paying a non-resident elsewhere wins the bonus.** Mark L6 as not local, and the award is
   353,237.63. An earlier ticket confirmed this rule.
7. **A refund on a wholly disallowed line isn't shown.** Refund all 12,000 of L3, and `refunded` is
   0.00, with no `Refunded` row. The award is right. This is NOTES.md's second open question.

Disputes that disallow a payee took up to three times as long as README.md's figures, on four cores.
10,000 on 200,000 lines took 20 s, and 2,000 repeats on 2,000 lines took 26 s. A plan with 500
repeats on a payee of 20,000 lines took about 20 s, where its ticket asked for under ten. Settling
such cases was as slow before there were refunds.

## 2027-01-09, a second review, at e82ccdb
**No bug found.** This one looked where the first didn't. Five more gaps are listed for the owner,
numbered on from the first seven.

### What was tried
- 4,000 random cases with ledgers and fees up to the limit of 92 quadrillion, against a new model.
  Keys were shuffled, amounts were spelled four ways, and ids and reasons held quotes, backslashes,
  JSON punctuation, control characters and emoji. The settlements and plans agreed, as did the
  report's award, worths and warning.
- 1,432 single changes to a case's shape: a key dropped, an unknown key added or a value of the
  wrong type, at every place. Only optional fields could be left out. An amount or a percentage in
  quotes is accepted, and read rightly.
- About 100 more odd inputs, such as numbers that would wrap around, other ways to write a date, a
  key repeated by an escape, a million nested brackets and 100,000 bonuses.
- Odd command lines and file names, the program piped into itself, slow and non-blocking pipes, one
  core, and another locale and time zone.
- The library from another project: a case built by hand, 64 plans asked for in parallel, and a rate
  edited to take the total over 100%, which panics as README.md says.
- Plans of 16 grounds over many more findings than the ticket's 500. On 20,000 lines, 10,000
  disputes took under 3 s. On 200,000 lines, 50,000 disputes took 48 s to settle and 70 s to plan,
  which is in line with README.md's figures.

### For the owner to decide
Each starts from examples/salt-road.json, whose award is 320,512.61. No award here has a warning.

8. **Pay through a payroll service is nobody's unless the line has `pay_for`.** Pay L6 to a new
   vendor `payroll`, and dev leaves the crew test, for 391,737.63. Do that with L2, and it leaves
   ada's cap, for 352,012.61. A `pay_of` mends either, but it can't divide a line. Make L4 to L6 one
   payroll invoice of 340,000, and F3 is worth 0.00, not 71,225.02. Giving that line to ben makes
   the award 366,987.63, and giving it to two people is refused. Should a vendor that only passes on
   pay need `pay_for`, as a shared company does?
9. **Disallowing a person misses what was paid for them.** `{"disallow_payee": "ben"}` gives
   295,762.61. If his L4 went to `payroll` with `"pay_for": "ben"`, the same finding matches no
   line, and the award stays 320,512.61. Disallowing `ada` costs only 2,250.00, since her companies'
   lines nearly fill her cap again. That's the rule as written, but no finding can disallow all of a
   person's pay, and the report doesn't say when a finding matches nothing.
10. **Two separate parts of a line are merged if both say `"from": 0`.** Disallow 10,000 and 8,000
    of L8, for two different stays. The refusal says only that the finding "needs a from". With 0
    for both, just 10,000 comes off, for 318,262.61. With the second from 10,000, it's 316,462.61.
    An auditor's parts have no natural positions, and the refusal doesn't say that separate ones
    mustn't overlap.
11. **The plan's warning leaves out the fees.** With one ground, `cleo` (F3, fee 78,225.01), the
    plan includes it, to gain one cent. Losing the appeal leaves the production 78,225.01 worse off
    than not appealing, and there's no warning, since the worst award is today's. The fee and the
    stake are both shown, and an earlier ticket set this rule.
12. **A company that's listed under a stand-in can't be traced by one finding.** List `ada-inc` as
    the company of a new cast member, `ann`, and the award is 352,012.61. An `owned_by` on it is
    refused, as an earlier ticket asked. The auditor needs a `pay_of` for each of its lines, and
    each is then a separate dispute.
