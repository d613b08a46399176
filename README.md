# Film Incentive After Audit

A regional film commission promises a production a percentage of its local spending, with bonuses
for resident crew and rural shooting days. Then an auditor goes through the books. This Stet
library works out the final award, for the commission or the production, and comes with a small
command that drives it.

It removes refunds and the costs that the auditor disallowed, caps each person's pay across them and
their companies, and retests each bonus and the minimum spend. It returns the final award, any
repayment, and the disputed findings ranked by what reversing each would be worth. Those findings
count in the award until they're reversed. It can also plan the best appeal.

Before you rely on an award, read [the limits](#limits) below, and [NOTES.md](NOTES.md), which has
the rules that the spec and this page leave out.

## Settling a case
A case is one JSON file that holds the promised award, the advances, the ledger and the auditor's
findings. From the top of this project, build the command and give it the example:

    stet build
    tmp/main examples/salt-road.json

It prints this report:

    The Salt Road

    Reserved     450,000.00
    Final award  320,512.61
    Advanced     360,000.00
    To repay      39,487.39

    Local spend            1,726,500.50
    Disallowed              -162,000.00
    Over the pay cap: ada   -140,000.00
    Qualified spend        1,424,500.50
    Earned at 22.5%          320,512.61

    Minimum spend         met   needs 1,000,000.00, has 1,424,500.50
    Resident crew +5%     lost  needs 50% of crew pay to residents, has 110,000.00 of 340,000.00
    Rural shooting +2.5%  kept  needs 2 rural days, has 2

    Disputed finding  Worth if reversed
    F3                        71,225.02  Cleo's lease began too late
    F1                        18,000.00  Stage rent after the wrap
    F4                        13,500.00  Ada owns the trailer company
    F5                             0.00  Shot inside the city limits
    All together             109,725.02

Add `--json` for [JSON](examples/salt-road.settled.json), and give `-` to read standard input. The
command exits with 1 if the case or its plan is refused, 2 for a wrong command line or a file that
can't be read, and 3 if the output can't be written.

## Planning an appeal
The ranking can mislead, since some findings only matter together, some are better left standing,
and appeals cost money. A ground is one argument, with a fee, and winning it reverses all of its
findings. `--appeal` tries every set of grounds within the budget, and follows the report with the
one that gains the most after its fees.

    tmp/main examples/salt-road.json --appeal

After the report above, it prints this plan:

    Ground to appeal   Fee   At stake  Findings
    F1                0.00  22,000.00  F1
    F3                0.00  78,225.02  F3
    F4                0.00  16,500.00  F4

    Award if won  430,237.63
    Fees                0.00
    Net gain      109,725.02
    Still due      70,237.63

    Resident crew +5%  would be won back

The plan also says if a bonus would be lost or the minimum spend met again, and warns if a partial
win could leave less than today's award. It warns too of each finding that's worth less than 0 and
shares a chosen ground with another, with the award if it alone is won.

A case may list its grounds, and each disputed finding that none of them names is a free ground by
itself. To try that, add this to the example, just after its `production` line:

    "appeal": {
      "budget": 10000,
      "grounds": [{"id": "people", "findings": ["F3", "F4"], "fee": 6000}]
    },

The plan is then `people` and F1, for a net gain of 103,725.02.

With both `--appeal` and `--json`, the command prints `{"settlement": …, "plan": …}`.

| A plan's field | What it holds |
|-|-|
| `grounds` | Those chosen, in their order, each with its `id`, `fee` and `at_stake`: how far the award falls if it's lost and the others are won |
| `fees` | What they cost in all |
| `net_gain` | The award if they're won, less today's award and the fees |
| `worst_award` | The lowest award if any number of them are won, from none to all. Fees aren't taken off |
| `if_won` | The settlement of the case without their findings, and without its `appeal` |

## Writing a case
[examples/salt-road.json](examples/salt-road.json) is a whole case. Amounts and percentages have at
most two decimal places. A field marked ? may be left out, and an unknown field is refused.

| Field | What it holds |
|-|-|
| `production` | The film's name |
| `award` | `reserved`, `base_rate`, `minimum_spend`, `pay_cap` and `bonuses`? |
| `award.bonuses` | `name`, `rate` and a `test`: `{"resident_pay_share": 50}` or `{"rural_days": 10}` |
| `advances` | `id` and `amount` |
| `people`? | `id`, `role` (`crew` or `cast`) and `resident` |
| `companies`? | `id`, and the `people` who are paid through it |
| `vendors`? | The ids of all other payees |
| `shooting_days`? | `date` and `rural` |
| `ledger` | `id`, `payee`, `amount`, `local`, `pay_for`?, `refunded`? and `refunded_from`? (the last two are 0 if they're left out) |
| `findings` | `id`, `effect`, `disputed`? and `reason`? |
| `appeal`? | `budget`? (no limit if it's left out) and `grounds`? |
| `appeal.grounds` | `id`, the ids of its `findings`, and `fee`? (0 if it's left out) |

### Pay
`pay_for` says whose pay a line is. It's needed if the payee is a company of several people. Use it
too when a vendor, such as a payroll service or a hotel, is paid on someone's behalf. If the auditor
finds that a person owns the vendor, it can name only them.

### Refunds
`amount` is what was first paid, and `refunded` is how much of that came back, up to all of it:

    {"id": "L8", "payee": "hotel", "amount": 164500.50, "local": true, "refunded": 20000}

Refunded money doesn't qualify. If the line is someone's pay, it comes off before their cap and the
resident crew test. On a line that isn't local it changes nothing, but on any line, a refund that
goes past the end refuses the case. The settlement's `local_spend` is what was first paid, and its
`refunded` is the total that's taken off that for refunds. Unless it's 0, the report shows it in a
row `Refunded`, under `Local spend`.

`refunded_from` says where in the line the refund starts, as a part's `from` does. Cents that are
both refunded and disallowed come off once, and count as `disallowed`. So if only some of a line
came back, and a `disallow_part` names it, the line needs `refunded_from` and each such finding
needs `from`, whether or not the line is local. Place them so that the same money overlaps, and
separate money doesn't.

### Ids and names
A case is refused if two bonuses have the same name, if two ledger lines or two advances have the
same id, or if two ids among its people, companies and vendors are the same. Bonuses may share a
test. "The same" means equal once spaces (U+0020) are dropped and A to Z are read as a to z. Other
ids, and every mention of an id, are compared exactly.

### Findings
Each finding has one of these effects.

| A finding's `effect` | What it says |
|-|-|
| `{"disallow_cost": "L3"}` | This ledger line is disallowed. |
| `{"disallow_part": {"cost": "L7", "from": 80, "amount": 70}}` | So is the part of this one from 80 to 150. `from` is needed only if the line has several such findings, or a partial refund. |
| `{"disallow_payee": "hotel"}` | So is every line with this payee. |
| `{"owned_by": {"vendor": "hotel", "person": "ada"}}` | This vendor is this person's company, so its lines are their pay. |
| `{"pay_of": {"cost": "L2", "person": "ada"}}` | All of this ledger line is this person's pay, and nobody else's. |
| `{"not_pay": "L8"}` | This ledger line is nobody's pay. |
| `{"role_of": {"person": "dev", "role": "crew"}}` | This person is `crew`, or `cast`, however they're listed. |
| `{"not_resident": "cleo"}` | This person isn't a resident. |
| `{"not_rural": "2026-05-06"}` | This shooting day wasn't rural. |

`disallow_payee` goes only by a line's `payee`. It never reaches a person's company, or lines that
were paid to someone else on their behalf, so those need findings of their own. If its payee has no
ledger line, local or not, the case is refused.

`pay_of` can give any line to any listed person, for the cap and the resident crew test. It beats
the line's payee, its `pay_for` and an `owned_by` on its vendor, and if it's reversed, they decide
again. It changes nothing else: `disallow_payee` still goes by the payee, a line that isn't local
still counts for nothing, and a missing or wrong `pay_for` is still refused. It may be repeated, but
a case is refused if two of these findings give one line to different people, even if one is
disputed.

`not_pay` likewise beats the payee, a `pay_for` and an `owned_by`, and makes any line ordinary
spend, outside every cap and the resident crew test. `role_of` decides only whether a person is in
that test. Neither excuses a refusal, and each may be disputed or repeated. A case is refused if a
line has both a `not_pay` and a `pay_of`, or if findings give a person two roles, even if one is
disputed.

## Using the library
Build a `Case` (src/case.stet), or read one from JSON, and pass it to `settle`. That returns a
`Settlement` (src/settlement.stet), or fails with a `Problem` (src/problem.stet). `plan_appeal`
takes the same `Case`, and returns a `Plan` (src/appeal.stet) or fails likewise. Neither does any
input or output. Add the library to your project with `stet add FOLDER film/incentive`, and import
those names from incentive.stet:

```stet
import json
import film/incentive { Case }

pub fn advice(case_json: Str) -> Text {
  case = json.decode_strict<Case>(case_json)
  settled = incentive.settle(case) catch problem { return problem.message() }
  match settled.disputes.first() {
    some(best) if best.worth > 0 => "Appeal {best.finding}, which is worth {best.worth}."
    else => "Accept {settled.final_award}, unless some findings are worth more together."
  }
}
```

## What's proved
These hold for `settle`, on every `Case`. The claims are in src/settlement.stet, and the rules that
they refer to are in src/validity.stet, src/rules.stet, src/award.stet and src/disputes.stet.

- A case is settled exactly when it's valid, and otherwise refused. Valid means that it breaks none
  of the rules here and in NOTES.md on ids, names, dates, `pay_for`, `pay_of`, `not_pay`, roles,
  refunds, parts, disallowed payees, owners and grounds, and that its totals are within
  [the limits](#limits).
- Settling always ends, and never overflows or panics, unless memory runs out.
- The final award never exceeds the amount reserved, or the local spend less what's disallowed and
  refunded.
- A person's allowed local pay is added up after refunds, whether it went to them, their company, a
  vendor that they're found to own or a vendor on their behalf. A line that a `pay_of` names is the
  pay of that finding's person instead, and one that a `not_pay` names is nobody's. The cap applies
  once, to the total. Just those who are over it are listed, with the right amounts.
- A local cent is disallowed once if any finding names it, however many do, and otherwise isn't.
- `refunded` is the total of the local cents that came back and that no finding names.
- The refunded, disallowed, over-cap and qualified amounts add up to the local spend.
- A bonus survives exactly when the audited figures meet its test. A person counts as a resident,
  and a day as rural, only if the case says so and no finding says otherwise. A person's role is the
  one that a `role_of` gives, or else the listed one.
- No settlement has two bonuses with the same name.
- The rate is the base rate plus the surviving bonuses. What's earned is the qualified spend at that
  rate, rounded down, or nothing below the minimum spend. The award is that or the reservation,
  whichever is less.
- After the repayment or the balance, the production has had exactly its award. It never repays
  more than it was advanced.
- Each disputed finding is listed once, and is worth what the award would change by without it. The
  most valuable is first, and equals stay in the auditor's order. The award with all reversed is the
  award without any disputed finding.

These hold for `plan_appeal`. The claims are in src/appeal.stet, and their rules are in
src/appeal_rules.stet.

- A plan is made exactly when the case is valid and has at most 16 grounds in all. Planning always
  ends, and never overflows or panics, unless memory runs out.
- The plan's fees are within the budget, and no set of grounds within the budget has a greater net
  gain. Ties go to the lowest fees, then the fewest grounds, then the earliest ground that differs.
- The plan lists just the chosen grounds, in order. Its stakes and net gain come from the awards
  that the rules above give when grounds are won.
- The worst award is the lowest that winning all, some or none of the chosen grounds gives.
- `if_won` is what `settle` returns for the case without the plan's findings and its `appeal`.

As a check on the rules themselves, src/harms.stet proves that:

- Repeating a finding doesn't change the award. (A repeated part with no `from` is refused.)
- No ledger line is two people's pay.
- If a `pay_of` says whose pay a line is, it's theirs and nobody else's. While a `not_pay` stands,
  its line is nobody's. Neither finding changes any line's allowed amount, or another line's person.
- While a `role_of` stands, its person has that role, however they're listed. It changes no line's
  allowed amount or person, nobody's residency and nobody else's role.
- No settled case has two people, companies or vendors whose ids are the same, nor two such ledger
  lines or advances.
- A line comes under a person's cap if it's paid to them, to a company that's theirs alone or to a
  vendor that they're found to own, or if its `pay_for` names them. Only a `pay_of` or a
  `not_pay` can take it out.
- If the whole ledger is one person's pay, no more than one cap qualifies, however it's spread over
  them, such companies and vendors, and lines that a `pay_of` gives them, unless a finding takes a
  line from them.
- In a settled case, every finding that disallows a cost, a part or a payee matches a ledger line.
- If every line is disallowed, by its id or its payee, the award is nothing.
- Whichever findings stand, a local line counts for just those of its cents that are neither
  refunded nor disallowed, before any cap. Neither the qualified spend nor the award is more than
  what was paid locally and didn't come back.
- Where `refunded_from` may be left out, the refund takes the same amount off wherever it starts.
- `refunded` is never more than came back on local lines, so with no refunds it's 0.
- A valid `appeal` changes nothing in the settlement.
- Every disputed finding is in some ground, and no set of grounds reverses an undisputed one.
- Winning a plan leaves at least today's award after its fees, and each of its grounds has more at
  stake than its fee. Those fees add up to the plan's.
- The worst award is never more than today's, or than the award if won.

The proofs begin at a `Case` and end at a `Settlement` or a `Plan`. They take Stet's own library on
trust, including its threads, and they can't tell whether the case is true.

## What's only tested
- Randomly spoiled cases test that the reason given for a refusal is true of the case. Examples test
  its wording, and which fault is named when there are several.
- Reading and writing JSON are tested on examples and random cases, and reading on damaged input
  too.
- Examples test the exit codes and the report, with its `Refunded` row and the plan's warnings and
  changed bonuses. The plan's warnings are also tested on random cases, against settling each again
  without one of its findings.
- Cases that were worked by hand test that the proved rules mean what this page and NOTES.md say.
  Every field of a settlement and a plan is also compared with a slow model, on random cases.
- A script calls the library from another project.
- A script settles a ledger of 200,000 lines, and another plans 16 grounds over 500 disputes and
  20,000 lines within ten seconds. No limit on time or memory is proved.

## What's checked at run time
A `Case` can't hold a negative amount or number of days, a percentage outside 0 to 100, rates that
add up to over 100%, a blank id or a company of nobody. JSON that has one is refused as it's read.
Stet code that tries to build one doesn't compile, or panics.

## Limits

### What a case is trusted on
- Names that print alike can be different. Only plain spaces and the capitals A to Z are ignored, so
  a no-break space, a tab, a hyphen, a combining accent or `É` for `é` makes another name.
- Anything that's listed under two different ids or names counts twice. `ada` and `ada-b` get two
  caps, a bonus with two names is paid twice, and a line that's both `L7` and `L-7` qualifies twice.
- Pay through a payroll service is nobody's unless its line has `pay_for` or a `pay_of`, so it's
  outside every cap and the resident crew test. One line can't be divided between people, so list
  each person's pay on a line of its own.
- A person's `role` is believed until a `role_of` corrects it. So is a line's `pay_for` on a shared
  company, or on a vendor with no known owner, until a `pay_of` or a `not_pay` does. Either can win
  the resident crew bonus.
- If a company is listed under a stand-in, and not its real owner, the auditor needs a `pay_of` for
  each of its lines, since `owned_by` is only for vendors. Each of those is disputed separately.
- The resident crew test doesn't see pay that isn't local, since the commission judges only what's
  spent in its region. So paying non-resident crew elsewhere can win the bonus.
- Where a refund or a part starts is believed. The same money comes off twice if it's placed apart,
  and separate money comes off once if it's placed together. So two separate parts that both start
  at 0 overlap, and only the larger comes off. Start the second where the first ends.

### What isn't warned of
- If a disallowed person has a line of their own, nothing warns of others that were paid on their
  behalf. Nor does anything warn of another kind of finding that changes nothing, such as an
  `owned_by` on a vendor with no lines.
- A plan takes each ground as won or lost whole. Winning only some of a ground's findings can leave
  less than the worst award. The report warns of those that do harm alone, but not of those that do
  it only together.
- The plan's warnings leave out the fees. A production that loses its appeal is worse off by those,
  even if there's no warning.

### Size and time
- A plan is refused if there are more than 16 grounds in all, so group their findings.
- A case is refused if its ledger, or its advances, total more than about 92 quadrillion.
- The ledger is added up again for each disputed finding. With 200,000 lines, 1,000 disputes take
  about a second, and 10,000 about ten.
- A finding that disallows a payee is copied to each of that payee's lines, so don't repeat it for
  every line. With 5,000 repeats on 5,000 lines, a case needs 600 MB, and 2,000 disputed repeats on
  2,000 lines take about ten seconds.
- A plan uses all of the machine's cores. On four, 16 grounds over 500 disputes and 20,000 lines
  take about half a second with 2,000 people, and under two seconds with 20,000. If hundreds of
  those disputes repeat one finding on a payee, they take about seven seconds.
- Disputes that disallow a payee can take about three times as long as these figures.
