# Film Incentive After Audit

A Stet library, with a small command, that turns a film's provisional regional incentive into its
final award. It removes the costs that the auditor disallowed, caps each person's pay across them
and their companies, and retests each bonus and the minimum spend. It returns the final award, any
repayment, and the disputed findings ranked by what reversing each would be worth.

NOTES.md lists the choices made where the spec is silent. Read them before you rely on an award.

## The command

    stet build
    tmp/main examples/salt-road.json

prints

    The Salt Road

    Reserved     450,000.00
    Final award  320,512.61
    Advanced     360,000.00
    To repay      39,487.39

    Local spend            1,726,500.50
    Disallowed              -162,000.00
    Over the pay cap: ada   -140,000.00
    Qualified spend        1,424,500.50
    Earned at 22.5%          320,512.61

    Minimum spend         met   needs 1,000,000.00, has 1,424,500.50
    Resident crew +5%     lost  needs 50% of crew pay to residents, has 110,000.00 of 340,000.00
    Rural shooting +2.5%  kept  needs 2 rural days, has 2

    Disputed finding  Worth if reversed
    F3                        71,225.02  Cleo's lease began too late
    F1                        18,000.00  Stage rent after the wrap
    F4                        13,500.00  Ada owns the trailer company
    F5                             0.00  Shot inside the city limits
    All together             109,725.02

Add `--json` for JSON, and give `-` to read standard input. It exits with 1 if the case is refused,
2 for a wrong command line or a file that can't be read, and 3 if the output can't be written.

## A case
[examples/salt-road.json](examples/salt-road.json) is a whole one. Amounts and percentages have at
most two decimal places. A field marked ? may be left out, and an unknown field is refused.

| Field | What it holds |
|-|-|
| `production` | The film's name |
| `award` | `reserved`, `base_rate`, `minimum_spend`, `pay_cap` and `bonuses`? |
| `award.bonuses` | `name`, `rate` and a `test`: `{"resident_pay_share": 50}` or `{"rural_days": 10}` |
| `advances` | `id` and `amount` |
| `people`? | `id`, `role` (`crew` or `cast`) and `resident` |
| `companies`? | `id`, and the `people` who are paid through it |
| `vendors`? | The ids of all other payees |
| `shooting_days`? | `date` and `rural` |
| `ledger` | `id`, `payee`, `amount`, `local` and `pay_for`? |
| `findings` | `id`, `effect`, `disputed`? and `reason`? |

`pay_for` says whose pay a line is. It's needed if the payee is a company of several people. Use it
too when a vendor, such as a payroll service or a hotel, is paid on someone's behalf.

| A finding's `effect` | What it says |
|-|-|
| `{"disallow_cost": "L3"}` | This ledger line is disallowed. |
| `{"disallow_part": {"cost": "L7", "from": 80, "amount": 70}}` | So is the part of this one from 80 to 150. `from` is needed only if the line has several such findings. |
| `{"disallow_payee": "hotel"}` | So is every line with this payee. |
| `{"owned_by": {"vendor": "hotel", "person": "ada"}}` | This vendor's lines are this person's pay, unless they have a `pay_for`. |
| `{"not_resident": "cleo"}` | This person isn't a resident. |
| `{"not_rural": "2026-05-06"}` | This shooting day wasn't rural. |

## The library
Build a `Case` (src/case.stet), or read one from JSON, and pass it to `settle`. That returns a
`Settlement` (src/settlement.stet), or fails with a `Problem` (src/problem.stet). It does no input or
output. From a module in src/:

```stet
import json
import ./case { Case }
import ./settlement

pub fn advice(case_json: Str) -> Text {
  case = json.decode_strict<Case>(case_json)
  settled = settlement.settle(case) catch problem { return problem.message() }
  match settled.disputes.first() {
    some(best) if best.worth > 0 => "Appeal {best.finding}, which is worth {best.worth}."
    else => "Accept {settled.final_award}, unless some findings are worth more together."
  }
}
```

The ledger is added up again for each disputed finding. With 200,000 lines, 1,000 disputes take
about a second, and 10,000 about ten.

## What's proved
These hold for every case that is settled.

- The final award never exceeds the amount reserved, or the local spend that the audit allowed.
- The award is the qualified spend at the base rate plus the surviving bonuses, rounded down and
  limited to the reservation. Below the minimum spend it's nothing.
- A bonus survives exactly when the audited figures meet its test.
- After the repayment or the balance, the production has had exactly its award. It never repays
  more than it was advanced.

These hold once each payment has been matched to its person, and each finding to what it names.
That matching, in src/intake.stet, is only tested.

- All of a person's allowed local pay is added up, and the cap applies once, to the total.
- A local cent is removed once if any finding names it, however many do, and otherwise isn't.
- Each disputed finding is ranked, most valuable first, by the change in the final award if it alone
  were reversed.

## What's only tested
- The matching, the order of ties and the award with all disputes reversed are compared with a slow
  model, on random cases.
- Which cases are refused, the list of people over the cap, the JSON, the report and the exit codes
  have example tests.
- A ledger or advances whose total is over about 92 quadrillion are refused. That no later sum
  overflows, and that no lookup is out of range, is checked at run time.
