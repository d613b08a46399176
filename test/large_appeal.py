#!/usr/bin/env python3
"""Plans 16 grounds over 500 disputes and 20,000 lines with $PROGRAM, in under ten seconds."""
import itertools
import json
import os
import subprocess
from decimal import Decimal

GROUNDS, DISPUTES, LINES, PEOPLE, VENDORS = 16, 500, 20_000, 5_000, 20
BUDGET = 1_500_000

# Every line is someone's pay, and nobody reaches the cap, so the grounds' gains add up.
ledger = [
    {
        "id": f"L{n}",
        "payee": f"vendor-{n % VENDORS}",
        "pay_for": f"person-{n // 4}",
        "amount": 1000,
        "local": True,
    }
    for n in range(LINES)
]

# Each ground wins back one vendor's lines, and some parts of the last vendor's.
effects = [{"disallow_payee": f"vendor-{n}"} for n in range(GROUNDS)] + [
    {"disallow_part": {"cost": f"L{n * VENDORS - 1}", "amount": n}}
    for n in range(GROUNDS, DISPUTES)
]
removed = [1000 * LINES // VENDORS] * GROUNDS + list(range(GROUNDS, DISPUTES))
gains = [Decimal(sum(removed[n::GROUNDS])) / 4 for n in range(GROUNDS)]
fees = [100_000 + 12_345 * (n * 7 % GROUNDS) for n in range(GROUNDS)]

case = {
    "production": "Large",
    "award": {
        "reserved": 100_000_000,
        "base_rate": 20,
        "minimum_spend": 1_000_000,
        "pay_cap": 40_000,
        "bonuses": [{"name": "crew", "rate": 5, "test": {"resident_pay_share": 50}}],
    },
    "advances": [],
    "people": [{"id": f"person-{n}", "role": "crew", "resident": True} for n in range(PEOPLE)],
    "vendors": [f"vendor-{n}" for n in range(VENDORS)],
    "ledger": ledger,
    "findings": [{"id": f"F{n}", "disputed": True, "effect": e} for n, e in enumerate(effects)],
}

grounds = [
    {"id": f"g{n}", "fee": fees[n], "findings": [f"F{at}" for at in range(n, DISPUTES, GROUNDS)]}
    for n in range(GROUNDS)
]
today = Decimal(1000 * LINES - sum(removed)) / 4
every_set = [s for size in range(GROUNDS + 1) for s in itertools.combinations(range(GROUNDS), size)]


def net_gain(chosen):
    return sum(gains[n] - fees[n] for n in chosen)


# With no budget, no set is skipped.
for budget in [None, BUDGET]:
    with open("large.json", "w") as file:
        json.dump({**case, "appeal": {"budget": budget, "grounds": grounds}}, file)

    command = [os.environ["PROGRAM"], "--json", "--appeal", "large.json"]
    plan = json.loads(subprocess.check_output(command, timeout=10), parse_float=Decimal)["plan"]

    affordable = [s for s in every_set if budget is None or sum(fees[n] for n in s) <= budget]
    best = max(affordable, key=net_gain)
    expected = [{"id": f"g{n}", "fee": fees[n], "at_stake": gains[n]} for n in best]
    assert plan["grounds"] == expected, plan["grounds"]
    assert plan["net_gain"] == net_gain(best) and plan["worst_award"] == today
    assert plan["if_won"]["final_award"] == today + sum(gains[n] for n in best)
