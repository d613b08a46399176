#!/usr/bin/env python3
"""Settles a ledger as large as a big feature's with the built program, $PROGRAM."""
import json
import os
import subprocess
from decimal import Decimal

PEOPLE, LINES_EACH, VENDOR_LINES, FINDINGS, DISPUTED = 2_000, 50, 100_000, 10_000, 1_000


def line(name, payee):
    return {"id": name, "payee": payee, "amount": 1000, "local": True}


# Each person gets 25,000 directly and 25,000 through a company, against a cap of 40,000.
pay = [
    line(f"pay-{person}-{n}", f"company-{person}" if n % 2 else f"person-{person}")
    for person in range(PEOPLE)
    for n in range(LINES_EACH)
]

# Finding n disallows n + 1 of its own vendor line if it's disputed, and all of it otherwise.
removed = [n + 1 if n < DISPUTED else 1000 for n in range(FINDINGS)]

# One more vendor line is found to be each person's pay, so it goes over their cap.
attributions = [
    {"id": f"P{n}", "effect": {"pay_of": {"cost": f"cost-{FINDINGS + n}", "person": f"person-{n}"}}}
    for n in range(PEOPLE)
]

case = {
    "production": "Large",
    "award": {
        "reserved": 100_000_000,
        "base_rate": 20,
        "minimum_spend": 1_000_000,
        "pay_cap": 40_000,
        "bonuses": [{"name": "crew", "rate": 5, "test": {"resident_pay_share": 50}}],
    },
    "advances": [],
    "people": [{"id": f"person-{n}", "role": "crew", "resident": n % 2 == 0} for n in range(PEOPLE)],
    "companies": [{"id": f"company-{n}", "people": [f"person-{n}"]} for n in range(PEOPLE)],
    "vendors": ["vendor"],
    "ledger": pay + [line(f"cost-{n}", "vendor") for n in range(VENDOR_LINES)],
    "findings": [
        {
            "id": f"F{n}",
            "disputed": n < DISPUTED,
            "effect": {"disallow_part": {"cost": f"cost-{n}", "amount": amount}},
        }
        for n, amount in enumerate(removed)
    ]
    + attributions,
}

with open("large.json", "w") as file:
    json.dump(case, file)

output = subprocess.check_output([os.environ["PROGRAM"], "--json", "large.json"], timeout=60)
settled = json.loads(output, parse_float=Decimal)

qualified = PEOPLE * 40_000 + (VENDOR_LINES - PEOPLE) * 1000 - sum(removed)
assert settled["final_award"] == Decimal(qualified) / 4, settled["final_award"]
assert [(dispute["finding"], dispute["worth"]) for dispute in settled["disputes"]] == [
    (f"F{n}", Decimal(n + 1) / 4) for n in reversed(range(DISPUTED))
]
