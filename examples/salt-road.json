{
  "production": "The Salt Road",
  "award": {
    "reserved": 450000,
    "base_rate": 20,
    "minimum_spend": 1000000,
    "pay_cap": 250000,
    "bonuses": [
      {"name": "Resident crew", "rate": 5, "test": {"resident_pay_share": 50}},
      {"name": "Rural shooting", "rate": 2.5, "test": {"rural_days": 2}}
    ]
  },
  "advances": [{"id": "A1", "amount": 200000}, {"id": "A2", "amount": 160000}],
  "people": [
    {"id": "ada", "role": "cast", "resident": false},
    {"id": "ben", "role": "crew", "resident": true},
    {"id": "cleo", "role": "crew", "resident": true},
    {"id": "dev", "role": "crew", "resident": false}
  ],
  "companies": [{"id": "ada-inc", "people": ["ada"]}],
  "vendors": ["hotel", "stages", "star-trailers", "post-house"],
  "shooting_days": [
    {"date": "2026-05-04", "rural": true},
    {"date": "2026-05-05", "rural": true},
    {"date": "2026-05-06", "rural": true},
    {"date": "2026-05-07", "rural": false}
  ],
  "ledger": [
    {"id": "L1", "payee": "ada", "amount": 150000, "local": true},
    {"id": "L2", "payee": "ada-inc", "amount": 180000, "local": true},
    {"id": "L3", "payee": "hotel", "amount": 12000, "local": true, "pay_for": "ada"},
    {"id": "L4", "payee": "ben", "amount": 110000, "local": true},
    {"id": "L5", "payee": "cleo", "amount": 90000, "local": true},
    {"id": "L6", "payee": "dev", "amount": 140000, "local": true},
    {"id": "L7", "payee": "stages", "amount": 820000, "local": true},
    {"id": "L8", "payee": "hotel", "amount": 164500.50, "local": true},
    {"id": "L9", "payee": "star-trailers", "amount": 60000, "local": true},
    {"id": "L10", "payee": "post-house", "amount": 95000, "local": false}
  ],
  "findings": [
    {"id": "F1", "disputed": true, "reason": "Stage rent after the wrap",
     "effect": {"disallow_part": {"cost": "L7", "from": 0, "amount": 120000}}},
    {"id": "F2", "reason": "No invoice for the last weeks",
     "effect": {"disallow_part": {"cost": "L7", "from": 80000, "amount": 70000}}},
    {"id": "F3", "disputed": true, "reason": "Cleo's lease began too late",
     "effect": {"not_resident": "cleo"}},
    {"id": "F4", "disputed": true, "reason": "Ada owns the trailer company",
     "effect": {"owned_by": {"vendor": "star-trailers", "person": "ada"}}},
    {"id": "F5", "disputed": true, "reason": "Shot inside the city limits",
     "effect": {"not_rural": "2026-05-06"}},
    {"id": "F6", "reason": "Personal stay", "effect": {"disallow_cost": "L3"}}
  ]
}
