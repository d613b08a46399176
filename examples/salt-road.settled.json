{
  "production": "The Salt Road",
  "reserved": 450000.00,
  "final_award": 320512.61,
  "advanced": 360000.00,
  "repayment": 39487.39,
  "still_due": 0.00,
  "disputes": [
    {
      "finding": "F3",
      "reason": "Cleo's lease began too late",
      "award_if_reversed": 391737.63,
      "worth": 71225.02
    },
    {
      "finding": "F1",
      "reason": "Stage rent after the wrap",
      "award_if_reversed": 338512.61,
      "worth": 18000.00
    },
    {
      "finding": "F4",
      "reason": "Ada owns the trailer company",
      "award_if_reversed": 334012.61,
      "worth": 13500.00
    },
    {
      "finding": "F5",
      "reason": "Shot inside the city limits",
      "award_if_reversed": 320512.61,
      "worth": 0.00
    }
  ],
  "award_if_all_reversed": 430237.63,
  "local_spend": 1726500.50,
  "refunded": 0.00,
  "disallowed": 162000.00,
  "over_cap": 140000.00,
  "capped_people": [
    {
      "id": "ada",
      "pay": 390000.00,
      "over_cap": 140000.00
    }
  ],
  "figures": {
    "qualified_spend": 1424500.50,
    "crew_pay": 340000.00,
    "resident_pay": 110000.00,
    "rural_days": 2
  },
  "minimum_spend": 1000000.00,
  "meets_minimum_spend": true,
  "bonuses": [
    {
      "bonus": {
        "name": "Resident crew",
        "rate": 5.00,
        "test": {
          "resident_pay_share": 50.00
        }
      },
      "survives": false
    },
    {
      "bonus": {
        "name": "Rural shooting",
        "rate": 2.50,
        "test": {
          "rural_days": 2
        }
      },
      "survives": true
    }
  ],
  "rate": 22.50,
  "earned": 320512.61
}
