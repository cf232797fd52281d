{
  "closed_through": "2026-12",
  "policy": {"materiality": 100.00, "supplier_credits": {"correct_within_months": 12}},
  "assets": [
    {"id": "depot", "components": [
      {"id": "roof",
       "terms": {"cost": 48000, "start": "2019-01", "life_months": 120, "method": "straight_line"},
       "posted": [{"month": "2026-12", "amount": 38400}]},
      {"id": "lift",
       "terms": {"cost": 20000, "salvage": 2000, "start": "2026-01", "life_months": 36,
                 "method": "straight_line"},
       "posted": [{"month": "2026-12", "amount": 6000}]}
    ]}
  ],
  "events": [
    {"id": "rebate", "asset": "depot", "component": "lift", "month": "2026-11",
     "change": {"type": "supplier_credit", "amount": 1800}},
    {"id": "survey", "asset": "depot", "component": "lift", "month": "2027-01",
     "change": {"type": "estimate", "life_months": 48}},
    {"id": "storm", "asset": "depot", "component": "roof", "month": "2027-04",
     "change": {"type": "removal", "proceeds": 500, "replacement": {
       "id": "new-roof",
       "terms": {"cost": 60000, "start": "2027-04", "life_months": 48, "method": "straight_line"}}}}
  ]
}
