{
  "closed_through": "2026-12",
  "policy": {"materiality": 100, "supplier_credits": "future_only", "year_starts": 1},
  "assets": [{"id": "van", "components": [{
    "id": "body",
    "terms": {"cost": 12000, "start": "2026-01", "life_months": 24, "method": "straight_line"},
    "posted": [{"month": "2026-12", "amount": 6000}]
  }]}]
}
