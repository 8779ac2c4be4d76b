{"orders": [
  {
    "id": "1003",
    "currency": "EUR",
    "addresses": [{"date": "2026-03-01", "address": {"country": "FR", "city": "Nice"}}],
    "lines": [
      {"id": "1", "sku": "MUG-B", "name": "Blue mug", "quantity": 2, "unit_price": 12.00},
      {"id": "2", "sku": "ATLAS", "name": "Atlas", "quantity": 1, "unit_price": 24.00, "tax_class": "books"}
    ],
    "shipments": [
      {"id": "P1", "date": "2026-03-03", "items": [{"line": "1", "quantity": 2}, {"line": "2", "quantity": 1}]}
    ],
    "payments": [{"amount": 48.00}],
    "refunds": [
      {"id": "R1", "date": "2026-03-15", "amount": 24.00},
      {"id": "R2", "date": "2026-03-16", "amount": 5.00}
    ],
    "return_notes": [{"date": "2026-03-20", "refund": "R1", "items": [{"line": "2", "quantity": 1}]}]
  }
]}
