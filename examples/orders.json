{"orders": [
  {
    "id": "1001",
    "currency": "EUR",
    "addresses": [
      {"date": "2026-03-01", "address": {"country": "DE", "city": "Berlin"}},
      {"date": "2026-03-04", "address": {"country": "FR", "city": "Lyon"}}
    ],
    "lines": [
      {"id": "1", "sku": "MUG-B", "name": "Blue mug", "quantity": 1, "unit_price": 12.00},
      {"id": "2", "sku": "ATLAS", "name": "Atlas", "quantity": 1, "unit_price": 24.00, "tax_class": "books"},
      {"id": "3", "sku": "PLATE", "name": "Plate", "quantity": 1, "unit_price": 12.00}
    ],
    "delivery_charge": 6.00,
    "shipments": [
      {"id": "P1", "date": "2026-03-02", "items": [{"line": "1", "quantity": 1}, {"line": "2", "quantity": 1}]},
      {"id": "P2", "date": "2026-03-06", "items": [{"line": "3", "quantity": 1}]}
    ],
    "payments": [{"amount": 54.00}],
    "refunds": [{"id": "R1", "date": "2026-03-12", "amount": 12.00}],
    "return_notes": [{"date": "2026-03-11", "text": "Blue mug came back chipped"}]
  },
  {
    "id": "1002",
    "currency": "EUR",
    "addresses": [{"date": "2026-03-01", "address": {"country": "DE", "city": "Bonn"}}],
    "lines": [
      {"id": "1", "sku": "COAT-M", "name": "Coat", "quantity": 1, "unit_price": 90.00},
      {"id": "2", "sku": "VEST-M", "name": "Vest", "quantity": 1, "unit_price": 70.00, "is_replacement": true}
    ],
    "shipments": [
      {"id": "P1", "date": "2026-03-02", "items": [{"line": "1", "quantity": 1}]},
      {"id": "P2", "date": "2026-03-10", "items": [{"line": "2", "quantity": 1}]}
    ],
    "exchanges": [{"id": "X1", "date": "2026-03-09", "returned": [{"line": "1", "quantity": 1}]}],
    "payments": [{"amount": 90.00}],
    "refunds": [{"id": "R1", "date": "2026-03-09", "amount": 20.00}]
  },
  {
    "id": "1003",
    "currency": "EUR",
    "addresses": [{"date": "2026-03-01", "address": {"country": "FR", "city": "Nice"}}],
    "lines": [
      {"id": "1", "sku": "MUG-B", "name": "Blue mug", "quantity": 2, "unit_price": 12.00},
      {"id": "2", "sku": "ATLAS", "name": "Atlas", "quantity": 1, "unit_price": 24.00, "tax_class": "books"}
    ],
    "shipments": [
      {"id": "P1", "date": "2026-03-03", "items": [{"line": "1", "quantity": 2}, {"line": "2", "quantity": 1}]}
    ],
    "payments": [{"amount": 48.00}],
    "refunds": [
      {"id": "R1", "date": "2026-03-15", "amount": 24.00},
      {"id": "R2", "date": "2026-03-16", "amount": 5.00}
    ]
  }
]}
