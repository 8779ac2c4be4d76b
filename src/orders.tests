fn parse_one(fields: Str) -> Order {
  parse(`{"orders":[{"id":"1","currency":"EUR",` + fields + "}]}")[0]
}

test "the money kept is what was paid less what was refunded" {
  order = parse_one(
    `"payments":[{"amount":10},{"amount":2.50}],`
      + `"refunds":[{"id":"R1","date":"2026-03-01","amount":0.75}]`
  )
  expect order.money_kept() == 11.75
}

test "an amount is whole cents, and in range" {
  amount = each("-1", "0.001", "1000000000", "1e30")
  expect parse_one(`"payments":[{"amount":` + amount + "}]") fails json.Error {
    path: "orders[0].payments[0].amount",
    ..,
  }
}

test "a line's total is in range" {
  line = `{"id":"1","sku":"A","name":"A","quantity":1000000,"unit_price":999999999.99}`
  expect parse_one(`"payments":[],"lines":[` + line + "]") fails json.Error { .. }
}

test "a misspelled field is refused" {
  expect parse_one(`"payments":[],"refund":[]`) fails json.Error { .. }
}

test "an order can't appear twice" {
  order = `{"id":"7","currency":"EUR","payments":[]}`
  expect parse(`{"orders":[` + "{order},{order}]}") fails RepeatedOrder { id: "7" }
}

test "a note can't name a delivery without naming its refund" {
  note = `{"date":"2026-03-01","delivery_of":["P1"]}`
  expect parse_one(`"payments":[],"return_notes":[` + note + "]") fails json.Error { .. }
}

test "a loose note can't have a fee, allowances or goodwill, even of nothing" {
  field = each(
    `"fee":3`,
    `"fee":0`,
    `"allowances":[{"line":"1","amount":3}]`,
    `"allowances":[]`,
    `"goodwill":3`,
    `"goodwill":0`,
  )
  notes = `"payments":[],"return_notes":[{"date":"2026-03-01",` + field
  expect parse_one(notes + "}]") fails json.Error { .. }
  expect parse_one(notes + `,"refund":"R1"}]`).return_notes.size == 1
}
