import ./shop { converted, credits_of, exchange, line, move_to, mugs_sent_apart, paid_order, ship }

test "an exchange credits the old sale as it was, and sells the replacement as things are now" {
  var order = paid_order([line("mug", 1, 12)], 4)
  ship(edit order, 2, [("mug", 1)])
  move_to(edit order, 5, "FR")
  exchange(edit order, 21, "mug", line("cup", 1, 15))
  ship(edit order, 22, [("cup", 1)])
  ledger = converted(order)
  expect credits_of(ledger) == ["X1 A-S1 DE: 1 mug 12.00 at 19"]
  replacement = ledger.accounts[1].sale
  expect replacement.destination.country == "FR"
  expect replacement.gross() == 15  // It bears none of the delivery.
}

test "like units to one destination come from the latest sale" {
  var order = mugs_sent_apart("DE", 4)
  exchange(edit order, 9, "mug", line("cup", 1, 12))
  expect credits_of(converted(order)) == ["X1 A-S2 DE: 1 mug 12.00 at 19"]
}

test "goods that went to two destinations need their shipment named" {
  var order = mugs_sent_apart("FR", 4)
  exchange(edit order, 9, "mug", line("cup", 1, 12))
  var ledger = converted(order)
  expect credits_of(ledger).is_empty()
  expect settle(order.exchanges[0], edit ledger) == Doubt {
    reason: :several_explanations,
    details: ["SKU-mug (line mug, A-S1, to DE)", "SKU-mug (line mug, A-S2, to FR)"],
  }

  order.exchanges[0].returned[0].shipment = "P1"
  expect credits_of(converted(order)) == ["X1 A-S1 DE: 1 mug 12.00 at 19"]
}

test "all of a line can come back from two destinations, but only once both were shipped" {
  var order = mugs_sent_apart("FR", 4)
  exchange(edit order, 4, "mug", line("cup", 1, 12))
  order.exchanges[0].returned[0].quantity = 2
  expect credits_of(converted(order))
    == ["X1 A-S1 DE: 1 mug 12.00 at 19", "X1 A-S2 FR: 1 mug 12.00 at 20"]
  order.exchanges[0].date = shop.day(3)
  expect credits_of(converted(order)).is_empty()
}

test "of two exchanges for the same goods, the earlier one is credited" {
  var order = paid_order([line("mug", 1, 12)])
  ship(edit order, 2, [("mug", 1)])
  exchange(edit order, 9, "mug", line("cup", 1, 12))
  exchange(edit order, 5, "mug", line("jug", 1, 12))
  expect credits_of(converted(order)) == ["X2 A-S1 DE: 1 mug 12.00 at 19"]
}
