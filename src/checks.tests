import ./shop { exchange, line, one, paid_order, ship }

test "a shipment has to fit the order's lines" {
  var order = paid_order([line("mug", 2, 12)])
  ship(edit order, 2, [("mug", 2)])
  check_order(order)
  ship(edit order, 3, [("mug", 1)])
  expect check_order(order) fails Held { reason: "more of line mug was shipped than ordered" }
  order.shipments[1].items[0].line = "cup"
  expect check_order(order) fails Held { reason: "shipment P2 names the unknown line cup" }
}

test "an id can't be used twice" {
  order = paid_order([line("mug", 1, 12), line("mug", 1, 9)])
  expect check_order(order) fails Held { reason: "line mug appears twice" }
}

test "an exchange has to name goods that the order has, once each" {
  var order = paid_order([line("mug", 2, 12)])
  ship(edit order, 2, [("mug", 2)])
  exchange(edit order, 3, "mug", line("cup", 1, 12))
  mug = one("mug")
  cases: List<(List<Returned>, Str)> = [
    ([Returned { ..mug, line: "jug" }], "names the unknown line jug"),
    ([Returned { ..mug, quantity: 3 }], "returns more of line mug than was ordered"),
    ([one("mug", "P9")], "names shipment P9, which doesn't have line mug"),
    ([mug, one("mug", "P1")], "names line mug twice"),
    ([one("mug", "P1"), mug], "names line mug twice"),
  ]

  for (returned, reason) in cases {
    order.exchanges[0].returned = returned
    expect check_order(order) fails Held(held) and held.reason == "exchange X1 {reason}"
  }
}

test "a note has to name what the order has" {
  var order = paid_order([line("mug", 1, 12)])
  shop.refund(edit order, 2, 12)
  note = Note { date: shop.day(2), refund: "R1" }
  order.return_notes = [
    each(
      Note { ..note, refund: "R2" },
      Note { ..note, items: [one("jug")] },
      Note { ..note, delivery_of: ["P1"] },
    ),
  ]

  expect check_order(order) fails Held(held)
    and held.reason.starts_with("the note of 2026-03-02 names the unknown")
}

test "an allowance has to name a line, and a shipment that has it" {
  var order = paid_order([line("mug", 1, 12), line("cup", 1, 9)])
  ship(edit order, 2, [("cup", 1)])
  shop.refund(edit order, 2, 3)
  mug = orders.Allowance { line: "mug", amount: 3 }
  (allowance, reason) = each(
    (orders.Allowance { ..mug, line: "jug" }, "the unknown line jug"),
    (orders.Allowance { ..mug, shipment: "P1" }, "shipment P1, which doesn't have line mug"),
  )

  order.return_notes = [Note { date: shop.day(2), refund: "R1", allowances: [allowance] }]
  expect check_order(order) fails Held(held)
    and held.reason == "the note of 2026-03-02 names {reason}"
}
