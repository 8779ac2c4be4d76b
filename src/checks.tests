import ./shop { line, paid_order, ship }

test "a shipment has to fit the order's lines" {
  var order = paid_order([line("mug", 2, 12)])
  ship(edit order, 2, [("mug", 2)])
  check_order(order)
  ship(edit order, 3, [("mug", 1)])
  expect check_order(order) fails Held { reason: "more of line mug was shipped than ordered" }
  order.shipments[1].items[0].line = "cup"
  expect check_order(order) fails Held { reason: "shipment P2 names the unknown line cup" }
}

test "an id can't be used twice" {
  order = paid_order([line("mug", 1, 12), line("mug", 1, 9)])
  expect check_order(order) fails Held { reason: "line mug appears twice" }
}
