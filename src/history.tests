import ./shop { converted, credits_of, exchange, line, paid_order, refund, ship }

fn documented_order() -> Order {
  var order = paid_order([line("mug", 3, 12)])
  ship(edit order, 2, [("mug", 3)])
  exchange(edit order, 3, "mug", line("cup", 1, 50))
  refund(edit order, 4, 12)
  order
}

test "an address, a price and a tax class that are overwritten don't reach a later credit" {
  var order = documented_order()
  ledger = converted(order)
  order.addresses[0].address.country = "FR"
  order.lines[0] = orders.Line { ..order.lines[0], unit_price: 99, tax_class: "books" }
  refund(edit order, 25, 12)
  expect credits_of(converted(order, ledger))
    == credits_of(ledger) + ["R2 A-S1 DE: 1 mug 12.00 at 19"]
}

test "an order that has lost or altered something documented is held" {
  var order = documented_order()
  ledger = converted(order)
  match each(0..7) {
    0 => order.shipments[0].id = "renamed"
    1 => order.shipments[0].items[0].quantity = 2
    2 => order.refunds[0].id = "renamed"
    3 => order.refunds[0].amount = 24
    4 => order.exchanges = []
    5 => order.exchanges[0].returned[0].quantity = 2
    else => order.currency = "USD"
  }

  _ = converted(order)
  expect converted(order, ledger) fails Held { .. }
}
