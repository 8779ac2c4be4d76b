import ./shop { converted, credits_of, exchange, line, move_to, one, paid_order, refund, ship }

fn documented_order() -> Order {
  var order = paid_order([line("mug", 3, 12)])
  ship(edit order, 2, [("mug", 3)])
  exchange(edit order, 3, "mug", line("cup", 1, 50))
  order.payments.push(orders.Payment { amount: 38 })
  refund(edit order, 4, 12)
  order
}

test "an address, a price and a tax class that are overwritten don't reach a later credit" {
  var order = documented_order()
  ledger = converted(order)
  order.addresses[0].address.country = "FR"
  order.lines[0] = orders.Line { ..order.lines[0], unit_price: 99, tax_class: "books" }
  refund(edit order, 25, 12)
  expect credits_of(converted(order, ledger))
    == credits_of(ledger) + ["R2 A-S1 DE: 1 mug 12.00 at 19"]
}

test "an order that has lost or altered something documented is held" {
  var order = documented_order()
  ledger = converted(order)
  match each(0..7) {
    0 => order.shipments[0].id = "renamed"
    1 => order.shipments[0].items[0].quantity = 2
    2 => order.refunds[0].id = "renamed"
    3 => order.refunds[0].amount = 24
    4 => order.exchanges = []
    5 => order.exchanges[0].returned[0].quantity = 2
    else => order.currency = "USD"
  }

  _ = converted(order)
  expect converted(order, ledger) fails Held { .. }
}

test "an exchange in doubt is worth what its goods were sold for, whatever they cost now" {
  var order = paid_order([line("mug", 2, 12), line("jug", 1, 4)])
  ship(edit order, 2, [("mug", 1), ("jug", 1)])
  move_to(edit order, 3, "FR")
  ship(edit order, 4, [("mug", 1)])
  ledger = converted(order)
  order.lines[0].unit_price = 8
  exchange(edit order, 5, "mug", line("cup", 1, 8))
  refund(edit order, 6, 4)

  // That refund may be the exchange's difference, so it isn't taken for the jug.
  expect credits_of(converted(order, ledger)).is_empty()
}

test "a note's goods are free only if they were sold free" {
  var order = paid_order([line("mug", 1, 12), line("gift", 1, 0)], 12)
  ship(edit order, 2, [("mug", 1), ("gift", 1)])
  ledger = converted(order)
  order.lines[0].unit_price = each(0, 12)
  order.lines[1].unit_price = each(0, 5)
  refund(edit order, 3, 12)
  items = order.lines.map(each => orders.Returned { line: each.id, quantity: 1 })
  order.return_notes.push(orders.Note { date: shop.day(3), refund: "R1", items })
  expect credits_of(converted(order, ledger)) == ["R1 A-S1 DE: 1 mug 12.00 at 19"]
}

test "a note's goods may be the free ones, if their line was sold both ways" {
  var order = paid_order([line("mug", 2, 12)], 12)
  ship(edit order, 2, [("mug", 1)])
  ledger = converted(order)
  order.lines[0].unit_price = 0
  ship(edit order, 3, [("mug", 1)])
  order.payments[0].amount = 24
  refund(edit order, 4, 12)
  item = one("mug")
  order.return_notes.push(orders.Note { date: shop.day(4), refund: "R1", items: [item] })

  // It may be for the first mug, or for the free one and the delivery.
  expect credits_of(converted(order, ledger)).is_empty()
  order.return_notes[0].delivery_of = []
  expect credits_of(converted(order, ledger)) == ["R1 A-S1 DE: 1 mug 12.00 at 19"]
}
