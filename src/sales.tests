import ./shop {
  converted, credits_of, day, doubts_of, exchange, line, move_to, paid_order, refund, ship,
}

fn summary(sale: Sale) -> Text {
  lines = sale.lines.map(each => {
    "{each.quantity} {each.description} {each.net}+{each.tax} at {each.tax_percent.text().without_trailing_zeros()}"
  })

  "{sale.number} {sale.date} {sale.destination.country}: {lines.join(", ")}"
}

fn sales_of(ledger: Ledger) -> List<Text> { ledger.accounts.map(account => summary(account.sale)) }

test "each shipment is a sale, with the address and the rates of its own day" {
  var order = paid_order([line("mug", 3, 11.90), line("book", 1, 10.70)])
  ship(edit order, 25, [("mug", 1)])
  ship(edit order, 2, [("mug", 1), ("book", 1)])
  ship(edit order, 20, [("mug", 1)])
  move_to(edit order, 25, "FR")
  expect sales_of(converted(order)) == [
    "A-S1 2026-03-02 DE: 1 mug 10.00+1.90 at 19, 1 book 10.00+0.70 at 7",
    "A-S2 2026-03-20 DE: 1 mug 9.52+2.38 at 25",
    "A-S3 2026-03-25 FR: 1 mug 9.92+1.98 at 20",
  ]
}

test "address changes count by date, and on one day by their place in the list" {
  var order = paid_order([line("mug", 2, 12)])
  ship(edit order, 3, [("mug", 1)])
  ship(edit order, 6, [("mug", 1)])
  move_to(edit order, 5, "FR")
  move_to(edit order, 5, "DE")
  move_to(edit order, 2, "FR")
  expect converted(order).accounts.map(each => each.sale.destination.country) == ["FR", "DE"]
}

test "a shipment's own address comes before the order's" {
  var order = paid_order([line("mug", 1, 12)])
  ship(edit order, 2, [("mug", 1)])
  order.shipments[0].address = Address { country: "FR" }
  expect sales_of(converted(order)) == ["A-S1 2026-03-02 FR: 1 mug 10.00+2.00 at 20"]
}

test "a shipment with no address or no rate holds the order" {
  var order = paid_order([line("mug", 1, 12)])
  ship(edit order, 2, [("mug", 1)])
  move_to(edit order, 2, "IT")
  expect converted(order) fails Held { reason: "no standard tax rate for IT on 2026-03-02" }
  order.addresses = []
  move_to(edit order, 3, "DE")
  expect converted(order) fails Held { reason: "shipment P1 has no address on 2026-03-02" }
}

test "a shipment is sold once" {
  var order = paid_order([line("mug", 2, 12)])
  ship(edit order, 2, [("mug", 1)])
  first = converted(order)
  expect sales_of(converted(order, first)) == sales_of(first)
}

fn deliveries(ledger: Ledger) -> List<Money> {
  ledger.accounts.map(account => account.sale.delivery())
}

test "delivery is divided among the shipments by value, and within each by rate" {
  var order = paid_order([line("mug", 2, 30), line("book", 1, 20)], 8)
  ship(edit order, 2, [("mug", 1), ("book", 1)])
  ship(edit order, 3, [("mug", 1)])
  expect sales_of(converted(order)) == [
    "A-S1 2026-03-02 DE: 1 mug 25.21+4.79 at 19, 1 book 18.69+1.31 at 7, "
      + "1 Delivery 2.52+0.48 at 19, 1 Delivery 1.87+0.13 at 7",
    "A-S2 2026-03-03 DE: 1 mug 25.21+4.79 at 19, 1 Delivery 2.52+0.48 at 19",
  ]
}

test "free goods share delivery by their number" {
  var order = paid_order([line("sample", 3, 0)], 1)
  ship(edit order, 2, [("sample", 1)])
  ship(edit order, 3, [("sample", 2)])
  expect deliveries(converted(order)) == [0.33, 0.67]
}

test "goods that weren't shipped keep a share only if more is to be shipped" {
  var order = paid_order([line("mug", 1, 80), line("cup", 1, 20)], 5)
  ship(edit order, 2, [("mug", 1)])
  expect deliveries(converted(order)) == [5]

  order.more_to_ship = true
  first = converted(order)
  expect deliveries(first) == [4]
  ship(edit order, 3, [("cup", 1)])
  expect deliveries(converted(order, first)) == [4, 1]
}

test "delivery can be divided among over a million of the dearest lines" {
  dearest = line("yacht", 1, 999_999_999.99)
  parcel = List.filled(500_000, Portion { line: dearest, quantity: 1 })
  expect money.divide(9, weights_of([parcel + parcel, parcel])) == [6, 3]
}

// The vase is cancelled after a run that kept 3.00 of the delivery back for it.
fn with_vase_cancelled() -> (Order, Ledger) {
  var order = paid_order([line("mug", 2, 10), line("vase", 1, 30)], 5)
  ship(edit order, 2, [("mug", 2)])
  ledger = converted(Order { ..order, more_to_ship: true })
  refund(edit order, 25, 30)
  (order, ledger)
}

test "kept delivery is sold although a free gift was never shipped" {
  (cancelled, ledger) = with_vase_cancelled()
  order = Order { ..cancelled, lines: cancelled.lines + [line("gift", 1, 0)] }
  expect sales_of(converted(order, ledger))[1..]
    == ["A-S2 2026-03-02 DE: 1 Delivery 2.52+0.48 at 19"]
}

test "kept delivery isn't sold while anything else is open" {
  (cancelled, ledger) = with_vase_cancelled()
  var order = copy cancelled
  match each(0..5) {
    0 => order.more_to_ship = true
    1 => order.refunds = []
    2 => refund(edit order, 26, 1)
    3 => order.payments[0].amount = each(54, 56)
    else => {  // The exchange is in doubt, since nothing had been sold.
      exchange(edit order, 1, "mug", line("cup", 1, 0))
      order.payments[0].amount = 45
    }
  }

  expect deliveries(converted(order, ledger)) == [2]
}

test "delivery isn't sold on an order that has no sale" {
  var order = paid_order([line("vase", 1, 30)], 5)
  refund(edit order, 3, 30)
  expect doubts_of(order) == []
  expect deliveries(converted(order)) == []
}

test "kept delivery follows the latest sale of goods, by date and then by number" {
  var order = paid_order([line("mug", 2, 10), line("book", 1, 10), line("vase", 1, 30)], 6)
  order.more_to_ship = true
  ship(edit order, 9, [("mug", 1)])
  ship(edit order, 9, [("book", 1)])
  order.shipments[1].address = Address { country: "FR" }
  var ledger = converted(order)
  ship(edit order, 2, [("mug", 1)])
  ledger = converted(order, ledger)

  order.more_to_ship = false
  order.lines.truncate(2)
  order.payments[0].amount = 36
  ledger = converted(order, ledger)
  expect sales_of(ledger)[3..] == ["A-S4 2026-03-09 FR: 1 Delivery 2.84+0.16 at 5.5"]

  // A charge that's raised afterward gets a sale too.
  order.delivery_charge = 7
  order.payments[0].amount = 37
  expect sales_of(converted(order, ledger))[4..]
    == ["A-S5 2026-03-09 FR: 1 Delivery 0.95+0.05 at 5.5"]
}

test "kept delivery is divided by gross, even a replacement's, or by units if all are free" {
  (price, shares) = each((5, [1, 3]), (0, [2, 2]))
  var order = paid_order([line("mug", 2, Money(price)), line("book", 2, Money(3 * price))])
  order.lines[1].is_replacement = true
  ship(edit order, 2, [("mug", 2), ("book", 2)])
  ledger = converted(order)
  order.delivery_charge = 4
  order.payments.push(orders.Payment { amount: 4 })
  lines = converted(order, ledger).accounts[1..].flat_map(account => account.sale.lines)
  expect lines.map(each => each.gross) == shares.map(euros => Money(euros))
}

test "kept delivery is refunded as one amount with the delivery that's on no sale" {
  (cancelled, first) = with_vase_cancelled()
  ledger = converted(cancelled, first)
  var order = copy cancelled
  refund(edit order, 26, 3)
  order.return_notes.push(orders.Note { date: day(26), refund: "R2", delivery_of: [] })
  expect credits_of(converted(order, ledger)) == ["R2 A-S2 DE: 1 Delivery 3.00 at 19"]

  order.delivery_charge = 6
  order.payments[0].amount = 56
  expect credits_of(converted(order, ledger)) == []
  order.refunds[1].amount = 4
  expect credits_of(converted(order, ledger)) == ["R2 A-S2 DE: 1 Delivery 3.00 at 19"]
}
