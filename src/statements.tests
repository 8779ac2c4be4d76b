import ./convert
import ./shop { exchange, line, move_to, paid_order, refund, ship }

fn figures(order: Order, ledger: Ledger = Ledger.new()) -> Text {
  statement = convert.convert(order, shop.tax_rates(), ledger).statement
  unresolved = statement.unresolved.map(each => " + {each.amount} {each.reason.name}").join("")
  "{statement.sales} - {statement.credits}{unresolved} = {statement.kept}"
}

test "each amount with no document is listed with its reason" {
  var order = paid_order([line("mug", 2, 12), line("book", 1, 7)], 3.10)
  ship(edit order, 2, [("mug", 2)])
  refund(edit order, 3, 12)
  refund(edit order, 3, 1)
  refund(edit order, 3, 0)
  order.payments[0].amount = 34
  order.more_to_ship = true
  expect figures(order)
    == "26.40 - 12.00 + -1.00 no_explanation + 7.70 not_shipped + -0.10 payment_difference = 21.00"
}

test "an exchange in doubt is listed, and the refund of its difference isn't" {
  var order = paid_order([line("mug", 2, 12)])
  ship(edit order, 2, [("mug", 1)])
  move_to(edit order, 3, "FR")
  ship(edit order, 4, [("mug", 1)])
  exchange(edit order, 5, "mug", line("cup", 1, 8))
  ship(edit order, 6, [("cup", 1)])
  refund(edit order, 7, 4)
  expect figures(order) == "32.00 - 0.00 + -12.00 several_explanations = 20.00"
}

test "an order that's held gets no document, even for a good shipment" {
  var order = paid_order([line("mug", 2, 12)])
  ship(edit order, 2, [("mug", 1)])
  move_to(edit order, 3, "IT")
  ship(edit order, 4, [("mug", 1)])
  expect figures(order) == "0.00 - 0.00 + 24.00 order_held = 24.00"
}

test "an exchange of goods that are on no sale is listed at the order's price" {
  var order = paid_order([line("mug", 2, 12)])
  exchange(edit order, 5, "mug", line("cup", 1, 24))
  order.exchanges[0].returned[0].quantity = 2
  expect figures(order) == "0.00 - 0.00 + -24.00 no_explanation + 48.00 not_shipped = 24.00"
}

test "goods that were paid back and then shipped after all are listed as underpaid" {
  var order = paid_order([line("mug", 1, 12)])
  refund(edit order, 2, 12)
  ledger = shop.converted(order)
  ship(edit order, 3, [("mug", 1)])
  expect figures(order, ledger) == "12.00 - 0.00 + -12.00 payment_difference = 0.00"
}

test "exchanges that are worth too much to add up hold just their order" {
  var order = paid_order([line("yacht", 1, 999_999_999.99)])
  ship(edit order, 2, [("yacht", 1)])
  ledger = shop.converted(order)
  order.lines[0] = line("yacht", 1_000_000, 0)
  for _ in 0..100 {
    exchange(edit order, 5, "yacht", line("cup{order.lines.size}", 1, 0))
  }

  for edit each in order.exchanges { each.returned[0].quantity = 1_000_000 }
  expect figures(order, ledger) == "999999999.99 - 0.00 + 0.00 order_held = 999999999.99"
}

// The balance is proved for a conversion that finishes, so this is about whether it does.
test "no mix of the largest amounts and quantities stops a run" {
  extremes: [(Int, Money)] = [(1, 999_999_999.99), (1_000_000, 999.99), (1_000_000, 0)]
  (sold, price) = extremes[each(0..extremes.size)]
  var order = paid_order([line("yacht", sold, price)])
  order.delivery_charge = each(0, 999_999_999.99)
  ship(edit order, 2, [("yacht", sold)])
  ledger = shop.converted(order)

  (quantity, new_price) = extremes[each(0..extremes.size)]
  order.lines[0] = line("yacht", quantity, new_price)
  returned: List<orders.Returned> = [orders.Returned { line: "yacht", quantity }]
  has_exchanges = each(true, false)
  has_notes = each(true, false)
  for at in 0..100 {
    refund(edit order, 6, 999_999_999.99)
    if has_exchanges {
      order.exchanges.push(orders.Exchange { id: "X{at}", date: shop.day(5), returned })
    }

    if has_notes {
      order.return_notes.push(orders.Note { date: shop.day(6), refund: "R1", items: returned })
    }
  }

  statement = convert.convert(order, shop.tax_rates(), ledger).statement
  expect statement.remainder() == 0
}
