import ./shop {
  converted, credits_of, doubts_of, exchange, line, move_to, one, paid_order, refund, ship,
  tied_prices,
}
import ./unsold

test "a refund that only one thing explains is a credit, with the sale's destination and rate" {
  var order = tied_prices(4.30)
  move_to(edit order, 10, "FR")
  refund(edit order, 25, 11.30)
  expect credits_of(converted(order))
    == ["R1 A-S1 DE: 1 book 7.00 at 7, 1 Delivery 3.60 at 19, 1 Delivery 0.70 at 7"]
}

test "a refund across two shipments is a credit against each" {
  var order = paid_order([line("mug", 1, 12), line("cup", 1, 9)])
  ship(edit order, 2, [("mug", 1)])
  move_to(edit order, 3, "FR")
  ship(edit order, 4, [("cup", 1)])
  refund(edit order, 9, 21)
  expect credits_of(converted(order))
    == ["R1 A-S1 DE: 1 mug 12.00 at 19", "R1 A-S2 FR: 1 cup 9.00 at 20"]
}

test "refunds with several explanations or none are left in doubt" {
  var order = tied_prices(4.30)
  refund(edit order, 9, 12)
  refund(edit order, 9, 5)
  expect credits_of(converted(order)).is_empty()
  expect doubts_of(order) == [
    "R1 several_explanations: 1 x SKU-cup (line cup, A-S1, to DE) 12.00 | "
      + "1 x SKU-mug (line mug, A-S1, to DE) 12.00",
    "R2 no_explanation: ",
  ]
}

test "the same goods in two destinations are two explanations, once both were shipped" {
  var order = paid_order([line("mug", 2, 12)])
  ship(edit order, 2, [("mug", 1)])
  move_to(edit order, 3, "FR")
  ship(edit order, 6, [("mug", 1)])
  refund(edit order, 6, 12)
  expect doubts_of(order)[0].starts_with("R1 several_explanations")
  order.refunds[0].date = shop.day(5)
  expect credits_of(converted(order)) == ["R1 A-S1 DE: 1 mug 12.00 at 19"]
}

test "goods aren't refunded twice" {
  var order = tied_prices(4.30)
  refund(edit order, 9, 7)
  refund(edit order, 8, 7)
  expect credits_of(converted(order)) == ["R2 A-S1 DE: 1 book 7.00 at 7"]
  expect doubts_of(order) == ["R1 no_explanation: "]
}

test "a later refund can rule out an explanation of an earlier one" {
  var order = paid_order([line("mug", 1, 10), line("cup", 1, 4), line("jug", 1, 6)])
  ship(edit order, 2, [("mug", 1), ("cup", 1), ("jug", 1)])
  refund(edit order, 8, 10)
  refund(edit order, 9, 4)
  expect credits_of(converted(order))
    == ["R2 A-S1 DE: 1 cup 4.00 at 19", "R1 A-S1 DE: 1 mug 10.00 at 19"]
}

test "a refund for goods that were never shipped needs no credit" {
  var order = paid_order([line("mug", 1, 12)], 4)
  refund(edit order, 2, 16)
  ledger = converted(order)
  expect ledger.accounts.is_empty()
  expect ledger.repayments.map(each => (each.amount, each.delivery)) == [(16, 4)]
}

test "shipped goods aren't credited for what may be an unshipped or removed line" {
  var order = paid_order([line("mug", 1, 12), line("cup", 1, 12)])
  ship(edit order, 2, [("mug", 1)])
  refund(edit order, 3, 12)
  if each(true, false) { order.lines.truncate(1) }
  expect doubts_of(order)[0].starts_with("R1 several_explanations")
}

test "the difference after an exchange for something cheaper isn't credited again" {
  var order = paid_order([line("mug", 1, 12)])
  ship(edit order, 2, [("mug", 1)])
  exchange(edit order, 5, "mug", line("cup", 1, 9))
  ship(edit order, 6, [("cup", 1)])
  refund(edit order, 7, 2)
  refund(edit order, 8, 1)
  refund(edit order, 9, 1)
  expect credits_of(converted(order)) == ["X1 A-S1 DE: 1 mug 12.00 at 19"]
  expect doubts_of(order) == ["R3 no_explanation: "]
}

test "one explanation from an unfinished search is still a doubt" {
  found = Found { ways: [Way { counts: [1] }], is_complete: false }
  all = [Candidate { part: :overpayment, unit_price: 5, count: 1 }]
  expect only_way(found) is none
  of_five = Refund { id: "R1", date: shop.day(1), amount: 5 }
  puzzle = Puzzle.of(tied_prices(4.30), of_five, Notes.of(tied_prices(4.30)), Ledger.new(), 0)
  expect doubt_about(found, all, puzzle, Ledger.new()).reason == :too_many_combinations
}

test "a sale's delivery can be refunded by itself from the day of the sale" {
  var order = paid_order([line("mug", 1, 12), line("book", 1, 8)], 5)
  ship(edit order, 2, [("mug", 1)])
  ship(edit order, 3, [("book", 1)])
  refund(edit order, 2, 3)
  expect credits_of(converted(order)) == ["R1 A-S1 DE: 1 Delivery 3.00 at 19"]
  order.refunds[0].date = shop.day(1)
  expect doubts_of(order) == ["R1 no_explanation: "]
}

test "all of the delivery can be refunded before anything is shipped" {
  var order = tied_prices(4.30)
  refund(edit order, each(1, 2), 4.30)
  expect credits_of(converted(order)) == ["R1 A-S1 DE: 1 Delivery 3.60 at 19, 1 Delivery 0.70 at 7"]
}

test "two cities in one country are two destinations" {
  var order = paid_order([line("mug", 2, 12)])
  ship(edit order, 2, [("mug", 1)])
  ship(edit order, 3, [("mug", 1)])
  order.shipments[1].address = orders.Address { country: "DE", city: "Bonn" }
  refund(edit order, 4, 12)
  expect doubts_of(order)[0].starts_with("R1 several_explanations")
}

test "unshipped goods aren't paid back twice" {
  var order = paid_order([line("mug", 2, 12)])
  refund(edit order, 2, 24)
  refund(edit order, 3, 12)
  expect doubts_of(order) == ["R2 no_explanation: "]
}

test "the latest sale is credited first, even if an earlier shipment was exported after it" {
  var order = paid_order([line("mug", 2, 12)])
  ship(edit order, 5, [("mug", 1)])
  ledger = converted(order)
  ship(edit order, 2, [("mug", 1)])
  refund(edit order, 6, 12)
  expect credits_of(converted(order, ledger)) == ["R1 A-S1 DE: 1 mug 12.00 at 19"]
}

// The mug costs the same as the delivery, which is refunded between the two shipments.
fn order_with_delivery_refunded() -> Order {
  var order = paid_order([line("mug", 1, 10), line("vase", 1, 30)], 10)
  ship(edit order, 2, [("mug", 1)])
  refund(edit order, 4, 10)
  ship(edit order, 6, [("vase", 1)])
  order
}

test "a refund may be for delivery that a later shipment took" {
  order = order_with_delivery_refunded()
  expect credits_of(converted(order)).is_empty()
  expect doubts_of(order)[0].starts_with("R1 several_explanations")
}

test "delivery that was refunded before its sale is credited on that sale's day" {
  var order = order_with_delivery_refunded()
  order.return_notes.push(orders.Note { date: shop.day(4), refund: "R1", items: [] })
  ledger = converted(order)
  expect credits_of(ledger)
    == ["R1 A-S1 DE: 1 Delivery 2.50 at 19", "R1 A-S2 DE: 1 Delivery 7.50 at 19"]
  expect ledger.accounts.map(each => each.credits[0].date) == [shop.day(4), shop.day(6)]
}

// The exchange leaves 5.00 to pay.
fn order_with_debt() -> Order {
  var order = paid_order([line("mug", 2, 13), line("coat", 1, 40)])
  ship(edit order, 2, [("mug", 2), ("coat", 1)])
  exchange(edit order, 5, "coat", line("jacket", 1, 45))
  ship(edit order, 6, [("jacket", 1)])
  order
}

test "goods that were refunded less a debt are credited in full, and the debt is taken off once" {
  var order = order_with_debt()
  refund(edit order, 7, 8)
  refund(edit order, 8, 8)
  expect credits_of(converted(order))[1..] == ["R1 A-S1 DE: 1 mug 13.00 at 19"]
  expect doubts_of(order) == ["R2 no_explanation: "]
}

test "a refund may leave a debt alone, but never takes off part of it" {
  var order = order_with_debt()
  refund(edit order, 7, 10)
  refund(edit order, 8, 13)
  expect credits_of(converted(order))[1..] == ["R2 A-S1 DE: 1 mug 13.00 at 19"]
  expect doubts_of(order) == ["R1 no_explanation: "]
  expect unsold.overpaid(order, converted(order)) == -5
}

test "a debt can be taken off goods that weren't shipped, even if it leaves nothing of them" {
  var order = paid_order([line("mug", 1, 12), line("jug", 1, 5)], 3)
  order.payments[0].amount = 15
  ship(edit order, 2, [("mug", 1)])
  refund(edit order, 3, 3)
  order.return_notes.push(orders.Note { date: shop.day(3), refund: "R1", text: "jug" })
  ledger = converted(order)
  expect credits_of(ledger) == ["R1 A-S1 DE: 1 Delivery 3.00 at 19"]
  expect ledger.repayments.map(each => (each.amount, each.unshipped.size)) == [(0, 1)]
}

test "cancelled goods whose price has risen since aren't taken for sold goods at the old price" {
  var order = paid_order([line("mug", 1, 12), line("cup", 1, 12)])
  ship(edit order, 2, [("mug", 1)])
  refund(edit order, 3, 12)
  order.lines[1].unit_price = 15
  expect doubts_of(order) == [
    "R1 several_explanations: 1 x SKU-mug (line mug, A-S1, to DE) 12.00 | "
      + "1 x SKU-cup (line cup, not shipped) 15.00 - debt 3.00",
  ]
}

test "a refund may be for a replacement that wasn't shipped, less what was owed for it" {
  var order = order_with_debt()
  order.shipments.truncate(1)
  order.lines[0] = line("mug", 2, 40)
  order.payments[0].amount = 120
  refund(edit order, 7, 40)
  expect doubts_of(order) == [
    "R1 several_explanations: 1 x SKU-mug (line mug, A-S1, to DE) 40.00 | "
      + "1 x SKU-jacket (line jacket, not shipped) 45.00 - debt 5.00",
  ]
}

// A hat is exchanged on day 9 for a cap at that price, and the difference isn't settled.
fn order_with_exchange(cap: Money) -> Order {
  var order = paid_order([line("mug", 1, 12), line("book", 1, 7), line("hat", 1, 45)])
  ship(edit order, 2, [("mug", 1), ("book", 1), ("hat", 1)])
  exchange(edit order, 9, "hat", line("cap", 1, cap))
  ship(edit order, 10, [("cap", 1)])
  order
}

test "a refund before an exchange needs a note with items while there's a payment difference" {
  var order = order_with_exchange(each(42, 48))
  refund(edit order, 8, 12)
  order.return_notes = each(
    [],
    [orders.Note { date: shop.day(8), refund: "R1", text: "mug" }],
    [orders.Note { date: shop.day(8), items: [one("mug")] }],
  )

  expect doubts_of(order)[0].starts_with("R1 needs_note")
  order.return_notes.push(orders.Note { date: shop.day(20), refund: "R1", items: [one("mug")] })
  expect credits_of(converted(order))[1..] == ["R1 A-S1 DE: 1 mug 12.00 at 19"]
}

test "a refund needs no note on the last exchange's day, or once the difference is settled" {
  var order = order_with_exchange(42)
  if each(true, false) {
    refund(edit order, 9, 12)
  } else {
    refund(edit order, 8, 12)
    refund(edit order, 9, 3)
  }

  expect doubts_of(order) == []
  expect credits_of(converted(order))[1..] == ["R1 A-S1 DE: 1 mug 12.00 at 19"]
}

test "a refund of the whole overpayment needs no note, but one that equals a debt does" {
  var overpaid = order_with_exchange(42), underpaid = order_with_exchange(52)
  refund(edit overpaid, 8, 3)
  expect doubts_of(overpaid) == []
  refund(edit underpaid, 8, 7)
  expect doubts_of(underpaid)[0].starts_with("R1 needs_note")
}

test "a refund of goods and the first of two differences isn't read as both and other goods" {
  var order = order_with_exchange(40)
  order.lines.push(line("coat", 1, 90))
  order.payments.push(orders.Payment { amount: 90 })
  ship(edit order, 2, [("coat", 1)])
  exchange(edit order, 5, "coat", line("vest", 1, 70))
  ship(edit order, 6, [("vest", 1)])
  refund(edit order, 6, 32)
  expect doubts_of(order)[0].starts_with("R1 needs_note")

  refund(edit order, 9, 5)
  order.return_notes.push(orders.Note { date: shop.day(20), refund: "R1", items: [one("mug")] })
  expect credits_of(converted(order)).filter(each => each.starts_with("R"))
    == ["R1 A-S1 DE: 1 mug 12.00 at 19"]
}

test "no note chooses while unshipped goods come to just the debt" {
  var order = paid_order([line("mug", 1, 12), line("jug", 1, 5)])
  order.payments[0].amount = 12
  ship(edit order, 2, [("mug", 1)])
  refund(edit order, 3, 12)
  order.return_notes.push(orders.Note { date: shop.day(3), refund: "R1", items: [one("mug")] })
  expect doubts_of(order)[0].starts_with("R1 several_explanations")
  ship(edit order, 4, [("jug", 1)])
  expect credits_of(converted(order)) == ["R1 A-S1 DE: 1 mug 12.00 at 19"]
}

// A mug was shipped with 4.00 of delivery, and that much was overpaid. R1's own text names the mug.
fn described_refund(overpaid: Money, amount: Money) -> Order {
  var order = paid_order([line("mug", 1, 12)], 4)
  order.payments[0].amount += overpaid
  ship(edit order, 2, [("mug", 1)])
  refund(edit order, 5, amount)
  order.return_notes.push(orders.Note { date: shop.day(5), refund: "R1", text: "mug" })
  order
}

test "a text needs items if some of an overpayment explains it, or all of one and delivery" {
  (overpaid, amount): (Money, Money) = each((12, 12), (12.01, 12), (8, 12), (12, 16), (5, 5))
  var order = described_refund(overpaid, amount)
  expect doubts_of(order)[0].starts_with("R1 needs_note")
  order.return_notes.push(orders.Note { date: shop.day(6), refund: "R1", items: [] })
  expect doubts_of(order) == []
  expect credits_of(converted(order)).all(each => not each.contains("mug"))
}

test "a text is enough if the amount, or the note's delivery or fee, rules the overpayment out" {
  (overpaid, amount): (Money, Money) = each((0, 12), (11.99, 12), (13, 16))
  expect credits_of(converted(described_refund(overpaid, amount)))[0].contains("1 mug 12.00")

  var no_delivery = described_refund(8, 12), with_fee = described_refund(12, 10)
  no_delivery.return_notes[0].delivery_of = []
  with_fee.return_notes[0].fee = 2
  expect credits_of(converted(no_delivery)) == ["R1 A-S1 DE: 1 mug 12.00 at 19"]
  expect credits_of(converted(with_fee)) == ["R1 A-S1 DE: 1 mug 10.00 at 19"]
}

// A refund that covers anything else covers all of an overpayment, so `items` of `[]` wouldn't
// settle this one. README.md gives it as a limit.
test "a text is enough if just part of an overpayment would have to go with delivery" {
  expect credits_of(converted(described_refund(14, 16)))[0].contains("1 mug 12.00")
}
