import random
import ./shop {
  converted, credits_of, day, doubts_of, exchange, line, move_to, mugs_and_book, one, paid_order,
  refund, ship, tied_prices,
}

// The customer pays the difference, so no refund can be less a debt.
fn exchange_mug(edit order: Order, on: Int) {
  exchange(edit order, on, "mug", line("jug", 1, 50))
  order.payments.push(orders.Payment { amount: 38 })
}

test "a note breaks a tie between prices" {
  var order = tied_prices()
  refund(edit order, 9, 12)
  order.return_notes.push(
    each(
      Note { date: day(9), text: "Cup arrived chipped" },
      Note { date: day(8), items: [one("cup")], text: "was packed with a mug" },
      Note { date: day(20), refund: "R1", text: "sku-cup" },
      Note { date: day(20), refund: "R1", items: [one("cup")] },
    )
  )

  expect credits_of(converted(order)) == ["R1 A-S1 DE: 1 cup 12.00 at 19"]
}

test "a loose note says nothing about an earlier refund" {
  var order = tied_prices()
  refund(edit order, 9, 12)
  order.return_notes.push(Note { date: day(10), text: "cup" })
  expect doubts_of(order)[0].starts_with("R1 several_explanations")
}

test "a loose note is used up by a refund or an exchange" {
  var order = tied_prices()
  order.return_notes.push(
    each(Note { date: day(3), text: "mug" }, Note { date: day(3), items: [one("mug")] })
  )
  if each(true, false) { refund(edit order, 4, 12) } else { exchange_mug(edit order, 4) }

  refund(edit order, 9, 12)
  expect credits_of(converted(order)).size == 1
  expect doubts_of(order)[0].contains("several_explanations")
}

test "a price that contradicts the note isn't credited" {
  var order = tied_prices()
  refund(edit order, 9, 7)
  order.return_notes.push(Note { date: day(8), refund: each(none, some("R1")), text: "cup" })
  expect doubts_of(order)
    == ["R1 no_explanation: the notes rule out 1 x SKU-book (line book, A-S1, to DE) 7.00"]
}

test "a note can say which destination goods came back from, and caps their number" {
  var order = paid_order([line("mug", 2, 12)])
  ship(edit order, 2, [("mug", 1)])
  move_to(edit order, 3, "FR")
  ship(edit order, 4, [("mug", 1)])
  refund(edit order, 9, 12)
  item = one("mug", "P1")
  order.return_notes.push(Note { date: day(8), refund: each(none, some("R1")), items: [item] })
  expect credits_of(converted(order)) == ["R1 A-S1 DE: 1 mug 12.00 at 19"]

  order.refunds[0].amount = 24
  order.return_notes[0].items = [one("mug")]
  expect doubts_of(order)[0].starts_with("R1 no_explanation")
}

test "a note that names its refund can choose between goods and deliveries" {
  var order = paid_order([line("mug", 1, 5), line("cup", 1, 5), line("gift", 1, 0)], 10)
  ship(edit order, 2, [("mug", 1), ("gift", 1)])
  ship(edit order, 3, [("cup", 1)])
  refund(edit order, 9, 5)
  order.return_notes = [Note { date: day(9), refund: "R1", delivery_of: ["P2"] }]
  expect credits_of(converted(order)) == ["R1 A-S2 DE: 1 Delivery 5.00 at 19"]
  order.return_notes = [Note { date: day(9), refund: "R1", items: [one("mug"), one("gift")] }]
  expect credits_of(converted(order)) == ["R1 A-S1 DE: 1 mug 5.00 at 19"]
}

test "a refund with its own note has first call on the goods" {
  var order = tied_prices()
  refund(edit order, 8, 7)
  refund(edit order, 9, 7)
  order.return_notes.push(Note { date: day(9), refund: "R2", text: "book" })
  expect credits_of(converted(order)) == ["R2 A-S1 DE: 1 book 7.00 at 7"]
}

test "a loose note that may belong to a refund in doubt doesn't decide a later one" {
  var order = tied_prices()
  order.return_notes.push(Note { date: day(3), text: "cup" })
  refund(edit order, 4, 10)
  refund(edit order, 9, 12)
  expect credits_of(converted(order)).is_empty()
}

test "a loose note that may have followed its credit doesn't decide a later refund" {
  var order = tied_prices()
  exchange_mug(edit order, 3)
  order.return_notes.push(Note { date: day(4), items: [one("mug")] })
  refund(edit order, 9, 12)
  expect doubts_of(order)[0].starts_with("R1 several_explanations")
}

test "an earlier credit doesn't rule out part of a new note" {
  var order = tied_prices()
  exchange_mug(edit order, 3)
  order.return_notes.push(Note { date: day(8), items: [one("mug"), one("book")] })
  refund(edit order, 9, 19)
  expect credits_of(converted(order)).last() == "R1 A-S1 DE: 1 mug 12.00 at 19, 1 book 7.00 at 7"
}

test "a later exchange doesn't use up the note of an earlier refund" {
  var order = tied_prices()
  order.lines.push(line("plate", 1, 12))
  order.payments.push(orders.Payment { amount: 12 })
  order.return_notes.push(Note { date: day(3), items: [one("mug"), one("book")] })
  refund(edit order, 3, 19)
  exchange_mug(edit order, 9)

  // It may be for the mug or for the plate that wasn't shipped.
  expect doubts_of(order)[0].starts_with("R1 several_explanations")
}

test "a loose note's goods aren't ruled out by a credit that took their shipment's like goods" {
  var order = paid_order([line("mug", 2, 12), line("book", 1, 7)])
  ship(edit order, 2, [("mug", 1)])
  ship(edit order, 3, [("mug", 1), ("book", 1)])
  exchange_mug(edit order, 4)
  refund(edit order, 9, 19)
  items = [one("mug", "P2"), one("book")]
  order.return_notes.push(Note { date: day(9), items })
  expect credits_of(converted(order)).has("R1 A-S1 DE: 1 mug 12.00 at 19")

  // Without that mug, the book and a plate would seem to be the only explanation.
  order.lines.push(line("plate", 1, 12))
  order.payments.push(orders.Payment { amount: 12 })
  expect doubts_of(order)[0].starts_with("R1 several_explanations")
}

test "a loose note that may be for free goods doesn't decide a later refund" {
  var order = paid_order([line("mug", 2, 12), line("cup", 1, 12)])
  ship(edit order, 2, [("mug", 1), ("cup", 1)])
  ledger = converted(order)
  order.lines[0].unit_price = 0
  order.payments[0].amount = 24
  ship(edit order, 3, [("mug", 1)])
  order.return_notes.push(Note { date: day(4), items: [one("mug")] })
  refund(edit order, 9, 12)
  expect credits_of(converted(order, ledger)).is_empty()
}

test "a loose note doesn't decide a refund while another of that day may be its own" {
  var order = tied_prices()
  order.return_notes.push(Note { date: day(9), items: [one("cup"), one("book")] })
  refund(edit order, 9, 12)
  refund(edit order, 9, 19)
  expect credits_of(converted(order)).is_empty()
}

test "an exchange on a refund's own day doesn't use up that refund's note" {
  var order = tied_prices()
  exchange_mug(edit order, 9)
  order.return_notes.push(Note { date: day(9), items: [one("mug"), one("cup")] })
  refund(edit order, 9, 24)
  expect credits_of(converted(order)).last() == "R1 A-S1 DE: 1 mug 12.00 at 19, 1 cup 12.00 at 19"
}

test "a loose note's shipment still counts after a credit that left no doubt of its sale" {
  var order = paid_order([line("mug", 3, 12)])
  ship(edit order, 2, [("mug", 2)])
  refund(edit order, 2, 12)
  move_to(edit order, 3, "FR")
  ship(edit order, 4, [("mug", 1)])
  refund(edit order, 9, 12)
  order.return_notes.push(Note { date: day(8), items: [one("mug", "P2")] })
  expect credits_of(converted(order)).last() == "R2 A-S2 FR: 1 mug 12.00 at 20"
}

test "a loose note for goods that hadn't been sold yet doesn't limit a refund" {
  var order = paid_order([line("mug", 1, 12), line("book", 1, 7)])
  ship(edit order, 2, [("book", 1)])
  order.return_notes.push(Note { date: day(3), text: "mug" })
  refund(edit order, 4, 7)
  ship(edit order, 5, [("mug", 1)])
  expect credits_of(converted(order)) == ["R1 A-S1 DE: 1 book 7.00 at 7"]
}

test "two notes may name the same delivery" {
  var order = paid_order([line("mug", 1, 5)], 5)
  ship(edit order, 2, [("mug", 1)])
  refund(edit order, 9, 5)
  order.return_notes = List.filled(2, Note { date: day(9), refund: "R1", delivery_of: ["P1"] })
  expect credits_of(converted(order)) == ["R1 A-S1 DE: 1 Delivery 5.00 at 19"]
}

test "a note may list a gift that was never shipped" {
  var order = tied_prices()
  order.lines.push(line("gift", 1, 0))
  refund(edit order, 9, 12)
  order.return_notes.push(Note { date: day(9), refund: "R1", items: [one("cup"), one("gift")] })
  expect credits_of(converted(order)) == ["R1 A-S1 DE: 1 cup 12.00 at 19"]
}

test "a loose note that may belong to an exchange in doubt doesn't decide a refund" {
  var order = paid_order([line("mug", 2, 12), line("book", 1, 24)])
  ship(edit order, 2, [("mug", 1), ("book", 1)])
  move_to(edit order, 3, "FR")
  ship(edit order, 4, [("mug", 1)])
  exchange_mug(edit order, 5)
  order.return_notes.push(Note { date: day(each(5, 6)), text: "mug came back" })
  refund(edit order, 20, 24)
  expect credits_of(converted(order)).is_empty()
}

test "a loose note that may belong to a cancellation doesn't decide a later refund" {
  var order = paid_order([line("mug", 2, 12), line("book", 2, 6)])
  order.return_notes.push(
    each(
      Note { date: day(3), text: "one mug cancelled" },
      Note { date: day(3), items: [one("mug")] },
    )
  )
  refund(edit order, 3, 12)
  ship(edit order, 5, [("mug", 1), ("book", 2)])

  // The shop may have taken the cancelled mug off the order.
  order.lines[0].quantity = each(2, 1)
  refund(edit order, 20, 12)
  expect credits_of(converted(order)).is_empty()
}

test "a note for goods that were taken off the order stays used up when their price rises" {
  var order = paid_order([line("mug", 1, 12), line("cup", 2, 5)])
  refund(edit order, 3, 5)
  order.return_notes.push(Note { date: day(each(3, 4)), text: "one cup cancelled" })
  order.lines[1] = line("cup", 1, 12)
  order.payments.push(orders.Payment { amount: 7 })
  ship(edit order, 5, [("mug", 1), ("cup", 1)])
  refund(edit order, 20, 12)
  expect credits_of(converted(order)).is_empty()
}

test "a loose note that may have followed a refund in doubt doesn't decide a later one" {
  var order = tied_prices()
  refund(edit order, 4, 12)
  order.return_notes.push(Note { date: day(5), text: "cup" })
  refund(edit order, 20, 12)
  expect credits_of(converted(order)).is_empty()

  // Even this may be for a cup, in part or at an old price.
  order.refunds[0].amount = 5
  expect credits_of(converted(order)).is_empty()
  order.refunds[0].date = day(21)
  expect credits_of(converted(order)) == ["R2 A-S1 DE: 1 cup 12.00 at 19"]
}

test "a note that lists a refund's goods resolves it, however much is still to be shipped" {
  lines = List.filled_by(60, at => line("{at}", 2, Money.units(499 + at * 2311 % 3500)))
  var order = paid_order(lines)
  ship(edit order, 2, lines[..30].map(each => (each.id[..], 2)))
  refund(edit order, 9, lines[..15].sum(each => each.unit_price))
  items = lines[..15].map(each => one(each.id))
  order.return_notes.push(Note { date: day(9), refund: "R1", items })
  expect doubts_of(order) == []
}

test "on an order of any size, a note that lists all of a refund gets it credited" (seed: u64) {
  var rng = random.new(seed)
  lines =
    List.filled_by(1 + rng.below(100), at => line("{at}", 3, Money.units(1 + rng.below(4000))))
  var order = Order { ..paid_order(lines, Money.units(rng.below(9000))), more_to_ship: true }
  var items = List<Returned>(), amount = money.zero
  for sold in lines[..1 + rng.below(lines.size)] {
    ship(edit order, 2, [(sold.id, 2)])
    quantity = orders.Quantity.of(rng.below(3)) else continue
    items.push(Returned { line: sold.id, quantity })
    amount += sold.unit_price * quantity
  }

  ledger = converted(order)
  var delivery_of = List<Id>()
  for account in ledger.accounts {
    if account.sale.delivery() == 0 or rng.below(4) > 0 { continue }
    delivery_of.push(account.sale.shipment else panic("more is to be shipped"))
    amount += account.sale.delivery()
  }

  refund(edit order, 9, amount)
  order.return_notes.push(Note { date: day(9), refund: "R1", items, delivery_of })
  credits = converted(order, ledger).accounts.flat_map(account => account.credits)
  credited = credits.flat_map(credit => credit.lines)
  expect credited.sum(each => each.gross) == amount
  expect items == credited.filter_map(each => {
    Returned { line: (try each.goods).line, quantity: each.quantity }
  })
}

// R1 is goodwill on day 4, a mug is noted on day 5, and R2 on day 9 is the price of the book.
fn noted_after_goodwill() -> Order {
  var order = mugs_and_book(7)
  refund(edit order, 4, 3)
  order.return_notes.push(
    each(Note { date: day(5), text: "mug" }, Note { date: day(5), items: [one("mug")] })
  )
  refund(edit order, 9, 7)
  order
}

const book_in_doubt =
  "R2 needs_note: a loose note would rule out 1 x SKU-book (line book, A-S1, to DE) 7.00"

test "a loose note that only earlier refunds set aside keeps a refund from other goods" {
  var order = noted_after_goodwill()
  match each(0..3) {
    0 => {}
    1 => order.payments.push(orders.Payment { amount: 3 })  // R1 pays back an overpayment.
    else => {                                               // R1 cancels a mug.
      order.shipments[0].items[0].quantity = 1
      order.refunds[0].amount = 12
      order.return_notes.push(Note { date: day(4), refund: "R1", items: [] })
    }
  }

  expect doubts_of(order).last() == book_in_doubt
  order.return_notes.push(Note { date: day(20), refund: "R2", items: [one("book")] })
  expect credits_of(converted(order)) == ["R2 A-S1 DE: 1 book 7.00 at 7"]
}

// R3 is a mug's credit or its cancellation.
fn take_mug(edit order: Order, on: Int, is_cancelled: Bool) {
  refund(edit order, on, 12)
  if not is_cancelled { return }
  order.lines[0].quantity = 3
  order.payments.push(orders.Payment { amount: 12 })
  order.return_notes.push(Note { date: day(20), refund: "R3", items: [] })
}

test "an open note keeps a refund from other goods, whatever sets it aside" {
  var order = noted_after_goodwill()
  match each(0..3) {
    0 => order.refunds[0].date = day(each(5, 6, 9))
    1 => exchange_mug(edit order, 1)  // It's in doubt, since nothing was sold yet.
    else => take_mug(edit order, each(4, 10), is_cancelled: each(true, false))
  }

  expect doubts_of(order).has(book_in_doubt)
}

test "a note closes once its goods are credited or cancelled, from its day to the refund's" {
  var order = noted_after_goodwill()
  take_mug(edit order, each(5, 7, 9), is_cancelled: each(true, false))
  expect credits_of(converted(order)).has("R2 A-S1 DE: 1 book 7.00 at 7")
}

test "a note isn't open if none of its goods are left to credit" {
  var order = noted_after_goodwill()
  refund(edit order, each(3, 20), 24)
  mugs = Returned { line: "mug", quantity: 2 }
  order.return_notes.push(Note { date: day(20), refund: "R3", items: [mugs] })
  expect credits_of(converted(order)).has("R2 A-S1 DE: 1 book 7.00 at 7")
}

test "one unit closes every text that names it, but only one item" {
  var order = noted_after_goodwill()
  order.return_notes.push(order.return_notes[0])
  refund(edit order, 6, 12)
  expect doubts_of(order).has(book_in_doubt) == (order.return_notes[0].items is not none)
}

test "a refund may take just as many units as its open notes have left" {
  var order = paid_order([line("mug", 5, 12)])
  ship(edit order, 2, [("mug", 5)])
  order.return_notes.push(Note { date: day(5), items: [Returned { line: "mug", quantity: 3 }] })
  units = each(2, 3)
  refund(edit order, 5, 1)
  refund(edit order, 6, 12)
  refund(edit order, 9, Money(12 * units))
  expect doubts_of(order).any(doubt => doubt.starts_with("R3 needs_note")) == (units == 3)
}

test "a refund's own text or items take other goods than an open note's, but nothing else does" {
  var order = noted_after_goodwill()
  own = Note { date: day(9), refund: "R2" }
  (note, is_credited) = each(
    (Note { ..own, text: "book" }, true),
    (Note { ..own, items: [one("book")] }, true),
    (Note { ..own, text: "not the book" }, false),
    (Note { ..own, fee: 0, delivery_of: [] }, false),
  )

  order.return_notes.push(note)
  expect doubts_of(order).has(book_in_doubt) != is_credited
}

test "a loose note that's set aside doesn't stop a credit that the notes allow" {
  var order = noted_after_goodwill()
  order.return_notes.push(Note { date: day(each(3, 6)), items: [one("book")] })
  expect credits_of(converted(order)) == ["R2 A-S1 DE: 1 book 7.00 at 7"]
}

test "a loose note that's set aside counts, although an earlier note's like goods were credited" {
  var order = noted_after_goodwill()
  order.return_notes = [3, 5].map(on => Note { date: day(on), items: [one("mug")] })
  refund(edit order, each(3, 4), 12)
  expect doubts_of(order).last() == book_in_doubt
}

test "a loose note that's set aside rules out another destination, but chooses no shipment" {
  var order = paid_order([line("mug", 2, 12)])
  ship(edit order, 2, [("mug", 1)])
  ledger = converted(order)
  ship(edit order, 3, [("mug", 1)])
  refund(edit order, 4, 3)
  order.return_notes.push(Note { date: day(5), items: [one("mug", "P1")] })
  refund(edit order, 9, 12)
  expect credits_of(converted(order, ledger)) == ["R2 A-S2 DE: 1 mug 12.00 at 19"]

  move_to(edit order, 3, "FR")
  order.lines[0].unit_price = 10
  order.payments[0].amount = 22
  order.refunds[1].amount = 10
  expect credits_of(converted(order, ledger)) == []
}

test "a loose note for free goods stops no credit, but one for their line's other units does" {
  var order = paid_order([line("mug", 2, 12), line("book", 1, 7)])
  ship(edit order, 2, [("mug", 1), ("book", 1)])
  ledger = converted(order)
  order.lines[0].unit_price = 0
  order.payments[0].amount = 19
  ship(edit order, 3, [("mug", 1)])
  order.return_notes = [
    Note { date: day(4), items: [one("mug", "P1")] },
    Note { date: day(5), items: [one("mug", "P2")] },
  ]

  refund(edit order, 4, 3)
  refund(edit order, 9, 7)
  expect credits_of(converted(order, ledger)) == []
  _ = order.return_notes.remove(0)
  expect credits_of(converted(order, ledger)) == ["R2 A-S1 DE: 1 book 7.00 at 7"]
}
