import ./convert
import ./doubts { Doubt }
import ./orders { Allowance, Order, Returned }
import ./shop {
  converted, credits_of, day, doubts_of, exchange, line, mugs_and_book, mugs_sent_apart, one,
  paid_order, refund, ship,
}
import ./unsold

fn off(id: Str, amount: money.Amount, shipment: orders.Id? = none) -> Note {
  Note { date: day(20), refund: "R1", allowances: [Allowance { line: id, amount, shipment }] }
}

fn goodwill(amount: money.Amount) -> Note { Note { date: day(20), refund: "R1", goodwill: amount } }

test "an allowance is a credit of no units, whatever its text or a loose note names" {
  var order = mugs_and_book(8)
  refund(edit order, 9, 8)
  order.return_notes = [Note { date: day(8), text: "book" }, Note { ..off("mug", 8), text: "mug" }]
  expect credits_of(converted(order)) == ["R1 A-S1 DE: 0 mug 8.00 at 19"]
}

test "the allowances of several notes add up, on one line for each sale line" {
  var order = mugs_and_book(8)
  refund(edit order, 9, 18)
  order.return_notes = [
    off("book", 1),
    off("mug", 2),
    Note { ..off("mug", 3), items: [one("mug")] },
  ]
  expect credits_of(converted(order)) == ["R1 A-S1 DE: 1 mug 17.00 at 19, 0 book 1.00 at 7"]
}

test "the rest may be delivery or part of an overpayment, but no goods unless they're listed" {
  var order = paid_order([line("mug", 1, 12), line("book", 1, 8)], 5)
  order.payments[0].amount += 2
  ship(edit order, 2, [("mug", 1), ("book", 1)])
  order.return_notes = [off("mug", 3)]
  refund(edit order, 9, 8)
  expect credits_of(converted(order))
    == ["R1 A-S1 DE: 0 mug 3.00 at 19, 1 Delivery 3.00 at 19, 1 Delivery 2.00 at 7"]
  order.refunds[0].amount = 4
  expect unsold.overpaid(order, converted(order)) == 1
  order.refunds[0].amount = 11
  expect doubts_of(order) == [
    "R1 no_explanation: the notes rule out "
      + "1 x SKU-book (line book, A-S1, to DE) 8.00 + allowance on line mug 3.00",
  ]
}

test "listed goods have to be in the refund, and allowances can't be more than it" {
  var order = mugs_and_book(8)
  order.payments[0].amount -= 1
  refund(edit order, 9, 3)
  order.return_notes = [Note { ..off("mug", 3), items: [one("book")] }]
  expect credits_of(converted(order)) == []
  order.return_notes = [off("mug", 4)]
  expect doubts_of(order)
    == ["R1 no_explanation: allowance on line mug 4.00 is more than the refund"]
}

test "returned goods are taken first, and nothing is credited if an allowance then doesn't fit" {
  var order = mugs_and_book(8)
  refund(edit order, 9, 9)
  order.return_notes = [Note { ..off("book", 1), items: [one("book")] }]
  expect credits_of(converted(order)) == []
  expect doubts_of(order)
    == ["R1 no_explanation: the allowance of 1.00 on line book is more than the 0.00 it has left"]
}

test "an allowance can give back a fee that was kept" {
  var order = mugs_and_book(8)
  refund(edit order, 12, 3)
  refund(edit order, 9, 5)
  order.return_notes = [off("book", 3), Note { date: day(9), refund: "R2", fee: 3 }]
  expect credits_of(converted(order))
    == ["R2 A-S1 DE: 1 book 5.00 at 7", "R1 A-S1 DE: 0 book 3.00 at 7"]
}

test "an allowance comes from like sales up to its date, the latest first" {
  var order = mugs_sent_apart("DE")
  refund(edit order, 4, 15)
  order.return_notes = [off("mug", 15)]
  expect credits_of(converted(order))
    == ["R1 A-S1 DE: 0 mug 3.00 at 19", "R1 A-S2 DE: 0 mug 12.00 at 19"]
  order.refunds[0].date = day(3)
  expect doubts_of(order)[0].starts_with("R1 no_explanation")
}

test "sales that differ in destination, rate or price need their shipment named" {
  var order = mugs_sent_apart("DE"), books = Ledger.new()
  match each(0..3) {
    0 => order.shipments[1].address = Address { country: "DE", city: "Bonn" }
    1 => order.shipments[1].date = day(20)
    else => {
      books = converted(Order { ..order, shipments: [order.shipments[0]] })
      order.lines[0].unit_price = 11
    }
  }

  refund(edit order, 21, 3)
  order.return_notes = [off("mug", 3)]
  expect convert.update(order, shop.tax_rates(), books).doubts.values() == [
    Doubt {
      reason: :several_explanations,
      details: ["A-S1", "A-S2"].map(sale => "the allowance of 3.00 on line mug from {sale}"),
    },
  ]

  order.return_notes = [off("mug", 3, "P1")]
  expect credits_of(converted(order, books)) == ["R1 A-S1 DE: 0 mug 3.00 at 19"]
}

test "a sale whose money is gone, even to the same refund, needn't be told apart" {
  var order = mugs_sent_apart("FR")
  refund(edit order, 9, 15)
  order.return_notes = [
    off("mug", 3),
    each(off("mug", 12, "P2"), Note { date: day(9), refund: "R1", items: [one("mug", "P2")] }),
  ]

  expect credits_of(converted(order))[0] == "R1 A-S1 DE: 0 mug 3.00 at 19"
}

test "a part that can't fit outweighs one that has several explanations" {
  var order = mugs_sent_apart("FR")
  refund(edit order, 9, 25)
  order.return_notes =
    each([off("mug", 15), off("mug", 10)], [Note { ..off("mug", 13, "P1"), items: [one("mug")] }])

  expect doubts_of(order)[0].starts_with("R1 no_explanation")
}

test "an allowance before an exchange needs no other note, and the exchange leaves it as a debt" {
  var order = mugs_and_book(8)
  refund(edit order, 5, 3)
  order.return_notes = [off("book", 3)]
  books = converted(order)
  exchange(edit order, 9, "book", line("cup", 1, 8))
  expect credits_of(converted(order, books))[1] == "X1 A-S1 DE: 1 book 5.00 at 7"
  expect unsold.overpaid(order, converted(order, books)) == -3

  order.exchanges[0].returned = [one("mug")]
  order.lines[2].unit_price = 12
  expect credits_of(converted(order))[1] == "R1 A-S1 DE: 0 book 3.00 at 7"
}

test "an allowance or goodwill of 0 changes nothing" {
  var order = mugs_and_book(8)
  refund(edit order, 9, 8)
  order.return_notes = [off("mug", 0), goodwill(0)]
  expect credits_of(converted(order)) == ["R1 A-S1 DE: 1 book 8.00 at 7"]
}

test "goodwill is divided among goods by worth, and never delivery or an overpayment" {
  var order = paid_order([line("mug", 2, 12), line("book", 1, 8)], 4)
  order.payments[0].amount += 4
  ship(edit order, 2, [("mug", 2), ("book", 1)])
  refund(edit order, 9, 4)
  order.return_notes = [goodwill(1), goodwill(3)]
  expect credits_of(converted(order)) == ["R1 A-S1 DE: 0 mug 3.00 at 19, 0 book 1.00 at 7"]
  expect unsold.overpaid(order, converted(order)) == 4
}

test "goodwill is on later sales too, with their dates, but leaves out a share of nothing" {
  var order = mugs_sent_apart("FR")
  refund(edit order, 3, 5)
  order.return_notes = [goodwill(5)]
  books = converted(order)
  expect credits_of(books) == ["R1 A-S1 DE: 0 mug 2.50 at 19", "R1 A-S2 FR: 0 mug 2.50 at 20"]
  expect books.accounts.map(each => each.credits[0].date) == [day(3), day(4)]

  order.refunds[0].amount = 0.01
  order.return_notes = [goodwill(0.01)]
  expect credits_of(converted(order)) == ["R1 A-S1 DE: 0 mug 0.01 at 19"]
}

test "goodwill comes after returned goods and allowances, and leaves a fee that was kept" {
  var order = mugs_and_book(8)
  refund(edit order, 9, 17)
  order.return_notes = [Note { ..goodwill(4), items: [one("mug")], fee: 3 }, off("book", 4)]
  expect credits_of(converted(order)) == ["R1 A-S1 DE: 1 mug 12.00 at 19, 0 book 5.00 at 7"]
}

test "goodwill can be all that unreturned goods are worth, and no more" {
  var order = mugs_and_book(8)
  refund(edit order, 9, 29)
  order.return_notes = [Note { ..goodwill(24), items: [one("book")], fee: 3 }]
  expect credits_of(converted(order)) == ["R1 A-S1 DE: 0 mug 24.00 at 19, 1 book 5.00 at 7"]
  order.refunds[0].amount = 29.01
  order.return_notes[0].goodwill = 24.01
  expect doubts_of(order) == [
    "R1 no_explanation: "
      + "the goodwill of 24.01 is more than the 24.00 that the unreturned goods are worth",
  ]
}

test "goodwill has no explanation until something is sold" {
  var order = paid_order([line("mug", 1, 12)])
  refund(edit order, 2, 3)
  order.return_notes = [goodwill(3)]
  expect doubts_of(order)[0].starts_with("R1 no_explanation")
  ship(edit order, 5, [("mug", 1)])
  expect credits_of(converted(order)) == ["R1 A-S1 DE: 0 mug 3.00 at 19"]
}

test "goodwill isn't credited while the rest has several explanations" {
  var order = mugs_and_book(8)
  order.lines.extend([line("cup", 1, 5), line("jug", 1, 5)])
  order.payments[0].amount += 10
  refund(edit order, 9, 7)
  order.return_notes = [goodwill(2)]
  expect doubts_of(order) == [
    "R1 several_explanations: 1 x SKU-jug (line jug, not shipped) 5.00 + goodwill 2.00 | "
      + "1 x SKU-cup (line cup, not shipped) 5.00 + goodwill 2.00",
  ]

  order.refunds[0].amount = 38
  order.return_notes = [goodwill(33)]
  expect doubts_of(order)[0].starts_with("R1 no_explanation")
}

test "goodwill is tried after a return that has no note, even one of its own day" {
  var order = mugs_and_book(8)
  refund(edit order, 9, 4)
  refund(edit order, each(8, 9), 8)
  order.return_notes = [goodwill(4)]
  expect credits_of(converted(order))
    == ["R2 A-S1 DE: 1 book 8.00 at 7", "R1 A-S1 DE: 0 mug 4.00 at 19"]
}

test "part refunds are tried by date, and wait for one that's before them" {
  var order = mugs_and_book(8)
  refund(edit order, 9, 5)
  refund(edit order, 8, 5)
  order.return_notes = [off("book", 5), Note { ..off("book", 5), refund: "R2" }]
  expect credits_of(converted(order)) == ["R2 A-S1 DE: 0 book 5.00 at 7"]

  order.refunds[1].amount = 4
  expect doubts_of(order)[1] == "R1 waiting: refund R2 is in doubt"
  order.refunds[1].date = day(9)
  expect credits_of(converted(order)) == ["R1 A-S1 DE: 0 book 5.00 at 7"]
}

test "a part refund waits for a refund or an exchange in doubt, unless that's dated later" {
  var order = mugs_sent_apart("FR")
  refund(edit order, 9, 4)
  order.return_notes = [goodwill(4)]
  on = each(8, 9, 10)
  other = each("refund R2", "exchange X1")
  if other == "refund R2" {
    refund(edit order, on, 1)
  } else {
    exchange(edit order, on, "mug", line("cup", 1, 12))
  }

  expect doubts_of(order)[1..].join("")
    == if on <= 9 { "R1 waiting: {other} is in doubt" } else { "" }
}

test "a part refund stops waiting in the run that resolves the doubt" {
  var order = paid_order([line("mug", 1, 10), line("cup", 1, 4), line("jug", 1, 6)])
  ship(edit order, 2, [("mug", 1), ("cup", 1), ("jug", 1)])
  refund(edit order, 9, 1)
  refund(edit order, 7, 10)
  refund(edit order, 8, 4)
  order.return_notes = [goodwill(1)]
  expect credits_of(converted(order)).last() == "R1 A-S1 DE: 0 jug 1.00 at 19"
}

test "a refund after a part refund needs a note with items, even if that one is in doubt" {
  var order = mugs_and_book(8)
  refund(edit order, 9, each(3, 2))
  refund(edit order, 10, 8)
  order.return_notes = [
    each(off("mug", 3), Note { ..goodwill(3), text: "sorry" }),
    each(
      Note { date: day(10), items: [one("book")] },
      Note { date: day(10), refund: "R2", text: "book", fee: 0 },
    ),
  ]

  expect doubts_of(order)[0]
    == "R2 needs_note: it's dated after refund R1, which has allowances or goodwill"
  order.return_notes.push(Note { date: day(10), refund: "R2", items: [one("book")] })
  expect credits_of(converted(order))[0] == "R2 A-S1 DE: 1 book 8.00 at 7"
}

test "it needs none if it's the whole overpayment, or the earlier refund is 0 or has just a fee" {
  var order = mugs_and_book(8)
  refund(edit order, 9, 3)
  refund(edit order, 10, 8)
  order.return_notes = [goodwill(3)]
  match each(0..3) {
    0 => {
      order.payments[0].amount += 5
      order.refunds[1].amount = 5
    }
    1 => order.refunds[0].amount = 0
    else => order.return_notes = [Note { date: day(9), refund: "R1", items: [one("mug")], fee: 9 }]
  }

  expect doubts_of(order) == []
}

test "a part refund of the same day sets a loose note aside" {
  var order = mugs_and_book(8)
  order.return_fee = 3
  refund(edit order, 9, 2)
  refund(edit order, 9, 9)
  order.return_notes = [goodwill(2), Note { date: day(8), items: [one("mug")] }]
  expect doubts_of(order) == ["R2 no_explanation: ", "R1 waiting: refund R2 is in doubt"]
}

test "allowances may be the overpayment if the rest of the refund leaves at least their total" {
  var order = mugs_and_book(8)
  order.payments[0].amount += 5
  refund(edit order, 9, 12)
  order.return_notes = [Note { ..off("mug", 2), items: [one("book")] }, off("mug", 1), goodwill(1)]
  book = "1 x SKU-book (line book, A-S1, to DE) 8.00"
  expect doubts_of(order) == [
    "R1 several_explanations: {book} + allowance on line mug 3.00 + goodwill 1.00 | "
      + "{book} + overpayment 3.00 + goodwill 1.00",
  ]

  order.return_notes = [off("mug", 3)]
  order.refunds[0].amount = 5
  expect doubts_of(order)
    == ["R1 several_explanations: overpayment 2.00 + allowance on line mug 3.00 | overpayment 5.00"]
  order.refunds[0].amount = 5.01
  expect credits_of(converted(order)) == ["R1 A-S1 DE: 0 mug 3.00 at 19"]
}

test "a true allowance is credited once the overpayment has been paid back" {
  var order = mugs_and_book(8)
  order.payments[0].amount += 5
  refund(edit order, 9, 3)
  order.return_notes = [off("mug", 3)]
  expect credits_of(converted(order)) == []
  refund(edit order, 10, 5)
  expect credits_of(converted(order)) == ["R1 A-S1 DE: 0 mug 3.00 at 19"]
}
