// Return notes that name no refund.
import server/scenarios
import ../orders { Note, Order, Returned }
import ../shop {
  day, line, mugs_and_french_book, mugs_sent_apart, one, paid_order, refund, refund_with_text, ship,
  shipped,
}
import ./machine { credit_rows, run_on, run_on_all, unresolved_rows, with_tool }

fn loose(on: Int, id: Str, quantity: orders.Quantity = 1) -> Note {
  Note { date: day(on), items: [Returned { line: id, quantity }] }
}

test "a loose note after a goodwill refund keeps other goods from being credited" with scenarios {
  with_tool(() => {
    var order = paid_order([line("mug", 1, 12), line("book", 1, 10)])
    ship(edit order, 2, [("mug", 1), ("book", 1)])
    refund(edit order, 3, 3)
    order.return_notes.push(Note { date: day(5), items: [one("mug")] })
    refund(edit order, 6, 10)
    expect run_on(order) == "1: 1 new sale, 0 new credits, 2 unresolved amounts"
    expect unresolved_rows() == [
      "A,refund,R1,2026-03-03,EUR,-3.00,no_explanation,",
      "A,refund,R2,2026-03-06,EUR,-10.00,needs_note,"
        + "a loose note would rule out 1 x SKU-book (line book, A-S1, to DE) 10.00",
    ]
  })
}

test "a book isn't credited while a loose note for other goods is open" with scenarios {
  with_tool(() => {
    var weeks_apart = mugs_and_french_book("A", 11.99)
    refund(edit weeks_apart, 6, 11.99)
    refund(edit weeks_apart, 21, 12)
    weeks_apart.return_notes = [loose(5, "mug"), loose(20, "mug")]
    var one_day = shipped([line("mug", 1, 12), line("book", 1, 10), line("jug", 1, 30)])
    one_day.id = "B"
    one_day.return_fee = 2
    refund(edit one_day, 6, 28)
    refund(edit one_day, 6, 10)
    one_day.return_notes = [loose(5, "mug"), loose(5, "jug")]

    expect run_on_all([weeks_apart, one_day])
      == "1: 3 new sales, 1 new credit, 3 unresolved amounts"
    why = "needs_note,a loose note would rule out 1 x SKU-book"
    expect unresolved_rows() == [
      "A,refund,R1,2026-03-06,EUR,-11.99,{why} (line book, A-S2, to FR) 11.99",
      "B,refund,R1,2026-03-06,EUR,-28.00,no_explanation,",
      "B,refund,R2,2026-03-06,EUR,-10.00,{why} (line book, B-S1, to DE) 10.00",
    ]

    expect credit_rows() == ["A-S1-C1 2026-03-21 DE mug 1 1200 191"]
  })
}

test "a refund whose note names no goods gets its loose note's, and a closed note stops nothing"
    with scenarios {
  has_book_come_back = each(true, false)
  with_tool(() => {
    var by_card = Order { ..mugs_and_french_book("A", 10), return_fee: 2 }
    by_card.return_notes = [loose(5, "mug", 2)]
    refund(edit by_card, 6, 12)
    refund_with_text(edit by_card, 10, 10, "Paid back by card")
    var expected: List<Text> = [
      "A-S1-C1 2026-03-06 DE mug 1 1200 191",
      "A-S1-C2 2026-03-10 DE mug 1 1000 160",
    ]
    if has_book_come_back {
      refund(edit by_card, 14, 10)
      by_card.return_notes.push(Note { ..loose(14, "book"), refund: "R3" })
      expected.push("A-S2-C1 2026-03-14 FR book 1 1000 52")
    }

    var closed = mugs_and_french_book("B", 20)
    closed.return_notes = [loose(5, "mug")]
    refund(edit closed, 6, 12)
    refund(edit closed, 10, 20)
    expected.extend([
      "B-S1-C1 2026-03-06 DE mug 1 1200 191",
      "B-S2-C1 2026-03-10 FR book 1 2000 104",
    ])

    expect run_on_all([by_card, closed])
      == "0: 4 new sales, {expected.size} new credits, 0 unresolved amounts"
    expect credit_rows() == expected
  })
}

test "a note limits a refund's goods if it plainly names them, and isn't dated later"
    with scenarios {
  with_tool(() => {
    var hedged = mugs_and_french_book("A", 12)
    refund_with_text(edit hedged, 6, 12, "Kept the book")
    plural = Order {
      ..hedged,
      id: "B",
      return_notes: [Note { date: day(5), text: "Mugs arrived chipped" }],
    }

    var by_shipment = Order { ..mugs_sent_apart("FR"), id: "C" }
    refund(edit by_shipment, 6, 12)
    by_shipment.return_notes = [Note { date: day(5), items: [one("mug", "P1")] }]
    late = Order { ..hedged, id: "D", return_notes: [loose(7, "mug")] }

    expect run_on_all([hedged, plural, by_shipment, late])
      == "1: 8 new sales, 2 new credits, 2 unresolved amounts"
    expect unresolved_rows() == ["A", "D"].map(id => {
      "{id},refund,R1,2026-03-06,EUR,-12.00,several_explanations,"
        + "1 x SKU-book (line book, {id}-S2, to FR) 12.00 | "
        + "1 x SKU-mug (line mug, {id}-S1, to DE) 12.00"
    })

    expect credit_rows()
      == ["B-S1-C1 2026-03-06 DE mug 1 1200 191", "C-S1-C1 2026-03-06 DE mug 1 1200 192"]
  })
}

// R1 stays in doubt and sets the notes aside. R2 is for one mug, and R3 is the price of the book.
test "one credited or cancelled unit closes every text, but only one item" with scenarios {
  with_tool(() => {
    var texts = mugs_and_french_book("A", 7)
    refund(edit texts, 4, 3)
    refund(edit texts, 6, 12)
    refund(edit texts, 9, 7)
    texts.return_notes = List.filled(2, Note { date: day(5), text: "Mug" })
    items = Order { ..texts, id: "B", return_notes: List.filled(2, loose(5, "mug")) }
    var cancelled = Order { ..texts, id: "C" }
    cancelled.lines[0].quantity = 3
    cancelled.payments[0].amount = 43
    cancelled.return_notes = [loose(5, "mug"), Note { date: day(6), refund: "R2", items: [] }]

    expect run_on_all([texts, items, cancelled])
      == "1: 6 new sales, 4 new credits, 4 unresolved amounts"
    expect unresolved_rows() == [
      "A,refund,R1,2026-03-04,EUR,-3.00,no_explanation,",
      "B,refund,R1,2026-03-04,EUR,-3.00,no_explanation,",
      "B,refund,R3,2026-03-09,EUR,-7.00,needs_note,"
        + "a loose note would rule out 1 x SKU-book (line book, B-S2, to FR) 7.00",
      "C,refund,R1,2026-03-04,EUR,-3.00,no_explanation,",
    ]

    expect credit_rows() == [
      "A-S1-C1 2026-03-06 DE mug 1 1200 191",
      "A-S2-C1 2026-03-09 FR book 1 700 36",
      "B-S1-C1 2026-03-06 DE mug 1 1200 191",
      "C-S2-C1 2026-03-09 FR book 1 700 36",
    ]
  })
}
