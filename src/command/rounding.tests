// Refunds that are a few cents out, with and without `--rounding`.
import server/scenarios
import ../money { Amount }
import ../orders { Address, Note, Order }
import ../shop {
  day, give_back, line, mugs_and_book, mugs_and_french_book, one, one_each, paid_order, refund,
  ship,
}
import ./machine { credit_rows, run_on, run_on_all, unresolved_rows, with_tool }

// Two mugs at 12.00 and a book at 20.00, with a refund whose own note lists one of each of `ids`.
fn with_return(amount: Amount, ids: [Str], delivery_charge: Amount = 0) -> Order {
  var order = mugs_and_book(20, delivery_charge)
  refund(edit order, 6, amount)
  order.return_notes.push(Note { date: day(5), refund: "R1", items: one_each(ids) })
  order
}

test "a refund that's a cent short is listed until a run has --rounding" with scenarios {
  with_tool(() => {
    var order = with_return(19.99, ["book"])
    order.return_notes[0].refund = none
    expect run_on(order) == "1: 1 new sale, 0 new credits, 1 unresolved amount"
    expect run_on(order, "--rounding 0") == "1: 0 new sales, 0 new credits, 1 unresolved amount"
    expect run_on(order, "--rounding 0.02") == "0: 0 new sales, 1 new credit, 0 unresolved amounts"
    expect credit_rows() == ["A-S1-C1 2026-03-06 DE book 1 1999 131"]
  })
}

test "a refund above its goods is credited if their line has the money" with scenarios {
  with_tool(() => {
    expect run_on(with_return(12.02, ["mug"]), "--rounding 0.02")
      == "0: 1 new sale, 1 new credit, 0 unresolved amounts"
    expect run_on(Order { ..with_return(20.01, ["book"]), id: "B" }, "--rounding 0.02")
      == "1: 1 new sale, 0 new credits, 1 unresolved amount"
    expect credit_rows() == ["A-S1-C1 2026-03-06 DE mug 1 1202 192"]
    expect unresolved_rows()[0].starts_with("B,refund,R1,2026-03-06,EUR,-20.01,no_explanation,")
  })
}

test "a refund that's too far out, or has no note, a fee or delivery, isn't rounded"
    with scenarios {
  with_tool(() => {
    too_far = with_return(11.97, ["mug"])
    bare = Order { ..with_return(19.99, ["book"]), id: "B", return_notes: [] }
    var with_fee = Order { ..with_return(19.99, ["book"]), id: "C" }
    with_fee.return_notes[0].fee = 0
    with_delivery = Order { ..with_return(24.94, ["book"], 4.95), id: "D" }
    expect run_on_all([too_far, bare, with_fee, with_delivery], "--rounding 0.02")
      == "1: 4 new sales, 0 new credits, 4 unresolved amounts"
    expect unresolved_rows().all(row => row.ends_with(",no_explanation,"))
  })
}

test "an exact explanation is credited, and several near ones are listed" with scenarios {
  with_tool(() => {
    var exact = paid_order([line("mug", 2, 12), line("cup", 2, 12.01)])
    ship(edit exact, 2, [("mug", 2), ("cup", 2)])
    exact.return_notes.push(Note { date: day(5), refund: "R1", text: "MUG or CUP came back" })
    var near = Order { ..exact, id: "B" }
    refund(edit exact, 6, 12)
    refund(edit near, 6, 11.99)
    expect run_on_all([exact, near], "--rounding 0.02")
      == "1: 2 new sales, 1 new credit, 1 unresolved amount"
    expect credit_rows() == ["A-S1-C1 2026-03-06 DE mug 1 1200 191"]
    expect unresolved_rows() == [
      "B,refund,R1,2026-03-06,EUR,-11.99,several_explanations,"
        + "1 x SKU-mug (line mug, B-S1, to DE) 12.00 - rounding 0.01 | "
        + "1 x SKU-cup (line cup, B-S1, to DE) 12.01 - rounding 0.02",
    ]
  })
}

test "a difference is divided among sales, and later runs accept it with any amount or none"
    with scenarios {
  with_tool(() => {
    var order = Order { ..with_return(31.98, ["mug", "book"]), shipments: [] }
    ship(edit order, 2, [("mug", 2)])
    ship(edit order, 3, [("book", 1)])
    order.shipments[1].address = Address { country: "FR" }
    expect run_on(order, "--rounding 0.05") == "0: 2 new sales, 2 new credits, 0 unresolved amounts"
    for options in ["", "--rounding 0.01"] {
      expect run_on(order, options) == "0: 0 new sales, 0 new credits, 0 unresolved amounts"
    }

    expect credit_rows()
      == ["A-S1-C1 2026-03-06 DE mug 1 1199 191", "A-S2-C1 2026-03-06 FR book 1 1999 104"]
  })
}

test "after a refund is rounded up, the next needs a note with items" with scenarios {
  with_tool(() => {
    var bare = mugs_and_french_book("A", 12)
    refund(edit bare, 6, 12.02)
    refund(edit bare, 10, 12)
    bare.return_notes = [Note { date: day(5), refund: "R1", items: [one("mug")] }]
    var noted = Order { ..bare, id: "B" }
    noted.return_notes.push(Note { date: day(9), refund: "R2", items: [one("book")] })
    var rounded_down = Order { ..mugs_and_french_book("C", 20), return_notes: bare.return_notes }
    refund(edit rounded_down, 6, 11.98)
    refund(edit rounded_down, 10, 20)

    expect run_on_all([bare, noted, rounded_down], "--rounding 0.02")
      == "1: 6 new sales, 5 new credits, 1 unresolved amount"
    expect unresolved_rows()
      == ["A,refund,R2,2026-03-10,EUR,-12.00,needs_note,refund R1 was rounded up"]

    // That holds in a later run without the option, and for a refund that's dated earlier.
    bare.refunds[1].date = day(4)
    expect run_on(bare) == "1: 0 new sales, 0 new credits, 1 unresolved amount"
    expect unresolved_rows()[0].ends_with("needs_note,refund R1 was rounded up")
  })
}

test "rounding gives way to an overpayment's cents, and goodwill takes a cent that can't be rounded"
    with scenarios {
  with_tool(() => {
    var overpaid = mugs_and_french_book("A", 20)
    overpaid.payments[0].amount = 49.02
    give_back(edit overpaid, 6, 12.02, ["mug"])
    refund(edit overpaid, 7, 5)
    var too_much = mugs_and_french_book("B", 20)
    give_back(edit too_much, 6, 20.01, ["book"])
    var with_goodwill = Order { ..too_much, id: "C" }
    with_goodwill.return_notes[0].goodwill = 0.01

    expect run_on_all([overpaid, too_much, with_goodwill], "--rounding 0.02")
      == "1: 6 new sales, 3 new credits, 1 unresolved amount"
    expect unresolved_rows() == [
      "B,refund,R1,2026-03-06,EUR,-20.01,no_explanation,"
        + "1 x SKU-book (line book, B-S2, to FR) 20.00 + rounding 0.01 "
        + "would credit 20.01 on line 1 of B-S2, which has 20.00 left",
    ]

    expect credit_rows() == [
      "A-S1-C1 2026-03-06 DE mug 1 1200 191",
      "C-S1-C1 2026-03-06 DE mug 0 1 0",
      "C-S2-C1 2026-03-06 FR book 1 2000 104",
    ]
  })
}
