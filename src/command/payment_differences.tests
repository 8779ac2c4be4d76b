// Refunds on orders that are overpaid or have a debt.
import server/scenarios
import ../money { Amount }
import ../orders { Line, Note, Order, Payment }
import ../shop {
  day, exchange, line, off_mug, one, paid_order, refund, refund_with_text, ship, shipped,
}
import ./machine { credit_rows, run_on, run_on_all, text_of, unresolved_rows, with_tool }

// A shipped order for which that much was paid, which is more than its lines come to.
fn overpaid_order(id: Str, lines: [Line], paid: Amount) -> Order {
  Order { ..shipped(lines), id, payments: [Payment { amount: paid }] }
}

test "a refund that may be less a debt is listed until a note chooses" with scenarios {
  with_tool(() => {
    var order = paid_order([line("mug", 1, 12), line("book", 1, 7), line("coat", 1, 20)])
    ship(edit order, 2, [("mug", 1), ("book", 1), ("coat", 1)])
    exchange(edit order, 9, "coat", line("jacket", 1, 25))
    ship(edit order, 10, [("jacket", 1)])
    refund(edit order, 9, 7)
    expect run_on(order) == "1: 2 new sales, 1 new credit, 2 unresolved amounts"
    expect unresolved_rows() == [
      "A,refund,R1,2026-03-09,EUR,-7.00,several_explanations,"
        + "1 x SKU-book (line book, A-S1, to DE) 7.00 | "
        + "1 x SKU-mug (line mug, A-S1, to DE) 12.00 - debt 5.00",
      "A,order,,,EUR,-5.00,payment_difference,the customer has paid less than the order comes to",
    ]

    order.return_notes.push(Note { date: day(12), refund: "R1", items: [one("mug")] })
    expect run_on(order) == "0: 0 new sales, 1 new credit, 0 unresolved amounts"
    expect text_of("books/balances.csv").replace(`"`, "").lines()[1]
      == "A,EUR,64.00,32.00,0.00,32.00"
    expect run_on(order) == "0: 0 new sales, 0 new credits, 0 unresolved amounts"
  })
}

test "goodwill isn't taken out of the difference of a later exchange" with scenarios {
  with_tool(() => {
    var order = paid_order([line("jug", 1, 5), line("hat", 1, 45)])
    ship(edit order, 2, [("jug", 1), ("hat", 1)])
    refund(edit order, 4, 3)
    exchange(edit order, 9, "hat", line("cap", 1, 40))
    refund(edit order, 9, 5)
    ship(edit order, 10, [("cap", 1)])
    expect run_on(order) == "1: 2 new sales, 1 new credit, 3 unresolved amounts"
    expect unresolved_rows() == [
      "A,refund,R1,2026-03-04,EUR,-3.00,needs_note,"
        + "it's dated before exchange X1 and the order has a payment difference",
      "A,refund,R2,2026-03-09,EUR,-5.00,several_explanations,"
        + "overpayment 5.00 | 1 x SKU-jug (line jug, A-S1, to DE) 5.00",
      "A,order,,,EUR,5.00,payment_difference,the customer has paid more than the order comes to",
    ]
  })
}

test "a text on a cancellation or an exchange's difference doesn't credit the goods it names"
    with scenarios {
  with_tool(() => {
    var cut = overpaid_order("A", [line("mug", 1, 12)], 24)
    refund_with_text(edit cut, 5, 12, "Second mug cancelled, out of stock")
    var exchanged = Order { ..shipped([line("lamp", 1, 24)]), id: "B" }
    exchange(edit exchanged, 4, "lamp", line("mug", 1, 12))
    ship(edit exchanged, 5, [("mug", 1)])
    refund_with_text(edit exchanged, 6, 12, "Lamp exchanged for mug, difference refunded")
    var returned = overpaid_order("C", [line("mug", 1, 12), line("book", 1, 12)], 27)
    refund_with_text(edit returned, 5, 12, "Mug returned")

    expect run_on_all([cut, exchanged, returned])
      == "1: 4 new sales, 2 new credits, 5 unresolved amounts"
    why = "needs_note,its note names goods only in a text, and an overpayment could explain it"
    expect unresolved_rows().filter(row => row.contains(",refund,"))
      == ["A,refund,R1,2026-03-05,EUR,-12.00,{why}", "B,refund,R1,2026-03-06,EUR,-12.00,{why}"]

    cut.return_notes.push(Note { date: day(7), refund: "R1", items: [] })
    exchanged.return_notes.push(Note { date: day(7), refund: "R1", items: [] })
    expect run_on_all([cut, exchanged, returned])
      == "1: 0 new sales, 0 new credits, 1 unresolved amount"
    expect credit_rows()
      == ["B-S1-C1 2026-03-04 DE lamp 1 2400 383", "C-S1-C1 2026-03-05 DE mug 1 1200 192"]
  })
}

test "an allowance for a price that was overwritten isn't taken off again" with scenarios {
  with_tool(() => {
    var twice = overpaid_order("A", [line("mug", 1, 9)], 12)
    refund(edit twice, 5, 3)
    twice.return_notes = [off_mug(5, "R1", 3)]
    repaid = Order {
      ..twice,
      id: "B",
      return_notes: [Note { date: day(5), refund: "R1", items: [] }],
    }

    var less_overpaid = Order { ..twice, id: "C", lines: [line("mug", 1, 12)] }
    less_overpaid.payments[0].amount = 14.99
    var all_paid_back = Order { ..less_overpaid, id: "D" }
    all_paid_back.payments[0].amount = 17
    all_paid_back.refunds[0].amount = 8

    expect run_on_all([twice, repaid, less_overpaid, all_paid_back])
      == "1: 4 new sales, 2 new credits, 3 unresolved amounts"
    expect unresolved_rows()[0]
      == "A,refund,R1,2026-03-05,EUR,-3.00,several_explanations,"
        + "allowance on line mug 3.00 | overpayment 3.00"
    expect credit_rows()
      == ["C-S1-C1 2026-03-05 DE mug 0 300 48", "D-S1-C1 2026-03-05 DE mug 0 300 48"]
    expect run_on(Order { ..repaid, id: "A" })
      == "1: 0 new sales, 0 new credits, 1 unresolved amount"
  })
}
