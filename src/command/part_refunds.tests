// Fees, allowances and goodwill.
import server/scenarios
import ../orders { Address, Allowance, Note, Order }
import ../shop {
  day, exchange, give_back, line, mugs_and_book, mugs_and_french_book, off_mug, one_each,
  paid_order, refund, ship,
}
import ./machine { credit_rows, run_on, run_on_all, unresolved_rows, with_tool }

test "a return less a fee is credited once a note limits its goods or gives the fee"
    with scenarios {
  with_tool(() => {
    var noted = Order { ..mugs_and_book(8), return_fee: 3 }
    var bare = Order { ..noted, id: "B" }
    refund(edit noted, 6, 9)
    noted.return_notes.push(Note { date: day(5), items: one_each(["mug"]) })
    refund(edit bare, 6, 17)
    expect run_on_all([noted, bare]) == "1: 2 new sales, 1 new credit, 1 unresolved amount"
    expect unresolved_rows() == ["B,refund,R1,2026-03-06,EUR,-17.00,no_explanation,"]

    refund(edit bare, 9, 10)
    bare.return_notes = [
      Note { date: day(8), refund: "R1", items: one_each(["mug", "book"]) },
      Note { date: day(9), refund: "R2", fee: 2 },
    ]

    expect run_on_all([noted, bare]) == "0: 0 new sales, 2 new credits, 0 unresolved amounts"
    expect credit_rows() == [
      "A-S1-C1 2026-03-06 DE mug 1 900 144",
      "B-S1-C1 2026-03-06 DE mug 1 1020 163",
      "B-S1-C1 2026-03-06 DE book 1 680 44",
      "B-S1-C2 2026-03-09 DE mug 1 1000 159",
    ]
  })
}

test "mugs come back at their worth after an allowance, until nothing is left" with scenarios {
  with_tool(() => {
    var order = mugs_and_book(8)
    refund(edit order, 5, 3)
    refund(edit order, 8, 9)
    order.return_notes.push(off_mug(5, "R1", 3))
    expect run_on(order) == "1: 1 new sale, 1 new credit, 1 unresolved amount"
    expect unresolved_rows()[0].starts_with("A,refund,R2,2026-03-08,EUR,-9.00,needs_note,")

    refund(edit order, 9, 12)
    refund(edit order, 10, 0.01)
    order.return_notes.extend([
      Note { date: day(9), refund: "R2", items: one_each(["mug"]) },
      Note { date: day(9), refund: "R3", items: one_each(["mug"]) },
      off_mug(10, "R4", 0.01),
    ])

    expect run_on(order) == "1: 0 new sales, 2 new credits, 1 unresolved amount"
    expect unresolved_rows()[0].starts_with("A,refund,R4,2026-03-10,EUR,-0.01,no_explanation,")
    expect credit_rows() == [
      "A-S1-C1 2026-03-05 DE mug 0 300 48",
      "A-S1-C2 2026-03-08 DE mug 1 900 143",
      "A-S1-C3 2026-03-09 DE mug 1 1200 192",
    ]
  })
}

test "goodwill waits for an earlier return, and then goes on what was kept" with scenarios {
  with_tool(() => {
    var order = paid_order([line("mug", 1, 12), line("jug", 1, 12), line("book", 1, 8)])
    ship(edit order, 2, [("mug", 1), ("jug", 1)])
    ship(edit order, 9, [("book", 1)])
    order.shipments[1].address = Address { country: "FR" }
    refund(edit order, 5, 12)
    refund(edit order, 6, 5)
    order.return_notes.push(Note { date: day(6), refund: "R2", goodwill: 5 })
    expect run_on(order) == "1: 2 new sales, 0 new credits, 2 unresolved amounts"
    expect unresolved_rows()[1] == "A,refund,R2,2026-03-06,EUR,-5.00,waiting,refund R1 is in doubt"

    order.return_notes.push(Note { date: day(10), refund: "R1", items: one_each(["mug"]) })
    expect run_on(order) == "0: 0 new sales, 3 new credits, 0 unresolved amounts"
    expect credit_rows() == [
      "A-S1-C1 2026-03-05 DE mug 1 1200 192",
      "A-S1-C2 2026-03-06 DE jug 0 300 48",
      "A-S2-C1 2026-03-09 FR book 0 200 10",
    ]
  })
}

test "an allowance needs its destination, and goodwill leaves an overpayment alone" with scenarios {
  with_tool(() => {
    var unclear = paid_order([line("mug", 2, 12)])
    ship(edit unclear, 2, [("mug", 1)])
    ship(edit unclear, 3, [("mug", 1)])
    unclear.shipments[1].address = Address { country: "FR" }
    refund(edit unclear, 5, 3)
    unclear.return_notes = [off_mug(5, "R1", 3)]
    named = Order { ..unclear, id: "B", return_notes: [off_mug(5, "R1", 3, "P1")] }

    var overpaid = Order { ..paid_order([line("jug", 1, 10), line("hat", 1, 45)]), id: "C" }
    ship(edit overpaid, 2, [("jug", 1), ("hat", 1)])
    exchange(edit overpaid, 9, "hat", line("cap", 1, 40))
    ship(edit overpaid, 10, [("cap", 1)])
    refund(edit overpaid, 10, 3)
    refund(edit overpaid, 12, 5)
    overpaid.return_notes = [Note { date: day(10), refund: "R1", goodwill: 3 }]

    expect run_on_all([unclear, named, overpaid])
      == "1: 6 new sales, 4 new credits, 1 unresolved amount"
    expect unresolved_rows()[0].starts_with("A,refund,R1,2026-03-05,EUR,-3.00,several_explanations")
    expect credit_rows() == [
      "B-S1-C1 2026-03-05 DE mug 0 300 48",
      "C-S1-C1 2026-03-09 DE hat 1 4500 718",
      "C-S1-C2 2026-03-10 DE jug 0 60 10",
      "C-S2-C1 2026-03-10 DE cap 0 240 38",
    ]
  })
}

test "a part refund needs money left on a sale, and no overpayment that could explain it"
    with scenarios {
  with_tool(() => {
    var returned = mugs_and_french_book("A", 20)
    give_back(edit returned, 6, 21, ["book"])
    returned.return_notes[0].allowances = [Allowance { line: "book", amount: 1 }]
    var unshipped = Order { ..paid_order([line("mug", 1, 12)]), id: "B" }
    refund(edit unshipped, 2, 3)
    unshipped.return_notes = [Note { date: day(2), refund: "R1", goodwill: 3 }]
    var paid_back = mugs_and_french_book("C", 20)
    paid_back.payments[0].amount = 49
    refund(edit paid_back, 9, 3)
    refund(edit paid_back, 10, 5)
    paid_back.return_notes = [off_mug(9, "R1", 3)]

    expect run_on_all([returned, unshipped, paid_back])
      == "1: 4 new sales, 1 new credit, 3 unresolved amounts"
    expect unresolved_rows() == [
      "A,refund,R1,2026-03-06,EUR,-21.00,no_explanation,"
        + "the allowance of 1.00 on line book is more than the 0.00 it has left",
      "B,refund,R1,2026-03-02,EUR,-3.00,no_explanation,"
        + "the goodwill of 3.00 is more than the 0.00 that the unreturned goods are worth",
      "B,order,,,EUR,12.00,not_shipped,1 x SKU-mug (line mug) 12.00",
    ]

    expect credit_rows() == ["C-S1-C1 2026-03-09 DE mug 0 300 48"]
  })
}
