// Goods that are refunded before they are shipped.
import server/scenarios
import ../orders { Note, Order }
import ../shop { day, line, move_to, one, paid_order, refund, ship, shipped }
import ./machine { credit_rows, run_on, run_on_all, text_of, unresolved_rows, with_tool }

test "delivery that's kept for cancelled goods is sold, and credited if it's refunded"
    with scenarios {
  with_tool(() => {
    var order = paid_order([line("mug", 1, 12), line("book", 1, 8), line("vase", 1, 30)], 5)
    ship(edit order, 2, [("mug", 1), ("book", 1)])
    order.more_to_ship = true
    expect run_on(order) == "1: 1 new sale, 0 new credits, 1 unresolved amount"

    order.more_to_ship = false
    move_to(edit order, 5, "FR")
    refund(edit order, 9, 30)
    expect run_on(order) == "0: 1 new sale, 0 new credits, 0 unresolved amounts"
    expect text_of("books/documents.jsonl").lines()[1]
      == `{"type":"sale","number":"A-S2","date":"2026-03-02","order":"A","currency":"EUR",`
        + `"destination":{"country":"DE"},"lines":[`
        + `{"number":1,"description":"Delivery","quantity":1,"unit_price":1.80,`
        + `"tax_percent":19.0000,"net":1.51,"tax":0.29,"gross":1.80},`
        + `{"number":2,"description":"Delivery","quantity":1,"unit_price":1.20,`
        + `"tax_percent":7.0000,"net":1.12,"tax":0.08,"gross":1.20}]}`
    expect run_on(order) == "0: 0 new sales, 0 new credits, 0 unresolved amounts"

    refund(edit order, 14, 5)
    expect run_on(order) == "0: 0 new sales, 2 new credits, 0 unresolved amounts"
  })
}

test "a cancellation counts once when its line is cut afterward" with scenarios {
  with_tool(() => {
    var plain = Order { ..paid_order([line("mug", 3, 12)], 6), more_to_ship: true }
    refund(edit plain, 1, 12)
    expect run_on_all([plain, Order { ..plain, id: "B" }, Order { ..plain, id: "C" }])
      == "1: 0 new sales, 0 new credits, 3 unresolved amounts"

    plain.lines[0].quantity = 2
    ship(edit plain, 2, [("mug", 1)])
    var waived = Order { ..plain, id: "B" }
    refund(edit waived, 8, 3)
    waived.return_notes = [Note { date: day(8), refund: "R2", items: [], delivery_of: ["P1"] }]
    var cut_further = Order { ..plain, id: "C", lines: [line("mug", 1, 12)], more_to_ship: false }
    refund(edit cut_further, 3, 12)
    cut_further.return_notes = [Note { date: day(3), refund: "R2", items: [] }]

    expect run_on_all([plain, waived, cut_further])
      == "1: 3 new sales, 1 new credit, 2 unresolved amounts"
    expect unresolved_rows() == ["A", "B"].map(id => {
      "{id},order,,,EUR,15.00,not_shipped,1 x SKU-mug (line mug) 12.00 | delivery 3.00"
    })

    expect credit_rows() == ["B-S1-C1 2026-03-08 DE delivery 1 300 48"]
  })
}

test "a cancelled line may be removed, but a documented refund may not change" with scenarios {
  with_tool(() => {
    var removed = paid_order([line("mug", 1, 12), line("pen", 1, 3)])
    ship(edit removed, 2, [("mug", 1)])
    refund(edit removed, 3, 3)
    removed.return_notes = [Note { date: day(3), items: [one("pen")] }]
    var changed = Order { ..shipped([line("mug", 2, 12)]), id: "B" }
    refund(edit changed, 5, 12)
    expect run_on_all([removed, changed]) == "0: 2 new sales, 1 new credit, 0 unresolved amounts"

    removed.lines.truncate(1)
    refund(edit removed, 5, 12)
    changed.refunds[0].amount = 24
    expect run_on_all([removed, changed]) == "1: 0 new sales, 1 new credit, 1 unresolved amount"
    expect unresolved_rows() == [
      "B,order,,,EUR,-12.00,order_held,"
        + "refund R1 was documented as 12.00, and is now changed or gone",
    ]

    expect credit_rows()
      == ["B-S1-C1 2026-03-05 DE mug 1 1200 191", "A-S1-C1 2026-03-05 DE mug 1 1200 192"]
  })
}
