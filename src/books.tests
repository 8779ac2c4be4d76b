import ./shop { line, paid_order, refund, ship, tax_rates }
import ./stories/play_orders { Cents, Steps, played }

fn refunded_order() -> Order {
  var order = paid_order([line("mug", 2, 12), line("cup", 1, 5)])
  ship(edit order, 2, [("mug", 2)])
  refund(edit order, 3, 17)
  order
}

fn posted(order: Order, journal: [u8] = []) -> Books {
  var books = read(journal)
  books.post(order, tax_rates())
  books
}

test "the journal reads back, and posting the same order again adds nothing" {
  first = posted(refunded_order())
  expect (first.new_sales, first.new_credits) == (1, 1)
  again = posted(refunded_order(), first.journal)
  expect again == Books { ..first, new_sales: 0, new_credits: 0 }
}

test "a later export only adds to the documents" {
  var order = refunded_order()
  first = posted(order)
  refund(edit order, 4, 12)
  second = posted(order, first.journal)
  expect (second.new_sales, second.new_credits) == (0, 1)
  expect second.documents.starts_with(first.documents)
  expect read(second.journal).statements.values().map(each => each.credits) == [24]
}

test "a journal that was damaged is refused" {
  journal = posted(refunded_order()).journal.utf8_lossy()
  [sale, credit, ..] = journal.lines() else panic("it has a sale and a credit")
  expect read(sale) fails Damaged { line_number: 1, .. }
  expect read("{credit}\n") fails Damaged { line_number: 1, .. }
  expect read("{sale.replace(`"shipment":"P1",`, "")}\n") fails Damaged { line_number: 1, .. }
  second = each(
    "{sale}",
    sale.replace("A-S1", "A-S2"),
    sale.replace("P1", "P2"),
    sale.replace("A-S1", "A-S2").replace(`"shipment":"P1",`, ""),
    "\{}",
    credit.replace("A-S1", "A-S9"),
    credit.replace(`"DE"`, `"FR"`),
    credit.replace(`"quantity":1`, `"quantity":3`),
    credit.replace(`"sale_line":1`, `"sale_line":9`),
    credit.replace("12.00", "13.00"),
  )

  expect read("{sale}\n{second}\n") fails Damaged { line_number: 2, .. }
}

test "the journal of any history reads back as the books that wrote it" (
  delivery: Cents,
  steps: Steps,
  later: Steps,
) {
  var story = played(delivery, steps)
  for step in later { story.play(step) }
  books = posted(story.order, story.journal)
  expect read(books.journal) == Books { ..books, new_sales: 0, new_credits: 0 }
}

test "books from before there were sales of delivery alone open, and gain that sale" {
  lines = [
    `{"type":"sale","number":"A-S1","date":"2026-03-02","order":"A","shipment":"P1",`
      + `"currency":"EUR","destination":{"country":"DE"},"lines":[{"number":1,`
      + `"goods":{"line":"mug","sku":"SKU-mug"},"description":"mug","quantity":1,`
      + `"unit_price":20.00,"tax_percent":19.0000,"net":16.81,"tax":3.19,`
      + `"gross":20.00},{"number":2,"description":"Delivery","quantity":1,"unit_price":2.00,`
      + `"tax_percent":19.0000,"net":1.68,"tax":0.32,"gross":2.00}]}`,
    `{"type":"repayment","order":"A","refund":"R1","date":"2026-03-09","amount":30.00,`
      + `"unshipped":[{"line":"vase","quantity":1}],"delivery":0.00}`,
    `{"type":"statement","order":"A","currency":"EUR","sales":22.00,"credits":0.00,`
      + `"unresolved":[{"amount":3.00,"reason":"not_shipped","details":["delivery 3.00"]}],`
      + `"kept":25.00}`,
  ]

  journal = lines.join("\n") + "\n"
  var order = paid_order([line("mug", 1, 20), line("vase", 1, 30)], 5)
  ship(edit order, 2, [("mug", 1)])
  refund(edit order, 9, 30)
  books = posted(order, journal)
  expect books.journal.starts_with(journal) and books.documents.starts_with(lines[0])
  expect (books.new_sales, books.new_credits) == (1, 0)
  expect books.statements["A"].unresolved.is_empty()
}
