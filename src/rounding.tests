// Refunds that are a few cents from their goods' worth.
import ./ledger { Ledger }
import ./money { Amount, Money, Tolerance }
import ./orders { Note, Order, Returned }
import ./shop {
  converted, credits_of, day, doubts_of, give_back, line, mugs_and_book, one, one_each, paid_order,
  refund, ship, shipped,
}

fn credits(order: Order, tolerance: Tolerance = 0.02) -> List<Text> {
  credits_of(converted(order, tolerance: tolerance))
}

const mug = "1 x SKU-mug (line mug, A-S1, to DE) 12.00"
const book = "1 x SKU-book (line book, A-S1, to DE) 20.00"

test "goods are credited for the refund if it's within the amount, above or below" {
  var order = mugs_and_book(20)
  (most, off) = (each(0..6), each(-6..7))
  amount = Money.units(1200 + off)
  give_back(edit order, 6, amount, ["mug"])
  if off.abs() <= most {
    expect credits(order, Money.units(most)) == ["R1 A-S1 DE: 1 mug {amount} at 19"]
  } else {
    expect doubts_of(order, Money.units(most)) == ["R1 no_explanation: "]
  }
}

test "any kind of note that limits the goods allows rounding" {
  var order = mugs_and_book(20)
  refund(edit order, 6, 19.99)
  id: Text? = each(none, some("R1"))
  order.return_notes.push(
    each(
      Note { date: day(5), refund: id, text: "book" },
      Note { date: day(5), refund: id, items: one_each(["book"]) },
    )
  )

  expect credits(order) == ["R1 A-S1 DE: 1 book 19.99 at 7"]
}

test "a refund isn't rounded unless notes limit it to those goods, with no fee or part" {
  var order = mugs_and_book(20, 4)
  refund(edit order, 6, 19.99)
  own = Note { date: day(5), refund: "R1", items: one_each(["book"]) }
  order.return_notes = each(
    [],
    [Note { date: day(5), refund: "R1", text: "thanks" }],
    [Note { date: day(7), items: one_each(["book"]) }],
    [Note { ..own, items: one_each(["mug"]) }],
    [Note { ..own, items: one_each(["mug", "book"]) }],
    [Note { ..own, delivery_of: ["P1"] }],
    [own, Note { date: day(9), refund: "R1", fee: 0 }],
    [Note { ..own, fee: 0.02 }],
    [Note { ..own, goodwill: 0.01 }],
  )

  expect doubts_of(order, 0.05) == ["R1 no_explanation: "]
}

test "a loose note that's set aside allows no rounding" {
  var order = mugs_and_book(20)
  refund(edit order, 4, 1)
  order.return_notes.push(Note { date: day(5), items: one_each(["book"]) })
  refund(edit order, 6, 19.99)
  expect doubts_of(order, 0.02) == ["R1 no_explanation: ", "R2 no_explanation: "]
}

test "rounding mixes with no delivery, fee, debt, overpayment or unshipped goods" {
  var order = paid_order([line("book", 1, 20), line("jug", 1, 7)], 4)
  ship(edit order, 2, [("book", 1)])
  order.return_fee = 3
  (paid, exact): (Amount, Amount) = each((31, 24), (31, 17), (26, 15), (36, 25), (31, 27))
  order.payments[0].amount = paid
  give_back(edit order, 6, exact, ["book"])
  expect doubts_of(order, 0.02) == []
  order.refunds[0].amount -= 0.01
  expect credits(order) == [] and doubts_of(order, 0.02) == doubts_of(order)
}

test "an exact explanation of any kind comes before rounding" {
  var order = shipped([line("mug", 2, 12), line("cup", 2, 12.01)])
  refund(edit order, 6, 12)
  order.return_notes.push(Note { date: day(5), text: "mug or cup" })
  expect credits(order) == ["R1 A-S1 DE: 1 mug 12.00 at 19"]

  order.refunds[0].amount = 11.99
  order.payments[0].amount -= 0.02
  expect credits(order) == ["R1 A-S1 DE: 1 cup 12.01 at 19"]

  order.return_fee = 0.01
  expect doubts_of(order, 0.02) == doubts_of(order) and credits(order) == []
}

test "several choices that are near are listed with their differences, whichever is nearest" {
  var order = shipped([line("mug", 1, 12), line("cup", 1, 12.03), line("jug", 1, 12.04)])
  refund(edit order, 6, 12.01)
  order.return_notes.push(Note { date: day(5), text: "mug, cup or jug" })
  expect doubts_of(order, 0.02) == [
    "R1 several_explanations: {mug} + rounding 0.01 | "
      + "1 x SKU-cup (line cup, A-S1, to DE) 12.03 - rounding 0.02",
  ]
}

test "a refund of a cent or two is never rounded to no goods" {
  var order = mugs_and_book(20)
  refund(edit order, 6, each(0.01, 0.02))
  order.return_notes.push(
    each(Note { date: day(5), refund: "R1", items: [] }, Note { date: day(5), text: "mug" })
  )

  expect doubts_of(order, 0.02) == ["R1 no_explanation: "]
}

test "no line is credited for more than was sold" {
  var order = mugs_and_book(20)
  give_back(edit order, 6, 20.01, ["book"])
  why = "would credit 20.01 on line 2 of A-S1, which has 20.00 left"
  expect doubts_of(order, 0.02) == ["R1 no_explanation: {book} + rounding 0.01 {why}"]

  // The mug's line could bear all of the difference, but the book's has a share.
  order.refunds[0].amount = 32.02
  order.return_notes[0].items = one_each(["mug", "book"])
  expect credits(order) == []
  expect doubts_of(order, 0.02) == ["R1 no_explanation: {mug} + {book} + rounding 0.02 {why}"]
}

test "a note can give the cent that a line can't bear as goodwill on other goods" {
  var order = mugs_and_book(20)
  give_back(edit order, 6, 20.01, ["book"])
  order.return_notes[0].goodwill = 0.01
  expect credits(order) == ["R1 A-S1 DE: 0 mug 0.01 at 19, 1 book 20.00 at 7"]
}

test "after a refund that was rounded up, the line's last unit counts at its lower worth" {
  var order = shipped([line("mug", 2, 12), line("cup", 1, 12)])
  give_back(edit order, 6, 12.02, ["mug"])
  refund(edit order, 7, 12)
  expect credits(order) == ["R1 A-S1 DE: 1 mug 12.02 at 19"]
  order.return_notes.push(Note { date: day(7), refund: "R2", items: one_each(["mug"]) })
  expect credits(order) == ["R1 A-S1 DE: 1 mug 12.02 at 19"]
}

test "like units are taken from the latest sale, unless a note names the one that has room" {
  var order = paid_order([line("mug", 3, 12)])
  ship(edit order, 2, [("mug", 2)])
  ship(edit order, 3, [("mug", 1)])
  give_back(edit order, 6, 12.02, ["mug"])
  expect credits(order) == []
  order.return_notes[0].items = [one("mug", "P1")]
  expect credits(order) == ["R1 A-S1 DE: 1 mug 12.02 at 19"]
}

test "a line that has no share needs no room" {
  var order = shipped([line("mug", 1, 12), line("book", 2, 20)])
  give_back(edit order, 6, 32.01, ["mug", "book"])
  expect credits(order) == ["R1 A-S1 DE: 1 mug 12.00 at 19, 1 book 20.01 at 7"]
}

test "a line's last unit can have just the money that earlier rounding left" {
  var order = mugs_and_book(20)
  (first, second): (Amount, Amount) = each((11.98, 12.02), (12.02, 11.98))
  give_back(edit order, 6, first, ["mug"])
  give_back(edit order, 7, second, ["mug"])
  expect credits(order) == ["R1 A-S1 DE: 1 mug {first} at 19", "R2 A-S1 DE: 1 mug {second} at 19"]
  order.refunds[1].amount += 0.01
  expect credits(order, 0.05) == ["R1 A-S1 DE: 1 mug {first} at 19"]
}

test "a refund isn't rounded if it becomes exact once a later one has paid back an overpayment" {
  var order = mugs_and_book(20)
  order.payments[0].amount += 5.02
  give_back(edit order, 6, 12.02, ["mug"])
  refund(edit order, 7, 5)
  expect credits(order) == ["R1 A-S1 DE: 1 mug 12.00 at 19"]
}

test "a refund isn't rounded if it's exact after an earlier part refund" {
  var order = shipped([line("mug", 1, 12), line("book", 1, 12)])
  refund(edit order, 5, 0.04)
  order.return_notes.push(Note { date: day(5), refund: "R1", goodwill: 0.04 })
  give_back(edit order, 8, 11.98, ["mug"])
  expect credits(order)
    == ["R1 A-S1 DE: 0 mug 0.02 at 19, 0 book 0.02 at 7", "R2 A-S1 DE: 1 mug 11.98 at 19"]
}

test "a refund isn't rounded if it's exact once another has used up its loose note" {
  var order = shipped([line("book", 1, 20), line("lamp", 1, 19.99)])
  order.return_notes.push(Note { date: day(5), items: one_each(["book"]) })
  refund(edit order, 6, 19.99)
  refund(edit order, 7, 20)
  expect credits(order) == ["R2 A-S1 DE: 1 book 20.00 at 7", "R1 A-S1 DE: 1 lamp 19.99 at 19"]
}

test "a rounded refund keeps its turn, so that a later one doesn't use up its loose note" {
  var order = mugs_and_book(20)
  for (on, amount) in [(5, Money.units(1199)), (8, 12)] {
    order.return_notes.push(Note { date: day(on), items: one_each(["mug"]) })
    refund(edit order, on + 1, amount)
  }

  expect credits(order) == ["R1 A-S1 DE: 1 mug 11.99 at 19", "R2 A-S1 DE: 1 mug 12.00 at 19"]
}

test "goodwill of any date stays off goods whose refund is rounded" {
  var order = mugs_and_book(20)
  give_back(edit order, 6, 19.99, ["book"])
  refund(edit order, each(5, 7), 3)
  order.return_notes.push(Note { date: day(7), refund: "R2", goodwill: 3 })
  expect credits(order) == ["R1 A-S1 DE: 1 book 19.99 at 7", "R2 A-S1 DE: 0 mug 3.00 at 19"]
}

test "goods are rounded from their worth after an allowance" {
  var order = mugs_and_book(20)
  refund(edit order, 5, 3)
  allowances = [orders.Allowance { line: "mug", amount: 3 }]
  order.return_notes.push(Note { date: day(5), refund: "R1", allowances })
  give_back(edit order, 8, 9.01, ["mug"])
  expect credits(order) == ["R1 A-S1 DE: 0 mug 3.00 at 19", "R2 A-S1 DE: 1 mug 9.01 at 19"]
}

test "a refund is rounded once another that was rounded has taken its exact goods" {
  var order = shipped([line("mug", 1, 12), line("cup", 1, 12.01)])
  give_back(edit order, 6, 11.99, ["mug"])
  refund(edit order, 7, 12)
  order.return_notes.push(Note { date: day(7), refund: "R2", text: "mug or cup" })
  expect credits(order) == ["R1 A-S1 DE: 1 mug 11.99 at 19", "R2 A-S1 DE: 1 cup 12.00 at 19"]
}

const after_r1 = "R2 needs_note: refund R1 was rounded up"

test "after a refund is rounded up, one of any date needs items, unless it's the whole overpayment" {
  var order = mugs_and_book(20)
  give_back(edit order, 6, 12.01, ["mug"])
  books = converted(order, tolerance: 0.01)
  refund(edit order, each(4, 6, 9), 20)
  own = Note { date: day(4), refund: "R2" }
  order.return_notes.push(
    each(own, Note { ..own, text: "book" }, Note { date: day(4), text: "book" })
  )
  expect doubts_of(order, books: books) == [after_r1]

  if each(true, false) {
    order.return_notes.push(Note { ..own, items: one_each(["book"]) })
  } else {
    order.return_notes.truncate(1)
    order.payments[0].amount += 3
    order.refunds[1].amount = 3
  }

  expect doubts_of(order, books: books) == []
}

test "a refund is rounded up if it's above a lower worth, but not if it's just below the price" {
  var order = mugs_and_book(20)
  (off, amount, is_up): (Amount, Amount, Bool) = each(
    (3, 9.01, true),
    (3, 9, false),
    (3, 8.99, false),
    (0.04, 11.97, true),
    (0.04, 11.99, false),
  )
  give_back(edit order, 8, amount, ["mug"])
  order.refunds.push(orders.Refund { id: "off", date: day(5), amount: off })
  allowances = [orders.Allowance { line: "mug", amount: off }]
  order.return_notes.push(Note { date: day(5), refund: "off", allowances })
  first =
    converted(Order { ..order, refunds: [order.refunds[1]], return_notes: [order.return_notes[1]] })
  books = converted(order, first, 0.01)
  order.refunds.push(orders.Refund { id: "R2", date: day(4), amount: 20 })
  expect doubts_of(order, books: books) == if is_up { [after_r1] } else { [] }
}

test "a cent that a note gives as an allowance isn't rounding" {
  var order = mugs_and_book(20)
  give_back(edit order, 6, 12.01, ["mug"])
  order.return_notes[0].allowances = [orders.Allowance { line: "mug", amount: 0.01 }]
  books = converted(order)
  refund(edit order, 4, 20)
  expect doubts_of(order, books: books) == []
}

type Remark = text | items
type Slip = Int where -2 <= it <= 2

// A refund with a note of its own may be a cent or two out. A run may come before it, with or
// without the option.
data Return { unit: u8, on: u8, note: (Remark, Slip)?, follows_rounding_run: Bool? }
type Returns = List<Return> where it.size <= 5

test "however refunds are rounded, dated and run, each credit is for the goods that came back" (
  book_is_a_pair: Bool,
  returns: Returns,
) {
  var order = shipped([line("mug", 2, 12), line("book", 2, if book_is_a_pair { 24 } else { 12 })])
  var held = order.lines + order.lines, books = Ledger.new(), truth = List<Text>()
  for each in returns.first_items(held.size) {
    if each.follows_rounding_run is some(has_option) {
      books = converted(order, books, if has_option { 0.02 } else { 0 })
    }

    unit = held.remove(Int(each.unit) % held.size)
    refund(edit order, 5 + Int(each.on) % 3, unit.unit_price)
    id = "R{order.refunds.size}"
    truth.push("{id} A-S1 DE: 1 {unit.id} ")
    (remark, slip) = each.note else continue
    order.refunds[order.refunds.size - 1].amount += Money.units(slip)
    items = if remark is :items { some(one_each([unit.id])) } else { none }
    order.return_notes.push(Note { date: day(8), refund: id, text: unit.id, items })
  }

  for credit in credits_of(converted(order, books, 0.02)) {
    expect truth.any(start => credit.starts_with(start)) and not credit.contains(",")
  }
}
