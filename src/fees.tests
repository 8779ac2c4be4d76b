import ./orders { Note, Order, Returned }
import ./shop {
  converted, credits_of, day, doubts_of, line, mugs_and_book, one, paid_order, refund, ship,
}
import ./unsold

// Its return fee is 3.00, and its delivery 4.00.
fn order_with_fee() -> Order { Order { ..mugs_and_book(9, 4), return_fee: 3 } }

fn note_for_r1(items: List<Returned>? = none, fee: money.Amount? = none) -> Note {
  Note { date: day(20), refund: "R1", items, fee }
}

const mug = "1 x SKU-mug (line mug, A-S1, to DE) 12.00"
const book = "1 x SKU-book (line book, A-S1, to DE) 9.00"

test "the return fee may come off goods that any kind of note limits" {
  var order = order_with_fee()
  refund(edit order, 9, 9)
  id: Text? = each(none, some("R1"))
  order.return_notes.push(
    each(
      Note { date: day(8), refund: id, text: "mug" },
      Note { date: day(8), refund: id, items: [one("mug")] },
    )
  )

  expect credits_of(converted(order)) == ["R1 A-S1 DE: 1 mug 9.00 at 19"]
}

test "it doesn't come off a refund whose goods no note limits" {
  var order = order_with_fee()
  refund(edit order, 9, 6)
  order.return_notes = each([], [Note { ..note_for_r1(), text: "thanks", delivery_of: [] }])
  expect doubts_of(order) == ["R1 no_explanation: "]
}

test "it needn't come off, and comes off only once" {
  var order = order_with_fee()
  order.return_notes.push(note_for_r1([Returned { line: "mug", quantity: 2 }]))
  refund(edit order, 9, each(24, 21))
  expect credits_of(converted(order)) == ["R1 A-S1 DE: 2 mug {order.refunds[0].amount} at 19"]
  order.refunds[0].amount = 18
  expect credits_of(converted(order)) == []
}

test "an explanation with the return fee counts like any other, until a note gives the fee" {
  var order = order_with_fee()
  refund(edit order, 9, 9)
  order.return_notes.push(Note { date: day(8), items: [one("mug"), one("book")] })
  expect doubts_of(order) == ["R1 several_explanations: {book} | {mug} - fee 3.00"]
  order.return_notes.push(note_for_r1(fee: 0))
  expect credits_of(converted(order)) == ["R1 A-S1 DE: 1 book 9.00 at 7"]
  order.return_notes.push(note_for_r1(fee: 3))
  expect credits_of(converted(order)) == ["R1 A-S1 DE: 1 mug 9.00 at 19"]
}

test "only a note's fee comes off an explanation that has delivery, and it's borne by the goods" {
  var order = order_with_fee()
  refund(edit order, 9, 13)
  order.return_notes.push(note_for_r1([one("mug")]))
  expect credits_of(converted(order)) == []
  order.return_notes.extend([note_for_r1(fee: 1), note_for_r1(fee: 2)])
  expect credits_of(converted(order))
    == ["R1 A-S1 DE: 1 mug 9.00 at 19, 1 Delivery 2.91 at 19, 1 Delivery 1.09 at 7"]
}

test "a note's fee has to come off, and needs no items" {
  var order = order_with_fee()
  refund(edit order, 9, 10)
  order.return_notes.push(note_for_r1(fee: 2))
  expect credits_of(converted(order)) == ["R1 A-S1 DE: 1 mug 10.00 at 19"]
  order.refunds[0].amount = 12
  expect doubts_of(order) == ["R1 no_explanation: the notes rule out {mug}"]
}

test "the sold goods have to be worth more than the fee" {
  var order = order_with_fee()
  refund(edit order, 9, 4)
  order.return_notes.push(note_for_r1([one("book")], 9))
  expect credits_of(converted(order)) == []
  order.return_notes[0].fee = 8.99
  order.refunds[0].amount = 4.01
  expect credits_of(converted(order))[0].starts_with("R1 A-S1 DE: 1 book 0.01 at 7, 1 Delivery")
}

test "the fee may come off with a debt, and only the fee lessens the credit" {
  var order = order_with_fee()
  order.payments[0].amount -= 5
  refund(edit order, 9, 4)
  order.return_notes.push(note_for_r1([one("mug")]))
  expect credits_of(converted(order)) == ["R1 A-S1 DE: 1 mug 9.00 at 19"]
  expect unsold.overpaid(order, converted(order)) == 0
}

test "a fee and a debt of the same size are two explanations" {
  var order = order_with_fee()
  order.payments[0].amount -= 3
  refund(edit order, 9, 9)
  order.return_notes.push(note_for_r1([one("mug")]))
  expect doubts_of(order) == ["R1 several_explanations: {mug} - debt 3.00 | {mug} - fee 3.00"]
}

test "a fee is divided by worth, in the order of the sales and their lines" {
  var order = paid_order([line("mug", 2, 10), line("book", 1, 10)])
  ship(edit order, 2, [("mug", 1), ("book", 1)])
  ship(edit order, 3, [("mug", 1)])
  refund(edit order, 9, 29)
  order.return_notes.push(note_for_r1(fee: 1))
  expect credits_of(converted(order))
    == ["R1 A-S1 DE: 1 mug 9.67 at 19, 1 book 9.66 at 7", "R1 A-S2 DE: 1 mug 9.67 at 19"]
}

test "units of one sale line that differ in worth bear one share" {
  goods = [(0, 12), (1, 21), (0, 9)].map(((at, euros)) => {
    Deduction { account: 0, line: at, units: 1, amount: Money.units(euros * 100) }
  })

  expect adjust(-0.01, goods).map(each => "{each.units} {each.amount}") == ["2 20.99", "1 21.00"]
}

test "what's added is divided just like what's taken off" {
  goods = List.filled_by(3, at => Deduction { account: 0, line: at, units: 1, amount: 10 })
  expect adjust(-0.04, goods).map(each => each.amount) == [9.99, 9.98, 9.99]
  expect adjust(0.04, goods).map(each => each.amount) == [10.01, 10.02, 10.01]
}

test "a loose note that's set aside allows no fee, and still stops a credit for other goods" {
  var order = order_with_fee()
  refund(edit order, 4, 1)
  order.return_notes.push(Note { date: day(5), items: [one("mug")] })
  refund(edit order, 9, 9)
  expect doubts_of(order)[1] == "R2 needs_note: a loose note would rule out {book}"
}

test "the search for a return fee spends no steps on unshipped goods" {
  unshipped = List.filled_by(60, at => line("thing{at}", 1, Money.units(100 * (at + 1))))
  var order = paid_order([line("coat", 1, 500.50)] + unshipped)
  ship(edit order, 2, [("coat", 1)])
  order.return_fee = 2.50
  order.return_notes.push(Note { date: day(5), items: [one("coat")] })
  refund(edit order, 9, 500.50)
  expect credits_of(converted(order)) == ["R1 A-S1 DE: 1 coat 500.50 at 19"]
}
