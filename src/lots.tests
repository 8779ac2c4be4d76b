// What goods are worth after money was taken off them.
import ./convert
import ./orders { Note, Order, Returned }
import ./shop {
  converted, credits_of, day, exchange, line, move_to, mugs_and_book, paid_order, refund, ship,
}

// Credits money and no units on the first line of the last sale, as refund R1 on day 20.
fn with_money_off(edit order: Order, amount: Money) -> Ledger {
  var books = converted(order)
  refund(edit order, 20, amount)
  off = Deduction { account: books.accounts.size - 1, line: 0, amount }
  books.credit(day(20), :refund("R1"), [off])
  books
}

fn returns_in(order: Order, books: Ledger) -> List<Text> {
  credits_of(converted(order, books)).filter(credit => not credit.starts_with("R1"))
}

test "a unit of either worth can explain a refund" {
  var order = mugs_and_book(7)
  books = with_money_off(edit order, 3)
  (amount, credit) = each((9, "1 mug 9.00"), (12, "1 mug 12.00"), (21, "2 mug 21.00"))
  refund(edit order, 9, Money.units(amount * 100))
  expect returns_in(order, books) == ["R2 A-S1 DE: {credit} at 19"]
}

test "goods don't explain a refund of their old price" {
  var order = mugs_and_book(7)
  books = with_money_off(edit order, 3)
  refund(edit order, 9, 24)
  expect returns_in(order, books) == []
}

test "an exchange takes the dearer unit, and then the other, even if it's worth nothing" {
  var order = mugs_and_book(7)
  (off, rest) = each((3, "9.00"), (12, "0.00"))
  books = with_money_off(edit order, Money.units(off * 100))
  exchange(edit order, 9, "mug", line("cup", 1, 12))
  exchange(edit order, 10, "mug", line("jug", 1, 12))
  expect returns_in(order, books)
    == ["X1 A-S1 DE: 1 mug 12.00 at 19", "X2 A-S1 DE: 1 mug {rest} at 19"]
}

test "an exchange takes the dearer of like units, but doesn't choose a destination by worth" {
  var order = paid_order([line("mug", 2, 12)])
  ship(edit order, 2, [("mug", 1)])
  country = each("DE", "FR")
  move_to(edit order, 3, country)
  ship(edit order, 4, [("mug", 1)])
  books = with_money_off(edit order, 3)
  exchange(edit order, 9, "mug", line("cup", 1, 12))
  expect returns_in(order, books).join("")
    == if country == "DE" { "X1 A-S1 DE: 1 mug 12.00 at 19" } else { "" }
}

test "a note may list a unit that's worth nothing, which isn't credited" {
  var order = mugs_and_book(7)
  books = with_money_off(edit order, 12)
  refund(edit order, 9, 12)
  mugs = Returned { line: "mug", quantity: 2 }
  order.return_notes.push(Note { date: day(9), refund: "R2", items: [mugs] })
  expect returns_in(order, books) == ["R2 A-S1 DE: 1 mug 12.00 at 19"]
}

test "a loose note isn't used up by money off, and is set aside if a unit is worth nothing" {
  var order = mugs_and_book(7)
  off: Money = Money.units(each(300, 1200))
  books = with_money_off(edit order, off)
  order.return_notes.push(Note { date: day(8), text: "mug" })
  refund(edit order, 9, 7)
  expect returns_in(order, books).is_empty()
  expect convert.update(order, shop.tax_rates(), books).doubts
      .values()
      .map(each => each.reason.name)
    == [if off == 12 { "needs_note" } else { "no_explanation" }]
}
