// Builds orders for the tests. Every date is a day of March 2026.
import time { Date }
import ./convert
import ./documents { Cause }
import ./ledger { Ledger }
import ./money { Amount, Tolerance }
import ./orders {
  Address, Allowance, DatedAddress, Id, Item, Line, Note, Order, Payment, Quantity, Returned,
  Shipment,
}
import ./rates { Rates }

pub fn day(number: Int) -> Date { Date.of(2026, 3, number) else panic("March has that day") }

// Germany's standard rate changes on day 20.
pub fn tax_rates() -> Rates {
  rates.parse("""
    country,region,tax_class,from,percent
    DE,,standard,2020-01-01,19
    DE,,standard,2026-03-20,25
    DE,,books,2020-01-01,7
    FR,,standard,2020-01-01,20
    FR,,books,2020-01-01,5.5
    """) catch _ {
    panic("the table is valid")
  }
}

pub fn line(id: Str, quantity: Quantity, unit_price: Amount) -> Line {
  tax_class = if id == "book" { "books" } else { "standard" }
  Line { id, sku: "SKU-{id}", name: id, quantity, unit_price, tax_class }
}

// An order to Germany that's paid in full, and not yet shipped.
pub fn paid_order(lines: [Line], delivery_charge: Amount = 0) -> Order {
  amount = lines.sum(each => each.unit_price * each.quantity) + delivery_charge
  Order {
    id: "A",
    currency: "EUR",
    addresses: [DatedAddress { date: day(1), address: Address { country: "DE" } }],
    lines: copy lines,
    delivery_charge,
    payments: [Payment { amount }],
  }
}

pub fn ship(edit order: Order, on: Int, units: [(Str, Int)]) {
  items = units.map(((id, quantity)) => Item { line: id, quantity })
  order.shipments.push(Shipment { id: "P{order.shipments.size + 1}", date: day(on), items })
}

pub fn move_to(edit order: Order, on: Int, country: Str) {
  order.addresses.push(DatedAddress { date: day(on), address: Address { country } })
}

// Returns one unit of a line, and adds its replacement to the order.
pub fn exchange(edit order: Order, on: Int, returned: Str, replacement: Line) {
  order.lines.push(Line { ..replacement, is_replacement: true })
  order.exchanges.push(orders.Exchange {
    id: "X{order.exchanges.size + 1}",
    date: day(on),
    returned: [one(returned)],
  })
}

pub fn refund(edit order: Order, on: Int, amount: Amount) {
  order.refunds.push(orders.Refund { id: "R{order.refunds.size + 1}", date: day(on), amount })
}

// One unit of a line, for a note or an exchange.
pub fn one(id: Str, shipment: Id? = none) -> Returned {
  Returned { line: id, quantity: 1, shipment }
}

pub fn one_each(ids: [Str]) -> List<Returned> { ids.map(id => one(id)) }

// Adds a refund whose own note lists one unit of each of those lines.
pub fn give_back(edit order: Order, on: Int, amount: Amount, ids: [Str]) {
  refund(edit order, on, amount)
  id = "R{order.refunds.size}"
  order.return_notes.push(Note { date: day(on), refund: id, items: one_each(ids) })
}

// Adds a refund whose own note has just that text.
pub fn refund_with_text(edit order: Order, on: Int, amount: Amount, text: Str) {
  refund(edit order, on, amount)
  order.return_notes.push(Note { date: day(on), refund: "R{order.refunds.size}", text })
}

// A note that gives that refund an allowance on the mugs.
pub fn off_mug(on: Int, id: Str, amount: Amount, shipment: Id? = none) -> Note {
  Note { date: day(on), refund: id, allowances: [Allowance { line: "mug", amount, shipment }] }
}

// A paid order whose goods all go to Germany on day 2.
pub fn shipped(lines: [Line], delivery_charge: Amount = 0) -> Order {
  var order = paid_order(lines, delivery_charge)
  ship(edit order, 2, lines.map(each => (each.id[..], Int(each.quantity))))
  order
}

// Two mugs at 12.00 and a book at that price, in one shipment.
pub fn mugs_and_book(book_price: Amount, delivery_charge: Amount = 0) -> Order {
  shipped([line("mug", 2, 12), line("book", 1, book_price)], delivery_charge)
}

// Two mugs and a cup that all cost 12.00, and a book at 7.00, in one shipment.
pub fn tied_prices(delivery_charge: Amount = 0) -> Order {
  shipped([line("mug", 2, 12), line("cup", 1, 12), line("book", 1, 7)], delivery_charge)
}

// Two mugs go to Germany on day 2, and a book at that price to France on day 3.
pub fn mugs_and_french_book(id: Str, book: Amount) -> Order {
  var order = Order { ..paid_order([line("mug", 2, 12), line("book", 1, book)]), id }
  ship(edit order, 2, [("mug", 2)])
  move_to(edit order, 3, "FR")
  ship(edit order, 3, [("book", 1)])
  order
}

// One mug at 12.00 goes to Germany on day 2, and another to `country` on day 4.
pub fn mugs_sent_apart(country: Str, delivery_charge: Amount = 0) -> Order {
  var order = paid_order([line("mug", 2, 12)], delivery_charge)
  ship(edit order, 2, [("mug", 1)])
  move_to(edit order, 3, country)
  ship(edit order, 4, [("mug", 1)])
  order
}

pub fn credits_of(ledger: Ledger) -> List<Text> {
  ledger.accounts.flat_map(account => account.credits).map(credit => {
    lines = credit.lines.map(each => {
      rate = each.tax_percent.text().without_trailing_zeros()
      "{each.quantity} {each.description} {each.gross} at {rate}"
    })

    "{id_of(credit.cause)} {credit.sale} {credit.destination.country}: {lines.join(", ")}"
  })
}

pub fn converted(order: Order, ledger: Ledger = Ledger.new(), tolerance: Tolerance = 0) -> Ledger {
  convert.update(order, tax_rates(), ledger, tolerance).ledger
}

pub fn doubts_of(
  order: Order,
  tolerance: Tolerance = 0,
  books: Ledger = Ledger.new(),
) -> List<Text> {
  convert.update(order, tax_rates(), books, tolerance).doubts.map((cause, doubt) => {
    "{id_of(cause)} {doubt.reason.name}: {doubt.details.join(" | ")}"
  })
}

fn id_of(cause: Cause) -> Text {
  match cause {
    :refund(id) | :exchange(id) => id
  }
}
