// The audit that every story's books have to pass. It works from SPEC.md's words and the written
// text, without the program's helpers.
import ../orders { Order }
import ../written { Row, Written }
import ./play_orders { Story }

pub fn audit_books(story: Story) {
  books = story.written()
  expect Set.of(books.numbers).size == books.numbers.size
  audit_credits(books)
  audit_causes(story.order, books)
  audit_balance(story.order, books)
  expect books.listed.all(each => each.reason != "order_held")
}

// Every credit line is against a sale line, and a refund or an exchange has at most one for each.
fn audit_credits(books: Written) {
  expect books.sold.sum(sold => books.credits_against(sold).size) == books.credited.size
  lines = Set.of(books.credited.map(row => (row.source, row.sale, row.sale_line)))
  expect lines.size == books.credited.size
  for sold in books.sold { audit_line(sold, books) }
}

// After each credit, a line still bears its tax times the money left over its gross.
fn audit_line(sold: Row, books: Written) {
  var money = sold.gross, tax = sold.tax, units = sold.quantity
  for credit in books.credits_against(sold) {
    expect (credit.line, credit.country, credit.percent) == (sold.line, sold.country, sold.percent)
    expect credit.date >= sold.date and 0 <= credit.tax <= credit.gross
    expect credit.quantity > 0 or credit.gross > 0
    money -= credit.gross
    tax -= credit.tax
    units -= credit.quantity
    expect money >= 0 and tax >= 0 and units >= 0
    expect tax
      == if money == 0 { 0 } else { (2 * sold.tax * money + sold.gross) / (2 * sold.gross) }
  }
}

// Each refund and exchange is documented in full or listed once, and never both.
fn audit_causes(order: Order, books: Written) {
  for refund in order.refunds.filter(each => each.amount > 0) {
    documented = books.credited.sum(row => if row.source == refund.id { row.gross } else { 0 })
      + books.repaid.sum(each => if each.refund == refund.id { each.amount } else { 0 })
    listed = books.listed.filter(each => each.source == refund.id).map(each => -each.amount)
    expect (listed + [documented]).filter(cents => cents != 0) == [refund.amount.units]
  }

  for exchange in order.exchanges {
    credited = books.credited.sum(row => if row.source == exchange.id { row.quantity } else { 0 })
    expect credited + books.listed.count(each => each.source == exchange.id) == 1
  }
}

fn audit_balance(order: Order, books: Written) {
  kept =
    order.payments.sum(each => each.amount.units) - order.refunds.sum(each => each.amount.units)
  documented = books.sold.sum(row => row.gross) - books.credited.sum(row => row.gross)
  expect documented + books.listed.sum(each => each.amount) == kept
}
