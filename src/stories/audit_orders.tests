// Audits what's written for stories in which goods come back whole. The checks work from SPEC.md's
// words, without the program's helpers.
import ../money { Money }
import ../orders { Note, Returned }
import ../written { Row, Written, labels }
import ./audit_books { audit_books }
import ./play_orders { Cents, Pick, Product, Step, Steps, Story, played }

// Each shipment has one sale, of just what it held, as things stood on that day.
fn audit_sales(story: Story, books: Written) {
  shipments = story.order.shipments
  shipped = books.sold.filter(row => row.source != "")
  expect shipped.group_by(row => copy row.sale).size == shipments.size
  for shipment in shipments {
    rows = books.sold.filter(row => row.source == shipment.id)
    goods = rows.filter(row => row.line != "delivery")
    expect labels(goods, shipment.id) == story.truth[shipment.id].sorted()
    expect rows.all(row => row.date == shipment.date)
    expect rows.all(row => goods.any(each => each.percent == row.percent))
  }

  expect books.sold.all(row => has_nearest_tax(row))
  kept_back = story.order.delivery_charge.units - books.delivery_documented()
  expect kept_back >= 0
  if story.is_delivery_due { expect kept_back == 0 }
  if not story.order.more_to_ship and books.listed is [only] and only.reason == "not_shipped" {
    expect only.amount != kept_back
  }
}

// Any other sale has just delivery, and follows the last sale before it, which is of goods.
fn audit_delivery_sale(books: Written) {
  first = books.sold.find_where(row => row.source == "") else return
  rows = books.sold.filter(row => row.source == "")
  goods =
    books.sold.filter(row => row.sale == books.sold[first - 1].sale and row.line != "delivery")
  expect rows.all(row => row.line == "delivery" and row.sale == rows[0].sale)
  expect rows.all(row => row.date == goods[0].date and row.country == goods[0].country)
  expect rows.all(row => goods.any(each => each.percent == row.percent))
}

fn has_nearest_tax(row: Row) -> Bool {
  millionths = row.percent.replace(".", "").to_int() else panic("a rate has four decimals")
  whole = 1_000_000 + millionths
  2 * (row.tax * whole - row.gross * millionths).abs() <= whole
}

// Without part refunds or rounding, units are credited at their price. A credit has its refund's
// date, unless it's for delivery that was sold later.
fn audit_whole_credits(story: Story, books: Written) {
  for sold in books.sold {
    expect books.credits_against(sold).all(row => row.label() == sold.label())
  }

  for refund in story.order.refunds {
    expect books.credited.filter(row => row.source == refund.id).all(row => {
      sold_on = books.sold.first_where(sold => sold.sale == row.sale)?.date else refund.date
      row.date
        == if row.line == "delivery" and sold_on > refund.date { sold_on } else { refund.date }
    })
  }
}

// Returns the story's books, once they've passed the common audit and the ones above.
fn audited(story: Story) -> Written {
  audit_books(story)
  books = story.written()
  audit_sales(story, books)
  audit_delivery_sale(books)
  audit_whole_credits(story, books)
  books
}

// What was credited is what really came back.
fn audit_truth(story: Story, books: Written) {
  for source in books.credited.map(row => row.source) + books.repaid.map(each => each.refund) {
    expect labels(books.credited, source) == story.truth_of(source)
  }
}

test "every order balances, whatever was refunded" (delivery: Cents, steps: Steps) {
  _ = audited(played(delivery, steps))
}

// A goodwill refund can happen to equal a price, which no program could tell, so these have none.
test "a credit is for the goods and destination that its refund was for" (
  delivery: Cents,
  steps: Steps,
) {
  story = played(delivery, steps.filter(step => step is not :goodwill(_)))
  books = audited(story)
  if story.is_misleading { return }
  audit_truth(story, books)

  // What's listed as not shipped is what's to come, with any cancelled goods that are in doubt.
  to_come = story.to_ship.sum(((line, _)) => story.price_of(line))
  in_doubt = story.cancelled.map((refund, lines) => {
    if books.reason_for(refund) is none { 0 } else { lines.sum(line => story.price_of(line)) }
  })

  kept_back = delivery - books.delivery_documented()
  expect books.total_listed("not_shipped") == to_come + in_doubt.sum() + kept_back
}

// The last refund may also give back a sale's delivery. That's only read with all of an
// overpayment, so nothing is promised of that refund if another difference is open.
test "a true text on a refund for which nothing came back never leads to a credit for goods" (
  delivery: Cents,
  steps: Steps,
  pick: Pick,
  cuts_line: Bool,
  with_delivery: Bool,
) {
  var story =
    played(delivery, [Step.set_describing(true)] + steps.filter(step => step is not :goodwill(_)))
  refunds_before = story.order.refunds.size
  was_overpaid = story.written().total_listed("payment_difference") > 0
  story.play(:cancel(pick, cuts_line, none))
  var promised = copy story.differences
  is_refunded = story.order.refunds.size > refunds_before
  if with_delivery
      and is_refunded
      and story.waiver is none
      and story.deliveries_refunded.is_empty() {
    first = story.written().deliveries().filter(row => row.sale == "A-S1")
    story.order.refunds[refunds_before].amount += Money.units(first.sum(row => row.gross))
    if was_overpaid and cuts_line { _ = promised.pop() }
  }

  story.run()
  books = audited(story)
  if story.is_misleading { return }
  expect books.credited.all(row => row.line == "delivery" or not promised.has(row.source))
}

// The goodwill isn't in whole euros, so it equals no price. No run comes between it and the
// exchange, and the clock never stops.
test "goodwill before an exchange stays listed, and leads to no wrong credit" (
  steps: Steps,
  at: Pick,
  cents: Cents,
  replacement: Product,
) {
  var history = steps.filter(step => {
    step is :ship(..) | :ship_line(_) | :move_to(_) | :give_back(..) | :cancel(..) | :exchange(..)
  })

  history.insert(min(at, history.size), :goodwill(if cents % 100 == 0 { 1 } else { cents }))
  story = played(0, history + [Step.exchange(0, replacement, true, none)])
  goodwill = story.order.refunds.first_where(each => each.amount.units % 100 != 0)
    else panic("it was played")
  if story.order.exchanges.all(each => each.date < goodwill.date) { return }

  books = audited(story)
  expect books.reason_for(goodwill.id) is not none
  audit_truth(story, books)
}

// The shop refunds the price of any product, as if it had kept back a fee.
test "whatever came before a loose note, its refund is never credited to other goods" (
  delivery: Cents,
  steps: Steps,
  pick: Pick,
  has_items: Bool,
  price_of: Product,
) {
  var story = played(delivery, steps.map(step => step.without_loose_note()))
  if story.held.is_empty() { return }
  line = copy story.held[pick % story.held.size].line
  story.play(:set_clock_stopped(false))
  refund = story.play_bare_refund(price_of.cents)
  items: List<Returned>? = if has_items { [Returned { line, quantity: 1 }] } else { none }
  story.order.return_notes.push(Note { date: story.today, text: line, items })
  story.run()

  // The note may be a late one if such goods came back before, or may be for free ones.
  books = audited(story)
  if books.credited.any(row => row.line == line and row.source != refund.id)
      or story.order.exchanges.any(each => each.returned[0].line == line)
      or books.sold.any(row => row.line == line and row.gross == 0) {
    return
  }

  credited = books.credited.filter(row => row.source == refund.id)
  expect credited.all(row => row.line == line or row.line == "delivery")
}

test "running daily divides delivery as running once does" (delivery: Cents, picks: List<Pick>) {
  shipments = (picks + List.filled(11, 0)).first_items(11).map(pick => Step.ship(pick, none))
  once = delivery_by_sale(played(delivery, shipments))
  daily = delivery_by_sale(played(delivery, shipments.flat_map(step => [Step.run, step])))
  expect daily == once
  expect once.sum(((_, cents)) => cents) == delivery
}

fn delivery_by_sale(story: Story) -> List<(Text, Int)> {
  story.written().deliveries().map(row => (row.sale, row.gross))
}
