// Compares what becomes of a refund with a slow model, which tries every way to make up its amount
// from what the written books have left. It follows README.md, and knows nothing of loose notes.
import ./orders { Note, Order, Refund }
import ./story { Cents, Step, Steps, played }
import ./written { Written }

type Kind = sold | delivery | unshipped | other

// Some like units that a refund may cover. `label` tells sold units of one line apart.
data Thing { kind: Kind, cents: Int, line: Text = "", shipment: Text = "", label: Text = "" }
type Way = List<(Thing, Int)>

fn things_left(order: Order, refund: Refund, note: Note?, books: Written) -> Map<Thing, Int> {
  var left = Map<Thing, Int>()

  // A debt is a thing with a negative price. It comes first, since `ways_to` stops at the amount.
  difference = min(books.total_listed("payment_difference"), refund.amount.units)
  left[Thing { kind: :other, cents: difference, label: "payment difference" }] = 1
  for row in books.sold.filter(each => each.date <= refund.date and each.line != "delivery") {
    is_named = items_of(note).any(item => item.line == row.line and item.shipment is not none)
    thing = Thing {
      kind: :sold,
      cents: row.gross / row.quantity,
      line: row.line,
      shipment: if is_named { row.source } else { "" },
      label: row.label(),
    }

    credited = books.credits_against(row).sum(each => each.quantity)
    left.get_or_insert(thing, 0) += row.quantity - credited
  }

  var kept_back = order.delivery_charge.units - books.delivery_documented()
  for shipment, rows in books.deliveries().group_by(row => copy row.source) {
    if not books.credits_against(rows[0]).is_empty() { continue }
    cents = rows.sum(row => row.gross)
    if shipment != "" and rows[0].date <= refund.date {
      left[Thing { kind: :delivery, cents, shipment }] = 1
    } else {
      kept_back += cents
    }
  }

  for line in order.lines {
    gone = books.sold.sum(row => if row.line == line.id { row.quantity } else { 0 })
      + books.repaid.sum(each => each.unshipped.count(id => id == line.id))
    thing = Thing { kind: :unshipped, cents: line.unit_price.units, line: line.id }
    left[thing] = line.quantity - gone
  }

  left[Thing { kind: :other, cents: kept_back, label: "delivery" }] = 1
  left.retain((thing, count) => thing.cents != 0 and count > 0)
  left
}

fn items_of(note: Note?) -> List<orders.Returned> { (note else return []).items else [] }

fn cents_in(way: Way) -> Int { way.sum(((thing, count)) => thing.cents * count) }

fn ways_to(cents: Int, things: Map<Thing, Int>) -> List<Way> {
  var ways: List<Way> = [[]]
  for thing, most in things {
    longer = ways.flat_map(way => List.filled_by(most, at => way + [(thing, at + 1)]))
    ways.append(longer.filter(way => cents_in(way) <= cents))
  }

  ways.filter(way => cents_in(way) == cents)
}

fn is_meant(item: orders.Returned, line: Str, shipment: Str) -> Bool {
  item.line == line and (item.shipment is none or item.shipment == shipment)
}

fn agrees(note: Note, way: Way, books: Written) -> Bool {
  things = way.map(((thing, _)) => thing)
  deliveries = things.filter(thing => thing.kind is :delivery).map(thing => thing.shipment)
  if note.delivery_of is some(ids) and deliveries != ids { return false }

  items = note.items else {
    if note.text.is_empty() { return true }
    goods = things.filter(thing => thing.kind is :sold | :unshipped)
    return goods.size > 0 and goods.all(thing => note.text.split_text(" and ").has(thing.line))
  }

  sold = way.filter(((thing, _)) => thing.kind is :sold)
  sold.all(((thing, _)) => items.any(item => is_meant(item, thing.line, thing.shipment)))
    and items.all(item => {
      count =
        sold.sum(((thing, n)) => if is_meant(item, thing.line, thing.shipment) { n } else { 0 })
      free = books.sold.filter(row => row.gross == 0 and is_meant(item, row.line, row.source))
      count <= item.quantity <= count + free.sum(row => row.quantity)
    })
}

fn is_before_a_difference(order: Order, refund: Refund, books: Written) -> Bool {
  difference = books.total_listed("payment_difference")
  difference != 0
    and difference != refund.amount.units
    and order.exchanges.any(exchange => exchange.date > refund.date)
}

// Returns the reason that the refund should be listed with, or none if it has one explanation.
fn expected_reason(order: Order, refund: Refund, books: Written) -> Text? {
  note = order.return_notes.first_where(each => each.refund == refund.id)
  if is_before_a_difference(order, refund, books) and note?.items is none { return "needs_note" }
  ways = ways_to(refund.amount.units, things_left(order, refund, note, books))
  match ways.count(way => note is not some(own) or agrees(own, way, books)) {
    0 => "no_explanation"
    1 => none
    else => "several_explanations"
  }
}

// `last` is played after a run, so that the model can see the books as that refund found them.
test "a refund is documented just when the model finds one explanation" (
  delivery: Cents,
  steps: Steps,
  last: Step,
) {
  var story = played(delivery, steps.map(step => step.without_loose_note()))
  before = story.written()
  for refund in story.order.refunds {
    reason = before.reason_for(refund.id) else continue
    expect reason == expected_reason(story.order, refund, before)
  }

  if last is :exchange(..) | :leave_debt(_) | :overwrite_price(..) | :cancel(_, true, _) { return }
  refunds_before = story.order.refunds.size
  story.play(last.without_loose_note())
  story.run()
  for refund in story.order.refunds[refunds_before..].filter(each => each.amount > 0) {
    expect story.written().reason_for(refund.id) == expected_reason(story.order, refund, before)
  }
}

// Whether a loose note up to this refund's day is dated the day after another refund.
fn follows_a_late_note(order: Order, refund: Refund) -> Bool {
  order.return_notes.any(note => {
    note.refund is none
      and note.date <= refund.date
      and order.refunds.any(other => other.date.plus_days(1) == note.date)
  })
}

// The model covers the refunds that have their own note.
test "loose notes never leave a real refund without an explanation" (
  delivery: Cents,
  steps: Steps,
) {
  story = played(delivery, steps.filter(step => step is not :goodwill(_)))
  if story.is_misleading { return }
  books = story.written()
  for refund in story.order.refunds {
    if story.order.return_notes.any(note => note.refund == refund.id) { continue }
    reason = books.reason_for(refund.id) else continue
    if is_before_a_difference(story.order, refund, books) {
      expect reason == "needs_note"
    } else if reason == "needs_note" {
      expect follows_a_late_note(story.order, refund)
    } else {
      expect reason == "several_explanations"
    }
  }
}
