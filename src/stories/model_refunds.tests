// Compares what becomes of a refund with a slow model, which tries every way to make up its amount
// from what the written books have left. It follows README.md, and knows nothing of loose notes.
import ../orders { Note, Order, Refund }
import ../written { Row, Written }
import ./model_open_notes { is_beyond_open_notes }
import ./play_orders { Cents, Place, Step, Steps, Story, played }
import ./play_part_refunds { Fee, PartRefund, PartSteps, play_refund, played_with_parts }
import ./play_rounding { Allowed, NearRefund, NearSteps, play_near, played_with_rounding, slip }

type Kind = sold | delivery | unshipped | other

// Some like units that a refund may cover. `label` tells sold units of one line apart.
data Thing { kind: Kind, cents: Int, line: Text = "", shipment: Text = "", label: Text = "" }
type Way = List<(Thing, Int)>

fn things_left(order: Order, refund: Refund, note: Note?, books: Written) -> Map<Thing, Int> {
  var left = Map<Thing, Int>()

  // A debt is a thing with a negative price. It comes first, since `ways_to` stops at the amount.
  difference = min(books.total_listed("payment_difference"), refund.amount.units - cents_off(note))
  left[Thing { kind: :other, cents: difference, label: "payment difference" }] = 1
  for row in books.sold.filter(each => each.date <= refund.date and each.line != "delivery") {
    is_named = items_of(note).any(item => item.line == row.line and item.shipment is not none)
    shipment: Text = if is_named { row.source } else { "" }
    for cents in books.worths(row) {
      left.increment(Thing { kind: :sold, cents, line: row.line, shipment, label: row.label() })
    }
  }

  var kept_back = order.delivery_charge.units - books.delivery_documented()
  for shipment, rows in books.deliveries().group_by(row => copy row.source) {
    if not books.credits_against(rows[0]).is_empty() { continue }
    cents = rows.sum(row => row.gross)
    if shipment != "" and rows[0].date <= refund.date {
      left[Thing { kind: :delivery, cents, shipment }] = 1
    } else {
      kept_back += cents
    }
  }

  for line in order.lines {
    gone = books.sold.sum(row => if row.line == line.id { row.quantity } else { 0 })
      + books.repaid.sum(each => each.unshipped.count(id => id == line.id))
    thing = Thing { kind: :unshipped, cents: line.unit_price.units, line: line.id }
    left[thing] = line.quantity - gone
  }

  left[Thing { kind: :other, cents: kept_back, label: "delivery" }] = 1
  left.retain((thing, count) => thing.cents != 0 and count > 0)
  left
}

fn items_of(note: Note?) -> List<orders.Returned> { (note else return []).items else [] }

// A refund's allowances and goodwill.
fn cents_off(note: Note?) -> Int {
  own = note else return 0
  (own.allowances else []).sum(each => each.amount.units) + (own.goodwill?.units else 0)
}

// These stories have at most one for each refund.
fn own_note(order: Order, refund: Refund) -> Note? {
  var note = try order.return_notes.first_where(each => each.refund == refund.id)
  if cents_off(note) > 0 { note.items = items_of(note) }
  note
}

fn cents_in(way: Way) -> Int { way.sum(((thing, count)) => thing.cents * count) }

fn ways_to(cents: Int, things: Map<Thing, Int>) -> List<Way> {
  var ways: List<Way> = [[]]
  for thing, most in things {
    longer = ways.flat_map(way => List.filled_by(most, at => way + [(thing, at + 1)]))
    ways.append(longer.filter(way => cents_in(way) <= cents))
  }

  ways.filter(way => cents_in(way) == cents)
}

fn is_meant(item: orders.Returned, line: Str, shipment: Str) -> Bool {
  item.line == line and (item.shipment is none or item.shipment == shipment)
}

fn agrees(note: Note, way: Way, books: Written) -> Bool {
  things = way.map(((thing, _)) => thing)
  deliveries = things.filter(thing => thing.kind is :delivery).map(thing => thing.shipment)
  if note.delivery_of is some(ids) and deliveries != ids { return false }

  items = note.items else {
    if note.text.is_empty() { return true }
    goods = things.filter(thing => thing.kind is :sold | :unshipped)
    return goods.size > 0 and goods.all(thing => note.text.split_text(" and ").has(thing.line))
  }

  sold = way.filter(((thing, _)) => thing.kind is :sold)
  sold.all(((thing, _)) => items.any(item => is_meant(item, thing.line, thing.shipment)))
    and items.all(item => {
      count =
        sold.sum(((thing, n)) => if is_meant(item, thing.line, thing.shipment) { n } else { 0 })
      free = books.sold.filter(row => is_meant(item, row.line, row.source)).sum(row => {
        if row.gross == 0 { row.quantity } else { books.worths(row).count(cents => cents == 0) }
      })

      count <= item.quantity <= count + free
    })
}

fn is_before_a_difference(order: Order, refund: Refund, books: Written) -> Bool {
  difference = books.total_listed("payment_difference")
  difference != 0
    and difference != refund.amount.units
    and order.exchanges.any(exchange => exchange.date > refund.date)
}

fn is_part(order: Order, refund: Refund) -> Bool {
  refund.amount > 0 and cents_off(own_note(order, refund)) > 0
}

// Whether a credit is up to five cents above the nearest that its units could have been worth.
fn is_rounded_up(credit: Row, books: Written) -> Bool {
  sold = books.sold.first_where(
    row => row.sale == credit.sale and row.sale_line == credit.sale_line
  ) else panic("a credit has a sale")
  at = books.credited.find(credit) else panic("it's in the books")
  worths = Written { credited: copy books.credited[..at] }.worths(sold).filter(cents => cents > 0)
  dearest = worths.first_items(credit.quantity).sum()
  cheapest = worths.last_items(credit.quantity).sum()
  worth = if 2 * credit.gross < dearest + cheapest { cheapest } else { dearest }
  credit.quantity > 0 and 0 < credit.gross - worth <= 5
}

fn is_after_a_change_of_worth(order: Order, refund: Refund, books: Written) -> Bool {
  books.total_listed("payment_difference") != refund.amount.units
    and order.refunds.any(other => if is_part(order, other) {
      other.date < refund.date
    } else {
      books.credited.any(row => row.source == other.id and is_rounded_up(row, books))
    })
}

// A story's refunds are in the order of their dates.
fn has_to_wait(order: Order, refund: Refund, books: Written) -> Bool {
  at = order.refunds.find(refund) else panic("it's the order's")
  before = order.refunds[..at] + order.refunds[at..].filter(other => not is_part(order, other))
  before.any(each => each.date <= refund.date and books.reason_for(each.id) is not none)
    or order.exchanges.any(
      each => each.date <= refund.date and books.reason_for(each.id) is not none
    )
}

fn limits_goods(note: Note?) -> Bool {
  note is some(own) and (own.items is not none or own.text != "")
}

// Each way that agrees with the note, with the fee that it takes off.
fn explanations(order: Order, refund: Refund, note: Note?, books: Written) -> List<(Way, Int)> {
  noted_fee = note?.fee?.units
  var fees: List<Int> = [noted_fee else 0]
  if noted_fee is none and limits_goods(note) and order.return_fee > 0 {
    fees.push(order.return_fee.units)
  }

  things = things_left(order, refund, note, books)
  fees.flat_map(fee => {
    ways = ways_to(refund.amount.units - cents_off(note) + fee, things).filter(way => {
      sold = way.filter(((thing, _)) => thing.kind is :sold)
      is_just_sold = way.all(((thing, _)) => thing.kind is :sold or thing.cents < 0)
      (note is not some(own) or agrees(own, way, books))
        and (fee == 0 or (cents_in(sold) > fee and (noted_fee is not none or is_just_sold)))
    })

    ways.map(way => (way, fee))
  })
}

// Whether its text names goods, though the overpayment and any delivery would explain it.
fn is_a_described_overpayment(order: Order, refund: Refund, note: Note?, books: Written) -> Bool {
  own = note else return false
  own.text != ""
    and explanations(order, refund, Note { ..own, items: [] }, books).any(((way, _)) => {
      way.any(((thing, _)) => thing.label == "payment difference" and thing.cents > 0)
        and way.all(((thing, _)) => thing.kind is not :unshipped)
    })
}

// Each choice of sold goods that's within `allowed` cents, with its worth less the refund.
fn near_goods(
  order: Order,
  refund: Refund,
  note: Note?,
  books: Written,
  allowed: Int,
) -> List<(Way, Int)> {
  own = note else return []
  if not limits_goods(own) or own.fee is not none or cents_off(own) > 0 { return [] }
  var sold = things_left(order, refund, own, books)
  sold.retain((thing, _) => thing.kind is :sold)
  var near = List<(Way, Int)>()
  for excess in -allowed..=allowed {
    for way in ways_to(refund.amount.units + excess, sold) {
      if not way.is_empty() and agrees(own, way, books) { near.push((way, excess)) }
    }
  }

  near
}

// A sale line of goods, with what the refund takes from it.
data Slot { row: Row, units: Int = 0, cents: Int = 0 }
data Listing { reason: Text }

fn shares_of(cents: Int, weights: [Int]) -> List<Int> {
  var left = cents, shares = List<Int>()
  for at, weight in weights {
    rest = weights[at..].sum()
    shares.push(if weight == 0 { 0 } else { (2 * left * weight + rest) / (2 * rest) })
    left -= shares[at]
  }

  shares
}

// `kept` is the fee, or what the goods are worth beyond a rounded refund, which may be negative.
fn returned_slots(way: Way, kept: Int, refund: Refund, books: Written) -> List<Slot> {
  var slots = books.sold.filter(row => row.line != "delivery").map(row => Slot { row })
  for (thing, count) in way {
    var needed = count
    for at in reverse 0..slots.size {
      row = copy slots[at].row
      if row.date > refund.date or row.label() != thing.label { continue }
      if thing.shipment != "" and thing.shipment != row.source { continue }
      units = min(needed, books.worths(row).count(cents => cents == thing.cents))
      slots[at].units += units
      slots[at].cents += units * thing.cents
      needed -= units
    }
  }

  for at, share in shares_of(kept.abs(), slots.map(slot => slot.cents)) {
    slots[at].cents += if kept < 0 { share } else { -share }
  }

  slots
}

// Takes the note's one allowance, a cent at a time, and then its goodwill.
fn take_money(edit slots: List<Slot>, refund: Refund, note: Note?, books: Written) {
  own = note else return
  var is_unclear = false
  for allowance in (own.allowances else []).filter(each => each.amount > 0) {
    left = slots.map(slot => {
      is_named = slot.row.line == allowance.line
        and (allowance.shipment is none or allowance.shipment == slot.row.source)
      if is_named and slot.row.date <= refund.date {
        books.money_left(slot.row) - slot.cents
      } else {
        0
      }
    })

    open = List.filled_by(slots.size, at => at).filter(at => left[at] > 0)
    cents = open.flat_map(at => List.filled(left[at], at))
    if cents.size < allowance.amount.units { fail Listing { reason: "no_explanation" } }
    is_unclear = Set.of(open.map(at => slots[at].row.label())).size > 1
    if is_unclear { continue }
    for at in cents.last_items(allowance.amount.units) { slots[at].cents += 1 }
  }

  goodwill = own.goodwill?.units else 0
  worths = slots.map(slot => {
    at_price = (books.worths(slot.row).size - slot.units) * (slot.row.gross / slot.row.quantity)
    min(at_price, books.money_left(slot.row) - slot.cents)
  })

  if goodwill > worths.sum() { fail Listing { reason: "no_explanation" } }
  if is_unclear { fail Listing { reason: "several_explanations" } }
  for at, share in shares_of(goodwill, worths) { slots[at].cents += share }
}

// Returns the credits for goods that the refund should get, or fails with the reason to list it.
fn expected_credits(story: Story, refund: Refund, books: Written) -> List<Text> {
  var order = copy story.order
  for edit line in order.lines { line.quantity += story.cut_late.get(line.id) else 0 }
  note = own_note(order, refund)
  if is_part(order, refund) and has_to_wait(order, refund, books) {
    fail Listing { reason: "waiting" }
  }

  if note?.items is none
      and (is_before_a_difference(order, refund, books)
        or is_after_a_change_of_worth(order, refund, books)
        or is_a_described_overpayment(order, refund, note, books)) {
    fail Listing { reason: "needs_note" }
  }

  var all = explanations(order, refund, note, books)
  if all.is_empty() {
    all = near_goods(order, refund, note, books, story.tolerance.units)
  }

  if all.is_empty() or cents_off(note) > refund.amount.units {
    fail Listing { reason: "no_explanation" }
  }

  (way, kept): (Way, Int) = if all is [only] { only } else { ([], 0) }
  var slots = returned_slots(way, kept, refund, books)
  if slots.any(slot => slot.cents > books.money_left(slot.row)) {
    fail Listing { reason: "no_explanation" }
  }

  take_money(edit slots, refund, note, books)
  allowed = cents_off(note) - (note?.goodwill?.units else 0)
  paid_back = cents_in(way.filter(((thing, _)) => thing.label == "payment difference"))
  if all.size > 1 or 0 < allowed <= books.total_listed("payment_difference") - paid_back {
    fail Listing { reason: "several_explanations" }
  }

  slots.filter(slot => slot.units > 0 or slot.cents > 0).map(slot => {
    credit_of(Row {
      ..slot.row,
      date: max(refund.date, slot.row.date),
      quantity: slot.units,
      gross: slot.cents,
    })
  })
}

fn credit_of(row: Row) -> Text {
  "{row.sale} line {row.sale_line} on {row.date}: {row.quantity} for {row.gross}"
}

// Every refund that's listed has the model's reason.
fn expect_reasons(story: Story) {
  books = story.written()
  for refund in story.order.refunds {
    reason = books.reason_for(refund.id) else continue
    expect expected_credits(story, refund, books) fails Listing(expected)
      and expected.reason == reason
  }
}

// `before` is the books as the refund found them.
fn expect_as_modeled(refund: Refund, story: Story, before: Written) {
  books = story.written()
  expected = expected_credits(story, refund, before) catch listing {
    expect books.reason_for(refund.id) == listing.reason
    return
  }

  expect books.reason_for(refund.id) is none
  credited = books.credited.filter(row => row.source == refund.id and row.line != "delivery")
  expect credited.map(row => credit_of(row)) == expected
}

test "the model knows that a cut stands first for a settled cancellation" {
  expect_reasons(played(0, [
    Step.cancel(3, false, none),
    Step.overwrite_price(0, :low),
    Step.leave_debt(0),
    Step.cancel(0, false, none),
    Step.leave_debt(2),
    Step.cancel(2, true, none),
  ]))
}

// `last` is played after a run, so that the model can see the books as that refund found them.
test "a refund is documented just when the model finds one explanation" (
  delivery: Cents,
  steps: Steps,
  last: Step,
) {
  var story = played(delivery, steps.map(step => step.without_loose_note()))
  before = story.written()
  expect_reasons(story)

  if last is :exchange(..) | :leave_debt(_) | :overwrite_price(..) | :cancel(_, true, _) { return }
  refunds_before = story.order.refunds.size
  story.play(last.without_loose_note())
  story.run()
  for refund in story.order.refunds[refunds_before..].filter(each => each.amount > 0) {
    expect_as_modeled(refund, story, before)
  }
}

test "part refunds are listed and credited just as the model says" (
  delivery: Cents,
  return_fee: Fee,
  place: Place,
  steps: PartSteps,
  last: PartRefund,
) {
  var story = played_with_parts(delivery, return_fee, place, steps)
  before = story.written()
  expect_reasons(story)

  play_refund(edit story, last)
  story.run()
  refund = story.last_refund()
  if refund.amount > 0 { expect_as_modeled(refund, story, before) }
}

test "refunds that are a few cents out are listed and credited just as the model says" (
  delivery: Cents,
  return_fee: Fee,
  place: Place,
  allowed: Allowed,
  steps: NearSteps,
  last: NearRefund,
) {
  var story = played_with_rounding(delivery, return_fee, place, allowed, steps)
  before = story.written()
  expect_reasons(story)

  play_near(edit story, last)
  for cents in -6..7 {
    var slipped = copy story
    slip(edit slipped, cents)
    slipped.run()
    refund = slipped.last_refund()
    if refund.amount > 0 { expect_as_modeled(refund, slipped, before) }
  }
}

// The model covers the refunds that have their own note.
test "loose notes never leave a real refund without an explanation" (
  delivery: Cents,
  steps: Steps,
) {
  story = played(delivery, steps.filter(step => step is not :goodwill(_)))
  if story.is_misleading { return }
  books = story.written()
  for refund in story.order.refunds {
    if story.order.return_notes.any(note => note.refund == refund.id) { continue }
    reason = books.reason_for(refund.id) else continue
    if is_before_a_difference(story.order, refund, books) {
      expect reason == "needs_note"
    } else if reason == "needs_note" {
      expect is_beyond_open_notes(refund, story, books)
    } else {
      expect reason == "several_explanations"
    }
  }
}
