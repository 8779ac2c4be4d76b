// Audits what's written for stories with fees, allowances, goodwill and rounding.
import ../money { Money }
import ../orders { Allowance, Note }
import ../written { Row, Written }
import ./play_orders { Cents, Pick, Place, Step, Story, new_story, played }
import ./play_part_refunds { Fee, PartSteps, played_with_parts }
import ./play_rounding { Allowed, NearSteps, Slip, played_with_rounding, slip }

// After each credit, a line still bears its tax times the money left over its gross.
fn audit_line(sold: Row, books: Written) {
  var money = sold.gross, tax = sold.tax, units = sold.quantity
  for credit in books.credits_against(sold) {
    expect (credit.line, credit.country, credit.percent) == (sold.line, sold.country, sold.percent)
    expect credit.date >= sold.date and 0 <= credit.tax <= credit.gross
    expect credit.quantity > 0 or credit.gross > 0
    money -= credit.gross
    tax -= credit.tax
    units -= credit.quantity
    expect money >= 0 and units >= 0
    expect tax
      == if money == 0 { 0 } else { (2 * sold.tax * money + sold.gross) / (2 * sold.gross) }
  }
}

fn audit(story: Story) {
  (order, books) = (story.order, story.written())
  for sold in books.sold { audit_line(sold, books) }
  lines = Set.of(books.credited.map(row => (row.source, row.sale, row.sale_line)))
  expect lines.size == books.credited.size

  for refund in order.refunds.filter(each => each.amount > 0) {
    documented = books.credited.sum(row => if row.source == refund.id { row.gross } else { 0 })
      + books.repaid.sum(each => if each.refund == refund.id { each.amount } else { 0 })
    listed = books.listed.filter(each => each.source == refund.id).map(each => -each.amount)
    expect (listed + [documented]).filter(cents => cents != 0) == [refund.amount.units]
  }

  kept =
    order.payments.sum(each => each.amount.units) - order.refunds.sum(each => each.amount.units)
  documented = books.sold.sum(row => row.gross) - books.credited.sum(row => row.gross)
  expect documented + books.listed.sum(each => each.amount) == kept
  expect books.listed.all(each => each.reason != "order_held")
}

test "part refunds are whole, balance, and never take more than a line had" (
  delivery: Cents,
  return_fee: Fee,
  place: Place,
  steps: PartSteps,
) {
  audit(played_with_parts(delivery, return_fee, place, steps))
}

test "rounded refunds pass the audit, and still do after a run with another amount" (
  delivery: Cents,
  return_fee: Fee,
  place: Place,
  allowed: Allowed,
  steps: NearSteps,
  later: Allowed,
) {
  var story = played_with_rounding(delivery, return_fee, place, allowed, steps)
  audit(story)
  story.rounding = Money.units(later)
  story.run()
  audit(story)
}

type SlippedSteps = List<(Step, Slip?)> where it.size <= 20

test "rounded refunds pass the audit among loose notes" (delivery: Cents, steps: SlippedSteps) {
  var story = played(delivery, [])
  story.rounding = 0.05
  for (step, off) in steps {
    refunds_before = story.order.refunds.size
    story.play(step)
    if story.order.refunds.size > refunds_before and off is some(cents) { slip(edit story, cents) }
  }

  story.run()
  audit(story)
}

// The shop may overwrite a line's price as it cuts it, and a run may have seen the old one. A
// refund may also have goodwill, or give back all the delivery.
data PriceCut {
  line: Pick,
  cents: Cents,
  is_overwritten: Bool,
  follows_a_run: Bool,
  goodwill: Cents,
  has_delivery: Bool,
}

type PriceCuts = List<PriceCut> where it.size <= 4

test "however prices are cut, no less is taxed than the shop kept" (
  delivery: Cents,
  cuts: PriceCuts,
) {
  var story = new_story(delivery)
  story.order.more_to_ship = false
  for _ in story.order.lines { story.play(:ship_line(0)) }
  var delivery_left = Money.units(delivery)
  for cut in cuts {
    if cut.follows_a_run { story.run() }
    edit line = story.order.lines[cut.line % story.order.lines.size]
    off = Money.units(cut.cents % (line.unit_price.units + 1))
    if cut.is_overwritten { line.unit_price -= off }
    allowance = Allowance { line: line.id, amount: off * line.quantity }
    goodwill = Money.units(cut.goodwill)
    refunded_delivery = if cut.has_delivery { replace(edit delivery_left, 0) } else { 0 }

    story.play(:goodwill(0))
    edit refund = story.order.refunds[story.order.refunds.size - 1]
    refund.amount = allowance.amount + goodwill + refunded_delivery
    note = Note { date: refund.date, refund: refund.id, allowances: [allowance], goodwill }
    story.order.return_notes.push(note)
  }

  story.run()
  audit(story)
  books = story.written()
  taxed = books.sold.sum(row => row.gross) - books.credited.sum(row => row.gross)
  expect taxed >= story.order.money_kept().units
}
