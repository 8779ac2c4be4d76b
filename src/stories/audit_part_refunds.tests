// Audits what's written for stories with fees, allowances and goodwill.
import ../money { Money }
import ../orders { Allowance, Note }
import ./audit_books { audit_books }
import ./play_orders { Cents, Pick, Place, new_story }
import ./play_part_refunds { Fee, PartSteps, played_with_parts }

test "part refunds are whole, balance, and never take more than a line had" (
  delivery: Cents,
  return_fee: Fee,
  place: Place,
  steps: PartSteps,
) {
  audit_books(played_with_parts(delivery, return_fee, place, steps))
}

// The shop may overwrite a line's price as it cuts it, and a run may have seen the old one. A
// refund may also have goodwill, or give back all the delivery.
data PriceCut {
  line: Pick,
  cents: Cents,
  is_overwritten: Bool,
  follows_a_run: Bool,
  goodwill: Cents,
  has_delivery: Bool,
}

type PriceCuts = List<PriceCut> where it.size <= 4

test "however prices are cut, no less is taxed than the shop kept" (
  delivery: Cents,
  cuts: PriceCuts,
) {
  var story = new_story(delivery)
  story.order.more_to_ship = false
  for _ in story.order.lines { story.play(:ship_line(0)) }
  var delivery_left = Money.units(delivery)
  for cut in cuts {
    if cut.follows_a_run { story.run() }
    edit line = story.order.lines[cut.line % story.order.lines.size]
    off = Money.units(cut.cents % (line.unit_price.units + 1))
    if cut.is_overwritten { line.unit_price -= off }
    allowance = Allowance { line: line.id, amount: off * line.quantity }
    goodwill = Money.units(cut.goodwill)
    refunded_delivery = if cut.has_delivery { replace(edit delivery_left, 0) } else { 0 }

    refund = story.play_bare_refund((allowance.amount + goodwill + refunded_delivery).units)
    note = Note { date: refund.date, refund: refund.id, allowances: [allowance], goodwill }
    story.order.return_notes.push(note)
  }

  story.run()
  audit_books(story)
  books = story.written()
  taxed = books.sold.sum(row => row.gross) - books.credited.sum(row => row.gross)
  expect taxed >= story.order.money_kept().units
}
