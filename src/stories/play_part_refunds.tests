// Adds fees, allowances and goodwill to a story. The shop reads what goods are worth from the
// books. These stories have no loose notes.
import ../money { Money }
import ../orders { Allowance, Note, Returned }
import ../written { Row }
import ./play_orders { Cents, Detail, Pick, Place, Step, Story, played }

// Each is the gap between two products' prices, so that fees lead to ties.
pub table Fee | cents: Int {
  nothing     | 0
  low         | 200
  high        | 500
}

pub type Keeping = no_fee | return_fee | noted(Fee)
pub data Off { row: Pick, cents: Cents, names_shipment: Bool }

pub data PartRefund {
  first: Pick?,
  second: Pick?,
  detail: Detail?,
  keeping: Keeping,
  allowance: Off?,
  goodwill: Cents?,
  takes_off_debt: Bool,
}

pub type PartStep = usual(Step) | refund(PartRefund)
pub type PartSteps = List<PartStep> where it.size <= 16

pub fn play_refund(edit story: Story, plan: PartRefund) {
  story.run()
  books = story.written()
  goods = books.sold.filter(row => row.line != "delivery")
  var held = goods.flat_map(row => books.worths(row).map(cents => (row, cents)))
  var returned = List<(Row, Int)>()
  for pick in [plan.first, plan.second] {
    if pick is some(at) and held.size > 0 { returned.push(held.remove(at % held.size)) }
  }

  kept = match plan.keeping {
    :no_fee => 0
    :return_fee => story.order.return_fee.units
    :noted(fee) => fee.cents
  }

  debt = if plan.takes_off_debt { max(-books.total_listed("payment_difference"), 0) } else { 0 }
  parts = (plan.allowance?.cents else 0) + (plan.goodwill else 0)
  refund = story.play_bare_refund(max(returned.sum(((_, worth)) => worth) + parts - kept - debt, 0))

  var note = Note { date: refund.date, refund: refund.id }
  if plan.detail is some(detail) { list_on(edit note, returned.map(((row, _)) => row), detail) }
  if plan.keeping is :noted(fee) { note.fee = Money.units(fee.cents) }
  if plan.goodwill is some(cents) { note.goodwill = Money.units(cents) }
  if plan.allowance is some(off) {
    row = goods[off.row % goods.size]
    shipment: orders.Id? = if off.names_shipment { row.source } else { none }
    note.allowances = [Allowance { line: row.line, amount: Money.units(off.cents), shipment }]
  }

  story.order.return_notes.push(note)
}

fn list_on(edit note: Note, rows: [Row], detail: Detail) {
  if detail is :text {
    note.text = rows.group_by(row => copy row.line).keys().join(" and ")
    return
  }

  alike = rows.group_by(row => {
    shipment: orders.Id? = if detail is :shipments { row.source } else { none }
    Returned { line: row.line, quantity: 1, shipment }
  })

  note.items = alike.map((item, same) => Returned { ..item, quantity: same.size })
}

// It starts with one more mug and book shipped to `place`, so that a line's sales may differ.
pub fn played_with_parts(
  delivery: Cents,
  return_fee: Fee,
  place: Place,
  steps: [PartStep],
) -> Story {
  var story = played(delivery, [Step.move_to(place), Step.ship(0, 0)])
  story.order.return_fee = Money.units(return_fee.cents)
  for step in steps {
    match step {
      :usual(usual) => story.play(usual.without_loose_note())
      :refund(plan) => play_refund(edit story, plan)
    }
  }

  story.run()
  story
}
