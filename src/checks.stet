// Finds the mistakes in an order that would make its documents wrong.
import ./cuts { uncut_quantity, was_removed }
import ./documents { Cut }
import ./orders { Held, Id, Line, Note, Order, Returned }

pub spec fn has_unique_ids(order: Order) -> Bool {
  order.shipments.all_distinct(shipment => shipment.id)
    and order.exchanges.all_distinct(exchange => exchange.id)
    and order.refunds.all_distinct(refund => refund.id)
}

// Cancelled units that were cut from a line still count as ordered, since a note may list them.
pub fn check_order(order: Order, cuts: Map<Text, Cut> = Map()) {
  claim if succeeds { has_unique_ids(order) }

  check_unique("line", order.lines.map(line => line.id))
  check_unique("shipment", order.shipments.map(shipment => shipment.id))
  check_unique("exchange", order.exchanges.map(exchange => exchange.id))
  check_unique("refund", order.refunds.map(refund => refund.id))
  check_shipments(order)
  for exchange in order.exchanges {
    check_returned(order, "exchange {exchange.id}", exchange.returned, cuts)
  }

  for note in order.return_notes { check_note(order, note, cuts) }
}

fn check_note(order: Order, note: Note, cuts: Map<Text, Cut>) {
  source = "the note of {note.date}"
  if note.refund is some(id) and not order.refunds.any(refund => refund.id == id) {
    fail Held { reason: "{source} names the unknown refund {id}" }
  }

  if note.items is some(items) {
    check_returned(order, source, items.filter(item => not was_removed(item, cuts)), cuts)
  }

  for allowance in note.allowances else [] {
    _ = named_line(order, source, allowance.line)
    check_shipped_in(order, source, allowance.shipment, allowance.line)
  }

  for id in note.delivery_of else [] {
    if not order.shipments.any(shipment => shipment.id == id) {
      fail Held { reason: "{source} names the unknown shipment {id}" }
    }
  }
}

fn check_shipments(order: Order) {
  var left = Map.of(order.lines, line => (line.id, Int(line.quantity)))
  for shipment in order.shipments {
    for item in shipment.items {
      edit units = left.get(item.line)
        else fail Held { reason: "shipment {shipment.id} names the unknown line {item.line}" }
      units -= item.quantity
      if units < 0 {
        fail Held { reason: "more of line {item.line} was shipped than ordered" }
      }
    }
  }
}

fn check_returned(order: Order, source: Str, items: [Returned], cuts: Map<Text, Cut>) {
  for at, item in items {
    line = named_line(order, source, item.line)
    if item.quantity > uncut_quantity(line, cuts) {
      fail Held { reason: "{source} returns more of line {item.line} than was ordered" }
    }

    check_shipped_in(order, source, item.shipment, item.line)
    if items[..at].any(earlier => overlaps(earlier, item)) {
      fail Held { reason: "{source} names line {item.line} twice" }
    }
  }
}

fn named_line(order: Order, source: Str, id: Str) -> read Line {
  order.lines.first_where(each => each.id == id)
    else fail Held { reason: "{source} names the unknown line {id}" }
}

fn check_shipped_in(order: Order, source: Str, shipment: Id?, line: Str) {
  id = shipment else return
  if not order.shipments.any(each => each.id == id and each.items.any(item => item.line == line)) {
    fail Held { reason: "{source} names shipment {id}, which doesn't have line {line}" }
  }
}

fn overlaps(a: Returned, b: Returned) -> Bool {
  a.line == b.line and (a.shipment is none or b.shipment is none or a.shipment == b.shipment)
}

fn check_unique(kind: Str, ids: [Text]) {
  if orders.first_repeated(ids) is some(id) { fail Held { reason: "{kind} {id} appears twice" } }
}
