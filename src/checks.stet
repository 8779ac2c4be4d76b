// Finds the mistakes in an order that would make its documents wrong.
import ./orders { Held, Order }

pub fn check_order(order: Order) {
  check_unique("line", order.lines.map(line => line.id))
  check_unique("shipment", order.shipments.map(shipment => shipment.id))
  check_unique("refund", order.refunds.map(refund => refund.id))

  var left = Map.of(order.lines, line => (line.id, Int(line.quantity)))
  for shipment in order.shipments {
    for item in shipment.items {
      edit units = left.get(item.line)
        else fail Held { reason: "shipment {shipment.id} names the unknown line {item.line}" }
      units -= item.quantity
      if units < 0 {
        fail Held { reason: "more of line {item.line} was shipped than ordered" }
      }
    }
  }
}

fn check_unique(kind: Str, ids: [Text]) {
  if orders.first_repeated(ids) is some(id) { fail Held { reason: "{kind} {id} appears twice" } }
}
