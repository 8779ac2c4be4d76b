// Follows the quantities of lines that had units refunded unshipped. The shop may take those units
// off the line later, and that mustn't cancel them again.
import ./documents { Cut }
import ./ledger { Ledger }
import ./orders { Order }

// Records the quantity that each such line has now.
pub fn follow(order: Order, edit ledger: Ledger) {
  claim identical(ledger.accounts, old ledger.accounts)
  claim identical(ledger.repayments, old ledger.repayments)

  if ledger.cancelled.is_empty() { return }
  quantities = Map.of(order.lines, line => (line.id, Size(line.quantity)))
  for line, units in copy ledger.cancelled {
    quantity = quantities.get(line) else 0
    last = ledger.cuts.get(line) else Cut { order: order.id, line, quantity, units: 0 }
    ledger.record_cut(Cut { ..last, quantity, units: units_cut(last, quantity, units) })
  }
}

// How many of a line's cancelled units are off it, now that it has this quantity.
fn units_cut(last: Cut, quantity: Size, cancelled: Size) -> Size {
  require last.units <= cancelled
  claim last.units <= result <= cancelled

  // A raise is for new units. A cut only takes units that are still wanted once all the cancelled
  // ones are off.
  claim if quantity >= last.quantity { result == last.units }
  claim if quantity <= last.quantity {
    quantity - (cancelled - result) == min(last.quantity - (cancelled - last.units), quantity)
  }

  min(last.units + max(last.quantity - quantity, 0), cancelled)
}
