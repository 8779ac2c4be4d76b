// Follows the quantities of lines that have cancelled units, which are those that were refunded
// unshipped. The shop may take them off the line later, and that mustn't cancel them again.
//
// The journal has two facts about them. `Repayment.unshipped` says which units a refund cancelled,
// and a `Cut` says how many of a line's cancelled units have been taken off it since.
// `Ledger.cancelled` only adds up the first by line.
import ./documents { Cut }
import ./ledger { Ledger }
import ./orders { Line, Order, Returned }

// The quantity that the line would have if its cancelled units had been left on it.
pub fn uncut_quantity(line: Line, cuts: Map<Text, Cut>) -> Int {
  line.quantity + (cuts.get(line.id)?.units else 0)
}

// Whether these are cancelled units of a line that's gone. A line can only be cut to nothing by
// removing it.
pub fn was_removed(item: Returned, cuts: Map<Text, Cut>) -> Bool {
  cuts.get(item.line) is some(cut) and cut.quantity == 0 and item.quantity <= cut.units
}

// Records the quantity that each line with cancelled units has now.
pub fn follow(order: Order, edit ledger: Ledger) {
  claim identical(ledger.accounts, old ledger.accounts)
  claim identical(ledger.repayments, old ledger.repayments)

  if ledger.cancelled.is_empty() { return }
  quantities = Map.of(order.lines, line => (line.id, Size(line.quantity)))
  for line, units in copy ledger.cancelled {
    quantity = quantities.get(line) else 0
    last = ledger.cuts.get(line) else Cut { order: order.id, line, quantity, units: 0 }
    ledger.record_cut(Cut { ..last, quantity, units: units_cut(last, quantity, units) })
  }
}

// How many of a line's cancelled units are off it, now that it has this quantity.
fn units_cut(last: Cut, quantity: Size, cancelled: Size) -> Size {
  require last.units <= cancelled
  claim last.units <= result <= cancelled

  // A raise is for new units. A cut only takes units that are still wanted once all the cancelled
  // ones are off.
  claim if quantity >= last.quantity { result == last.units }
  claim if quantity <= last.quantity {
    quantity - (cancelled - result) == min(last.quantity - (cancelled - last.units), quantity)
  }

  min(last.units + max(last.quantity - quantity, 0), cancelled)
}
