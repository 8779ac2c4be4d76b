// Brings one order's ledger up to date with the export.
import ./checks
import ./exchanges
import ./ledger { Ledger }
import ./orders { Order }
import ./rates { Rates }
import ./sales

// Returns the ledger with whatever was missing from it, or fails if the order has to be held.
pub fn update(order: Order, rates: Rates, take ledger: Ledger) -> Ledger {
  checks.check_order(order)
  sales.issue(order, rates, edit ledger)
  settled = ledger.settled()
  for exchange in order.exchanges.sorted_by(each => each.date) {
    if not settled.has(:exchange(exchange.id)) { _ = exchanges.settle(exchange, edit ledger) }
  }

  ledger
}
