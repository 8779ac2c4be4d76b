// Brings one order's ledger up to date with the export.
import ./checks
import ./documents { Cause }
import ./doubts { Doubt }
import ./exchanges
import ./history
import ./ledger { Ledger }
import ./notes { Notes }
import ./orders { Order }
import ./rates { Rates }
import ./refunds
import ./sales
import ./statements { Statement }

pub data Converted { ledger: Ledger, statement: Statement }

pub fn convert(order: Order, rates: Rates, ledger: Ledger) -> Converted {
  claim statements.balances(result.statement, order, result.ledger)

  updated = update(order, rates, ledger) catch held {
    return Converted { ledger, statement: statements.of_held(order, ledger, held.reason) }
  }

  statement = statements.of_converted(order, updated.ledger, updated.doubts)
  Converted { ledger: updated.ledger, statement }
}

pub data Updated { ledger: Ledger, doubts: Map<Cause, Doubt> }

// Returns the ledger with whatever was missing from it, or fails if the order has to be held.
pub fn update(order: Order, rates: Rates, take ledger: Ledger) -> Updated {
  checks.check_order(order)
  history.check_against(order, ledger)
  sales.issue(order, rates, edit ledger)
  notes = Notes.of(order)

  // What one refund takes can leave another with a single explanation, so this goes round until a
  // pass settles nothing.
  loop {
    settled_before = ledger.settled().size
    doubts = settle_each(order, notes, edit ledger)
    if doubts.is_empty() or ledger.settled().size == settled_before {
      return Updated { ledger, doubts }
    }
  }
}

// Those that say what came back go first: exchanges, and then refunds that have their own note.
fn settle_each(order: Order, notes: Notes, edit ledger: Ledger) -> Map<Cause, Doubt> {
  settled = ledger.settled()
  var doubts = Map<Cause, Doubt>()
  for exchange in order.exchanges.sorted_by(each => each.date) {
    cause = Cause.exchange(exchange.id)
    if settled.has(cause) { continue }
    if exchanges.settle(exchange, edit ledger) is some(doubt) { doubts[cause] = doubt }
  }

  noted = Set.of(order.return_notes.filter_map(note => note.refund))
  for refund in order.refunds.sorted_by(each => (not noted.has(each.id), each.date)) {
    cause = Cause.refund(refund.id)
    if settled.has(cause) or refund.amount == 0 { continue }
    if refunds.settle(order, refund, notes, edit ledger) is some(doubt) { doubts[cause] = doubt }
  }

  doubts
}
