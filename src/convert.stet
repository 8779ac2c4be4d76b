// Brings one order's ledger up to date with the export.
import ./checks
import ./cuts
import ./documents { Cause }
import ./doubts { Doubt }
import ./exchanges
import ./history
import ./ledger { Ledger }
import ./money { Tolerance }
import ./notes { Notes }
import ./orders { Order }
import ./rates { Rates }
import ./refunds
import ./sales
import ./statements { Statement, doubts_the_rest, is_owed }
import ./unsold

pub data Converted { ledger: Ledger, statement: Statement }

// Whether each shipment has a sale, and each refund and exchange is documented or listed, but not
// both. Either way, a refund counts for just its amount.
pub spec fn accounts_for_all(order: Order, ledger: Ledger, statement: Statement) -> Bool {
  (every shipment in order.shipments { ledger.has_sale_for(shipment.id) })
    and history.agrees(order, ledger)
    and (every each in statement.unresolved { statements.has_its_amount(each, order) })
    and every cause: Cause {
      not is_owed(order, cause)
        or statements.times_listed(statement.unresolved, cause)
          == if ledger.is_settled(cause) { 0 } else { 1 }
    }
}

// Whether delivery that's on no sale is the only unresolved amount.
spec fn lists_just_delivery(statement: Statement, order: Order, ledger: Ledger) -> Bool {
  statement.unresolved is [only]
    and only.cause is none
    and only.reason is :not_shipped
    and 0 < only.amount.units == order.delivery_charge.units - ledger.delivery_cents()
}

pub fn convert(order: Order, rates: Rates, ledger: Ledger, tolerance: Tolerance = 0) -> Converted {
  claim statements.balances(result.statement, order, result.ledger)
  claim result.ledger.extends(ledger)
  claim accounts_for_all(order, result.ledger, result.statement)
    or (result.statement.is_held() and identical(result.ledger, ledger))

  // Delivery that the shop keeps is never left untaxed, once the shipping is over.
  claim if not order.shipments.is_empty() and not order.more_to_ship {
    not lists_just_delivery(result.statement, order, result.ledger)
  }

  updated = update(order, rates, ledger, tolerance) catch held {
    return Converted { ledger, statement: statements.of_held(order, ledger, held.reason) }
  }

  statement = statements.of_converted(order, updated.ledger, updated.doubts)
  Converted { ledger: updated.ledger, statement }
}

pub data Updated { ledger: Ledger, doubts: Map<Cause, Doubt> }

// Returns the ledger with whatever was missing from it, or fails if the order has to be held.
pub fn update(
  order: Order,
  rates: Rates,
  take ledger: Ledger,
  tolerance: Tolerance = 0,
) -> Updated {
  claim if succeeds {
    checks.has_unique_ids(order) and result.ledger.extends(old ledger)
  }

  claim if succeeds {
    every shipment in order.shipments { result.ledger.has_sale_for(shipment.id) }
  }

  claim if succeeds {
    history.agrees(order, result.ledger) and doubts_the_rest(order, result.ledger, result.doubts)
  }

  claim if succeeds and not order.shipments.is_empty() and result.doubts.is_empty() {
    result.ledger.delivery_cents() >= order.delivery_charge.units
      or not sales.is_just_delivery_left(order, result.ledger)
  }

  cuts.follow(order, edit ledger)
  checks.check_order(order, ledger.cuts)
  history.check_against(order, ledger)
  sales.issue(order, rates, edit ledger)
  unsold.check_exchange_values(order, ledger)
  doubts = settle_all(order, Notes.of(order), tolerance, edit ledger)
  cuts.follow(order, edit ledger)  // That may have settled a line's first cancellation.
  if doubts.is_empty() and sales.is_just_delivery_left(order, ledger) {
    prove order.shipments.is_empty() or ledger.has_sale_for(order.shipments[0].id)
    sales.issue_delivery(order, edit ledger)
  }

  Updated { ledger, doubts }
}

// Documents all the refunds and exchanges that it can, and returns the doubts about the rest. What
// one refund takes can leave another with a single explanation, so this goes round until a pass
// settles nothing.
fn settle_all(
  order: Order,
  notes: Notes,
  tolerance: Tolerance,
  edit ledger: Ledger,
) -> Map<Cause, Doubt> {
  proved require checks.has_unique_ids(order) and history.agrees(order, ledger)
  claim ledger.extends(old ledger) and ledger.accounts.size == (old ledger).accounts.size
  claim history.agrees(order, ledger) and doubts_the_rest(order, ledger, result)

  loop {
    settled_before = ledger.settled().size
    to_round = if tolerance > 0 { unexplained(order, notes, copy ledger) } else { Set<Cause>() }
    doubts = settle_each(order, notes, tolerance, to_round, edit ledger)
    if doubts.is_empty() or ledger.settled().size == settled_before { return doubts }
  }
}

// Returns what would end up with no explanation if nothing more were rounded. One pass can't tell,
// since a refund may get an exact explanation once others are settled.
fn unexplained(order: Order, notes: Notes, take trial: Ledger) -> Set<Cause> {
  proved require checks.has_unique_ids(order) and history.agrees(order, trial)

  doubts = settle_all(order, notes, 0, edit trial)
  Set.of(doubts.keys().filter(cause => doubts[cause].reason is :no_explanation))
}

// One pass, in which only the refunds in `to_round` may be rounded. Those that say what came back
// go first: exchanges, and then refunds that have their own note. Those with reductions go last,
// since what they're taken from depends on all the others.
fn settle_each(
  order: Order,
  notes: Notes,
  tolerance: Tolerance,
  to_round: Set<Cause>,
  edit ledger: Ledger,
) -> Map<Cause, Doubt> {
  proved require checks.has_unique_ids(order) and history.agrees(order, ledger)
  claim ledger.extends(old ledger) and ledger.accounts.size == (old ledger).accounts.size
  claim history.agrees(order, ledger) and doubts_the_rest(order, ledger, result)

  settled = ledger.settled()
  var doubts = Map<Cause, Doubt>()
  by_date = order.exchanges.sorted_by(each => each.date)
  prove by_date.all_distinct(each => each.id)
  for at, exchange in by_date {
    // In both loops, one that has had its turn is documented or in doubt, and the rest are as
    // before.
    invariant ledger.extends(old ledger) and ledger.accounts.size == (old ledger).accounts.size
    invariant every other: Cause {
      if other is :exchange(id) and any done in 0..at { by_date[done].id == id } {
        doubts.has(other) != ledger.is_settled(other)
      } else {
        ledger.is_same_for(other, old ledger) and not doubts.has(other)
      }
    }

    cause = Cause.exchange(exchange.id)
    if settled.has(cause) { continue }
    if exchanges.settle(exchange, edit ledger) is some(doubt) { doubts[cause] = doubt }
  }

  noted = Set.of(order.return_notes.filter_map(note => note.refund))
  in_turn = order.refunds.sorted_by(
    each => (notes.have_reductions_for(each), not noted.has(each.id), each.date)
  )
  prove in_turn.all_distinct(each => each.id)
  for at, refund in in_turn {
    invariant ledger.extends(old ledger) and ledger.accounts.size == (old ledger).accounts.size
    invariant history.agrees(order, ledger)
    invariant every other: Cause {
      if other is :refund(id) and not any done in 0..at { in_turn[done].id == id } {
        ledger.is_same_for(other, old ledger) and not doubts.has(other)
      } else {
        doubts.has(other) == (is_owed(order, other) and not ledger.is_settled(other))
      }
    }

    cause = Cause.refund(refund.id)
    if settled.has(cause) or refund.amount == 0 { continue }
    allowed: Tolerance = if to_round.has(cause) { tolerance } else { 0 }
    if refunds.settle(order, refund, notes, allowed, doubts, edit ledger) is some(doubt) {
      doubts[cause] = doubt
    }
  }

  doubts
}
