// Credits the goods that came back in an exchange. Their replacements are lines of the order, which
// are sold when they're shipped.
import ./doubts { Doubt }
import ./ledger { Deduction, Ledger }
import ./lots { Lot }
import ./orders { Exchange, Returned }

// Credits all of the exchange's goods, or else none of them and says why.
pub fn settle(exchange: Exchange, edit ledger: Ledger) -> Doubt? {
  proved require not ledger.is_settled(:exchange(exchange.id))
  claim ledger.only_adds(:exchange(exchange.id), old ledger)
  claim if result is none {
    ledger.is_settled(:exchange(exchange.id))
  } else {
    identical(ledger, old ledger)
  }

  available = lots.on(exchange.date, ledger, line => {
    exchange.returned.any(item => item.line == line and item.shipment is not none)
  })

  var picked = List<Deduction>()
  for at, item in exchange.returned {
    invariant at == 0 or not picked.is_empty()

    matching =
      available.filter(lot => lot.goods.line == item.line and lot.shipment == item.shipment)
    picked.append(pick(item, matching, ledger) catch doubt { return doubt })
  }

  ledger.credit(exchange.date, :exchange(exchange.id), picked)
  none
}

fn pick(item: Returned, matching: [Lot], ledger: Ledger) -> List<Deduction> {
  proved require every lot in matching { lots.are_priced(lot.sources, lot.unit_price, ledger) }
  claim if succeeds { result.sum(each => each.units) == item.quantity }

  total = matching.sum(lot => lot.count())
  if total < item.quantity {
    detail = "{item.quantity} of line {item.line} came back, but {total} can be credited"
    fail Doubt { reason: :no_explanation, details: [detail] }
  }

  if total > item.quantity and not matching.all(lot => lot.is_like(matching[0])) {
    details = Set.of(matching.map(lot => lot.describe(ledger))).keys()
    fail Doubt { reason: :several_explanations, details }
  }

  var picked = List<Deduction>(), needed: Int = item.quantity
  dearest_first = matching.sorted_by(lot => -lot.worth.units)
  for at, lot in dearest_first {
    invariant picked.sum(each => each.units) + needed == item.quantity
    invariant 0 <= needed <= dearest_first[at..].sum(each => each.count())

    count = min(lot.count(), needed)
    picked.append(lot.pick(count))
    needed -= count
  }

  picked
}
