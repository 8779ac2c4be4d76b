// Checks that an order still has all that was documented for it. If a shipment or a refund came
// back under another id, it would otherwise be documented twice. Addresses, prices, names and dates
// may change freely, since documents don't follow them.
import ./checks
import ./documents { Cause, Sale }
import ./ledger { Ledger }
import ./orders { Exchange, Held, Order }

// Whether all credits and repayments are for the order's own refunds and exchanges, and a refund
// that has any is covered exactly.
pub spec fn agrees(order: Order, ledger: Ledger) -> Bool {
  (every cause: Cause { not ledger.is_settled(cause) or has_cause(order, cause) })
    and every refund in order.refunds {
      not ledger.is_settled(:refund(refund.id))
        or ledger.cents_for(:refund(refund.id)) == refund.amount.units
    }
}

pub spec fn has_cause(order: Order, cause: Cause) -> Bool {
  match cause {
    :refund(id) => any each in order.refunds { each.id == id }
    :exchange(id) => any each in order.exchanges { each.id == id }
  }
}

pub fn check_against(order: Order, ledger: Ledger) {
  proved require checks.has_unique_ids(order)
  claim if succeeds { agrees(order, ledger) }

  for account in ledger.accounts { check_sale(order, account.sale) }
  for cause, amount in ledger.settled() {
    match cause {
      :refund(id) => if not order.refunds.any(each => each.id == id and each.amount == amount) {
        fail Held { reason: "refund {id} was documented as {amount}, and is now changed or gone" }
      }
      :exchange(id) => if not order.exchanges.any(
        each => each.id == id and is_as_credited(each, ledger)
      ) {
        fail Held { reason: "exchange {id} was credited, and is now changed or gone" }
      }
    }
  }
}

fn check_sale(order: Order, sale: Sale) {
  if sale.currency != order.currency {
    fail Held { reason: "sale {sale.number} is in {sale.currency}, not {order.currency}" }
  }

  id = sale.shipment else return
  sold = sale.lines.filter_map(line => ((try line.goods).line, Int(line.quantity)))
  is_there = order.shipments.any(shipment => {
    shipment.id == id
      and by_line(shipment.items.map(item => (item.line, Int(item.quantity)))) == by_line(sold)
  })

  if not is_there {
    fail Held { reason: "shipment {id} is on sale {sale.number}, and is now changed or gone" }
  }
}

fn is_as_credited(exchange: Exchange, ledger: Ledger) -> Bool {
  cause = Cause.exchange(exchange.id)
  credits = ledger.accounts.flat_map(account => account.credits.filter(each => each.cause == cause))
  lines = credits.flat_map(credit => credit.lines)
  credited = lines.filter_map(line => ((try line.goods).line, Int(line.quantity)))
  by_line(credited) == by_line(exchange.returned.map(item => (item.line, Int(item.quantity))))
}

fn by_line(units: [(Text, Int)]) -> Map<Text, Int> {
  var totals = Map<Text, Int>()
  for (line, quantity) in units { totals.get_or_insert(line, 0) += quantity }
  totals
}

// What the ledger has given back is what it has for the order's exchanges and refunds.
pub proof fn all_is_for_its_causes(order: Order, ledger: Ledger) {
  require checks.has_unique_ids(order) and agrees(order, ledger)
  claim order.exchanges.sum(each => ledger.cents_for(:exchange(each.id)))
      + order.refunds.sum(each => ledger.cents_for(:refund(each.id)))
    == ledger.cents_credited() + ledger.cents_repaid()

  ledger.adds_up_by_cause(
    order.exchanges.map(each => Cause.exchange(each.id))
      + order.refunds.map(each => Cause.refund(each.id))
  )
}
