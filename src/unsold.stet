// The part of an order that is on no sale, and hasn't been paid back.
import ./cuts { uncut_quantity }
import ./documents { Cause }
import ./ledger { Ledger }
import ./money { Amount, Money }
import ./orders { Exchange, Held, Order, Returned }

pub type Unsold { units: Map<Text, Int>, pub readonly delivery: Money }

// An order can be cut down after its sales were issued, so nothing here goes below zero.
pub fn Unsold.of(order: Order, ledger: Ledger) -> Unsold {
  claim result.delivery.units == max(order.delivery_charge.units - ledger.delivery_cents(), 0)

  var unsold = Unsold {
    units: Map.of(order.lines, line => (line.id, uncut_quantity(line, ledger.cuts))),
    delivery: delivery_of(order, ledger),
  }

  for account in ledger.accounts {
    for line in account.sale.lines {
      if line.goods is some(goods) { unsold.remove(goods.line, line.quantity) }
    }
  }

  for line, units in ledger.cancelled { unsold.remove(line, units) }
  unsold
}

// Just the delivery, which is much quicker to find than the goods.
pub fn delivery_of(order: Order, ledger: Ledger) -> Money {
  claim result.units == max(order.delivery_charge.units - ledger.delivery_cents(), 0)

  charged = ledger.accounts.sum(account => account.sale.delivery())
    + ledger.repayments.sum(repayment => repayment.delivery)
  if charged < order.delivery_charge { order.delivery_charge - charged } else { 0 }
}

pub fn Unsold.remove(edit self, line: Str, quantity: Int) {
  if edit @units.get(line) is some(units) { units = max(units - quantity, 0) }
}

pub fn Unsold.units_of(self, line: Str) -> Int { @units.get(line) else 0 }

pub fn Unsold.value(self, order: Order) -> Money {
  order.lines.sum(line => line.unit_price * @units_of(line.id)) + @delivery
}

pub fn Unsold.describe(self, order: Order) -> List<Text> {
  var parts = order.lines.filter_map(line => {
    count = @units_of(line.id)
    if count > 0 {
      "{count} x {line.sku} (line {line.id}) {line.unit_price * count}"
    } else {
      none
    }
  })

  if @delivery > 0 { parts.push("delivery {@delivery}") }
  parts
}

// Returns what the customer has paid beyond the price of the order, as after an exchange for
// something cheaper, and hasn't had back. It's negative if they've paid too little.
pub fn overpaid(order: Order, ledger: Ledger) -> Money {
  claim result.units
    == order.payments.sum(each => each.amount.units)
      + order.exchanges.sum(each => exchanged_cents(each, order, ledger))
      - ledger.cents_repaid()
      - ledger.cents_sold()
      - Unsold.of(order, ledger).value(order).units

  settled = ledger.settled()
  exchanged =
    order.exchanges.sum(each => settled.get(:exchange(each.id)) else value_of(each, order, ledger))

  prove exchanged.units == order.exchanges.sum(each => exchanged_cents(each, order, ledger))
  repaid = ledger.repayments.sum(repayment => repayment.amount)
  order.paid() + exchanged - repaid - ledger.sold() - Unsold.of(order, ledger).value(order)
}

pub spec fn exchanged_cents(exchange: Exchange, order: Order, ledger: Ledger) -> Int {
  cause = Cause.exchange(exchange.id)
  if ledger.is_settled(cause) {
    ledger.cents_for(cause)
  } else {
    value_of(exchange, order, ledger).units
  }
}

// What an exchange that has no credit yet is worth.
pub fn value_of(exchange: Exchange, order: Order, ledger: Ledger) -> Money {
  exchange.returned.sum(item => price_of(item, order, ledger) * item.quantity)
}

// An old price times a new quantity can pass the limit on a line's total, which keeps sums in
// range.
pub fn check_exchange_values(order: Order, ledger: Ledger) {
  settled = ledger.settled()
  for exchange in order.exchanges {
    if settled.has(:exchange(exchange.id)) { continue }
    for item in exchange.returned {
      if Amount.of(price_of(item, order, ledger) * item.quantity) is none {
        fail Held { reason: "exchange {exchange.id} values line {item.line} at a billion or more" }
      }
    }
  }
}

// Returns what the goods were sold for, since the order's price may have been overwritten. Of
// several prices it takes the highest, as a lower one could hide the overpayment that a refund is
// for. Goods that are on no sale have the order's price.
fn price_of(item: Returned, order: Order, ledger: Ledger) -> Money {
  prices = ledger.lines_sold(item.line, item.shipment).map(line => line.unit_price)
  if prices.max() is some(highest) { return highest }
  line = order.lines.first_where(each => each.id == item.line) else panic("the order was checked")
  line.unit_price
}
