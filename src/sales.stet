// Issues a sale for each shipment, and for delivery that no shipment will take.
import time { Date }
import ./checks
import ./documents { Cause, Goods, Sale, SaleLine }
import ./ledger { Ledger }
import ./money { Amount, Money, Percent, Weight }
import ./orders { Address, Held, Item, Line, Order, Quantity, Shipment }
import ./rates { Rates }
import ./unsold { Unsold }

// Some units of an order's line.
data Portion { line: read Line, quantity: Quantity }

// Whether the sale has just the shipment's items, at the order's prices, and otherwise only
// delivery.
pub spec fn is_sale_of(sale: Sale, shipment: Shipment, order: Order) -> Bool {
  sale.order == order.id
    and sale.currency == order.currency
    and sale.shipment == shipment.id
    and sale.date == shipment.date
    and sale.lines.size >= shipment.items.size
    and (every at, item in shipment.items { sells(sale.lines[at], item, order) })
    and every at in shipment.items.size..sale.lines.size { sale.lines[at].goods is none }
}

spec fn sells(sold: SaleLine, item: Item, order: Order) -> Bool {
  sold.goods?.line == item.line
    and sold.quantity == item.quantity
    and any line in order.lines { line.id == item.line and line.unit_price == sold.unit_price }
}

// Adds a sale for each shipment that has none yet, in the order they were shipped.
pub fn issue(order: Order, rates: Rates, edit ledger: Ledger) {
  proved require checks.has_unique_ids(order)
  claim ledger.extends(old ledger) and every cause: Cause { ledger.is_same_for(cause, old ledger) }
  claim if succeeds {
    every shipment in order.shipments { ledger.has_sale_for(shipment.id) }
  }

  claim every account in ledger.accounts[(old ledger).accounts.size..] {
    any shipment in order.shipments { is_sale_of(account.sale, shipment, order) }
  }

  // The new sales bear no more than what was left of the delivery charge, and all of that unless
  // more is to be shipped.
  spec earlier = (old ledger).delivery_cents()
  spec all = max(order.delivery_charge.units, earlier)
  claim earlier <= ledger.delivery_cents() <= all
  claim if succeeds
      and ledger.accounts.size > (old ledger).accounts.size
      and not order.more_to_ship {
    ledger.delivery_cents() == all
  }

  shipments = without_sale(order, ledger)
  if shipments.is_empty() { return }

  parcels = parcels_of(order, shipments)
  shares = delivery_shares(order, ledger, parcels)
  for at, shipment in shipments {
    invariant ledger.accounts.size == (old ledger).accounts.size + at
    invariant every done in 0..at {
      is_sale_of(ledger.accounts[(old ledger).accounts.size + done].sale, shipments[done], order)
    }

    invariant ledger.delivery_cents() == (old ledger).delivery_cents() + shares[..at].sum().units

    destination = destination_of(order, shipment)
    var lines = goods_lines(parcels[at], rates, destination, shipment.date)
    add_delivery(edit lines, parcels[at], shares[at])
    ledger.add_sale(Sale {
      number: ledger.next_number(order.id),
      date: shipment.date,
      order: order.id,
      shipment: shipment.id,
      currency: order.currency,
      destination,
      lines,
    })
  }
}

// Whether nothing more is to be shipped, and the only money that has no document is delivery. That
// leaves aside any refunds and exchanges in doubt.
pub fn is_just_delivery_left(order: Order, ledger: Ledger) -> Bool {
  if order.more_to_ship or unsold.delivery_of(order, ledger) == 0 { return false }
  left = Unsold.of(order, ledger)
  left.value(order) == left.delivery and unsold.overpaid(order, ledger) == 0
}

// Sells the delivery that's on no sale by itself, taxed like the latest sale of goods, if any.
pub fn issue_delivery(order: Order, edit ledger: Ledger) {
  claim ledger.extends(old ledger) and every cause: Cause { ledger.is_same_for(cause, old ledger) }
  claim if (old ledger).accounts.any(account => account.sale.shipment is not none) {
    ledger.delivery_cents() == max(order.delivery_charge.units, (old ledger).delivery_cents())
  } else {
    identical(ledger, old ledger)
  }

  // The sort is stable, so of one day's sales the last has the highest number.
  by_date = ledger.accounts.map(account => account.sale).sorted_by(sale => sale.date)
  latest = by_date.last_where(sale => sale.shipment is not none) else return
  by_rate = latest.lines.filter(line => line.goods is not none).group_by(line => line.tax_percent)
  weights = by_value_or_units(
    by_rate.map((_, goods) => Weight(goods.sum(line => line.gross.units))),
    by_rate.map((_, goods) => Weight(goods.sum(line => line.quantity))),
  )

  var lines = List<SaleLine>()
  add_shares(edit lines, Unsold.of(order, ledger).delivery, by_rate.keys(), weights)

  // allow(slow-guard): checking the lines' numbers costs little, with one line for each rate.
  ledger.add_sale(Sale {
    number: ledger.next_number(order.id),
    date: latest.date,
    order: order.id,
    shipment: none,
    currency: order.currency,
    destination: latest.destination,
    lines,
  })
}

fn without_sale(order: Order, ledger: Ledger) -> List<Shipment> {
  proved require checks.has_unique_ids(order)
  claim result.all_distinct(each => each.id)
  claim every each in result {
    order.shipments.has(each) and not ledger.has_sale_for(each.id)
  }

  claim every each in order.shipments { ledger.has_sale_for(each.id) or result.has(each) }

  documented = Set.of(ledger.accounts.filter_map(account => account.sale.shipment))
  order.shipments.filter(each => not documented.has(each.id)).sorted_by(each => each.date)
}

spec fn holds(parcel: [Portion], items: [Item], order: Order) -> Bool {
  parcel.size == items.size and every at, portion in parcel {
    portion.line.id == items[at].line
      and portion.quantity == items[at].quantity
      and any line in order.lines {
        line.id == portion.line.id and line.unit_price == portion.line.unit_price
      }
  }
}

fn parcels_of(order: Order, shipments: [Shipment]) -> List<List<Portion>> {
  claim result.size == shipments.size
  claim every at, parcel in result { holds(parcel, shipments[at].items, order) }

  positions = order.line_positions()
  shipments.map(shipment => shipment.items.map(item => {
    at = positions.get(item.line) else panic("the order was checked")
    Portion { line: order.lines[at], quantity: item.quantity }
  }))
}

// A shipment's own address comes first. Of two changes on one day, the one listed last counts.
fn destination_of(order: Order, shipment: Shipment) -> Address {
  if shipment.address is some(address) { return address }
  history = order.addresses.sorted_by(change => change.date)
  latest = history.last_where(change => change.date <= shipment.date)
    else fail Held { reason: "shipment {shipment.id} has no address on {shipment.date}" }
  latest.address
}

fn goods_lines(
  parcel: [Portion],
  rates: Rates,
  destination: Address,
  date: Date,
) -> List<SaleLine> {
  claim if succeeds {
    result.size == parcel.size and documents.delivery_in(result) == 0
  }

  claim if succeeds {
    every at, portion in parcel {
      result[at].goods?.line == portion.line.id
        and result[at].quantity == portion.quantity
        and result[at].unit_price == portion.line.unit_price
    }
  }

  var lines = List<SaleLine>()
  for portion in parcel {
    line = portion.line
    rate = rates.find(destination, line.tax_class, date)
      else fail Held { reason: "no {line.tax_class} tax rate for {destination.country} on {date}" }
    goods = Goods { line: line.id, sku: line.sku }
    add_line(edit lines, goods, line.name, portion.quantity, line.unit_price, rate)
  }

  lines
}

// Divides what's left of the delivery charge among new parcels. If more is to be shipped, those
// goods keep a share too, which comes last.
fn delivery_shares(order: Order, ledger: Ledger, parcels: [List<Portion>]) -> List<Money> {
  claim result.size == parcels.size + if order.more_to_ship { 1 } else { 0 }
  claim result.sum().units == max(order.delivery_charge.units - ledger.delivery_cents(), 0)
  claim every share in result { share >= 0 }

  var left = Unsold.of(order, ledger), groups = copy parcels
  if order.more_to_ship {
    for parcel in parcels {
      for portion in parcel { left.remove(portion.line.id, portion.quantity) }
    }

    groups.push(order.lines.filter_map(line => {
      Portion { line, quantity: try Quantity.of(left.units_of(line.id)) }
    }))
  }

  money.divide(left.delivery, weights_of(groups))
}

// Delivery is taxed like the goods that it carried, so it takes a line for each of their rates.
// `lines` has one line for each portion of the parcel.
fn add_delivery(edit lines: List<SaleLine>, parcel: [Portion], delivery: Money) {
  claim documents.delivery_in(lines) == documents.delivery_in(old lines) + delivery.units
  claim (old lines).is_prefix_of(lines)
  claim every at in (old lines).size..lines.size { lines[at].goods is none }

  var by_rate = Map<Percent, List<Portion>>()
  for at, portion in parcel {
    by_rate.get_or_insert(lines[at].tax_percent, []).push(portion)
  }

  add_shares(edit lines, delivery, by_rate.keys(), weights_of(by_rate.values()))
}

// Divides delivery among tax rates by their weights.
fn add_shares(edit lines: List<SaleLine>, delivery: Money, percents: [Percent], weights: [Weight]) {
  require percents.size == weights.size
  claim documents.delivery_in(lines) == documents.delivery_in(old lines) + delivery.units
  claim (old lines).is_prefix_of(lines)
  claim every at in (old lines).size..lines.size { lines[at].goods is none }

  shares = money.divide(delivery, weights)
  for at, rate in percents {
    invariant documents.delivery_in(lines)
      == documents.delivery_in(old lines) + shares[..at].sum().units

    if shares[at] > 0 { add_line(edit lines, none, "Delivery", 1, shares[at], rate) }
  }
}

// The charge was for the goods as first ordered, so replacements bear none of it.
fn Portion.weight(self) -> Int {
  if @line.is_replacement { 0 } else { @line.unit_price.units * @quantity }
}

fn weights_of(groups: [List<Portion>]) -> List<Weight> {
  by_value_or_units(
    groups.map(group => Weight(group.sum(each => each.weight()))),
    groups.map(group => Weight(group.sum(each => each.quantity))),
  )
}

// Goods bear delivery by their value, or by their number if none has a value.
fn by_value_or_units(take values: List<Weight>, take units: List<Weight>) -> List<Weight> {
  if values.any(value => value > 0) { values } else { units }
}

fn add_line(
  edit lines: List<SaleLine>,
  goods: Goods?,
  description: Str,
  quantity: Quantity,
  unit_price: Amount,
  tax_percent: Percent,
) {
  gross = unit_price * quantity
  tax = money.tax_within(gross, tax_percent)
  number = lines.size + 1
  net = gross - tax
  lines.push(SaleLine {
    number,
    goods,
    description,
    quantity,
    unit_price,
    tax_percent,
    net,
    tax,
    gross,
  })
}
