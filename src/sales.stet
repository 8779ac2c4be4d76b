// Issues a sale for each shipment.
import time { Date }
import ./documents { Goods, Sale, SaleLine }
import ./ledger { Ledger }
import ./money { Amount, Money, Percent }
import ./orders { Address, Held, Line, Order, Quantity, Shipment }
import ./rates { Rates }
import ./unsold { Unsold }

// Some units of an order's line.
data Portion { line: read Line, quantity: Quantity }

// Adds a sale for each shipment that has none yet, in the order they were shipped.
pub fn issue(order: Order, rates: Rates, edit ledger: Ledger) {
  documented = Set.of(ledger.accounts.map(account => account.sale.shipment))
  shipments =
    order.shipments.filter(each => not documented.has(each.id)).sorted_by(each => each.date)
  if shipments.is_empty() { return }

  parcels = parcels_of(order, shipments)
  shares = delivery_shares(order, ledger, parcels)
  for at, shipment in shipments {
    destination = destination_of(order, shipment)
    var lines = goods_lines(parcels[at], rates, destination, shipment.date)
    add_delivery(edit lines, parcels[at], shares[at])
    ledger.add_sale(Sale {
      number: "{order.id}-S{ledger.accounts.size + 1}",
      date: shipment.date,
      order: order.id,
      shipment: shipment.id,
      currency: order.currency,
      destination,
      lines,
    })
  }
}

fn parcels_of(order: Order, shipments: [Shipment]) -> List<List<Portion>> {
  positions = order.line_positions()
  shipments.map(shipment => shipment.items.map(item => {
    at = positions.get(item.line) else panic("the order was checked")
    Portion { line: order.lines[at], quantity: item.quantity }
  }))
}

// A shipment's own address comes first. Of two changes on one day, the one listed last counts.
fn destination_of(order: Order, shipment: Shipment) -> Address {
  if shipment.address is some(address) { return address }
  history = order.addresses.sorted_by(change => change.date)
  latest = history.last_where(change => change.date <= shipment.date)
    else fail Held { reason: "shipment {shipment.id} has no address on {shipment.date}" }
  latest.address
}

fn goods_lines(
  parcel: [Portion],
  rates: Rates,
  destination: Address,
  date: Date,
) -> List<SaleLine> {
  var lines = List<SaleLine>()
  for portion in parcel {
    line = portion.line
    rate = rates.find(destination, line.tax_class, date)
      else fail Held { reason: "no {line.tax_class} tax rate for {destination.country} on {date}" }
    goods = Goods { line: line.id, sku: line.sku }
    add_line(edit lines, goods, line.name, portion.quantity, line.unit_price, rate)
  }

  lines
}

// Divides what's left of the delivery charge among new parcels. If more is to be shipped, those
// goods keep a share too, which comes last.
fn delivery_shares(order: Order, ledger: Ledger, parcels: [List<Portion>]) -> List<Money> {
  var left = Unsold.of(order, ledger), groups = copy parcels
  if order.more_to_ship {
    for parcel in parcels {
      for portion in parcel { left.remove(portion.line.id, portion.quantity) }
    }

    groups.push(order.lines.filter_map(line => {
      Portion { line, quantity: try Quantity.of(left.units_of(line.id)) }
    }))
  }

  money.divide(left.delivery, weights_of(groups))
}

// Delivery is taxed like the goods that it carried, so it takes a line for each of their rates.
// `lines` has one line for each portion of the parcel.
fn add_delivery(edit lines: List<SaleLine>, parcel: [Portion], delivery: Money) {
  var by_rate = Map<Percent, List<Portion>>()
  for at, portion in parcel {
    by_rate.get_or_insert(lines[at].tax_percent, []).push(portion)
  }

  shares = money.divide(delivery, weights_of(by_rate.values()))
  for at, rate in by_rate.keys() {
    if shares[at] > 0 { add_line(edit lines, none, "Delivery", 1, shares[at], rate) }
  }
}

// The charge was for the goods as first ordered, so replacements bear none of it.
fn Portion.weight(self) -> Int {
  if @line.is_replacement { 0 } else { @line.unit_price.units * @quantity }
}

// Goods bear delivery by their value, or by their number if none has a value.
fn weights_of(groups: [List<Portion>]) -> List<Size> {
  values = groups.map(group => Size(group.sum(each => each.weight())))
  if values.any(value => value > 0) { return values }
  groups.map(group => Size(group.sum(each => each.quantity)))
}

fn add_line(
  edit lines: List<SaleLine>,
  goods: Goods?,
  description: Str,
  quantity: Quantity,
  unit_price: Amount,
  tax_percent: Percent,
) {
  gross = unit_price * quantity
  tax = money.tax_within(gross, tax_percent)
  number = lines.size + 1
  net = gross - tax
  lines.push(SaleLine {
    number,
    goods,
    description,
    quantity,
    unit_price,
    tax_percent,
    net,
    tax,
    gross,
  })
}
