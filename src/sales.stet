// Issues a sale for each shipment.
import time { Date }
import ./documents { Goods, Sale, SaleLine }
import ./ledger { Ledger }
import ./money { Amount, Percent }
import ./orders { Address, Held, Line, Order, Quantity, Shipment }
import ./rates { Rates }

// Some units of an order's line.
data Portion { line: read Line, quantity: Quantity }

// Adds a sale for each shipment that has none yet, in the order they were shipped.
pub fn issue(order: Order, rates: Rates, edit ledger: Ledger) {
  documented = Set.of(ledger.sales.map(sale => sale.shipment))
  shipments =
    order.shipments.filter(each => not documented.has(each.id)).sorted_by(each => each.date)
  parcels = parcels_of(order, shipments)
  for at, shipment in shipments {
    destination = destination_of(order, shipment)
    ledger.add_sale(Sale {
      number: "{order.id}-S{ledger.sales.size + 1}",
      date: shipment.date,
      order: order.id,
      shipment: shipment.id,
      currency: order.currency,
      destination,
      lines: goods_lines(parcels[at], rates, destination, shipment.date),
    })
  }
}

fn parcels_of(order: Order, shipments: [Shipment]) -> List<List<Portion>> {
  positions = order.line_positions()
  shipments.map(shipment => shipment.items.map(item => {
    at = positions.get(item.line) else panic("the order was checked")
    Portion { line: order.lines[at], quantity: item.quantity }
  }))
}

// A shipment's own address comes first. Of two changes on one day, the one listed last counts.
fn destination_of(order: Order, shipment: Shipment) -> Address {
  if shipment.address is some(address) { return address }
  history = order.addresses.sorted_by(change => change.date)
  latest = history.last_where(change => change.date <= shipment.date)
    else fail Held { reason: "shipment {shipment.id} has no address on {shipment.date}" }
  latest.address
}

fn goods_lines(
  parcel: [Portion],
  rates: Rates,
  destination: Address,
  date: Date,
) -> List<SaleLine> {
  var lines = List<SaleLine>()
  for portion in parcel {
    line = portion.line
    rate = rates.find(destination, line.tax_class, date)
      else fail Held { reason: "no {line.tax_class} tax rate for {destination.country} on {date}" }
    goods = Goods { line: line.id, sku: line.sku }
    add_line(edit lines, goods, line.name, portion.quantity, line.unit_price, rate)
  }

  lines
}

fn add_line(
  edit lines: List<SaleLine>,
  goods: Goods?,
  description: Str,
  quantity: Quantity,
  unit_price: Amount,
  tax_percent: Percent,
) {
  gross = unit_price * quantity
  tax = money.tax_within(gross, tax_percent)
  number = lines.size + 1
  net = gross - tax
  lines.push(SaleLine {
    number,
    goods,
    description,
    quantity,
    unit_price,
    tax_percent,
    net,
    tax,
    gross,
  })
}
