// The things that a refund could be paying back.
import ./documents { Repayment }
import ./ledger { Ledger, Units }
import ./lots { Lot }
import ./money { Money }
import ./orders { Item, Line, Order, Refund }
import ./unsold { Unsold }

// Only the first two were sold, so only those lead to credits.
pub type Part =
  | goods(Lot)
  | delivery(account: Int)  // all of one sale's delivery
  | unshipped(Line)
  | unsold_delivery
  | overpayment

pub data Candidate { part: Part, unit_price: Money, count: Int }

// The order's line, if this is goods of any kind.
pub fn Candidate.line(self) -> Str? {
  match @part {
    :goods(lot) => lot.goods.line
    :unshipped(line) => line.id
    :delivery(_) | :unsold_delivery | :overpayment => none
  }
}

// Free goods are left out, since no amount says anything about them. `is_apart` says which lines
// have a candidate for each shipment.
pub fn for_refund(
  order: Order,
  refund: Refund,
  ledger: Ledger,
  is_apart: fn(Str) -> Bool,
) -> List<Candidate> {
  var all = lots.on(refund.date, ledger, is_apart).map(lot => {
    Candidate { part: :goods(lot), unit_price: lot.unit_price, count: lot.count() }
  })

  for at, account in ledger.accounts {
    if account.sale.date > refund.date { continue }
    unit_price: Money = delivery_left(ledger, at).sum(units => account.sale.lines[units.line].gross)
    all.push(Candidate { part: :delivery(at), unit_price, count: 1 })
  }

  left = Unsold.of(order, ledger)
  for line in order.lines {
    count = left.units_of(line.id)
    all.push(Candidate { part: :unshipped(line), unit_price: line.unit_price, count })
  }

  all.push(Candidate { part: :unsold_delivery, unit_price: left.delivery, count: 1 })

  // An overpayment may be paid back in parts.
  overpaid = unsold.overpaid(order, ledger)
  unit_price = if overpaid < refund.amount { overpaid } else { refund.amount }
  all.push(Candidate { part: :overpayment, unit_price, count: 1 })

  all.filter(candidate => candidate.unit_price > 0 and candidate.count > 0)
}

fn delivery_left(ledger: Ledger, at: Int) -> List<Units> {
  account = ledger.accounts[at]
  account.sale.lines.filter_map(line => {
    units = Units { account: at, line: line.number - 1, count: account.units_left[line.number - 1] }
    if line.goods is none and units.count > 0 { units } else { none }
  })
}

// Documents a refund as `counts` of each candidate.
pub fn document(
  order: Order,
  refund: Refund,
  all: [Candidate],
  counts: [Int],
  edit ledger: Ledger,
) {
  var sold = List<Units>()
  var repayment = Repayment { order: order.id, refund: refund.id, date: refund.date }
  for at, candidate in all {
    count = counts[at]
    if count == 0 { continue }
    amount = candidate.unit_price * count
    match candidate.part {
      :goods(lot) => sold.append(lot.pick(count))
      :delivery(account) => sold.append(delivery_left(ledger, account))
      :unshipped(line) => {
        repayment.unshipped.push(Item { line: line.id, quantity: count })
        repayment.amount += amount
      }
      :unsold_delivery => {
        repayment.delivery = amount
        repayment.amount += amount
      }
      :overpayment => repayment.amount += amount
    }
  }

  ledger.credit(refund.date, :refund(refund.id), sold)
  if repayment.amount > 0 { ledger.add_repayment(repayment) }
}

pub fn describe(all: [Candidate], counts: [Int], ledger: Ledger) -> Text {
  var parts = List<Text>()
  for at, candidate in all {
    count = counts[at]
    if count == 0 { continue }
    what = match candidate.part {
      :goods(lot) => "{count} x {lot.describe(ledger)}"
      :delivery(account) => {
        sale = ledger.accounts[account].sale
        "delivery of shipment {sale.shipment} ({sale.number})"
      }
      :unshipped(line) => "{count} x {line.sku} (line {line.id}, not shipped)"
      :unsold_delivery => "delivery that's on no sale"
      :overpayment => "overpayment"
    }

    parts.push("{what} {candidate.unit_price * count}")
  }

  parts.join(" + ")
}
