// The part of an order that is on no sale yet.
import ./ledger { Ledger }
import ./money { Money }
import ./orders { Order }

pub type Unsold { units: Map<Text, Int>, pub readonly delivery: Money }

// An order can be cut down after its sales were issued, so nothing here goes below zero.
pub fn Unsold.of(order: Order, ledger: Ledger) -> Unsold {
  charged = ledger.accounts.sum(account => account.sale.delivery())
  var unsold = Unsold {
    units: Map.of(order.lines, line => (line.id, Int(line.quantity))),
    delivery: if charged < order.delivery_charge { order.delivery_charge - charged } else { 0 },
  }

  for account in ledger.accounts {
    for line in account.sale.lines {
      if line.goods is some(goods) { unsold.remove(goods.line, line.quantity) }
    }
  }

  unsold
}

pub fn Unsold.remove(edit self, line: Str, quantity: Int) {
  if edit @units.get(line) is some(units) { units = max(units - quantity, 0) }
}

pub fn Unsold.units_of(self, line: Str) -> Int { @units.get(line) else 0 }
