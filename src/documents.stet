// The documents that the tax system accepts. Each copies what it needs from its order, so that a
// later change to the order can't affect it.
import time { Date }
import ./money { Money, Percent }
import ./orders { Address, Item, Quantity }

pub data Sale {
  number: Text,
  date: Date,
  order: Text,
  shipment: Text?,  // none for a sale of delivery alone
  currency: Text,
  destination: Address,
  lines: List<SaleLine>,
} where every at, line in lines { line.number == at + 1 }

pub data SaleLine {
  number: Int,    // counted from 1
  goods: Goods?,  // none for a share of the delivery charge
  description: Text,
  quantity: Quantity,
  unit_price: money.Amount,
  tax_percent: Percent,
  net: Money,
  tax: Money,
  gross: Money,
} where gross == unit_price * quantity and 0 <= tax <= gross and net == gross - tax

pub data Goods { line: Text, sku: Text }

pub data Credit {
  number: Text,
  date: Date,
  order: Text,
  sale: Text,
  cause: Cause,
  currency: Text,
  destination: Address,
  lines: List<CreditLine>,
}

// The export's id for what led to a credit.
pub type Cause = refund(Text) | exchange(Text)

pub type UnitsReturned = Int where 0 <= it <= 1_000_000

pub data CreditLine {
  sale_line: Int,
  goods: Goods?,
  description: Text,
  quantity: UnitsReturned,  // 0 if only money was given back
  tax_percent: Percent,
  net: Money,
  tax: Money,
  gross: Money,
}

// The part of a refund that paid back money which was never on a sale. It's no tax document, but
// it's recorded so that the same money isn't paid back twice.
pub data Repayment {
  order: Text,
  refund: Text,
  date: Date,
  amount: Money = 0,           // less any debt that the refund took off, so it may be negative
  unshipped: List<Item> = [],  // the units that it cancelled
  delivery: Money = 0,         // how much delivery it paid back
}

// What a run last saw of a line that has cancelled units. It's no tax document either.
pub data Cut {
  order: Text,
  line: Text,
  quantity: Size,  // 0 if the line was gone
  units: Size,     // how many of the cancelled units the shop had taken off it
}

pub spec fn delivery_in(lines: [SaleLine]) -> Int {
  lines.sum(line => if line.goods is none { line.gross.units } else { 0 })
}

pub fn Sale.delivery(self) -> Money {
  claim result.units == delivery_in(@lines)

  @lines.sum(line => if line.goods is none { line.gross } else { 0 })
}

pub fn Sale.gross(self) -> Money { @lines.sum(line => line.gross) }

pub fn Credit.gross(self) -> Money { @lines.sum(line => line.gross) }
