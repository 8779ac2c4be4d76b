// All that has been documented for one order. It can only be added to.
import time { Date }
import ./account { Account }
import ./documents { Cause, Credit, Repayment, Sale, SaleLine }
import ./money { Money }

pub type Ledger {
  pub readonly accounts: List<Account> = [],
  pub readonly repayments: List<Repayment> = [],
}

pub fn Ledger.new() -> Ledger { Ledger {} }

pub fn Ledger.add_sale(edit self, take sale: Sale) { @accounts.push(Account.new(sale)) }

pub fn Ledger.add_repayment(edit self, take repayment: Repayment) { @repayments.push(repayment) }

pub fn Ledger.sold(self) -> Money { @accounts.sum(account => account.sale.gross()) }

pub fn Ledger.credited(self) -> Money {
  @accounts.sum(account => account.credits.sum(credit => credit.gross()))
}

// The sale lines for one of the order's lines, in one shipment or in all of them.
pub fn Ledger.lines_sold(self, order_line: Str, shipment: Text?) -> List<SaleLine> {
  @accounts.flat_map(account => {
    is_named = shipment is none or shipment == account.sale.shipment
    account.sale.lines.filter(line => is_named and line.goods?.line == order_line)
  })
}

// Some units of one line of one sale, by their positions.
pub data Units { account: Int, line: Int, count: Int }

// Issues a credit against each sale that the units belong to.
pub fn Ledger.credit(edit self, date: Date, cause: Cause, units: [Units]) {
  var counts = Map<Int, List<Int>>()
  for each in units {
    line_count = @accounts[each.account].sale.lines.size
    edit by_line = counts.get_or_insert_by(each.account, () => List.filled(line_count, 0))
    by_line[each.line] += each.count
  }

  // allow(slow-guard): checking that the units are there costs no more than crediting them.
  for at, by_line in counts { @accounts[at].credit(date, cause, by_line) }
}

// Issues a saved credit again. Returns false if it doesn't fit its sale, or comes out differently.
pub fn Ledger.replay_credit(edit self, saved: Credit) -> Bool {
  edit account = @accounts.first_where(each => each.sale.number == saved.sale) else return false
  var units = List.filled(account.sale.lines.size, 0)
  for line in saved.lines {
    if not (1 <= line.sale_line <= units.size) { return false }
    units[line.sale_line - 1] = line.quantity
  }

  if not account.can_credit(saved.date, units) { return false }
  account.credit(saved.date, saved.cause, units)
  account.credits.last() == saved
}

// Returns how much has been documented for each refund and exchange.
pub fn Ledger.settled(self) -> Map<Cause, Money> {
  var totals = Map<Cause, Money>()
  for account in @accounts {
    for credit in account.credits { totals.get_or_insert(credit.cause, 0) += credit.gross() }
  }

  for repayment in @repayments {
    totals.get_or_insert(:refund(repayment.refund), 0) += repayment.amount
  }

  totals
}
