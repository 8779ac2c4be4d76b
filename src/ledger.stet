// All that has been documented for one order. It can only be added to.
import time { Date }
import ./account { Account }
import ./documents { Cause, Repayment, Sale }
import ./money { Money }

pub type Ledger {
  pub readonly accounts: List<Account> = [],
  pub readonly repayments: List<Repayment> = [],
}

pub fn Ledger.new() -> Ledger { Ledger {} }

pub fn Ledger.add_sale(edit self, take sale: Sale) { @accounts.push(Account.new(sale)) }

pub fn Ledger.add_repayment(edit self, take repayment: Repayment) { @repayments.push(repayment) }

pub fn Ledger.sold(self) -> Money { @accounts.sum(account => account.sale.gross()) }

pub fn Ledger.credited(self) -> Money {
  @accounts.sum(account => account.credits.sum(credit => credit.gross()))
}

// Some units of one line of one sale, by their positions.
pub data Units { account: Int, line: Int, count: Int }

// Issues a credit against each sale that the units belong to.
pub fn Ledger.credit(edit self, date: Date, cause: Cause, units: [Units]) {
  var counts = Map<Int, List<Int>>()
  for each in units {
    line_count = @accounts[each.account].sale.lines.size
    edit by_line = counts.get_or_insert_by(each.account, () => List.filled(line_count, 0))
    by_line[each.line] += each.count
  }

  for at, by_line in counts { @accounts[at].credit(date, cause, by_line) }
}

// Returns how much has been documented for each refund and exchange.
pub fn Ledger.settled(self) -> Map<Cause, Money> {
  var totals = Map<Cause, Money>()
  for account in @accounts {
    for credit in account.credits { totals.get_or_insert(credit.cause, 0) += credit.gross() }
  }

  for repayment in @repayments {
    totals.get_or_insert(:refund(repayment.refund), 0) += repayment.amount
  }

  totals
}
