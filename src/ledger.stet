// All that has been documented for one order. Its documents and repayments can only be added to.
part ledger_proofs

import time { Date }
import ./account { Account, Taken }
import ./documents { Cause, Credit, Cut, Repayment, Sale, SaleLine }
import ./money { Money }
import ./orders { Item }

pub type Ledger {
  pub readonly accounts: List<Account> = [],
  pub readonly repayments: List<Repayment> = [],
  pub readonly cuts: Map<Text, Cut> = Map(),  // the latest for each line

  // Each line's total in the repayments' `unshipped`. It isn't saved, and is only here for speed:
  // without it, each cut that's read from the journal would have to search all the repayments.
  pub readonly cancelled: Map<Text, Size> = Map(),
}
  // No shipment is sold twice.
  claim every at, account in @accounts {
    every earlier in @accounts[..at] {
      account.sale.shipment is none or account.sale.shipment != earlier.sale.shipment
    }
  }
  // The sales are numbered in turn.
  claim every at, account in @accounts { account.sale.number == "{account.sale.order}-S{at + 1}" }
  // `cancelled` is never out of date.
  claim every line: Text {
    (@cancelled.get(line) else 0) == @repayments.sum(each => units_of(line, each.unshipped))
  }

spec fn units_of(line: Text, items: [Item]) -> Int {
  items.sum(item => if item.line == line { item.quantity } else { 0 })
}

pub spec fn Ledger.has_sale_for(self, shipment: Str) -> Bool {
  any account in @accounts { account.sale.shipment == shipment }
}

pub spec fn Ledger.cents_sold(self) -> Int {
  @accounts.sum(account => account.sale.lines.sum(line => line.gross.units))
}

pub spec fn Ledger.cents_credited(self) -> Int {
  @accounts.sum(
    account => account.credits.sum(credit => credit.lines.sum(line => line.gross.units))
  )
}

pub spec fn Ledger.cents_repaid(self) -> Int { @repayments.sum(each => each.amount.units) }

// The cents of delivery that are on sales, or were paid back without being sold.
pub spec fn Ledger.delivery_cents(self) -> Int {
  @accounts.sum(account => documents.delivery_in(account.sale.lines))
    + @repayments.sum(each => each.delivery.units)
}

// Whether any credit or repayment is for this refund or exchange.
pub spec fn Ledger.is_settled(self, cause: Cause) -> Bool {
  (any account in @accounts {
    any credit in account.credits { credit.cause == cause }
  }) or any repayment in @repayments { cause is :refund(id) and id == repayment.refund }
}

// What those credits and repayments come to.
pub spec fn Ledger.cents_for(self, cause: Cause) -> Int {
  claim @is_settled(cause) or result == 0

  @accounts.sum(account => account.cents_for(cause))
    + @repayments.sum(each => if cause is :refund(id) and id == each.refund {
      each.amount.units
    } else {
      0
    })
}

// Whether it still has all that an earlier ledger had, unchanged.
pub spec fn Ledger.extends(self, earlier: Ledger) -> Bool {
  earlier.accounts.size <= @accounts.size
    and earlier.repayments.is_prefix_of(@repayments)
    and every at, account in earlier.accounts {
      @accounts[at].sale == account.sale and account.credits.is_prefix_of(@accounts[at].credits)
    }
}

// Whether all that's new since then is for this refund or exchange.
pub spec fn Ledger.only_adds(self, cause: Cause, earlier: Ledger) -> Bool {
  @extends(earlier)
    and @accounts.size == earlier.accounts.size
    and every other: Cause { other == cause or @is_same_for(other, earlier) }
}

pub spec fn Ledger.is_same_for(self, cause: Cause, earlier: Ledger) -> Bool {
  @is_settled(cause) == earlier.is_settled(cause) and @cents_for(cause) == earlier.cents_for(cause)
}

pub fn Ledger.new() -> Ledger { Ledger {} }

pub fn Ledger.next_number(self, order: Str) -> Text { "{order}-S{@accounts.size + 1}" }

pub fn Ledger.add_sale(edit self, take sale: Sale) {
  proved require if sale.shipment is some(id) { not @has_sale_for(id) }
  proved require sale.number == "{sale.order}-S{@accounts.size + 1}"
  claim @extends(old self) and every cause: Cause { @is_same_for(cause, old self) }
  claim @accounts.size == (old @accounts).size + 1
    and @accounts[@accounts.size - 1].sale == old sale
  claim @delivery_cents() == (old self).delivery_cents() + documents.delivery_in((old sale).lines)

  @accounts.push(Account.new(sale))
}

pub fn Ledger.add_repayment(edit self, take repayment: Repayment) {
  spec cause = Cause.refund((old repayment).refund)
  claim @only_adds(cause, old self) and @is_settled(cause)
  claim @cents_for(cause) == (old self).cents_for(cause) + (old repayment).amount.units

  for at, item in repayment.unshipped {
    invariant every line: Text {
      (@cancelled.get(line) else 0)
        == ((old @cancelled).get(line) else 0) + units_of(line, repayment.unshipped[..at])
    }

    @cancelled.get_or_insert(item.line, 0) += item.quantity
  }

  @repayments.push(repayment)
}

pub fn Ledger.record_cut(edit self, take cut: Cut) {
  claim identical(@accounts, old @accounts) and identical(@repayments, old @repayments)

  @cuts[copy cut.line] = cut
}

pub fn Ledger.sold(self) -> Money {
  claim result.units == @cents_sold()

  @accounts.sum(account => account.sale.gross())
}

pub fn Ledger.credited(self) -> Money {
  claim result.units == @cents_credited()

  @accounts.sum(account => account.credits.sum(credit => credit.gross()))
}

// The sale lines for one of the order's lines, in one shipment or in all of them.
pub fn Ledger.lines_sold(self, order_line: Str, shipment: Text?) -> List<SaleLine> {
  @accounts.flat_map(account => {
    is_named = shipment is none or shipment == account.sale.shipment
    account.sale.lines.filter(line => is_named and line.goods?.line == order_line)
  })
}

// Some units of one line of one sale, by their positions.
pub data Units { account: Int, line: Int, count: Int }

// The cents that one of those units was sold for.
pub spec fn Ledger.price_of(self, units: Units) -> Int {
  if 0 <= units.account < @accounts.size {
    account.price_at(@accounts[units.account].sale, units.line)
  } else {
    0
  }
}

// What's to be credited on one line of one sale, by their positions.
pub data Deduction { account: Int, line: Int, units: Int = 0, amount: Money }

pub spec fn cents_in(all: [Deduction]) -> Int { all.sum(each => each.amount.units) }

// Issues a credit against each sale that has deductions, and adds up those of one line. Delivery
// can be refunded before it's sold, and then its credit has the sale's date.
pub fn Ledger.credit(edit self, date: Date, cause: Cause, deductions: [Deduction]) {
  claim @only_adds(cause, old self)
  claim @cents_for(cause) == (old self).cents_for(cause) + cents_in(deductions)
  claim @is_settled(cause) == ((old self).is_settled(cause) or not deductions.is_empty())

  var by_sale = Map<Int, List<Taken>>()
  for done, each in deductions {
    invariant by_sale.is_empty() == (done == 0)
    invariant every at, by_line in by_sale {
      0 <= at < @accounts.size and by_line.size == @accounts[at].sale.lines.size
    }

    invariant by_sale.entry_list().sum(entry => account.cents_in(entry.value))
      == cents_in(deductions[..done])

    line_count = @accounts[each.account].sale.lines.size
    proof account.cents_in_none(List.filled(line_count, Taken {}))
    edit by_line = by_sale.get_or_insert_by(each.account, () => List.filled(line_count, Taken {}))
    had = by_line[each.line]
    more = Taken { units: had.units + each.units, amount: had.amount + each.amount }
    proof account.cents_in_other(by_line, each.line, more)
    by_line[each.line] = more
  }

  // allow(slow-guard): checking that it's all there costs no more than crediting it.
  for at, by_line in by_sale {
    invariant @cents_for(cause) + _rest.entry_list().sum(entry => account.cents_in(entry.value))
      == (old self).cents_for(cause) + cents_in(deductions)
    invariant @is_settled(cause) == ((old self).is_settled(cause) or _rest.size() < by_sale.size)

    @accounts[at].credit(max(date, @accounts[at].sale.date), cause, by_line)
  }
}

// Issues a saved credit again. Returns false if it doesn't fit its sale, or comes out differently.
pub fn Ledger.replay_credit(edit self, saved: Credit) -> Bool {
  edit account = @accounts.first_where(each => each.sale.number == saved.sale) else return false
  var taken = List.filled(account.sale.lines.size, Taken {})
  for line in saved.lines {
    if not (1 <= line.sale_line <= taken.size) { return false }
    taken[line.sale_line - 1] = Taken { units: line.quantity, amount: line.gross }
  }

  if not account.can_credit(saved.date, taken) { return false }
  account.credit(saved.date, saved.cause, taken)
  account.credits.last() == saved
}

// Returns how much has been documented for each refund and exchange.
pub fn Ledger.settled(self) -> Map<Cause, Money> {
  claim every cause: Cause { result.has(cause) == @is_settled(cause) }
  claim every cause: Cause { (result.get(cause) else 0).units == @cents_for(cause) }

  var totals = Map<Cause, Money>()
  for account in @accounts {
    for credit in account.credits { totals.get_or_insert(credit.cause, 0) += credit.gross() }
  }

  for repayment in @repayments {
    totals.get_or_insert(:refund(repayment.refund), 0) += repayment.amount
  }

  totals
}
