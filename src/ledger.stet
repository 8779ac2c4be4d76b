// All that has been documented for one order. It can only be added to.
part ledger_proofs

import time { Date }
import ./account { Account }
import ./documents { Cause, Credit, Repayment, Sale, SaleLine }
import ./money { Money }

pub type Ledger {
  pub readonly accounts: List<Account> = [],
  pub readonly repayments: List<Repayment> = [],
}
  // No shipment is sold twice.
  claim every at, account in @accounts {
    every earlier in @accounts[..at] {
      account.sale.shipment is none or account.sale.shipment != earlier.sale.shipment
    }
  }
  // The sales are numbered in turn.
  claim every at, account in @accounts { account.sale.number == "{account.sale.order}-S{at + 1}" }

pub spec fn Ledger.has_sale_for(self, shipment: Str) -> Bool {
  any account in @accounts { account.sale.shipment == shipment }
}

pub spec fn Ledger.cents_sold(self) -> Int {
  @accounts.sum(account => account.sale.lines.sum(line => line.gross.units))
}

pub spec fn Ledger.cents_credited(self) -> Int {
  @accounts.sum(
    account => account.credits.sum(credit => credit.lines.sum(line => line.gross.units))
  )
}

pub spec fn Ledger.cents_repaid(self) -> Int { @repayments.sum(each => each.amount.units) }

// The cents of delivery that are on sales, or were paid back without being sold.
pub spec fn Ledger.delivery_cents(self) -> Int {
  @accounts.sum(account => documents.delivery_in(account.sale.lines))
    + @repayments.sum(each => each.delivery.units)
}

// Whether any credit or repayment is for this refund or exchange.
pub spec fn Ledger.is_settled(self, cause: Cause) -> Bool {
  (any account in @accounts {
    any credit in account.credits { credit.cause == cause }
  }) or any repayment in @repayments { cause is :refund(id) and id == repayment.refund }
}

// What those credits and repayments come to.
pub spec fn Ledger.cents_for(self, cause: Cause) -> Int {
  claim @is_settled(cause) or result == 0

  @accounts.sum(account => account.cents_for(cause))
    + @repayments.sum(each => if cause is :refund(id) and id == each.refund {
      each.amount.units
    } else {
      0
    })
}

// Whether it still has all that an earlier ledger had, unchanged.
pub spec fn Ledger.extends(self, earlier: Ledger) -> Bool {
  earlier.accounts.size <= @accounts.size
    and earlier.repayments.is_prefix_of(@repayments)
    and every at, account in earlier.accounts {
      @accounts[at].sale == account.sale and account.credits.is_prefix_of(@accounts[at].credits)
    }
}

// Whether all that's new since then is for this refund or exchange.
pub spec fn Ledger.only_adds(self, cause: Cause, earlier: Ledger) -> Bool {
  @extends(earlier)
    and @accounts.size == earlier.accounts.size
    and every other: Cause { other == cause or @is_same_for(other, earlier) }
}

pub spec fn Ledger.is_same_for(self, cause: Cause, earlier: Ledger) -> Bool {
  @is_settled(cause) == earlier.is_settled(cause) and @cents_for(cause) == earlier.cents_for(cause)
}

pub fn Ledger.new() -> Ledger { Ledger {} }

pub fn Ledger.next_number(self, order: Str) -> Text { "{order}-S{@accounts.size + 1}" }

pub fn Ledger.add_sale(edit self, take sale: Sale) {
  proved require if sale.shipment is some(id) { not @has_sale_for(id) }
  proved require sale.number == "{sale.order}-S{@accounts.size + 1}"
  claim @extends(old self) and every cause: Cause { @is_same_for(cause, old self) }
  claim @accounts.size == (old @accounts).size + 1
    and @accounts[@accounts.size - 1].sale == old sale
  claim @delivery_cents() == (old self).delivery_cents() + documents.delivery_in((old sale).lines)

  @accounts.push(Account.new(sale))
}

pub fn Ledger.add_repayment(edit self, take repayment: Repayment) {
  spec cause = Cause.refund((old repayment).refund)
  claim @only_adds(cause, old self) and @is_settled(cause)
  claim @cents_for(cause) == (old self).cents_for(cause) + (old repayment).amount.units

  @repayments.push(repayment)
}

pub fn Ledger.sold(self) -> Money {
  claim result.units == @cents_sold()

  @accounts.sum(account => account.sale.gross())
}

pub fn Ledger.credited(self) -> Money {
  claim result.units == @cents_credited()

  @accounts.sum(account => account.credits.sum(credit => credit.gross()))
}

// The sale lines for one of the order's lines, in one shipment or in all of them.
pub fn Ledger.lines_sold(self, order_line: Str, shipment: Text?) -> List<SaleLine> {
  @accounts.flat_map(account => {
    is_named = shipment is none or shipment == account.sale.shipment
    account.sale.lines.filter(line => is_named and line.goods?.line == order_line)
  })
}

// Some units of one line of one sale, by their positions.
pub data Units { account: Int, line: Int, count: Int }

// The cents that one of those units was sold for.
pub spec fn Ledger.price_of(self, units: Units) -> Int {
  if 0 <= units.account < @accounts.size {
    account.price_at(@accounts[units.account].sale, units.line)
  } else {
    0
  }
}

pub spec fn Ledger.worth(self, units: [Units]) -> Int {
  units.sum(each => each.count * @price_of(each))
}

pub proof fn Ledger.worth_at_one_price(self, units: [Units], cents: Int) {
  require every each in units { @price_of(each) == cents }
  claim @worth(units) == units.sum(each => each.count) * cents
}

// Issues a credit against each sale that the units belong to. Delivery can be refunded before it's
// sold, and then its credit has the sale's date.
pub fn Ledger.credit(edit self, date: Date, cause: Cause, units: [Units]) {
  claim @only_adds(cause, old self)
  claim @cents_for(cause) == (old self).cents_for(cause) + (old self).worth(units)
  claim @is_settled(cause) == ((old self).is_settled(cause) or not units.is_empty())

  var counts = Map<Int, List<Int>>()
  for done, each in units {
    invariant counts.is_empty() == (done == 0)
    invariant every at, by_line in counts {
      0 <= at < @accounts.size and by_line.size == @accounts[at].sale.lines.size
    }

    invariant counts.entry_list().sum(entry => @worth_in(entry.key, entry.value))
      == @worth(units[..done])

    line_count = @accounts[each.account].sale.lines.size
    proof account.worth_of_none(List.filled(line_count, 0), @accounts[each.account].sale)
    edit by_line = counts.get_or_insert_by(each.account, () => List.filled(line_count, 0))
    proof account.worth_of_more(by_line, @accounts[each.account].sale, each.line, each.count)
    by_line[each.line] += each.count
  }

  // allow(slow-guard): checking that the units are there costs no more than crediting them.
  for at, by_line in counts {
    invariant @cents_for(cause)
        + _rest.entry_list().sum(entry => (old self).worth_in(entry.key, entry.value))
      == (old self).cents_for(cause) + (old self).worth(units)
    invariant @is_settled(cause) == ((old self).is_settled(cause) or _rest.size() < counts.size)

    @accounts[at].credit(max(date, @accounts[at].sale.date), cause, by_line)
  }
}

spec fn Ledger.worth_in(self, at: Int, by_line: [Int]) -> Int {
  if 0 <= at < @accounts.size { account.worth(by_line, @accounts[at].sale) } else { 0 }
}

// Issues a saved credit again. Returns false if it doesn't fit its sale, or comes out differently.
pub fn Ledger.replay_credit(edit self, saved: Credit) -> Bool {
  edit account = @accounts.first_where(each => each.sale.number == saved.sale) else return false
  var units = List.filled(account.sale.lines.size, 0)
  for line in saved.lines {
    if not (1 <= line.sale_line <= units.size) { return false }
    units[line.sale_line - 1] = line.quantity
  }

  if not account.can_credit(saved.date, units) { return false }
  account.credit(saved.date, saved.cause, units)
  account.credits.last() == saved
}

// Returns how much has been documented for each refund and exchange.
pub fn Ledger.settled(self) -> Map<Cause, Money> {
  claim every cause: Cause { result.has(cause) == @is_settled(cause) }
  claim every cause: Cause { (result.get(cause) else 0).units == @cents_for(cause) }

  var totals = Map<Cause, Money>()
  for account in @accounts {
    for credit in account.credits { totals.get_or_insert(credit.cause, 0) += credit.gross() }
  }

  for repayment in @repayments {
    totals.get_or_insert(:refund(repayment.refund), 0) += repayment.amount
  }

  totals
}
