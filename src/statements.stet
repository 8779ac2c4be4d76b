// Accounts for the money kept on an order: what's documented, and what isn't and why.
import time { Date }
import ./documents { Cause }
import ./doubts { Doubt, Reason }
import ./ledger { Ledger }
import ./money { Money }
import ./orders { Order }
import ./unsold { Unsold }

pub data Statement {
  order: Text,
  currency: Text,
  sales: Money,
  credits: Money,
  unresolved: List<Unresolved>,
  kept: Money,
}

// The amount is what this adds to the money kept, so a refund's is negative.
pub data Unresolved {
  cause: Cause? = none,
  date: Date? = none,
  amount: Money,
  reason: Reason,
  details: List<Text>,
}

pub fn Statement.unresolved_total(self) -> Money { @unresolved.sum(each => each.amount) }

// Sales minus credits plus unresolved amounts equal payments minus refunds.
pub spec fn balances(statement: Statement, order: Order, ledger: Ledger) -> Bool {
  statement.sales == ledger.accounts.sum(account => account.sale.lines.sum(line => line.gross))
    and statement.credits == ledger.accounts.sum(
      account => account.credits.sum(credit => credit.lines.sum(line => line.gross))
    )
    and statement.kept
      == order.payments.sum(each => each.amount) - order.refunds.sum(each => each.amount)
    and statement.sales - statement.credits + statement.unresolved.sum(each => each.amount)
      == statement.kept
}

pub fn of_converted(order: Order, ledger: Ledger, doubts: Map<Cause, Doubt>) -> Statement {
  claim balances(result, order, ledger)

  var statement = bare_statement(order, ledger)
  statement.unresolved = explained_amounts(order, ledger, doubts)

  // The remainder is worked out in two ways, so that it can't hide a refund that went missing.
  rest = statement.remainder()
  if rest != unsold.overpaid(order, ledger) { panic("order {order.id} doesn't add up") }
  if rest != 0 {
    detail =
      "the customer has paid {if rest > 0 { "more" } else { "less" }} than the order comes to"
    statement.unresolved.push(Unresolved {
      amount: rest,
      reason: :payment_difference,
      details: [detail],
    })
  }

  statement
}

// All the money that has no document is unresolved.
pub fn of_held(order: Order, ledger: Ledger, why: Str) -> Statement {
  claim balances(result, order, ledger)

  var statement = bare_statement(order, ledger)
  amount = statement.remainder()
  statement.unresolved.push(Unresolved { amount, reason: :order_held, details: [why] })
  statement
}

fn bare_statement(order: Order, ledger: Ledger) -> Statement {
  Statement {
    order: order.id,
    currency: order.currency,
    sales: ledger.sold(),
    credits: ledger.credited(),
    unresolved: [],
    kept: order.money_kept(),
  }
}

fn Statement.remainder(self) -> Money { @kept - (@sales - @credits + @unresolved_total()) }

fn explained_amounts(order: Order, ledger: Ledger, doubts: Map<Cause, Doubt>) -> List<Unresolved> {
  var amounts = List<Unresolved>()
  for exchange in order.exchanges {
    cause = Cause.exchange(exchange.id)
    doubt = doubts.get(cause) else continue
    amounts.push(in_doubt(cause, exchange.date, unsold.value_of(exchange, order, ledger), doubt))
  }

  for refund in order.refunds {
    cause = Cause.refund(refund.id)
    doubt = doubts.get(cause) else continue
    amounts.push(in_doubt(cause, refund.date, refund.amount, doubt))
  }

  left = Unsold.of(order, ledger)
  amount = left.value(order)
  if amount > 0 {
    amounts.push(Unresolved { amount, reason: :not_shipped, details: left.describe(order) })
  }

  amounts
}

fn in_doubt(cause: Cause, date: Date, given_back: Money, doubt: Doubt) -> Unresolved {
  Unresolved {
    cause,
    date,
    amount: money.zero - given_back,
    reason: doubt.reason,
    details: doubt.details,
  }
}
