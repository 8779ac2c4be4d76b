// Accounts for the money kept on an order: what's documented, and what isn't and why.
import time { Date }
import ./checks
import ./documents { Cause }
import ./doubts { Doubt, Reason }
import ./history
import ./ledger { Ledger }
import ./money { Money }
import ./orders { Exchange, Order, Refund }
import ./unsold { Unsold }

pub data Statement {
  order: Text,
  currency: Text,
  sales: Money,
  credits: Money,
  unresolved: List<Unresolved>,
  kept: Money,
}

// The amount is what this adds to the money kept, so a refund's is negative.
pub data Unresolved {
  cause: Cause? = none,
  date: Date? = none,
  amount: Money,
  reason: Reason,
  details: List<Text>,
}

pub fn Statement.unresolved_total(self) -> Money { @unresolved.sum(each => each.amount) }

pub spec fn Statement.is_held(self) -> Bool { @unresolved is [only] and only.reason is :order_held }

// Sales minus credits plus unresolved amounts equal payments minus refunds.
pub spec fn balances(statement: Statement, order: Order, ledger: Ledger) -> Bool {
  statement.sales.units == ledger.cents_sold()
    and statement.credits.units == ledger.cents_credited()
    and statement.kept
      == order.payments.sum(each => each.amount) - order.refunds.sum(each => each.amount)
    and statement.sales - statement.credits + statement.unresolved.sum(each => each.amount)
      == statement.kept
}

// A refund of 0 needs no document.
pub spec fn is_owed(order: Order, cause: Cause) -> Bool {
  match cause {
    :refund(id) => any each in order.refunds { each.id == id and each.amount > 0 }
    :exchange(id) => any each in order.exchanges { each.id == id }
  }
}

// Whether those in doubt are just those that are owed a document and have none.
pub spec fn doubts_the_rest(order: Order, ledger: Ledger, doubts: Map<Cause, Doubt>) -> Bool {
  every cause: Cause {
    doubts.has(cause) == (is_owed(order, cause) and not ledger.is_settled(cause))
  }
}

pub spec fn times_listed(unresolved: [Unresolved], cause: Cause) -> Int {
  unresolved.count(each => each.cause == cause)
}

// Whether the list has each refund and exchange that's in doubt once, a refund at its full amount,
// and none of the others.
pub spec fn lists(unresolved: [Unresolved], order: Order, doubts: Map<Cause, Doubt>) -> Bool {
  (every cause: Cause {
    times_listed(unresolved, cause)
      == if doubts.has(cause) and history.has_cause(order, cause) { 1 } else { 0 }
  }) and every each in unresolved { has_its_amount(each, order) }
}

pub spec fn has_its_amount(listed: Unresolved, order: Order) -> Bool {
  every refund in order.refunds {
    listed.cause != Cause.refund(refund.id) or listed.amount.units == -refund.amount.units
  }
}

pub fn of_converted(order: Order, ledger: Ledger, doubts: Map<Cause, Doubt>) -> Statement {
  proved require checks.has_unique_ids(order)
  proved require history.agrees(order, ledger) and doubts_the_rest(order, ledger, doubts)
  claim balances(result, order, ledger)
  claim lists(result.unresolved, order, doubts)
  claim if result.unresolved is [only] and only.cause is none and only.reason is :not_shipped {
    doubts.is_empty()
      and unsold.overpaid(order, ledger) == 0
      and only.amount == Unsold.of(order, ledger).value(order)
  }

  var statement = bare_statement(order, ledger)
  statement.unresolved = explained_amounts(order, ledger, doubts)

  // This is worked out from the payments and prices. Taking the remainder would balance any order,
  // even one whose refund went missing.
  rest = unsold.overpaid(order, ledger)
  proof history.all_is_for_its_causes(order, ledger)
  prove order.refunds.sum(each => each.amount.units)
    == order.refunds.sum(each => ledger.cents_for(:refund(each.id)))
      + refunds_in_doubt(order.refunds, doubts)
  prove order.exchanges.sum(each => unsold.exchanged_cents(each, order, ledger))
    == order.exchanges.sum(each => ledger.cents_for(:exchange(each.id)))
      + exchanges_in_doubt(order.exchanges, order, ledger, doubts)
  if rest != 0 {
    detail =
      "the customer has paid {if rest > 0 { "more" } else { "less" }} than the order comes to"
    statement.unresolved.push(Unresolved {
      amount: rest,
      reason: :payment_difference,
      details: [detail],
    })
  }

  statement
}

// All the money that has no document is unresolved.
pub fn of_held(order: Order, ledger: Ledger, why: Str) -> Statement {
  claim balances(result, order, ledger)
  claim result.is_held()

  var statement = bare_statement(order, ledger)
  amount = statement.remainder()
  statement.unresolved.push(Unresolved { amount, reason: :order_held, details: [why] })
  statement
}

fn bare_statement(order: Order, ledger: Ledger) -> Statement {
  Statement {
    order: order.id,
    currency: order.currency,
    sales: ledger.sold(),
    credits: ledger.credited(),
    unresolved: [],
    kept: order.money_kept(),
  }
}

fn Statement.remainder(self) -> Money { @kept - (@sales - @credits + @unresolved_total()) }

spec fn refunds_in_doubt(refunds: [Refund], doubts: Map<Cause, Doubt>) -> Int {
  refunds.sum(each => if doubts.has(:refund(each.id)) { each.amount.units } else { 0 })
}

spec fn exchanges_in_doubt(
  exchanges: [Exchange],
  order: Order,
  ledger: Ledger,
  doubts: Map<Cause, Doubt>,
) -> Int {
  exchanges.sum(each => {
    if doubts.has(:exchange(each.id)) { unsold.value_of(each, order, ledger).units } else { 0 }
  })
}

fn explained_amounts(order: Order, ledger: Ledger, doubts: Map<Cause, Doubt>) -> List<Unresolved> {
  proved require checks.has_unique_ids(order)
  claim lists(result, order, doubts)
  claim result.sum(each => each.amount.units)
    == Unsold.of(order, ledger).value(order).units
      - exchanges_in_doubt(order.exchanges, order, ledger, doubts)
      - refunds_in_doubt(order.refunds, doubts)

  var amounts = List<Unresolved>()
  for at, exchange in order.exchanges {
    invariant every cause: Cause {
      times_listed(amounts, cause)
        == if doubts.has(cause)
            and cause is :exchange(id)
            and (any done in 0..at { order.exchanges[done].id == id }) {
              1
            } else {
              0
            }
    }

    invariant amounts.sum(each => each.amount.units)
      == -exchanges_in_doubt(order.exchanges[..at], order, ledger, doubts)

    cause = Cause.exchange(exchange.id)
    doubt = doubts.get(cause) else continue
    amounts.push(in_doubt(cause, exchange.date, unsold.value_of(exchange, order, ledger), doubt))
  }

  spec of_exchanges = amounts
  for at, refund in order.refunds {
    invariant every each in amounts { has_its_amount(each, order) }
    invariant every cause: Cause {
      times_listed(amounts, cause)
        == times_listed(of_exchanges, cause)
          + if doubts.has(cause)
              and cause is :refund(id)
              and (any done in 0..at { order.refunds[done].id == id }) {
                1
              } else {
                0
              }
    }

    invariant amounts.sum(each => each.amount.units)
      == of_exchanges.sum(each => each.amount.units) - refunds_in_doubt(order.refunds[..at], doubts)

    cause = Cause.refund(refund.id)
    doubt = doubts.get(cause) else continue
    amounts.push(in_doubt(cause, refund.date, refund.amount, doubt))
  }

  left = Unsold.of(order, ledger)
  amount = left.value(order)
  if amount != 0 {
    amounts.push(Unresolved { amount, reason: :not_shipped, details: left.describe(order) })
  }

  amounts
}

fn in_doubt(cause: Cause, date: Date, given_back: Money, doubt: Doubt) -> Unresolved {
  Unresolved {
    cause,
    date,
    amount: money.zero - given_back,
    reason: doubt.reason,
    details: doubt.details,
  }
}
