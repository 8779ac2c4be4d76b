// Lemmas about a ledger's totals.
part of ledger

// All that was given back is the sum of what was given back for each cause.
pub proof fn Ledger.adds_up_by_cause(self, causes: [Cause]) {
  require causes.all_distinct(cause => cause)
  require every cause: Cause { not @is_settled(cause) or causes.has(cause) }
  claim causes.sum(cause => @cents_for(cause)) == @cents_credited() + @cents_repaid()

  accounts_add_up(@accounts, causes)
  repayments_add_up(@repayments, causes)
}

proof fn accounts_add_up(accounts: [Account], causes: [Cause]) {
  require causes.all_distinct(cause => cause)
  require every account in accounts {
    every credit in account.credits { causes.has(credit.cause) }
  }

  claim causes.sum(cause => accounts.sum(account => account.cents_for(cause))) == accounts.sum(
    account => account.credits.sum(credit => credit.lines.sum(line => line.gross.units))
  )

  if accounts.last() is some(last) {
    accounts_add_up(accounts[..accounts.size - 1], causes)
    credits_add_up(last.credits, causes)
  }
}

proof fn credits_add_up(credits: [Credit], causes: [Cause]) {
  require causes.all_distinct(cause => cause)
  require every credit in credits { causes.has(credit.cause) }
  claim causes.sum(cause => credits.sum(credit => if credit.cause == cause {
    credit.lines.sum(line => line.gross.units)
  } else {
    0
  })) == credits.sum(credit => credit.lines.sum(line => line.gross.units))

  if credits.last() is some(last) { credits_add_up(credits[..credits.size - 1], causes) }
}

proof fn repayments_add_up(repayments: [Repayment], causes: [Cause]) {
  require causes.all_distinct(cause => cause)
  require every each in repayments { causes.has(:refund(each.refund)) }
  claim causes.sum(cause => repayments.sum(each => if cause is :refund(id) and id == each.refund {
    each.amount.units
  } else {
    0
  })) == repayments.sum(each => each.amount.units)

  if repayments.last() is some(last) {
    repayments_add_up(repayments[..repayments.size - 1], causes)
  }
}
