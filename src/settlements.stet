// Turns the explanation of a refund into what the ledger has to record for it.
import ./candidates { Candidate, Way }
import ./documents { Cause, Repayment }
import ./fees
import ./ledger { Deduction, Ledger, cents_in }
import ./orders { Item, Order, Refund }
import ./puzzles { Puzzle }

// What was sold is credited, and what never was is repaid.
pub data Settlement { deductions: List<Deduction>, repayment: Repayment? }

spec fn Settlement.cents(self) -> Int {
  cents_in(@deductions) + if @repayment is some(repaid) { repaid.amount.units } else { 0 }
}

spec fn Settlement.is_for(self, refund: Refund) -> Bool {
  @repayment is not some(repaid) or repaid.refund == refund.id
}

// Covers all of the refund but its reductions.
pub fn Settlement.of(
  order: Order,
  puzzle: Puzzle,
  all: [Candidate],
  way: Way,
  ledger: Ledger,
) -> Settlement {
  proved require every candidate in all { candidate.is_payable(ledger) }
  proved require candidates.add_up(all, way, puzzle.rest(), puzzle.overpaid)
  claim result.is_for(puzzle.refund) and result.cents() == puzzle.rest().units

  var goods = List<Deduction>(), delivery = List<Deduction>()
  var repayment = Repayment { order: order.id, refund: puzzle.refund.id, date: puzzle.refund.date }
  for at, candidate in all {
    invariant repayment.refund == puzzle.refund.id and repayment.amount >= 0
    invariant cents_in(goods) + cents_in(delivery) + repayment.amount.units
      == range_list(0, at).sum(done => way.counts[done] * all[done].unit_price.units)

    count = way.counts[at]
    if count == 0 { continue }
    amount = candidate.unit_price * count
    match candidate.part {
      :goods(lot) => goods.append(lot.pick(count))
      :delivery(account) => delivery.append(candidates.delivery_left(ledger, account))
      :unshipped(line) => {
        repayment.unshipped.push(Item { line: line.id, quantity: count })
        repayment.amount += amount
      }
      :unsold_delivery(kept) => {
        delivery.extend(kept.sold_since)
        repayment.delivery = kept.unsold
        repayment.amount += kept.unsold
      }
      :overpayment => repayment.amount += amount
    }
  }

  deductions = fees.adjust(way.rounded_by - way.fee, goods) + delivery
  debt = way.debt_taken_off(all, puzzle.rest())
  if repayment.amount == 0 and debt == 0 { return Settlement { deductions, repayment: none } }
  repayment.amount -= debt
  Settlement { deductions, repayment }
}

// Says which sale line has less money left than its deduction, if each has at most one.
pub fn Settlement.shortfall(self, ledger: Ledger) -> Text? {
  for each in @deductions {
    account = ledger.accounts[each.account]
    left = account.money_left[each.line]
    if each.amount > left {
      line = "line {each.line + 1} of {account.sale.number}"
      return "would credit {each.amount} on {line}, which has {left} left"
    }
  }

  none
}

pub fn record(take settlement: Settlement, refund: Refund, edit ledger: Ledger) {
  proved require settlement.is_for(refund)
  spec cause = Cause.refund(refund.id)
  claim ledger.only_adds(cause, old ledger)
  claim ledger.cents_for(cause) == (old ledger).cents_for(cause) + (old settlement).cents()

  ledger.credit(refund.date, :refund(refund.id), settlement.deductions)
  if take settlement.repayment is some(repayment) { ledger.add_repayment(repayment) }
}
