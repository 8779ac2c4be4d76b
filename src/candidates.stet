// The things that a refund could be paying back.
import time { Date }
import ./account { Account }
import ./ledger { Deduction, Ledger, cents_in }
import ./lots { Lot }
import ./money { Money }
import ./orders { Line, Order }
import ./unsold { Unsold }

// Only what was sold leads to credits.
pub type Part =
  | goods(Lot)
  | delivery(account: Int)  // all of one shipment's delivery
  | unshipped(Line)
  | unsold_delivery(KeptBack)
  | overpayment

// The delivery that was on no shipment's sale on the refund's day. Later sales, or sales of
// delivery alone, may have taken some of it.
pub data KeptBack { sold_since: List<Deduction>, unsold: Money }

pub data Candidate { part: Part, unit_price: Money, count: Int }

// One way to explain a refund: a count of each candidate, the fee that's taken off them, and the
// cents that they're rounded up by, or down if that's negative.
pub data Way { counts: List<Int>, fee: Money = 0, rounded_by: Money = 0 }

// The order's line, if this is goods of any kind.
pub fn Candidate.line(self) -> Str? {
  match @part {
    :goods(lot) => lot.goods.line
    :unshipped(line) => line.id
    :delivery(_) | :unsold_delivery(_) | :overpayment => none
  }
}

// Whether crediting it would give back just its price.
spec fn Candidate.is_priced_in(self, ledger: Ledger) -> Bool {
  match @part {
    :goods(lot) => lots.are_priced(lot.sources, lot.unit_price, ledger) and lot.worth == @unit_price
    :delivery(at) => @count <= 1
      and 0 <= at < ledger.accounts.size
      and delivery_worth(ledger.accounts[at]) == @unit_price.units
    :unsold_delivery(kept) => @count <= 1
      and kept.unsold >= 0
      and cents_in(kept.sold_since) + kept.unsold.units == @unit_price.units
    :unshipped(_) | :overpayment => true
  }
}

// Whether a refund may cover it, at the price that it shows.
pub spec fn Candidate.is_payable(self, ledger: Ledger) -> Bool {
  @unit_price > 0 and @is_priced_in(ledger)
}

pub spec fn are_priced(all: [Candidate]) -> Bool {
  every candidate in all { candidate.unit_price > 0 and candidate.count > 0 }
}

spec fn delivery_worth(account: Account) -> Int {
  range_list(0, account.sale.lines.size).sum(at => {
    line = account.sale.lines[at]
    if line.goods is none { account.units_left[at] * line.unit_price.units } else { 0 }
  })
}

// Whether `counts` of each candidate are there to be refunded, and come to just that many cents.
pub spec fn make_up(all: [Candidate], counts: [Int], cents: Int) -> Bool {
  counts.size == all.size
    and (every at in 0..all.size { 0 <= counts[at] <= all[at].count })
    and range_list(0, all.size).sum(at => counts[at] * all[at].unit_price.units) == cents
}

// Whether they and the rounding come to just the amount and the fee, either as they are or with all
// of a debt taken off.
pub spec fn add_up(all: [Candidate], way: Way, amount: Money, overpaid: Money) -> Bool {
  cents = amount.units + way.fee.units - way.rounded_by.units
  make_up(all, way.counts, cents)
    or (overpaid < 0 and make_up(all, way.counts, cents - overpaid.units))
}

spec fn cents_of_goods(all: [Candidate], counts: [Int]) -> Int {
  range_list(0, all.size).sum(at => {
    if all[at].part is :goods(_) { (counts.get(at) else 0) * all[at].unit_price.units } else { 0 }
  })
}

// Whether the sold goods among `counts` of each candidate are worth more than the fee, if any.
pub fn can_bear(all: [Candidate], counts: [Int], fee: Money) -> Bool {
  claim result == (fee == 0 or cents_of_goods(all, counts) > fee.units)

  if fee == 0 { return true }
  var worth = money.zero
  for at, candidate in all {
    if candidate.part is :goods(_) { worth += candidate.unit_price * counts[at] }
  }

  worth > fee
}

// The sold goods that it takes, with how many of each.
pub fn Way.goods(self, all: [Candidate]) -> List<(Lot, Int)> {
  var taken = List<(Lot, Int)>()
  for at, candidate in all {
    if candidate.part is :goods(lot) and @counts[at] > 0 { taken.push((lot, @counts[at])) }
  }

  taken
}

// How much of the overpayment it pays back.
pub fn Way.overpayment(self, all: [Candidate]) -> Money {
  at = all.find_where(each => each.part is :overpayment) else return 0
  all[at].unit_price * @counts[at]
}

// What its things and rounding come to beyond the amount and the fee, which is the debt that it
// takes off.
pub fn Way.debt_taken_off(self, all: [Candidate], amount: Money) -> Money {
  claim result.units
    == range_list(0, all.size).sum(at => @counts[at] * all[at].unit_price.units)
      + @rounded_by.units
      - @fee.units
      - amount.units

  var total = money.zero
  for at, candidate in all { total += candidate.unit_price * @counts[at] }
  total + @rounded_by - @fee - amount
}

// Goods that are worth nothing are left out, since no amount says anything about them. `is_apart`
// says which lines have a candidate for each shipment.
pub fn for_refund(
  order: Order,
  date: Date,
  amount: Money,
  overpaid: Money,
  ledger: Ledger,
  is_apart: fn(Str) -> Bool,
) -> List<Candidate> {
  claim every candidate in result { candidate.is_payable(ledger) }

  var all = lots.on(date, ledger, is_apart).map(lot => {
    Candidate { part: :goods(lot), unit_price: lot.worth, count: lot.count() }
  })

  left = Unsold.of(order, ledger)
  var sold_since = List<Deduction>(), kept_back = left.delivery
  for at, account in ledger.accounts {
    invariant cents_in(sold_since) + left.delivery.units == kept_back.units

    delivery = delivery_left(ledger, at)
    unit_price: Money = delivery.sum(each => each.amount)
    if account.sale.shipment is not none and account.sale.date <= date {
      all.push(Candidate { part: :delivery(at), unit_price, count: 1 })
    } else {
      sold_since.append(delivery)
      kept_back += unit_price
    }
  }

  for line in order.lines {
    invariant every candidate in all { candidate.is_priced_in(ledger) }

    count = left.units_of(line.id)
    if count == 0 { continue }
    all.push(Candidate { part: :unshipped(line), unit_price: line.unit_price, count })
  }

  kept = KeptBack { sold_since, unsold: left.delivery }
  all.push(Candidate { part: :unsold_delivery(kept), unit_price: kept_back, count: 1 })

  // An overpayment may be paid back in parts.
  all.push(Candidate { part: :overpayment, unit_price: min(overpaid, amount), count: 1 })

  all.filter(candidate => candidate.unit_price > 0 and candidate.count > 0)
}

// The deductions that would credit all that's left of one sale's delivery.
pub fn delivery_left(ledger: Ledger, at: Int) -> List<Deduction> {
  claim cents_in(result) == delivery_worth(ledger.accounts[at])
  claim every each in result { each.account == at }

  account = ledger.accounts[at]
  account.sale.lines.filter_map(line => {
    units = account.units_left[line.number - 1]
    if line.goods is not none or units == 0 { return none }
    Deduction { account: at, line: line.number - 1, units, amount: line.unit_price * units }
  })
}
