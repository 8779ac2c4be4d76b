// The things that a refund could be paying back.
import time { Date }
import ./account { Account }
import ./documents { Repayment }
import ./doubts { Doubt }
import ./fees
import ./ledger { Deduction, Ledger, cents_in }
import ./lots { Lot }
import ./money { Money }
import ./orders { Item, Line, Order, Refund }
import ./reductions { Reductions }
import ./unsold { Unsold }

// Only what was sold leads to credits.
pub type Part =
  | goods(Lot)
  | delivery(account: Int)  // all of one shipment's delivery
  | unshipped(Line)
  | unsold_delivery(KeptBack)
  | overpayment

// The delivery that was on no shipment's sale on the refund's day. Later sales, or sales of
// delivery alone, may have taken some of it.
pub data KeptBack { sold_since: List<Deduction>, unsold: Money }

pub data Candidate { part: Part, unit_price: Money, count: Int }

// One way to explain a refund: a count of each candidate, the fee that's taken off them, and the
// cents that they're rounded up by, or down if that's negative.
pub data Way { counts: List<Int>, fee: Money = 0, rounded_by: Money = 0 }

// The order's line, if this is goods of any kind.
pub fn Candidate.line(self) -> Str? {
  match @part {
    :goods(lot) => lot.goods.line
    :unshipped(line) => line.id
    :delivery(_) | :unsold_delivery(_) | :overpayment => none
  }
}

// Whether crediting it would give back just its price.
spec fn Candidate.is_priced_in(self, ledger: Ledger) -> Bool {
  match @part {
    :goods(lot) => lots.are_priced(lot.sources, lot.unit_price, ledger) and lot.worth == @unit_price
    :delivery(at) => @count <= 1
      and 0 <= at < ledger.accounts.size
      and delivery_worth(ledger.accounts[at]) == @unit_price.units
    :unsold_delivery(kept) => @count <= 1
      and kept.unsold >= 0
      and cents_in(kept.sold_since) + kept.unsold.units == @unit_price.units
    :unshipped(_) | :overpayment => true
  }
}

// Whether a refund may cover it, at the price that it shows.
pub spec fn Candidate.is_payable(self, ledger: Ledger) -> Bool {
  @unit_price > 0 and @is_priced_in(ledger)
}

pub spec fn are_priced(all: [Candidate]) -> Bool {
  every candidate in all { candidate.unit_price > 0 and candidate.count > 0 }
}

spec fn delivery_worth(account: Account) -> Int {
  range_list(0, account.sale.lines.size).sum(at => {
    line = account.sale.lines[at]
    if line.goods is none { account.units_left[at] * line.unit_price.units } else { 0 }
  })
}

// Whether `counts` of each candidate are there to be refunded, and come to just that many cents.
pub spec fn make_up(all: [Candidate], counts: [Int], cents: Int) -> Bool {
  counts.size == all.size
    and (every at in 0..all.size { 0 <= counts[at] <= all[at].count })
    and range_list(0, all.size).sum(at => counts[at] * all[at].unit_price.units) == cents
}

// Whether they and the rounding come to just the amount and the fee, either as they are or with all
// of a debt taken off.
pub spec fn add_up(all: [Candidate], way: Way, amount: Money, overpaid: Money) -> Bool {
  cents = amount.units + way.fee.units - way.rounded_by.units
  make_up(all, way.counts, cents)
    or (overpaid < 0 and make_up(all, way.counts, cents - overpaid.units))
}

spec fn cents_of_goods(all: [Candidate], counts: [Int]) -> Int {
  range_list(0, all.size).sum(at => {
    if all[at].part is :goods(_) { (counts.get(at) else 0) * all[at].unit_price.units } else { 0 }
  })
}

// Whether the sold goods among `counts` of each candidate are worth more than the fee, if any.
pub fn can_bear(all: [Candidate], counts: [Int], fee: Money) -> Bool {
  claim result == (fee == 0 or cents_of_goods(all, counts) > fee.units)

  if fee == 0 { return true }
  var worth = money.zero
  for at, candidate in all {
    if candidate.part is :goods(_) { worth += candidate.unit_price * counts[at] }
  }

  worth > fee
}

// The sold goods that it takes, with how many of each.
pub fn Way.goods(self, all: [Candidate]) -> List<(Lot, Int)> {
  var taken = List<(Lot, Int)>()
  for at, candidate in all {
    if candidate.part is :goods(lot) and @counts[at] > 0 { taken.push((lot, @counts[at])) }
  }

  taken
}

// Goods that are worth nothing are left out, since no amount says anything about them. `is_apart`
// says which lines have a candidate for each shipment.
pub fn for_refund(
  order: Order,
  date: Date,
  amount: Money,
  overpaid: Money,
  ledger: Ledger,
  is_apart: fn(Str) -> Bool,
) -> List<Candidate> {
  claim every candidate in result { candidate.is_payable(ledger) }

  var all = lots.on(date, ledger, is_apart).map(lot => {
    Candidate { part: :goods(lot), unit_price: lot.worth, count: lot.count() }
  })

  left = Unsold.of(order, ledger)
  var sold_since = List<Deduction>(), kept_back = left.delivery
  for at, account in ledger.accounts {
    invariant cents_in(sold_since) + left.delivery.units == kept_back.units

    delivery = delivery_left(ledger, at)
    unit_price: Money = delivery.sum(each => each.amount)
    if account.sale.shipment is not none and account.sale.date <= date {
      all.push(Candidate { part: :delivery(at), unit_price, count: 1 })
    } else {
      sold_since.append(delivery)
      kept_back += unit_price
    }
  }

  for line in order.lines {
    invariant every candidate in all { candidate.is_priced_in(ledger) }

    count = left.units_of(line.id)
    all.push(Candidate { part: :unshipped(line), unit_price: line.unit_price, count })
  }

  kept = KeptBack { sold_since, unsold: left.delivery }
  all.push(Candidate { part: :unsold_delivery(kept), unit_price: kept_back, count: 1 })

  // An overpayment may be paid back in parts.
  all.push(Candidate { part: :overpayment, unit_price: min(overpaid, amount), count: 1 })

  all.filter(candidate => candidate.unit_price > 0 and candidate.count > 0)
}

fn delivery_left(ledger: Ledger, at: Int) -> List<Deduction> {
  claim cents_in(result) == delivery_worth(ledger.accounts[at])
  claim every each in result { each.account == at }

  account = ledger.accounts[at]
  account.sale.lines.filter_map(line => {
    units = account.units_left[line.number - 1]
    if line.goods is not none or units == 0 { return none }
    Deduction { account: at, line: line.number - 1, units, amount: line.unit_price * units }
  })
}

// What its things and rounding come to beyond the amount and the fee, which is the debt that it
// takes off.
fn debt_taken_off(all: [Candidate], way: Way, amount: Money) -> Money {
  claim result.units
    == range_list(0, all.size).sum(at => way.counts[at] * all[at].unit_price.units)
      + way.rounded_by.units
      - way.fee.units
      - amount.units

  var total = money.zero
  for at, candidate in all { total += candidate.unit_price * way.counts[at] }
  total + way.rounded_by - way.fee - amount
}

// Documents a refund as its reductions and that way for the rest. If the rounding doesn't fit, or
// the reductions don't after the returned goods, or the allowances may be an overpayment instead,
// it documents nothing and says why.
pub fn document(
  order: Order,
  refund: Refund,
  reductions: Reductions,
  all: [Candidate],
  way: Way,
  edit ledger: Ledger,
) -> Doubt? {
  proved require every candidate in all { candidate.is_payable(ledger) }
  proved require add_up(all, way, reductions.rest_of(refund), unsold.overpaid(order, ledger))
  claim ledger.only_adds(:refund(refund.id), old ledger)
  claim if result is some(doubt) {
    identical(ledger, old ledger) and match doubt.reason {
      :no_explanation => reductions.total() > 0 or way.rounded_by > 0
      :several_explanations => reductions.total() > 0
      else => false
    }
  } else {
    ledger.cents_for(:refund(refund.id))
      == (old ledger).cents_for(:refund(refund.id)) + refund.amount.units
  }

  var goods = List<Deduction>(), delivery = List<Deduction>()
  var repayment = Repayment { order: order.id, refund: refund.id, date: refund.date }
  for at, candidate in all {
    invariant repayment.refund == refund.id and repayment.amount >= 0
    invariant cents_in(goods) + cents_in(delivery) + repayment.amount.units
      == range_list(0, at).sum(done => way.counts[done] * all[done].unit_price.units)

    count = way.counts[at]
    if count == 0 { continue }
    amount = candidate.unit_price * count
    match candidate.part {
      :goods(lot) => goods.append(lot.pick(count))
      :delivery(account) => delivery.append(delivery_left(ledger, account))
      :unshipped(line) => {
        repayment.unshipped.push(Item { line: line.id, quantity: count })
        repayment.amount += amount
      }
      :unsold_delivery(kept) => {
        delivery.extend(kept.sold_since)
        repayment.delivery = kept.unsold
        repayment.amount += kept.unsold
      }
      :overpayment => repayment.amount += amount
    }
  }

  returned = fees.adjust(way.rounded_by - way.fee, goods) + delivery
  if way.rounded_by > 0 and shortfall(returned, ledger) is some(why) {
    what = describe(all, way, refund, reductions, ledger)
    return Doubt { reason: :no_explanation, details: ["{what} {why}"] }
  }

  reduced = reductions.deductions(refund, returned, ledger) catch doubt { return doubt }
  if reductions.allowed() > 0
      and unsold.overpaid(order, ledger) - overpayment_in(all, way) >= reductions.allowed() {
    readings = [
      describe(all, way, refund, reductions, ledger),
      describe_as_overpayment(all, way, refund, reductions, ledger),
    ]

    return Doubt { reason: :several_explanations, details: readings }
  }

  ledger.credit(refund.date, :refund(refund.id), returned + reduced)
  debt = debt_taken_off(all, way, reductions.rest_of(refund))
  if repayment.amount > 0 or debt > 0 {
    repayment.amount -= debt
    ledger.add_repayment(repayment)
  }

  none
}

fn overpayment_in(all: [Candidate], way: Way) -> Money {
  at = all.find_where(each => each.part is :overpayment) else return 0
  all[at].unit_price * way.counts[at]
}

// The reading in which the allowances were already taken off the prices, which left them overpaid.
fn describe_as_overpayment(
  all: [Candidate],
  way: Way,
  refund: Refund,
  reductions: Reductions,
  ledger: Ledger,
) -> Text {
  unit_price = overpayment_in(all, way) + reductions.allowed()
  var things = copy all, other = copy way
  if all.find_where(each => each.part is :overpayment) is some(at) { other.counts[at] = 0 }
  things.push(Candidate { part: :overpayment, unit_price, count: 1 })
  other.counts.push(1)
  describe(things, other, refund, Reductions { goodwill: reductions.goodwill }, ledger)
}

// Says which sale line has less money left than its deduction, if each has at most one.
fn shortfall(deductions: [Deduction], ledger: Ledger) -> Text? {
  for each in deductions {
    account = ledger.accounts[each.account]
    left = account.money_left[each.line]
    if each.amount > left {
      line = "line {each.line + 1} of {account.sale.number}"
      return "would credit {each.amount} on {line}, which has {left} left"
    }
  }

  none
}

pub fn describe(
  all: [Candidate],
  way: Way,
  refund: Refund,
  reductions: Reductions,
  ledger: Ledger,
) -> Text {
  var parts = List<Text>()
  for at, candidate in all {
    count = way.counts[at]
    if count == 0 { continue }
    what = match candidate.part {
      :goods(lot) => "{count} x {lot.describe(ledger)}"
      :delivery(account) => {
        sale = ledger.accounts[account].sale
        shipment = sale.shipment else panic("other delivery counts as unsold")
        "delivery of shipment {shipment} ({sale.number})"
      }
      :unshipped(line) => "{count} x {line.sku} (line {line.id}, not shipped)"
      :unsold_delivery(_) => "delivery that was on no sale that day"
      :overpayment => "overpayment"
    }

    parts.push("{what} {candidate.unit_price * count}")
  }

  var text = (parts + reductions.describe()).join(" + ")
  if way.fee > 0 { text.add(" - fee {way.fee}") }
  if way.rounded_by > 0 { text.add(" + rounding {way.rounded_by}") }
  if way.rounded_by < 0 { text.add(" - rounding {way.rounded_by.abs()}") }
  debt = debt_taken_off(all, way, reductions.rest_of(refund))
  if debt > 0 { text.add(" - debt {debt}") }
  text
}
