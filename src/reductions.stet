// Allowances and goodwill: the parts of a refund that take money and no units.
import time { Date }
import ./account { worth }
import ./ledger { Deduction, Ledger, cents_in }
import ./money { Money, Percent, Weight }
import ./orders { Address, LineRef, Note, Refund }

pub type Sum = Money where it >= 0

// What the notes for one refund add up to.
pub data Reductions { allowances: Map<LineRef, Sum> = Map(), goodwill: Sum = 0 }

// Why they can't be taken from the sales: there's too little money left, or an allowance could come
// from sales that differ.
pub type Misfit = too_large(why: Text) | unclear(readings: List<Text>)

pub fn Reductions.add(edit self, note: Note) {
  if note.goodwill is some(amount) { @goodwill += amount }
  for each in note.allowances else [] {
    if each.amount == 0 { continue }
    goods = LineRef { line: each.line, shipment: each.shipment }
    @allowances.get_or_insert(goods, 0) += each.amount
  }
}

pub fn Reductions.allowed(self) -> Money { @allowances.entry_list().sum(each => each.value) }

pub fn Reductions.total(self) -> Money { @allowed() + @goodwill }

// What's left of the refund to be explained. It's negative if these are more than the refund.
pub fn Reductions.rest_of(self, refund: Refund) -> Money { refund.amount - @total() }

pub fn Reductions.describe(self) -> List<Text> {
  var parts = @allowances.map((goods, amount) => "allowance on line {goods.line} {amount}")
  if @goodwill > 0 { parts.push("goodwill {@goodwill}") }
  parts
}

// Says why they're too large, if they are whatever explains the rest of the refund.
pub fn Reductions.why_too_large(self, refund: Refund, ledger: Ledger) -> Text? {
  claim result is none or @total() > 0

  if @rest_of(refund) < 0 { return "{@describe().join(" + ")} is more than the refund" }
  _ = @deductions(refund, [], ledger) catch misfit {
    return if misfit is :too_large(why) { why } else { none }
  }

  none
}

// Returns the sale lines that they come from, once the refund's returned goods have been taken.
pub fn Reductions.deductions(
  self,
  refund: Refund,
  returned: [Deduction],
  ledger: Ledger,
) -> List<Deduction> {
  claim if succeeds { cents_in(result) == @total().units }
  claim if succeeds {
    every each in result { each.units == 0 }
  }

  claim if fails { @total() > 0 }

  if @total() == 0 { return [] }
  var left = Left.of(ledger)
  left.remove(returned)

  // One that's unclear is passed over for now, since a later part may not fit at all.
  var by_line = money_by_line(refund.date, left, ledger)
  var all = List<Deduction>(), unclear: Misfit? = none
  in_turn = @allowances.entry_list().sorted_by(each => each.key.shipment is none)
  for at, allowance in in_turn {
    invariant unclear is not none or cents_in(all) == in_turn[..at].sum(each => each.value.units)

    edit sources = by_line.get_or_insert(allowance.key.line, [])
    all.append(take_allowance(allowance.key, allowance.value, edit sources, ledger) catch misfit {
      if misfit is :too_large(_) { fail misfit }
      unclear = misfit
      continue
    })
  }

  left.remove(all)
  all.append(spread_goodwill(@goodwill, left, ledger))
  if unclear is some(misfit) { fail misfit }
  all
}

// What each line of each sale has left, as a refund's parts are taken in turn.
data Left { units: List<List<Int>>, money: List<List<Money>> }

fn Left.of(ledger: Ledger) -> Left {
  Left {
    units: ledger.accounts.map(each => each.units_left),
    money: ledger.accounts.map(each => each.money_left),
  }
}

fn Left.remove(edit self, deductions: [Deduction]) {
  for each in deductions {
    @units[each.account][each.line] -= each.units
    @money[each.account][each.line] -= each.amount
  }
}

// Divides it among the lines of all sales, by the worth of their unreturned goods.
fn spread_goodwill(goodwill: Sum, left: Left, ledger: Ledger) -> List<Deduction> {
  claim if succeeds { cents_in(result) == goodwill.units }
  claim if succeeds {
    every each in result { each.units == 0 }
  }

  claim if fails Misfit(misfit) { misfit is :too_large(_) }

  if goodwill == 0 { return [] }
  var kept = List<Deduction>()
  for at, account in ledger.accounts {
    for line_at, line in account.sale.lines {
      if line.goods is none { continue }
      amount = worth(line, left.units[at][line_at], left.money[at][line_at])
      kept.push(Deduction { account: at, line: line_at, amount })
    }
  }

  total: Money = kept.sum(each => each.amount)
  if total < goodwill {
    fail Misfit.too_large(
      "the goodwill of {goodwill} is more than the {total} that the unreturned goods are worth"
    )
  }

  shares = money.divide(goodwill, kept.map(each => Weight(each.amount.units)))
  divided = List.filled_by(kept.size, at => Deduction {
    account: kept[at].account,
    line: kept[at].line,
    amount: shares[at],
  })

  divided.filter(each => each.amount > 0)
}

// The money that's left on one line of one sale, by their positions.
data Source { account: Int, line: Int, left: Money }

// Returns the sale lines of each order line up to that date, the latest first.
fn money_by_line(date: Date, left: Left, ledger: Ledger) -> Map<Text, List<Source>> {
  var by_line = Map<Text, List<Source>>()
  for at, account in ledger.accounts {
    if account.sale.date > date { continue }
    for line_at, line in account.sale.lines {
      source = Source { account: at, line: line_at, left: left.money[at][line_at] }
      by_line.get_or_insert((line.goods else continue).line, []).push(source)
    }
  }

  for _, edit sources in by_line {
    sources.sort_by(each => ledger.accounts[each.account].sale.date)
    sources.reverse()
  }

  by_line
}

// Takes it from its line's sources, or else changes nothing and says why.
fn take_allowance(
  goods: LineRef,
  allowed: Sum,
  edit sources: List<Source>,
  ledger: Ledger,
) -> List<Deduction> {
  claim if succeeds { cents_in(result) == allowed.units }
  claim if succeeds {
    every each in result { each.units == 0 }
  }

  open = sources.filter(each => each.is_open_to(goods, ledger))
  what = "the allowance of {allowed} on line {goods.line}"
  available: Money = open.sum(each => each.left)
  if available < allowed {
    fail Misfit.too_large("{what} is more than the {available} it has left")
  }

  kinds = open.group_by(each => each.kind(ledger))
  if kinds.size > 1 {
    readings = kinds.map((_, alike) => {
      sales = alike.reversed().map(each => ledger.accounts[each.account].sale.number)
      "{what} from {sales.join(" or ")}"
    })

    fail Misfit.unclear(readings.reversed())
  }

  var taken = List<Deduction>(), needed: Money = allowed
  for at, edit source in sources {
    invariant cents_in(taken) + needed.units == allowed.units
    invariant 0
      <= needed.units
      <= (old sources)[at..].sum(each => if each.is_open_to(goods, ledger) {
        each.left.units
      } else {
        0
      })

    if needed == 0 or not source.is_open_to(goods, ledger) { continue }
    amount = min(source.left, needed)
    taken.push(Deduction { account: source.account, line: source.line, amount })
    source.left -= amount
    needed -= amount
  }

  taken
}

fn Source.is_open_to(self, goods: LineRef, ledger: Ledger) -> Bool {
  shipment = ledger.accounts[@account].sale.shipment
  @left > 0 and (goods.shipment is none or goods.shipment == shipment)
}

// It makes no difference to the tax which of the sources of one kind is credited.
fn Source.kind(self, ledger: Ledger) -> (Money, Percent, Address) {
  sale = ledger.accounts[@account].sale
  (sale.lines[@line].unit_price, sale.lines[@line].tax_percent, sale.destination)
}
