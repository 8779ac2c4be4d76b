// Takes a fee off the goods that came back.
import ./ledger { Deduction, cents_in }
import ./money { Money, Weight }

// Returns the same units for that much less. The fee is divided among their sale lines by worth.
pub fn take_off(fee: Money, take goods: List<Deduction>) -> List<Deduction> {
  claim cents_in(result) == cents_in(old goods) - fee.units
  claim result.sum(each => each.units) == (old goods).sum(each => each.units)

  if fee == 0 { return goods }
  var lines = by_sale_line(goods)
  shares = money.divide(fee, lines.map(each => Weight(each.amount.units)))
  for at, share in shares { lines[at].amount -= share }

  lines
}

// Adds up those of one sale line, whose units may differ in worth, and sorts them by sale and line.
fn by_sale_line(all: [Deduction]) -> List<Deduction> {
  claim cents_in(result) == cents_in(all)
  claim result.sum(each => each.units) == all.sum(each => each.units)

  var lines = List<Deduction>()
  sorted = all.sorted_by(each => (each.account, each.line))
  for at, each in sorted {
    invariant cents_in(lines) == cents_in(sorted[..at])
    invariant lines.sum(line => line.units) == sorted[..at].sum(line => line.units)

    if edit lines.last() is some(last) and last.account == each.account and last.line == each.line {
      last.units += each.units
      last.amount += each.amount
    } else {
      lines.push(each)
    }
  }

  lines
}
