// Divides a fee or a rounding difference among the goods that came back.
import ./ledger { Deduction, cents_in }
import ./money { Money, Weight }

// Returns the same units for that much more, or less if it's negative. The size of the change is
// divided among their sale lines by worth.
pub fn adjust(change: Money, take goods: List<Deduction>) -> List<Deduction> {
  claim cents_in(result) == cents_in(old goods) + change.units
  claim result.sum(each => each.units) == (old goods).sum(each => each.units)

  // Each line moves the same way, so together they move no further than the change.
  spec worth = by_sale_line(old goods)
  claim change == 0
    or (result.size == worth.size and every at, each in result {
      (each.account, each.line, each.units) == (worth[at].account, worth[at].line, worth[at].units)
        and if change > 0 {
          each.amount >= worth[at].amount
        } else {
          each.amount <= worth[at].amount
        }
    })

  if change == 0 { return goods }
  var lines = by_sale_line(goods)
  shares = money.divide(change.abs(), lines.map(each => Weight(each.amount.units)))
  for at, share in shares { lines[at].amount += share * change.units.sign() }

  lines
}

// Adds up those of one sale line, whose units may differ in worth, and sorts them by sale and line.
fn by_sale_line(all: [Deduction]) -> List<Deduction> {
  claim cents_in(result) == cents_in(all)
  claim result.sum(each => each.units) == all.sum(each => each.units)

  var lines = List<Deduction>()
  sorted = all.sorted_by(each => (each.account, each.line))
  for at, each in sorted {
    invariant cents_in(lines) == cents_in(sorted[..at])
    invariant lines.sum(line => line.units) == sorted[..at].sum(line => line.units)

    if edit lines.last() is some(last) and last.account == each.account and last.line == each.line {
      last.units += each.units
      last.amount += each.amount
    } else {
      lines.push(each)
    }
  }

  lines
}
