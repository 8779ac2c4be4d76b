// A sale, with all the credits against it. This is the only place where a credit is made.
import time { Date }
import ./documents { Cause, Credit, CreditLine, Sale, SaleLine }
import ./money { Money }

pub type Account {
  pub readonly sale: Sale,
  pub readonly credits: List<Credit>,
  pub readonly units_left: List<Int>,  // for each of the sale's lines
}
  claim @units_left.size == @sale.lines.size
  // No line is credited for more units than were sold.
  claim every at, line in @sale.lines {
    @units_left[at] >= 0 and units_credited(@credits, at + 1) + @units_left[at] == line.quantity
  }
  // Nor for more money.
  claim every at, line in @sale.lines {
    cents_credited(@credits, at + 1) + @units_left[at] * line.unit_price.units == line.gross.units
  }
  // A credit has its sale's destination, currency and rates, and is never dated before it.
  claim every credit in @credits { follows(credit, @sale) }

spec fn units_on(lines: [CreditLine], number: Int) -> Int {
  lines.sum(line => if line.sale_line == number { line.quantity } else { 0 })
}

spec fn cents_on(lines: [CreditLine], number: Int) -> Int {
  lines.sum(line => if line.sale_line == number { line.gross.units } else { 0 })
}

spec fn units_credited(credits: [Credit], number: Int) -> Int {
  credits.sum(credit => units_on(credit.lines, number))
}

spec fn cents_credited(credits: [Credit], number: Int) -> Int {
  credits.sum(credit => cents_on(credit.lines, number))
}

spec fn has_its_rate(line: CreditLine, sale: Sale) -> Bool {
  1 <= line.sale_line <= sale.lines.size
    and line.tax_percent == sale.lines[line.sale_line - 1].tax_percent
}

spec fn follows(credit: Credit, sale: Sale) -> Bool {
  credit.sale == sale.number
    and credit.destination == sale.destination
    and credit.currency == sale.currency
    and credit.date >= sale.date
    and every line in credit.lines { has_its_rate(line, sale) }
}

pub fn Account.new(take sale: Sale) -> Account {
  claim result.sale == old sale and result.credits.is_empty()

  units_left = sale.lines.map(line => Int(line.quantity))
  Account { sale, credits: [], units_left }
}

// `units` has a number for each of the sale's lines.
pub fn Account.can_credit(self, date: Date, units: [Int]) -> Bool {
  date >= @sale.date
    and units.size == @units_left.size
    and every at in 0..units.size { 0 <= units[at] <= @units_left[at] }
}

pub fn Account.credit(edit self, date: Date, take cause: Cause, units: [Int]) {
  require @can_credit(date, units)
  claim @sale == old @sale
  claim @credits.size == (old @credits).size + 1 and @credits[..@credits.size - 1] == old @credits
  claim every at, count in units { @units_left[at] == (old @units_left)[at] - count }

  @credits.push(Credit {
    number: "{@sale.number}-C{@credits.size + 1}",
    date,
    order: @sale.order,
    sale: @sale.number,
    cause,
    currency: @sale.currency,
    destination: @sale.destination,
    lines: credit_lines(@sale, @units_left, units),
  })

  @units_left = List.filled_by(units.size, at => @units_left[at] - units[at])
}

fn credit_lines(sale: Sale, units_left: [Int], units: [Int]) -> List<CreditLine> {
  require units.size == sale.lines.size and units_left.size == units.size
  require every at in 0..units.size { 0 <= units[at] <= units_left[at] }
  claim every line in result { has_its_rate(line, sale) }
  claim every at, count in units { units_on(result, at + 1) == count }
  claim every at, count in units {
    cents_on(result, at + 1) == count * sale.lines[at].unit_price.units
  }

  var lines = List<CreditLine>()
  for at, sold in sale.lines {
    invariant every other, count in units {
      units_on(lines, other + 1) == if other < at { count } else { 0 }
    }

    invariant every other, count in units {
      cents_on(lines, other + 1)
        == if other < at { count * sale.lines[other].unit_price.units } else { 0 }
    }

    if units[at] == 0 { continue }
    gross: Money = sold.unit_price * units[at]
    tax = tax_on(sold, units_left[at]) - tax_on(sold, units_left[at] - units[at])
    lines.push(CreditLine {
      sale_line: at + 1,
      goods: sold.goods,
      description: sold.description,
      quantity: units[at],
      tax_percent: sold.tax_percent,
      net: gross - tax,
      tax,
      gross,
    })
  }

  lines
}

// A credit's tax is the drop in the tax on the units that are left. Rounding each credit by itself
// could give back more tax than was charged.
fn tax_on(line: SaleLine, units: Int) -> Money { money.share(line.tax, units, line.quantity) }
