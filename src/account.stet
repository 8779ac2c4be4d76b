// A sale, with all the credits against it. This is the only place where a credit is made.
import time { Date }
import ./documents { Cause, Credit, CreditLine, Sale, SaleLine }
import ./money { Money }

pub type Account {
  pub readonly sale: Sale,
  pub readonly credits: List<Credit>,
  pub readonly units_left: List<Int>,  // for each of the sale's lines
}
  claim @units_left.size == @sale.lines.size
  // No line is credited for more units than were sold.
  claim every at, line in @sale.lines {
    @units_left[at] >= 0 and units_credited(@credits, at + 1) + @units_left[at] == line.quantity
  }
  // Nor for more money.
  claim every at, line in @sale.lines {
    cents_credited(@credits, at + 1) + @units_left[at] * line.unit_price.units == line.gross.units
  }
  // Nor for more tax than it bore, which is all given back once no units are left.
  claim every at, line in @sale.lines {
    tax_credited(@credits, at + 1) <= line.tax.units
      and (@units_left[at] > 0 or tax_credited(@credits, at + 1) == line.tax.units)
  }
  claim every at, line in @sale.lines {
    tax_credited(@credits, at + 1) + tax_borne(line, @units_left[at]) == line.tax.units
  }
  // A credit has its sale's destination, currency, goods, prices and rates, and is never dated
  // before it.
  claim every credit in @credits { follows(credit, @sale) }
  // The credits are numbered in turn.
  claim every at, credit in @credits { credit.number == "{@sale.number}-C{at + 1}" }

spec fn units_on(lines: [CreditLine], number: Int) -> Int {
  lines.sum(line => if line.sale_line == number { line.quantity } else { 0 })
}

spec fn cents_on(lines: [CreditLine], number: Int) -> Int {
  lines.sum(line => if line.sale_line == number { line.gross.units } else { 0 })
}

spec fn tax_cents_on(lines: [CreditLine], number: Int) -> Int {
  lines.sum(line => if line.sale_line == number { line.tax.units } else { 0 })
}

spec fn units_credited(credits: [Credit], number: Int) -> Int {
  credits.sum(credit => units_on(credit.lines, number))
}

spec fn cents_credited(credits: [Credit], number: Int) -> Int {
  credits.sum(credit => cents_on(credit.lines, number))
}

spec fn tax_credited(credits: [Credit], number: Int) -> Int {
  credits.sum(credit => tax_cents_on(credit.lines, number))
}

// The cents of a line's tax that fall on some of its units.
spec fn tax_borne(line: SaleLine, units: Int) -> Int {
  claim if units >= 0 { result >= 0 }
  claim if units == 0 { result == 0 }
  claim if units == line.quantity { result == line.tax.units }

  money.rounded(line.tax.units * units, line.quantity)
}

spec fn mirrors_its_line(line: CreditLine, sale: Sale) -> Bool {
  sold = sale.lines.get(line.sale_line - 1) else return false
  line.goods == sold.goods
    and line.description == sold.description
    and line.tax_percent == sold.tax_percent
    and line.gross.units == line.quantity * sold.unit_price.units
    and 0 <= line.tax <= line.gross
    and line.net.units == line.gross.units - line.tax.units
}

spec fn follows(credit: Credit, sale: Sale) -> Bool {
  credit.sale == sale.number
    and credit.order == sale.order
    and credit.destination == sale.destination
    and credit.currency == sale.currency
    and credit.date >= sale.date
    and every line in credit.lines { mirrors_its_line(line, sale) }
}

// The cents that are credited for one refund or exchange.
pub spec fn Account.cents_for(self, cause: Cause) -> Int {
  @credits.sum(credit => if credit.cause == cause {
    credit.lines.sum(line => line.gross.units)
  } else {
    0
  })
}

pub spec fn price_at(sale: Sale, at: Int) -> Int {
  if 0 <= at < sale.lines.size { sale.lines[at].unit_price.units } else { 0 }
}

// The cents that a number of units for each line were sold for.
pub spec fn worth(units: [Int], sale: Sale) -> Int {
  range_list(0, units.size).sum(at => units[at] * price_at(sale, at))
}

pub fn Account.new(take sale: Sale) -> Account {
  claim result.sale == old sale and result.credits.is_empty()

  units_left = sale.lines.map(line => Int(line.quantity))
  Account { sale, credits: [], units_left }
}

// `units` has a number for each of the sale's lines.
pub fn Account.can_credit(self, date: Date, units: [Int]) -> Bool {
  date >= @sale.date
    and units.size == @units_left.size
    and every at in 0..units.size { 0 <= units[at] <= @units_left[at] }
}

pub fn Account.credit(edit self, date: Date, take cause: Cause, units: [Int]) {
  require @can_credit(date, units)
  claim @sale == old @sale
  claim @credits.size == (old @credits).size + 1 and @credits[..@credits.size - 1] == old @credits
  claim every at, count in units { @units_left[at] == (old @units_left)[at] - count }
  claim @credits[@credits.size - 1].cause == old cause
  claim every other: Cause {
    @cents_for(other)
      == (old self).cents_for(other) + if other == old cause { worth(units, @sale) } else { 0 }
  }

  @credits.push(Credit {
    number: "{@sale.number}-C{@credits.size + 1}",
    date,
    order: @sale.order,
    sale: @sale.number,
    cause,
    currency: @sale.currency,
    destination: @sale.destination,
    lines: credit_lines(@sale, @units_left, units),
  })

  @units_left = List.filled_by(units.size, at => @units_left[at] - units[at])
}

fn credit_lines(sale: Sale, units_left: [Int], units: [Int]) -> List<CreditLine> {
  require units.size == sale.lines.size and units_left.size == units.size
  require every at in 0..units.size { 0 <= units[at] <= units_left[at] }
  claim every line in result { mirrors_its_line(line, sale) }
  claim result.sum(line => line.gross.units) == worth(units, sale)
  claim every at, count in units { units_on(result, at + 1) == count }
  claim every at, count in units {
    cents_on(result, at + 1) == count * sale.lines[at].unit_price.units
  }

  claim every at, count in units {
    tax_cents_on(result, at + 1) == tax_drop(sale.lines[at], units_left[at], count)
  }

  var lines = List<CreditLine>()
  for at, sold in sale.lines {
    invariant lines.sum(line => line.gross.units)
      == range_list(0, at).sum(other => units[other] * price_at(sale, other))
    invariant every other, count in units {
      units_on(lines, other + 1) == if other < at { count } else { 0 }
    }

    invariant every other, count in units {
      cents_on(lines, other + 1)
        == if other < at { count * sale.lines[other].unit_price.units } else { 0 }
    }

    invariant every other, count in units {
      tax_cents_on(lines, other + 1)
        == if other < at { tax_drop(sale.lines[other], units_left[other], count) } else { 0 }
    }

    if units[at] == 0 { continue }
    proof tax_drop_is_within_price(sold, units_left[at], units[at])
    gross: Money = sold.unit_price * units[at]
    tax = tax_on(sold, units_left[at]) - tax_on(sold, units_left[at] - units[at])
    lines.push(CreditLine {
      sale_line: at + 1,
      goods: sold.goods,
      description: sold.description,
      quantity: units[at],
      tax_percent: sold.tax_percent,
      net: gross - tax,
      tax,
      gross,
    })
  }

  lines
}

// A credit's tax is the drop in the tax on the units that are left. Rounding each credit by itself
// could give back more tax than was charged.
fn tax_on(line: SaleLine, units: Int) -> Money { money.share(line.tax, units, line.quantity) }

spec fn tax_drop(line: SaleLine, left: Int, count: Int) -> Int {
  tax_borne(line, left) - tax_borne(line, left - count)
}

proof fn tax_drop_is_within_price(line: SaleLine, left: Int, count: Int) {
  require 0 <= count <= left
  claim 0 <= tax_drop(line, left, count) <= count * line.unit_price.units
}

pub proof fn worth_of_none(units: [Int], sale: Sale) {
  require every count in units { count == 0 }
  claim worth(units, sale) == 0
}

pub proof fn worth_of_more(units: [Int], sale: Sale, at: Int, count: Int) {
  claim if 0 <= at < units.size {
    worth(units.with_item_at(at, units[at] + count), sale)
      == worth(units, sale) + count * price_at(sale, at)
  }
}
