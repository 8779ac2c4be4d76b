// A sale, with all the credits against it. This is the only place where a credit is made.
import time { Date }
import ./documents { Cause, Credit, CreditLine, Sale, SaleLine }
import ./money { Money }

pub type Account {
  pub readonly sale: Sale,
  pub readonly credits: List<Credit>,
  pub readonly units_left: List<Int>,    // for each of the sale's lines
  pub readonly money_left: List<Money>,  // each line's gross, less its credits
}
  claim @units_left.size == @sale.lines.size and @money_left.size == @sale.lines.size
  // No line is credited for more units than were sold.
  claim every at, line in @sale.lines {
    @units_left[at] >= 0 and units_credited(@credits, at + 1) + @units_left[at] == line.quantity
  }
  // Nor for more money.
  claim every at, line in @sale.lines {
    0 <= @money_left[at] <= line.gross
      and cents_credited(@credits, at + 1) + @money_left[at].units == line.gross.units
  }
  // Nor for more tax than it bore, which is all given back with its last cent.
  claim every at, line in @sale.lines {
    tax_credited(@credits, at + 1) <= line.tax.units
      and (@money_left[at] > 0 or tax_credited(@credits, at + 1) == line.tax.units)
  }
  claim every at, line in @sale.lines {
    tax_credited(@credits, at + 1) + tax_borne(line, @money_left[at].units) == line.tax.units
  }
  // A credit has its sale's destination, currency, goods and rates, and is never dated before it.
  claim every credit in @credits { follows(credit, @sale) }
  // The credits are numbered in turn.
  claim every at, credit in @credits { credit.number == "{@sale.number}-C{at + 1}" }

// What a credit takes from one sale line.
pub data Taken { units: Int = 0, amount: Money = 0 }

spec fn units_on(lines: [CreditLine], number: Int) -> Int {
  lines.sum(line => if line.sale_line == number { line.quantity } else { 0 })
}

spec fn cents_on(lines: [CreditLine], number: Int) -> Int {
  lines.sum(line => if line.sale_line == number { line.gross.units } else { 0 })
}

spec fn tax_cents_on(lines: [CreditLine], number: Int) -> Int {
  lines.sum(line => if line.sale_line == number { line.tax.units } else { 0 })
}

spec fn units_credited(credits: [Credit], number: Int) -> Int {
  credits.sum(credit => units_on(credit.lines, number))
}

spec fn cents_credited(credits: [Credit], number: Int) -> Int {
  credits.sum(credit => cents_on(credit.lines, number))
}

spec fn tax_credited(credits: [Credit], number: Int) -> Int {
  credits.sum(credit => tax_cents_on(credit.lines, number))
}

// The cents of a line's tax that fall on some of its money.
spec fn tax_borne(line: SaleLine, cents: Int) -> Int {
  claim if cents >= 0 { result >= 0 }
  claim if cents == 0 { result == 0 }
  claim if cents == line.gross.units { result == line.tax.units }

  money.rounded(line.tax.units * cents, line.gross.units)
}

spec fn mirrors_its_line(line: CreditLine, sale: Sale) -> Bool {
  sold = sale.lines.get(line.sale_line - 1) else return false
  line.goods == sold.goods
    and line.description == sold.description
    and line.tax_percent == sold.tax_percent
    and (sold.goods is not none or line.gross.units == line.quantity * sold.unit_price.units)
    and 0 <= line.tax <= line.gross
    and line.net.units == line.gross.units - line.tax.units
}

spec fn follows(credit: Credit, sale: Sale) -> Bool {
  credit.sale == sale.number
    and credit.order == sale.order
    and credit.destination == sale.destination
    and credit.currency == sale.currency
    and credit.date >= sale.date
    and every line in credit.lines { mirrors_its_line(line, sale) }
}

// The cents that are credited for one refund or exchange.
pub spec fn Account.cents_for(self, cause: Cause) -> Int {
  @credits.sum(credit => if credit.cause == cause {
    credit.lines.sum(line => line.gross.units)
  } else {
    0
  })
}

pub spec fn price_at(sale: Sale, at: Int) -> Int {
  if 0 <= at < sale.lines.size { sale.lines[at].unit_price.units } else { 0 }
}

pub fn Account.new(take sale: Sale) -> Account {
  claim result.sale == old sale and result.credits.is_empty()

  units_left = sale.lines.map(line => Int(line.quantity))
  money_left = sale.lines.map(line => line.gross)
  Account { sale, credits: [], units_left, money_left }
}

// Some units of one sale line that are each worth the same.
pub data Tier { worth: Money, count: Int }

// What a line's units are worth together, if that much of its money is left.
pub fn worth(line: SaleLine, units: Int, money_left: Money) -> Money {
  min(line.unit_price * units, money_left)
}

// Whether part credits have left a line less money than the price of its units.
pub spec fn Account.is_short(self, at: Int) -> Bool {
  0 <= at < @sale.lines.size
    and @money_left[at].units < @units_left[at] * @sale.lines[at].unit_price.units
}

// Units are worth their price each, as far as their line's money left goes. The dearest come first.
pub fn Account.tiers(self, at: Int) -> List<Tier> {
  claim every tier in result {
    tier.count > 0 and 0 <= tier.worth <= @sale.lines[at].unit_price
  }

  claim @is_short(at) or every tier in result { tier.worth == @sale.lines[at].unit_price }
  claim result.sum(tier => tier.count) == @units_left[at]
  claim result.sum(tier => tier.count * tier.worth.units)
    == worth(@sale.lines[at], @units_left[at], @money_left[at]).units
  claim result.sum(tier => if 0 < tier.worth < @sale.lines[at].unit_price { tier.count } else { 0 })
    <= 1

  price: Money = @sale.lines[at].unit_price
  units = @units_left[at]
  if units == 0 { return [] }
  if price * units <= @money_left[at] { return [Tier { worth: price, count: units }] }

  whole = @money_left[at].units / price.units
  rest = @money_left[at] - price * whole
  reduced = if rest > 0 { 1 } else { 0 }
  tiers = [
    Tier { worth: price, count: whole },
    Tier { worth: rest, count: reduced },
    Tier { worth: 0, count: units - whole - reduced },
  ]

  tiers.filter(tier => tier.count > 0)
}

// How many of a line's units count as free: all if it was sold free, or else those that are left
// and worth nothing.
pub fn Account.free_units(self, at: Int) -> Int {
  if @sale.lines[at].unit_price == 0 { return @sale.lines[at].quantity }
  @tiers(at).sum(tier => if tier.worth == 0 { tier.count } else { 0 })
}

// The causes of the credits that gave some units a few cents more than their worth.
pub fn Account.credited_above_worth(self) -> List<Cause> {
  var causes = List<Cause>()
  if @credits.is_empty() { return causes }
  var units = @sale.lines.map(line => Int(line.quantity))
  var left = @sale.lines.map(line => line.gross)
  for credit in @credits {
    for line in credit.lines {
      at = line.sale_line - 1
      if is_above_worth(line, @sale.lines[at].unit_price, units[at], left[at]) {
        causes.push(credit.cause)
      }

      units[at] -= line.quantity
      left[at] -= line.gross
    }
  }

  causes
}

// A line that was short of money may have had one unit at a lower worth. A credit doesn't say
// whether it took that one, but rounding only ever chooses the nearest.
fn is_above_worth(line: CreditLine, price: Money, units_left: Int, money_left: Money) -> Bool {
  if line.quantity == 0 { return false }
  var excess = line.gross - price * line.quantity
  if money_left < price * units_left and money_left.units % price.units > 0 {
    above_lower = excess + price - Money.units(money_left.units % price.units)
    if above_lower.abs() < excess.abs() { excess = above_lower }
  }

  excess > 0 and money.Tolerance.of(excess) is not none
}

// `taken` has an item for each of the sale's lines. Delivery is only ever credited at its price.
pub fn Account.can_credit(self, date: Date, taken: [Taken]) -> Bool {
  date >= @sale.date and taken.size == @sale.lines.size and every at, line in @sale.lines {
    0 <= taken[at].units <= @units_left[at]
      and 0 <= taken[at].amount <= @money_left[at]
      and (line.goods is not none or taken[at].amount == line.unit_price * taken[at].units)
  }
}

pub spec fn cents_in(taken: [Taken]) -> Int { taken.sum(each => each.amount.units) }

pub fn Account.credit(edit self, date: Date, take cause: Cause, taken: [Taken]) {
  require @can_credit(date, taken)
  claim @sale == old @sale
  claim @credits.size == (old @credits).size + 1 and @credits[..@credits.size - 1] == old @credits
  claim every at, each in taken {
    @units_left[at] == (old @units_left)[at] - each.units
      and @money_left[at] == (old @money_left)[at] - each.amount
  }

  claim @credits[@credits.size - 1].cause == old cause
  claim every other: Cause {
    @cents_for(other)
      == (old self).cents_for(other) + if other == old cause { cents_in(taken) } else { 0 }
  }

  @credits.push(Credit {
    number: "{@sale.number}-C{@credits.size + 1}",
    date,
    order: @sale.order,
    sale: @sale.number,
    cause,
    currency: @sale.currency,
    destination: @sale.destination,
    lines: credit_lines(@sale, @money_left, taken),
  })

  @units_left = List.filled_by(taken.size, at => @units_left[at] - taken[at].units)
  @money_left = List.filled_by(taken.size, at => @money_left[at] - taken[at].amount)
}

fn credit_lines(sale: Sale, money_left: [Money], taken: [Taken]) -> List<CreditLine> {
  proved require taken.size == sale.lines.size and money_left.size == taken.size
  proved require every at, line in sale.lines {
    0 <= taken[at].units <= line.quantity
      and 0 <= taken[at].amount <= money_left[at] <= line.gross
      and (line.goods is not none
        or taken[at].amount.units == line.unit_price.units * taken[at].units)
  }

  claim every line in result { mirrors_its_line(line, sale) }
  claim result.sum(line => line.gross.units) == cents_in(taken)
  claim every at, each in taken { units_on(result, at + 1) == each.units }
  claim every at, each in taken { cents_on(result, at + 1) == each.amount.units }
  claim every at, each in taken {
    tax_cents_on(result, at + 1) == tax_drop(sale.lines[at], money_left[at], each.amount)
  }

  var lines = List<CreditLine>()
  for at, sold in sale.lines {
    invariant lines.sum(line => line.gross.units) == cents_in(taken[..at])
    invariant every other, each in taken {
      units_on(lines, other + 1) == if other < at { each.units } else { 0 }
    }

    invariant every other, each in taken {
      cents_on(lines, other + 1) == if other < at { each.amount.units } else { 0 }
    }

    invariant every other, each in taken {
      tax_cents_on(lines, other + 1)
        == if other < at { tax_drop(sale.lines[other], money_left[other], each.amount) } else { 0 }
    }

    gross = taken[at].amount
    if taken[at].units == 0 and gross == 0 { continue }
    proof tax_drop_is_within_amount(sold, money_left[at], gross)
    tax = tax_on(sold, money_left[at]) - tax_on(sold, money_left[at] - gross)
    lines.push(CreditLine {
      sale_line: at + 1,
      goods: sold.goods,
      description: sold.description,
      quantity: taken[at].units,
      tax_percent: sold.tax_percent,
      net: gross - tax,
      tax,
      gross,
    })
  }

  lines
}

// A credit's tax is the drop in the tax on the money that's left. Rounding each credit by itself
// could give back more tax than was charged.
fn tax_on(line: SaleLine, left: Money) -> Money {
  if line.gross == 0 { 0 } else { money.share(line.tax, left.units, line.gross.units) }
}

spec fn tax_drop(line: SaleLine, left: Money, amount: Money) -> Int {
  tax_borne(line, left.units) - tax_borne(line, left.units - amount.units)
}

proof fn tax_drop_is_within_amount(line: SaleLine, left: Money, amount: Money) {
  require 0 <= amount <= left
  claim 0 <= tax_drop(line, left, amount) <= amount.units
}

pub proof fn cents_in_none(taken: [Taken]) {
  require every each in taken { each.amount == 0 }
  claim cents_in(taken) == 0
}

pub proof fn cents_in_other(taken: [Taken], at: Int, other: Taken) {
  claim if 0 <= at < taken.size {
    cents_in(taken.with_item_at(at, other))
      == cents_in(taken) - taken[at].amount.units + other.amount.units
  }
}
