// Groups the sold units that can still be credited.
import time { Date }
import ./documents { Goods, Sale, SaleLine }
import ./ledger { Deduction, Ledger, Units }
import ./money { Money, Percent }
import ./orders { Address }

// Units of one order line that were sold at one price and rate to one destination, and are worth
// the same. It makes no difference to the tax which of them is credited, so they count as one
// explanation.
pub data Lot {
  goods: Goods,
  unit_price: Money,
  worth: Money,  // of each unit, which is less than its price after a part credit
  tax_percent: Percent,
  destination: Address,
  shipment: Text?,            // none unless the line's shipments are kept apart
  sources: List<Units> = [],  // the latest sale first
}

// Whether all of these units were sold at that price.
pub spec fn are_priced(all: [Units], price: Money, ledger: Ledger) -> Bool {
  every units in all { units.count > 0 and ledger.price_of(units) == price.units }
}

// Whether the lot is worth its price, or else less because each of its lines is short of money.
spec fn is_valued(lot: Lot, all: [Units], ledger: Ledger) -> Bool {
  0 <= lot.worth <= lot.unit_price and every units in all {
    lot.worth == lot.unit_price
      or (ledger.accounts.get(units.account) is some(account) and account.is_short(units.line))
  }
}

spec fn are_sold_by(all: [Units], date: Date, ledger: Ledger) -> Bool {
  every units in all {
    ledger.accounts.get(units.account) is some(account) and account.sale.date <= date
  }
}

// Returns what was sold by that date and hasn't been credited. `is_apart` says which order lines
// have a lot for each shipment.
pub fn on(date: Date, ledger: Ledger, is_apart: fn(Str) -> Bool) -> List<Lot> {
  claim every lot in result { are_priced(lot.sources, lot.unit_price, ledger) }
  claim every lot in result { is_valued(lot, lot.sources, ledger) }
  claim every lot in result { are_sold_by(lot.sources, date, ledger) }

  var sources = Map<Lot, List<Units>>()
  for at, account in ledger.accounts {
    invariant every lot, units in sources { are_priced(units, lot.unit_price, ledger) }
    invariant every lot, units in sources { is_valued(lot, units, ledger) }
    invariant every _, units in sources { are_sold_by(units, date, ledger) }

    sale = account.sale
    if sale.date > date { continue }
    for line_at, line in sale.lines {
      goods = line.goods else continue
      for tier in account.tiers(line_at) {
        lot = Lot { ..lot_of(sale, line, goods, is_apart(goods.line)), worth: tier.worth }
        units = Units { account: at, line: line_at, count: tier.count }
        sources.get_or_insert(lot, []).push(units)
      }
    }
  }

  sources.map((lot, units) => {
    by_date = units.sorted_by(each => ledger.accounts[each.account].sale.date)
    Lot { ..lot, sources: by_date.reversed() }
  })
}

fn lot_of(sale: Sale, line: SaleLine, goods: Goods, is_apart: Bool) -> Lot {
  Lot {
    goods,
    unit_price: line.unit_price,
    worth: line.unit_price,
    tax_percent: line.tax_percent,
    destination: sale.destination,
    shipment: if is_apart { sale.shipment } else { none },
  }
}

// Returns the order lines that were credited from a lot with several sales. Such a credit may be on
// another sale than the one that its goods came back from.
pub fn pooled_lines(ledger: Ledger) -> Set<Text> {
  var sales = Map<Lot, Set<Int>>(), credited = Set<Lot>()
  for at, account in ledger.accounts {
    for line_at, line in account.sale.lines {
      lot = kind_of(account.sale, line) else continue
      _ = sales.get_or_insert(lot, Set()).add(at)
      if account.units_left[line_at] < line.quantity { _ = credited.add(lot) }
    }
  }

  Set.of(credited.filter_map(lot => if sales[lot].size > 1 { lot.goods.line } else { none }))
}

// What like units have in common, whatever their worth and their shipment.
pub fn Lot.kind(self) -> Lot {
  Lot { ..self, worth: @unit_price, shipment: none, sources: [] }
}

// The kind of a sale line's goods, if it has any.
pub fn kind_of(sale: Sale, line: SaleLine) -> Lot? {
  lot_of(sale, line, try line.goods, is_apart: false)
}

// Whether the two lots differ in nothing but their worth and their units.
pub fn Lot.is_like(self, other: Lot) -> Bool {
  Lot { ..self, worth: 0, sources: [] } == Lot { ..other, worth: 0, sources: [] }
}

pub fn Lot.count(self) -> Int { @sources.sum(units => units.count) }

// Takes from the latest sale first, since an earlier refund can only concern the earlier ones.
pub fn Lot.pick(self, count: Int) -> List<Deduction> {
  require 0 <= count <= @count()
  proved require every units in @sources { units.count > 0 }
  claim result.sum(each => each.units) == count
  claim ledger.cents_in(result) == count * @worth.units
  claim every picked in result {
    any units in @sources {
      picked.account == units.account and picked.line == units.line
    }
  }

  var picked = List<Deduction>(), needed = count
  for at, source in @sources {
    invariant picked.sum(each => each.units) + needed == count
    invariant ledger.cents_in(picked) == (count - needed) * @worth.units
    invariant 0 <= needed <= @sources[at..].sum(each => each.count)

    if needed == 0 { break }
    units = min(source.count, needed)
    amount = @worth * units
    picked.push(Deduction { account: source.account, line: source.line, units, amount })
    needed -= units
  }

  picked
}

pub fn Lot.describe(self, ledger: Ledger) -> Text {
  sales = @sources.reversed().map(units => ledger.accounts[units.account].sale.number)
  "{@goods.sku} (line {@goods.line}, {sales.join(" or ")}, to {@destination.country})"
}
