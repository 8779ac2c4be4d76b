// Finds the goods that loose notes limit a refund to. loose_notes.stet compares this with being
// open.
part of notes

// The dates and units of the credits so far, both by line and by line and shipment.
data Credited { by_goods: Map<LineRef, List<(Date, Int)>> }

// The notes limit a refund only if one of them is surely unused, and then they allow all that may
// be.
fn Notes.deciding_goods(self, order: Order, refund: Refund, ledger: Ledger) -> Goods {
  var loose = @loose_until(refund.date)
  if loose.is_empty() { return :any }
  settled = ledger.settled()
  if has_rival_in_doubt(order, refund, settled) or has_repaid_overpayment(refund.date, ledger) {
    return :any
  }

  forget_shipments(edit loose, lots.pooled_lines(ledger))
  exchanged = lines_in_doubt(order, settled)
  unclaimed = loose.filter(
    each => not each.lines().any(line => exchanged.has(line) or ledger.cancelled.has(line))
  )

  credited = Credited.of(units_gone(ledger))
  if is_any_surely_unused(unclaimed, credited, creditable_goods(refund.date, ledger), refund.date) {
    :between(Map(), possibly_unused(loose, credited, refund.date))
  } else {
    :any
  }
}

fn ReadNote.lines(self) -> List<Text> { @named + (@note.items else []).map(item => "{item.line}") }

// Another refund in doubt, up to this one's day, may have been for any of the notes.
fn has_rival_in_doubt(order: Order, refund: Refund, settled: Map<Cause, Money>) -> Bool {
  order.refunds.any(other => {
    is_rival = other.id != refund.id and other.date <= refund.date and other.amount > 0
    is_rival and not settled.has(:refund(other.id))
  })
}

// So may one that paid back an overpayment, which is what goods leave when they're taken off the
// order. One that also cancelled units isn't found, which README.md gives as a limit.
fn has_repaid_overpayment(until: Date, ledger: Ledger) -> Bool {
  ledger.repayments.any(each => {
    each.unshipped.is_empty() and each.amount > each.delivery and each.date <= until
  })
}

// Returns the lines that came back in an exchange that's in doubt.
fn lines_in_doubt(order: Order, settled: Map<Cause, Money>) -> Set<Text> {
  var lines = Set<Text>()
  for exchange in order.exchanges {
    if settled.has(:exchange(exchange.id)) { continue }
    for item in exchange.returned { _ = lines.add(item.line) }
  }

  lines
}

// The credits on these lines don't show which shipment's units are left, so neither can a note.
fn forget_shipments(edit notes: List<ReadNote>, lines: Set<Text>) {
  for edit each in notes {
    edit items = each.note.items else continue
    for edit item in items {
      if lines.has(item.line) { item.shipment = none }
    }
  }
}

// What's left to credit, both by line and by line and shipment. Goods with units that count as free
// are left out, since no credit would use up a note for those.
fn creditable_goods(until: Date, ledger: Ledger) -> Set<LineRef> {
  var creditable = Set<LineRef>(), free = Set<LineRef>()
  for account in ledger.accounts {
    for shipment in [none, account.sale.shipment] {
      for at, line in account.sale.lines {
        goods = LineRef { line: (line.goods else continue).line, shipment }
        if account.free_units(at) > 0 { _ = free.add(goods) }
        if account.units_left[at] > 0 and account.sale.date <= until { _ = creditable.add(goods) }
      }
    }
  }

  creditable.difference(free)
}

fn Credited.of(gone: [Gone]) -> Credited {
  var by_goods = Map<LineRef, List<(Date, Int)>>()
  for each in gone {
    sold = each.credited_on else continue
    for shipment in [none, sold.sale.shipment] {
      by_goods.get_or_insert(LineRef { line: each.line, shipment }, [])
        .push((each.date, each.units))
    }
  }

  Credited { by_goods }
}

fn Credited.units(self, goods: LineRef, counts: fn(Date) -> Bool) -> Int {
  credits = @by_goods.get(goods) else return 0
  credits.sum(((date, units)) => if counts(date) { units } else { 0 })
}

fn whole_line(line: Str) -> LineRef { LineRef { line, shipment: none } }

// Here a credit of any date uses a note up, unless there are enough other items to account for it.
// A text gives no quantity, so one credit is enough.
fn is_any_surely_unused(
  notes: [ReadNote],
  credited: Credited,
  creditable: Set<LineRef>,
  until: Date,
) -> Bool {
  has_items = totals(items_of(notes)).any((goods, count) => {
    creditable.has(goods)
      and count > credited.units(goods, _ => true)
      and units_unused(notes, goods, credited, until) > 0
  })

  has_items or notes.any(each => {
    each.named.any(line => creditable.has(whole_line(line)))
      and not each.named.any(line => credited.by_goods.has(whole_line(line)))
  })
}

// Here a note is only used up by a credit from its own day to the day before the refund's.
fn possibly_unused(notes: [ReadNote], credited: Credited, until: Date) -> Map<LineRef, Int> {
  var unused = Map<LineRef, Int>()
  for goods, _ in totals(items_of(notes)) {
    left = units_unused(notes, goods, credited, until)
    if left > 0 { unused[goods] = left }
  }

  for each in notes {
    for line in each.named {
      if credited.units(whole_line(line), date => each.note.date <= date < until) > 0 { continue }
      unused.retain((goods, _) => goods.line != line)
      unused[whole_line(line)] = unlimited
    }
  }

  unused
}

// Of the units noted from any day on, no more are used up than were credited since then.
fn units_unused(notes: [ReadNote], goods: LineRef, credited: Credited, until: Date) -> Int {
  var most = 0
  for start in notes.filter(each => units_noted(each, goods) > 0).map(each => each.note.date) {
    noted = notes.sum(each => if each.note.date >= start { units_noted(each, goods) } else { 0 })
    most = max(most, noted - credited.units(goods, date => start <= date < until))
  }

  most
}

fn units_noted(each: ReadNote, goods: LineRef) -> Int {
  items = each.note.items else return 0
  items.sum(item => {
    is_match =
      item.line == goods.line and (goods.shipment is none or goods.shipment == item.shipment)
    if is_match { Int(item.quantity) } else { 0 }
  })
}
