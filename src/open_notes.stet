// Finds the loose notes that are open for a refund, and the goods that they rule out.
// loose_notes.stet compares this with deciding.
part of notes

// A line's units: those of one kind, or else any.
data LikeUnits { line: Text, kind: Lot? }

// An item of a loose note, with how many of its units weren't gone before the refund's day, and how
// many still aren't by the end of it.
data NotedItem { note: Int, date: Date, goods: LikeUnits, before_its_day: Int, units: Int }

// The goods of the open notes. A text gives no quantity, so it stands for all of its lines' units.
data OpenGoods { listed: Map<LikeUnits, Int> = Map(), named: Set<Text> = Set() }

// Whether the refund has open notes, and these are sold goods beyond theirs that it has no word of
// its own for.
pub fn Notes.rule_out(self, refund: Refund, taken: [(Lot, Int)], ledger: Ledger) -> Bool {
  has_own_word = @list_items_for(refund)
    or @all.any(each => each.note.refund == refund.id and not each.named.is_empty())
  if has_own_word or taken.is_empty() { return false }
  loose = @loose_until(refund.date)
  if loose.is_empty() { return false }

  var open = open_goods(loose, refund.date, ledger)
  if open == OpenGoods {} { return false }
  for (lot, count) in taken {
    if open.named.has(lot.goods.line) { continue }
    var beyond = count
    for goods in LikeUnits.of(lot).and_its_line() {
      edit listed = open.listed.get(goods) else continue
      units = min(listed, beyond)
      listed -= units
      beyond -= units
    }

    if beyond > 0 { return true }
  }

  false
}

fn open_goods(loose: [ReadNote], until: Date, ledger: Ledger) -> OpenGoods {
  creditable = lots.on(until, ledger, _ => false).filter(lot => lot.worth > 0)
  left = Set.of(creditable.flat_map(lot => LikeUnits.of(lot).and_its_line()))
  gone = units_gone(ledger).filter(each => each.date <= until).sorted_by(each => each.date)
  var open = OpenGoods {}

  items = noted_items(loose, gone, until, ledger)
  notes =
    Set.of(items.filter(each => each.units > 0 and left.has(each.goods)).map(each => each.note))
  for item in items {
    if notes.has(item.note) {
      open.listed.get_or_insert(item.goods, 0) += item.before_its_day
    }
  }

  var last_gone = Map<Text, Date>()
  for each in gone { last_gone[each.line] = each.date }
  for each in loose {
    is_closed = each.named.any(line => last_gone.get(line) is some(date) and date >= each.note.date)
    if not is_closed and each.named.any(line => left.has(LikeUnits { line, kind: none })) {
      open.named.extend(each.named)
    }
  }

  open
}

// Each unit that's gone counts for one item: the earliest that names its kind, or else just its
// line. `gone` is in the order of its dates.
fn noted_items(loose: [ReadNote], gone: [Gone], until: Date, ledger: Ledger) -> List<NotedItem> {
  kinds = kinds_shipped(ledger)
  var items = List<NotedItem>(), queues = Map<LikeUnits, Deque<Int>>()
  for note, each in loose.sorted_by(each => each.note.date) {
    for item in each.note.items else [] {
      kind = copy kinds.get(LineRef { line: item.line, shipment: item.shipment })
      goods = LikeUnits { line: item.line, kind }
      queues.get_or_insert(goods, Deque()).push_back(items.size)
      units = Int(item.quantity)
      items.push(NotedItem { note, date: each.note.date, goods, before_its_day: units, units })
    }
  }

  for each in gone {
    var unmatched = each.units
    for goods in each.goods().and_its_line() {
      edit queue = queues.get(goods) else continue
      while unmatched > 0 and not queue.is_empty() and items[queue[0]].date <= each.date {
        edit item = items[queue[0]]
        units = min(item.units, unmatched)
        unmatched -= units
        item.units -= units
        if each.date < until { item.before_its_day -= units }
        if item.units == 0 { _ = queue.pop_front() }
      }
    }
  }

  items
}

// A credit doesn't say which of several like units came back, so a note's shipment stands for them
// all.
fn kinds_shipped(ledger: Ledger) -> Map<LineRef, Lot> {
  var kinds = Map<LineRef, Lot>()
  for account in ledger.accounts {
    for line in account.sale.lines {
      kind = lots.kind_of(account.sale, line) else continue
      kinds[LineRef { line: kind.goods.line, shipment: account.sale.shipment }] = kind
    }
  }

  kinds
}

fn LikeUnits.of(lot: Lot) -> LikeUnits { LikeUnits { line: lot.goods.line, kind: lot.kind() } }

// Cancelled units were never sold, so they have no kind.
fn Gone.goods(self) -> LikeUnits {
  kind = if @credited_on is some(sold) { lots.kind_of(sold.sale, sold.line) } else { none }
  LikeUnits { line: @line, kind }
}

fn LikeUnits.and_its_line(self) -> List<LikeUnits> {
  if @kind is none { [self] } else { [self, LikeUnits { line: @line, kind: none }] }
}
