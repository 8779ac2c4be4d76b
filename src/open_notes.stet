// Finds the loose notes that are open for a refund. They count even if they're set aside, since
// they only rule goods out and never choose any.
part of notes

// A line's units: those of one kind, or else any.
data LikeUnits { line: Text, kind: Lot? }

// Units that were credited, or that were refunded unshipped and have no kind.
data Gone { date: Date, like: LikeUnits, units: Int }

// An item of a loose note, with how many of its units weren't gone before the refund's day, and how
// many still aren't by the end of it.
data Waiting { note: Int, date: Date, like: LikeUnits, before_its_day: Int, units: Int }

// The goods of the open notes. A text gives no quantity, so it stands for all of its lines' units.
data OpenGoods { listed: Map<LikeUnits, Int> = Map(), named: Set<Text> = Set() }

// Whether the refund has open notes, and these are sold goods beyond theirs that it has no word of
// its own for.
pub fn Notes.rule_out(self, refund: Refund, taken: [(Lot, Int)], ledger: Ledger) -> Bool {
  has_own_word = @list_items_for(refund)
    or @all.any(each => each.note.refund == refund.id and not each.named.is_empty())
  if has_own_word or taken.is_empty() { return false }
  loose = @loose_until(refund.date)
  if loose.is_empty() { return false }

  var open = open_goods(loose, refund.date, ledger)
  if open == OpenGoods {} { return false }
  for (lot, count) in taken {
    if open.named.has(lot.goods.line) { continue }
    var beyond = count
    for like in LikeUnits.of(lot).and_its_line() {
      edit listed = open.listed.get(like) else continue
      units = min(listed, beyond)
      listed -= units
      beyond -= units
    }

    if beyond > 0 { return true }
  }

  false
}

fn open_goods(loose: [ReadNote], until: Date, ledger: Ledger) -> OpenGoods {
  creditable = lots.on(until, ledger, _ => false).filter(lot => lot.worth > 0)
  left = Set.of(creditable.flat_map(lot => LikeUnits.of(lot).and_its_line()))
  gone = gone_by(until, ledger)
  var open = OpenGoods {}

  items = waiting_items(loose, gone, until, ledger)
  notes =
    Set.of(items.filter(each => each.units > 0 and left.has(each.like)).map(each => each.note))
  for item in items {
    if notes.has(item.note) {
      open.listed.get_or_insert(item.like, 0) += item.before_its_day
    }
  }

  var last_gone = Map<Text, Date>()
  for each in gone { last_gone[each.like.line] = each.date }
  for each in loose {
    is_closed = each.named.any(line => last_gone.get(line) is some(date) and date >= each.note.date)
    if not is_closed and each.named.any(line => left.has(LikeUnits { line, kind: none })) {
      open.named.extend(each.named)
    }
  }

  open
}

// Each unit that's gone counts for one item: the earliest that names its kind, or else just its
// line.
fn waiting_items(loose: [ReadNote], gone: [Gone], until: Date, ledger: Ledger) -> List<Waiting> {
  kinds = kinds_shipped(ledger)
  var items = List<Waiting>(), queues = Map<LikeUnits, Deque<Int>>()
  for note, each in loose.sorted_by(each => each.note.date) {
    for item in each.note.items else [] {
      kind = copy kinds.get(LineRef { line: item.line, shipment: item.shipment })
      like = LikeUnits { line: item.line, kind }
      queues.get_or_insert(like, Deque()).push_back(items.size)
      units = Int(item.quantity)
      items.push(Waiting { note, date: each.note.date, like, before_its_day: units, units })
    }
  }

  for each in gone {
    var unmatched = each.units
    for like in each.like.and_its_line() {
      edit queue = queues.get(like) else continue
      while unmatched > 0 and not queue.is_empty() and items[queue[0]].date <= each.date {
        edit item = items[queue[0]]
        units = min(item.units, unmatched)
        unmatched -= units
        item.units -= units
        if each.date < until { item.before_its_day -= units }
        if item.units == 0 { _ = queue.pop_front() }
      }
    }
  }

  items
}

// The earliest come first.
fn gone_by(until: Date, ledger: Ledger) -> List<Gone> {
  var gone = List<Gone>()
  for account in ledger.accounts {
    for credit in account.credits {
      for line in credit.lines {
        kind = lots.kind_of(account.sale, account.sale.lines[line.sale_line - 1]) else continue
        gone.push(Gone { date: credit.date, like: LikeUnits.of(kind), units: line.quantity })
      }
    }
  }

  for repayment in ledger.repayments {
    for item in repayment.unshipped {
      like = LikeUnits { line: item.line, kind: none }
      gone.push(Gone { date: repayment.date, like, units: item.quantity })
    }
  }

  gone.filter(each => each.units > 0 and each.date <= until).sorted_by(each => each.date)
}

// A credit doesn't say which of several like units came back, so a note's shipment stands for them
// all.
fn kinds_shipped(ledger: Ledger) -> Map<LineRef, Lot> {
  var kinds = Map<LineRef, Lot>()
  for account in ledger.accounts {
    for line in account.sale.lines {
      kind = lots.kind_of(account.sale, line) else continue
      kinds[LineRef { line: kind.goods.line, shipment: account.sale.shipment }] = kind
    }
  }

  kinds
}

fn LikeUnits.of(lot: Lot) -> LikeUnits { LikeUnits { line: lot.goods.line, kind: lot.kind() } }

fn LikeUnits.and_its_line(self) -> List<LikeUnits> {
  if @kind is none { [self] } else { [self, LikeUnits { line: @line, kind: none }] }
}
