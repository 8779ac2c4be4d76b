// What an order's return notes say about each of its refunds.
import ./candidates { Candidate }
import ./ledger { Ledger }
import ./orders { Id, Note, Order, Refund, Returned }
import ./wording

// A note, with the lines that its text names. The text is only read if it has no list of items.
data ReadNote { note: Note, named: List<Text> }
pub type Notes { all: List<ReadNote> }

// A line's units in one shipment, or in all of them.
data Subject { line: Text, shipment: Text? }

// Which sold goods a refund may cover.
type Goods =
  | any
  | exactly(Map<Subject, Int>)
  | one_or_more_of(List<Text>)
  | at_most(Map<Subject, Int>)

pub type Clues { goods: Goods, delivery_of: List<Id>? }

pub const no_clues = Clues { goods: :any, delivery_of: none }

const unlimited = Int.max_value()

pub fn Notes.of(order: Order) -> Notes {
  all = order.return_notes.map(note => {
    named = if note.items is none { wording.named_lines(note.text, order.lines) } else { [] }
    ReadNote { note, named }
  })

  Notes { all }
}

// The notes that name a refund come first. Otherwise it's the loose notes up to its date.
pub fn Notes.clues(self, order: Order, refund: Refund, ledger: Ledger) -> Clues {
  tied = @all.filter(each => each.note.refund == refund.id)
  deliveries = tied.filter_map(each => each.note.delivery_of)
  delivery_of = if deliveries.is_empty() { none } else { some(deliveries.flat_map(ids => ids)) }

  named = tied.flat_map(each => each.named)
  goods = if tied.any(each => each.note.items is not none) {
    is_free = Map.of(order.lines, line => (line.id, line.unit_price == 0))
    Goods.exactly(totals(items_of(tied).filter(item => is_free.get(item.line) == false)))
  } else if not named.is_empty() {
    Goods.one_or_more_of(named)
  } else {
    loose = @all.filter(each => each.note.refund is none and each.note.date <= refund.date)
    waiting = still_waiting(loose, refund, ledger)
    if waiting.is_empty() { Goods.any } else { Goods.at_most(waiting) }
  }

  Clues { goods, delivery_of }
}

fn items_of(notes: [ReadNote]) -> List<Returned> { notes.flat_map(each => each.note.items else []) }

// A line's shipments are told apart only if every item for that line names one.
fn totals(items: [Returned]) -> Map<Subject, Int> {
  unplaced = Set.of(items.filter(item => item.shipment is none).map(item => item.line))
  var counts = Map<Subject, Int>()
  for item in items {
    shipment: Text? = if unplaced.has(item.line) { none } else { item.shipment }
    counts.get_or_insert(Subject { line: item.line, shipment }, 0) += item.quantity
  }

  counts
}

// Returns the goods that loose notes say came back, and that no credit has covered. A text gives no
// quantity, so it's used up by the first credit for anything that it names.
fn still_waiting(loose: [ReadNote], refund: Refund, ledger: Ledger) -> Map<Subject, Int> {
  var credited = Map<Subject, Int>(), creditable = Set<Subject>()
  for account in ledger.accounts {
    for at, line in account.sale.lines {
      goods = line.goods else continue
      left = account.units_left[at]
      for shipment in [none, some(account.sale.shipment)] {
        subject = Subject { line: goods.line, shipment }
        if left < line.quantity { credited.get_or_insert(subject, 0) += line.quantity - left }
        if left > 0 and line.unit_price > 0 and account.sale.date <= refund.date {
          _ = creditable.add(subject)
        }
      }
    }
  }

  var waiting = totals(items_of(loose))
  for subject, count in credited {
    if edit waiting.get(subject) is some(noted) { noted -= count }
  }

  itemized = Set.of(items_of(loose).map(item => item.line))
  for each in loose {
    if each.named.any(line => credited.has(Subject { line, shipment: none })) { continue }
    for line in each.named.filter(line => not itemized.has(line)) {
      waiting[Subject { line, shipment: none }] = unlimited
    }
  }

  waiting.retain((subject, count) => count > 0 and creditable.has(subject))
  waiting
}

pub fn Clues.says_anything(self) -> Bool { self != no_clues }

// Whether the notes say which shipments this line came back from.
pub fn Clues.names_shipments(self, line: Str) -> Bool {
  match @goods {
    :exactly(counts) | :at_most(counts) => {
      counts.any((subject, _) => subject.line == line and subject.shipment is not none)
    }
    :any | :one_or_more_of(_) => false
  }
}

// Leaves out what the notes rule out.
pub fn Clues.narrow(self, all: [Candidate], ledger: Ledger) -> List<Candidate> {
  all.filter_map(candidate => {
    count = min(candidate.count, @most_of(candidate, ledger))
    if count > 0 { Candidate { ..candidate, count } } else { none }
  })
}

fn Clues.most_of(self, candidate: Candidate, ledger: Ledger) -> Int {
  if candidate.part is :delivery(account) and @delivery_of is some(shipments) {
    return if shipments.any(id => id == ledger.accounts[account].sale.shipment) { 1 } else { 0 }
  }

  match @goods {
    :any => unlimited
    :one_or_more_of(lines) => {
      if candidate.line() is some(line) and not lines.has(line) { 0 } else { unlimited }
    }
    :exactly(counts) | :at_most(counts) => {
      :goods(lot) = candidate.part else return unlimited
      counts.get(Subject { line: lot.goods.line, shipment: lot.shipment }) else 0
    }
  }
}

// Whether the notes agree with a refund of `counts` of each of the narrowed candidates.
pub fn Clues.allow(self, narrowed: [Candidate], counts: [Int]) -> Bool {
  var chosen = Map<Subject, Int>(), has_goods = false, deliveries = 0
  for at, candidate in narrowed {
    if counts[at] == 0 { continue }
    if candidate.line() is not none { has_goods = true }
    if candidate.part is :delivery(_) { deliveries += 1 }
    if candidate.part is :goods(lot) {
      chosen.get_or_insert(
        Subject { line: lot.goods.line, shipment: lot.shipment },
        0,
      ) += counts[at]
    }
  }

  if @delivery_of is some(shipments) and deliveries != Set.of(shipments).size { return false }
  match @goods {
    :any => true
    :exactly(noted) => chosen == noted
    :one_or_more_of(_) => has_goods
    :at_most(noted) =>
      chosen.all((subject, count) => noted.get(subject) is some(most) and count <= most)
  }
}
