// What an order's return notes say about each of its refunds.
part loose_notes, deciding_notes, open_notes

import time { Date }
import ./candidates { Candidate }
import ./documents { Cause, Sale, SaleLine }
import ./ledger { Ledger }
import ./lots { Lot }
import ./money { Money }
import ./orders { Id, LineRef, Note, Order, Refund, Returned }
import ./reductions { Reductions }
import ./wording

// A note, with the lines that its text names. The text is only read if it has no list of items.
data ReadNote { note: Note, named: List<Text> }

pub type Notes {
  all: List<ReadNote>,
  reduced: Map<Text, Reductions>,  // by refund, for those that have any
}

// Which sold goods a refund may cover.
type Goods =
  | any
  | one_or_more_of(List<Text>)
  | between(least: Map<LineRef, Int>, most: Map<LineRef, Int>)

pub type Clues {
  goods: Goods,
  delivery_of: List<Id>?,
  pub readonly fee: Money?,  // just what was taken off, if the notes say
}

pub const no_clues = Clues { goods: :any, delivery_of: none, fee: none }

const unlimited = Int.max_value()

pub fn Notes.of(order: Order) -> Notes {
  var notes = Notes { all: [], reduced: Map() }
  for given in order.return_notes {
    var note = copy given
    if note.refund is some(id) and note.has_reductions() {
      notes.reduced.get_or_insert(id, Reductions {}).add(note)
      if note.items is none { note.items = [] }
    }

    named = if note.items is none { wording.named_lines(note.text, order.lines) } else { [] }
    notes.all.push(ReadNote { note, named })
  }

  notes
}

pub fn Notes.reductions(self, refund: Refund) -> Reductions {
  @reduced.get(refund.id) else Reductions {}
}

pub fn Notes.have_reductions_for(self, refund: Refund) -> Bool { @reduced.has(refund.id) }

// A note with reductions has items, which are none if it doesn't give them.
pub fn Notes.list_items_for(self, refund: Refund) -> Bool {
  @all.any(each => each.note.refund == refund.id and each.note.items is not none)
}

// The notes that name a refund come first. Otherwise it's the loose notes up to its date.
pub fn Notes.clues(self, order: Order, refund: Refund, ledger: Ledger) -> Clues {
  tied = @all.filter(each => each.note.refund == refund.id)
  deliveries = tied.filter_map(each => each.note.delivery_of)
  delivery_of = if deliveries.is_empty() { none } else { some(deliveries.flat_map(ids => ids)) }

  named = tied.flat_map(each => each.named)
  goods = if @list_items_for(refund) {
    listed_goods(items_of(tied), order, ledger)
  } else if not named.is_empty() {
    Goods.one_or_more_of(named)
  } else {
    @deciding_goods(order, refund, ledger)
  }

  fees = tied.filter_map(each => each.note.fee)
  fee: Money? = if fees.is_empty() { none } else { fees.sum() }
  Clues { goods, delivery_of, fee }
}

// A refund covers just these items, apart from any that may count as free. The order's price only
// counts for a line that was never sold at a price, since it may have been overwritten.
fn listed_goods(items: [Returned], order: Order, ledger: Ledger) -> Goods {
  var gifts = Set.of(order.lines.filter(line => line.unit_price == 0).map(line => line.id))
  var free = List<Returned>()
  for account in ledger.accounts {
    for at, line in account.sale.lines {
      id = (line.goods else continue).line
      if line.unit_price > 0 { _ = gifts.swap_remove(id) }
      quantity = account.free_units(at)
      if quantity > 0 {
        free.push(Returned { line: id, quantity, shipment: account.sale.shipment })
      }
    }
  }

  most = totals(items.filter(item => not gifts.has(item.line)))
  var least = copy most
  for item in free {
    for shipment in [none, item.shipment] {
      if edit least.get(LineRef { line: item.line, shipment }) is some(count) {
        count -= item.quantity
      }
    }
  }

  :between(least, most)
}

fn items_of(notes: [ReadNote]) -> List<Returned> { notes.flat_map(each => each.note.items else []) }

// A line's shipments are told apart only if every item for that line names one.
fn totals(items: [Returned]) -> Map<LineRef, Int> {
  unplaced = Set.of(items.filter(item => item.shipment is none).map(item => item.line))
  var counts = Map<LineRef, Int>()
  for item in items {
    shipment: Text? = if unplaced.has(item.line) { none } else { item.shipment }
    counts.get_or_insert(LineRef { line: item.line, shipment }, 0) += item.quantity
  }

  counts
}

pub fn Clues.says_anything(self) -> Bool { self != no_clues }

pub fn Clues.limit_goods(self) -> Bool { @goods is not :any }

// Whether the refund's own notes name goods, but only in a text.
pub fn Clues.are_from_own_text(self) -> Bool { @goods is :one_or_more_of(_) }

// What they'd be after another note, with no items.
pub fn Clues.without_goods(self) -> Clues { Clues { ..self, goods: :between(Map(), Map()) } }

// Whether the notes say which shipments this line came back from.
pub fn Clues.names_shipments(self, line: Str) -> Bool {
  match @goods {
    :between(_, most) => most.any((goods, _) => goods.line == line and goods.shipment is not none)
    :any | :one_or_more_of(_) => false
  }
}

// Leaves out what the notes rule out, if an explanation's things come to at most `amount`.
pub fn Clues.narrow(self, all: [Candidate], amount: Money, ledger: Ledger) -> List<Candidate> {
  claim if every candidate in all { candidate.is_payable(ledger) } {
    every candidate in result { candidate.is_payable(ledger) }
  }

  allowed = capped(all, candidate => @most_of(candidate, ledger))

  // The rest has to fit in what the noted things leave, or the search would spend its steps on it.
  spare = amount - @least_cost(allowed)
  capped(allowed, candidate => {
    if @may_require(candidate) { unlimited } else { spare.units / candidate.unit_price.units }
  })
}

fn capped(all: [Candidate], most: fn(Candidate) -> Int) -> List<Candidate> {
  all.filter_map(candidate => {
    count = min(candidate.count, most(candidate))
    if count > 0 { Candidate { ..candidate, count } } else { none }
  })
}

// Whether this may be one of the things that the notes say a refund has to cover.
fn Clues.may_require(self, candidate: Candidate) -> Bool {
  candidate.part is :goods(_) or (candidate.part is :delivery(_) and @delivery_of is not none)
}

// The least that those things come to, among the allowed candidates.
fn Clues.least_cost(self, allowed: [Candidate]) -> Money {
  var needed = if @goods is :between(least, _) { copy least } else { Map<LineRef, Int>() }
  var cost = money.zero
  for candidate in allowed.filter(each => @may_require(each)).sorted_by(each => each.unit_price) {
    :goods(lot) = candidate.part else {
      cost += candidate.unit_price
      continue
    }

    edit count = needed.get(LineRef { line: lot.goods.line, shipment: lot.shipment }) else continue
    taken = count.clamp(0, candidate.count)
    count -= taken
    cost += candidate.unit_price * taken
  }

  cost
}

fn Clues.most_of(self, candidate: Candidate, ledger: Ledger) -> Int {
  if candidate.part is :delivery(account) and @delivery_of is some(shipments) {
    return if shipments.any(id => id == ledger.accounts[account].sale.shipment) { 1 } else { 0 }
  }

  match @goods {
    :any => unlimited
    :one_or_more_of(lines) => {
      if candidate.line() is some(line) and not lines.has(line) { 0 } else { unlimited }
    }
    :between(_, most) => {
      :goods(lot) = candidate.part else return unlimited
      most.get(LineRef { line: lot.goods.line, shipment: lot.shipment }) else 0
    }
  }
}

// Whether the notes agree with a refund of `counts` of each of the narrowed candidates.
pub fn Clues.allow(self, narrowed: [Candidate], counts: [Int]) -> Bool {
  var chosen = Map<LineRef, Int>(), has_goods = false, deliveries = 0
  for at, candidate in narrowed {
    if counts[at] == 0 { continue }
    if candidate.line() is not none { has_goods = true }
    if candidate.part is :delivery(_) { deliveries += 1 }
    if candidate.part is :goods(lot) {
      chosen.get_or_insert(
        LineRef { line: lot.goods.line, shipment: lot.shipment },
        0,
      ) += counts[at]
    }
  }

  if @delivery_of is some(shipments) and deliveries != Set.of(shipments).size { return false }
  match @goods {
    :any => true
    :one_or_more_of(_) => has_goods
    :between(least, most) => {
      least.all((goods, count) => count <= (chosen.get(goods) else 0))
        and chosen.all((goods, count) => count <= (most.get(goods) else 0))
    }
  }
}
