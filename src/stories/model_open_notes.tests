// Compares credits with a slow model of which loose notes are open for a refund. It works from
// README.md's words and the written books.
import ../money { Money }
import ../orders { Note, Refund, Returned }
import ../written { Row, Written }
import ./play_orders { Cents, Detail, Loose, Noting, Pick, Product, Step, Steps, Story, played }
import ./play_part_refunds { Fee }

// A text stands for one unit of each line that it names.
fn goods_of(note: Note) -> List<Returned> {
  note.items else note.text.split_text(" and ")
    .filter(id => id != "")
    .map(id => { Returned { line: id, quantity: 1 } })
}

// The sale lines of those goods, and of any that are just like them.
fn rows_of(item: Returned, books: Written) -> List<Row> {
  named = books.sold.filter(row => {
    row.line == item.line and (item.shipment is none or item.shipment == row.source)
  })

  books.sold.filter(row => named.any(each => each.label() == row.label()))
}

// How many such units other refunds and exchanges took, from the note's day to this refund's.
fn units_gone(item: Returned, note: Note, refund: Refund, story: Story, books: Written) -> Int {
  credits = rows_of(item, books).flat_map(row => books.credits_against(row))
  credited = credits.filter(row => row.source != refund.id and note.date <= row.date <= refund.date)
  cancelled = books.repaid.filter(each => {
    item.shipment is none and story.order.refunds.any(other => {
      other.id == each.refund and other != refund and note.date <= other.date <= refund.date
    })
  })

  credited.sum(row => row.quantity)
    + cancelled.sum(each => each.unshipped.count(id => id == item.line))
}

// This leaves out the refund's own credits. A unit may have gone to any of the `rivals` first, so
// with none a note is surely open, and with all the loose notes it may be.
fn is_open(note: Note, rivals: [Note], refund: Refund, story: Story, books: Written) -> Bool {
  if note.refund is not none or note.date > refund.date { return false }
  unused = goods_of(note).filter(item => {
    listed = rivals.filter(each => each.refund is none).flat_map(each => each.items else [])
    wanted = listed.sum(each => if each.line == item.line { Int(each.quantity) } else { 0 })
    most = if note.items is none { 1 } else { max(wanted, Int(item.quantity)) }
    most > units_gone(item, note, refund, story, books)
  })

  (note.items is not none or unused == goods_of(note)) and unused.any(item => {
    rows_of(item, books).any(row => {
      row.date <= refund.date
        and (books.worths(row).any(cents => cents > 0)
          or books.credits_against(row).any(credit => credit.source == refund.id))
    })
  })
}

// Whether a note may be open, and what really came back is more than those that surely are have
// left.
pub fn is_beyond_open_notes(refund: Refund, story: Story, books: Written) -> Bool {
  notes = story.order.return_notes
  open = notes.filter(note => is_open(note, [], refund, story, books))
  returned = story.truth_of(refund.id).filter(label => not label.starts_with("delivery"))
  notes.any(note => is_open(note, notes, refund, story, books)) and returned.any(label => {
    open.all(note => goods_of(note).all(item => {
      left = item.quantity - units_gone(item, note, refund, story, books)
      not rows_of(item, books).any(row => row.label() == label)
        or (note.items is not none and left < returned.count(other => other.starts_with(item.line)))
    }))
  })
}

// The shop may refund the price of any product, as if it had kept back a fee.
data Return {
  unit: Pick,
  detail: Detail?,
  price_of: Product?,
  is_same_day: Bool,
  has_idle_note: Bool,
}

type Returns = List<Return> where it.size <= 4

fn play_return(edit story: Story, plan: Return) {
  if story.held.is_empty() { return }
  story.play(:set_clock_stopped(plan.is_same_day))
  noting: Noting = if plan.detail is some(detail) {
    :loose(Loose { detail, is_late: false })
  } else {
    :no_note
  }

  story.play(:give_back(plan.unit, none, noting))
  edit refund = story.order.refunds[story.order.refunds.size - 1]
  if plan.price_of is some(product) { refund.amount = Money.units(product.cents) }
  idle = Note { date: refund.date, refund: refund.id, text: "Paid back by card" }
  if plan.has_idle_note { story.order.return_notes.push(idle) }
}

// One run sees all of the returns. Notes only close as it goes, so those that are open after it
// were open when a refund was tried, and those that were closed before it were closed.
test "a refund with open loose notes is credited only for their goods" (
  delivery: Cents,
  return_fee: Fee,
  steps: Steps,
  returns: Returns,
) {
  var story = played(delivery, steps.first_items(12) + [Step.set_clock_stopped(false), Step.run])
  story.order.return_fee = Money.units(return_fee.cents)
  (before, refunds_before) = (story.written(), story.order.refunds.size)
  for plan in returns { play_return(edit story, plan) }
  story.run()

  (books, notes) = (story.written(), story.order.return_notes)
  for refund in story.order.refunds[refunds_before..] {
    if not notes.any(note => is_open(note, [], refund, story, books)) { continue }
    open = notes.filter(note => is_open(note, notes, refund, story, before))
    for row in books.sold.filter(each => each.line != "delivery") {
      taken = books.credits_against(row).filter(credit => credit.source == refund.id)
      noted = open.sum(note => goods_of(note).sum(item => {
        if not rows_of(item, books).has(row) { return 0 }
        if note.items is none { row.quantity } else { Int(item.quantity) }
      }))

      expect taken.sum(credit => credit.quantity) <= noted
    }
  }
}
