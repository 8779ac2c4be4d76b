// Lines that are cut after some of their units were refunded unshipped.
import ./books
import ./orders { Note, Order, Payment, Returned }
import ./shop { converted, day, line, one, paid_order, refund, tax_rates }
import ./stories/play_orders { Cents, Loose, Pick, Step, Steps, Story, played }
import ./written

// How many units to take off each line: those that were settled as cancelled, up to `most`.
fn cuts_of(story: Story, most: Int) -> Map<Text, Int> {
  cancelled = story.written().repaid.flat_map(each => each.unshipped)
  Map.of(story.order.lines, each => {
    shipped = story.order.shipments
      .flat_map(parcel => parcel.items)
      .sum(item => if item.line == each.id { Int(item.quantity) } else { 0 })
    needed = max(shipped + story.to_ship.count(((id, _)) => id == each.id), 1)
    (each.id, min(min(cancelled.count(id => id == each.id), each.quantity - needed), most))
  })
}

fn without_cut(step: Step) -> Step {
  if step is :cancel(pick, _, note) { :cancel(pick, false, note) } else { step }
}

// One set of books sees the lines as they were, and the other sees them cut.
test "cutting lines by units that were settled as cancelled changes nothing, then or later" (
  delivery: Cents,
  steps: Steps,
  picks: (Pick, Pick),
  note: Loose?,
  most: Pick,
  later: Steps,
) {
  cancels = [Step.cancel(picks.0, false, note), Step.cancel(picks.1, false, note)]
  var story = played(delivery, steps.map(step => without_cut(step)) + cancels)
  cuts = cuts_of(story, most + 1)
  var journal = copy story.journal
  for step in [Step.run] + later.first_items(8) {
    story.play(without_cut(step))
    story.run()
    var order = copy story.order, twin = books.read(journal)
    for edit each in order.lines { each.quantity -= cuts.get(each.id) else 0 }
    twin.post(order, tax_rates())
    journal = twin.journal
    expect twin.documents == story.documents
    expect twin.statements == books.read(story.journal).statements
  }
}

type Edit = refund_one | cut_one | add_one | run
type Edits = List<Edit> where it.size <= 20

// The shop cuts a unit that it has refunded if there is one, and otherwise leaves it overpaid.
test "however a line is refunded, cut and raised, what's listed is what's still to come" (
  edits: Edits,
) {
  var order = Order { ..paid_order([line("mug", 4, 12)]), more_to_ship: true }
  var journal = List<u8>(), to_come = 4, refunded_on_line = 0, overpaid = 0
  for change in edits {
    match change {
      :refund_one => if to_come > 1 and overpaid == 0 {
        refund(edit order, 2, 12)
        to_come -= 1
        refunded_on_line += 1
      }
      :cut_one => if refunded_on_line > 0 {
        order.lines[0].quantity -= 1
        refunded_on_line -= 1
      } else if to_come > 1 {
        order.lines[0].quantity -= 1
        to_come -= 1
        overpaid += 1200
      }
      :add_one => {
        order.lines[0].quantity += 1
        order.payments.push(Payment { amount: 12 })
        to_come += 1
      }
      :run => {}
    }

    var saved = books.read(journal)
    saved.post(order, tax_rates())
    journal = saved.journal
    listed = written.read(saved.documents, journal)
    expect listed.total_listed("not_shipped") == to_come * 1200
    expect listed.total_listed("payment_difference") == overpaid
  }
}

test "a note may still list the cancelled units that were cut from its line, but no more" {
  var order = paid_order([line("mug", 3, 12)])
  refund(edit order, 2, 24)
  order.return_notes = [Note { date: day(2), items: [Returned { line: "mug", quantity: 2 }] }]
  earlier = converted(order)
  order.lines[0].quantity = 1
  expect converted(order, earlier) succeeds
  order.return_notes[0].items = [Returned { line: "mug", quantity: 4 }]
  expect converted(order, earlier) fails orders.Held { .. }
}

test "a line that was all cancelled may be removed, though a note lists it" {
  var order = paid_order([line("mug", 1, 12), line("pen", 1, 3)])
  shop.ship(edit order, 2, [("mug", 1)])
  refund(edit order, 3, 3)
  order.return_notes = [Note { date: day(3), items: [one("pen")] }]
  earlier = converted(order)
  order.lines.truncate(1)
  refund(edit order, 5, 12)
  expect shop.credits_of(converted(order, earlier)) == ["R2 A-S1 DE: 1 mug 12.00 at 19"]
  expect converted(order) fails orders.Held { .. }
}

const old_journal = `{"type":"repayment","order":"A","refund":"R1","date":"2026-03-02",`
  + `"amount":12.00,"unshipped":[{"line":"mug","quantity":1}],"delivery":0.00}`
  + "\n"

test "books from before cuts were recorded open, and follow a line from their next run on" {
  var order = paid_order([line("mug", 3, 12)])
  refund(edit order, 2, 12)
  var saved = books.read(old_journal)
  for quantity in [3, 2] {
    order.lines[0].quantity = quantity
    saved.post(order, tax_rates())
    saved = books.read(saved.journal)
    expect saved.statements["A"].unresolved.map(each => each.amount) == [24]
  }
}

test "a journal that cuts units which weren't cancelled is refused" {
  cut = `{"type":"cut","order":"A","line":"mug","quantity":2,"units":1}` + "\n"
  expect books.read(old_journal + cut) succeeds
  (good, bad) = each((`"A"`, `"B"`), ("mug", "jug"), (":1", ":2"), (":1", ":-1"))
  expect books.read(old_journal + cut.replace(good, bad)) fails books.Damaged { line_number: 2, .. }
}
