// The rules that list a refund as `needs_note`, because its amount can't be trusted to say what it
// was for. Each returns the detail for unresolved.csv, or none if it doesn't apply.
import ./candidates { Candidate, Way }
import ./explanations
import ./ledger { Ledger }
import ./notes { Notes }
import ./orders { Order, Refund }
import ./puzzles { Puzzle }
import ./readings

// The rules that apply whatever would explain the refund. Its own `items` lift them all.
pub fn before_search(order: Order, puzzle: Puzzle, return_notes: Notes, ledger: Ledger) -> Text? {
  refund = puzzle.refund
  if return_notes.list_items_for(refund) { return none }
  is_whole_overpayment = puzzle.overpaid == refund.amount
  if is_whole_overpayment { return text_beside_overpayment(order, puzzle, ledger) }

  before_last_exchange(order, puzzle)
    else after_part_refund(order, refund, return_notes)
    else beside_rounding_up(order, return_notes, ledger)
    else text_beside_overpayment(order, puzzle, ledger)
}

// The rule that applies once this is known to be the refund's only explanation.
pub fn after_search(
  puzzle: Puzzle,
  all: [Candidate],
  way: Way,
  return_notes: Notes,
  ledger: Ledger,
) -> Text? {
  if not return_notes.rule_out(puzzle.refund, way.goods(all), ledger) { return none }
  "a loose note would rule out {readings.describe(puzzle, all, way, ledger)}"
}

// The export can't say what was overpaid or owed before the order's last exchange.
fn before_last_exchange(order: Order, puzzle: Puzzle) -> Text? {
  if puzzle.overpaid == 0 { return none }
  last = order.exchanges.max_by(exchange => exchange.date) else return none
  if puzzle.refund.date >= last.date { return none }
  "it's dated before exchange {last.id} and the order has a payment difference"
}

// Allowances and goodwill change what goods are worth.
fn after_part_refund(order: Order, refund: Refund, return_notes: Notes) -> Text? {
  earlier = order.refunds.first_where(each => {
    each.date < refund.date and each.amount > 0 and return_notes.have_reductions_for(each)
  }) else return none

  "it's dated after refund {earlier.id}, which has allowances or goodwill"
}

// So does rounding up. It's read from the credits, so that it's found whichever run did it. Only
// reductions could also have put a credit above its goods' worth.
fn beside_rounding_up(order: Order, return_notes: Notes, ledger: Ledger) -> Text? {
  above = Set.of(ledger.accounts.flat_map(account => account.credited_above_worth()))
  if above.is_empty() { return none }
  rounded = order.refunds.first_where(each => {
    above.has(:refund(each.id)) and not return_notes.have_reductions_for(each)
  }) else return none

  "refund {rounded.id} was rounded up"
}

// A text can't say whether the goods that it names came back or were cancelled.
fn text_beside_overpayment(order: Order, puzzle: Puzzle, ledger: Ledger) -> Text? {
  if not puzzle.clues.are_from_own_text() { return none }
  if not explanations.may_be_overpayment(order, puzzle, ledger) { return none }
  "its note names goods only in a text, and an overpayment could explain it"
}
