// Works out what a bare refund was for.
import ./candidates { Candidate }
import ./doubts { Doubt, Reason }
import ./ledger { Ledger }
import ./money { Money }
import ./notes { Clues, Notes }
import ./orders { Exchange, Order, Refund }
import ./search { Found, Piece }
import ./unsold

const most_shown = 5
const limits = search.Limits { ways: most_shown + 1, steps: 5_000_000 }

// A refund, with what's known as it's tried. `overpaid` is negative if the customer has a debt.
data Puzzle { refund: Refund, clues: Clues, overpaid: Money }

spec fn explains(counts: [Int], all: [Candidate], puzzle: Puzzle) -> Bool {
  candidates.add_up(all, counts, puzzle.refund, puzzle.overpaid) and puzzle.clues.allow(all, counts)
}

spec fn has_one_explanation(all: [Candidate], puzzle: Puzzle) -> Bool {
  any only: List<Int> {
    every counts: List<Int> { explains(counts, all, puzzle) == (counts == only) }
  }
}

spec fn has_several_explanations(all: [Candidate], puzzle: Puzzle) -> Bool {
  any one: List<Int> {
    any other: List<Int> {
      one != other and explains(one, all, puzzle) and explains(other, all, puzzle)
    }
  }
}

// Documents the refund if it has exactly one explanation, or else says why not.
pub fn settle(order: Order, refund: Refund, return_notes: Notes, edit ledger: Ledger) -> Doubt? {
  require refund.amount > 0
  proved require not ledger.is_settled(:refund(refund.id))
  spec said = return_notes.clues(order, refund, old ledger)
  spec given = Puzzle { refund, clues: said, overpaid: unsold.overpaid(order, old ledger) }
  spec offered = candidates_for(order, given, old ledger)
  spec needs_note = obscuring_exchange(order, given) is not none
    or (has_one_explanation(offered, given) and is_disputed(order, given, return_notes, old ledger))
  claim if result is not none { identical(ledger, old ledger) }
  claim ledger.only_adds(:refund(refund.id), old ledger)
  claim if result is none { ledger.is_settled(:refund(refund.id)) }
  claim if result is none { ledger.cents_for(:refund(refund.id)) == refund.amount.units }

  // It's documented only if it has exactly one explanation, and is otherwise given a true reason.
  claim match result?.reason {
    none => has_one_explanation(offered, given) and not needs_note
    some(:needs_note) => needs_note
    some(:no_explanation) => not any counts: List<Int> { explains(counts, offered, given) }
    some(:several_explanations) => has_several_explanations(offered, given)
    some(:too_many_combinations) => not explain(order, given, old ledger).1.is_complete
    some(:not_shipped | :payment_difference | :order_held) => false
  }

  clues = return_notes.clues(order, refund, ledger)
  puzzle = Puzzle { refund, clues, overpaid: unsold.overpaid(order, ledger) }
  if obscuring_exchange(order, puzzle) is some(exchange) {
    detail = "it's dated before exchange {exchange.id} and the order has a payment difference"
    return Doubt { reason: :needs_note, details: [detail] }
  }

  (all, found) = explain(order, puzzle, ledger)
  if only_way(found) is some(counts) {
    // This and the step below name the explanations that the last claim asks for.
    prove every other: List<Int> { explains(other, offered, given) == (other == counts) }
    if is_disputed(order, puzzle, return_notes, ledger) {
      detail = "a loose note would rule out {candidates.describe(all, counts, refund, ledger)}"
      return Doubt { reason: :needs_note, details: [detail] }
    }

    candidates.document(order, refund, all, counts, edit ledger)
    return none
  }

  prove if found.ways.size > 1 {
    found.ways[0] != found.ways[1]
      and explains(found.ways[0], all, puzzle)
      and explains(found.ways[1], all, puzzle)
  }

  var doubt = doubt_about(found, all, refund, ledger)
  if doubt.reason is :no_explanation and clues.says_anything() {
    doubt.details = ruled_out(order, puzzle, ledger)
  }

  doubt
}

// The export can't say what was overpaid or owed before the order's last exchange. Returns that
// exchange if it leaves this refund's amount with no sure meaning.
fn obscuring_exchange(order: Order, puzzle: Puzzle) -> read Exchange? {
  refund = puzzle.refund
  if puzzle.overpaid == 0 or puzzle.overpaid == refund.amount { return none }
  if order.return_notes.any(note => note.refund == refund.id and note.items is not none) {
    return none
  }

  last = try order.exchanges.max_by(exchange => exchange.date)
  if refund.date < last.date { last } else { none }
}

// Whether the loose notes that only earlier refunds set aside would leave it no explanation.
fn is_disputed(order: Order, puzzle: Puzzle, return_notes: Notes, ledger: Ledger) -> Bool {
  clues = return_notes.overlooking_earlier(puzzle.clues, order, puzzle.refund, ledger)
  clues != puzzle.clues and explain(order, Puzzle { ..puzzle, clues }, ledger).1.ways.is_empty()
}

// The refund before any debt was taken off it.
fn Puzzle.with_debt(self) -> Money {
  if @overpaid < 0 { @refund.amount - @overpaid } else { @refund.amount }
}

fn candidates_for(order: Order, puzzle: Puzzle, ledger: Ledger) -> List<Candidate> {
  claim every candidate in result { candidate.is_payable(ledger) }

  possible = candidates.for_refund(order, puzzle.refund, puzzle.overpaid, ledger, line => {
    puzzle.clues.names_shipments(line)
  })

  puzzle.clues.narrow(possible, puzzle.with_debt(), ledger)
}

fn explain(order: Order, puzzle: Puzzle, ledger: Ledger) -> (List<Candidate>, Found) {
  claim identical(result.0, candidates_for(order, puzzle, ledger))
  claim result.1.ways.all_distinct(way => way)
  claim every way in result.1.ways { explains(way, result.0, puzzle) }
  claim if result.1.is_complete {
    every way: List<Int> {
      if explains(way, result.0, puzzle) { result.1.ways.has(way) }
    }
  }

  all = candidates_for(order, puzzle, ledger)
  var found = ways_to(puzzle.refund.amount, all, puzzle.clues)
  if puzzle.overpaid < 0 {
    less_debt = ways_to(puzzle.with_debt(), all, puzzle.clues)
    found.ways.extend(less_debt.ways)
    found.is_complete = found.is_complete and less_debt.is_complete
  }

  (all, found)
}

fn ways_to(amount: Money, all: [Candidate], clues: Clues) -> Found {
  claim result.ways.all_distinct(way => way)
  claim every way in result.ways {
    candidates.make_up(all, way, amount.units) and clues.allow(all, way)
  }

  claim if result.is_complete {
    every way: List<Int> {
      if candidates.make_up(all, way, amount.units) and clues.allow(all, way) {
        result.ways.has(way)
      }
    }
  }

  pieces = all.map(each => Piece { cents: each.unit_price.units, count: each.count })
  search.find(pieces, amount.units, limits, counts => clues.allow(all, counts))
}

// What the prices alone would suggest, in case it's the note that's wrong.
fn ruled_out(order: Order, puzzle: Puzzle, ledger: Ledger) -> List<Text> {
  (all, found) = explain(order, Puzzle { ..puzzle, clues: notes.no_clues }, ledger)
  shown = found.ways.first_items(most_shown)
  shown.map(way => "the notes rule out {candidates.describe(all, way, puzzle.refund, ledger)}")
}

// One way isn't enough if the search stopped early, since there may be another.
fn only_way(found: Found) -> List<Int>? {
  claim (result is not none) == (found.is_complete and found.ways.size == 1)

  if found.is_complete and found.ways is [only] { only } else { none }
}

fn doubt_about(found: Found, all: [Candidate], refund: Refund, ledger: Ledger) -> Doubt {
  claim result.reason
    == if found.ways.size > 1 {
      Reason.several_explanations
    } else if found.is_complete {
      :no_explanation
    } else {
      :too_many_combinations
    }

  shown = found.ways.first_items(most_shown)
  var details = shown.map(way => candidates.describe(all, way, refund, ledger))
  if found.ways.size > most_shown {
    details.push("and more")
  } else if not found.is_complete {
    details.push("the search stopped before it had tried everything")
  }

  if found.ways.size > 1 { return Doubt { reason: :several_explanations, details } }
  Doubt {
    reason: if found.is_complete { :no_explanation } else { :too_many_combinations },
    details,
  }
}
