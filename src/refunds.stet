// Works out what a bare refund was for.
import ./candidates { Candidate }
import ./doubts { Doubt }
import ./ledger { Ledger }
import ./notes { Clues, Notes }
import ./orders { Order, Refund }
import ./search { Found, Piece }

const most_shown = 5
const limits = search.Limits { ways: most_shown + 1, steps: 5_000_000 }

// Documents the refund if it has exactly one explanation, or else says why not.
pub fn settle(order: Order, refund: Refund, return_notes: Notes, edit ledger: Ledger) -> Doubt? {
  require refund.amount > 0
  proved require not ledger.is_settled(:refund(refund.id))
  claim if result is not none { identical(ledger, old ledger) }
  claim ledger.only_adds(:refund(refund.id), old ledger)
  claim if result is none { ledger.is_settled(:refund(refund.id)) }
  claim if result is none { ledger.cents_for(:refund(refund.id)) == refund.amount.units }

  clues = return_notes.clues(order, refund, ledger)
  (all, found) = explain(order, refund, clues, ledger)
  if only_way(found) is some(counts) {
    candidates.document(order, refund, all, counts, edit ledger)
    return none
  }

  var doubt = doubt_about(found, all, ledger)
  if doubt.reason is :no_explanation and clues.says_anything() {
    doubt.details = ruled_out(order, refund, ledger)
  }

  doubt
}

fn explain(order: Order, refund: Refund, clues: Clues, ledger: Ledger) -> (List<Candidate>, Found) {
  claim every candidate in result.0 { candidate.is_payable(ledger) }
  claim every way in result.1.ways { candidates.make_up(result.0, way, refund) }

  possible = candidates.for_refund(order, refund, ledger, line => clues.names_shipments(line))
  all = clues.narrow(possible, ledger)
  pieces = all.map(each => Piece { cents: each.unit_price.units, count: each.count })
  found = search.find(pieces, refund.amount.units, limits, counts => clues.allow(all, counts))
  (all, found)
}

// What the prices alone would suggest, in case it's the note that's wrong.
fn ruled_out(order: Order, refund: Refund, ledger: Ledger) -> List<Text> {
  (all, found) = explain(order, refund, notes.no_clues, ledger)
  shown = found.ways.first_items(most_shown)
  shown.map(way => "the notes rule out {candidates.describe(all, way, ledger)}")
}

// One way isn't enough if the search stopped early, since there may be another.
fn only_way(found: Found) -> List<Int>? {
  claim (result is not none) == (found.is_complete and found.ways.size == 1)

  if found.is_complete and found.ways is [only] { only } else { none }
}

fn doubt_about(found: Found, all: [Candidate], ledger: Ledger) -> Doubt {
  var details = found.ways.first_items(most_shown).map(way => candidates.describe(all, way, ledger))
  if found.ways.size > most_shown {
    details.push("and more")
  } else if not found.is_complete {
    details.push("the search stopped before it had tried everything")
  }

  if found.ways.size > 1 { return Doubt { reason: :several_explanations, details } }
  Doubt {
    reason: if found.is_complete { :no_explanation } else { :too_many_combinations },
    details,
  }
}
