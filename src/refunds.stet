// Works out what a bare refund was for.
import ./candidates { Candidate }
import ./doubts { Doubt }
import ./ledger { Ledger }
import ./orders { Order, Refund }
import ./search { Found, Piece }

const most_shown = 5
const limits = search.Limits { ways: most_shown + 1, steps: 5_000_000 }

// Documents the refund if it has exactly one explanation, or else says why not.
pub fn settle(order: Order, refund: Refund, edit ledger: Ledger) -> Doubt? {
  require refund.amount > 0
  claim if result is not none { identical(ledger, old ledger) }

  all = candidates.for_refund(order, refund, ledger)
  found = explain(refund, all)
  counts = only_way(found) else return doubt_about(found, all, ledger)
  candidates.document(order, refund, all, counts, edit ledger)
  none
}

fn explain(refund: Refund, all: [Candidate]) -> Found {
  pieces = all.map(each => Piece { cents: each.unit_price.units, count: each.count })
  search.find(pieces, refund.amount.units, limits, _ => true)
}

// One way isn't enough if the search stopped early, since there may be another.
fn only_way(found: Found) -> List<Int>? {
  claim (result is not none) == (found.is_complete and found.ways.size == 1)

  if found.is_complete and found.ways is [only] { only } else { none }
}

fn doubt_about(found: Found, all: [Candidate], ledger: Ledger) -> Doubt {
  var details = found.ways.first_items(most_shown).map(way => candidates.describe(all, way, ledger))
  if found.ways.size > most_shown {
    details.push("and more")
  } else if not found.is_complete {
    details.push("the search stopped before it had tried everything")
  }

  if found.ways.size > 1 { return Doubt { reason: :several_explanations, details } }
  Doubt {
    reason: if found.is_complete { :no_explanation } else { :too_many_combinations },
    details,
  }
}
