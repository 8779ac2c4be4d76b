// Works out what a bare refund was for.
import ./candidates { Candidate }
import ./doubts { Doubt, Reason }
import ./ledger { Ledger }
import ./notes { Clues, Notes }
import ./orders { Order, Refund }
import ./search { Found, Piece }

const most_shown = 5
const limits = search.Limits { ways: most_shown + 1, steps: 5_000_000 }

spec fn explains(counts: [Int], all: [Candidate], refund: Refund, clues: Clues) -> Bool {
  candidates.make_up(all, counts, refund) and clues.allow(all, counts)
}

spec fn has_one_explanation(all: [Candidate], refund: Refund, clues: Clues) -> Bool {
  any only: List<Int> {
    every counts: List<Int> { explains(counts, all, refund, clues) == (counts == only) }
  }
}

spec fn has_several_explanations(all: [Candidate], refund: Refund, clues: Clues) -> Bool {
  any one: List<Int> {
    any other: List<Int> {
      one != other and explains(one, all, refund, clues) and explains(other, all, refund, clues)
    }
  }
}

// Documents the refund if it has exactly one explanation, or else says why not.
pub fn settle(order: Order, refund: Refund, return_notes: Notes, edit ledger: Ledger) -> Doubt? {
  require refund.amount > 0
  proved require not ledger.is_settled(:refund(refund.id))
  spec said = return_notes.clues(order, refund, old ledger)
  spec offered = candidates_for(order, refund, said, old ledger)
  claim if result is not none { identical(ledger, old ledger) }
  claim ledger.only_adds(:refund(refund.id), old ledger)
  claim if result is none { ledger.is_settled(:refund(refund.id)) }
  claim if result is none { ledger.cents_for(:refund(refund.id)) == refund.amount.units }

  // It's documented only if it has exactly one explanation, and is otherwise given a true reason.
  claim match result?.reason {
    none => has_one_explanation(offered, refund, said)
    some(:no_explanation) => not any counts: List<Int> { explains(counts, offered, refund, said) }
    some(:several_explanations) => has_several_explanations(offered, refund, said)
    some(:too_many_combinations) => not explain(order, refund, said, old ledger).1.is_complete
    some(:not_shipped | :payment_difference | :order_held) => false
  }

  clues = return_notes.clues(order, refund, ledger)
  (all, found) = explain(order, refund, clues, ledger)
  if only_way(found) is some(counts) {
    // This and the step below name the explanations that the last claim asks for.
    prove every other: List<Int> { explains(other, offered, refund, said) == (other == counts) }
    candidates.document(order, refund, all, counts, edit ledger)
    return none
  }

  prove if found.ways.size > 1 {
    found.ways[0] != found.ways[1]
      and explains(found.ways[0], all, refund, clues)
      and explains(found.ways[1], all, refund, clues)
  }

  var doubt = doubt_about(found, all, ledger)
  if doubt.reason is :no_explanation and clues.says_anything() {
    doubt.details = ruled_out(order, refund, ledger)
  }

  doubt
}

fn candidates_for(order: Order, refund: Refund, clues: Clues, ledger: Ledger) -> List<Candidate> {
  claim every candidate in result { candidate.is_payable(ledger) }

  possible = candidates.for_refund(order, refund, ledger, line => clues.names_shipments(line))
  clues.narrow(possible, refund.amount, ledger)
}

fn explain(order: Order, refund: Refund, clues: Clues, ledger: Ledger) -> (List<Candidate>, Found) {
  claim identical(result.0, candidates_for(order, refund, clues, ledger))
  claim result.1.ways.all_distinct(way => way)
  claim every way in result.1.ways { explains(way, result.0, refund, clues) }
  claim if result.1.is_complete {
    every way: List<Int> {
      if explains(way, result.0, refund, clues) { result.1.ways.has(way) }
    }
  }

  all = candidates_for(order, refund, clues, ledger)
  pieces = all.map(each => Piece { cents: each.unit_price.units, count: each.count })
  found = search.find(pieces, refund.amount.units, limits, counts => clues.allow(all, counts))
  (all, found)
}

// What the prices alone would suggest, in case it's the note that's wrong.
fn ruled_out(order: Order, refund: Refund, ledger: Ledger) -> List<Text> {
  (all, found) = explain(order, refund, notes.no_clues, ledger)
  shown = found.ways.first_items(most_shown)
  shown.map(way => "the notes rule out {candidates.describe(all, way, ledger)}")
}

// One way isn't enough if the search stopped early, since there may be another.
fn only_way(found: Found) -> List<Int>? {
  claim (result is not none) == (found.is_complete and found.ways.size == 1)

  if found.is_complete and found.ways is [only] { only } else { none }
}

fn doubt_about(found: Found, all: [Candidate], ledger: Ledger) -> Doubt {
  claim result.reason
    == if found.ways.size > 1 {
      Reason.several_explanations
    } else if found.is_complete {
      :no_explanation
    } else {
      :too_many_combinations
    }

  var details = found.ways.first_items(most_shown).map(way => candidates.describe(all, way, ledger))
  if found.ways.size > most_shown {
    details.push("and more")
  } else if not found.is_complete {
    details.push("the search stopped before it had tried everything")
  }

  if found.ways.size > 1 { return Doubt { reason: :several_explanations, details } }
  Doubt {
    reason: if found.is_complete { :no_explanation } else { :too_many_combinations },
    details,
  }
}
