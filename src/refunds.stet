// Decides whether a refund is documented or listed.
import ./candidates { Candidate, Way }
import ./documents { Cause }
import ./doubts { Doubt, Reason }
import ./explanations {
  Found, explain, explains, has_exact_way, has_one_explanation, has_only_goods,
  has_several_explanations, is_above_its_goods, most_shown, only_way,
}
import ./ledger { Ledger }
import ./money { Money, Tolerance }
import ./needs_note
import ./notes { Notes }
import ./orders { Order, Refund }
import ./puzzles { Puzzle }
import ./readings { describe, describe_as_overpayment }
import ./settlements { Settlement }

// Documents the refund if it has exactly one explanation, or else says why not. Every reason to
// list a refund is here, and the first that applies is given. `doubts` are those of this pass so
// far.
pub fn settle(
  order: Order,
  refund: Refund,
  return_notes: Notes,
  tolerance: Tolerance,
  doubts: Map<Cause, Doubt>,
  edit ledger: Ledger,
) -> Doubt? {
  require refund.amount > 0
  proved require not ledger.is_settled(:refund(refund.id))
  spec given = Puzzle.of(order, refund, return_notes, old ledger, tolerance)
  spec offered = given.candidates(order, old ledger)
  spec is_note_needed = needs_note.before_search(order, given, return_notes, old ledger) is not none
    or (has_one_explanation(offered, given) and any way: Way {
      explains(way, offered, given)
        and return_notes.rule_out(refund, way.goods(offered), old ledger)
    })

  claim if result is not none { identical(ledger, old ledger) }
  claim ledger.only_adds(:refund(refund.id), old ledger)
  claim if result is none { ledger.is_settled(:refund(refund.id)) }
  claim if result is none { ledger.cents_for(:refund(refund.id)) == refund.amount.units }

  // It's documented only if it has exactly one explanation, and is otherwise given a true reason.
  // Reductions that don't fit, or could be on several sales or be an overpayment, have the same two
  // reasons, and so has a refund above its goods' worth that their sale lines can't bear.
  spec is_reduced = given.reductions.total() > 0
  claim match result?.reason {
    none => has_one_explanation(offered, given) and not is_note_needed
    some(:needs_note) => is_note_needed
    some(:no_explanation) => is_reduced
      or (not any way: Way { explains(way, offered, given) })
      or (has_one_explanation(offered, given) and is_above_its_goods(offered, given))
    some(:several_explanations) => is_reduced or has_several_explanations(offered, given)
    some(:too_many_combinations) => not explain(order, given, old ledger).1.is_complete
    some(:waiting) =>
      return_notes.have_reductions_for(refund) and awaited(order, refund, doubts) is not none
    some(:not_shipped | :payment_difference | :order_held) => false
  }

  // Rounding never stands in for an exact explanation, or moves a credit further than the run
  // allows. With no tolerance, nothing is rounded.
  claim before Settlement.of(all: among, way: chosen) {
    chosen.rounded_by == 0
      or (not has_exact_way(offered, given)
        and chosen.rounded_by.units.abs() <= tolerance.units
        and chosen.fee == 0
        and has_only_goods(among, chosen.counts)
        and candidates.make_up(among, chosen.counts, refund.amount.units - chosen.rounded_by.units))
  }

  if return_notes.have_reductions_for(refund) and awaited(order, refund, doubts) is some(other) {
    return listed(:waiting, "{other} is in doubt")
  }

  puzzle = Puzzle.of(order, refund, return_notes, ledger, tolerance)
  if needs_note.before_search(order, puzzle, return_notes, ledger) is some(why) {
    return listed(:needs_note, why)
  }

  if puzzle.reductions.why_too_large(refund, ledger) is some(why) {
    return listed(:no_explanation, why)
  }

  (all, found) = explain(order, puzzle, ledger)
  way = only_way(found) else {
    // This and the step below name the explanations that the claims ask for.
    prove if found.ways.size > 1 {
      found.ways[0] != found.ways[1]
        and explains(found.ways[0], all, puzzle)
        and explains(found.ways[1], all, puzzle)
    }

    var doubt = doubt_about(found, all, puzzle, ledger)
    if doubt.reason is :no_explanation and puzzle.clues.says_anything() {
      doubt.details = ruled_out(order, puzzle, ledger)
    }

    return doubt
  }

  prove every other: Way { explains(other, offered, given) == (other == way) }
  if needs_note.after_search(puzzle, all, way, return_notes, ledger) is some(why) {
    return listed(:needs_note, why)
  }

  var settlement = Settlement.of(order, puzzle, all, way, ledger)
  if way.rounded_by > 0 and settlement.shortfall(ledger) is some(why) {
    return listed(:no_explanation, "{describe(puzzle, all, way, ledger)} {why}")
  }

  reduced = puzzle.reductions.deductions(refund, settlement.deductions, ledger) catch misfit {
    return match misfit {
      :too_large(why) => listed(:no_explanation, why)
      :unclear(details) => Doubt { reason: :several_explanations, details }
    }
  }

  if may_repeat_price_cut(puzzle, all, way) {
    details = [
      describe(puzzle, all, way, ledger),
      describe_as_overpayment(puzzle, all, way, ledger),
    ]

    return Doubt { reason: :several_explanations, details }
  }

  settlement.deductions.append(reduced)
  settlements.record(settlement, refund, edit ledger)
  none
}

fn listed(reason: Reason, take detail: Text) -> Doubt { Doubt { reason, details: [detail] } }

// Names an exchange or a refund in doubt that's dated no later than this one. It may yet take the
// goods that this one's reductions would come from.
fn awaited(order: Order, refund: Refund, doubts: Map<Cause, Doubt>) -> Text? {
  for each in order.exchanges {
    if each.date <= refund.date and doubts.has(:exchange(each.id)) { return "exchange {each.id}" }
  }

  for each in order.refunds {
    if each.date <= refund.date and doubts.has(:refund(each.id)) { return "refund {each.id}" }
  }

  none
}

// A price that was overwritten before any run saw it leaves its cut as an overpayment. If that much
// would still be overpaid, the allowances may be for the same cut.
fn may_repeat_price_cut(puzzle: Puzzle, all: [Candidate], way: Way) -> Bool {
  allowed = puzzle.reductions.allowed()
  allowed > 0 and puzzle.overpaid - way.overpayment(all) >= allowed
}

// The reason for a refund whose search didn't end with just one way.
fn doubt_about(found: Found, all: [Candidate], puzzle: Puzzle, ledger: Ledger) -> Doubt {
  claim result.reason
    == if found.ways.size > 1 {
      Reason.several_explanations
    } else if found.is_complete {
      :no_explanation
    } else {
      :too_many_combinations
    }

  shown = found.ways.first_items(most_shown)
  var details = shown.map(way => describe(puzzle, all, way, ledger))
  if found.ways.size > most_shown {
    details.push("and more")
  } else if not found.is_complete {
    details.push("the search stopped before it had tried everything")
  }

  if found.ways.size > 1 { return Doubt { reason: :several_explanations, details } }
  Doubt {
    reason: if found.is_complete { :no_explanation } else { :too_many_combinations },
    details,
  }
}

// What the prices alone would suggest, in case it's the note that's wrong.
fn ruled_out(order: Order, puzzle: Puzzle, ledger: Ledger) -> List<Text> {
  bare = Puzzle { ..puzzle, clues: notes.no_clues, return_fee: 0, tolerance: 0 }
  (all, found) = explain(order, bare, ledger)
  shown = found.ways.first_items(most_shown)
  shown.map(way => "the notes rule out {describe(puzzle, all, way, ledger)}")
}
