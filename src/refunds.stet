// Works out what a bare refund was for.
import ./candidates { Candidate, Way }
import ./doubts { Doubt, Reason }
import ./ledger { Ledger }
import ./money { Money, Tolerance }
import ./notes { Clues, Notes }
import ./orders { Order, Refund }
import ./reductions { Reductions }
import ./search { Piece }
import ./unsold

const most_shown = 5
const limits = search.Limits { ways: most_shown + 1, steps: 5_000_000 }

// A refund, with what's known as it's tried.
data Puzzle {
  refund: Refund,
  reductions: Reductions,
  clues: Clues,
  overpaid: Money,       // negative if the customer has a debt
  return_fee: Money,     // the order's if notes limit the goods, and otherwise 0
  tolerance: Tolerance,  // the run's if the notes allow rounding, and otherwise 0
}

// If `is_complete`, there are no other ways.
data Found { ways: List<Way>, is_complete: Bool }

// What one search takes off its explanations or adds to them, and whether they may only have sold
// goods.
data Terms { fee: Money = 0, rounded_by: Money = 0, is_goods_only: Bool }

spec fn explains(way: Way, all: [Candidate], puzzle: Puzzle) -> Bool {
  is_exact(way, all, puzzle) or (is_near(way, all, puzzle) and not has_exact_way(all, puzzle))
}

spec fn has_exact_way(all: [Candidate], puzzle: Puzzle) -> Bool {
  any way: Way { is_exact(way, all, puzzle) }
}

// Whether it's some sold goods alone, whose worth is within the tolerance of the refund.
spec fn is_near(way: Way, all: [Candidate], puzzle: Puzzle) -> Bool {
  worth = puzzle.rest().units - way.rounded_by.units
  0 < way.rounded_by.units.abs() <= puzzle.tolerance.units
    and worth > 0
    and candidates.make_up(all, way.counts, worth)
    and has_only_goods(all, way.counts)
    and puzzle.clues.allow(all, way.counts)
    and way.fee == 0
    and candidates.can_bear(all, way.counts, way.fee)
}

spec fn is_exact(way: Way, all: [Candidate], puzzle: Puzzle) -> Bool {
  way.rounded_by == 0
    and candidates.add_up(all, way, puzzle.rest(), puzzle.overpaid)
    and puzzle.clues.allow(all, way.counts)
    and candidates.can_bear(all, way.counts, way.fee)
    and match puzzle.clues.fee {
      some(noted) => way.fee == noted
      none => way.fee == 0 or (way.fee == puzzle.return_fee and has_only_goods(all, way.counts))
    }
}

spec fn has_only_goods(all: [Candidate], counts: [Int]) -> Bool {
  every at, candidate in all { candidate.part is :goods(_) or counts.get(at) == 0 }
}

spec fn has_one_explanation(all: [Candidate], puzzle: Puzzle) -> Bool {
  any only: Way {
    every way: Way { explains(way, all, puzzle) == (way == only) }
  }
}

spec fn has_several_explanations(all: [Candidate], puzzle: Puzzle) -> Bool {
  any one: Way {
    any other: Way {
      one != other and explains(one, all, puzzle) and explains(other, all, puzzle)
    }
  }
}

spec fn is_above_its_goods(all: [Candidate], puzzle: Puzzle) -> Bool {
  any way: Way { explains(way, all, puzzle) and way.rounded_by > 0 }
}

// Documents the refund if it has exactly one explanation, or else says why not.
pub fn settle(
  order: Order,
  refund: Refund,
  return_notes: Notes,
  tolerance: Tolerance,
  edit ledger: Ledger,
) -> Doubt? {
  require refund.amount > 0
  proved require not ledger.is_settled(:refund(refund.id))
  spec given = puzzle_of(order, refund, return_notes, old ledger, tolerance)
  spec offered = candidates_for(order, given, old ledger)
  spec needs_note = why_obscure(order, given, return_notes, old ledger) is not none
    or (has_one_explanation(offered, given) and any way: Way {
      explains(way, offered, given)
        and return_notes.rule_out(refund, way.goods(offered), old ledger)
    })

  claim if result is not none { identical(ledger, old ledger) }
  claim ledger.only_adds(:refund(refund.id), old ledger)
  claim if result is none { ledger.is_settled(:refund(refund.id)) }
  claim if result is none { ledger.cents_for(:refund(refund.id)) == refund.amount.units }

  // It's documented only if it has exactly one explanation, and is otherwise given a true reason.
  // Reductions that don't fit, or could be on several sales or be an overpayment, have the same two
  // reasons, and so has a refund above its goods' worth that their sale lines can't bear.
  spec is_reduced = given.reductions.total() > 0
  claim match result?.reason {
    none => has_one_explanation(offered, given) and not needs_note
    some(:needs_note) => needs_note
    some(:no_explanation) => is_reduced
      or (not any way: Way { explains(way, offered, given) })
      or (has_one_explanation(offered, given) and is_above_its_goods(offered, given))
    some(:several_explanations) => is_reduced or has_several_explanations(offered, given)
    some(:too_many_combinations) => not explain(order, given, old ledger).1.is_complete
    some(:not_shipped | :payment_difference | :order_held | :waiting) => false
  }

  // Rounding never stands in for an exact explanation, or moves a credit further than the run
  // allows. With no tolerance, nothing is rounded.
  claim before candidates.document(all: among, way: chosen) {
    chosen.rounded_by == 0
      or (not has_exact_way(offered, given)
        and chosen.rounded_by.units.abs() <= tolerance.units
        and chosen.fee == 0
        and has_only_goods(among, chosen.counts)
        and candidates.make_up(among, chosen.counts, refund.amount.units - chosen.rounded_by.units))
  }

  puzzle = puzzle_of(order, refund, return_notes, ledger, tolerance)
  if why_obscure(order, puzzle, return_notes, ledger) is some(detail) {
    return Doubt { reason: :needs_note, details: [detail] }
  }

  if puzzle.reductions.misfit(refund, ledger) is some(doubt) { return doubt }
  (all, found) = explain(order, puzzle, ledger)
  if only_way(found) is some(way) {
    // This and the step below name the explanations that the last claim asks for.
    prove every other: Way { explains(other, offered, given) == (other == way) }
    if return_notes.rule_out(refund, way.goods(all), ledger) {
      detail = "a loose note would rule out {puzzle.describe(way, all, ledger)}"
      return Doubt { reason: :needs_note, details: [detail] }
    }

    return candidates.document(order, refund, puzzle.reductions, all, way, edit ledger)
  }

  prove if found.ways.size > 1 {
    found.ways[0] != found.ways[1]
      and explains(found.ways[0], all, puzzle)
      and explains(found.ways[1], all, puzzle)
  }

  var doubt = doubt_about(found, all, puzzle, ledger)
  if doubt.reason is :no_explanation and puzzle.clues.says_anything() {
    doubt.details = ruled_out(order, puzzle, ledger)
  }

  doubt
}

fn puzzle_of(
  order: Order,
  refund: Refund,
  return_notes: Notes,
  ledger: Ledger,
  tolerance: Tolerance,
) -> Puzzle {
  clues = return_notes.clues(order, refund, ledger)
  return_fee: Money = if clues.limit_goods() { order.return_fee } else { 0 }
  reductions = return_notes.reductions(refund)
  may_round = clues.limit_goods() and clues.fee is none and reductions.total() == 0
  Puzzle {
    refund,
    reductions,
    clues,
    overpaid: unsold.overpaid(order, ledger),
    return_fee,
    tolerance: if may_round { tolerance } else { 0 },
  }
}

// Says why only a note with items can tell what the refund was for.
fn why_obscure(order: Order, puzzle: Puzzle, return_notes: Notes, ledger: Ledger) -> Text? {
  if return_notes.list_items_for(puzzle.refund) { return none }
  if why_amount_is_obscure(order, puzzle, return_notes, ledger) is some(why) { return why }
  if puzzle.clues.are_from_own_text() and may_be_overpayment(order, puzzle, ledger) {
    return "its note names goods only in a text, and an overpayment could explain it"
  }

  none
}

// The export can't say what was overpaid or owed before the order's last exchange, and reductions
// and rounding up change what goods are worth.
fn why_amount_is_obscure(
  order: Order,
  puzzle: Puzzle,
  return_notes: Notes,
  ledger: Ledger,
) -> Text? {
  refund = puzzle.refund
  if puzzle.overpaid == refund.amount { return none }
  if puzzle.overpaid != 0
      and order.exchanges.max_by(exchange => exchange.date) is some(last)
      and refund.date < last.date {
    return "it's dated before exchange {last.id} and the order has a payment difference"
  }

  earlier = order.refunds.find_where(each => {
    each.date < refund.date and each.amount > 0 and return_notes.have_reductions_for(each)
  })

  if earlier is some(at) {
    return "it's dated after refund {order.refunds[at].id}, which has allowances or goodwill"
  }

  "refund {try first_rounded_up(order, return_notes, ledger)} was rounded up"
}

// This is read from the credits, so that it finds those of any run. Only reductions could also have
// put one above its goods' worth.
fn first_rounded_up(order: Order, return_notes: Notes, ledger: Ledger) -> Text? {
  above = Set.of(ledger.accounts.flat_map(account => account.credited_above_worth()))
  if above.is_empty() { return none }
  order.refunds.first_where(each => {
    above.has(:refund(each.id)) and not return_notes.have_reductions_for(each)
  })?.id
}

// Whether the overpayment could explain it, alone or with delivery, if no goods came back. A search
// that gives up hasn't ruled that out.
fn may_be_overpayment(order: Order, puzzle: Puzzle, ledger: Ledger) -> Bool {
  if puzzle.overpaid <= 0 { return false }
  clues = puzzle.clues.without_goods()
  deliveries = candidates_for(order, Puzzle { ..puzzle, clues }, ledger)
    .filter(each => { each.part is :delivery(_) | :unsold_delivery(_) })

  beyond = puzzle.rest() - min(puzzle.overpaid, puzzle.rest())
  found = ways_to(beyond, Terms { fee: clues.fee else 0, is_goods_only: false }, deliveries, clues)
  not found.ways.is_empty() or not found.is_complete
}

// The amount that the search has to explain.
fn Puzzle.rest(self) -> Money { @reductions.rest_of(@refund) }

fn Puzzle.describe(self, way: Way, all: [Candidate], ledger: Ledger) -> Text {
  candidates.describe(all, way, @refund, @reductions, ledger)
}

fn Puzzle.debt(self) -> Money {
  if @overpaid < 0 { money.zero - @overpaid } else { 0 }
}

fn candidates_for(order: Order, puzzle: Puzzle, ledger: Ledger) -> List<Candidate> {
  claim every candidate in result { candidate.is_payable(ledger) }
  claim are_priced(result)

  possible = candidates.for_refund(
    order,
    puzzle.refund.date,
    puzzle.rest(),
    puzzle.overpaid,
    ledger,
    line => { puzzle.clues.names_shipments(line) },
  )

  highest_fee = puzzle.clues.fee else puzzle.return_fee
  puzzle.clues.narrow(possible, puzzle.rest() + highest_fee + puzzle.debt(), ledger)
}

fn explain(order: Order, puzzle: Puzzle, ledger: Ledger) -> (List<Candidate>, Found) {
  claim identical(result.0, candidates_for(order, puzzle, ledger))
  claim result.1.ways.all_distinct(way => way)
  claim every way in result.1.ways { explains(way, result.0, puzzle) }
  claim if result.1.is_complete {
    every way: Way {
      if explains(way, result.0, puzzle) { result.1.ways.has(way) }
    }
  }

  all = candidates_for(order, puzzle, ledger)
  exact = exact_ways(all, puzzle)
  (all, if exact.is_complete and exact.ways.is_empty() { near_ways(all, puzzle) } else { exact })
}

fn exact_ways(all: [Candidate], puzzle: Puzzle) -> Found {
  proved require are_priced(all)
  claim result.ways.all_distinct(way => way)
  claim every way in result.ways { is_exact(way, all, puzzle) }
  claim if result.is_complete {
    every way: Way {
      if is_exact(way, all, puzzle) { result.ways.has(way) }
    }
  }

  var found = ways_on(Terms { fee: puzzle.clues.fee else 0, is_goods_only: false }, all, puzzle)
  if puzzle.clues.fee is none and puzzle.return_fee != 0 {
    found.add(ways_on(Terms { fee: puzzle.return_fee, is_goods_only: true }, all, puzzle))
  }

  found
}

// The nearest come first.
fn near_ways(all: [Candidate], puzzle: Puzzle) -> Found {
  proved require are_priced(all)
  claim result.ways.all_distinct(way => way)
  claim every way in result.ways { is_near(way, all, puzzle) }
  claim if result.is_complete {
    every way: Way {
      if is_near(way, all, puzzle) { result.ways.has(way) }
    }
  }

  var found = Found { ways: [], is_complete: true }
  for cents in 1..puzzle.tolerance.units + 1 {
    invariant every way in found.ways {
      is_near(way, all, puzzle) and way.rounded_by.units.abs() < cents
    }

    invariant every way: Way {
      if found.is_complete and is_near(way, all, puzzle) and way.rounded_by.units.abs() < cents {
        found.ways.has(way)
      }
    }

    found.add(ways_rounded_by(Money.units(-cents), all, puzzle))
    found.add(ways_rounded_by(Money.units(cents), all, puzzle))
  }

  found
}

fn ways_rounded_by(rounded_by: Money, all: [Candidate], puzzle: Puzzle) -> Found {
  proved require are_priced(all) and 0 < rounded_by.units.abs() <= puzzle.tolerance.units
  claim result.ways.all_distinct(way => way)
  claim every way in result.ways { is_near(way, all, puzzle) and way.rounded_by == rounded_by }
  claim if result.is_complete {
    every way: Way {
      if is_near(way, all, puzzle) and way.rounded_by == rounded_by { result.ways.has(way) }
    }
  }

  worth = puzzle.rest() - rounded_by
  if worth <= 0 { return Found { ways: [], is_complete: true } }
  ways_to(worth, Terms { rounded_by, is_goods_only: true }, all, puzzle.clues)
}

fn Found.add(edit self, more: Found) {
  @ways.extend(more.ways)
  @is_complete = @is_complete and more.is_complete
}

spec fn are_priced(all: [Candidate]) -> Bool {
  every candidate in all { candidate.unit_price > 0 and candidate.count > 0 }
}

spec fn meets(way: Way, terms: Terms, all: [Candidate], clues: Clues) -> Bool {
  way.fee == terms.fee
    and way.rounded_by == terms.rounded_by
    and clues.allow(all, way.counts)
    and candidates.can_bear(all, way.counts, way.fee)
    and (not terms.is_goods_only or has_only_goods(all, way.counts))
}

fn Terms.way(self, take counts: List<Int>) -> Way {
  Way { counts, fee: @fee, rounded_by: @rounded_by }
}

// The ways on those terms, with and without the debt.
fn ways_on(terms: Terms, all: [Candidate], puzzle: Puzzle) -> Found {
  proved require are_priced(all)
  claim result.ways.all_distinct(way => way)
  claim every way in result.ways {
    candidates.add_up(all, way, puzzle.rest(), puzzle.overpaid)
      and meets(way, terms, all, puzzle.clues)
  }

  claim if result.is_complete {
    every way: Way {
      if candidates.add_up(all, way, puzzle.rest(), puzzle.overpaid)
          and meets(way, terms, all, puzzle.clues) {
        result.ways.has(way)
      }
    }
  }

  amount = puzzle.rest() + terms.fee - terms.rounded_by
  var found = ways_to(amount, terms, all, puzzle.clues)
  if puzzle.debt() > 0 {
    found.add(ways_to(amount + puzzle.debt(), terms, all, puzzle.clues))
  }

  found
}

fn ways_to(amount: Money, terms: Terms, all: [Candidate], clues: Clues) -> Found {
  proved require are_priced(all)
  claim result.ways.all_distinct(way => way)
  claim every way in result.ways {
    candidates.make_up(all, way.counts, amount.units) and meets(way, terms, all, clues)
  }

  claim if result.is_complete {
    every way: Way {
      if candidates.make_up(all, way.counts, amount.units) and meets(way, terms, all, clues) {
        result.ways.has(way)
      }
    }
  }

  if amount == 0 {
    nothing = terms.way(List.filled(all.size, 0))
    prove every counts: List<Int> {
      if candidates.make_up(all, counts, 0) { counts == nothing.counts }
    }

    is_allowed =
      clues.allow(all, nothing.counts) and candidates.can_bear(all, nothing.counts, terms.fee)
    return Found { ways: if is_allowed { [nothing] } else { [] }, is_complete: true }
  }

  // What the terms leave out is priced out of reach, so that the search spends no steps on it.
  pieces = all.map(each => {
    is_left_out = terms.is_goods_only and each.part is not :goods(_)
    Piece {
      cents: if is_left_out { amount.units + 1 } else { each.unit_price.units },
      count: each.count,
    }
  })

  found = search.find(pieces, amount.units, limits, counts => {
    clues.allow(all, counts) and candidates.can_bear(all, counts, terms.fee)
  })

  prove every way: Way {
    if candidates.make_up(all, way.counts, amount.units) and meets(way, terms, all, clues) {
      search.is_way(pieces, way.counts, amount.units)
    }
  }

  prove every way: Way {
    if found.is_complete
        and candidates.make_up(all, way.counts, amount.units)
        and meets(way, terms, all, clues) {
      found.ways.has(way.counts)
    }
  }

  ways = found.ways.map(counts => terms.way(counts))
  prove every way: Way {
    if way == terms.way(way.counts) and found.ways.has(way.counts) { ways.has(way) }
  }

  Found { ways, is_complete: found.is_complete }
}

// What the prices alone would suggest, in case it's the note that's wrong.
fn ruled_out(order: Order, puzzle: Puzzle, ledger: Ledger) -> List<Text> {
  bare = Puzzle { ..puzzle, clues: notes.no_clues, return_fee: 0, tolerance: 0 }
  (all, found) = explain(order, bare, ledger)
  shown = found.ways.first_items(most_shown)
  shown.map(way => "the notes rule out {puzzle.describe(way, all, ledger)}")
}

// One way isn't enough if the search stopped early, since there may be another.
fn only_way(found: Found) -> Way? {
  claim (result is not none) == (found.is_complete and found.ways.size == 1)

  if found.is_complete and found.ways is [only] { only } else { none }
}

fn doubt_about(found: Found, all: [Candidate], puzzle: Puzzle, ledger: Ledger) -> Doubt {
  claim result.reason
    == if found.ways.size > 1 {
      Reason.several_explanations
    } else if found.is_complete {
      :no_explanation
    } else {
      :too_many_combinations
    }

  shown = found.ways.first_items(most_shown)
  var details = shown.map(way => puzzle.describe(way, all, ledger))
  if found.ways.size > most_shown {
    details.push("and more")
  } else if not found.is_complete {
    details.push("the search stopped before it had tried everything")
  }

  if found.ways.size > 1 { return Doubt { reason: :several_explanations, details } }
  Doubt {
    reason: if found.is_complete { :no_explanation } else { :too_many_combinations },
    details,
  }
}
