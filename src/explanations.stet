// Says what counts as an explanation of a refund, and searches for them.
import ./candidates { Candidate, Way, are_priced }
import ./ledger { Ledger }
import ./money { Money }
import ./notes { Clues }
import ./orders { Order }
import ./puzzles { Puzzle }
import ./search { Piece }

pub const most_shown = 5
const limits = search.Limits { ways: most_shown + 1, steps: 5_000_000 }

// If `is_complete`, there are no other ways.
pub data Found { ways: List<Way>, is_complete: Bool }

// What one search takes off its explanations or adds to them, and whether they may only have sold
// goods.
data Terms { fee: Money = 0, rounded_by: Money = 0, is_goods_only: Bool }

pub spec fn explains(way: Way, all: [Candidate], puzzle: Puzzle) -> Bool {
  is_exact(way, all, puzzle) or (is_near(way, all, puzzle) and not has_exact_way(all, puzzle))
}

pub spec fn has_exact_way(all: [Candidate], puzzle: Puzzle) -> Bool {
  any way: Way { is_exact(way, all, puzzle) }
}

// Whether it's some sold goods alone, whose worth is within the tolerance of the refund.
spec fn is_near(way: Way, all: [Candidate], puzzle: Puzzle) -> Bool {
  worth = puzzle.rest().units - way.rounded_by.units
  0 < way.rounded_by.units.abs() <= puzzle.tolerance.units
    and worth > 0
    and candidates.make_up(all, way.counts, worth)
    and has_only_goods(all, way.counts)
    and puzzle.clues.allow(all, way.counts)
    and way.fee == 0
    and candidates.can_bear(all, way.counts, way.fee)
}

spec fn is_exact(way: Way, all: [Candidate], puzzle: Puzzle) -> Bool {
  way.rounded_by == 0
    and candidates.add_up(all, way, puzzle.rest(), puzzle.overpaid)
    and puzzle.clues.allow(all, way.counts)
    and candidates.can_bear(all, way.counts, way.fee)
    and match puzzle.clues.fee {
      some(noted) => way.fee == noted
      none => way.fee == 0 or (way.fee == puzzle.return_fee and has_only_goods(all, way.counts))
    }
}

pub spec fn has_only_goods(all: [Candidate], counts: [Int]) -> Bool {
  every at, candidate in all { candidate.part is :goods(_) or counts.get(at) == 0 }
}

pub spec fn has_one_explanation(all: [Candidate], puzzle: Puzzle) -> Bool {
  any only: Way {
    every way: Way { explains(way, all, puzzle) == (way == only) }
  }
}

pub spec fn has_several_explanations(all: [Candidate], puzzle: Puzzle) -> Bool {
  any one: Way {
    any other: Way {
      one != other and explains(one, all, puzzle) and explains(other, all, puzzle)
    }
  }
}

pub spec fn is_above_its_goods(all: [Candidate], puzzle: Puzzle) -> Bool {
  any way: Way { explains(way, all, puzzle) and way.rounded_by > 0 }
}

// Returns the refund's candidates, and the ways to make it up from them. Rounding is only tried if
// there's surely no exact way.
pub fn explain(order: Order, puzzle: Puzzle, ledger: Ledger) -> (List<Candidate>, Found) {
  claim identical(result.0, puzzle.candidates(order, ledger))
  claim result.1.ways.all_distinct(way => way)
  claim every way in result.1.ways { explains(way, result.0, puzzle) }
  claim if result.1.is_complete {
    every way: Way {
      if explains(way, result.0, puzzle) { result.1.ways.has(way) }
    }
  }

  all = puzzle.candidates(order, ledger)
  exact = exact_ways(all, puzzle)
  (all, if exact.is_complete and exact.ways.is_empty() { near_ways(all, puzzle) } else { exact })
}

// One way isn't enough if the search stopped early, since there may be another.
pub fn only_way(found: Found) -> Way? {
  claim (result is not none) == (found.is_complete and found.ways.size == 1)

  if found.is_complete and found.ways is [only] { only } else { none }
}

// Whether the overpayment could explain it, alone or with delivery, if no goods came back. A search
// that gives up hasn't ruled that out.
pub fn may_be_overpayment(order: Order, puzzle: Puzzle, ledger: Ledger) -> Bool {
  if puzzle.overpaid <= 0 { return false }
  clues = puzzle.clues.without_goods()
  deliveries = Puzzle { ..puzzle, clues }.candidates(order, ledger)
    .filter(each => { each.part is :delivery(_) | :unsold_delivery(_) })

  beyond = puzzle.rest() - min(puzzle.overpaid, puzzle.rest())
  found = ways_to(beyond, Terms { fee: clues.fee else 0, is_goods_only: false }, deliveries, clues)
  not found.ways.is_empty() or not found.is_complete
}

fn exact_ways(all: [Candidate], puzzle: Puzzle) -> Found {
  proved require are_priced(all)
  claim result.ways.all_distinct(way => way)
  claim every way in result.ways { is_exact(way, all, puzzle) }
  claim if result.is_complete {
    every way: Way {
      if is_exact(way, all, puzzle) { result.ways.has(way) }
    }
  }

  var found = ways_on(Terms { fee: puzzle.clues.fee else 0, is_goods_only: false }, all, puzzle)
  if puzzle.clues.fee is none and puzzle.return_fee != 0 {
    found.add(ways_on(Terms { fee: puzzle.return_fee, is_goods_only: true }, all, puzzle))
  }

  found
}

// The nearest come first.
fn near_ways(all: [Candidate], puzzle: Puzzle) -> Found {
  proved require are_priced(all)
  claim result.ways.all_distinct(way => way)
  claim every way in result.ways { is_near(way, all, puzzle) }
  claim if result.is_complete {
    every way: Way {
      if is_near(way, all, puzzle) { result.ways.has(way) }
    }
  }

  var found = Found { ways: [], is_complete: true }
  for cents in 1..puzzle.tolerance.units + 1 {
    invariant every way in found.ways {
      is_near(way, all, puzzle) and way.rounded_by.units.abs() < cents
    }

    invariant every way: Way {
      if found.is_complete and is_near(way, all, puzzle) and way.rounded_by.units.abs() < cents {
        found.ways.has(way)
      }
    }

    found.add(ways_rounded_by(Money.units(-cents), all, puzzle))
    found.add(ways_rounded_by(Money.units(cents), all, puzzle))
  }

  found
}

fn ways_rounded_by(rounded_by: Money, all: [Candidate], puzzle: Puzzle) -> Found {
  proved require are_priced(all) and 0 < rounded_by.units.abs() <= puzzle.tolerance.units
  claim result.ways.all_distinct(way => way)
  claim every way in result.ways { is_near(way, all, puzzle) and way.rounded_by == rounded_by }
  claim if result.is_complete {
    every way: Way {
      if is_near(way, all, puzzle) and way.rounded_by == rounded_by { result.ways.has(way) }
    }
  }

  worth = puzzle.rest() - rounded_by
  if worth <= 0 { return Found { ways: [], is_complete: true } }
  ways_to(worth, Terms { rounded_by, is_goods_only: true }, all, puzzle.clues)
}

fn Found.add(edit self, more: Found) {
  @ways.extend(more.ways)
  @is_complete = @is_complete and more.is_complete
}

spec fn meets(way: Way, terms: Terms, all: [Candidate], clues: Clues) -> Bool {
  way.fee == terms.fee
    and way.rounded_by == terms.rounded_by
    and clues.allow(all, way.counts)
    and candidates.can_bear(all, way.counts, way.fee)
    and (not terms.is_goods_only or has_only_goods(all, way.counts))
}

fn Terms.way(self, take counts: List<Int>) -> Way {
  Way { counts, fee: @fee, rounded_by: @rounded_by }
}

// The ways on those terms, with and without the debt.
fn ways_on(terms: Terms, all: [Candidate], puzzle: Puzzle) -> Found {
  proved require are_priced(all)
  claim result.ways.all_distinct(way => way)
  claim every way in result.ways {
    candidates.add_up(all, way, puzzle.rest(), puzzle.overpaid)
      and meets(way, terms, all, puzzle.clues)
  }

  claim if result.is_complete {
    every way: Way {
      if candidates.add_up(all, way, puzzle.rest(), puzzle.overpaid)
          and meets(way, terms, all, puzzle.clues) {
        result.ways.has(way)
      }
    }
  }

  amount = puzzle.rest() + terms.fee - terms.rounded_by
  var found = ways_to(amount, terms, all, puzzle.clues)
  if puzzle.debt() > 0 {
    found.add(ways_to(amount + puzzle.debt(), terms, all, puzzle.clues))
  }

  found
}

fn ways_to(amount: Money, terms: Terms, all: [Candidate], clues: Clues) -> Found {
  proved require are_priced(all)
  claim result.ways.all_distinct(way => way)
  claim every way in result.ways {
    candidates.make_up(all, way.counts, amount.units) and meets(way, terms, all, clues)
  }

  claim if result.is_complete {
    every way: Way {
      if candidates.make_up(all, way.counts, amount.units) and meets(way, terms, all, clues) {
        result.ways.has(way)
      }
    }
  }

  if amount == 0 {
    nothing = terms.way(List.filled(all.size, 0))
    prove every counts: List<Int> {
      if candidates.make_up(all, counts, 0) { counts == nothing.counts }
    }

    is_allowed =
      clues.allow(all, nothing.counts) and candidates.can_bear(all, nothing.counts, terms.fee)
    return Found { ways: if is_allowed { [nothing] } else { [] }, is_complete: true }
  }

  // What the terms leave out is priced out of reach, so that the search spends no steps on it.
  pieces = all.map(each => {
    is_left_out = terms.is_goods_only and each.part is not :goods(_)
    Piece {
      cents: if is_left_out { amount.units + 1 } else { each.unit_price.units },
      count: each.count,
    }
  })

  found = search.find(pieces, amount.units, limits, counts => {
    clues.allow(all, counts) and candidates.can_bear(all, counts, terms.fee)
  })

  prove every way: Way {
    if candidates.make_up(all, way.counts, amount.units) and meets(way, terms, all, clues) {
      search.is_way(pieces, way.counts, amount.units)
    }
  }

  prove every way: Way {
    if found.is_complete
        and candidates.make_up(all, way.counts, amount.units)
        and meets(way, terms, all, clues) {
      found.ways.has(way.counts)
    }
  }

  ways = found.ways.map(counts => terms.way(counts))
  prove every way: Way {
    if way == terms.way(way.counts) and found.ways.has(way.counts) { ways.has(way) }
  }

  Found { ways, is_complete: found.is_complete }
}
