// Gathers what's known about a refund as it's tried.
import ./candidates { Candidate }
import ./ledger { Ledger }
import ./money { Money, Tolerance }
import ./notes { Clues, Notes }
import ./orders { Order, Refund }
import ./reductions { Reductions }
import ./unsold

pub data Puzzle {
  refund: Refund,
  reductions: Reductions,
  clues: Clues,
  overpaid: Money,       // negative if the customer has a debt
  return_fee: Money,     // the order's if notes limit the goods, and otherwise 0
  tolerance: Tolerance,  // the run's if the notes allow rounding, and otherwise 0
}

pub fn Puzzle.of(
  order: Order,
  refund: Refund,
  return_notes: Notes,
  ledger: Ledger,
  tolerance: Tolerance,
) -> Puzzle {
  clues = return_notes.clues(order, refund, ledger)
  return_fee: Money = if clues.limit_goods() { order.return_fee } else { 0 }
  reductions = return_notes.reductions(refund)
  may_round = clues.limit_goods() and clues.fee is none and reductions.total() == 0
  Puzzle {
    refund,
    reductions,
    clues,
    overpaid: unsold.overpaid(order, ledger),
    return_fee,
    tolerance: if may_round { tolerance } else { 0 },
  }
}

// The amount that the search has to explain.
pub fn Puzzle.rest(self) -> Money { @reductions.rest_of(@refund) }

pub fn Puzzle.debt(self) -> Money {
  if @overpaid < 0 { money.zero - @overpaid } else { 0 }
}

// What the refund could be paying back, as far as its notes allow.
pub fn Puzzle.candidates(self, order: Order, ledger: Ledger) -> List<Candidate> {
  claim every candidate in result { candidate.is_payable(ledger) }
  claim candidates.are_priced(result)

  possible = candidates.for_refund(order, @refund.date, @rest(), @overpaid, ledger, line => {
    @clues.names_shipments(line)
  })

  highest_fee = @clues.fee else @return_fee
  @clues.narrow(possible, @rest() + highest_fee + @debt(), ledger)
}
