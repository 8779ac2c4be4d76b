// Spells out a way to explain a refund, for the details in unresolved.csv.
import ./candidates { Candidate, Way }
import ./ledger { Ledger }
import ./money { Money }
import ./puzzles { Puzzle }
import ./reductions { Reductions }

pub fn describe(puzzle: Puzzle, all: [Candidate], way: Way, ledger: Ledger) -> Text {
  parts = things_in(all, way, ledger) + money_parts(way.overpayment(all), puzzle.reductions)
  parts.join(" + ") + adjustments(puzzle, all, way)
}

// The reading in which the allowances were already taken off the prices, which left them overpaid.
pub fn describe_as_overpayment(puzzle: Puzzle, all: [Candidate], way: Way, ledger: Ledger) -> Text {
  overpayment = way.overpayment(all) + puzzle.reductions.allowed()
  just_goodwill = Reductions { goodwill: puzzle.reductions.goodwill }
  parts = things_in(all, way, ledger) + money_parts(overpayment, just_goodwill)
  parts.join(" + ") + adjustments(puzzle, all, way)
}

// Its goods and deliveries, each with its amount.
fn things_in(all: [Candidate], way: Way, ledger: Ledger) -> List<Text> {
  var things = List<Text>()
  for at, candidate in all {
    count = way.counts[at]
    if count == 0 { continue }
    what = match candidate.part {
      :goods(lot) => "{count} x {lot.describe(ledger)}"
      :delivery(account) => {
        sale = ledger.accounts[account].sale
        shipment = sale.shipment else panic("other delivery counts as unsold")
        "delivery of shipment {shipment} ({sale.number})"
      }
      :unshipped(line) => "{count} x {line.sku} (line {line.id}, not shipped)"
      :unsold_delivery(_) => "delivery that was on no sale that day"
      :overpayment => continue
    }

    things.push("{what} {candidate.unit_price * count}")
  }

  things
}

fn money_parts(overpayment: Money, reductions: Reductions) -> List<Text> {
  var parts = reductions.describe()
  if overpayment > 0 { parts.insert(0, "overpayment {overpayment}") }
  parts
}

// What's taken off the sum of its parts or added to it.
fn adjustments(puzzle: Puzzle, all: [Candidate], way: Way) -> Text {
  var text = ""
  if way.fee > 0 { text.add(" - fee {way.fee}") }
  if way.rounded_by > 0 { text.add(" + rounding {way.rounded_by}") }
  if way.rounded_by < 0 { text.add(" - rounding {way.rounded_by.abs()}") }
  debt = way.debt_taken_off(all, puzzle.rest())
  if debt > 0 { text.add(" - debt {debt}") }
  text
}
