// A loose note names no refund, so nothing says for sure when it has had one. It may have been
// written after its credit, or belong to something that left none. So a refund asks two questions
// of the loose notes up to its date, and each errs on the side of issuing no credit:
//
// - Do they *decide* its goods? That can break a tie and so cause a credit. It takes a note that
//   surely hasn't been used up. See deciding_notes.stet.
// - Which are *open*? Those only stop a credit for other goods, so a note stays open even when it's
//   set aside and can't decide. See open_notes.stet.
//
// Both start from `units_gone`, and differ in what they count:
//
//                                 | To decide                        | To be open
//   Units that were credited      | use it up, whatever their date   | close it if they're from its
//                                 |                                  | day to the refund's
//   Units that were cancelled     | set their line's notes aside     | count like credited ones
//   An item's shipment            | is just that shipment, unless    | stands for all like units
//                                 | like units were credited         |
//   Units that are worth nothing  | keep their goods from deciding   | are left out
//   A refund or exchange in doubt | may set it aside                 | makes no difference
//   A repaid overpayment          | may set it aside                 | makes no difference
part of notes

fn Notes.loose_until(self, date: Date) -> List<ReadNote> {
  @all.filter(each => each.note.refund is none and each.note.date <= date)
}

// Units of a line that no other refund can be for.
data Gone {
  date: Date,
  line: Str,
  units: Int,
  credited_on: Sold?,  // none if they were cancelled
}

data Sold { sale: read Sale, line: read SaleLine }

// Money that was credited without units uses up no note, so it isn't here.
fn units_gone(ledger: Ledger) -> List<Gone> {
  var gone = List<Gone>()
  for account in ledger.accounts {
    for credit in account.credits {
      for line in credit.lines {
        goods = line.goods else continue
        if line.quantity == 0 { continue }
        credited_on = Sold { sale: account.sale, line: account.sale.lines[line.sale_line - 1] }
        gone.push(Gone { date: credit.date, line: goods.line, units: line.quantity, credited_on })
      }
    }
  }

  for repayment in ledger.repayments {
    for item in repayment.unshipped {
      gone.push(Gone {
        date: repayment.date,
        line: item.line,
        units: item.quantity,
        credited_on: none,
      })
    }
  }

  gone
}
