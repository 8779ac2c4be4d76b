// The lists that people open in a spreadsheet.
import csv
import ./statements { Statement }

pub fn unresolved(statements: [Statement]) -> Text {
  var sheet = csv.Writer.for_people(',', line_ending: :lf)
  sheet.write_row(["order", "kind", "id", "date", "currency", "amount", "reason", "details"])
  for statement in statements {
    for each in statement.unresolved {
      (kind, id) = match each.cause {
        some(:refund(id)) => ("refund", id)
        some(:exchange(id)) => ("exchange", id)
        none => ("order", "")
      }

      date = if each.date is some(day) { "{day}" } else { "" }
      details = each.details.join(" | ")
      sheet.write_row([
        statement.order,
        kind,
        id,
        date,
        statement.currency,
        "{each.amount}",
        each.reason.name,
        details,
      ])
    }
  }

  sheet.take_text()
}

pub fn balances(statements: [Statement]) -> Text {
  var sheet = csv.Writer.for_people(',', line_ending: :lf)
  sheet.write_row(["order", "currency", "sales", "credits", "unresolved", "kept"])
  for each in statements {
    amounts = [each.sales, each.credits, each.unresolved_total(), each.kept]
    sheet.write_row([each.order, each.currency] + amounts.map(amount => "{amount}"))
  }

  sheet.take_text()
}
