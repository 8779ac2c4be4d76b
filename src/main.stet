// taxdocs EXPORT --rates FILE --books FOLDER [--rounding AMOUNT]
import cli
import io
import system
import ./books { Books }
import ./folder
import ./money { Money, Tolerance }
import ./orders
import ./rates

// Turns a shop's edited orders into final sales and credit documents. Exits with 0 if everything
// is documented, 1 if some amounts are unresolved, 2 for bad input and 3 if the books can't be
// used.
data Options {
  export: cli.File,             // the shop's orders, as JSON
  rates: cli.File,              // the tax rates, as CSV
  books: cli.File,              // the folder for the documents; use the same one each time
  tolerance: ToleranceOption?,  // how far a refund may be from its noted goods, up to 0.05
}

Options is cli.Cli {
  export as "EXPORT",
  rates as "--rates FILE",
  books as "--books FOLDER",
  tolerance as "--rounding AMOUNT"
}

// A Decimal would also be read from "0.020" and "1e-2".
data ToleranceOption { amount: Tolerance }

ToleranceOption is Shown {
  fn text(self) -> Text { "{@amount}" }
}

ToleranceOption is FromText {
  misfit = "must be 0 to 0.05, with at most two decimals"

  fn read(text: Str) -> ToleranceOption? {
    (_, decimals) = text.cut('.')
    is_plain = text.bytes.all(byte => byte is '0'..='9' | '.') and (decimals else "").size <= 2
    if is_plain {
      ToleranceOption { amount: try Tolerance.of(try Money.read(text)) }
    } else {
      none
    }
  }
}

type Failure = bad_input(Text) | bad_books(Text)

fn run(options: Options) -> Books {
  source = io.read(options.export.path()) catch e { fail Failure.bad_input("{e}") }
  exported = orders.parse(source) catch e { fail Failure.bad_input("{options.export}: {e}") }
  table_text = io.read_text(options.rates.path()) catch e { fail Failure.bad_input("{e}") }
  tax_rates = rates.parse(table_text) catch e { fail Failure.bad_input("{options.rates}: {e}") }

  check_not_output(options.export.path(), options.books.path())
  check_not_output(options.rates.path(), options.books.path())
  folder.update(options.books.path(), (edit current) => {
    for order in exported {
      current.post(order, tax_rates, options.tolerance?.amount else 0)
    }
  }) catch e {
    fail Failure.bad_books("{e}")
  }
}

fn check_not_output(input: Path, books_folder: Path) {
  is_output = folder.would_overwrite(books_folder, input) catch e { fail Failure.bad_books("{e}") }
  if is_output {
    fail Failure.bad_input("an input is one of the files in the books' folder")
  }
}

fn report_error(exit_code: u8, message: Str) -> u8 {
  io.report(exit_code, "taxdocs: {system.unquoted_line(message)}")
}

fn main() -> u8 {
  options = cli.read<Options>("taxdocs") catch e { return cli.report(e) }
  saved = run(options) catch failure {
    return match failure {
      :bad_input(message) => report_error(2, message)
      :bad_books(message) => report_error(3, message)
    }
  }

  sales = saved.new_sales.with_noun("new sale", "new sales")
  credits = saved.new_credits.with_noun("new credit", "new credits")
  unresolved = saved.statements.map((_, each) => each.unresolved.size).sum()
  Console.print(
    "{sales}, {credits}, {unresolved.with_noun("unresolved amount", "unresolved amounts")}"
  )
  if unresolved > 0 { 1 } else { 0 }
}
