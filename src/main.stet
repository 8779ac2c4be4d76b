// taxdocs EXPORT
import cli
import io
import system
import ./orders

// Turns a shop's edited orders into final sales and credit documents.
data Options {
  export: cli.File,  // the shop's orders, as JSON
}

Options is cli.Cli { export as "EXPORT" }

data BadInput { message: Text }

fn run(options: Options) {
  source = io.read(options.export.path()) catch e { fail BadInput { message: "{e}" } }
  exported = orders.parse(source) catch e { fail BadInput { message: "{options.export}: {e}" } }
  for order in exported { Console.print("{order.id} {order.money_kept()}") }
}

fn main() -> u8 {
  options = cli.read<Options>("taxdocs") catch e { return cli.report(e) }
  run(options) catch e {
    return io.report(2, "taxdocs: {system.unquoted_line(e.message)}")
  }

  0
}
