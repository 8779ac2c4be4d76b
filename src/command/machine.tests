// Runs the real main on a simulated machine, for main.tests and the tests in this folder.
import json
import server/scenarios { CommandResult, read_file, run_command, write_file }
import ../main
import ../orders { Export, Order }
import ../written

pub const example: [u8] = embed "../../examples/orders.json"
pub const example_rates: [u8] = embed "../../examples/rates.csv"

pub const first_run = "orders.json --rates rates.csv --books books"
pub const later_run = "later.json --rates rates.csv --books books"

// Order 1003 alone, with a note for its first refund and the second one reversed.
fn later_export() -> Text {
  text = example.utf8_lossy()
  start = text.find_bytes(`"id": "1003"`) else panic("the example has that order")
  note = `"return_notes": [{"date": "2026-03-20", "refund": "R1", "text": "atlas"}], "payments"`
  `{"orders": [{`
    + text[start..].replace(`"payments"`, note).replace("5.00", "0").replace("FR", "DE")
}

// Runs the scene on a machine that has the example, two later exports and the rates.
pub fn with_tool(scene: fn()) {
  later = later_export()
  files: [(Str, [u8])] = [
    ("orders.json", example),
    ("later.json", later),
    ("empty.json", `{"orders": []}`),
    ("rates.csv", example_rates),
  ]

  scenarios.run(main.main, autostart: false, files: files, scene)
}

pub fn text_of(path: Str) -> Text { read_file(path) else panic("{path} is missing") }

pub fn refusal(exit_code: u8, message: Str) -> CommandResult {
  CommandResult { exit_code, stderr: "taxdocs: {message}\n" }
}

// These run the command on an export, and return its exit code and summary.
pub fn run_on(order: Order, options: Str = "") -> Text { run_on_all([order], options) }

pub fn run_on_all(take all: List<Order>, options: Str = "") -> Text {
  write_file("order.json", json.encode(Export { orders: all }))
  ran = run_command("order.json --rates rates.csv --books books {options}")
  "{ran.exit_code}: {ran.stdout.trim()}"
}

// The rows of unresolved.csv, without its header or its quotes.
pub fn unresolved_rows() -> List<Text> {
  text_of("books/unresolved.csv").replace(`"`, "").lines()[1..].map(row => "{row}")
}

// Each credit line's document, date, country, goods, quantity, and its gross and tax in cents.
pub fn credit_rows() -> List<Text> {
  written.read(text_of("books/documents.jsonl"), "").credited.map(row => {
    "{row.document} {row.date} {row.country} {row.line} {row.quantity} {row.gross} {row.tax}"
  })
}
