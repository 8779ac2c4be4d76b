// These tests run the real main on a simulated machine.
import json
import server/scenarios {
  CommandResult, check_all_or_nothing, check_concurrent, read_file, run_command, write_file,
}
import ./money { Amount }
import ./orders { Allowance, Export, Note, Order, Returned }
import ./shop {
  day, exchange, line, move_to, mugs_and_book, one, one_each, paid_order, refund, ship, shipped,
}
import ./written

const example: [u8] = embed "../examples/orders.json"
const example_rates: [u8] = embed "../examples/rates.csv"

const first_run = "orders.json --rates rates.csv --books books"
const later_run = "later.json --rates rates.csv --books books"

// Order 1003 alone, with a note for its first refund and the second one reversed.
fn later_export() -> Text {
  text = example.utf8_lossy()
  start = text.find_bytes(`"id": "1003"`) else panic("the example has that order")
  note = `"return_notes": [{"date": "2026-03-20", "refund": "R1", "text": "atlas"}], "payments"`
  `{"orders": [{`
    + text[start..].replace(`"payments"`, note).replace("5.00", "0").replace("FR", "DE")
}

fn with_tool(scene: fn()) {
  later = later_export()
  files: [(Str, [u8])] = [
    ("orders.json", example),
    ("later.json", later),
    ("empty.json", `{"orders": []}`),
    ("rates.csv", example_rates),
  ]

  scenarios.run(main, autostart: false, files: files, scene)
}

fn text_of(path: Str) -> Text { read_file(path) else panic("{path} is missing") }

fn refusal(exit_code: u8, message: Str) -> CommandResult {
  CommandResult { exit_code, stderr: "taxdocs: {message}\n" }
}

test "the example is converted, and a second run changes nothing" with scenarios {
  with_tool(() => {
    expect run_command(first_run) == CommandResult {
      exit_code: 1,
      stdout: "5 new sales, 2 new credits, 2 unresolved amounts\n",
    }

    expect text_of("books/balances.csv").replace(`"`, "").lines() == [
      "order,currency,sales,credits,unresolved,kept",
      "1001,EUR,54.00,12.00,0.00,42.00",
      "1002,EUR,160.00,90.00,0.00,70.00",
      "1003,EUR,48.00,0.00,-29.00,19.00",
    ]

    expect text_of("books/unresolved.csv").replace(`"`, "").lines() == [
      "order,kind,id,date,currency,amount,reason,details",
      "1003,refund,R1,2026-03-15,EUR,-24.00,several_explanations,"
        + "1 x ATLAS (line 2, 1003-S1, to FR) 24.00 | 2 x MUG-B (line 1, 1003-S1, to FR) 24.00",
      "1003,refund,R2,2026-03-16,EUR,-5.00,no_explanation,",
    ]

    journal = text_of("books/journal.jsonl")
    expect run_command(first_run).stdout == "0 new sales, 0 new credits, 2 unresolved amounts\n"
    expect text_of("books/journal.jsonl") == journal
  })
}

test "a later export adds a credit at the old destination and rate, and keeps other orders"
    with scenarios {
  with_tool(() => {
    _ = run_command(first_run)
    before = text_of("books/documents.jsonl")
    write_file("rates.csv", "country,region,tax_class,from,percent\n")
    expect run_command(later_run)
      == CommandResult { stdout: "0 new sales, 1 new credit, 0 unresolved amounts\n" }
    expect text_of("books/documents.jsonl")
      == before
        + `{"type":"credit","number":"1003-S1-C1","date":"2026-03-15","order":"1003",`
        + `"sale":"1003-S1","cause":{"refund":"R1"},"currency":"EUR",`
        + `"destination":{"country":"FR","city":"Nice"},"lines":[{"sale_line":2,`
        + `"goods":{"line":"2","sku":"ATLAS"},"description":"Atlas","quantity":1,`
        + `"tax_percent":5.5000,"net":22.75,"tax":1.25,"gross":24.00}]}`
        + "\n"
    expect text_of("books/balances.csv").lines().size == 4
  })
}

test "bad input is refused before anything is written" with scenarios {
  with_tool(() => {
    expect run_command("x --rates rates.csv --books books")
      == refusal(2, `"x": no such file or folder`)
    write_file("bad.json", `{"orders":[{"id":"1"}]}`)
    expect run_command("bad.json --rates rates.csv --books books")
      == refusal(2, `bad.json: "orders[0].currency": is needed`)
    expect run_command("orders.json --rates bad.json --books books").exit_code == 2
    expect read_file("books/journal.jsonl") is none

    write_file("balances.csv", example_rates)
    expect run_command("orders.json --rates balances.csv --books .")
      == refusal(2, "an input is one of the files in the books' folder")
  })
}

test "books that were altered are refused, and left as they are" with scenarios {
  path = each("books/documents.jsonl", "books/journal.jsonl")
  with_tool(() => {
    _ = run_command(first_run)
    altered = text_of(path).replace("Nice", "Metz")
    write_file(path, altered)
    expect run_command(later_run) == refusal(
      3,
      "documents.jsonl doesn't match journal.jsonl, so restore the one that was changed",
    )
    expect text_of(path) == altered
  })
}

test "a damaged journal is refused, even when it's the only file" with scenarios {
  with_tool(() => {
    write_file("journal.jsonl", `{"type":"sale"`)
    expect run_command("orders.json --rates rates.csv --books .")
      == refusal(3, "journal.jsonl is damaged at line 1: it's cut short")
    expect read_file("documents.jsonl") is none
  })
}

test "an exchange in doubt, an underpayment and a held order are each listed" with scenarios {
  with_tool(() => {
    write_file(
      "odd.json",
      example.utf8_lossy()
        .replace(`"date": "2026-03-09", "returned"`, `"date": "2026-03-01", "returned"`)
        .replace(`"amount": 54.00`, `"amount": 53.00`)
        .replace(`"id": "R2"`, `"id": "R1"`),
    )
    _ = run_command("odd.json --rates rates.csv --books books")
    expect text_of("books/unresolved.csv").replace(`"`, "").lines()[1..] == [
      "1001,order,,,EUR,-1.00,payment_difference,the customer has paid less than the order comes to",
      "1002,exchange,X1,2026-03-01,EUR,-90.00,no_explanation,"
        + "1 of line 1 came back, but 0 can be credited",
      "1003,order,,,EUR,19.00,order_held,refund R1 appears twice",
    ]
  })
}

test "one unresolved amount is enough to exit with 1" with scenarios {
  with_tool(() => {
    write_file("one.json", example.utf8_lossy().replace("5.00", "0"))
    expect run_command("one.json --rates rates.csv --books books")
      == CommandResult { exit_code: 1, stdout: "5 new sales, 2 new credits, 1 unresolved amount\n" }
  })
}

test "the documents file has each of the journal's sales and credits once" with scenarios {
  with_tool(() => {
    for command in [first_run, later_run, first_run, later_run] {
      _ = run_command(command)
      documents = text_of("books/documents.jsonl").lines()
      expect documents == text_of("books/journal.jsonl").lines().filter(line => {
        line.starts_with(`{"type":"sale"`) or line.starts_with(`{"type":"credit"`)
      })

      expect documents.size == Set.of(documents).size
    }

    expect text_of("books/documents.jsonl").lines().size == 8
  })
}

test "a lost journal doesn't lead to the documents being issued again" with scenarios {
  with_tool(() => {
    _ = run_command(first_run)
    write_file("books/journal.jsonl", "")
    expect run_command(first_run).exit_code == 3
  })
}

test "two runs at once act as if one ran after the other" with scenarios {
  (first, second) = each((first_run, later_run), (later_run, first_run), (first_run, first_run))
  with_tool(() => check_concurrent(first, second))
}

test "whatever fails, the journal is the old one or the new one" with scenarios {
  with_tool(() => {
    _ = run_command(first_run)

    // An empty export makes the other files from the journal, and counts what's unresolved.
    check_all_or_nothing(later_run, reads: ["empty.json --rates rates.csv --books books"])
  })
}

// These run the command on an export, and return its exit code and summary.
fn run_on(order: Order, options: Str = "") -> Text { run_on_all([order], options) }

fn run_on_all(take all: List<Order>, options: Str = "") -> Text {
  write_file("order.json", json.encode(Export { orders: all }))
  ran = run_command("order.json --rates rates.csv --books books {options}")
  "{ran.exit_code}: {ran.stdout.trim()}"
}

fn unresolved_rows() -> List<Text> {
  text_of("books/unresolved.csv").replace(`"`, "").lines()[1..].map(row => "{row}")
}

test "a refund that may be less a debt is listed until a note chooses" with scenarios {
  with_tool(() => {
    var order = paid_order([line("mug", 1, 12), line("book", 1, 7), line("coat", 1, 20)])
    ship(edit order, 2, [("mug", 1), ("book", 1), ("coat", 1)])
    exchange(edit order, 9, "coat", line("jacket", 1, 25))
    ship(edit order, 10, [("jacket", 1)])
    refund(edit order, 9, 7)
    expect run_on(order) == "1: 2 new sales, 1 new credit, 2 unresolved amounts"
    expect unresolved_rows() == [
      "A,refund,R1,2026-03-09,EUR,-7.00,several_explanations,"
        + "1 x SKU-book (line book, A-S1, to DE) 7.00 | "
        + "1 x SKU-mug (line mug, A-S1, to DE) 12.00 - debt 5.00",
      "A,order,,,EUR,-5.00,payment_difference,the customer has paid less than the order comes to",
    ]

    order.return_notes.push(Note { date: day(12), refund: "R1", items: [one("mug")] })
    expect run_on(order) == "0: 0 new sales, 1 new credit, 0 unresolved amounts"
    expect text_of("books/balances.csv").replace(`"`, "").lines()[1]
      == "A,EUR,64.00,32.00,0.00,32.00"
    expect run_on(order) == "0: 0 new sales, 0 new credits, 0 unresolved amounts"
  })
}

test "goodwill isn't taken out of the difference of a later exchange" with scenarios {
  with_tool(() => {
    var order = paid_order([line("jug", 1, 5), line("hat", 1, 45)])
    ship(edit order, 2, [("jug", 1), ("hat", 1)])
    refund(edit order, 4, 3)
    exchange(edit order, 9, "hat", line("cap", 1, 40))
    refund(edit order, 9, 5)
    ship(edit order, 10, [("cap", 1)])
    expect run_on(order) == "1: 2 new sales, 1 new credit, 3 unresolved amounts"
    expect unresolved_rows() == [
      "A,refund,R1,2026-03-04,EUR,-3.00,needs_note,"
        + "it's dated before exchange X1 and the order has a payment difference",
      "A,refund,R2,2026-03-09,EUR,-5.00,several_explanations,"
        + "overpayment 5.00 | 1 x SKU-jug (line jug, A-S1, to DE) 5.00",
      "A,order,,,EUR,5.00,payment_difference,the customer has paid more than the order comes to",
    ]
  })
}

test "a loose note after a goodwill refund keeps other goods from being credited" with scenarios {
  with_tool(() => {
    var order = paid_order([line("mug", 1, 12), line("book", 1, 10)])
    ship(edit order, 2, [("mug", 1), ("book", 1)])
    refund(edit order, 3, 3)
    order.return_notes.push(Note { date: day(5), items: [one("mug")] })
    refund(edit order, 6, 10)
    expect run_on(order) == "1: 1 new sale, 0 new credits, 2 unresolved amounts"
    expect unresolved_rows() == [
      "A,refund,R1,2026-03-03,EUR,-3.00,no_explanation,",
      "A,refund,R2,2026-03-06,EUR,-10.00,needs_note,"
        + "a loose note would rule out 1 x SKU-book (line book, A-S1, to DE) 10.00",
    ]
  })
}

test "delivery that's kept for cancelled goods is sold, and credited if it's refunded"
    with scenarios {
  with_tool(() => {
    var order = paid_order([line("mug", 1, 12), line("book", 1, 8), line("vase", 1, 30)], 5)
    ship(edit order, 2, [("mug", 1), ("book", 1)])
    order.more_to_ship = true
    expect run_on(order) == "1: 1 new sale, 0 new credits, 1 unresolved amount"

    order.more_to_ship = false
    move_to(edit order, 5, "FR")
    refund(edit order, 9, 30)
    expect run_on(order) == "0: 1 new sale, 0 new credits, 0 unresolved amounts"
    expect text_of("books/documents.jsonl").lines()[1]
      == `{"type":"sale","number":"A-S2","date":"2026-03-02","order":"A","currency":"EUR",`
        + `"destination":{"country":"DE"},"lines":[`
        + `{"number":1,"description":"Delivery","quantity":1,"unit_price":1.80,`
        + `"tax_percent":19.0000,"net":1.51,"tax":0.29,"gross":1.80},`
        + `{"number":2,"description":"Delivery","quantity":1,"unit_price":1.20,`
        + `"tax_percent":7.0000,"net":1.12,"tax":0.08,"gross":1.20}]}`
    expect run_on(order) == "0: 0 new sales, 0 new credits, 0 unresolved amounts"

    refund(edit order, 14, 5)
    expect run_on(order) == "0: 0 new sales, 2 new credits, 0 unresolved amounts"
  })
}

test "rates with an end date are refused, and nothing is written" with scenarios {
  with_tool(() => {
    write_file(
      "rates.csv",
      "country,region,tax_class,from,percent,until\n"
        + "DE,,standard,2007-01-01,19,\nDE,,standard,2020-07-01,16,2020-12-31\n",
    )
    var order = paid_order([line("mug", 1, 12)])
    ship(edit order, 2, [("mug", 1)])
    expect run_on(order) == "2: "
    expect run_command(first_run)
      == refusal(2, "rates.csv: column 6, until, is unknown or repeated")
    expect read_file("books/journal.jsonl") is none
  })
}

// Each credit line's document, date, country, goods, quantity, and its gross and tax in cents.
fn credit_rows() -> List<Text> {
  written.read(text_of("books/documents.jsonl"), "").credited.map(row => {
    "{row.document} {row.date} {row.country} {row.line} {row.quantity} {row.gross} {row.tax}"
  })
}

fn off_mug(on: Int, id: Str, amount: Amount, shipment: orders.Id? = none) -> Note {
  Note { date: day(on), refund: id, allowances: [Allowance { line: "mug", amount, shipment }] }
}

test "a return less a fee is credited once a note limits its goods or gives the fee"
    with scenarios {
  with_tool(() => {
    var noted = Order { ..mugs_and_book(8), return_fee: 3 }
    var bare = Order { ..noted, id: "B" }
    refund(edit noted, 6, 9)
    noted.return_notes.push(Note { date: day(5), items: one_each(["mug"]) })
    refund(edit bare, 6, 17)
    expect run_on_all([noted, bare]) == "1: 2 new sales, 1 new credit, 1 unresolved amount"
    expect unresolved_rows() == ["B,refund,R1,2026-03-06,EUR,-17.00,no_explanation,"]

    refund(edit bare, 9, 10)
    bare.return_notes = [
      Note { date: day(8), refund: "R1", items: one_each(["mug", "book"]) },
      Note { date: day(9), refund: "R2", fee: 2 },
    ]

    expect run_on_all([noted, bare]) == "0: 0 new sales, 2 new credits, 0 unresolved amounts"
    expect credit_rows() == [
      "A-S1-C1 2026-03-06 DE mug 1 900 144",
      "B-S1-C1 2026-03-06 DE mug 1 1020 163",
      "B-S1-C1 2026-03-06 DE book 1 680 44",
      "B-S1-C2 2026-03-09 DE mug 1 1000 159",
    ]
  })
}

test "mugs come back at their worth after an allowance, until nothing is left" with scenarios {
  with_tool(() => {
    var order = mugs_and_book(8)
    refund(edit order, 5, 3)
    refund(edit order, 8, 9)
    order.return_notes.push(off_mug(5, "R1", 3))
    expect run_on(order) == "1: 1 new sale, 1 new credit, 1 unresolved amount"
    expect unresolved_rows()[0].starts_with("A,refund,R2,2026-03-08,EUR,-9.00,needs_note,")

    refund(edit order, 9, 12)
    refund(edit order, 10, 0.01)
    order.return_notes.extend([
      Note { date: day(9), refund: "R2", items: one_each(["mug"]) },
      Note { date: day(9), refund: "R3", items: one_each(["mug"]) },
      off_mug(10, "R4", 0.01),
    ])

    expect run_on(order) == "1: 0 new sales, 2 new credits, 1 unresolved amount"
    expect unresolved_rows()[0].starts_with("A,refund,R4,2026-03-10,EUR,-0.01,no_explanation,")
    expect credit_rows() == [
      "A-S1-C1 2026-03-05 DE mug 0 300 48",
      "A-S1-C2 2026-03-08 DE mug 1 900 143",
      "A-S1-C3 2026-03-09 DE mug 1 1200 192",
    ]
  })
}

test "goodwill waits for an earlier return, and then goes on what was kept" with scenarios {
  with_tool(() => {
    var order = paid_order([line("mug", 1, 12), line("jug", 1, 12), line("book", 1, 8)])
    ship(edit order, 2, [("mug", 1), ("jug", 1)])
    ship(edit order, 9, [("book", 1)])
    order.shipments[1].address = orders.Address { country: "FR" }
    refund(edit order, 5, 12)
    refund(edit order, 6, 5)
    order.return_notes.push(Note { date: day(6), refund: "R2", goodwill: 5 })
    expect run_on(order) == "1: 2 new sales, 0 new credits, 2 unresolved amounts"
    expect unresolved_rows()[1] == "A,refund,R2,2026-03-06,EUR,-5.00,waiting,refund R1 is in doubt"

    order.return_notes.push(Note { date: day(10), refund: "R1", items: one_each(["mug"]) })
    expect run_on(order) == "0: 0 new sales, 3 new credits, 0 unresolved amounts"
    expect credit_rows() == [
      "A-S1-C1 2026-03-05 DE mug 1 1200 192",
      "A-S1-C2 2026-03-06 DE jug 0 300 48",
      "A-S2-C1 2026-03-09 FR book 0 200 10",
    ]
  })
}

test "an allowance needs its destination, and goodwill leaves an overpayment alone" with scenarios {
  with_tool(() => {
    var unclear = paid_order([line("mug", 2, 12)])
    ship(edit unclear, 2, [("mug", 1)])
    ship(edit unclear, 3, [("mug", 1)])
    unclear.shipments[1].address = orders.Address { country: "FR" }
    refund(edit unclear, 5, 3)
    unclear.return_notes = [off_mug(5, "R1", 3)]
    named = Order { ..unclear, id: "B", return_notes: [off_mug(5, "R1", 3, "P1")] }

    var overpaid = Order { ..paid_order([line("jug", 1, 10), line("hat", 1, 45)]), id: "C" }
    ship(edit overpaid, 2, [("jug", 1), ("hat", 1)])
    exchange(edit overpaid, 9, "hat", line("cap", 1, 40))
    ship(edit overpaid, 10, [("cap", 1)])
    refund(edit overpaid, 10, 3)
    refund(edit overpaid, 12, 5)
    overpaid.return_notes = [Note { date: day(10), refund: "R1", goodwill: 3 }]

    expect run_on_all([unclear, named, overpaid])
      == "1: 6 new sales, 4 new credits, 1 unresolved amount"
    expect unresolved_rows()[0].starts_with("A,refund,R1,2026-03-05,EUR,-3.00,several_explanations")
    expect credit_rows() == [
      "B-S1-C1 2026-03-05 DE mug 0 300 48",
      "C-S1-C1 2026-03-09 DE hat 1 4500 718",
      "C-S1-C2 2026-03-10 DE jug 0 60 10",
      "C-S2-C1 2026-03-10 DE cap 0 240 38",
    ]
  })
}

test "goodwill on a loose note is refused, and nothing is written" with scenarios {
  with_tool(() => {
    var order = mugs_and_book(8)
    refund(edit order, 6, 5)
    order.return_notes.push(Note { date: day(5), refund: "R1", goodwill: 5 })
    loose = json.encode(Export { orders: [order] }).replace(`"refund":"R1",`, "")
    write_file("loose.json", loose)
    expect run_command("loose.json --rates rates.csv --books books") == refusal(
      2,
      `loose.json: "orders[0].return_notes[0]": a note with goodwill has to name its refund`,
    )
    expect read_file("books/journal.jsonl") is none
  })
}

// Two mugs at 12.00 and a book at 20.00, with a refund whose own note lists one of each of `ids`.
fn with_return(amount: Amount, ids: [Str], delivery_charge: Amount = 0) -> Order {
  var order = mugs_and_book(20, delivery_charge)
  refund(edit order, 6, amount)
  order.return_notes.push(Note { date: day(5), refund: "R1", items: one_each(ids) })
  order
}

test "a refund that's a cent short is listed until a run has --rounding" with scenarios {
  with_tool(() => {
    var order = with_return(19.99, ["book"])
    order.return_notes[0].refund = none
    expect run_on(order) == "1: 1 new sale, 0 new credits, 1 unresolved amount"
    expect run_on(order, "--rounding 0") == "1: 0 new sales, 0 new credits, 1 unresolved amount"
    expect run_on(order, "--rounding 0.02") == "0: 0 new sales, 1 new credit, 0 unresolved amounts"
    expect credit_rows() == ["A-S1-C1 2026-03-06 DE book 1 1999 131"]
  })
}

test "a refund above its goods is credited if their line has the money" with scenarios {
  with_tool(() => {
    expect run_on(with_return(12.02, ["mug"]), "--rounding 0.02")
      == "0: 1 new sale, 1 new credit, 0 unresolved amounts"
    expect run_on(Order { ..with_return(20.01, ["book"]), id: "B" }, "--rounding 0.02")
      == "1: 1 new sale, 0 new credits, 1 unresolved amount"
    expect credit_rows() == ["A-S1-C1 2026-03-06 DE mug 1 1202 192"]
    expect unresolved_rows()[0].starts_with("B,refund,R1,2026-03-06,EUR,-20.01,no_explanation,")
  })
}

test "a refund that's too far out, or has no note, a fee or delivery, isn't rounded"
    with scenarios {
  with_tool(() => {
    too_far = with_return(11.97, ["mug"])
    bare = Order { ..with_return(19.99, ["book"]), id: "B", return_notes: [] }
    var with_fee = Order { ..with_return(19.99, ["book"]), id: "C" }
    with_fee.return_notes[0].fee = 0
    with_delivery = Order { ..with_return(24.94, ["book"], 4.95), id: "D" }
    expect run_on_all([too_far, bare, with_fee, with_delivery], "--rounding 0.02")
      == "1: 4 new sales, 0 new credits, 4 unresolved amounts"
    expect unresolved_rows().all(row => row.ends_with(",no_explanation,"))
  })
}

test "an exact explanation is credited, and several near ones are listed" with scenarios {
  with_tool(() => {
    var exact = paid_order([line("mug", 2, 12), line("cup", 2, 12.01)])
    ship(edit exact, 2, [("mug", 2), ("cup", 2)])
    exact.return_notes.push(Note { date: day(5), refund: "R1", text: "MUG or CUP came back" })
    var near = Order { ..exact, id: "B" }
    refund(edit exact, 6, 12)
    refund(edit near, 6, 11.99)
    expect run_on_all([exact, near], "--rounding 0.02")
      == "1: 2 new sales, 1 new credit, 1 unresolved amount"
    expect credit_rows() == ["A-S1-C1 2026-03-06 DE mug 1 1200 191"]
    expect unresolved_rows() == [
      "B,refund,R1,2026-03-06,EUR,-11.99,several_explanations,"
        + "1 x SKU-mug (line mug, B-S1, to DE) 12.00 - rounding 0.01 | "
        + "1 x SKU-cup (line cup, B-S1, to DE) 12.01 - rounding 0.02",
    ]
  })
}

test "a difference is divided among sales, and later runs accept it with any amount or none"
    with scenarios {
  with_tool(() => {
    var order = Order { ..with_return(31.98, ["mug", "book"]), shipments: [] }
    ship(edit order, 2, [("mug", 2)])
    ship(edit order, 3, [("book", 1)])
    order.shipments[1].address = orders.Address { country: "FR" }
    expect run_on(order, "--rounding 0.05") == "0: 2 new sales, 2 new credits, 0 unresolved amounts"
    for options in ["", "--rounding 0.01"] {
      expect run_on(order, options) == "0: 0 new sales, 0 new credits, 0 unresolved amounts"
    }

    expect credit_rows()
      == ["A-S1-C1 2026-03-06 DE mug 1 1199 191", "A-S2-C1 2026-03-06 FR book 1 1999 104"]
  })
}

test "any other rounding amount is refused, and nothing is written" with scenarios {
  amount = each("0.06", "1", "-0.01", "0.015", "0.020", "0,02", "1e-2", "cent", "")
  with_tool(() => {
    ran = run_command("{first_run} --rounding={amount}")
    expect ran.exit_code == 2 and ran.stdout == "" and ran.stderr.contains("--rounding")
    expect read_file("books/journal.jsonl") is none
  })
}

// A shipped order for which that much was paid, which is more than its lines come to.
fn overpaid_order(id: Str, lines: [orders.Line], paid: Amount) -> Order {
  Order { ..shipped(lines), id, payments: [orders.Payment { amount: paid }] }
}

fn refund_with_text(edit order: Order, on: Int, amount: Amount, text: Str) {
  refund(edit order, on, amount)
  order.return_notes.push(Note { date: day(on), refund: "R{order.refunds.size}", text })
}

test "a text on a cancellation or an exchange's difference doesn't credit the goods it names"
    with scenarios {
  with_tool(() => {
    var cut = overpaid_order("A", [line("mug", 1, 12)], 24)
    refund_with_text(edit cut, 5, 12, "Second mug cancelled, out of stock")
    var exchanged = Order { ..shipped([line("lamp", 1, 24)]), id: "B" }
    exchange(edit exchanged, 4, "lamp", line("mug", 1, 12))
    ship(edit exchanged, 5, [("mug", 1)])
    refund_with_text(edit exchanged, 6, 12, "Lamp exchanged for mug, difference refunded")
    var returned = overpaid_order("C", [line("mug", 1, 12), line("book", 1, 12)], 27)
    refund_with_text(edit returned, 5, 12, "Mug returned")

    expect run_on_all([cut, exchanged, returned])
      == "1: 4 new sales, 2 new credits, 5 unresolved amounts"
    why = "needs_note,its note names goods only in a text, and an overpayment could explain it"
    expect unresolved_rows().filter(row => row.contains(",refund,"))
      == ["A,refund,R1,2026-03-05,EUR,-12.00,{why}", "B,refund,R1,2026-03-06,EUR,-12.00,{why}"]

    cut.return_notes.push(Note { date: day(7), refund: "R1", items: [] })
    exchanged.return_notes.push(Note { date: day(7), refund: "R1", items: [] })
    expect run_on_all([cut, exchanged, returned])
      == "1: 0 new sales, 0 new credits, 1 unresolved amount"
    expect credit_rows()
      == ["B-S1-C1 2026-03-04 DE lamp 1 2400 383", "C-S1-C1 2026-03-05 DE mug 1 1200 192"]
  })
}

test "a cancellation counts once when its line is cut afterward" with scenarios {
  with_tool(() => {
    var plain = Order { ..paid_order([line("mug", 3, 12)], 6), more_to_ship: true }
    refund(edit plain, 1, 12)
    expect run_on_all([plain, Order { ..plain, id: "B" }, Order { ..plain, id: "C" }])
      == "1: 0 new sales, 0 new credits, 3 unresolved amounts"

    plain.lines[0].quantity = 2
    ship(edit plain, 2, [("mug", 1)])
    var waived = Order { ..plain, id: "B" }
    refund(edit waived, 8, 3)
    waived.return_notes = [Note { date: day(8), refund: "R2", items: [], delivery_of: ["P1"] }]
    var cut_further = Order { ..plain, id: "C", lines: [line("mug", 1, 12)], more_to_ship: false }
    refund(edit cut_further, 3, 12)
    cut_further.return_notes = [Note { date: day(3), refund: "R2", items: [] }]

    expect run_on_all([plain, waived, cut_further])
      == "1: 3 new sales, 1 new credit, 2 unresolved amounts"
    expect unresolved_rows() == ["A", "B"].map(id => {
      "{id},order,,,EUR,15.00,not_shipped,1 x SKU-mug (line mug) 12.00 | delivery 3.00"
    })

    expect credit_rows() == ["B-S1-C1 2026-03-08 DE delivery 1 300 48"]
  })
}

test "an allowance for a price that was overwritten isn't taken off again" with scenarios {
  with_tool(() => {
    var twice = overpaid_order("A", [line("mug", 1, 9)], 12)
    refund(edit twice, 5, 3)
    twice.return_notes = [off_mug(5, "R1", 3)]
    repaid = Order {
      ..twice,
      id: "B",
      return_notes: [Note { date: day(5), refund: "R1", items: [] }],
    }

    var less_overpaid = Order { ..twice, id: "C", lines: [line("mug", 1, 12)] }
    less_overpaid.payments[0].amount = 14.99
    var all_paid_back = Order { ..less_overpaid, id: "D" }
    all_paid_back.payments[0].amount = 17
    all_paid_back.refunds[0].amount = 8

    expect run_on_all([twice, repaid, less_overpaid, all_paid_back])
      == "1: 4 new sales, 2 new credits, 3 unresolved amounts"
    expect unresolved_rows()[0]
      == "A,refund,R1,2026-03-05,EUR,-3.00,several_explanations,"
        + "allowance on line mug 3.00 | overpayment 3.00"
    expect credit_rows()
      == ["C-S1-C1 2026-03-05 DE mug 0 300 48", "D-S1-C1 2026-03-05 DE mug 0 300 48"]
    expect run_on(Order { ..repaid, id: "A" })
      == "1: 0 new sales, 0 new credits, 1 unresolved amount"
  })
}

// Two mugs go to Germany on day 2, and a book at that price to France on day 3.
fn mugs_and_french_book(id: Str, book: Amount) -> Order {
  var order = Order { ..paid_order([line("mug", 2, 12), line("book", 1, book)]), id }
  ship(edit order, 2, [("mug", 2)])
  move_to(edit order, 3, "FR")
  ship(edit order, 3, [("book", 1)])
  order
}

fn loose(on: Int, id: Str, quantity: orders.Quantity = 1) -> Note {
  Note { date: day(on), items: [Returned { line: id, quantity }] }
}

test "a book isn't credited while a loose note for other goods is open" with scenarios {
  with_tool(() => {
    var weeks_apart = mugs_and_french_book("A", 11.99)
    refund(edit weeks_apart, 6, 11.99)
    refund(edit weeks_apart, 21, 12)
    weeks_apart.return_notes = [loose(5, "mug"), loose(20, "mug")]
    var one_day = shipped([line("mug", 1, 12), line("book", 1, 10), line("jug", 1, 30)])
    one_day.id = "B"
    one_day.return_fee = 2
    refund(edit one_day, 6, 28)
    refund(edit one_day, 6, 10)
    one_day.return_notes = [loose(5, "mug"), loose(5, "jug")]

    expect run_on_all([weeks_apart, one_day])
      == "1: 3 new sales, 1 new credit, 3 unresolved amounts"
    why = "needs_note,a loose note would rule out 1 x SKU-book"
    expect unresolved_rows() == [
      "A,refund,R1,2026-03-06,EUR,-11.99,{why} (line book, A-S2, to FR) 11.99",
      "B,refund,R1,2026-03-06,EUR,-28.00,no_explanation,",
      "B,refund,R2,2026-03-06,EUR,-10.00,{why} (line book, B-S1, to DE) 10.00",
    ]

    expect credit_rows() == ["A-S1-C1 2026-03-21 DE mug 1 1200 191"]
  })
}

test "a refund whose note names no goods gets its loose note's, and a closed note stops nothing"
    with scenarios {
  has_book_come_back = each(true, false)
  with_tool(() => {
    var by_card = Order { ..mugs_and_french_book("A", 10), return_fee: 2 }
    by_card.return_notes = [loose(5, "mug", 2)]
    refund(edit by_card, 6, 12)
    refund_with_text(edit by_card, 10, 10, "Paid back by card")
    var expected: List<Text> = [
      "A-S1-C1 2026-03-06 DE mug 1 1200 191",
      "A-S1-C2 2026-03-10 DE mug 1 1000 160",
    ]
    if has_book_come_back {
      refund(edit by_card, 14, 10)
      by_card.return_notes.push(Note { ..loose(14, "book"), refund: "R3" })
      expected.push("A-S2-C1 2026-03-14 FR book 1 1000 52")
    }

    var closed = mugs_and_french_book("B", 20)
    closed.return_notes = [loose(5, "mug")]
    refund(edit closed, 6, 12)
    refund(edit closed, 10, 20)
    expected.extend([
      "B-S1-C1 2026-03-06 DE mug 1 1200 191",
      "B-S2-C1 2026-03-10 FR book 1 2000 104",
    ])

    expect run_on_all([by_card, closed])
      == "0: 4 new sales, {expected.size} new credits, 0 unresolved amounts"
    expect credit_rows() == expected
  })
}

test "after a refund is rounded up, the next needs a note with items" with scenarios {
  with_tool(() => {
    var bare = mugs_and_french_book("A", 12)
    refund(edit bare, 6, 12.02)
    refund(edit bare, 10, 12)
    bare.return_notes = [Note { ..loose(5, "mug"), refund: "R1" }]
    var noted = Order { ..bare, id: "B" }
    noted.return_notes.push(Note { ..loose(9, "book"), refund: "R2" })
    var rounded_down = Order { ..mugs_and_french_book("C", 20), return_notes: bare.return_notes }
    refund(edit rounded_down, 6, 11.98)
    refund(edit rounded_down, 10, 20)

    expect run_on_all([bare, noted, rounded_down], "--rounding 0.02")
      == "1: 6 new sales, 5 new credits, 1 unresolved amount"
    expect unresolved_rows()
      == ["A,refund,R2,2026-03-10,EUR,-12.00,needs_note,refund R1 was rounded up"]

    // That holds in a later run without the option, and for a refund that's dated earlier.
    bare.refunds[1].date = day(4)
    expect run_on(bare) == "1: 0 new sales, 0 new credits, 1 unresolved amount"
    expect unresolved_rows()[0].ends_with("needs_note,refund R1 was rounded up")
  })
}
