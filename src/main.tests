// The command's summary, exit codes and refusals. The rest of its tests are in command/, by topic.
import json
import server/scenarios { CommandResult, read_file, run_command, write_file }
import ./command/machine {
  credit_rows, example, example_rates, first_run, later_run, refusal, run_on, run_on_all, text_of,
  unresolved_rows, with_tool,
}
import ./orders { Export, Note, Order }
import ./shop { day, exchange, line, mugs_and_book, mugs_sent_apart, one, paid_order, refund, ship }

test "the example is converted, and a second run changes nothing" with scenarios {
  with_tool(() => {
    expect run_command(first_run) == CommandResult {
      exit_code: 1,
      stdout: "5 new sales, 2 new credits, 2 unresolved amounts\n",
    }

    expect text_of("books/balances.csv").replace(`"`, "").lines() == [
      "order,currency,sales,credits,unresolved,kept",
      "1001,EUR,54.00,12.00,0.00,42.00",
      "1002,EUR,160.00,90.00,0.00,70.00",
      "1003,EUR,48.00,0.00,-29.00,19.00",
    ]

    expect text_of("books/unresolved.csv").replace(`"`, "").lines() == [
      "order,kind,id,date,currency,amount,reason,details",
      "1003,refund,R1,2026-03-15,EUR,-24.00,several_explanations,"
        + "1 x ATLAS (line 2, 1003-S1, to FR) 24.00 | 2 x MUG-B (line 1, 1003-S1, to FR) 24.00",
      "1003,refund,R2,2026-03-16,EUR,-5.00,no_explanation,",
    ]

    journal = text_of("books/journal.jsonl")
    expect run_command(first_run).stdout == "0 new sales, 0 new credits, 2 unresolved amounts\n"
    expect text_of("books/journal.jsonl") == journal
  })
}

test "a later export adds a credit at the old destination and rate, and keeps other orders"
    with scenarios {
  with_tool(() => {
    _ = run_command(first_run)
    before = text_of("books/documents.jsonl")
    write_file("rates.csv", "country,region,tax_class,from,percent\n")
    expect run_command(later_run)
      == CommandResult { stdout: "0 new sales, 1 new credit, 0 unresolved amounts\n" }
    expect text_of("books/documents.jsonl")
      == before
        + `{"type":"credit","number":"1003-S1-C1","date":"2026-03-15","order":"1003",`
        + `"sale":"1003-S1","cause":{"refund":"R1"},"currency":"EUR",`
        + `"destination":{"country":"FR","city":"Nice"},"lines":[{"sale_line":2,`
        + `"goods":{"line":"2","sku":"ATLAS"},"description":"Atlas","quantity":1,`
        + `"tax_percent":5.5000,"net":22.75,"tax":1.25,"gross":24.00}]}`
        + "\n"
    expect text_of("books/balances.csv").lines().size == 4
  })
}

test "an exchange in doubt, an underpayment and a held order are each listed" with scenarios {
  with_tool(() => {
    write_file(
      "odd.json",
      example.utf8_lossy()
        .replace(`"date": "2026-03-09", "returned"`, `"date": "2026-03-01", "returned"`)
        .replace(`"amount": 54.00`, `"amount": 53.00`)
        .replace(`"id": "R2"`, `"id": "R1"`),
    )
    _ = run_command("odd.json --rates rates.csv --books books")
    expect text_of("books/unresolved.csv").replace(`"`, "").lines()[1..] == [
      "1001,order,,,EUR,-1.00,payment_difference,the customer has paid less than the order comes to",
      "1002,exchange,X1,2026-03-01,EUR,-90.00,no_explanation,"
        + "1 of line 1 came back, but 0 can be credited",
      "1003,order,,,EUR,19.00,order_held,refund R1 appears twice",
    ]
  })
}

test "an exchange from two destinations needs its shipment, and a missing rate holds an order"
    with scenarios {
  with_tool(() => {
    var unclear = mugs_sent_apart("FR")
    exchange(edit unclear, 5, "mug", line("jug", 1, 12))
    ship(edit unclear, 6, [("jug", 1)])
    var named = Order { ..unclear, id: "B" }
    named.exchanges[0].returned = [one("mug", "P1")]
    no_rate = Order { ..mugs_sent_apart("IT"), id: "C" }

    expect run_on_all([unclear, named, no_rate])
      == "1: 6 new sales, 1 new credit, 2 unresolved amounts"
    expect unresolved_rows() == [
      "A,exchange,X1,2026-03-05,EUR,-12.00,several_explanations,"
        + "SKU-mug (line mug, A-S1, to DE) | SKU-mug (line mug, A-S2, to FR)",
      "C,order,,,EUR,24.00,order_held,no standard tax rate for IT on 2026-03-04",
    ]

    expect credit_rows() == ["B-S1-C1 2026-03-05 DE mug 1 1200 192"]
  })
}

test "one unresolved amount is enough to exit with 1" with scenarios {
  with_tool(() => {
    write_file("one.json", example.utf8_lossy().replace("5.00", "0"))
    expect run_command("one.json --rates rates.csv --books books")
      == CommandResult { exit_code: 1, stdout: "5 new sales, 2 new credits, 1 unresolved amount\n" }
  })
}

test "bad input is refused before anything is written" with scenarios {
  with_tool(() => {
    expect run_command("x --rates rates.csv --books books")
      == refusal(2, `"x": no such file or folder`)
    write_file("bad.json", `{"orders":[{"id":"1"}]}`)
    expect run_command("bad.json --rates rates.csv --books books")
      == refusal(2, `bad.json: "orders[0].currency": is needed`)
    expect run_command("orders.json --rates bad.json --books books").exit_code == 2
    expect read_file("books/journal.jsonl") is none

    write_file("balances.csv", example_rates)
    expect run_command("orders.json --rates balances.csv --books .")
      == refusal(2, "an input is one of the files in the books' folder")
  })
}

test "rates with an end date are refused, and nothing is written" with scenarios {
  with_tool(() => {
    write_file(
      "rates.csv",
      "country,region,tax_class,from,percent,until\n"
        + "DE,,standard,2007-01-01,19,\nDE,,standard,2020-07-01,16,2020-12-31\n",
    )
    var order = paid_order([line("mug", 1, 12)])
    ship(edit order, 2, [("mug", 1)])
    expect run_on(order) == "2: "
    expect run_command(first_run)
      == refusal(2, "rates.csv: column 6, until, is unknown or repeated")
    expect read_file("books/journal.jsonl") is none
  })
}

test "goodwill on a loose note is refused, and nothing is written" with scenarios {
  with_tool(() => {
    var order = mugs_and_book(8)
    refund(edit order, 6, 5)
    order.return_notes.push(Note { date: day(5), refund: "R1", goodwill: 5 })
    loose = json.encode(Export { orders: [order] }).replace(`"refund":"R1",`, "")
    write_file("loose.json", loose)
    expect run_command("loose.json --rates rates.csv --books books") == refusal(
      2,
      `loose.json: "orders[0].return_notes[0]": a note with goodwill has to name its refund`,
    )
    expect read_file("books/journal.jsonl") is none
  })
}

test "any other rounding amount is refused, and nothing is written" with scenarios {
  amount = each("0.06", "1", "-0.01", "0.015", "0.020", "0,02", "1e-2", "cent", "")
  with_tool(() => {
    ran = run_command("{first_run} --rounding={amount}")
    expect ran.exit_code == 2 and ran.stdout == "" and ran.stderr.contains("--rounding")
    expect read_file("books/journal.jsonl") is none
  })
}
