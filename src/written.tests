// Reads the books' files as an auditor would, with none of the program's types. Amounts are cents.
import json
import time { Date }
import ./money { Money }

// One line of a sale or a credit.
pub data Row {
  document: Text,
  date: Date,
  sale: Text,
  sale_line: Int,
  source: Text,  // the id of its shipment, refund or exchange, or "" for a sale of delivery alone
  line: Text,    // the order's line, or "delivery"
  country: Text,
  percent: Text,
  quantity: Int,
  tax: Int,
  gross: Int,
}

pub data Repaid { refund: Text, amount: Int, delivery: Int, unshipped: List<Text> }
pub data Listed { source: Text?, amount: Int, reason: Text }

pub data Written {
  numbers: List<Text> = [],
  sold: List<Row> = [],
  credited: List<Row> = [],
  repaid: List<Repaid> = [],
  listed: List<Listed> = [],
}

// The files are those of a single order.
pub fn read(documents: [u8], journal: [u8]) -> Written {
  var written = Written {}
  for text in documents.utf8_lossy().lines() {
    document = json.parse(text)
    written.numbers.push(document.at("number").text())
    is_sale = document.at("type").text() == "sale"
    for line in document.at("lines").items() {
      expect cents_of(line.at("net")) + cents_of(line.at("tax")) == cents_of(line.at("gross"))
      row = Row {
        document: document.at("number").text(),
        date: document.at("date").decode<Date>(),
        sale: document.at(if is_sale { "number" } else { "sale" }).text(),
        sale_line: line.at(if is_sale { "number" } else { "sale_line" }).int(),
        source: id_of(document.at("cause")) else document.at("shipment").opt_text() else "",
        line: line.at("goods").at("line").as_text() else "delivery",
        country: document.at("destination").at("country").text(),
        percent: line.at("tax_percent").json(),
        quantity: line.at("quantity").int(),
        tax: cents_of(line.at("tax")),
        gross: cents_of(line.at("gross")),
      }

      if is_sale { written.sold.push(row) } else { written.credited.push(row) }
    }
  }

  for text in journal.utf8_lossy().lines() {
    entry = json.parse(text)
    kind = entry.at("type").text()
    if kind == "repayment" {
      written.repaid.push(Repaid {
        refund: entry.at("refund").text(),
        amount: cents_of(entry.at("amount")),
        delivery: cents_of(entry.at("delivery")),
        unshipped: units_of(entry.at("unshipped")),
      })
    } else if kind == "statement" {
      written.listed = entry.at("unresolved").list(f: each => Listed {
        source: id_of(each.at("cause")),
        amount: cents_of(each.at("amount")),
        reason: each.at("reason").text(),
      })
    }
  }

  written
}

fn id_of(cause: json.Node) -> Text? {
  cause.at("refund").opt_text() else cause.at("exchange").opt_text()
}

// A line's id for each unit.
fn units_of(items: json.Node) -> List<Text> {
  var lines = List<Text>()
  for item in items.items() {
    lines.grow_by(item.at("quantity").int(), item.at("line").text())
  }

  lines
}

fn cents_of(node: json.Node) -> Int {
  (Money.read(node.json()) else panic("that's an amount")).units
}

// What a unit is to the tax system.
pub fn label_of(line: Str, cents: Int, country: Str, percent: Str) -> Text {
  "{line} {cents} {country} {percent}"
}

pub fn Row.label(self) -> Text { label_of(@line, @gross / @quantity, @country, @percent) }

// A label for each unit that a shipment, a refund or an exchange has in these rows, sorted.
pub fn labels(rows: [Row], source: Str) -> List<Text> {
  own = rows.filter(row => row.source == source)
  own.flat_map(row => List.filled(row.quantity, row.label())).sorted()
}

pub fn Written.credits_against(self, sold: Row) -> List<Row> {
  @credited.filter(row => row.sale == sold.sale and row.sale_line == sold.sale_line)
}

pub fn Written.money_left(self, sold: Row) -> Int {
  sold.gross - @credits_against(sold).sum(row => row.gross)
}

// What each of a sale line's unreturned units is worth, the dearest first.
pub fn Written.worths(self, sold: Row) -> List<Int> {
  var money = @money_left(sold), worths = List<Int>()
  for _ in @credits_against(sold).sum(row => row.quantity)..sold.quantity {
    worth = min(sold.gross / sold.quantity, money)
    worths.push(worth)
    money -= worth
  }

  worths
}

// The rows of delivery on all sales.
pub fn Written.deliveries(self) -> List<Row> { @sold.filter(row => row.line == "delivery") }

pub fn Written.delivery_documented(self) -> Int {
  @deliveries().sum(row => row.gross) + @repaid.sum(each => each.delivery)
}

pub fn Written.reason_for(self, source: Str) -> Text? {
  @listed.first_where(each => each.source == source)?.reason
}

pub fn Written.total_listed(self, reason: Str) -> Int {
  @listed.sum(each => if each.reason == reason { each.amount } else { 0 })
}
