// The tax rate for a class of goods, by destination and date.
import csv
import time { Date }
import unicode
import ./money { Percent }
import ./orders { Address, Country, Id }

// A rate holds from its date until a later row for the same place and class.
data Row { country: Country, region: Text?, tax_class: Id, date: Date, percent: Percent }
Row is csv.Csv { date as "from" }

// A region of "" stands for the whole country.
data Scope { country: Text, region: Text, tax_class: Text }

pub type Rates { rows: Map<Scope, List<Row>> }

pub data RepeatedRate { country: Text, tax_class: Text, date: Date }

RepeatedRate is Shown {
  fn text(self) -> LogLine { "{@country} has two {@tax_class} rates from {@date}" }
}

pub data ExtraColumn { number: Int, name: Text }

ExtraColumn is Shown {
  fn text(self) -> LogLine { "column {@number}, {@name}, is unknown or repeated" }
}

// Any other column is refused, since one such as "until" could change what its row means.
fn check_columns(text: Str) {
  var header = csv.reader(text, ','), expected = Set.of(csv.column_names<Row>())
  _ = header.next()
  for at, cell in header.row {
    name = cell.trim()
    if not expected.swap_remove(name) { fail ExtraColumn { number: at + 1, name } }
  }
}

fn scope_of(country: Str, region: Text?, tax_class: Str) -> Scope {
  Scope { country, region: unicode.name_key(region else ""), tax_class }
}

pub fn parse(text: Str) -> Rates {
  check_columns(text)
  var rows = Map<Scope, List<Row>>()
  for row in csv.decode<Row>(text, ',', csv.RecordOptions { trim_cells: true }) {
    edit history = rows.get_or_insert(scope_of(row.country, row.region, row.tax_class), [])
    if history.any(other => other.date == row.date) {
      fail RepeatedRate { country: row.country, tax_class: row.tax_class, date: row.date }
    }

    history.push(row)
  }

  Rates { rows }
}

// A region's own rate comes before its country's.
pub fn Rates.find(self, destination: Address, tax_class: Str, date: Date) -> Percent? {
  @in_force(scope_of(destination.country, destination.region, tax_class), date)
    else @in_force(scope_of(destination.country, none, tax_class), date)
}

fn Rates.in_force(self, scope: Scope, date: Date) -> Percent? {
  history = try @rows.get(scope)
  started = history.filter(row => row.date <= date)
  started.max_by(row => row.date)?.percent
}
