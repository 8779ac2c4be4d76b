const header = "country,region,tax_class,from,percent\n"

fn rate_on(date: Str, address: Address, tax_class: Str = "standard") -> Percent? {
  rates = parse(
    "{header}ES,,standard,2012-09-01,21\nES,,standard,2010-07-01,18\n"
      + "ES,Canarias,standard,2020-01-01,7\n"
  )
  rates.find(address, tax_class, Date.read(date) else panic("that's a date"))
}

test "the latest rate that has started applies, whatever the order of the rows" {
  spain = Address { country: "ES" }
  expect rate_on("2010-06-30", spain) is none
  expect rate_on("2012-08-31", spain) == 18
  expect rate_on("2012-09-01", spain) == 21
  expect rate_on("9999-12-31", spain) == 21
}

test "a region's rate comes before its country's" {
  expect rate_on("2026-01-01", Address { country: "ES", region: "CANARIAS" }) == 7
  expect rate_on("2019-01-01", Address { country: "ES", region: "Canarias" }) == 21
  expect rate_on("2026-01-01", Address { country: "ES", region: "Madrid" }) == 21
}

test "another country or class has no rate" {
  expect rate_on("2026-01-01", Address { country: "FR" }) is none
  expect rate_on("2026-01-01", Address { country: "ES" }, "books") is none
}

test "a table that contradicts itself or is out of range is refused" {
  expect parse(
    "{header}DE,,standard,2026-01-01,19\nDE,,standard,2026-01-01,16\n"
  ) fails RepeatedRate { .. }
  expect parse("{header}DE,,standard,2026-01-01,101\n") fails csv.RecordError { line: 2, .. }
}

fn is_read(rows: [List<Text>]) -> Bool {
  var sheet = csv.Writer.for_programs(',')
  for row in rows { sheet.write_row(row) }
  _ = parse(sheet.take_text()) catch _ { return false }
  true
}

test "the five columns are read in any order, and no sixth is ever ignored" (
  name: Text,
  cell: Text,
  turn: u8,
  at: u8,
) {
  var rows: List<List<Text>> = [
    ["country", " region", "tax_class\t", "from", "percent"],
    ["DE", "", "standard", "2020-07-01", "16"],
  ]

  for edit row in rows { row = row[turn % 5..] + row[..turn % 5] }
  expect is_read(rows)
  rows[0].insert(at % 6, each(name, "", "percent", "percent ", "Percent"))
  rows[1].insert(at % 6, cell)
  expect not is_read(rows[..each(1, 2)])
}
