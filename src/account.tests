import ./orders { Address }
import ./shop { converted, day, line, paid_order, ship }

fn account_for(quantity: Int, unit_price: Money) -> Account {
  var order = paid_order([line("mug", quantity, unit_price), line("book", 1, 10.70)])
  ship(edit order, 2, [("mug", quantity), ("book", 1)])
  converted(order).accounts[0]
}

test "a credit names its sale's line, destination and rate" {
  var account = account_for(2, 11.90)
  account.credit(day(25), :refund("R1"), [0, 1])
  expect account.credits == [
    Credit {
      number: "A-S1-C1",
      date: day(25),
      order: "A",
      sale: "A-S1",
      cause: :refund("R1"),
      currency: "EUR",
      destination: Address { country: "DE" },
      lines: [
        CreditLine {
          sale_line: 2,
          goods: documents.Goods { line: "book", sku: "SKU-book" },
          description: "book",
          quantity: 1,
          tax_percent: 7,
          net: 10,
          tax: 0.70,
          gross: 10.70,
        },
      ],
    },
  ]
}

test "only what's left can be credited, and not before the sale" {
  var account = account_for(2, 11.90)
  account.credit(day(2), :refund("R1"), [1, 0])
  expect account.can_credit(day(2), [1, 1])
  expect not account.can_credit(day(2), each([2, 0], [-1, 0]))
  expect not account.can_credit(day(2), [1])
  expect not account.can_credit(day(1), [1, 0])
}

// This keeps the line within the quantity and the total that an export may have.
type Pieces = List<u8> where it.size <= 50

test "a line that's credited in pieces gives back exactly its tax" (pieces: Pieces, cents: u16) {
  counts = pieces.map(piece => Int(piece) + 1) + [1]
  var account = account_for(counts.sum(), Money.units(cents))
  for count in counts { account.credit(day(3), :refund("R"), [count, 0]) }
  lines = account.credits.flat_map(credit => credit.lines)
  expect lines.all(each => each.tax >= 0 and each.net >= 0)
  expect lines.sum(each => each.tax) == account.sale.lines[0].tax
  expect lines.sum(each => each.net) == account.sale.lines[0].net
}
