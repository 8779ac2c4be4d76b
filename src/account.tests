import ./orders { Address }
import ./shop { converted, day, line, paid_order, ship }

fn account_for(quantity: Int, unit_price: Money) -> Account {
  var order = paid_order([line("mug", quantity, unit_price), line("book", 1, 10.70)])
  ship(edit order, 2, [("mug", quantity), ("book", 1)])
  converted(order).accounts[0]
}

// So many units of each line, at their price.
fn Account.whole(self, units: [Int]) -> List<Taken> {
  List.filled_by(units.size, at => {
    Taken { units: units[at], amount: @sale.lines[at].unit_price * units[at] }
  })
}

test "a credit names its sale's line, destination and rate" {
  var account = account_for(2, 11.90)
  account.credit(day(25), :refund("R1"), account.whole([0, 1]))
  expect account.credits == [
    Credit {
      number: "A-S1-C1",
      date: day(25),
      order: "A",
      sale: "A-S1",
      cause: :refund("R1"),
      currency: "EUR",
      destination: Address { country: "DE" },
      lines: [
        CreditLine {
          sale_line: 2,
          goods: documents.Goods { line: "book", sku: "SKU-book" },
          description: "book",
          quantity: 1,
          tax_percent: 7,
          net: 10,
          tax: 0.70,
          gross: 10.70,
        },
      ],
    },
  ]
}

test "only what's left can be credited, and not before the sale" {
  var account = account_for(2, 11.90)
  account.credit(day(2), :refund("R1"), account.whole([1, 0]))
  expect account.can_credit(day(2), account.whole([1, 1]))
  expect not account.can_credit(day(2), account.whole(each([2, 0], [-1, 0])))
  expect not account.can_credit(day(2), account.whole([1]))
  expect not account.can_credit(day(1), account.whole([1, 0]))
}

// This keeps the line within the quantity and the total that an export may have.
type Pieces = List<u8> where it.size <= 50

test "a line that's credited in pieces gives back exactly its tax" (pieces: Pieces, cents: u16) {
  counts = pieces.map(piece => Int(piece) + 1) + [1]
  var account = account_for(counts.sum(), Money.units(cents))
  for count in counts {
    account.credit(day(3), :refund("R"), account.whole([count, 0]))
  }

  lines = account.credits.flat_map(credit => credit.lines)
  expect lines.all(each => each.tax >= 0 and each.net >= 0)
  expect lines.sum(each => each.tax) == account.sale.lines[0].tax
  expect lines.sum(each => each.net) == account.sale.lines[0].net
}

fn of_first_line(units: Int, amount: Money) -> List<Taken> { [Taken { units, amount }, Taken {}] }

test "a credit's tax is the drop in the tax on its line's money" {
  var account = account_for(2, 12)
  for taken in [of_first_line(0, 3), of_first_line(1, 9), of_first_line(1, 12)] {
    account.credit(day(3), :refund("R"), taken)
  }

  lines = account.credits.flat_map(credit => credit.lines)
  expect lines.map(each => "{each.quantity} {each.gross} {each.tax}")
    == ["0 3.00 0.48", "1 9.00 1.43", "1 12.00 1.92"]
}

test "no more money can be credited than a line has left, with or without its units" {
  var account = account_for(2, 12)
  account.credit(day(3), :refund("R"), of_first_line(0, 3))
  units = each(0, 2)
  expect account.can_credit(day(3), of_first_line(units, 21))
  expect not account.can_credit(day(3), of_first_line(units, each(21.01, -0.01)))
}

test "delivery can't be credited in part" {
  var order = paid_order([line("mug", 1, 12)], 4)
  ship(edit order, 2, [("mug", 1)])
  account = converted(order).accounts[0]
  expect account.can_credit(day(3), [Taken {}, Taken { units: 1, amount: 4 }])
  expect not account.can_credit(day(3), [Taken {}, Taken { units: each(0, 1), amount: 3 }])
}

test "a line that's credited in any amounts gives back exactly its tax" (pieces: Pieces) {
  amounts = pieces.map(piece => Money.units(Int(piece) + 1)) + [Money.units(1)]
  var account = account_for(1, amounts.sum())
  for amount in amounts {
    account.credit(day(3), :refund("R"), of_first_line(0, amount))
  }

  lines = account.credits.flat_map(credit => credit.lines)
  expect lines.all(each => each.tax >= 0 and each.net >= 0)
  expect lines.sum(each => each.tax) == account.sale.lines[0].tax
}

test "units are worth their price as far as the money goes" {
  cases: List<(Money, List<Text>)> = [
    (0, ["3 x 12.00"]),
    (3, ["2 x 12.00", "1 x 9.00"]),
    (12, ["2 x 12.00", "1 x 0.00"]),
    (13, ["1 x 12.00", "1 x 11.00", "1 x 0.00"]),
    (36, ["3 x 0.00"]),
  ]

  for (off, expected) in cases {
    var account = account_for(3, 12)
    account.credit(day(3), :refund("R"), of_first_line(0, off))
    expect account.tiers(0).map(tier => "{tier.count} x {tier.worth}") == expected
  }
}

test "money that a return leaves behind doesn't make a unit worth more than its price" {
  var account = account_for(2, 12)
  account.credit(day(3), :refund("R"), of_first_line(1, 9))
  expect account.tiers(0) == [Tier { worth: 12, count: 1 }]
  expect worth(account.sale.lines[0], 1, account.money_left[0]) == 12
}
