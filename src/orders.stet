// The shop's export: each order as it stands today, after any changes.
import json { Json }
import time { Date }
import ./money { Amount, Money }

pub type Id = Text where not it.is_blank(), "can't be blank"
pub type Quantity = Int where 1 <= it <= 1_000_000
pub type Country = Text where is_code(it, 2), "must be two capital letters"
pub type Currency = Text where is_code(it, 3), "must be three capital letters"

fn is_code(text: Str, size: Int) -> Bool {
  text.size == size and text.bytes.all(letter => letter is 'A'..='Z')
}

pub data Export { orders: List<Order> }
pub Export is Json

pub data Order {
  id: Id,
  currency: Currency,
  addresses: List<DatedAddress> = [],
  lines: List<Line> = [],
  delivery_charge: Amount = 0,
  shipments: List<Shipment> = [],
  more_to_ship: Bool = false,
  exchanges: List<Exchange> = [],
  payments: List<Payment>,
  refunds: List<Refund> = [],
  return_notes: List<Note> = [],
  return_fee: Amount = 0,
}

pub data Address {
  country: Country,
  region: Text? = none,
  postal_code: Text? = none,
  city: Text? = none,
  street: Text? = none,
  name: Text? = none,
}

// The order's delivery address from this date until the next change.
pub data DatedAddress { date: Date, address: Address }

pub data Line {
  id: Id,
  sku: Text,
  name: Text,
  quantity: Quantity,
  unit_price: Amount,  // after discounts, with tax
  tax_class: Id = "standard",
  is_replacement: Bool = false,  // added by an exchange
} where Amount.of(unit_price * quantity) is not none, "a line must come to less than 1000000000"

pub data Shipment { id: Id, date: Date, items: List<Item>, address: Address? = none }
  where not items.is_empty(), "a shipment needs items"

pub data Item { line: Id, quantity: Quantity }

pub data Exchange { id: Id, date: Date, returned: List<Returned> }
  where not returned.is_empty(), "an exchange needs returned items"

pub data Returned { line: Id, quantity: Quantity, shipment: Id? = none }
pub data Payment { amount: Amount }
pub data Refund { id: Id, date: Date, amount: Amount }

// A note is loose unless it names its refund.
pub data Note {
  date: Date,
  refund: Id? = none,
  text: Text = "",
  items: List<Returned>? = none,
  delivery_of: List<Id>? = none,  // the shipments whose delivery was refunded
  fee: Amount? = none,
  allowances: List<Allowance>? = none,
  goodwill: Amount? = none,
}
  where delivery_of is none or refund is not none, "a note with delivery_of has to name its refund",
    fee is none or refund is not none, "a note with a fee has to name its refund",
    allowances is none or refund is not none, "a note with allowances has to name its refund",
    goodwill is none or refund is not none, "a note with goodwill has to name its refund"

// Money off a line whose goods the customer keeps.
pub data Allowance { line: Id, amount: Amount, shipment: Id? = none }

// The goods that an item or an allowance names: a line's in one shipment, or in all of them.
pub data LineRef { line: Text, shipment: Text? }

// Whether it gives back money without any units.
pub fn Note.has_reductions(self) -> Bool {
  (@goodwill else 0) > 0 or (@allowances is some(all) and all.any(each => each.amount > 0))
}

pub data RepeatedOrder { id: Text }

RepeatedOrder is Shown {
  fn text(self) -> LogLine { "order {@id} appears twice" }
}

// An unknown field is refused, since skipping a misspelled "refunds" would lose money.
pub fn parse(source: [u8]) -> List<Order> {
  export = json.decode_strict<Export>(source)
  if first_repeated(export.orders.map(order => order.id)) is some(id) { fail RepeatedOrder { id } }
  export.orders
}

pub fn first_repeated(ids: [Text]) -> Text? {
  claim (result is none) == ids.all_distinct(id => id)

  var seen = Set<Text>()
  for id in ids {
    if not seen.add(id) { return id }
  }

  none
}

pub fn Order.paid(self) -> Money { @payments.sum(payment => payment.amount) }

pub fn Order.money_kept(self) -> Money {
  claim result == @payments.sum(payment => payment.amount) - @refunds.sum(refund => refund.amount)

  refunded: Money = @refunds.sum(refund => refund.amount)
  @paid() - refunded
}

// Where each line's id is in `lines`.
pub fn Order.line_positions(self) -> Map<Text, Int> {
  claim every id, at in result { 0 <= at < @lines.size and @lines[at].id == id }

  var positions = Map<Text, Int>()
  for at, line in @lines { positions[line.id] = at }
  positions
}

// Nothing can be issued for this order until someone corrects it. Other orders carry on.
pub data Held { reason: Text }
