// Plays out random histories of an order, in which the test knows what each refund was really for.
// The checks read the written JSON, and work from SPEC.md's words without the program's helpers.
import json
import time { Date }
import ./books
import ./money { Money }
import ./orders {
  Address, DatedAddress, Exchange, Item, Line, Note, Order, Payment, Refund, Returned, Shipment,
}
import ./shop

table Product | cents: Int | ordered: Int {
  mug         | 1200       | 4
  cup         | 1200       | 2
  book        | 700        | 3
  jug         | 500        | 2
}

type Place = germany | france
type Noting = no_note | loose_text | loose_items | tied_text | tied_items
type Pick = Int where 0 <= it < 11

type Step =
  | ship(Pick, Pick?)
  | move_to(Place)
  | give_back(Pick, Pick?, Noting)
  | cancel(Pick)
  | exchange(Pick, Product)
  | goodwill
  | run

type Steps = List<Step> where it.size <= 30
type Cents = Int where 0 <= it <= 1500

// One unit that the customer has.
data Unit { line: Text, cents: Int, country: Text, percent: Text }

data Story {
  order: Order,
  today: Date,
  country: Text = "DE",
  to_ship: List<(Text, Product)>,
  held: List<Unit> = [],
  truth: Map<Text, List<Text>> = Map(),  // what each refund and exchange was for
  journal: List<u8> = [],
  documents: List<u8> = [],
}

fn Unit.label(self) -> Text { "{@line} {@country} {@percent}" }

fn percent_for(product: Product, country: Str, date: Date) -> Text {
  if country == "FR" {
    return if product is :book { "5.5000" } else { "20.0000" }
  }

  if product is :book { "7.0000" } else if date < shop.day(20) { "19.0000" } else { "25.0000" }
}

fn line_of(id: Str, product: Product, quantity: Int) -> Line {
  Line {
    ..shop.line(product.name, quantity, Money.units(product.cents)),
    id,
    name: id,
    sku: "#{id}",
  }
}

fn new_story(delivery: Cents) -> Story {
  lines = Product.all.map(product => line_of(product.name, product, product.ordered))
  Story {
    order: Order { ..shop.paid_order(lines, Money.units(delivery)), more_to_ship: true },
    today: shop.day(10),
    to_ship: Product.all.flat_map(
      product => List.filled(product.ordered, ("{product.name}", product))
    ),
  }
}

fn draw<T: Copy + Owned>(edit from: List<T>, first: Pick, second: Pick? = none) -> List<T> {
  var drawn = List<T>()
  for pick in [some(first), second] {
    if pick is some(at) and from.size > 0 { drawn.push(from.remove(at % from.size)) }
  }

  drawn
}

fn Story.ship(edit self, units: [(Text, Product)]) {
  if units.is_empty() { return }
  items = units.map(((line, _)) => Item { line, quantity: 1 })
  @order.shipments.push(Shipment { id: "P{@today}", date: @today, items })
  for (line, product) in units {
    percent = percent_for(product, @country, @today)
    @held.push(Unit { line, cents: product.cents, country: @country, percent })
  }
}

fn Story.refund(edit self, cents: Int, units: [Unit]) {
  @order.refunds.push(Refund { id: "{@today}", date: @today, amount: Money.units(cents) })
  @truth["{@today}"] = units.map(unit => unit.label())
}

fn Story.give_back(edit self, units: [Unit], noting: Noting) {
  if units.is_empty() { return }
  @refund(units.sum(unit => unit.cents), units)
  by_line = units.group_by(unit => copy unit.line)
  var note = Note { date: @today }
  if noting is :tied_text | :tied_items { note.refund = "{@today}" }
  match noting {
    :no_note => return
    :loose_text | :tied_text => note.text = by_line.keys().join(" and ")
    :loose_items | :tied_items => {
      note.items = by_line.map((line, same) => Returned { line, quantity: same.size })
    }
  }

  @order.return_notes.push(note)
}

fn Story.exchange(edit self, unit: Unit, product: Product) {
  id = "new{@order.lines.size}"
  @order.lines.push(Line { ..line_of(id, product, 1), is_replacement: true })
  @to_ship.push((id, product))
  returned = Returned { line: unit.line, quantity: 1 }
  @order.exchanges.push(Exchange { id: "X{@today}", date: @today, returned: [returned] })
  @truth["X{@today}"] = [unit.label()]
  extra = product.cents - unit.cents
  if extra > 0 { @order.payments.push(Payment { amount: Money.units(extra) }) }
  if extra < 0 { @refund(-extra, []) }
}

fn Story.play(edit self, step: Step) {
  @today = @today.plus_days(1) else panic("a story is short")
  match step {
    :ship(first, second) => @ship(draw(edit @to_ship, first, second))
    :move_to(place) => {
      @country = if place is :france { "FR" } else { "DE" }
      @order.addresses.push(DatedAddress { date: @today, address: Address { country: @country } })
    }
    :give_back(first, second, noting) => @give_back(draw(edit @held, first, second), noting)
    :cancel(pick) => for (_, product) in draw(edit @to_ship, pick) { @refund(product.cents, []) }
    :exchange(pick, product) => for unit in draw(edit @held, pick) { @exchange(unit, product) }
    :goodwill => @refund(1, [])
    :run => @run()
  }
}

fn Story.run(edit self) {
  var saved = books.read(@journal)
  saved.post(@order, shop.tax_rates())
  expect saved.documents.starts_with(@documents)
  @journal = saved.journal
  @documents = saved.documents

  var again = books.read(@journal)
  again.post(@order, shop.tax_rates())
  expect again.journal == @journal
}

fn cents_of(node: json.Node) -> Int {
  (Money.read(node.json()) else panic("that's an amount")).units
}

// Returns the goods that each refund and exchange was credited for.
fn Story.audit(self) -> Map<Text, List<Text>> {
  var left = Map<Text, Int>(), places = Map<Text, Text>(), credited = Map<Text, List<Text>>()
  var documented = 0, delivery = 0, sales = 0
  for text in @documents.utf8_lossy().lines() {
    document = json.parse(text)
    is_sale = document.at("type").text() == "sale"
    if is_sale { sales += 1 }
    for line in document.at("lines").items() {
      gross = cents_of(line.at("gross"))
      expect cents_of(line.at("net")) + cents_of(line.at("tax")) == gross
      place = "{document.at("destination").at("country").text()} {line.at("tax_percent").json()}"
      goods = line.at("goods").at("line").as_text()
      if is_sale {
        key = "{document.at("number").text()} {line.at("number").int()}"
        left[key] = gross
        places[key] = place
        documented += gross
        if goods is none { delivery += gross }
      } else {
        key = "{document.at("sale").text()} {line.at("sale_line").int()}"
        expect places.get(key) == place
        left.get_or_insert(key, 0) -= gross
        documented -= gross
        cause = document.at("cause")
        id = cause.at("refund").as_text() else cause.at("exchange").text()
        label = "{goods else "delivery"} {place}"
        credited.get_or_insert(id, []).append(List.filled(line.at("quantity").int(), label))
      }
    }
  }

  expect sales == @order.shipments.size
  expect left.all((_, cents) => cents >= 0)
  expect delivery <= @order.delivery_charge.units

  statement =
    json.parse(@journal.utf8_lossy().lines().last_where(line => line.contains("statement")) else "")
  var unresolved = 0
  for each in statement.at("unresolved").items() {
    expect each.at("reason").text() != "order_held"
    unresolved += cents_of(each.at("amount"))
  }

  kept =
    @order.payments.sum(each => each.amount.units) - @order.refunds.sum(each => each.amount.units)
  expect documented + unresolved == kept
  credited
}

fn played(delivery: Cents, steps: [Step]) -> Story {
  var story = new_story(delivery)
  for _ in 0..3 { story.play(:ship(0, 3)) }
  for step in steps { story.play(step) }
  story.run()
  story
}

test "every order balances, whatever was refunded" (delivery: Cents, steps: Steps) {
  _ = played(delivery, steps).audit()
}

// A goodwill refund can happen to equal a price, which no program could tell, so these have none.
test "a credit is for the goods and destination that its refund was for" (
  delivery: Cents,
  steps: Steps,
) {
  story = played(delivery, steps.filter(step => step is not :goodwill))
  for id, labels in story.audit() { expect labels.sorted() == story.truth.get(id)?.sorted() }
}

test "running daily divides delivery as running once does" (delivery: Cents, picks: List<Pick>) {
  shipments = (picks + List.filled(11, 0)).first_items(11).map(pick => Step.ship(pick, none))
  once = played(delivery, shipments)
  daily = played(delivery, shipments.flat_map(step => [Step.run, step]))
  expect delivery_lines(daily) == delivery_lines(once)
  expect delivery_lines(once).sum() == delivery
}

fn delivery_lines(story: Story) -> List<Int> {
  var amounts = List<Int>()
  for text in story.documents.utf8_lossy().lines() {
    document = json.parse(text)
    var cents = 0
    for line in document.at("lines").items() {
      if line.at("description").text() == "Delivery" { cents += cents_of(line.at("gross")) }
    }

    amounts.push(cents)
  }

  amounts
}
