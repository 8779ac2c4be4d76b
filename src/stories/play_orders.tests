// Plays out a story: a random history of one order, in which it's known what each shipment and
// refund really was. In this folder, the play_ files make stories, the audit_ files check rules on
// the books that a story leaves, and the model_ files work out slowly what those books should say.
import time { Date }
import ../books
import ../money { Money, Tolerance }
import ../orders {
  Address, DatedAddress, Exchange, Item, Line, Note, Order, Payment, Refund, Returned, Shipment,
}
import ../shop
import ../written { Row, Written }

pub table Product | cents: Int | ordered: Int {
  mug             | 1200       | 4
  cup             | 1200       | 2
  book            | 700        | 3
  jug             | 500        | 2
}

// What a price is overwritten with. Each but the first is also some product's.
pub table Price | cents: Int {
  free          | 0
  low           | 500
  middle        | 700
  high          | 1200
}

pub table Place | country: Str {
  germany       | "DE"
  france        | "FR"
}

// What a return note says, and whether it names its refund.
pub type Detail = text | items | shipments
pub data Loose { detail: Detail, is_late: Bool }  // A late one is dated the next day.
pub type Noting = no_note | loose(Loose) | tied(Detail)
pub type Pick = Int where 0 <= it < 11

pub type Step =
  | ship(Pick, Pick?)
  | ship_line(Pick)  // all that's left of it, as one item
  | set_more_to_ship(Bool)
  | move_to(Place)
  | give_back(Pick, Pick?, Noting)
  | refund_delivery(shipment: Pick, goods: Pick?, Noting)
  | waive_delivery  // all that hasn't been refunded, whether or not it's on a sale yet
  | cancel(Pick, cuts_line: Bool, Loose?)
  | cancel_the_rest  // all the goods that are still to come, but not their delivery
  | exchange(Pick, Product, names_shipment: Bool, Loose?)
  | leave_debt(Pick)  // an exchange for the dearest product, whose difference isn't paid
  | give_back_less_debt(Pick, Pick?, Noting)
  | overwrite_address(Place)
  | overwrite_price(Pick, Price)
  | goodwill(Cents)          // with no note
  | set_clock_stopped(Bool)  // so that several things happen on one day
  | set_describing(Bool)     // so that the refund of a difference has a text that names its goods
  | run

pub fn Step.without_loose_note(self) -> Step {
  match self {
    :give_back(first, second, :loose(_)) => :give_back(first, second, :no_note)
    :give_back_less_debt(first, second, :loose(_)) => :give_back_less_debt(first, second, :no_note)
    :refund_delivery(shipment, goods, :loose(_)) => :refund_delivery(shipment, goods, :no_note)
    :cancel(pick, cuts_line, _) => :cancel(pick, cuts_line, none)
    :exchange(pick, product, names_shipment, _) => :exchange(pick, product, names_shipment, none)
    else => self
  }
}

pub type Steps = List<Step> where it.size <= 30
pub type Cents = Int where 0 <= it <= 1500

// One unit that the customer has.
pub data Unit { line: Text, shipment: Text, cents: Int, country: Text, percent: Text }

pub data Story {
  order: Order,
  today: Date,
  is_clock_stopped: Bool = false,
  is_describing: Bool = false,
  steps: Int = 0,
  country: Text = "DE",
  to_ship: List<(Text, Product)>,
  held: List<Unit> = [],
  truth: Map<Text, List<Text>> = Map(),  // the units in each shipment, refund and exchange
  is_delivery_due: Bool = false,  // whether all of the charge should be sold or repaid by now
  cancelled: Map<Text, List<Text>> = Map(),  // the line of each unit that such a refund was for
  cut_late: Map<Text, Int> = Map(),  // how many of those each line has lost since they were settled
  owed: Int = 0,
  less_debt: List<Text> = [],         // the refunds that a debt was taken off
  differences: List<Text> = [],       // the refunds of a difference in price
  exchanged: Map<Text, Int> = Map(),  // the cents that each exchange's unit was sold for
  is_misleading: Bool = false,        // whether the export no longer shows what some refund was for
  deliveries_refunded: Set<Text> = Set(),
  waiver: Text? = none,  // the refund of all the other delivery
  shipments_sold: Int = 0,
  tolerance: Tolerance = 0,
  journal: List<u8> = [],
  documents: List<u8> = [],
}

fn Unit.label(self) -> Text { written.label_of(@line, @cents, @country, @percent) }

fn Unit.returned(self, names_shipment: Bool) -> Returned {
  Returned { line: @line, quantity: 1, shipment: if names_shipment { @shipment } else { none } }
}

fn percent_for(product: Product, country: Str, date: Date) -> Text {
  if country == "FR" {
    return if product is :book { "5.5000" } else { "20.0000" }
  }

  if product is :book { "7.0000" } else if date < shop.day(20) { "19.0000" } else { "25.0000" }
}

fn line_of(id: Str, product: Product, quantity: Int) -> Line {
  Line {
    ..shop.line(product.name, quantity, Money.units(product.cents)),
    id,
    name: id,
    sku: "#{id}",
  }
}

pub fn new_story(delivery: Cents) -> Story {
  lines = Product.all.map(product => line_of(product.name, product, product.ordered))
  Story {
    order: Order { ..shop.paid_order(lines, Money.units(delivery)), more_to_ship: true },
    today: shop.day(10),
    to_ship: Product.all.flat_map(
      product => List.filled(product.ordered, ("{product.name}", product))
    ),
  }
}

fn draw<T: Copy + Owned>(edit from: List<T>, first: Pick, second: Pick? = none) -> List<T> {
  var drawn = List<T>()
  for pick in [some(first), second] {
    if pick is some(at) and from.size > 0 { drawn.push(from.remove(at % from.size)) }
  }

  drawn
}

pub fn Story.price_of(self, id: Str) -> Int {
  (@order.lines.first_where(line => line.id == id)
    else panic("no line is removed")).unit_price.units
}

fn Story.ship(edit self, units: [(Text, Product)], is_one_item: Bool = false) {
  if units.is_empty() { return }
  items: List<Item> = if is_one_item {
    [Item { line: units[0].0, quantity: units.size }]
  } else {
    units.map(((line, _)) => Item { line, quantity: 1 })
  }

  @order.shipments.push(Shipment { id: "P{@steps}", date: @today, items })
  for (line, product) in units {
    percent = percent_for(product, @country, @today)
    unit = Unit { line, shipment: "P{@steps}", cents: @price_of(line), country: @country, percent }
    @truth.get_or_insert("P{@steps}", []).push(unit.label())
    @held.push(unit)
  }
}

fn Story.ship_line(edit self, pick: Pick) {
  if @to_ship.is_empty() { return }
  chosen = copy @to_ship[pick % @to_ship.size]
  units = @to_ship.filter(unit => unit == chosen)
  @to_ship.retain(unit => unit != chosen)
  @ship(units, is_one_item: true)
}

fn Story.refund(edit self, cents: Int, units: [Unit]) {
  @order.refunds.push(Refund { id: "R{@steps}", date: @today, amount: Money.units(cents) })
  @truth["R{@steps}"] = units.filter(unit => unit.cents > 0).map(unit => unit.label())
}

// `delivery` has the rows of one sale's delivery, if that's refunded too.
fn Story.give_back(edit self, units: [Unit], noting: Noting, delivery: [Row] = []) {
  if units.is_empty() and delivery.is_empty() { return }
  @refund(units.sum(unit => unit.cents) + delivery.sum(row => row.gross), units)
  @truth.get_or_insert("R{@steps}", []).append(delivery.map(row => row.label()))
  match noting {
    :no_note => {}
    :loose(loose) => @add_loose(note_of(@today, units, loose.detail), loose)
    :tied(detail) => {
      var note = Note { ..note_of(@today, units, detail), refund: "R{@steps}" }
      if detail is not :text {
        note.delivery_of = delivery.first_items(1).map(row => row.source)
      }

      @order.return_notes.push(note)
    }
  }
}

fn Story.give_back_less_debt(edit self, units: [Unit], noting: Noting) {
  @give_back(units, noting)
  if not (0 < @owed < units.sum(unit => unit.cents)) { return }
  @order.refunds[@order.refunds.size - 1].amount -= Money.units(@owed)
  @less_debt.push("R{@steps}")
  @owed = 0
}

fn Story.add_loose(edit self, take note: Note, loose: Loose) {
  if loose.is_late {
    note.date = note.date.plus_days(1) else panic("a story is short")
  }

  @order.return_notes.push(note)
}

fn note_of(date: Date, units: [Unit], detail: Detail) -> Note {
  if detail is :text {
    return Note { date, text: units.group_by(unit => copy unit.line).keys().join(" and ") }
  }

  alike = units.group_by(unit => unit.returned(names_shipment: detail is :shipments))
  Note { date, items: alike.map((item, same) => Returned { ..item, quantity: same.size }) }
}

// The shop reads the amount from the sale, so that has to have been issued.
fn Story.refund_delivery(edit self, pick: Pick, goods: Pick?, noting: Noting) {
  if @waiver is not none { return }
  at = pick % @order.shipments.size
  if at >= @shipments_sold { @run() }
  id = copy @order.shipments[at].id
  if not @deliveries_refunded.add(id) { return }
  units = if goods is some(unit) { draw(edit @held, unit) } else { [] }
  @give_back(units, noting, @written().deliveries().filter(row => row.source == id))
}

fn Story.waive_delivery(edit self) {
  if @waiver is not none { return }
  refunded = @written().deliveries().filter(row => @deliveries_refunded.has(row.source))
  @refund(@order.delivery_charge.units - refunded.sum(row => row.gross), [])
  @waiver = "R{@steps}"
}

// The labels of what a refund or an exchange should be credited for, sorted.
pub fn Story.truth_of(self, source: Str) -> List<Text> {
  if @waiver != source { return @truth[source].sorted() }
  waived = @written().deliveries().filter(row => not @deliveries_refunded.has(row.source))
  waived.map(row => row.label()).sorted()
}

fn Story.replace(edit self, unit: Unit, product: Product, names_shipment: Bool) {
  id = "new{@order.lines.size}"
  @order.lines.push(Line { ..line_of(id, product, 1), is_replacement: true })
  @to_ship.push((id, product))
  returned = unit.returned(names_shipment)
  @order.exchanges.push(Exchange { id: "X{@steps}", date: @today, returned: [returned] })
  @truth["X{@steps}"] = [unit.label()]
  @exchanged["X{@steps}"] = unit.cents
}

fn Story.exchange(edit self, unit: Unit, product: Product, names_shipment: Bool, note: Loose?) {
  @replace(unit, product, names_shipment)
  @charge(product.cents - unit.cents, "{unit.line} and {@order.lines[@order.lines.size - 1].id}")
  if note is some(loose) { @add_loose(note_of(@today, [unit], loose.detail), loose) }
}

// The shop may cut the line, or leave the unit there. So does a cut that stands for an earlier
// unit.
fn Story.cancel(edit self, id: Str, cuts_line: Bool, note: Loose?) {
  cents = @price_of(id)
  @charge(-cents, id)
  if cents > 0 and note is some(loose) {
    var said = Note { date: @today, text: id }
    if loose.detail is not :text { said.items = [Returned { line: id, quantity: 1 }] }
    @add_loose(said, loose)
  }

  settled = @written().repaid.sum(each => each.unshipped.count(other => other == id))
  edit line = @order.lines.first_where(each => each.id == id) else panic("no line is removed")
  if cuts_line and line.quantity > 1 {
    line.quantity -= 1
    if settled == (@cut_late.get(id) else 0) { return }
    @cut_late.increment(id)
  }

  @cancelled["R{@steps}"] = [id]
}

// A run sees the shipments first, so that delivery may have been kept back.
fn Story.cancel_the_rest(edit self) {
  @run()
  lines = @to_ship.map(((line, _)) => line)
  @refund(lines.sum(line => @price_of(line)), [])
  @order.return_notes.push(Note { date: @today, refund: "R{@steps}", items: [], delivery_of: [] })
  @cancelled["R{@steps}"] = lines
  @to_ship.clear()
  @order.more_to_ship = false
}

// What's overwritten before any run has seen it is lost, so these two let a run see the shipments.
fn Story.overwrite_address(edit self, place: Place) {
  if @shipments_sold < @order.shipments.size { @run() }
  @country = place.country
  for edit change in @order.addresses { change.address.country = place.country }
}

// The customer pays the new price for the units that are still to come.
fn Story.overwrite_price(edit self, at: Int, cents: Int) {
  if @shipments_sold < @order.shipments.size { @run() }
  id = copy @order.lines[at].id
  repaid = @written().repaid.filter(each => each.unshipped.has(id)).map(each => each.refund)
  if @cancelled.any((refund, lines) => lines.has(id) and not repaid.has(refund)) {
    @is_misleading = true
  }

  @charge((cents - @price_of(id)) * @to_ship.count(((line, _)) => line == id), id)
  @order.lines[at].unit_price = Money.units(cents)
}

fn Story.charge(edit self, extra: Int, goods: Str) {
  if extra > 0 { @order.payments.push(Payment { amount: Money.units(extra) }) }
  if extra < 0 {
    @refund(-extra, [])
    @differences.push("R{@steps}")
    if @is_describing {
      @order.return_notes.push(Note { date: @today, refund: "R{@steps}", text: goods })
    }
  }
}

// The export shows just one payment difference, so a debt can't be told from what's added to it.
// That includes the excess of an exchange in doubt, which counts at its goods' highest price.
fn Story.hides_a_debt(self, posted: books.Books) -> Bool {
  if @owed == 0 and @less_debt.is_empty() { return false }
  repaid = @written().repaid.map(each => each.refund)
  debts = @less_debt.count(id => not repaid.has(id)) + if @owed > 0 { 1 } else { 0 }
  others = @differences.count(id => not repaid.has(id) and not @cancelled.has(id))
    + written.read(posted.documents, posted.journal).listed.count(each => {
      each.source is some(id) and @exchanged.get(id) is some(cents) and cents != -each.amount
    })

  debts > 0 and debts + others > 1
}

// What a step adds to the order has the step's number in its id.
fn Story.begin_step(edit self, needs_new_day: Bool = false) {
  @steps += 1
  if needs_new_day or not @is_clock_stopped {
    @today = @today.plus_days(1) else panic("a story is short")
  }
}

// Plays a step that only refunds that much. The caller may add a note for the refund it returns.
pub fn Story.play_bare_refund(edit self, cents: Int) -> Refund {
  @begin_step()
  @refund(cents, [])
  @last_refund()
}

pub fn Story.last_refund(self) -> Refund { @order.refunds.last() else panic("one was played") }

pub fn Story.play(edit self, step: Step) {
  // A new address would apply to a shipment made earlier that day.
  @begin_step(needs_new_day: step is :move_to(_))
  match step {
    :ship(first, second) => @ship(draw(edit @to_ship, first, second))
    :ship_line(pick) => @ship_line(pick)
    :set_more_to_ship(is_on) => @order.more_to_ship = is_on
    :move_to(place) => {
      @country = place.country
      @order.addresses.push(DatedAddress { date: @today, address: Address { country: @country } })
    }
    :give_back(first, second, noting) => @give_back(draw(edit @held, first, second), noting)
    :refund_delivery(shipment, goods, noting) => @refund_delivery(shipment, goods, noting)
    :waive_delivery => @waive_delivery()
    :cancel(pick, cuts_line, note) => for (line, _) in draw(edit @to_ship, pick) {
      @cancel(line, cuts_line, note)
    }
    :cancel_the_rest => @cancel_the_rest()
    :exchange(pick, product, names_shipment, note) => for unit in draw(edit @held, pick) {
      @exchange(unit, product, names_shipment, note)
    }
    :leave_debt(pick) => for unit in draw(edit @held, pick) {
      @replace(unit, :mug, names_shipment: true)
      @owed += Product.mug.cents - unit.cents
    }
    :give_back_less_debt(first, second, noting) =>
      @give_back_less_debt(draw(edit @held, first, second), noting)
    :overwrite_address(place) => @overwrite_address(place)
    :overwrite_price(pick, price) => @overwrite_price(pick % @order.lines.size, price.cents)
    :goodwill(cents) => @refund(cents, [])
    :set_clock_stopped(is_stopped) => @is_clock_stopped = is_stopped
    :set_describing(is_on) => @is_describing = is_on
    :run => @run()
  }
}

pub fn Story.run(edit self) {
  if @shipments_sold < @order.shipments.size and not @order.more_to_ship { @is_delivery_due = true }
  @shipments_sold = @order.shipments.size

  var saved = books.read(@journal)
  saved.post(@order, shop.tax_rates(), @tolerance)
  expect saved.documents.starts_with(@documents)
  if @hides_a_debt(saved) { @is_misleading = true }
  @journal = saved.journal
  @documents = saved.documents

  var again = books.read(@journal)
  again.post(@order, shop.tax_rates(), @tolerance)
  expect again.journal == @journal
}

pub fn Story.written(self) -> Written { written.read(@documents, @journal) }

pub fn played(delivery: Cents, steps: [Step]) -> Story {
  var story = new_story(delivery)
  for _ in 0..3 { story.play(:ship(0, 3)) }
  for step in steps { story.play(step) }
  story.run()
  story
}
