// Everything that has been issued, for all orders. It's saved as a journal with one JSON entry on
// each line, and read back by replaying that.
import json { Json }
import ./account { Account }
import ./convert
import ./documents { Credit, Cut, Repayment, Sale }
import ./ledger { Ledger }
import ./money { Tolerance }
import ./orders { Order }
import ./rates { Rates }
import ./statements { Statement }

// An order's latest statement replaces its earlier ones, and so does a line's latest cut.
type Entry = sale(Sale) | credit(Credit) | repayment(Repayment) | statement(Statement) | cut(Cut)

Entry is Json {
  tag = :member("type")
  is_saved = true
}

pub type Books {
  pub readonly journal: List<u8> = [],
  pub readonly documents: List<u8> = [],  // the journal's sales and credits, for the tax system
  pub readonly statements: Map<Text, Statement> = Map(),
  pub readonly new_sales: Int = 0,
  pub readonly new_credits: Int = 0,
  ledgers: Map<Text, Ledger> = Map(),
}

pub data Damaged { line_number: Int, why: Text }

Damaged is Shown {
  fn text(self) -> Text { "line {@line_number}: {@why}" }
}

pub fn read(journal: [u8]) -> Books {
  claim if succeeds { result.journal == journal }

  var documents = List<u8>(), ledgers = Map<Text, Ledger>(), statements = Map<Text, Statement>()
  var rest = journal, line_number = 0
  while not rest.is_empty() {
    line_number += 1
    (line, some(after)) = rest.cut('\n') else fail Damaged { line_number, why: "it's cut short" }
    entry = json.decode_saved<Entry>(line) catch e { fail Damaged { line_number, why: "{e}" } }
    if entry is :sale(_) | :credit(_) { documents.extend(rest[..line.size + 1]) }
    if not replay(entry, edit ledgers, edit statements) {
      fail Damaged { line_number, why: "it doesn't follow from the lines before it" }
    }

    rest = after
  }

  Books { journal: copy journal, documents, statements, ledgers }
}

// Returns false for a document that this program wouldn't have issued at this point.
fn replay(
  take entry: Entry,
  edit ledgers: Map<Text, Ledger>,
  edit statements: Map<Text, Statement>,
) -> Bool {
  match take entry {
    :sale(sale) => {
      edit ledger = ledgers.get_or_insert(sale.order, Ledger.new())
      is_due = if sale.shipment is none {
        not ledger.accounts.is_empty() and sale.lines.all(line => line.goods is none)
      } else {
        ledger.accounts.all(account => account.sale.shipment != sale.shipment)
      }

      if not is_due or sale.number != ledger.next_number(sale.order) { return false }
      ledger.add_sale(sale)
    }
    :credit(credit) => {
      edit ledger = ledgers.get(credit.order) else return false
      return ledger.replay_credit(credit)
    }
    :repayment(repayment) =>
      ledgers.get_or_insert(repayment.order, Ledger.new()).add_repayment(repayment)
    :cut(cut) => {
      edit ledger = ledgers.get(cut.order) else return false
      if cut.units > (ledger.cancelled.get(cut.line) else return false) { return false }
      ledger.record_cut(cut)
    }
    :statement(statement) => statements[copy statement.order] = statement
  }

  true
}

spec fn Books.ledger_of(self, order: Str) -> Ledger { @ledgers.get(order) else Ledger.new() }

// Issues whatever the order lacks, and brings its statement up to date.
pub fn Books.post(edit self, order: Order, rates: Rates, tolerance: Tolerance = 0) {
  spec earlier = (old self).ledger_of(order.id)
  claim @journal.starts_with(old @journal) and @documents.starts_with(old @documents)
  claim @ledger_of(order.id).extends(earlier)
  claim every other: Text {
    other == order.id or @ledgers.get(other) == (old @ledgers).get(other)
  }

  claim @statements.get(order.id) is some(statement)
    and statements.balances(statement, order, @ledger_of(order.id))
    and (statement.is_held() or convert.accounts_for_all(order, @ledger_of(order.id), statement))

  // The documents gain just the ledger's new ones, and the journal gains them too.
  claim @documents
    == old @documents + lines_of(documents_since(earlier, @ledger_of(order.id))).bytes
  claim @journal.starts_with(old @journal + @documents[(old @documents).size..])

  before = @ledgers.get(order.id) else Ledger.new()
  after = convert.convert(order, rates, before, tolerance)
  issued = documents_since(before, after.ledger)
  var records = after.ledger.repayments[before.repayments.size..].map(each => Entry.repayment(each))
  for line, cut in after.ledger.cuts {
    if before.cuts.get(line) != cut { records.push(:cut(cut)) }
  }

  if @statements.get(order.id) != after.statement { records.push(:statement(after.statement)) }

  text = lines_of(issued)
  @documents.extend(text)
  @journal.extend(text)
  @journal.extend(lines_of(records))
  @new_sales += issued.count(entry => entry is :sale(_))
  @new_credits += issued.count(entry => entry is :credit(_))
  @ledgers[order.id] = after.ledger
  @statements[order.id] = after.statement
}

// How often these accounts have the entry as a sale or a credit.
spec fn times_in(accounts: [Account], entry: Entry) -> Int {
  accounts.sum(account => times_in_account(account, entry))
}

spec fn times_in_account(account: Account, entry: Entry) -> Int {
  match entry {
    :sale(sale) => if identical(account.sale, sale) { 1 } else { 0 }
    :credit(credit) => account.credits.count_of(credit)
    :repayment(_) | :statement(_) | :cut(_) => 0
  }
}

// Returns each sale and credit that's new, once, with a sale before its credits.
fn documents_since(before: Ledger, after: Ledger) -> List<Entry> {
  proved require after.extends(before)
  claim every entry: Entry {
    result.count_of(entry) == times_in(after.accounts, entry) - times_in(before.accounts, entry)
  }

  var entries = List<Entry>()
  for at, account in after.accounts {
    invariant every entry: Entry {
      entries.count_of(entry)
        == times_in(after.accounts[..at], entry)
          - times_in(before.accounts[..min(at, before.accounts.size)], entry)
    }

    if at >= before.accounts.size { entries.push(:sale(account.sale)) }
    known = before.accounts.get(at)?.credits.size else 0
    entries.append(account.credits[known..].map(credit => Entry.credit(credit)))
  }

  entries
}

// Whether the text has a line of JSON for each entry, in order, and nothing else.
spec fn has_lines_for(text: [u8], entries: [Entry]) -> Bool {
  lines = text.parts('\n')
  (text.is_empty() or text[text.size - 1] == '\n')
    and lines.size == entries.size + 1
    and every at, entry in entries { json.spells(lines[at], entry) }
}

fn lines_of(entries: [Entry]) -> Text {
  claim has_lines_for(result.bytes, entries)

  var text = ""
  for entry in entries {
    line = json.encode(entry)
    proof one_more_line(text.bytes, line.bytes)
    text.add(line)
    text.push('\n')
  }

  text
}

proof fn one_more_line(text: [u8], line: [u8]) {
  require text.is_empty() or text[text.size - 1] == '\n'
  require not line.has('\n')

  spec lines = text.parts('\n')
  claim (text + line + ['\n']).parts('\n') == lines[..lines.size - 1] + [line, []]
}
