// Everything that has been issued, for all orders. It's saved as a journal with one JSON entry on
// each line, and read back by replaying that.
import json { Json }
import ./convert
import ./documents { Credit, Repayment, Sale }
import ./ledger { Ledger }
import ./orders { Order }
import ./rates { Rates }
import ./statements { Statement }

// An order's latest statement replaces its earlier ones.
type Entry = sale(Sale) | credit(Credit) | repayment(Repayment) | statement(Statement)

Entry is Json {
  tag = :member("type")
  is_saved = true
}

pub type Books {
  pub readonly journal: List<u8> = [],
  pub readonly documents: List<u8> = [],  // the journal's sales and credits, for the tax system
  pub readonly statements: Map<Text, Statement> = Map(),
  pub readonly new_sales: Int = 0,
  pub readonly new_credits: Int = 0,
  ledgers: Map<Text, Ledger> = Map(),
}

pub data Damaged { line_number: Int, why: Text }

Damaged is Shown {
  fn text(self) -> Text { "line {@line_number}: {@why}" }
}

pub fn read(journal: [u8]) -> Books {
  claim if succeeds { result.journal == journal }

  var documents = List<u8>(), ledgers = Map<Text, Ledger>(), statements = Map<Text, Statement>()
  var rest = journal, line_number = 0
  while not rest.is_empty() {
    line_number += 1
    (line, some(after)) = rest.cut('\n') else fail Damaged { line_number, why: "it's cut short" }
    entry = json.decode_saved<Entry>(line) catch e { fail Damaged { line_number, why: "{e}" } }
    if entry is :sale(_) | :credit(_) { documents.extend(rest[..line.size + 1]) }
    if not replay(entry, edit ledgers, edit statements) {
      fail Damaged { line_number, why: "it doesn't follow from the lines before it" }
    }

    rest = after
  }

  Books { journal: copy journal, documents, statements, ledgers }
}

// Returns false for a document that this program wouldn't have issued at this point.
fn replay(
  take entry: Entry,
  edit ledgers: Map<Text, Ledger>,
  edit statements: Map<Text, Statement>,
) -> Bool {
  match take entry {
    :sale(sale) => {
      edit ledger = ledgers.get_or_insert(sale.order, Ledger.new())
      if ledger.accounts.any(account => account.sale.shipment == sale.shipment) { return false }
      ledger.add_sale(sale)
    }
    :credit(credit) => {
      edit ledger = ledgers.get(credit.order) else return false
      return ledger.replay_credit(credit)
    }
    :repayment(repayment) =>
      ledgers.get_or_insert(repayment.order, Ledger.new()).add_repayment(repayment)
    :statement(statement) => statements[copy statement.order] = statement
  }

  true
}

// Issues whatever the order lacks, and brings its statement up to date.
pub fn Books.post(edit self, order: Order, rates: Rates) {
  claim @journal.starts_with(old @journal) and @documents.starts_with(old @documents)

  before = @ledgers.get(order.id) else Ledger.new()
  after = convert.convert(order, rates, before)
  var entries = entries_since(before, after.ledger)
  if @statements.get(order.id) != after.statement { entries.push(:statement(after.statement)) }

  @journal.extend(lines_of(entries))
  @documents.extend(lines_of(entries.filter(entry => entry is :sale(_) | :credit(_))))
  @new_sales += entries.count(entry => entry is :sale(_))
  @new_credits += entries.count(entry => entry is :credit(_))
  @ledgers[order.id] = after.ledger
  @statements[order.id] = after.statement
}

fn entries_since(before: Ledger, after: Ledger) -> List<Entry> {
  var entries = List<Entry>()
  for at, account in after.accounts {
    if at >= before.accounts.size { entries.push(:sale(account.sale)) }
    known = before.accounts.get(at)?.credits.size else 0
    for credit in account.credits[known..] { entries.push(:credit(credit)) }
  }

  for each in after.repayments[before.repayments.size..] { entries.push(:repayment(each)) }
  entries
}

fn lines_of(entries: [Entry]) -> Text { entries.map(entry => "{json.encode(entry)}\n").join("") }
