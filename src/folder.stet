// Keeps the books in a folder. The journal is the record, and the other files are made from it.
import io
import ./books { Books }
import ./reports

const journal_name = "journal.jsonl"
const documents_name = "documents.jsonl"
const unresolved_name = "unresolved.csv"
const balances_name = "balances.csv"

// The saved files can't be trusted, so nothing may be added to them.
pub data Untrusted { why: Text }

Untrusted is Shown {
  fn text(self) -> Text { @why }
}

pub fn would_overwrite(folder: Path, file: Path) -> Bool {
  for name in [journal_name, documents_name, unresolved_name, balances_name] {
    if io.is_same_file("{folder}/{name}", file) { return true }
  }

  false
}

// Loads the books, applies the change and saves them, while other runs wait.
pub fn update(folder: Path, change: fn(edit Books)) -> Books {
  io.make_folders(folder)
  _lock = io.lock("{folder}/")
  var current = load(folder)
  change(edit current)

  // The journal goes first. If the run stops after that, the next one makes the rest from it.
  io.save("{folder}/{journal_name}", current.journal)
  io.save("{folder}/{documents_name}", current.documents)
  statements = current.statements.values()
  io.save("{folder}/{unresolved_name}", reports.unresolved(statements))
  io.save("{folder}/{balances_name}", reports.balances(statements))
  current
}

fn load(folder: Path) -> Books {
  loaded = books.read(read_if_there("{folder}/{journal_name}")) catch books.Damaged(damage) {
    fail Untrusted { why: "{journal_name} is damaged at {damage}" }
  }

  // The documents may lag behind the journal, but anything else means that one of them was altered.
  if not loaded.documents.starts_with(read_if_there("{folder}/{documents_name}")) {
    fail Untrusted {
      why: "{documents_name} doesn't match {journal_name}, so restore the one that was changed",
    }
  }

  loaded
}

fn read_if_there(path: Path) -> List<u8> {
  io.read(path) catch io.Error { reason: :missing, .. } { [] }
}
