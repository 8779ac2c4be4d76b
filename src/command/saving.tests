// How the books are saved, and what happens if they are altered or a run is cut short.
import server/scenarios {
  check_all_or_nothing, check_concurrent, read_file, run_command, write_file,
}
import ./machine { first_run, later_run, refusal, text_of, with_tool }

test "the documents file has each of the journal's sales and credits once" with scenarios {
  with_tool(() => {
    for command in [first_run, later_run, first_run, later_run] {
      _ = run_command(command)
      documents = text_of("books/documents.jsonl").lines()
      expect documents == text_of("books/journal.jsonl").lines().filter(line => {
        line.starts_with(`{"type":"sale"`) or line.starts_with(`{"type":"credit"`)
      })

      expect documents.size == Set.of(documents).size
    }

    expect text_of("books/documents.jsonl").lines().size == 8
  })
}

test "books that were altered are refused, and left as they are" with scenarios {
  path = each("books/documents.jsonl", "books/journal.jsonl")
  with_tool(() => {
    _ = run_command(first_run)
    altered = text_of(path).replace("Nice", "Metz")
    write_file(path, altered)
    expect run_command(later_run) == refusal(
      3,
      "documents.jsonl doesn't match journal.jsonl, so restore the one that was changed",
    )
    expect text_of(path) == altered
  })
}

test "a damaged journal is refused, even when it's the only file" with scenarios {
  with_tool(() => {
    write_file("journal.jsonl", `{"type":"sale"`)
    expect run_command("orders.json --rates rates.csv --books .")
      == refusal(3, "journal.jsonl is damaged at line 1: it's cut short")
    expect read_file("documents.jsonl") is none
  })
}

test "a lost journal doesn't lead to the documents being issued again" with scenarios {
  with_tool(() => {
    _ = run_command(first_run)
    write_file("books/journal.jsonl", "")
    expect run_command(first_run).exit_code == 3
  })
}

test "two runs at once act as if one ran after the other" with scenarios {
  (first, second) = each((first_run, later_run), (later_run, first_run), (first_run, first_run))
  with_tool(() => check_concurrent(first, second))
}

test "whatever fails, the journal is the old one or the new one" with scenarios {
  with_tool(() => {
    _ = run_command(first_run)

    // An empty export makes the other files from the journal, and counts what's unresolved.
    check_all_or_nothing(later_run, reads: ["empty.json --rates rates.csv --books books"])
  })
}
