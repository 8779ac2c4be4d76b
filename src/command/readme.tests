// Follows the first conversion in README.md, and checks that it shows just what happens.
import server/scenarios { run_command, write_file }
import ./machine { example, example_rates, text_of, with_tool }

const readme: [u8] = embed "../../README.md"
const noted: [u8] = embed "../../examples/noted.json"

fn is_shown(command: Str, output: Str) -> Bool {
  readme.contains("    $ {command}\n" + output.lines().map(line => "    {line}\n").join("") + "\n")
}

fn runs_as_shown(export: Str) -> Bool {
  arguments = "{export} --rates examples/rates.csv --books tmp/books"
  is_shown("tmp/main {arguments}", run_command(arguments).stdout)
}

test "the example in README.md runs as shown" with scenarios {
  with_tool(() => {
    write_file("examples/orders.json", example)
    write_file("examples/noted.json", noted)
    write_file("examples/rates.csv", example_rates)
    expect runs_as_shown("examples/orders.json")
    expect is_shown("cat tmp/books/unresolved.csv", text_of("tmp/books/unresolved.csv"))

    note = noted.utf8_lossy().lines().filter(line => line.contains("return_notes")).join("")
    expect note != "" and readme.contains(note)
    expect runs_as_shown("examples/noted.json")
    credit = text_of("tmp/books/documents.jsonl").lines().last_items(1).join("")
    expect is_shown("tail -n 1 tmp/books/documents.jsonl", credit)
  })
}
