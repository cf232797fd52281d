// These tests run the real main on a simulated machine.
import tasks
import server/scenarios { CommandResult, run_command, start_command }
import ./book { Asset }
import ./helpers { month }
import ./journal { Journal }
import ./revision { Revision }

const van = """
  \{"closed_through": "2026-01",
   "policy": \{"materiality": 50, "supplier_credits": \{"correct_within_months": 12}},
   "assets": [\{"id": "van", "components": [\{
     "id": "body",
     "terms": \{"cost": 300, "start": "2026-01", "life_months": 3, "method": "straight_line"},
     "posted": [\{"month": "2026-01", "amount": 100.00}]}]}]}
  """

fn with_tool(scene: fn()) {
  scenarios.run(main, autostart: false, files: [("van.json", van)], scene)
}

fn refused(message: Str) -> CommandResult {
  CommandResult { exit_code: 1, stderr: "depreciation: {message}\n" }
}

test "a book is read from a file or from standard input" with scenarios {
  with_tool(() => {
    from_file = run_command("van.json --format json")
    expect json.decode<Revision>(from_file.stdout) == depreciation.revise(json.decode<Book>(van))
    expect run_command("- --format json", input: van) == from_file
  })
}

const depot: Str = embed "../examples/depot.json"
const depot_report: Str = embed "../examples/depot.txt"

test "the example's report" with scenarios {
  with_tool(() => {
    expect run_command("-", input: depot) == CommandResult { stdout: depot_report }
  })
}

test "a report can show each month" with scenarios {
  expected = """
    The open month is 2026-02.

    van/body: cost 300.00, salvage 0.00, posted 100.00

      Schedule  Charges  Book value
      2026-02    100.00      100.00
      2026-03    100.00        0.00

    """
  with_tool(() => {
    expect run_command("van.json --format monthly").stdout == expected
  })
}

test "a report says when a schedule stops under the salvage value" with scenarios {
  raised = depot.replace(`"estimate", "life_months": 48`, `"estimate", "salvage": 15000`)
  with_tool(() => {
    expect run_command("-", input: raised).stdout
      .contains("stops at 12,800.00 as the salvage estimate is above that")
  })
}

test "an event that changes nothing is refused" with scenarios {
  with_tool(() => {
    expect run_command(
      "-",
      input: depot.replace(`"estimate", "life_months": 48`, each(`"estimate"`, `"correction"`)),
    ) == refused(`"events[1].change": must change something`)
  })
}

test "a mistake in a book is named, and nothing is printed" with scenarios {
  with_tool(() => {
    expect run_command("-", input: van.replace(`"cost": 300`, `"cost": 300, "salvage": 301`))
      == refused("component van/body: the salvage value would be above the cost")
    expect run_command("-", input: van.replace(`"cost": 300`, `"cost": 300, "savlage": 1`))
      == refused(
        `"assets[0].components[0].terms": line 5: savlage isn't allowed here. Did you mean salvage?`
      )
    expect run_command("-", input: van.replace("300", "300.001"))
      == refused(`"assets[0].components[0].terms.cost": must have at most 2 digits after the point`)
    expect run_command("-", input: van.replace("300", "-300"))
      == refused(`"assets[0].components[0].terms.cost": must be 0 to 1000000000000000`)
  })
}

const depot_journal: Str = embed "../examples/depot-journal.txt"

test "the example's journal, with each account's total for each month" with scenarios {
  with_tool(() => {
    expect run_command("- --close 2027-04", input: depot) == CommandResult { stdout: depot_journal }
  })
}

const readme: Str = embed "../README.md"
const readme_book: Str = embed "../examples/van.json"

test "the close in README.md runs as it's shown" with scenarios {
  blocks = readme.split_text("```").list()
  shown = blocks.filter_map(block => block.strip_prefix("json\n") else block.strip_prefix("text\n"))
  [book, january, next_book, events, february] = shown else panic("it should show five things")

  expect book == readme_book
  with_tool(() => {
    expect run_command("- --close 2027-01", input: book).stdout == january
    expect run_command("- --close 2027-01 --format book", input: book).stdout == next_book
    expect run_command("- --close 2027-02", input: next_book.replace(`"events": []`, events)).stdout
      == february
  })
}

test "a close can print its journal as JSON, or a next book that can be read again" with scenarios {
  book = depot.replace(`"materiality"`, `"year_starts": 1, "materiality"`)
  closed = closing.close(json.decode<Book>(book), month("2027-04"))
  with_tool(() => {
    journal = run_command("- --close 2027-04 --format json", input: book).stdout
    expect json.decode_strict<Journal>(journal) == closed.journal

    january = run_command("- --close 2027-01 --format book", input: book).stdout
    april = run_command("- --close 2027-04 --format book", input: january).stdout
    expect json.decode_strict<Book>(april) == closed.next_book
  })
}

test "a close that's refused prints no journal and no book" with scenarios {
  format = each("yearly", "json", "book")
  no_such_month = depot.replace(`"materiality"`, "\"year_starts\": {each(0, 13)}, \"materiality\"")
  with_tool(() => {
    expect run_command("- --close 2026-12 --format {format}", input: depot)
      == refused("the book: that month is closed already")
    expect run_command("- --close 2027-01 --format {format}", input: no_such_month)
      == refused(`"policy.year_starts": must be 1 to 12`)
  })
}

fn with_merging(value: Str) -> Text {
  depot.replace(`"materiality"`, "\"merge_postings\": {value}, \"materiality\"")
}

test "merging changes only the next book, which keeps the setting" with scenarios {
  with_tool(() => {
    expect run_command("-", input: with_merging("true")).stdout == depot_report
    expect run_command("- --close 2027-04", input: with_merging("true")).stdout == depot_journal

    april = run_command("- --close 2027-04 --format book", input: with_merging("true")).stdout
    expect april.contains(`"merge_postings": true`) and april.count(`"earlier_years"`) == 3

    listed = run_command("- --close 2027-04 --format book", input: depot).stdout
    expect not listed.contains("merge_postings") and listed.count(`"earlier_years"`) == 11
    expect run_command("- --close 2027-04 --format book", input: with_merging("false")).stdout
      == listed
  })
}

test "a setting for merging that isn't true or false is refused" with scenarios {
  value = each(`"yes"`, `"true"`, "1", "null")
  problem = if value == "null" { "is null" } else { "must be true or false" }
  command = each("-", "- --close 2027-04", "- --close 2027-04 --format book")
  with_tool(() => {
    expect run_command(command, input: with_merging(value))
      == refused(`"policy.merge_postings": ` + problem)
  })
}

test "a wrong month to close, or a next book without one, exits with 2" with scenarios {
  with_tool(() => {
    expect run_command("van.json --close 2027-13") == CommandResult {
      exit_code: 2,
      stderr: "depreciation: --close must be a year and month, such as 2026-01 (see --help)\n",
    }

    expect run_command("van.json --format book") == CommandResult {
      exit_code: 2,
      stderr: "depreciation: --format book needs --close (see --help)\n",
    }
  })
}

test "a month's totals can be more than any one amount" {
  var book = json.decode<Book>(van.replace("300", "1000000000000000").replace("100.00", "0"))
  book.closed_through = month("2026-12")
  book.assets = List.filled_by(100, at => Asset { ..book.assets[0], id: "{at}" })
  expect close(book, month("2027-01"), :yearly).contains(" 100,000,000,000,000,000.00\n")
}

test "a file that can't be read exits with 2" with scenarios {
  with_tool(() => {
    expect run_command("x")
      == CommandResult { exit_code: 2, stderr: "depreciation: \"x\": no such file or folder\n" }
  })
}

test "a reader that goes away ends the tool with 141" with scenarios {
  with_tool(() => {
    process = start_command("van.json")
    process.close_output()
    expect process.wait_for_exit(1m) == 141
  })
}

test "a damaged book is revised or refused, without a panic or a hang" (
  position: u16,
  new_byte: u8?,
) {
  var input = copy depot.bytes
  index = Int(position) % input.size
  if new_byte is some(byte) { input[index] = byte } else { input.truncate(index) }
  tasks.isolated(limits: tasks.Limits { cpu: :total(5s), memory: 1 << 28 }, () => {
    _ = depreciation.revise(json.decode_strict<Book>(input)) catch _ { return }
  })
}
