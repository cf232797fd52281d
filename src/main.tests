// These tests run the real main on a simulated machine.
import tasks
import server/scenarios { CommandResult, run_command, start_command }
import ./revision { Revision }

const van = """
  \{"closed_through": "2026-01",
   "policy": \{"materiality": 50, "supplier_credits": \{"correct_within_months": 12}},
   "assets": [\{"id": "van", "components": [\{
     "id": "body",
     "terms": \{"cost": 300, "start": "2026-01", "life_months": 3, "method": "straight_line"},
     "posted": [\{"month": "2026-01", "amount": 100.00}]}]}]}
  """

fn with_tool(scene: fn()) {
  scenarios.run(main, autostart: false, files: [("van.json", van)], scene)
}

fn refused(message: Str) -> CommandResult {
  CommandResult { exit_code: 1, stderr: "depreciation: {message}\n" }
}

test "a book is read from a file or from standard input" with scenarios {
  with_tool(() => {
    from_file = run_command("van.json --format json")
    expect json.decode<Revision>(from_file.stdout) == depreciation.revise(json.decode<Book>(van))
    expect run_command("- --format json", input: van) == from_file
  })
}

const depot: Str = embed "../examples/depot.json"
const depot_report: Str = embed "../examples/depot.txt"

test "the example's report" with scenarios {
  with_tool(() => {
    expect run_command("-", input: depot) == CommandResult { stdout: depot_report }
  })
}

test "a report can show each month" with scenarios {
  expected = """
    The open month is 2026-02.

    van/body: cost 300.00, salvage 0.00, posted 100.00

      Schedule  Charges  Book value
      2026-02    100.00      100.00
      2026-03    100.00        0.00

    """
  with_tool(() => {
    expect run_command("van.json --format monthly").stdout == expected
  })
}

test "a report says when a schedule stops under the salvage value" with scenarios {
  raised = depot.replace(`"estimate", "life_months": 48`, `"estimate", "salvage": 15000`)
  with_tool(() => {
    expect run_command("-", input: raised).stdout
      .contains("stops at 12,800.00 as the salvage estimate is above that")
  })
}

test "an event that changes nothing is refused" with scenarios {
  with_tool(() => {
    expect run_command(
      "-",
      input: depot.replace(`"estimate", "life_months": 48`, each(`"estimate"`, `"correction"`)),
    ) == refused(`"events[1].change": must change something`)
  })
}

test "a mistake in a book is named, and nothing is printed" with scenarios {
  with_tool(() => {
    expect run_command("-", input: van.replace(`"cost": 300`, `"cost": 300, "salvage": 301`))
      == refused("component van/body: the salvage value would be above the cost")
    expect run_command("-", input: van.replace(`"cost": 300`, `"cost": 300, "savlage": 1`))
      == refused(
        `"assets[0].components[0].terms": line 5: savlage isn't allowed here. Did you mean salvage?`
      )
    expect run_command("-", input: van.replace("300", "300.001"))
      == refused(`"assets[0].components[0].terms.cost": must have at most 2 digits after the point`)
    expect run_command("-", input: van.replace("300", "-300"))
      == refused(`"assets[0].components[0].terms.cost": must be 0 to 1000000000000000`)
  })
}

test "a file that can't be read exits with 2" with scenarios {
  with_tool(() => {
    expect run_command("x")
      == CommandResult { exit_code: 2, stderr: "depreciation: \"x\": no such file or folder\n" }
  })
}

test "a reader that goes away ends the tool with 141" with scenarios {
  with_tool(() => {
    process = start_command("van.json")
    process.close_output()
    expect process.wait_for_exit(1m) == 141
  })
}

test "a damaged book is revised or refused, without a panic or a hang" (
  position: u16,
  new_byte: u8?,
) {
  var input = copy depot.bytes
  index = Int(position) % input.size
  if new_byte is some(byte) { input[index] = byte } else { input.truncate(index) }
  tasks.isolated(limits: tasks.Limits { cpu: :total(5s), memory: 1 << 28 }, () => {
    _ = depreciation.revise(json.decode_strict<Book>(input)) catch _ { return }
  })
}
