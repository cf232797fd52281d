// Lays out a revision or a journal for a person to read.
import printf
import unicode
import ./journal { Entry, Journal, LedgerAccount, Line }
import ./money { Money }
import ./revision { CatchUp, Decision, Disposal, Revision, Reworked, Row, Cause }

pub type Detail = yearly | monthly

pub fn text(revision: Revision, detail: Detail) -> Text {
  var report = "The open month is {revision.open_month}.\n"
  for reworked in revision.components {
    report.add("\n{heading(reworked)}\n")
    report.add(decisions(reworked.decisions))
    report.add(catch_ups(reworked.catch_ups))
    report.add(disposals(reworked.disposals))
    report.add(schedule(reworked.schedule, detail))
  }

  report
}

fn heading(reworked: Reworked) -> Text {
  name = printf.replace_control_chars("{reworked.asset}/{reworked.component}")
  terms = reworked.terms
  figures =
    "cost {figure(terms.cost)}, salvage {figure(terms.salvage)}, posted {figure(reworked.posted)}"
  ending = if reworked.removed is some(month) {
    ", removed {month}"
  } else if reworked.final_book_value < terms.salvage {
    ", stops at {figure(reworked.final_book_value)} as the salvage estimate is above that"
  } else {
    ""
  }

  "{name}: {figures}{ending}"
}

fn decisions(all: [Decision]) -> Text {
  section(["Decision", "For", "Treatment", "Why"], 4, all.map(decision => [
    "{decision.month}",
    label(decision.cause),
    decision.treatment.name.replace("_", " "),
    decision.reason.explanation,
  ]))
}

fn catch_ups(all: [CatchUp]) -> Text {
  section(["Catch-up", "For", "Charged", "Due", "Amount"], 2, all.map(entry => [
    "{entry.month}",
    label(entry.cause),
    figure(entry.charged),
    figure(entry.due),
    figure(entry.amount),
  ]))
}

fn disposals(all: [Disposal]) -> Text {
  section(
    ["Disposal", "For", "Cost", "Depreciation", "Proceeds", "Gain or loss"],
    2,
    all.map(entry => [
      "{entry.month}",
      label(entry.cause),
      figure(entry.cost),
      figure(entry.depreciation),
      figure(entry.proceeds),
      figure(entry.gain),
    ]),
  )
}

fn schedule(rows: [Row], detail: Detail) -> Text {
  var lines = List<List<Text>>()
  for group in rows.chunks_by(
    row => (row.month.year, if detail is :monthly { row.month.month } else { 0 })
  ) {
    first = group[0]
    last = group[group.size - 1]
    months = if group.size == 1 { "{first.month}" } else { "{first.month} to {last.month}" }
    lines.push([months, figure(group.sum(row => row.charge)), figure(last.book_value)])
  }

  section(["Schedule", "Charges", "Book value"], 1, lines)
}

pub fn journal_text(journal: Journal) -> Text {
  var report = "The journal is for {journal.from} to {journal.through}.\n"
  for group in journal.entries.chunks_by(entry => entry.month) {
    report.add("\n{group[0].month}\n")
    report.add(entries(group))
    report.add(totals(group.flat_map(entry => entry.lines)))
  }

  report
}

fn entries(all: [Entry]) -> Text {
  var rows = List<List<Text>>()
  for entry in all {
    for at, line in entry.lines {
      about: List<Text> = if at == 0 {
        ["{entry.asset}/{entry.component}", entry.kind.name.replace("_", "-"), entry.event else ""]
      } else {
        ["", "", ""]
      }

      rows.push(about + account_row(line.account, line.amount().units))
    }
  }

  section(["Component", "Entry", "For", "Account", "Debit", "Credit"], 4, rows)
}

// Each account's debits less its credits. Over many components, that can need more than 64 bits.
fn totals(lines: [Line]) -> Text {
  var rows = List<List<Text>>()
  for account in LedgerAccount.all {
    own = lines.filter(line => line.account == account)
    if own.is_empty() { continue }
    rows.push(account_row(account, own.sum(line => i128(line.amount().units))))
  }

  section(["Total", "Debit", "Credit"], 1, rows)
}

fn account_row(account: LedgerAccount, cents: i128) -> List<Text> {
  name = account.name.replace("_", " ")
  amount = "{cents.abs() / 100}.{Int(cents.abs() % 100).zero_pad(2)}".with_commas()
  if cents < 0 { [name, "", amount] } else { [name, amount] }
}

// The first `word_columns` are aligned left, and the figures after them right.
fn section(take titles: List<Text>, word_columns: Int, rows: List<List<Text>>) -> Text {
  if rows.is_empty() { return "" }

  alignments = List<unicode.Align>.filled_by(titles.size, column => if column < word_columns {
    :left
  } else {
    :right
  })

  var indented = "\n"
  for line in unicode.format_table([titles] + rows, alignments).lines() {
    indented.add("  {line}\n")
  }

  indented
}

fn label(cause: Cause) -> Text {
  match cause {
    :posted_charges => "(posted charges)"
    :event(id) => id
  }
}

fn figure(amount: Money) -> Text { amount.text().with_commas() }
