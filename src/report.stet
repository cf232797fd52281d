// Lays out a revision for a person to read.
import printf
import unicode
import ./money { Money }
import ./revision { CatchUp, Decision, Disposal, Revision, Reworked, Row, Cause }

pub type Detail = yearly | monthly

pub fn text(revision: Revision, detail: Detail) -> Text {
  var report = "The open month is {revision.open_month}.\n"
  for reworked in revision.components {
    report.add("\n{heading(reworked)}\n")
    report.add(decisions(reworked.decisions))
    report.add(catch_ups(reworked.catch_ups))
    report.add(disposals(reworked.disposals))
    report.add(schedule(reworked.schedule, detail))
  }

  report
}

fn heading(reworked: Reworked) -> Text {
  name = printf.replace_control_chars("{reworked.asset}/{reworked.component}")
  terms = reworked.terms
  figures =
    "cost {figure(terms.cost)}, salvage {figure(terms.salvage)}, posted {figure(reworked.posted)}"
  ending = if reworked.removed is some(month) {
    ", removed {month}"
  } else if reworked.final_book_value < terms.salvage {
    ", stops at {figure(reworked.final_book_value)} as the salvage estimate is above that"
  } else {
    ""
  }

  "{name}: {figures}{ending}"
}

fn decisions(all: [Decision]) -> Text {
  section(["Decision", "For", "Treatment", "Why"], 4, all.map(decision => [
    "{decision.month}",
    label(decision.cause),
    decision.treatment.name.replace("_", " "),
    decision.reason.explanation,
  ]))
}

fn catch_ups(all: [CatchUp]) -> Text {
  section(["Catch-up", "For", "Charged", "Due", "Amount"], 2, all.map(entry => [
    "{entry.month}",
    label(entry.cause),
    figure(entry.charged),
    figure(entry.due),
    figure(entry.amount),
  ]))
}

fn disposals(all: [Disposal]) -> Text {
  section(
    ["Disposal", "For", "Cost", "Depreciation", "Proceeds", "Gain or loss"],
    2,
    all.map(entry => [
      "{entry.month}",
      label(entry.cause),
      figure(entry.cost),
      figure(entry.depreciation),
      figure(entry.proceeds),
      figure(entry.gain),
    ]),
  )
}

fn schedule(rows: [Row], detail: Detail) -> Text {
  var lines = List<List<Text>>()
  for group in rows.chunks_by(
    row => (row.month.year, if detail is :monthly { row.month.month } else { 0 })
  ) {
    first = group[0]
    last = group[group.size - 1]
    months = if group.size == 1 { "{first.month}" } else { "{first.month} to {last.month}" }
    lines.push([months, figure(group.sum(row => row.charge)), figure(last.book_value)])
  }

  section(["Schedule", "Charges", "Book value"], 1, lines)
}

// The first `word_columns` are aligned left, and the figures after them right.
fn section(take titles: List<Text>, word_columns: Int, rows: List<List<Text>>) -> Text {
  if rows.is_empty() { return "" }

  alignments = List<unicode.Align>.filled_by(titles.size, column => if column < word_columns {
    :left
  } else {
    :right
  })

  var indented = "\n"
  for line in unicode.format_table([titles] + rows, alignments).lines() {
    indented.add("  {line}\n")
  }

  indented
}

fn label(cause: Cause) -> Text {
  match cause {
    :posted_charges => "(posted charges)"
    :event(id) => id
  }
}

fn figure(amount: Money) -> Text { amount.text().with_commas() }
