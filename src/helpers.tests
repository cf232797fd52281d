// Short ways to write the inputs of a test, and to read its answers.
import json
import time { YearMonth }
import ./book { Asset, Book, Change, Component, Correction, Credit, Event, Posting, Removal }
import ./calendar { Period, month_of, period_of }
import ./closing { Closing }
import ./depreciation
import ./journal { Entry, Journal }
import ./money { Amount, Money, SignedAmount }
import ./policy { Policy, Reason }
import ./refusal { Refusal }
import ./revision { Reworked }
import ./terms { Life, Terms }

pub fn month(text: Str) -> YearMonth { YearMonth.read(text) else panic("that isn't a month") }

pub fn period(text: Str) -> Period { period_of(month(text)) }

// Books and events

// These charge 100.00 a month, from January to December 2026.
pub fn one_year() -> Terms {
  Terms { cost: 1200, start: month("2026-01"), life_months: 12, method: :straight_line }
}

pub fn posting(when: Str, amount: SignedAmount) -> Posting {
  Posting { month: month(when), amount }
}

// A posting that counts for the years before its month's.
pub fn marked(when: Str, amount: SignedAmount) -> Posting {
  Posting { ..posting(when, amount), earlier_years: true }
}

// The same charge in each of the first months of 2026.
pub fn postings(count: Int, amount: SignedAmount) -> List<Posting> {
  List.filled_by(count, index => Posting { month: month_of(period("2026-01") + index), amount })
}

// A depot whose only component is a roof, with the first half of 2026 closed.
pub fn depot(terms: Terms = one_year(), posted: List<Posting> = postings(6, 100)) -> Book {
  Book {
    closed_through: month("2026-06"),
    policy: Policy { materiality: 50, supplier_credits: :correct_within_months(8) },
    assets: [Asset { id: "depot", components: [Component { id: "roof", terms, posted }] }],
  }
}

pub fn with_year(take book: Book, year_starts: time.Month?) -> Book {
  book.policy.year_starts = year_starts
  book
}

pub fn with_materiality(take book: Book, materiality: Amount) -> Book {
  book.policy.materiality = materiality
  book
}

pub fn with_merging(take book: Book) -> Book {
  book.policy.merge_postings = true
  book
}

// The component that most tests are about, to read or to edit.
pub fn first_component(book: Book) -> edit Component { book.assets[0].components[0] }

// Adds an event about the roof. Events are named E1, E2 and so on.
pub fn and_then(take book: Book, when: Str, change: Change) -> Book {
  id = "E{book.events.size + 1}"
  book.events.push(Event { id, asset: "depot", component: "roof", month: month(when), change })
  book
}

pub fn true_cost(cost: Amount) -> Change { :correction(Correction { cost }) }

pub fn true_life(life_months: Life) -> Change { :correction(Correction { life_months }) }

pub fn true_start(start: Str) -> Change { :correction(Correction { start: month(start) }) }

pub fn credit(amount: Amount) -> Change { :supplier_credit(Credit { amount }) }

pub fn sale(proceeds: Amount) -> Change { :removal(Removal { proceeds }) }

// A new roof, which is charged 200.00 a month for a year.
pub fn replacement(start: Str) -> Change {
  terms = Terms { ..one_year(), cost: 2400, start: month(start) }
  :removal(Removal { replacement: Component { id: "new roof", terms } })
}

// The same book with no error ever made: its corrections, and the credits that count as errors, are
// in the terms from the first. Nothing is immaterial, so the postings are put right at once.
pub fn recorded_rightly(take book: Book) -> Book {
  edit terms = first_component(edit book).terms
  for event in book.events {
    if event.change is :correction(correction) { terms = correction.applied_to(terms) }
  }

  var kept = List<Event>()
  for event in book.events {
    is_early = match book.policy.supplier_credits {
      :correct_history => true
      :future_only => false
      :correct_within_months(months) => terms.start.months_until(event.month) < months
    }

    match event.change {
      :correction(_) => {}
      :supplier_credit(credit) if is_early => terms.cost -= credit.amount
      else => kept.push(event)
    }
  }

  Book { ..book, events: kept, policy: Policy { ..book.policy, materiality: 0 } }
}

// Revising

pub fn is_accepted(book: Book) -> Bool {
  _ = depreciation.revise(book) catch Refusal(_) { return false }
  true
}

pub fn roof(book: Book) -> Reworked { depreciation.revise(book).components[0] }

pub fn charges(reworked: Reworked) -> List<Money> { reworked.schedule.map(row => row.charge) }

pub fn catch_ups(reworked: Reworked) -> List<Money> {
  reworked.catch_ups.map(entry => entry.amount)
}

pub fn reasons(reworked: Reworked) -> List<Reason> { reworked.decisions.map(each => each.reason) }

pub fn gains(reworked: Reworked) -> List<Money> { reworked.disposals.map(entry => entry.gain) }

// Closing

// An entry on one line, with its credits as negative amounts.
fn Entry.summary(self) -> Text {
  lines = @lines.map(line => "{line.account.name} {line.amount().text().without_trailing_zeros()}")
  cause = @event.map(id => " for {id}") else ""
  "{@month} {@component} {@kind.name}{cause}: {lines.join(", ")}"
}

pub fn entries(book: Book, through: Str) -> List<Text> {
  closing.close(book, month(through)).journal.entries.map(entry => entry.summary())
}

// The next book.
pub fn closed(book: Book, through: Str) -> Book { closing.close(book, month(through)).next_book }

pub fn months_on(book: Book, count: Int) -> YearMonth {
  book.closed_through.plus_months(count) else panic("stories end long before the calendar")
}

// Closes a book unless its postings may hide a total. The model checks when that is. Any other
// refusal fails the test.
pub fn try_close(book: Book, through: YearMonth) -> Closing? {
  closing.close(book, through) catch Refusal { problem: :hidden_total, .. } { none }
}

// Tries to close so many months at each step, from the JSON of the last step's book, and joins the
// journals.
pub fn close_in_steps(book: Book, steps: [Int]) -> Closing? {
  var next_book = book, entries = List<Entry>()
  for months in steps {
    closed = try try_close(next_book, months_on(next_book, months))
    entries += closed.journal.entries
    next_book = json.decode_strict<Book>(json.encode(closed.next_book))
  }

  journal = Journal { from: months_on(book, 1), through: months_on(book, steps.sum()), entries }
  Closing { journal, next_book }
}

// Takes out each component's postings, followed by each replacement's.
pub fn take_postings(edit book: Book) -> List<List<Posting>> {
  var all = List<List<Posting>>()
  for edit asset in book.assets {
    for edit component in asset.components { all.push(replace(edit component.posted, [])) }
  }

  for edit event in book.events {
    if edit event.change is :removal(removal) and edit removal.replacement is some(component) {
      all.push(replace(edit component.posted, []))
    }
  }

  all
}

pub fn all_postings(take book: Book) -> List<List<Posting>> { take_postings(edit book) }
