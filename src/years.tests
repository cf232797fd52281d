// Money has to land in the right year. These tests know nothing of how an entry is split. They hold
// a book to one that never had its mistakes.
import time { YearMonth }
import ./book { Book }
import ./closing
import ./helpers { is_accepted, recorded_rightly }
import ./journal { Entry, LedgerAccount }
import ./money { Money }
import ./stories { Cents, Dated, Figures, Gap, Months, Story, calendar_month }

// An account's balance in the year that begins with `first`. Earlier years' profit has been
// carried to retained earnings.
fn balance(entries: [Entry], account: LedgerAccount, first: YearMonth) -> Money {
  var total: Money = 0
  for entry in entries {
    for line in entry.lines {
      is_carried = entry.month < first and line.account is :expense | :gain_or_loss
      if account == if is_carried { :retained_earnings } else { line.account } {
        total += line.amount()
      }
    }
  }

  total
}

fn journal_through(book: Book, through: YearMonth) -> List<Entry> {
  closing.close(book, through).journal.entries
}

// `entries` are all that have been booked for `book`. Each of its events may leave an immaterial
// amount in the wrong year, and so may the first catch-up and the error that's still being spread.
fn expect_right_year(entries: [Entry], book: Book, through: YearMonth) {
  var first = through
  while first.month != book.policy.year_starts {
    first = first.plus_months(-1) else panic("stories start long after the calendar")
  }

  right = journal_through(recorded_rightly(book), through)
  allowed = book.policy.materiality * (book.events.size + 2)
  for account in [LedgerAccount.expense, :gain_or_loss, :retained_earnings] {
    expect (balance(entries, account, first) - balance(right, account, first)).abs() <= allowed
  }
}

test "after a correction, the year stands as if the book had been right from the first" (
  story: Story,
  truth: Figures,
  gap: Gap,
  year_starts: time.Month,
) {
  timeline = story.accepted(story.timeline().filter(dated => dated.happening is not :sale(_)))

  // A new life changes no total once both lives are over, but still moves money between years.
  figures = each(truth, Figures { ..story.figures, life: truth.life })
  both_over = story.figures.start + max(story.figures.life, truth.life)
  month = max(timeline.last()?.month else 0, each(story.closed + 1, both_over)) + gap

  correction = Dated { month, happening: :true_figures(figures) }
  book = story.new_book(timeline + [correction], year_starts, each(true, false))
  if not is_accepted(book) or not is_accepted(recorded_rightly(book)) { return }

  through = calendar_month(max(month, story.closed + 1))
  expect_right_year(journal_through(book, through), book, through)
}

// A story's events, followed by a sale if it has none, and then by a credit.
fn Story.sold_and_credited(self, months: Months, credit: Cents) -> List<Dated> {
  told = @timeline()
  sale = Dated { month: max(told.last()?.month else 0, @figures.start), happening: :sale(0) }
  @accepted(told + [sale, Dated { month: sale.month + months, happening: :credit(credit) }])
}

test "after a correction that follows a sale and a credit, the year stands as in a right book" (
  story: Story,
  months: Months,
  credit: Cents,
  truth: Figures,
  gap: Gap,
  year_starts: time.Month,
) {
  timeline = story.sold_and_credited(months, credit)
  month = max(timeline.last()?.month else 0, story.closed + 1) + gap
  figures = each(truth, Figures { ..story.figures, life: truth.life })
  correction = Dated { month, happening: :true_figures(figures) }
  book = story.new_book(timeline + [correction], year_starts, each(true, false))
  if not is_accepted(book) or not is_accepted(recorded_rightly(book)) { return }

  through = calendar_month(month)
  expect_right_year(journal_through(book, through), book, through)
}

test "after a late sale, the year stands as if the sale had been reported on time" (
  story: Story,
  months: Months,
  credit: Cents,
  delay: Months,
  year_starts: time.Month,
) {
  on_time = story.sold_and_credited(months, credit)
  sale = on_time.first_where(dated => dated.happening is :sale(_)) else return
  late = Dated { ..sale, delay }
  timeline = (on_time.filter(dated => dated != sale) + [late]).sorted_by(
    dated => (story.booked_in(dated), dated.month)
  )

  is_exact = each(true, false)
  book = story.new_book(on_time, year_starts, is_exact)
  if not is_accepted(book) or not is_accepted(recorded_rightly(book)) { return }

  through = story.booked_in(timeline[timeline.size - 1])
  entries =
    story.close_as_reported(story.new_book(timeline, year_starts, is_exact), timeline, through)
  expect_right_year(entries, book, calendar_month(through))
}
