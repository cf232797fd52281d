// Money has to land in the right year.
import time { YearMonth }
import ./book { Book, Component, Removal }
import ./closing
import ./depreciation
import ./helpers {
  and_then, closed, credit, entries, first_component, is_accepted, month, one_year, posting,
  recorded_rightly, sale, true_cost, true_life, true_start, with_materiality, with_year,
}
import ./journal { Entry, LedgerAccount }
import ./refusal { Refusal }
import ./samples { four_years_wrong, life_too_long, sold_in, straight_line }
import ./stories { Cents, Dated, Figures, Gap, Months, Story, calendar_month }
import ./terms { Life, Terms }

// Catch-ups

test "a catch-up's earlier part goes to retained earnings" {
  expect entries(four_years_wrong(), "2027-04") == [
    "2027-04 roof cost for E1: cost 30000, clearing -30000",
    "2027-04 roof catch_up for E1: "
      + "retained_earnings 12000, expense 750, accumulated_depreciation -12750",
    "2027-04 roof charge: expense 1250, accumulated_depreciation -1250",
  ]
  expect entries(with_year(four_years_wrong(), 4), "2027-04")[1]
    == "2027-04 roof catch_up for E1: retained_earnings 12750, accumulated_depreciation -12750"
  expect entries(with_year(four_years_wrong(), none), "2027-04")[1]
    == "2027-04 roof catch_up for E1: expense 12750, accumulated_depreciation -12750"
}

test "a part that went to retained earnings counts for the years before" {
  next = closed(four_years_wrong(), "2027-04")
  expect first_component(next).posted[2..] == [
    Posting { ..posting("2027-04", 12_000), earlier_years: true },
    posting("2027-04", 750),
    posting("2027-04", 1250),
  ]

  may = [
    "2027-05 roof cost for E2: clearing 6000, cost -6000",
    "2027-05 roof catch_up for E2: "
      + "accumulated_depreciation 2600, retained_earnings -2400, expense -200",
    "2027-05 roof charge: expense 1200, accumulated_depreciation -1200",
  ]
  expect entries(and_then(next, "2027-05", true_cost(144_000)), "2027-05") == may
  expect entries(and_then(four_years_wrong(), "2027-05", true_cost(144_000)), "2027-05")[3..] == may
}

test "the rest of a catch-up can have the other sign" {
  expect entries(life_too_long([posting("2026-12", 9000), posting("2027-06", 1500)]), "2027-07")
    == [
      "2027-07 roof catch_up for E1: "
        + "retained_earnings 3000, expense -1500, accumulated_depreciation -1500",
    ]
}

test "an error that cancels out across years still moves money between them" {
  posted = [posting("2026-12", 90_000), posting("2027-06", 30_000)]
  book =
    and_then(straight_line(120_000, "2025-07", 24, posted, "2027-06"), "2027-07", true_life(12))
  expect entries(book, "2027-07")
    == ["2027-07 roof catch_up for E1: retained_earnings 30000, expense -30000"]
  expect entries(with_year(book, none), "2027-07") == []

  expect entries(and_then(closed(book, "2027-07"), "2026-10", sale(5000)), "2027-08") == [
    "2027-08 roof disposal for E2: "
      + "accumulated_depreciation 120000, clearing 5000, retained_earnings -5000, cost -120000",
  ]
}

test "an error that's spread has an earlier part if it materially changes earlier years" {
  // The credit takes 110 off last year, but January was 60 short, so only 60 is left to spread.
  posted = [posting("2026-12", 5500), posting("2027-01", 440)]
  var book =
    and_then(straight_line(12_000, "2026-02", 24, posted, "2027-01"), "2027-02", credit(240))
  book.policy.supplier_credits = :correct_history
  expect entries(with_materiality(book, each(100, 110)), "2027-02")[1..] == [
    "2027-02 roof catch_up for E1: expense 110, retained_earnings -110",
    "2027-02 roof charge: expense 485, accumulated_depreciation -485",
  ]
  expect entries(with_materiality(book, 110.01), "2027-02")[1..]
    == ["2027-02 roof charge: expense 485, accumulated_depreciation -485"]
}

test "a late removal has an earlier part, though its charges were taken back by hand this year" {
  posted = [posting("2026-12", 6000), posting("2027-01", -1500)]
  book = and_then(straight_line(12_000, "2026-01", 24, posted, "2027-01"), "2026-10", sale(7500))
  expect entries(book, "2027-02") == [
    "2027-02 roof catch_up for E1: expense 1500, retained_earnings -1500",
    "2027-02 roof disposal for E1: accumulated_depreciation 4500, clearing 7500, cost -12000",
  ]
}

test "each correction's change to earlier years is weighed by itself" {
  used_up = straight_line(12_000, "2026-01", 12, [posting("2026-12", 12_000)], "2027-01")
  halfway = and_then(used_up, "2027-02", true_cost(12_060))
  expect entries(and_then(halfway, "2027-02", true_cost(12_120)), "2027-02") == [
    "2027-02 roof cost for E1: cost 60, clearing -60",
    "2027-02 roof catch_up for E1: expense 60, accumulated_depreciation -60",
    "2027-02 roof cost for E2: cost 60, clearing -60",
    "2027-02 roof catch_up for E2: expense 60, accumulated_depreciation -60",
  ]
  expect entries(and_then(used_up, "2027-02", true_cost(12_120)), "2027-02") == [
    "2027-02 roof cost for E1: cost 120, clearing -120",
    "2027-02 roof catch_up for E1: retained_earnings 120, accumulated_depreciation -120",
  ]
}

test "an immaterial earlier part stays in this year" {
  posted = [posting("2026-12", 100), posting("2027-06", 600)]
  book =
    and_then(straight_line(12_000, "2026-12", 120, posted, "2027-06"), "2027-07", true_cost(18_000))
  expect entries(with_materiality(book, each(100, 50.01)), "2027-07")[1]
    == "2027-07 roof catch_up for E1: expense 350, accumulated_depreciation -350"
  expect entries(with_materiality(book, 50), "2027-07")[1]
    == "2027-07 roof catch_up for E1: "
      + "retained_earnings 50, expense 300, accumulated_depreciation -350"
}

test "what a credit for the future takes back stays in its year, even after a correction" {
  used_up = straight_line(1200, "2025-01", 12, [posting("2025-12", 1200)], "2027-01")
  credited = and_then(used_up, "2027-02", credit(300))
  expect entries(credited, "2027-02")[1]
    == "2027-02 roof catch_up for E1: accumulated_depreciation 300, expense -300"

  when = each("2027-03", "2028-03")
  expect entries(and_then(credited, when, true_cost(1800)), when)[3]
    == "{when} roof catch_up for E2: retained_earnings 600, accumulated_depreciation -600"
}

test "a credit that's an error is caught up for earlier years" {
  var book = straight_line(1200, "2025-01", 12, [posting("2025-12", 1200)], "2027-01")
  book.policy.supplier_credits = :correct_history
  expect entries(and_then(book, "2027-02", credit(300)), "2027-02")[1]
    == "2027-02 roof catch_up for E1: accumulated_depreciation 300, retained_earnings -300"
}

test "the calendar's first year has no years before it" {
  expect entries(with_year(straight_line(1200, "0000-01", 12, [], "0000-02"), 4), "0000-03")[0]
    == "0000-03 roof catch_up: expense 200, accumulated_depreciation -200"
}

test "an earlier part that's too large to post is refused" {
  seesaw = List.filled_by(200, at => if at % 2 == 0 {
    posting("2026-12", max_amount)
  } else {
    posting("2027-01", -max_amount)
  })

  expect closing.close(
    straight_line(1200, "2026-01", 12, seesaw, "2027-01"),
    month("2027-02"),
  ) fails Refusal { problem: :too_much_to_post, .. }

  // Here each part would fit, but not the running total between them.
  misdated = [posting("2026-12", 0), posting("2027-01", max_amount)]
  book = straight_line(max_amount, "2026-01", 20, misdated, "2027-01")
  expect closing.close(book, month("2027-02")) fails Refusal { problem: :too_much_to_post, .. }
}

// Gains and losses

test "last year's loss goes to retained earnings, but a credit for the future doesn't" {
  expect entries(and_then(sold_in("2026-10", 5000), "2027-04", credit(300)), "2027-04") == [
    "2027-03 roof catch_up for E1: "
      + "accumulated_depreciation 2500, retained_earnings -1500, expense -1000",
    "2027-03 roof disposal for E1: "
      + "accumulated_depreciation 4500, clearing 5000, retained_earnings 2500, cost -12000",
    "2027-04 roof cost for E2: clearing 300, cost -300",
    "2027-04 roof disposal for E2: cost 300, gain_or_loss -300",
  ]
}

test "a replacement that's reported late has its own earlier part, for no event" {
  var book = sold_in("2026-10", 5000)
  terms = Terms { ..one_year(), cost: 24_000, start: month("2026-10"), life_months: 24 }
  book.events[0].change =
    :removal(Removal { proceeds: 5000, replacement: Component { id: "new roof", terms } })
  expect entries(book, "2027-03")
    == entries(sold_in("2026-10", 5000), "2027-03") + [
      "2027-03 new roof cost for E1: cost 24000, clearing -24000",
      "2027-03 new roof catch_up: retained_earnings 3000, expense 2000, accumulated_depreciation -5000",
      "2027-03 new roof charge: expense 1000, accumulated_depreciation -1000",
    ]
}

test "a credit for the future counts for the year that it's booked in, whatever its date" {
  expect entries(and_then(sold_in("2026-10", 5000), "2026-08", credit(300)), "2027-03")[1..] == [
    "2027-03 roof cost for E2: clearing 300, cost -300",
    "2027-03 roof disposal for E1: "
      + "accumulated_depreciation 4500, clearing 5000, retained_earnings 2500, "
      + "gain_or_loss -300, cost -11700",
  ]
}

// A credit of 1,000 is booked in February, and then October's sale is reported.
fn sold_late(proceeds: Amount) -> Book {
  book = straight_line(12_000, "2026-01", 24, [posting("2026-12", 6000)], "2026-12")
  and_then(closed(and_then(book, "2027-02", credit(1000)), "2027-02"), "2026-10", sale(proceeds))
}

test "a sale that's reported late leaves this year's credit in this year's profit" {
  expect entries(sold_late(5000), "2027-03") == [
    "2027-03 roof catch_up for E2: "
      + "accumulated_depreciation 2409.09, retained_earnings -1500, expense -909.09",
    "2027-03 roof disposal for E2: "
      + "accumulated_depreciation 4500, clearing 5000, retained_earnings 2500, "
      + "gain_or_loss -1000, cost -11000",
  ]
}

test "the rest of a gain is weighed by itself, even when the credit cancels it" {
  expect entries(sold_late(6500), "2027-03")[1]
    == "2027-03 roof disposal for E2: "
      + "accumulated_depreciation 4500, clearing 6500, retained_earnings 1000, "
      + "gain_or_loss -1000, cost -11000"
  expect entries(sold_late(7401), "2027-03")[1]
    == "2027-03 roof disposal for E2: "
      + "accumulated_depreciation 4500, clearing 7401, gain_or_loss -901, cost -11000"
}

fn is_retained(book: Book, through: Str) -> Bool {
  last = closing.close(book, month(through)).journal.entries
      .last_where(entry => entry.kind is :disposal)
    else panic("there should be a disposal")
  last.lines.any(line => line.account is :retained_earnings)
}

test "a gain or a loss is an earlier year's if it's material and the removal is that early" {
  expect is_retained(sold_in("2026-10", each(7400, 7600)), "2027-03")
  expect not is_retained(sold_in("2026-10", each(7400.01, 7599.99)), "2027-03")
  expect is_retained(sold_in("2026-12", 0), "2027-03")
  expect not is_retained(sold_in("2027-01", 0), "2027-03")

  // A year that starts in October needs the postings split there.
  var split = sold_in("2026-10", 0)
  first_component(edit split).posted = [posting("2026-09", 4500), posting("2027-02", 2500)]
  expect not is_retained(with_year(split, each(10, none)), "2027-03")
}

test "an adjustment is weighed by itself, in the year of its own month" {
  sold = sold_in("2027-01", 0)  // Half of the life is left, so the loss changes by half as much.
  expect not is_retained(and_then(sold, "2027-12", true_cost(12_200)), "2028-01")
  expect is_retained(and_then(sold, "2028-01", true_cost(12_200)), "2028-01")
  expect not is_retained(and_then(sold, "2028-01", true_cost(12_198)), "2028-01")
}

// Sold in October for 5,000, with a credit in February and the true life found in March.
fn corrected_after_sale(life: Life, posted: Amount, credited: Amount, truth: Life) -> Book {
  book = straight_line(12_000, "2025-01", life, [posting("2026-09", posted)], "2026-09")
  sold = and_then(and_then(book, "2026-10", sale(5000)), "2027-02", credit(credited))
  and_then(sold, "2027-03", true_life(truth))
}

test "a correction after last year's sale counts this year's credit once" {
  expect entries(corrected_after_sale(60, 4200, 1000, 12), "2027-03") == [
    "2026-10 roof disposal for E1: "
      + "accumulated_depreciation 4200, clearing 5000, gain_or_loss 2800, cost -12000",
    "2027-02 roof cost for E2: clearing 1000, cost -1000",
    "2027-02 roof disposal for E2: cost 1000, gain_or_loss -1000",
    "2027-03 roof catch_up for E3: "
      + "retained_earnings 7800, expense -1000, accumulated_depreciation -6800",
    "2027-03 roof disposal for E3: "
      + "accumulated_depreciation 6800, gain_or_loss 1000, retained_earnings -7800",
  ]

  expect entries(corrected_after_sale(12, 12_000, 1000, 60), "2027-03").last_items(2) == [
    "2027-03 roof catch_up for E3: "
      + "expense 1000, accumulated_depreciation 6800, retained_earnings -7800",
    "2027-03 roof disposal for E3: "
      + "retained_earnings 7800, accumulated_depreciation -6800, gain_or_loss -1000",
  ]
}

test "a gain moves between years, though the revision has no adjustment" {
  book = corrected_after_sale(60, 4200, 7800, 12)
  reworked = depreciation.revise(book).components[0]
  expect reworked.catch_ups.is_empty() and reworked.disposals.size == 2
  expect entries(book, "2027-03")[3..] == [
    "2027-03 roof catch_up for E3: retained_earnings 7800, expense -7800",
    "2027-03 roof disposal for E3: gain_or_loss 7800, retained_earnings -7800",
  ]
}

test "this year's credit leaves this year's profit if a corrected start makes it an error" {
  var book = straight_line(12_000, "2026-01", 24, [posting("2026-09", 4500)], "2026-09")
  book.policy.supplier_credits = :correct_within_months(13)
  book = and_then(and_then(book, "2026-10", sale(5000)), "2027-02", credit(1200))
  expect entries(and_then(book, "2027-03", true_start("2026-02")), "2027-03")[2..] == [
    "2027-02 roof disposal for E2: cost 1200, gain_or_loss -1200",
    "2027-03 roof catch_up for E3: accumulated_depreciation 900, retained_earnings -900",
    "2027-03 roof disposal for E3: "
      + "gain_or_loss 1200, accumulated_depreciation -900, retained_earnings -300",
  ]
}

// Generated books. These tests know nothing of how an entry is split. They hold a book to one that
// never had its mistakes.

// An account's balance in the year that begins with `first`. Earlier years' profit has been
// carried to retained earnings.
fn balance(entries: [Entry], account: LedgerAccount, first: YearMonth) -> Money {
  var total: Money = 0
  for entry in entries {
    for line in entry.lines {
      is_carried = entry.month < first and line.account is :expense | :gain_or_loss
      if account == if is_carried { :retained_earnings } else { line.account } {
        total += line.amount()
      }
    }
  }

  total
}

fn journal_through(book: Book, through: YearMonth) -> List<Entry> {
  closing.close(book, through).journal.entries
}

// `entries` are all that have been booked for `book`. Each of its events may leave an immaterial
// amount in the wrong year, and so may the first catch-up and the error that's still being spread.
fn expect_right_year(entries: [Entry], book: Book, through: YearMonth) {
  var first = through
  while first.month != book.policy.year_starts {
    first = first.plus_months(-1) else panic("stories start long after the calendar")
  }

  right = journal_through(recorded_rightly(book), through)
  allowed = book.policy.materiality * (book.events.size + 2)
  for account in [LedgerAccount.expense, :gain_or_loss, :retained_earnings] {
    expect (balance(entries, account, first) - balance(right, account, first)).abs() <= allowed
  }
}

test "after a correction, the year stands as if the book had been right from the first" (
  story: Story,
  truth: Figures,
  gap: Gap,
  year_starts: time.Month,
) {
  timeline = story.accepted(story.timeline().filter(dated => dated.happening is not :sale(_)))

  // A new life changes no total once both lives are over, but still moves money between years.
  figures = each(truth, Figures { ..story.figures, life: truth.life })
  both_over = story.figures.start + max(story.figures.life, truth.life)
  month = max(timeline.last()?.month else 0, each(story.closed + 1, both_over)) + gap

  correction = Dated { month, happening: :true_figures(figures) }
  book = story.new_book(timeline + [correction], year_starts, each(true, false))
  if not is_accepted(book) or not is_accepted(recorded_rightly(book)) { return }

  through = calendar_month(max(month, story.closed + 1))
  expect_right_year(journal_through(book, through), book, through)
}

// A story's events, followed by a sale if it has none, and then by a credit.
fn Story.sold_and_credited(self, months: Months, credit: Cents) -> List<Dated> {
  told = @timeline()
  sale = Dated { month: max(told.last()?.month else 0, @figures.start), happening: :sale(0) }
  @accepted(told + [sale, Dated { month: sale.month + months, happening: :credit(credit) }])
}

test "after a correction that follows a sale and a credit, the year stands as in a right book" (
  story: Story,
  months: Months,
  credit: Cents,
  truth: Figures,
  gap: Gap,
  year_starts: time.Month,
) {
  timeline = story.sold_and_credited(months, credit)
  month = max(timeline.last()?.month else 0, story.closed + 1) + gap
  figures = each(truth, Figures { ..story.figures, life: truth.life })
  correction = Dated { month, happening: :true_figures(figures) }
  book = story.new_book(timeline + [correction], year_starts, each(true, false))
  if not is_accepted(book) or not is_accepted(recorded_rightly(book)) { return }

  through = calendar_month(month)
  expect_right_year(journal_through(book, through), book, through)
}

test "after a late sale, the year stands as if the sale had been reported on time" (
  story: Story,
  months: Months,
  credit: Cents,
  delay: Months,
  year_starts: time.Month,
) {
  on_time = story.sold_and_credited(months, credit)
  sale = on_time.first_where(dated => dated.happening is :sale(_)) else return
  late = Dated { ..sale, delay }
  timeline = (on_time.filter(dated => dated != sale) + [late]).sorted_by(
    dated => (story.booked_in(dated), dated.month)
  )

  is_exact = each(true, false)
  book = story.new_book(on_time, year_starts, is_exact)
  if not is_accepted(book) or not is_accepted(recorded_rightly(book)) { return }

  through = story.booked_in(timeline[timeline.size - 1])
  entries =
    story.close_as_reported(story.new_book(timeline, year_starts, is_exact), timeline, through)
  expect_right_year(entries, book, calendar_month(through))
}
