// When a close is refused for postings that may hide a total, and when it adds a 0 to show they
// don't.
import ./book { Book }
import ./closing
import ./helpers {
  all_postings, and_then, close_in_steps, closed, credit, entries, first_component, is_accepted,
  marked, month, posting, true_cost, true_start, try_close, with_materiality, with_year,
}
import ./money { Money }
import ./refusal { Refusal }
import ./samples { life_too_long, straight_line }
import ./stories { Cost, Dated, Early, Figures, Gap, Layout, Story, calendar_month }

test "a close that needs an earlier part is refused if the postings don't show it" {
  book = life_too_long([posting("2027-06", 10_500)])

  // The catch-up is 1,500, and the correction adds 3,000 to what was due before this year.
  refused = with_materiality(book, each(100, 2000, 3000))
  expect closing.close(refused, month("2027-07")) fails Refusal {
    subject: :component("depot", "roof"),
    problem: :hidden_total,
  }

  expect is_accepted(refused)
  expect entries(
    each(with_materiality(book, each(3000.01, 4000)), with_year(book, none)),
    "2027-07",
  ) == ["2027-07 roof catch_up for E1: expense 1500, accumulated_depreciation -1500"]
}

test "a posting of 0 for earlier years settles it" {
  zero = each(posting("2026-12", 0), Posting { ..posting("2027-06", 0), earlier_years: true })
  expect entries(life_too_long([posting("2027-06", 10_500), zero]), "2027-07") == [
    "2027-07 roof catch_up for E1: "
      + "retained_earnings 12000, expense -10500, accumulated_depreciation -1500",
  ]
}

test "a total is no obstacle to a forecast, a credit for the future or a later year" {
  total = straight_line(12_000, "2024-01", 48, [posting("2027-06", 10_500)], "2027-06")
  expect entries(and_then(total, "2027-08", true_cost(24_000)), "2027-07").size == 1
  expect entries(and_then(total, "2027-07", credit(2000)), "2027-07")[1]
    == "2027-07 roof catch_up for E1: accumulated_depreciation 500, expense -500"
  expect entries(and_then(total, "2028-01", true_cost(24_000)), "2028-01")[7]
    == "2028-01 roof catch_up for E1: retained_earnings 12000, accumulated_depreciation -12000"
}

test "a correction that changes nothing isn't refused, even under a materiality of 0" {
  total =
    with_materiality(straight_line(12_000, "2026-01", 24, [posting("2027-06", 9000)], "2027-06"), 0)
  expect entries(and_then(total, "2027-07", true_cost(12_000)), "2027-07")
    == ["2027-07 roof charge: expense 500, accumulated_depreciation -500"]
  expect closing.close(
    and_then(total, "2027-07", true_cost(12_024)),
    month("2027-07"),
  ) fails Refusal { subject: :component("depot", "roof"), problem: :hidden_total }
}

// The start is recorded as 2027-01, and its corrections were booked in March.
fn start_was_corrected(starts: [Str], posted: List<Posting>) -> Book {
  var book = straight_line(12_000, "2027-01", 24, posted, "2027-06")
  for start in starts { book = and_then(book, "2027-03", true_start(start)) }
  for edit event in book.events { event.booked_in = event.month }
  and_then(book, "2027-07", true_cost(14_400))
}

test "a booked correction of the start says that a total may be hidden, even if it's undone" {
  book = each(
    start_was_corrected(["2026-01"], [posting("2027-06", 9000)]),
    start_was_corrected(["2026-01", "2027-01"], [posting("2027-06", 3000)]),
  )

  expect closing.close(book, month("2027-07")) fails Refusal {
    subject: :component("depot", "roof"),
    problem: :hidden_total,
  }
}

test "after a corrected start, postings that are split or have a 0 aren't refused" {
  split = [posting("2026-12", 6000), posting("2027-06", 3000)]
  expect entries(start_was_corrected(["2026-01"], split), "2027-07")[1]
    == "2027-07 roof catch_up for E2: "
      + "retained_earnings 1200, expense 600, accumulated_depreciation -1800"

  zero = [posting("2026-12", 0), posting("2027-06", 9000)]
  expect entries(start_was_corrected(["2026-01"], zero), "2027-07")[1]
    == "2027-07 roof catch_up for E2: "
      + "retained_earnings 7200, expense -5400, accumulated_depreciation -1800"
}

test "a start that a close corrects doesn't get the next close refused" {
  recorded = with_materiality(
    straight_line(12_000, "2027-01", 120, [posting("2027-02", 200)], "2027-02"),
    200,
  )
  var book =
    and_then(and_then(recorded, "2027-03", true_start("2026-12")), "2027-04", true_cost(48_000))
  book.policy.merge_postings = each(false, true)
  expect entries(book, "2027-04") == [
    "2027-03 roof charge: expense 100.85, accumulated_depreciation -100.85",
    "2027-04 roof cost for E2: cost 36000, clearing -36000",
    "2027-04 roof catch_up for E2: "
      + "retained_earnings 400, expense 899.15, accumulated_depreciation -1299.15",
    "2027-04 roof charge: expense 400, accumulated_depreciation -400",
  ]
  expect entries(book, "2027-03") + entries(closed(book, "2027-03"), "2027-04")
    == entries(book, "2027-04")
}

// March moves the start back into last year, by too little to be caught up.
fn start_moved_back() -> Book {
  posted = [posting("2027-01", 100), posting("2027-02", 100)]
  recorded = with_materiality(straight_line(12_000, "2027-01", 120, posted, "2027-02"), 200)
  and_then(recorded, "2027-03", true_start("2026-12"))
}

test "a close that moves the start back puts a 0 first, in the first posting's month" {
  expect all_postings(closed(start_moved_back(), "2027-03")) == [
    [
      marked("2027-01", 0),
      posting("2027-01", 100),
      posting("2027-02", 100),
      posting("2027-03", 100.85),
    ],
  ]
}

test "the 0 is left out only if the start's own catch-up posts to earlier years" {
  own = with_materiality(start_moved_back(), 100)
  expect all_postings(closed(own, "2027-03"))[0].filter(each => each.earlier_years)
    == [marked("2027-03", 100)]

  later = and_then(start_moved_back(), "2027-03", true_cost(48_000))
  expect all_postings(closed(later, "2027-03"))[0].filter(each => each.earlier_years)
    == [marked("2027-01", 0), marked("2027-03", 400)]
}

test "a correction of the start that isn't booked yet doesn't say that a total may be hidden" {
  book = straight_line(1200, "2027-01", 12, [posting("2027-02", 200)], "2027-02")
  expect entries(and_then(book, "2027-03", true_start("2026-11")), "2027-03")[0]
    == "2027-03 roof catch_up for E1: retained_earnings 200, accumulated_depreciation -200"
}

test "a component with no postings isn't refused, even after a close has given it some" {
  book = and_then(straight_line(1200, "2026-12", 25, [], "2026-12"), "2027-03", true_cost(12_000))
  expect entries(book, "2027-03") == [
    "2027-01 roof charge: expense 50, accumulated_depreciation -50",
    "2027-02 roof charge: expense 50, accumulated_depreciation -50",
    "2027-03 roof cost for E1: cost 10800, clearing -10800",
    "2027-03 roof catch_up for E1: "
      + "retained_earnings 480, expense 860, accumulated_depreciation -1340",
    "2027-03 roof charge: expense 480, accumulated_depreciation -480",
  ]

  january = closed(book, "2027-01")
  expect entries(book, "2027-01") + entries(january, "2027-03") == entries(book, "2027-03")
  expect first_component(january).posted
    == [Posting { ..posting("2027-01", 0), earlier_years: true }, posting("2027-01", 50)]
}

// Generated books, held to one that lists every posting or that's closed at once

// A story's first few events, among which its start is corrected.
fn Story.with_true_start(self, start: Early, month: Early) -> List<Dated> {
  correction = Dated { month, happening: :true_figures(Figures { ..@figures, start }) }
  @accepted((@timeline().first_items(3) + [correction]).sorted_by(dated => dated.month))
}

fn and_true_cost(book: Book, month: Int, cost: Cost) -> Book {
  and_then(book, "{calendar_month(month)}", true_cost(Money.units(cost)))
}

test "with one total in place of its postings, a book has the same journal or is refused" (
  story: Story,
  start: Early,
  month: Early,
  gap: Gap,
  cost: Cost,
  year_starts: time.Month,
) {
  book = story.new_book(story.with_true_start(start, month), year_starts, each(true, false))
  last = max(month, story.closed + 1) + gap
  if not is_accepted(and_true_cost(book, last + 1, cost)) { return }

  listed = and_true_cost(closing.close(book, calendar_month(last)).next_book, last + 1, cost)
  var totaled = copy listed
  edit posted = first_component(edit totaled).posted
  posted = [Posting { month: calendar_month(last), amount: posted.sum(posting => posting.amount) }]

  if try_close(totaled, calendar_month(last + 1)) is some(closed) {
    expect closed.journal == try_close(listed, calendar_month(last + 1))?.journal
  }
}

test "a start that's corrected on the way changes no journal or refusal of a close in steps" (
  told: Story,
  layout: Layout,
  start: Early,
  month: Early,
  gap: Gap,
  cost: Cost,
  year_starts: time.Month,
) {
  story = Story { ..told, closed: min(told.closed, month) }
  last = max(month, story.closed + 1) + gap + 1
  var book = and_true_cost(story.book(story.with_true_start(start, month)), last, cost)
  edit posted = first_component(edit book).posted
  posted = layout.postings(posted[0])
  book.policy.year_starts = year_starts
  book.policy.merge_postings = each(false, true)
  if not is_accepted(book) { return }

  at_once = try_close(book, calendar_month(last))
  in_steps = close_in_steps(book, List.filled(last - story.closed, 1))
  expect in_steps?.journal == at_once?.journal
  expect book.policy.merge_postings or in_steps?.next_book == at_once?.next_book
}
