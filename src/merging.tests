// Examples of merged postings. estates.tests and model.tests try merging on generated books.
import ./book { Book, Component }
import ./closing { Closing }
import ./depreciation
import ./helpers {
  all_postings, and_then, closed, entries, marked, month, one_year, posting, true_cost,
  with_materiality, with_merging, with_year,
}
import ./money { Amount }
import ./refusal { Refusal }
import ./samples { example, four_years_wrong, sold_in, straight_line }
import ./terms { Terms }

fn totals_after(book: Book, through: Str) -> List<Posting> {
  all_postings(closed(with_merging(book), through))[0]
}

test "the example's postings are merged, at this close and the next" {
  expect entries(with_merging(example()), "2027-04") == entries(example(), "2027-04")

  april = closed(with_merging(example()), "2027-04")
  expect april.policy.merge_postings
  expect all_postings(april)
    == [[posting("2027-03", 39_600)], [posting("2027-04", 6600)], [posting("2027-04", 1250)]]
  expect all_postings(closed(april, "2027-12"))
    == [[posting("2027-03", 39_600)], [posting("2027-12", 9000)], [posting("2027-12", 11_250)]]
}

test "without merging, each posting is listed" {
  expect all_postings(closed(example(), "2027-04")).map(posted => posted.size) == [4, 6, 1]
}

test "a component that started this year has one total" {
  posted = [posting("2027-02", 500), posting("2027-03", 500), posting("2027-04", 500)]
  book =
    and_then(straight_line(12_000, "2027-02", 24, posted, "2027-04"), "2027-05", true_cost(9600))
  expect entries(with_merging(book), "2027-06")[1..] == [
    "2027-05 roof catch_up for E1: accumulated_depreciation 300, expense -300",
    "2027-05 roof charge: expense 400, accumulated_depreciation -400",
    "2027-06 roof charge: expense 400, accumulated_depreciation -400",
  ]
  expect totals_after(book, "2027-06") == [posting("2027-06", 2000)]
}

test "postings are merged in any order, even if nothing is charged, and none stay none" {
  posted = [posting("2025-12", 700), posting("2025-06", 600), posting("2025-09", -100)]
  var book = with_merging(with_year(straight_line(1200, "2025-01", 12, posted, "2026-12"), none))
  terms = Terms { ..one_year(), cost: 600, start: month("2027-06") }
  book.assets[0].components.push(Component { id: "lift", terms })
  expect entries(book, "2027-01") == []
  expect all_postings(closed(book, "2027-01")) == [[posting("2025-12", 1200)], []]
}

test "earlier years have a total of their own, until the year is closed" {
  book = with_year(example(), 1)
  expect totals_after(book, "2027-02") == [posting("2026-12", 38_400), posting("2027-02", 800)]
  expect totals_after(book, each("2027-12", "2028-01", "9999-12")) == [posting("2027-03", 39_600)]
  expect totals_after(four_years_wrong(), "2027-11")
    == [marked("2027-04", 60_000), posting("2027-11", 13_750)]
  expect totals_after(four_years_wrong(), "2027-12") == [posting("2027-12", 75_000)]
}

test "a catch-up is split by year in the same way after merging" {
  april = closed(with_merging(four_years_wrong()), "2027-04")
  expect entries(and_then(april, "2027-05", true_cost(144_000)), "2027-05")[1]
    == "2027-05 roof catch_up for E2: "
      + "accumulated_depreciation 2600, retained_earnings -2400, expense -200"
}

test "a total of 0 is kept only to show that nothing is hidden" {
  expect totals_after(sold_in("2026-10", 5000), "2027-03") == [marked("2027-03", 4500)]
  expect totals_after(
    straight_line(1200, "2027-01", 12, [posting("2026-12", 0)], "2026-12"),
    "2027-02",
  ) == [posting("2027-02", 200)]

  february = closed(with_merging(straight_line(1200, "2026-12", 25, [], "2026-12")), "2027-02")
  expect all_postings(february) == [[marked("2027-01", 0), posting("2027-02", 100)]]
  expect entries(and_then(february, "2027-03", true_cost(12_000)), "2027-03")[1]
    == "2027-03 roof catch_up for E1: "
      + "retained_earnings 480, expense 860, accumulated_depreciation -1340"
}

test "postings that cancel out still leave a total" {
  posted = [posting("2027-02", 100), posting("2027-01", -100)]
  expect totals_after(straight_line(0, "2026-01", 12, posted, "2027-02"), "2027-03")
    == [posting("2027-02", 0)]
}

test "a total that may hide earlier years still may after merging" {
  july = closed(
    with_merging(straight_line(12_000, "2024-01", 48, [posting("2027-06", 10_500)], "2027-06")),
    "2027-07",
  )
  expect all_postings(july) == [[posting("2027-07", 10_750)]]
  expect closing.close(
    and_then(july, "2027-08", true_cost(24_000)),
    month("2027-08"),
  ) fails Refusal { problem: :hidden_total, .. }
}

test "a total that's more than the largest amount is written in parts" {
  most = posting("2026-12", max_amount)
  posted = [most, posting("2027-01", -20), posting("2026-11", 5), posting("2027-01", 15)]
  book = straight_line(max_amount, "2026-01", 12, posted, "2027-01")
  expect totals_after(book, "2027-02") == [most, posting("2027-01", -5), posting("2026-12", 5)]
  expect totals_after(book, "2027-12") == [posting("2027-01", max_amount)]

  // Here neither total fits in 64 bits.
  seesaw = List.filled(100, [most, posting("2027-01", -max_amount)]).flat_map(pair => pair)
  expect totals_after(straight_line(0, "2026-01", 12, seesaw, "2027-01"), "2027-02") == seesaw
}

// Amounts of any size are refused in many ways, so unlike `try_close`, this lets every refusal
// pass.
fn close_unless_refused(book: Book, through: Str) -> Closing? {
  closing.close(book, month(through)) catch Refusal(_) { none }
}

test "postings of any size merge to a usable book that closes as the listed one does" (
  amounts: List<(SignedAmount, Bool)>,
  cost: Amount,
) {
  // Each is taken back in the other year, so that the two years' totals grow apart.
  var posted = List<Posting>()
  for (amount, is_halved) in amounts.first_items(8) {
    posted.push(posting("2026-12", amount))
    posted.push(posting("2027-01", if is_halved { -amount.div(2, :down) } else { -amount }))
  }

  book =
    with_materiality(straight_line(cost, "2026-01", 24, posted, "2027-01"), each(100, max_amount))
  for through in ["2027-02", "2027-12"] {
    listed = close_unless_refused(book, through)
    expect close_unless_refused(with_merging(book), through)?.journal == listed?.journal
  }

  february = close_unless_refused(with_merging(book), "2027-02")?.next_book else return
  expect depreciation.revise(february) == depreciation.revise(closed(book, "2027-02"))
  expect close_unless_refused(and_then(february, "2027-03", true_cost(0)), "2027-03")?.journal
    == close_unless_refused(
      and_then(closed(book, "2027-02"), "2027-03", true_cost(0)),
      "2027-03",
    )?.journal
}
