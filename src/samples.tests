// Books that the examples of several subjects start from.
import json
import ./book { Book, Posting }
import ./helpers { and_then, depot, month, posting, sale, true_cost, true_life }
import ./money { Amount }
import ./policy { Policy }
import ./terms { Life, Terms }

const example_json: Str = embed "../examples/depot.json"

pub fn example() -> Book { json.decode_strict<Book>(example_json) }

// A roof with no salvage value, in a book that's closed through `through`. The materiality is 100,
// credits are for the future only, and the year starts in January.
pub fn straight_line(
  cost: Amount,
  start: Str,
  life_months: Life,
  posted: List<Posting>,
  through: Str,
) -> Book {
  terms = Terms { cost, start: month(start), life_months, method: :straight_line }
  Book {
    ..depot(terms, posted),
    closed_through: month(through),
    policy: Policy { materiality: 100, supplier_credits: :future_only, year_starts: 1 },
  }
}

// It's been charged 1,000 a month since 2023, and April 2027 finds that 1,250 was due.
pub fn four_years_wrong() -> Book {
  posted = [posting("2026-12", 48_000), posting("2027-03", 3000)]
  and_then(straight_line(120_000, "2023-01", 120, posted, "2027-03"), "2027-04", true_cost(150_000))
}

// July 2027 finds that it was used up by the end of 2025.
pub fn life_too_long(posted: List<Posting>) -> Book {
  and_then(straight_line(12_000, "2024-01", 48, posted, "2027-06"), "2027-07", true_life(24))
}

// It's been charged 500 a month through February 2027, and then a sale is reported.
pub fn sold_in(when: Str, proceeds: Amount) -> Book {
  posted = [posting("2026-12", 6000), posting("2027-02", 1000)]
  and_then(straight_line(12_000, "2026-01", 24, posted, "2027-02"), when, sale(proceeds))
}
