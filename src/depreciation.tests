import ./helpers { charges, depot, month, one_year, postings }
import ./book { Posting }
import ./money { max_amount }
import ./revision { Row }
import ./terms { Terms }

fn roof(book: Book) -> Reworked { revise(book).components[0] }

// Schedules

test "a schedule picks up after the posted charges" {
  reworked = roof(depot())
  expect reworked.posted == 600
  expect reworked.schedule[0] == Row { month: month("2026-07"), charge: 100, book_value: 500 }
  expect reworked.schedule[5..] == [Row { month: month("2026-12"), charge: 100, book_value: 0 }]
}

test "one posting can bring forward many months" {
  expect roof(depot(posted: [Posting { month: month("2026-06"), amount: 600 }])) == roof(depot())
}

test "a component that isn't in service yet waits for its start" {
  terms = Terms { ..one_year(), start: month("2030-03"), life_months: 1, salvage: 200 }
  expect roof(depot(terms, [])).schedule
    == [Row { month: month("2030-03"), charge: 1000, book_value: 200 }]
}

test "land, whose salvage value is its cost, has no charges" {
  reworked = roof(depot(Terms { ..one_year(), salvage: 1200 }, []))
  expect reworked.schedule.is_empty() and reworked.final_book_value == 1200
}

test "the largest cost can be charged in the calendar's last months" {
  terms = Terms { ..one_year(), cost: max_amount, start: month("9999-11"), life_months: 2 }
  expect charges(roof(depot(terms, []))) == [500_000_000_000_000; 2]
}

test "a book that makes no sense is refused" {
  expect revise(depot(Terms { ..one_year(), salvage: 1200.01 })) fails Refusal {
    subject: :component("depot", "roof"),
    problem: :salvage_above_cost,
  }

  expect revise(depot(Terms { ..one_year(), start: month("9999-02") })) fails Refusal {
    problem: :past_the_calendar,
    ..,
  }

  expect revise(Book { ..depot(), closed_through: month("9999-12") }) fails Refusal {
    subject: :book,
    problem: :past_the_calendar,
  }

  expect revise(depot(posted: postings(7, 100))) fails Refusal {
    problem: :posted_in_open_month,
    ..,
  }

  expect revise(depot(posted: postings(2, max_amount))) fails Refusal {
    problem: :posted_too_much,
    ..,
  }
}

test "an id can't be used twice" {
  var book = depot()
  expect revise(Book { ..book, assets: book.assets + book.assets }) fails Refusal {
    subject: :asset("depot"),
    problem: :duplicate_id,
  }

  book.assets[0].components += depot().assets[0].components
  expect revise(book) fails Refusal { subject: :component("depot", "roof"), problem: :duplicate_id }
}
