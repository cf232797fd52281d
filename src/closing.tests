// The journal and the next book. years.tests, hidden_total.tests and merging.tests have the rest of
// a close.
import ./book { Change, Estimate }
import ./helpers {
  and_then, closed, credit, depot, entries, first_component, is_accepted, month, one_year, posting,
  postings, replacement, sale, true_cost,
}
import ./money { SignedAmount, max_amount }
import ./policy { Policy }
import ./samples { example }
import ./stories { Months }
import ./terms { Terms }

// The journal

test "the example's journal" {
  expect entries(example(), "2027-04") == [
    "2027-01 roof charge: expense 400, accumulated_depreciation -400",
    "2027-01 lift cost for rebate: clearing 1800, cost -1800",
    "2027-01 lift catch_up for rebate: accumulated_depreciation 600, expense -600",
    "2027-01 lift charge: expense 300, accumulated_depreciation -300",
    "2027-02 roof charge: expense 400, accumulated_depreciation -400",
    "2027-02 lift charge: expense 300, accumulated_depreciation -300",
    "2027-03 roof charge: expense 400, accumulated_depreciation -400",
    "2027-03 lift charge: expense 300, accumulated_depreciation -300",
    "2027-04 roof disposal for storm: "
      + "accumulated_depreciation 39600, clearing 500, gain_or_loss 7900, cost -48000",
    "2027-04 lift charge: expense 300, accumulated_depreciation -300",
    "2027-04 new-roof cost for storm: cost 60000, clearing -60000",
    "2027-04 new-roof charge: expense 1250, accumulated_depreciation -1250",
  ]
}

test "a closed month is refused, and so is a book that can't be revised" {
  expect close(depot(), month(each("2026-06", "2025-01"))) fails Refusal {
    subject: :book,
    problem: :already_closed,
  }

  // The event at fault is later than the months that are closed.
  expect close(and_then(depot(), "2026-11", credit(1200.01)), month("2026-07")) fails Refusal {
    subject: :event("E1"),
    problem: :credits_above_cost,
  }
}

test "a cost moves even if nothing is caught up" {
  expect entries(and_then(depot(), "2026-07", true_cost(1260)), "2026-07") == [
    "2026-07 roof cost for E1: cost 60, clearing -60",
    "2026-07 roof charge: expense 110, accumulated_depreciation -110",
  ]
}

test "zero lines and empty entries are left out" {
  free = depot(Terms { ..one_year(), cost: 0 }, [])
  expect entries(and_then(and_then(free, "2026-07", credit(0)), "2026-08", sale(0)), "2026-12")
    == []
  expect entries(and_then(depot(), "2026-07", sale(600)), "2026-12")
    == ["2026-07 roof disposal for E1: accumulated_depreciation 600, clearing 600, cost -1200"]
}

test "a month's entries go as the revision books them" {
  late = and_then(and_then(depot(), "2026-03", true_cost(1260)), "2026-05", sale(0))
  expect entries(and_then(late, "2026-07", true_cost(1200)), "2026-07") == [
    "2026-07 roof catch_up for E2: accumulated_depreciation 200, expense -200",
    "2026-07 roof cost for E1: cost 60, clearing -60",
    "2026-07 roof catch_up for E1: expense 20, accumulated_depreciation -20",
    "2026-07 roof disposal for E2: accumulated_depreciation 420, gain_or_loss 840, cost -1260",
    "2026-07 roof cost for E3: clearing 60, cost -60",
    "2026-07 roof catch_up for E3: accumulated_depreciation 20, expense -20",
    "2026-07 roof disposal for E3: cost 60, accumulated_depreciation -20, gain_or_loss -40",
  ]

  // The overcharge is taken back only when the estimate strands it.
  corrected = and_then(depot(posted: postings(6, 105)), "2026-07", true_cost(1212))
  expect entries(and_then(corrected, "2026-07", :estimate(Estimate { salvage: 900 })), "2026-07")
    == [
      "2026-07 roof cost for E1: cost 12, clearing -12",
      "2026-07 roof catch_up: accumulated_depreciation 24, expense -24",
    ]
}

test "a replacement's cost comes when its removal is booked, whenever it starts" {
  late = and_then(depot(posted: postings(4, 100)), "2026-05", replacement("2026-05"))
  expect entries(late, "2026-07")[1..] == [
    "2026-07 new roof cost for E1: cost 2400, clearing -2400",
    "2026-07 new roof catch_up: expense 400, accumulated_depreciation -400",
    "2026-07 new roof charge: expense 200, accumulated_depreciation -200",
  ]

  early = and_then(depot(), "2026-08", replacement("2026-07"))
  expect entries(early, "2026-08").filter(entry => entry.contains(" new roof ")) == [
    "2026-07 new roof charge: expense 200, accumulated_depreciation -200",
    "2026-08 new roof cost for E1: cost 2400, clearing -2400",
    "2026-08 new roof charge: expense 200, accumulated_depreciation -200",
  ]
}

// The next book

test "the example's next book" {
  next = closed(example(), "2027-04")
  expect next.closed_through == month("2027-04")
  expect next.events.map(event => event.booked_in else month("9999-12"))
    == [month("2027-01"), month("2027-01"), month("2027-04")]

  components = depreciation.revise(next).components
  expect components.map(reworked => reworked.posted) == [39_600, 6600, 1250]
  for reworked in components {
    expect reworked.decisions == [] and reworked.catch_ups == [] and reworked.disposals == []
  }
}

test "the next book is the same but for what's booked, and later events stay forecasts" {
  var expected = example()
  expected.closed_through = month("2027-01")
  first_component(edit expected).posted.push(posting("2027-01", 400))
  expected.assets[0].components[1].posted += [posting("2027-01", -600), posting("2027-01", 300)]
  expected.events[0].booked_in = month("2027-01")
  expected.events[1].booked_in = month("2027-01")
  expect closed(example(), "2027-01") == expected
}

test "a replacement keeps its postings while its removal is a forecast, and costs only once" {
  july = closed(and_then(depot(), "2026-08", replacement("2026-07")), "2026-07")
  expect july.events[0].booked_in is none
  expect depreciation.revise(july).components[1].posted == 200
  expect entries(closed(july, "2026-08"), "2026-09")
    == ["2026-09 new roof charge: expense 200, accumulated_depreciation -200"]
}

test "a close is refused if the next book couldn't hold its postings" {
  terms = Terms { ..one_year(), cost: max_amount, life_months: 6 }
  expect depreciation.revise(closed(depot(terms, []), "2026-07")).components[0].posted == max_amount
  expect close(depot(terms, [posting("2026-06", -0.01)]), month("2026-07")) fails Refusal {
    subject: :component("depot", "roof"),
    problem: :too_much_to_post,
  }
}

test "the calendar's last month can be closed" {
  expect entries(depot(), "9999-12") == entries(depot(), "2026-12")
  expect closed(depot(), "9999-12").closed_through == month("9999-12")
}

// Extreme figures

test "figures from the whole of their ranges close to a usable book or are refused" (
  terms: Terms,
  policy: Policy,
  age: Months,
  amounts: List<(SignedAmount, Bool)>,
  changes: List<(Months, Change)>,
) {
  through = terms.start.plus_months(61) else return
  start = period_of(terms.start)
  closed_through = month_of(start + age)
  posted = amounts.first_items(3)
    .map(((amount, earlier_years)) => Posting { month: closed_through, amount, earlier_years })

  var book = Book { ..depot(terms, posted), closed_through, policy }
  for (months, change) in changes.first_items(4) {
    longer = and_then(book, "{month_of(start + 2 * months)}", change)
    if is_accepted(longer) { book = longer }
  }

  closing = close(book, through) catch refusal {
    expect not is_accepted(book) or refusal.problem is :hidden_total | :too_much_to_post
    return
  }

  expect is_accepted(book)
  expect is_accepted(closing.next_book) or through == month("9999-12")
}
