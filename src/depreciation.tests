import ./helpers {
  and_then, catch_ups, charges, closed, credit, depot, entries, first_component, gains, month,
  one_year, posting, postings, reasons, replacement, roof, sale, true_cost, true_life, true_start,
}
import ./book { Change, Component, Correction, Estimate, Posting, Removal }
import ./closing
import ./money { Amount, SignedAmount, max_amount }
import ./revision { CatchUp, Disposal, Row }
import ./samples { straight_line }
import ./terms { Life, Terms }

// Schedules

test "a schedule picks up after the posted charges" {
  reworked = roof(depot())
  expect reworked.posted == 600
  expect reworked.schedule[0] == Row { month: month("2026-07"), charge: 100, book_value: 500 }
  expect reworked.schedule[5..] == [Row { month: month("2026-12"), charge: 100, book_value: 0 }]
}

test "one posting can bring forward many months" {
  expect roof(depot(posted: [Posting { month: month("2026-06"), amount: 600 }])) == roof(depot())
}

test "a component that isn't in service yet waits for its start" {
  terms = Terms { ..one_year(), start: month("2030-03"), life_months: 1, salvage: 200 }
  expect roof(depot(terms, [])).schedule
    == [Row { month: month("2030-03"), charge: 1000, book_value: 200 }]
}

test "land, whose salvage value is its cost, has no charges" {
  reworked = roof(depot(Terms { ..one_year(), salvage: 1200 }, []))
  expect reworked.schedule.is_empty() and reworked.final_book_value == 1200
}

test "the largest cost can be charged in the calendar's last months" {
  terms = Terms { ..one_year(), cost: max_amount, start: month("9999-11"), life_months: 2 }
  expect charges(roof(depot(terms, []))) == [500_000_000_000_000; 2]
}

test "a book that makes no sense is refused" {
  expect revise(depot(Terms { ..one_year(), salvage: 1200.01 })) fails Refusal {
    subject: :component("depot", "roof"),
    problem: :salvage_above_cost,
  }

  expect revise(depot(Terms { ..one_year(), start: month("9999-02") })) fails Refusal {
    problem: :past_the_calendar,
    ..,
  }

  expect revise(Book { ..depot(), closed_through: month("9999-12") }) fails Refusal {
    subject: :book,
    problem: :past_the_calendar,
  }

  expect revise(depot(posted: postings(7, 100))) fails Refusal {
    problem: :posted_in_open_month,
    ..,
  }

  expect revise(depot(posted: postings(2, max_amount))) fails Refusal {
    problem: :posted_too_much,
    ..,
  }
}

test "an id can't be used twice" {
  var book = depot()
  expect revise(Book { ..book, assets: book.assets + book.assets }) fails Refusal {
    subject: :asset("depot"),
    problem: :duplicate_id,
  }

  book.assets[0].components += depot().assets[0].components
  expect revise(book) fails Refusal { subject: :component("depot", "roof"), problem: :duplicate_id }
}

// Posted charges

fn brought_forward(amount: SignedAmount) -> List<Posting> {
  [Posting { month: month("2026-06"), amount }]
}

test "correct postings need no decision" { expect reasons(roof(depot())).is_empty() }

test "a month that was missed is caught up in the open month" {
  reworked = roof(depot(posted: postings(5, 100)))
  expect reasons(reworked) == [:material_error]
  expect reworked.catch_ups == [
    CatchUp {
      cause: :posted_charges,
      month: month("2026-07"),
      charged: 500,
      due: 600,
      amount: 100,
    },
  ]
  expect reworked.schedule == roof(depot()).schedule
}

test "an error is material from the threshold up, in either direction" {
  expect catch_ups(roof(depot(posted: brought_forward(550)))) == [50]
  expect catch_ups(roof(depot(posted: brought_forward(650)))) == [-50]
  expect catch_ups(roof(depot(posted: brought_forward(550.01)))).is_empty()
  expect catch_ups(roof(depot(posted: brought_forward(649.99)))).is_empty()
}

test "an immaterial error is spread over the remaining life" {
  reworked = roof(depot(posted: postings(6, 95)))
  expect reasons(reworked) == [:immaterial_error]
  expect charges(reworked) == [105; 6]
}

test "a small error is caught up when no life is left" {
  reworked = roof(depot(Terms { ..one_year(), life_months: 6 }, brought_forward(1199)))
  expect reasons(reworked) == [:cannot_be_spread]
  expect catch_ups(reworked) == [1] and reworked.schedule.is_empty()
}

test "a cent that was posted past the salvage value is taken back" {
  reworked = roof(depot(Terms { ..one_year(), salvage: 1176 }, brought_forward(24.01)))
  expect reasons(reworked) == [:cannot_be_spread]
  expect catch_ups(reworked) == [-12.01] and reworked.final_book_value == 1176
}

// Estimates

fn new_life(months: Life) -> Change { :estimate(Estimate { life_months: months }) }

fn new_salvage(salvage: Amount) -> Change { :estimate(Estimate { salvage }) }

test "a longer life spreads what's left over the months that are left" {
  reworked = roof(and_then(depot(), "2026-07", new_life(18)))
  expect reasons(reworked) == [:changed_estimate] and reworked.catch_ups.is_empty()
  expect charges(reworked) == [50; 12]
}

test "an estimate for a later month leaves the months before it alone" {
  expect charges(roof(and_then(depot(), "2026-10", new_salvage(150))))
    == [100, 100, 100, 50, 50, 50]
}

test "an estimate that's dated in a closed month starts in the open one" {
  expect roof(and_then(depot(), "2026-02", new_life(18)))
    == roof(and_then(depot(), "2026-07", new_life(18)))
}

test "a new method is an estimate" {
  reworked = roof(and_then(depot(), "2026-07", :estimate(Estimate {
    method: :double_declining,
    life_months: 10,
  })))

  expect reworked.terms.method == :double_declining and charges(reworked) == [150; 4]
}

test "if the new life is already over, what's left is charged at once" {
  expect roof(and_then(depot(), "2026-08", new_life(3))).schedule[1..]
    == [Row { month: month("2026-08"), charge: 500, book_value: 0 }]
}

test "a salvage value above the book value stops the charges, and takes none back" {
  book = and_then(depot(), "2026-07", new_salvage(900))
  expect roof(book).schedule.is_empty() and roof(book).catch_ups.is_empty()
  expect roof(book).final_book_value == 600
  expect charges(roof(and_then(book, "2026-11", new_salvage(100)))) == [250, 250]
}

test "an error in the postings is kept apart from an estimate" {
  reworked = roof(and_then(depot(posted: postings(5, 100)), "2026-07", new_life(18)))
  expect reasons(reworked) == [:material_error, :changed_estimate]
  expect catch_ups(reworked) == [100] and charges(reworked) == [50; 12]
}

test "a small overcharge isn't left behind when a salvage value stops the charges" {
  salvage: Amount = each(590, 900)
  reworked = roof(and_then(depot(posted: postings(6, 105)), "2026-07", new_salvage(salvage)))
  expect reasons(reworked) == [:immaterial_error, :cannot_be_spread, :changed_estimate]
  expect catch_ups(reworked) == [-30] and reworked.catch_ups[0].cause == :posted_charges
  expect reworked.final_book_value == min(salvage, 600)
}

test "a small error isn't caught up past a new salvage value" {
  // The book value is 630, and should have been 600.
  reworked = roof(and_then(depot(posted: postings(6, 95)), "2026-07", new_salvage(610)))
  expect reworked.catch_ups.is_empty() and reworked.final_book_value == 610
  expect reasons(reworked) == [:immaterial_error, :changed_estimate]

  stopped = roof(and_then(depot(posted: postings(6, 95)), "2026-07", new_salvage(900)))
  expect stopped.catch_ups.is_empty() and stopped.final_book_value == 630
}

test "events go by their months, and then by their places in the list" {
  later_first = and_then(and_then(depot(), "2026-05", new_life(9)), "2026-04", new_life(18))
  expect roof(later_first).terms.life_months == 9
  tied = and_then(and_then(depot(), "2026-07", new_life(9)), "2026-07", new_life(18))
  expect roof(tied).terms.life_months == 18
}

test "an event that makes no sense is refused" {
  expect revise(and_then(depot(), "2026-07", new_salvage(1200.01))) fails Refusal {
    subject: :event("E1"),
    problem: :salvage_above_cost,
  }

  expect revise(and_then(depot(), "2026-07", new_life(100_000))) fails Refusal {
    subject: :event("E1"),
    problem: :past_the_calendar,
  }

  var book = and_then(depot(), "2026-07", new_life(18))
  expect revise(Book { ..book, events: book.events + book.events }) fails Refusal {
    subject: :event("E1"),
    problem: :duplicate_id,
  }

  book.events[0].component = "door"
  expect revise(book) fails Refusal { problem: :unknown_component, .. }
  book.events[0].asset = "shop"
  expect revise(book) fails Refusal { problem: :unknown_asset, .. }
}

// Corrections

test "a corrected cost is caught up, and the schedule is the one that it would have been" {
  reworked = roof(and_then(depot(), "2026-07", true_cost(1800)))
  expect reworked.catch_ups == [
    CatchUp { cause: :event("E1"), month: month("2026-07"), charged: 600, due: 900, amount: 300 },
  ]
  expect reworked.schedule
    == roof(depot(Terms { ..one_year(), cost: 1800 }, postings(6, 150))).schedule
}

test "the same life is caught up as an error, though it wouldn't be as an estimate" {
  reworked = roof(and_then(depot(), "2026-07", true_life(24)))
  expect catch_ups(reworked) == [-300] and charges(reworked) == [50; 18]
}

test "a start can be corrected either way" {
  earlier = roof(and_then(depot(), "2026-07", true_start("2025-11")))
  expect catch_ups(earlier) == [200] and charges(earlier) == [100; 4]
  later = roof(and_then(depot(), "2026-07", true_start("2026-09")))
  expect catch_ups(later) == [-600] and later.schedule[0].month == month("2026-09")
}

test "small errors are spread until together they're material" {
  book = and_then(depot(), "2026-07", true_cost(1260))
  expect reasons(roof(book)) == [:immaterial_error] and charges(roof(book)) == [110; 6]
  expect catch_ups(roof(and_then(book, "2026-07", true_cost(1320)))) == [60]
}

test "a correction uses each month's own estimate, and not hindsight" {
  reworked = roof(and_then(and_then(depot(), "2026-07", new_life(18)), "2026-09", true_cost(2400)))

  // Six months of 200 and two of 100 were due, and half of that was charged.
  expect catch_ups(reworked) == [700]
  expect charges(reworked)[..2] == [50, 50] and charges(reworked)[2..] == [100; 10]
}

test "a correction after the end of the life has only a catch-up" {
  reworked = roof(and_then(depot(), "2027-05", true_cost(1201)))
  expect reasons(reworked) == [:cannot_be_spread] and catch_ups(reworked) == [1]
  expect charges(reworked) == [100; 6]
}

test "a small correction doesn't take a finished component under its salvage value" {
  // With a life of 11 months, 654.54 was due before the estimate, and 610 has been charged in all.
  finished = and_then(depot(), "2026-07", new_salvage(590))
  reworked = roof(and_then(finished, "2027-02", true_life(11)))
  expect reworked.catch_ups.is_empty() and reworked.final_book_value == 590
}

test "a material correction is caught up in full, even past a later salvage estimate" {
  finished = and_then(depot(), "2026-07", new_salvage(500))
  reworked = roof(and_then(finished, "2027-02", true_life(8)))
  expect catch_ups(reworked) == [200] and reworked.final_book_value == 300
}

fn one_year_posted() -> Book {
  straight_line(12_000, "2026-01", 24, [posting("2026-12", 6000)], "2026-12")
}

test "the correction that's booked last stands, whatever its date" {
  january = closed(and_then(one_year_posted(), "2027-01", true_cost(14_400)), "2027-01")
  expect entries(and_then(january, "2026-11", true_cost(13_200)), "2027-02") == [
    "2027-02 roof cost for E2: clearing 1200, cost -1200",
    "2027-02 roof catch_up for E2: "
      + "accumulated_depreciation 650, retained_earnings -600, expense -50",
    "2027-02 roof charge: expense 550, accumulated_depreciation -550",
  ]
}

test "a cost can't be corrected to less than the salvage value" {
  expect revise(
    and_then(and_then(depot(), "2026-07", new_salvage(300)), "2026-08", true_cost(299))
  ) fails Refusal { subject: :event("E2"), problem: :salvage_above_cost }
}

test "a correction to terms that make no sense is refused, even after an estimate" {
  too_high = Change.correction(Correction { salvage: 5000 })
  expect revise(
    and_then(and_then(depot(), "2026-07", new_salvage(100)), "2026-08", too_high)
  ) fails Refusal { subject: :event("E2"), problem: :salvage_above_cost }

  too_long = Change.correction(Correction { life_months: 100_000 })
  expect revise(
    and_then(and_then(depot(), "2026-07", new_life(18)), "2026-08", too_long)
  ) fails Refusal { subject: :event("E2"), problem: :past_the_calendar }
}

// Supplier credits

test "the policy decides whether a credit corrects history" {
  var book = and_then(depot(), "2026-07", credit(240))
  book.policy.supplier_credits = :correct_history
  expect reasons(roof(book)) == [:material_error]
  expect catch_ups(roof(book)) == [-120] and charges(roof(book)) == [80; 6]

  book.policy.supplier_credits = :future_only
  expect reasons(roof(book)) == [:credit_for_future]
  expect catch_ups(roof(book)).is_empty() and charges(roof(book)) == [60; 6]
}

test "a window of eight months ends with the eighth" {
  expect reasons(roof(and_then(depot(), "2026-08", credit(240)))) == [:material_error]
  expect reasons(roof(and_then(depot(), "2026-09", credit(240)))) == [:credit_for_future]
}

test "the window goes by a credit's date, and not by when it's booked" {
  var book = and_then(depot(), "2026-02", credit(240))
  book.policy.supplier_credits = :correct_within_months(3)
  expect catch_ups(roof(book)) == [-120]
}

test "a corrected start moves the window, for a credit that came before the correction too" {
  // September is the ninth month as first recorded, and the eighth in truth.
  moved_in =
    roof(and_then(and_then(depot(), "2026-09", credit(240)), "2026-09", true_start("2026-02")))
  expect reasons(moved_in) == [:credit_for_future, :material_error]
  expect catch_ups(moved_in) == [-240] and charges(moved_in)[2..] == [80; 5]

  // August is the eighth month as first recorded, and the ninth in truth.
  moved_out =
    roof(and_then(and_then(depot(), "2026-08", credit(240)), "2026-08", true_start("2025-12")))
  expect catch_ups(moved_out) == [-140, 240] and charges(moved_out)[1..] == [40; 4]
}

test "a small credit is spread even inside the window" {
  expect reasons(roof(and_then(depot(), "2026-07", credit(60)))) == [:immaterial_error]
}

test "a credit for the future takes back only what the future can't absorb" {
  expect catch_ups(roof(and_then(depot(), "2026-11", credit(200)))).is_empty()
  reworked = roof(and_then(depot(), "2026-11", credit(230)))
  expect reasons(reworked) == [:cannot_be_spread] and catch_ups(reworked) == [-30]
  expect charges(reworked) == [100; 4] and reworked.final_book_value == 0
}

test "a correction that leaves no room for an earlier credit doesn't pass the salvage value" {
  reworked = roof(and_then(and_then(depot(), "2026-11", credit(200)), "2026-12", true_cost(600)))
  expect catch_ups(reworked) == [-600]
  expect reworked.terms.cost == 400 and reworked.final_book_value == 0
}

test "a credit still comes off a corrected cost, and only the correction reaches earlier years" {
  credited = and_then(one_year_posted(), "2027-01", credit(3000))
  expect entries(and_then(credited, "2027-01", true_cost(9000)), "2027-01") == [
    "2027-01 roof cost for E1: clearing 3000, cost -3000",
    "2027-01 roof cost for E2: clearing 3000, cost -3000",
    "2027-01 roof catch_up for E2: accumulated_depreciation 1500, retained_earnings -1500",
    "2027-01 roof charge: expense 125, accumulated_depreciation -125",
  ]
}

test "credits can't be more than the cost, or leave less than the salvage value" {
  expect revise(and_then(depot(), "2026-07", credit(1200.01))) fails Refusal {
    subject: :event("E1"),
    problem: :credits_above_cost,
  }

  expect revise(
    and_then(and_then(depot(), "2026-07", credit(500)), "2026-08", true_cost(499))
  ) fails Refusal { subject: :event("E2"), problem: :credits_above_cost }
  expect revise(
    and_then(and_then(depot(), "2026-07", new_salvage(1)), "2026-08", credit(1200))
  ) fails Refusal { subject: :event("E2"), problem: :salvage_above_cost }
}

// Removals

test "a removal stops the charges, and writes off the book value" {
  reworked = roof(and_then(depot(), "2026-09", sale(450)))
  expect reasons(reworked) == [:removal] and charges(reworked) == [100, 100]
  expect reworked.removed == month("2026-09")
  expect reworked.disposals == [
    Disposal {
      cause: :event("E1"),
      month: month("2026-09"),
      cost: 1200,
      depreciation: 800,
      proceeds: 450,
      gain: 50,
    },
  ]
  expect gains(roof(and_then(depot(), "2026-09", sale(0)))) == [-400]
}

test "a removal that's reported late takes back the charges since, however small" {
  var book = and_then(depot(), "2026-05", sale(0))
  book.policy.materiality = 1_000_000
  expect reasons(roof(book)) == [:late_removal]
  expect catch_ups(roof(book)) == [-200] and gains(roof(book)) == [-800]
  expect roof(book).disposals[0].month == month("2026-07")
}

test "charges that stopped at a late removal aren't an error" {
  reworked = roof(and_then(depot(posted: postings(4, 100)), "2026-05", sale(0)))
  expect reasons(reworked) == [:removal] and gains(reworked) == [-800]
}

test "an event before a late removal is caught up only as far as the removal" {
  stopped = depot(posted: postings(4, 100))
  corrected = roof(and_then(and_then(stopped, "2026-03", true_cost(1800)), "2026-05", sale(0)))
  expect catch_ups(corrected) == [200] and gains(corrected) == [-1200]
  credited = roof(and_then(and_then(stopped, "2026-03", credit(240)), "2026-05", sale(0)))
  expect catch_ups(credited) == [-80] and gains(credited) == [-640]
  estimated = roof(and_then(and_then(stopped, "2026-03", new_salvage(900)), "2026-05", sale(0)))
  expect estimated.catch_ups.is_empty() and gains(estimated) == [-800]
}

test "charges posted after a late removal aren't put down to an earlier correction" {
  reworked = roof(and_then(and_then(depot(), "2026-03", true_cost(1260)), "2026-05", sale(0)))
  expect reworked.catch_ups.map(entry => (entry.cause, entry.amount))
    == [(:event("E2"), -200), (:event("E1"), 20)]
  expect reasons(reworked) == [:late_removal, :cannot_be_spread] and gains(reworked) == [-840]
}

test "a credit for the future stays so, though a late removal corrects history" {
  var book = depot(Terms { ..one_year(), life_months: 6 }, postings(6, 200))
  book.policy.supplier_credits = :future_only
  reworked = roof(and_then(and_then(book, "2026-02", credit(10)), "2026-03", sale(0)))
  expect reasons(reworked) == [:late_removal, :credit_for_future]
  expect reworked.catch_ups.map(entry => (entry.cause, entry.amount)) == [(:event("E2"), -800)]
}

test "an error that was being spread is caught up at the removal, and kept out of the gain" {
  reworked = roof(and_then(depot(posted: postings(6, 95)), "2026-09", sale(400)))
  expect reasons(reworked) == [:immaterial_error, :cannot_be_spread]
  expect catch_ups(reworked) == [20] and gains(reworked) == [0]
}

test "a correction or a credit after a removal changes the gain" {
  removed = and_then(depot(), "2026-07", sale(0))
  corrected = roof(and_then(removed, "2026-10", true_cost(1800)))
  expect catch_ups(corrected) == [300] and gains(corrected) == [-600, -300]
  credited = roof(and_then(removed, "2026-10", credit(240)))
  expect credited.catch_ups.is_empty() and gains(credited) == [-600, 240]
  expect corrected.schedule.is_empty() and credited.schedule.is_empty()
}

test "a component is removed once, after its start, and then has no future to estimate" {
  removed = and_then(depot(), "2026-07", sale(0))
  expect revise(and_then(removed, "2026-08", each(sale(0), new_life(24)))) fails Refusal {
    subject: :event("E2"),
    problem: :already_removed,
  }

  expect revise(and_then(depot(), "2025-12", sale(0))) fails Refusal {
    subject: :event("E1"),
    problem: :removed_before_start,
  }
}

test "a start can't be corrected to after the removal" {
  removed = and_then(depot(), "2026-07", sale(0))
  same_month = and_then(removed, "2026-08", true_start("2026-07"))
  expect catch_ups(roof(same_month)) == [-600]
  expect revise(and_then(removed, "2026-08", true_start("2026-08"))) fails Refusal {
    subject: :event("E2"),
    problem: :removed_before_start,
  }
}

test "a sale before the recorded start is refused, unless the start's correction comes first" {
  recorded = straight_line(12_000, "2026-09", 24, [posting("2026-12", 2000)], "2026-12")
  sold = and_then(recorded, "2026-06", sale(5000))
  expect closing.close(
    and_then(sold, "2027-01", true_start("2025-09")),
    month("2027-01"),
  ) fails Refusal { subject: :event("E1"), problem: :removed_before_start }

  expect entries(and_then(sold, "2026-05", true_start("2025-09")), "2027-01") == [
    "2027-01 roof catch_up for E1: accumulated_depreciation 2000, retained_earnings -2000",
    "2027-01 roof catch_up for E2: retained_earnings 4500, accumulated_depreciation -4500",
    "2027-01 roof disposal for E1: "
      + "accumulated_depreciation 4500, clearing 5000, retained_earnings 2500, cost -12000",
  ]
}

// Replacements

test "a replacement starts its own schedule, and the rest of the asset continues" {
  var book = depot()
  book.assets[0].components.push(Component {
    id: "walls",
    terms: one_year(),
    posted: postings(6, 100),
  })

  [old_roof, walls, new_roof] = revise(and_then(book, "2026-09", replacement("2026-09"))).components
    else panic("there should be three components")

  expect charges(old_roof) == [100, 100] and gains(old_roof) == [-400]
  expect walls == revise(book).components[1]
  expect new_roof.component == "new roof" and charges(new_roof) == [200; 12]
}

test "a replacement that's reported late catches up its own charges" {
  components = revise(and_then(depot(), "2026-05", replacement("2026-05"))).components
  expect catch_ups(components[0]) == [-200] and catch_ups(components[1]) == [400]
}

test "a replacement can have events of its own, once it's there" {
  var book = and_then(and_then(depot(), "2026-09", replacement("2026-09")), "2026-09", new_life(24))
  book.events[1].component = "new roof"
  expect charges(revise(book).components[1]) == [100; 24]

  book.events[1].month = month("2026-08")
  expect revise(book) fails Refusal { subject: :event("E2"), problem: :unknown_component }
}

test "a replacement needs a new id" {
  same_id = Change.removal(Removal { replacement: Component { id: "roof", terms: one_year() } })
  expect revise(and_then(depot(), "2026-09", same_id)) fails Refusal {
    subject: :component("depot", "roof"),
    problem: :duplicate_id,
  }
}

// Events that were booked in an earlier run

fn booked(take book: Book, when: Str, change: Change) -> Book {
  book = and_then(book, when, change)
  book.events[book.events.size - 1].booked_in = month(when)
  book
}

test "a booked estimate explains the postings, and a later correction respects it" {
  // Three months of 100, and then 900 over nine more months was changed to 900 over eighteen.
  book = booked(depot(posted: brought_forward(450)), "2026-04", new_life(21))
  expect reasons(roof(book)).is_empty() and charges(roof(book)) == [50; 15]
  expect catch_ups(roof(and_then(book, "2026-07", true_cost(2400)))) == [450]
}

test "once the life is over, a small error is caught up only as far as the salvage value" {
  book = Book { ..depot(posted: postings(6, 95)), closed_through: month("2026-12") }
  reworked = roof(booked(book, "2026-07", new_salvage(610)))
  expect catch_ups(reworked) == [20] and reworked.final_book_value == 610
}

test "a booked correction isn't caught up again" {
  reworked = roof(booked(depot(posted: brought_forward(900)), "2026-04", true_cost(1800)))
  expect reasons(reworked).is_empty() and charges(reworked) == [150; 6]
}

test "a booked removal isn't written off again, but charges since then are taken back" {
  stopped = roof(booked(depot(posted: postings(3, 100)), "2026-04", sale(0)))
  expect reasons(stopped).is_empty()
    and stopped.disposals.is_empty()
    and stopped.schedule.is_empty()
  ran_on = roof(booked(depot(), "2026-04", sale(0)))
  expect catch_ups(ran_on) == [-300] and ran_on.disposals.is_empty()
}

test "an event is booked in a closed month, and not before it happened" {
  expect revise(booked(depot(), "2026-07", sale(0))) fails Refusal {
    subject: :event("E1"),
    problem: :booked_in_open_month,
  }

  var book = booked(depot(), "2026-04", sale(0))
  book.events[0].month = month("2026-05")
  expect revise(book) fails Refusal { subject: :event("E1"), problem: :booked_too_early }
}

// Estimates that are reported late

// A life of 60 months is estimated in September and booked, which leaves 7,384.60 for 48 months.
fn after_september(when: Str, late: Estimate) -> Book {
  longer = Change.estimate(Estimate { life_months: 60 })
  next = closed(
    and_then(straight_line(12_000, "2026-01", 24, [], "2025-12"), "2026-09", longer),
    "2026-12",
  )
  and_then(next, when, :estimate(late))
}

fn january_charge(amount: Str) -> List<Text> {
  ["2027-01 roof charge: expense {amount}, accumulated_depreciation -{amount}"]
}

test "an old estimate that's reported late gives only the figures that no newer one does" {
  expect entries(after_september("2026-03", Estimate { life_months: 12 }), "2027-01")
    == january_charge("153.85")
  expect entries(after_september("2026-03", Estimate { life_months: 12, salvage: 1000 }), "2027-01")
    == january_charge("133.01")
}

test "of two estimates with the same date, the one that's booked last stands" {
  expect entries(after_september("2026-09", Estimate { life_months: 36 }), "2027-01")
    == january_charge("307.69")
}

test "what an old estimate overcharged is a difference in the postings" {
  var book = after_september("2026-03", Estimate { life_months: 12 })
  book.closed_through = month("2027-01")
  book.events[1].booked_in = month("2027-01")
  first_component(edit book).posted.push(posting("2027-01", 7384.60))
  expect entries(book, "2027-02") == [
    "2027-02 roof catch_up: accumulated_depreciation 7230.75, expense -7230.75",
    "2027-02 roof charge: expense 153.85, accumulated_depreciation -153.85",
  ]
}

test "a salvage value that a newer one overrides gets its decision, and does nothing else" {
  // Either would strand the small overcharge if it stood, and the second is above the cost.
  book = booked(depot(posted: postings(6, 105)), "2026-06", new_salvage(0))
  reworked = roof(and_then(book, "2026-05", new_salvage(each(900, 5000))))
  expect reasons(reworked) == [:immaterial_error, :changed_estimate]
  expect reworked.catch_ups.is_empty() and charges(reworked) == [95; 6]
}

test "an old method that's reported late doesn't override a newer one" {
  book = booked(depot(), "2026-06", :estimate(Estimate { method: :straight_line }))
  late = Change.estimate(Estimate { method: :double_declining, life_months: 18 })
  reworked = roof(and_then(book, "2026-05", late))
  expect reworked.terms.method == :straight_line and charges(reworked) == [50; 12]
}
