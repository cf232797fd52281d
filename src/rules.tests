// The rules in NOTES.md, tried on generated stories. These tests look only at books and revisions,
// as a bookkeeper would, and know nothing of how the figures are worked out.
import time { YearMonth }
import ./book { Book, Change, Estimate, Posting }
import ./helpers { and_then, depot, first_component, gains, is_accepted, recorded_rightly, roof }
import ./money { Amount, Money, SignedAmount }
import ./policy { Policy }
import ./revision { CatchUp, Cause, Reworked }
import ./stories { Cents, Dated, Early, Figures, Gap, Happening, Months, Story, calendar_month }
import ./terms { Method, Terms }

// Posts what the revision says up to a month, closes that month, and marks the events as booked.
fn closed_through(take book: Book, month: YearMonth) -> Book {
  reworked = roof(book)
  edit posted = first_component(edit book).posted
  for row in reworked.schedule {
    posted.push(Posting { month: row.month, amount: row.charge })
  }

  for entry in reworked.catch_ups {
    posted.push(Posting { month: entry.month, amount: entry.amount })
  }

  posted.retain(posting => posting.month <= month)

  for edit event in book.events {
    for decision in reworked.decisions {
      if decision.cause == :event(event.id) and decision.month <= month {
        event.booked_in = decision.month
      }
    }
  }

  book.closed_through = month
  book
}

// The entries and charges in the months that `is_wanted` picks.
fn entries(reworked: Reworked, is_wanted: fn(YearMonth) -> Bool) -> List<Text> {
  reworked.catch_ups.filter(entry => is_wanted(entry.month)).map(entry => "{entry}")
    + reworked.disposals.filter(entry => is_wanted(entry.month)).map(entry => "{entry}")
    + reworked.schedule.filter(row => is_wanted(row.month)).map(row => "{row}")
}

test "an estimate changes nothing before its month, and is never what's caught up" (
  story: Story,
  month: Months,
  life: Months,
  salvage: Cents,
  method: Method,
) {
  timeline = story.accepted(story.timeline())
  happening = each<Happening>(:new_life(life), :new_salvage(salvage), :new_method(method))
  with_estimate = story.book(timeline + [Dated { month, happening }])
  if not is_accepted(with_estimate) { return }

  revised = roof(with_estimate)
  expect entries(revised, it => it < calendar_month(month))
    == entries(roof(story.book(timeline)), it => it < calendar_month(month))
  expect not revised.catch_ups.any(entry => entry.cause == :event("E{timeline.size}"))
}

type Offset = Int where -2000 <= it <= 2000

test "a schedule ends on a new salvage value, or charges no more if it's under that already" (
  story: Story,
  gap: Gap,
  offset: Offset,
  months: Months,
) {
  timeline = story.accepted(story.timeline())
  if not is_accepted(story.book(timeline)) { return }

  month = calendar_month(max((timeline.last()?.month else 0) + gap, story.closed + 1))
  before = roof(story.book(timeline))
  book_value = before.final_book_value
    + before.schedule.filter(row => row.month >= month).sum(row => row.charge)

  salvage = Amount.of(book_value + Money.units(offset)) else return
  book = and_then(story.book(timeline), "{month}", :estimate(Estimate { salvage }))
  if not is_accepted(book) { return }

  expect min(book_value, salvage) <= roof(book).final_book_value <= salvage

  // Nor does a later run go any further.
  closed = calendar_month(story.closed + months)
  expect entries(roof(closed_through(book, closed)), _ => true)
    == entries(roof(book), it => it > closed)
}

test "the books balance, and end on the salvage value unless that was raised or it's removed" (
  story: Story,
) {
  timeline = story.accepted(story.timeline())
  if not is_accepted(story.book(timeline)) { return }

  reworked = roof(story.book(timeline))
  total = reworked.posted
    + reworked.catch_ups.sum(entry => entry.amount)
    + reworked.schedule.sum(row => row.charge)
  expect 0 <= total <= reworked.terms.cost
  if reworked.removed is some(month) {
    expect reworked.schedule.all(row => row.month < month)
    expect total + reworked.disposals.sum(entry => entry.proceeds - entry.gain)
      == reworked.terms.cost
  } else if timeline.any(dated => dated.happening is :new_salvage(_)) {
    expect total >= reworked.terms.cost - reworked.terms.salvage
  } else {
    expect total == reworked.terms.cost - reworked.terms.salvage
  }
}

test "after a catch-up, the schedule is as if the error had never been made" (
  story: Story,
  truth: Figures,
  month: Months,
) {
  strict = Story { ..story, materiality: 0 }
  corrected = strict.book([Dated { month, happening: :true_figures(truth) }])
  if not is_accepted(corrected) { return }

  expect roof(corrected).schedule.filter(row => row.month >= calendar_month(month))
    == roof(Story { ..strict, figures: truth }.book([])).schedule
      .filter(row => row.month >= calendar_month(month))
}

// A component ends where it would with no error. But if that's under a salvage estimate, an
// immaterial undercharge is made up only as far as the estimate.
fn expect_same_ending(reworked: Reworked, right: Reworked, materiality: Money) {
  (ending, right_ending) = (reworked.final_book_value, right.final_book_value)
  expect ending == right_ending
    or (reworked.removed is none
      and right_ending < ending <= reworked.terms.salvage
      and ending - right_ending < materiality)
}

test "after a catch-up, a book with other events stands as if it had been recorded rightly" (
  story: Story,
  truth: Figures,
  gap: Gap,
  window: Months,
) {
  told = Story { ..story, window: each(story.window, :months(window)) }
  timeline = told.accepted(told.timeline())
  last = Dated { month: (timeline.last()?.month else 0) + gap, happening: :true_figures(truth) }
  book = told.book(timeline + [last])
  if not is_accepted(book) or not is_accepted(recorded_rightly(book)) { return }

  corrected = roof(book)
  right = roof(recorded_rightly(book))
  expect corrected.terms == right.terms
  expect_same_ending(corrected, right, book.policy.materiality)
  expect gains(corrected).sum(gain => gain) == gains(right).sum(gain => gain)

  decision = corrected.decisions[corrected.decisions.size - 1]
  if decision.treatment is :future_only { return }
  expected = right.schedule.filter(row => row.month >= decision.month)
  expect corrected.schedule.filter(row => row.month >= decision.month) == expected

  // It's the same if the other events were booked in an earlier run.
  if last.month > story.closed + 1 {
    var next_run = closed_through(told.book(timeline), calendar_month(last.month - 1))
    next_run.events.push(book.events[timeline.size])
    expect roof(next_run).schedule == expected
  }
}

// Whether a catch-up comes to all the depreciation that a component has by its removal, going by
// the first `known` events. An immaterial one may stop short of that, on the salvage value.
fn is_due_at_removal(
  entry: CatchUp,
  story: Story,
  timeline: [Dated],
  known: Int,
  sale: Dated,
) -> Bool {
  events = timeline[..known].filter(dated => dated != sale) + [sale]
  book = story.book(events.sorted_by(dated => dated.month))
  if not is_accepted(book) { return entry.due == 0 }  // By those events, it hasn't started.

  reworked = roof(book)
  Terms { cost, salvage, .. } = reworked.terms
  due = cost - reworked.final_book_value
  entry.due == due
    or (entry.due == cost - salvage < due and due - entry.charged < book.policy.materiality)
}

// A story's timeline, with a sale at its end if it has none, and that sale's place in it.
fn with_a_sale(story: Story, gap: Gap) -> (List<Dated>, Int) {
  timeline = story.accepted(story.timeline())
  if timeline.find_where(dated => dated.happening is :sale(_)) is some(at) { return (timeline, at) }

  sale = Dated { month: (timeline.last()?.month else 0) + gap, happening: :sale(0) }
  (timeline + [sale], timeline.size)
}

test "no catch-up charges a month from the removal on, however late that's reported" (
  story: Story,
  gap: Gap,
  delay: Early,
) {
  (timeline, sold_at) = with_a_sale(story, gap)
  sale = timeline[sold_at]
  told = Story { ..story, closed: each(story.closed, min(sale.month + delay, 8)) }
  if not is_accepted(told.book(timeline)) { return }

  // A catch-up may know of only some events, but never goes past the removal.
  counts = List.filled_by(timeline.size + 1, known => known)
  for entry in roof(told.book(timeline)).catch_ups {
    if entry.month >= calendar_month(sale.month) {
      expect counts.any(known => is_due_at_removal(entry, told, timeline, known, sale))
    }
  }
}

// The decisions and catch-ups that aren't put down to `cause`.
fn findings_besides(reworked: Reworked, cause: Cause) -> List<Text> {
  reworked.decisions.filter(decision => decision.cause != cause).map(decision => "{decision}")
    + reworked.catch_ups.filter(entry => entry.cause != cause).map(entry => "{entry}")
}

test "a late removal answers for what was posted, and each other event only for itself" (
  story: Story,
  gap: Gap,
  delay: Early,
  posted: Cents,
) {
  (timeline, sold_at) = with_a_sale(story, gap)
  closed = min(timeline[sold_at].month + delay, 8)
  book = Story { ..story, closed }.book(timeline)
  if timeline[sold_at].month > closed or not is_accepted(book) { return }

  removal = Cause.event(book.events[sold_at].id)
  reworked = roof(book)
  reposted = roof(Story { ..story, closed, posted }.book(timeline))
  expect findings_besides(reposted, removal) == findings_besides(reworked, removal)

  // Nor does the removal take on anything that another event brought.
  alone = Book { ..book, events: [book.events[sold_at]] }
  if is_accepted(alone) {
    expect reworked.decisions.filter(decision => decision.cause == removal) == roof(alone).decisions
    expect reworked.catch_ups.filter(entry => entry.cause == removal) == roof(alone).catch_ups
  }
}

test "once a revision is posted, the next run books nothing twice" (story: Story, months: Months) {
  book = story.book(story.accepted(story.timeline()))
  if not is_accepted(book) { return }

  month = calendar_month(story.closed + months)
  expect entries(roof(closed_through(book, month)), _ => true)
    == entries(roof(book), it => it > month)
}

test "whatever was posted and whatever is immaterial, a schedule ends where it should" (
  story: Story,
) {
  timeline = story.accepted(story.timeline())
  if not is_accepted(story.book(timeline)) { return }

  right = roof(Story { ..story, posted: 0, materiality: 0 }.book(timeline))
  expect_same_ending(roof(story.book(timeline)), right, Money.units(story.materiality))
}

test "figures from the whole of their ranges are reworked or refused, without a panic" (
  terms: Terms,
  policy: Policy,
  closed: YearMonth,
  amount: SignedAmount,
  changes: List<(YearMonth, Change)>,
) {
  var book = Book {
    ..depot(terms, [Posting { month: closed, amount }]),
    closed_through: closed,
    policy,
  }

  for (month, change) in changes.first_items(4) {
    longer = and_then(book, "{month}", change)
    if is_accepted(longer) { book = longer }
  }

  if is_accepted(book) {
    expect 0 <= roof(book).final_book_value <= roof(book).terms.cost
  }
}
