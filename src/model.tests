// A slow model of the rules, which shares no code with the library. It works everything out afresh
// from the list of what has happened.
import time
import ./book { Posting }
import ./closing
import ./depreciation
import ./helpers { first_component }
import ./journal { Entry, Kind, LedgerAccount }
import ./money { Money }
import ./refusal { Refusal }
import ./stories { Dated, Early, Layout, Months, Story, calendar_month }
import ./terms { Method }

data State { cost: Int, salvage: Int, start: Int, life: Int, method: Method, charged: Int = 0 }

// Something that's booked in a month, when the first `known` events have happened.
data Booked { month: Int, known: Int, what: What, source: Source = :last_event }

// A review of the postings is also where a late sale's charges are taken back.
type Source = last_event | review | other

type What =
  | cost(Int)
  | catch_up(Int)
  | disposal(cost: Int, charged: Int, proceeds: Int)
  | charge(Int)

// Amounts by month.
data Entries { charges: List<(Int, Int)>, catch_ups: List<(Int, Int)>, gains: List<(Int, Int)> }

fn rounded(top: Int, bottom: Int) -> Int { (2 * top + bottom) / (2 * bottom) }

fn State.charge(self, month: Int) -> Int {
  left = @cost - @charged - @salvage
  months = @start + @life - month
  if month < @start or left <= 0 { return 0 }
  if months < 1 { return left }

  weights = List.filled_by(months, index => index / 12 + 1)
  even = rounded(left, months)
  min(left, match @method {
    :straight_line => even
    :sum_of_years_digits => rounded(left * weights[months - 1], weights.sum())
    :declining_150 => max(even, rounded((@cost - @charged) * 3, @life * 2))
    :double_declining => max(even, rounded((@cost - @charged) * 2, @life))
  })
}

fn first_recorded(story: Story, known: [Dated]) -> State {
  var figures = story.figures
  for dated in known {
    if dated.happening is :true_cost(cost) { figures.cost = cost }
    if dated.happening is :true_figures(corrected) { figures = corrected }
  }

  State {
    cost: figures.cost,
    salvage: figures.salvage,
    start: figures.start,
    life: figures.life,
    method: figures.method,
  }
}

fn is_error(story: Story, known: [Dated], at: Int) -> Bool {
  match known[at].happening {
    :true_cost(_) | :true_figures(_) => true
    :credit(_) => match story.window {
      :always => true
      :not_at_all => false
      :months(months) => known[at].month < first_recorded(story, known).start + months
    }
    else => false
  }
}

// Whether it's an estimate, and a later-dated one of the same figure was booked before it.
fn is_overridden(known: [Dated], at: Int) -> Bool {
  known[..at].any(
    other => other.month > known[at].month
      and (other.happening, known[at].happening) is (:new_life(_), :new_life(_))
        | (:new_salvage(_), :new_salvage(_))
        | (:new_method(_), :new_method(_))
  )
}

fn sold_in(known: [Dated]) -> Int? {
  known.first_where(dated => dated.happening is :sale(_))?.month
}

// The month of the sale, if that's been reported by `now`.
fn stop_in(story: Story, timeline: [Dated], now: Int) -> Int? {
  sold_in(timeline.filter(dated => story.booked_in(dated) <= now))
}

// Where the component should stand in the month `now`, before its charge. No month from `stop` on
// is charged, even if the sale isn't among the known events yet.
fn ideal(story: Story, known: [Dated], now: Int, stop: Int?) -> State {
  var state = first_recorded(story, known)
  for at, dated in known {
    if dated.happening is :credit(cents) and is_error(story, known, at) { state.cost -= cents }
  }

  for month in 0..=now {
    for at, dated in known {
      if story.booked_in(dated) != month or is_error(story, known, at) { continue }
      if is_overridden(known, at) { continue }
      match dated.happening {
        :new_life(life) => state.life = life
        :new_salvage(salvage) => state.salvage = salvage
        :new_method(method) => state.method = method
        :credit(cents) => {
          lowest_value = min(state.salvage, state.cost - state.charged)
          state.cost -= cents
          state.charged = max(0, min(state.charged, state.cost - lowest_value))
        }
        else => {}
      }
    }

    if month < min(now, stop else now) { state.charged += state.charge(month) }
  }

  state
}

// Whether the last of the events can follow the others.
fn makes_sense(story: Story, known: [Dated]) -> Bool {
  last = known.last() else return story.figures.salvage <= story.figures.cost
  state = ideal(story, known, story.booked_in(last), sold_in(known))
  is_sold = sold_in(known[..known.size - 1]) is not none
  if sold_in(known) is some(month) and month < state.start { return false }
  corrected = first_recorded(story, known)
  if corrected.salvage > corrected.cost { return false }
  state.salvage <= state.cost and match last.happening {
    :sale(_) | :new_life(_) | :new_salvage(_) | :new_method(_) => not is_sold
    else => true
  }
}

// Brings in the latest figures, and returns the catch-up.
fn State.revise(
  edit self,
  story: Story,
  known: [Dated],
  now: Int,
  stop: Int?,
  source: Source,
) -> Int {
  due = ideal(story, known, now, stop)
  is_an_error = source is :review or is_error(story, known, known.size - 1)
  self = State { ..due, charged: @charged }
  if source is :last_event
      and known[known.size - 1].happening is :new_life(_) | :new_salvage(_) | :new_method(_) {
    return 0
  }

  before = @charged
  is_material = (due.charged - before).abs() >= story.materiality
  is_gone = sold_in(known) is not none or (stop is some(month) and month < now)
  has_future = not is_gone and now < @start + @life and @cost - before >= @salvage
  if has_future and not (is_an_error and is_material) { return 0 }

  most = if is_gone or is_material { due.charged } else { max(before, @cost - @salvage) }
  @charged = min(due.charged, most)
  @charged - before
}

fn bookings(story: Story, timeline: [Dated]) -> List<Booked> {
  open = story.closed + 1
  var all = List<Booked>(), state = State { ..first_recorded(story, []), charged: story.posted }
  var is_sold = false
  for month in open..60 {
    stop = stop_in(story, timeline, month)
    if month == open or (not is_sold and stop is some(sold) and sold < month) {
      known = timeline.count(dated => story.booked_in(dated) < month)
      missed = state.revise(story, timeline[..known], month, stop, :review)
      all.push(Booked { month, known, what: :catch_up(missed), source: :review })
    }

    for at, dated in timeline {
      if story.booked_in(dated) != month { continue }
      if dated.happening is :new_salvage(salvage) and not is_overridden(timeline, at) {
        due = ideal(story, timeline[..at], month, stop).charged
        if state.charged > due and state.cost - state.charged < salvage {
          what = What.catch_up(due - state.charged)
          all.push(Booked { month, known: at, what, source: :other })
          state.charged = due
        }
      }

      before = state
      known = at + 1
      catch_up = state.revise(story, timeline[..known], month, stop, :last_event)
      all.push(Booked { month, known, what: :cost(state.cost - before.cost) })
      all.push(Booked { month, known, what: :catch_up(catch_up) })
      if dated.happening is :sale(proceeds) {
        all.push(Booked { month, known, what: :disposal(state.cost, state.charged, proceeds) })
        is_sold = true
      } else if is_sold {
        all.push(Booked { month, known, what: :disposal(state.cost - before.cost, catch_up, 0) })
      }
    }

    charge = if is_sold { 0 } else { state.charge(month) }
    state.charged += charge
    all.push(Booked { month, known: 0, what: :charge(charge), source: :other })
  }

  all
}

fn expected_entries(story: Story, timeline: [Dated]) -> Entries {
  var entries = Entries { charges: [], catch_ups: [], gains: [] }
  for Booked { month, known, what, .. } in bookings(story, timeline) {
    match what {
      :cost(_) | :catch_up(0) | :charge(0) => {}
      :disposal(0, 0, 0) if timeline[known - 1].happening is not :sale(_) => {}
      :catch_up(cents) => entries.catch_ups.push((month, cents))
      :disposal(cost, charged, proceeds) => entries.gains.push((month, proceeds - cost + charged))
      :charge(cents) => entries.charges.push((month, cents))
    }
  }

  entries
}

test "the library agrees with the model" (story: Story) {
  if not makes_sense(story, []) {
    expect depreciation.revise(story.book([])) fails Refusal { .. }
    return
  }

  var timeline = List<Dated>()
  for dated in story.timeline() {
    if makes_sense(story, timeline + [dated]) {
      timeline.push(dated)
    } else {
      expect depreciation.revise(story.book(timeline + [dated])) fails Refusal { .. }
    }
  }

  roof = depreciation.revise(story.book(timeline)).components[0]
  first = calendar_month(0)
  expect expected_entries(story, timeline) == Entries {
    charges: roof.schedule.map(row => (first.months_until(row.month), row.charge.units)),
    catch_ups: roof.catch_ups.map(entry => (first.months_until(entry.month), entry.amount.units)),
    gains: roof.disposals.map(entry => (first.months_until(entry.month), entry.gain.units)),
  }
}

// Closing

// An entry's month and kind, and its debits by account. A credit is a negative debit.
type Written = (Int, Kind, Map<LedgerAccount, Int>)

fn as_written(entries: [Entry]) -> List<Written> {
  entries.map(
    entry => (
      calendar_month(0).months_until(entry.month),
      entry.kind,
      Map.of(entry.lines, line => (line.account, line.amount().units)),
    )
  )
}

// Depreciation that's been charged, and the month that it counts for.
data Charged { counts_for: Int, cents: Int }

const long_ago = -100

fn year_start(month: Int, year_starts: time.Month) -> Int {
  var first = month
  while first.floor_mod(12) + 1 != year_starts { first -= 1 }
  first
}

// Estimates and credits for the future don't count until they're booked.
fn due_before(story: Story, known: [Dated], month: Int, stop: Int?) -> Int {
  var counted = List<Dated>()
  for at, dated in known {
    if is_error(story, known, at) or story.booked_in(dated) < month { counted.push(dated) }
  }

  ideal(story, counted, month, stop).charged
}

// How far an error or a late sale changes what was due before the year that begins in `this_year`.
fn change_before(story: Story, timeline: [Dated], booked: Booked, this_year: Int) -> Int {
  known = timeline[..booked.known]
  stop = stop_in(story, timeline, booked.month)
  was_due = match booked.source {
    :review => due_before(story, known, this_year, none)
    :last_event if is_error(story, known, known.size - 1) => {
      due_before(story, known[..known.size - 1], this_year, stop)
    }
    else => return 0
  }

  due_before(story, known, this_year, stop) - was_due
}

// How far the credits for the future that are booked from `this_year` on lower the book value of a
// component that's been sold.
fn gain_from_credits(story: Story, known: [Dated], this_year: Int, now: Int) -> Int {
  var others = List<Dated>()
  for at, dated in known {
    if dated.happening is not :credit(_)
        or is_error(story, known, at)
        or story.booked_in(dated) < this_year {
      others.push(dated)
    }
  }

  without = ideal(story, others, now, sold_in(known))
  with_them = ideal(story, known, now, sold_in(known))
  (without.cost - without.charged) - (with_them.cost - with_them.charged)
}

fn Story.is_material(self, cents: Int) -> Bool { cents != 0 and cents.abs() >= @materiality }

// Returns none if the close is to be refused.
fn expected_journal(
  story: Story,
  timeline: [Dated],
  posted: [Charged],
  year_starts: time.Month,
  through: Int,
) -> List<Written>? {
  var written = List<Written>(), charged = copy posted
  for booked in bookings(story, timeline).filter(each => each.month <= through) {
    known = timeline[..booked.known]
    this_year = year_start(booked.month, year_starts)
    stays = booked.source is :last_event
      and known[known.size - 1].happening is :credit(_)
      and not is_error(story, known, known.size - 1)

    (kind, debits): (Kind, List<(LedgerAccount, Int)>) = match booked.what {
      :cost(cents) => (:cost, [(:cost, cents), (:clearing, -cents)])
      :charge(cents) => {
        charged.push(Charged { counts_for: booked.month, cents })
        (:charge, [(:expense, cents), (:accumulated_depreciation, -cents)])
      }
      :catch_up(cents) => {
        var earlier = 0
        if (story.is_material(cents) and not stays)
            or story.is_material(change_before(story, timeline, booked, this_year)) {
          if story.figures.start < this_year
              and posted.size > 0
              and posted.all(each => each.counts_for >= this_year) {
            return none
          }

          earlier = due_before(story, known, this_year, stop_in(story, timeline, booked.month))
            - charged.filter(each => each.counts_for < this_year).sum(each => each.cents)
          if earlier.abs() < story.materiality { earlier = 0 }
        }

        charged.push(Charged { counts_for: long_ago, cents: earlier })
        charged.push(Charged { counts_for: booked.month, cents: cents - earlier })
        (
          :catch_up,
          [
            (:retained_earnings, earlier),
            (:expense, cents - earlier),
            (:accumulated_depreciation, -cents),
          ],
        )
      }
      :disposal(cost, depreciation, proceeds) => {
        loss = cost - depreciation - proceeds
        before = known[..known.size - 1]
        var earlier = loss + gain_from_credits(story, known, this_year, booked.month)
        if sold_in(before) is not none {
          earlier -= gain_from_credits(story, before, this_year, booked.month)
        }

        is_sold_earlier = sold_in(known) is some(month) and month < this_year
        if not is_sold_earlier or not story.is_material(earlier) { earlier = 0 }
        (
          :disposal,
          [
            (:cost, -cost),
            (:accumulated_depreciation, depreciation),
            (:clearing, proceeds),
            (:retained_earnings, earlier),
            (:gain_or_loss, loss - earlier),
          ],
        )
      }
    }

    lines = Map.of_pairs(debits.filter(((_, cents)) => cents != 0))
    if lines.size > 0 { written.push((booked.month, kind, lines)) }
  }

  written
}

test "the journal agrees with the model" (
  told: Story,
  layout: Layout,
  year_starts: time.Month,
  months: Months,
) {
  story = Story {
    ..told,
    posted: if layout is :no_postings { 0 } else { told.posted },
    materiality: told.materiality / each(1, 10),
  }

  if not makes_sense(story, []) { return }

  timeline = story.accepted(story.timeline())
  var book = story.book(timeline)
  book.policy.year_starts = year_starts
  postings = layout.postings(first_component(book).posted[0])
  first_component(edit book).posted = postings

  first = calendar_month(0)
  posted = postings.map(posting => Charged {
    counts_for: if posting.earlier_years { long_ago } else { first.months_until(posting.month) },
    cents: posting.amount.units,
  })

  through = each(story.closed + months, 59)
  expected = expected_journal(story, timeline, posted, year_starts, through) else {
    expect closing.close(book, calendar_month(through)) fails Refusal { problem: :hidden_total, .. }
    return
  }

  expect expected == as_written(closing.close(book, calendar_month(through)).journal.entries)
}

test "the journal agrees with the model when events are reported late" (
  told: Story,
  delays: List<Early>,
  year_starts: time.Month,
  merge_postings: Bool,
) {
  story = Story { ..told, posted: 0, materiality: told.materiality / each(1, 100) }
  if not makes_sense(story, []) { return }

  var timeline = List<Dated>()
  for dated in story.late_timeline(delays) {
    if makes_sense(story, timeline + [dated]) { timeline.push(dated) }
  }

  var book = story.book(timeline)
  first_component(edit book).posted = []
  book.policy.year_starts = year_starts
  book.policy.merge_postings = merge_postings
  expect expected_journal(story, timeline, [], year_starts, 59)
    == as_written(story.close_as_reported(book, timeline, 59))
}

// Merging

// All that a close in the year from `this_year` can tell from the postings.
data Reading { total: Int, earlier: Int, may_be_hidden: Bool }

fn reading(postings: [Posting], start: Int, this_year: Int) -> Reading {
  earlier = postings.filter(each => each.earlier_years or each.month < calendar_month(this_year))
  Reading {
    total: postings.sum(each => each.amount.units),
    earlier: earlier.sum(each => each.amount.units),
    may_be_hidden: start < this_year and postings.size > 0 and earlier.size == 0,
  }
}

fn as_one(postings: [Posting], earlier_years: Bool = false) -> List<Posting> {
  month = postings.map(each => each.month).max() else return []
  [Posting { month, amount: Money.units(postings.sum(each => each.amount.units)), earlier_years }]
}

// Tries ways to merge, with the fewest totals and marks first, until one reads the same.
fn expected_totals(postings: [Posting], start: Int, this_year: Int) -> List<Posting> {
  earlier = postings.filter(each => each.earlier_years or each.month < calendar_month(this_year))
  rest = postings.filter(each => not earlier.has(each))
  ways = [
    as_one(postings),
    as_one(postings, earlier_years: true),
    as_one(earlier) + as_one(rest),
    as_one(earlier, earlier_years: true) + as_one(rest),
  ]

  ways.first_where(way => reading(way, start, this_year) == reading(postings, start, this_year))
    else panic("two totals always do")
}

// These are so few that totals often come to 0.
type FewCents = Int where -2 <= it <= 2

test "the merged postings agree with the model" (
  story: Story,
  posted: List<(Early, FewCents, Bool)>,
  year_starts: time.Month,
  months: Months,
) {
  // The months are in 2027, so that no year starts before the month that's numbered 0.
  start = story.figures.start + 12
  var book = story.book([])
  book.closed_through = calendar_month(20)
  book.policy.year_starts = year_starts
  book.policy.materiality = 1_000_000

  edit roof = first_component(edit book)
  roof.terms.start = calendar_month(start)
  roof.terms.salvage = 0
  if each(false, true) { roof.terms.cost = 0 }
  roof.posted = posted.first_items(each(2, 6)).map(((month, cents, earlier_years)) => Posting {
    month: calendar_month(month + 12),
    amount: Money.units(cents),
    earlier_years,
  })

  through = 20 + each(1, months)
  listed = first_component(closing.close(book, calendar_month(through)).next_book).posted
  book.policy.merge_postings = true
  expect first_component(closing.close(book, calendar_month(through)).next_book).posted
    == expected_totals(listed, start, year_start(through + 1, year_starts))
}
