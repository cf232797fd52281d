// Generated stories of one component, in cents and in months since January 2026. The ranges are
// small and overlap, so that events collide, and credits and salvage values reach the book value.
import time { YearMonth }
import ./book {
  Asset, Book, Change, Component, Correction, Credit, Estimate, Event, Posting, Removal,
}
import ./closing
import ./helpers { first_component, is_accepted }
import ./journal { Entry }
import ./money { Money }
import ./policy { CreditRule, Policy }
import ./terms { Method, Terms }

pub type Cost = Int where 50_000 <= it <= 200_000
pub type Cents = Int where 0 <= it <= 60_000
pub type Months = Int where 1 <= it <= 30
pub type Early = Int where 0 <= it <= 8
pub type Gap = Int where 0 <= it <= 4

pub data Figures { cost: Cost, salvage: Cents, start: Early, life: Months, method: Method }

pub type Happening =
  | new_life(Months)
  | new_salvage(Cents)
  | new_method(Method)
  | true_cost(Cost)
  | true_figures(Figures)
  | credit(Cents)
  | sale(Cents)

pub type Window = always | not_at_all | months(Months)

pub data Story {
  figures: Figures,
  closed: Early,
  posted: Cents,
  materiality: Cents,
  window: Window,
  happenings: List<(Gap, Happening)>,  // Each comes some months after the one before.
}

pub data Dated { month: Int, happening: Happening, delay: Int = 0 }  // It's reported that late.

pub fn Story.timeline(self) -> List<Dated> {
  var timeline = List<Dated>(), month = 0
  for (gap, happening) in @happenings.first_items(12) {
    month += gap
    timeline.push(Dated { month, happening })
  }

  timeline
}

pub fn Story.booked_in(self, dated: Dated) -> Int { max(dated.month + dated.delay, @closed + 1) }

// The timeline with its first events reported late, in the order that they're then booked.
pub fn Story.late_timeline(self, delays: [Early]) -> List<Dated> {
  var timeline = @timeline()
  for at, edit dated in timeline { dated.delay = delays.get(at) else 0 }
  timeline.sorted_by(dated => (@booked_in(dated), dated.month))
}

// Closes the timeline's book in steps. Each run is told only of the events that it's to book first.
pub fn Story.close_as_reported(self, book: Book, timeline: [Dated], through: Int) -> List<Entry> {
  var next = Book { ..book, events: [] }, entries = List<Entry>()
  for at, dated in timeline {
    last = calendar_month(@booked_in(dated) - 1)
    if last > next.closed_through {
      closed = closing.close(next, last)
      entries += closed.journal.entries
      next = closed.next_book
    }

    next.events.push(book.events[at])
  }

  entries + closing.close(next, calendar_month(through)).journal.entries
}

// Leaves out the events that are refused. The model checks that those are the right ones.
pub fn Story.accepted(self, candidates: [Dated]) -> List<Dated> {
  var timeline = List<Dated>()
  for dated in candidates {
    if is_accepted(@book(timeline + [dated])) { timeline.push(dated) }
  }

  timeline
}

pub fn calendar_month(month: Int) -> YearMonth {
  YearMonth { year: 2026 + month / 12, month: month % 12 + 1 }
}

fn Figures.terms(self) -> Terms {
  Terms {
    cost: Money.units(@cost),
    salvage: Money.units(@salvage),
    start: calendar_month(@start),
    life_months: @life,
    method: @method,
  }
}

fn Happening.change(self) -> Change {
  match self {
    :new_life(life_months) => :estimate(Estimate { life_months })
    :new_salvage(cents) => :estimate(Estimate { salvage: Money.units(cents) })
    :new_method(method) => :estimate(Estimate { method })
    :true_cost(cents) => :correction(Correction { cost: Money.units(cents) })
    :true_figures(figures) => {
      Terms { cost, salvage, start, life_months, method } = figures.terms()
      :correction(Correction { cost, salvage, start, life_months, method })
    }
    :credit(cents) => :supplier_credit(Credit { amount: Money.units(cents) })
    :sale(cents) => :removal(Removal { proceeds: Money.units(cents) })
  }
}

pub fn Story.book(self, timeline: [Dated]) -> Book {
  supplier_credits: CreditRule = match @window {
    :always => :correct_history
    :not_at_all => :future_only
    :months(months) => :correct_within_months(months)
  }

  posting = Posting { month: calendar_month(@closed), amount: Money.units(@posted) }
  roof = Component { id: "roof", terms: @figures.terms(), posted: [posting] }
  Book {
    closed_through: calendar_month(@closed),
    policy: Policy { materiality: Money.units(@materiality), supplier_credits },
    assets: [Asset { id: "depot", components: [roof] }],
    events: List.filled_by(timeline.size, index => Event {
      id: "E{index}",
      asset: "depot",
      component: "roof",
      month: calendar_month(timeline[index].month),
      change: timeline[index].happening.change(),
    }),
  }
}

// A story's book with nothing posted, so that its journals have all of its depreciation. The
// materiality is nil, or small beside the amounts.
pub fn Story.new_book(self, timeline: [Dated], year_starts: time.Month, is_exact: Bool) -> Book {
  var book =
    Story { ..self, materiality: if is_exact { 0 } else { @materiality / 100 } }.book(timeline)
  first_component(edit book).posted = []
  book.policy.year_starts = year_starts
  book
}

// The ways that a component's one posting can be written instead.
pub type Layout = one_total | no_postings | split(Early, Cents) | marked(Cents)

pub fn Layout.postings(self, total: Posting) -> List<Posting> {
  part = match self {
    :one_total => return [total]
    :no_postings => return []
    :split(month, cents) => Posting {
      month: min(calendar_month(month), total.month),
      amount: Money.units(cents),
    }
    :marked(cents) => Posting { ..total, amount: Money.units(cents), earlier_years: true }
  }

  [part, Posting { ..total, amount: total.amount - part.amount }]
}
