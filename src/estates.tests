// Generated books of several assets, components and replacements. Each component has a story of its
// own, and has to come out just as it does in a book by itself, which is what the model checks.
import time
import ./book { Asset, Book, Component, Event }
import ./calendar { period_of }
import ./closing
import ./depreciation
import ./helpers { close_in_steps, first_component, months_on, roof, take_postings, try_close }
import ./journal { Entry, LedgerAccount }
import ./money { Money }
import ./revision { Reworked }
import ./stories { Dated, Figures, Layout, Months, Story }

type Site = depot | shop | yard

// A component is either listed in an asset, or replaces the one before it.
type Origin = listed(Site) | replacement

// A component's book, as it would be if there were no others.
data Part { alone: Book, is_replacement: Bool }

fn Part.asset(self) -> Str { @alone.assets[0].id }

fn Part.component(self) -> read Component { first_component(@alone) }

// Gives a story's book the ids that it has in the estate.
fn named(take book: Book, asset: Str, component: Str) -> Book {
  book.assets[0].id = asset
  first_component(edit book).id = component
  for edit event in book.events {
    event = Event { ..event, id: "{asset}/{component}/{event.id}", asset, component }
  }

  book
}

// All the parts have the first story's policy and closed month. Every asset numbers its components
// from 0, so that their ids collide with those of the other assets.
fn parts_of(tales: [(Origin, Story)]) -> List<Part> {
  var parts = List<Part>(), site = Site.depot, sold_in: Int? = none
  for at, (origin, own) in tales {
    figures = Figures { ..own.figures, salvage: min(own.figures.salvage, own.figures.cost) }
    story = Story { ..tales[0].1, figures, posted: own.posted, happenings: own.happenings }
    if origin is :listed(listed) { site = listed }
    arrival = if origin is :replacement { sold_in } else { none }

    var timeline =
      story.timeline().map(dated => Dated { ..dated, month: dated.month + (arrival else 0) })
    if tales.get(at + 1) is some((:replacement, _)) {
      month = max(timeline.last()?.month else arrival else 0, 8)  // No start is later than 8.
      timeline.push(Dated { month, happening: :sale(0) })
    }

    timeline = story.accepted(timeline)
    sold_in = timeline.first_where(dated => dated.happening is :sale(_))?.month
    number = parts.count(part => part.asset() == site.name)
    alone = named(story.book(timeline), site.name, "{number}")
    parts.push(Part { alone, is_replacement: arrival is not none })
  }

  parts
}

fn joined(parts: [Part]) -> Book {
  assets = Site.all.map(site => Asset {
    id: site.name,
    components: parts
      .filter(part => part.asset() == site.name and not part.is_replacement)
      .map(part => part.component()),
  })

  var events = List<Event>()
  for part in parts {
    if part.is_replacement {
      edit event = events.last_where(each => each.change is :removal(_))
        else panic("the part before a replacement is removed")
      if edit event.change is :removal(removal) { removal.replacement = part.component() }
    }

    events.extend(part.alone.events)
  }

  // The components' events are mixed together, with the latest first.
  Book { ..parts[0].alone, assets, events: events.sorted_by(event => -period_of(event.month)) }
}

fn by_name(components: [Reworked]) -> List<Reworked> {
  components.sorted_by(reworked => (reworked.asset[..], reworked.component[..]))
}

test "every component and replacement comes out as it would in a book by itself" (
  first: Story,
  second: (Origin, Story),
  third: (Origin, Story),
  others: List<(Origin, Story)>,
) {
  parts = parts_of([(Origin.listed(:shop), first), second, third] + others.first_items(4))
  expect by_name(depreciation.revise(joined(parts)).components)
    == by_name(parts.map(part => roof(part.alone)))
}

// Closing

data Estate {
  first: (Story, Layout),
  others: List<(Origin, Story, Layout)>,
  year_starts: time.Month,
}

fn Estate.book(self) -> Book {
  tales = [(Origin.listed(:shop), @first.0, @first.1)] + @others.first_items(3)
  var parts = parts_of(tales.map(((origin, story, _)) => (origin, story)))
  for at, (_, _, layout) in tales {
    edit component = first_component(edit parts[at].alone)
    component.posted = layout.postings(component.posted[0])
  }

  var book = joined(parts)
  book.policy.year_starts = @year_starts
  book
}

test "closing in steps gives the same journal and the same book as closing at once" (
  estate: Estate,
  step: Months,
  more_steps: List<Months>,
) {
  book = estate.book()
  steps = each<List<Months>>([step] + more_steps.first_items(3), List.filled(step, 1))
  expect close_in_steps(book, steps) == try_close(book, months_on(book, steps.sum()))
}

fn expect_merged(merged_book: Book, listed_book: Book) {
  var merged = merged_book, listed = listed_book
  totals = take_postings(edit merged)
  for at, postings in take_postings(edit listed) {
    expect totals[at].size
      <= min(postings.size, if listed.policy.year_starts is none { 1 } else { 2 })
    expect totals[at].sum(total => Money(total.amount)) == postings.sum(each => Money(each.amount))
    expect totals[at].map(total => total.month).max() == postings.map(each => each.month).max()
  }

  listed.policy.merge_postings = true
  expect merged == listed
}

test "merging at each close keeps the book short, and changes no revision, journal or refusal" (
  estate: Estate,
  step: Months,
  more_steps: List<Months>,
) {
  var listed = estate.book()
  if each(false, true) { listed.policy.year_starts = none }

  var merged = copy listed
  merged.policy.merge_postings = true
  for months in each<List<Months>>([step] + more_steps.first_items(3), List.filled(step, 1)) {
    expect depreciation.revise(merged) == depreciation.revise(listed)

    through = months_on(listed, months)
    with_merging = try_close(merged, through)
    without = try_close(listed, through)
    expect with_merging?.journal == without?.journal

    merged = with_merging?.next_book else return
    listed = without?.next_book else return
    expect_merged(merged, listed)
  }
}

fn debits(entries: [Entry], account: LedgerAccount) -> Money {
  entries
    .flat_map(entry => entry.lines)
    .filter(line => line.account == account)
    .sum(line => line.amount())
}

test "a journal balances, and books what the revision says in the revision's order" (
  estate: Estate,
) {
  book = estate.book()
  closed = try_close(book, months_on(book, 120)) else return  // Every story is over by then.
  entries = closed.journal.entries
  for entry in entries {
    expect entry.lines.size >= 2 and entry.lines.sum(line => line.amount()) == 0
  }

  components = depreciation.revise(book).components
  places = entries.map(
    entry => (
      entry.month,
      components.find_where(
        reworked => reworked.asset == entry.asset and reworked.component == entry.component
      ) else panic("each entry is for a component"),
    )
  )
  expect places.is_sorted()

  for at, reworked in components {
    own = entries.filter(
      entry => entry.asset == reworked.asset and entry.component == reworked.component
    )
    for month in months_on(book, 1).through(months_on(book, 120)) {
      expect debits(own.filter(entry => entry.month == month), :accumulated_depreciation)
        == reworked.disposals.filter(entry => entry.month == month).sum(entry => entry.depreciation)
          - reworked.catch_ups.filter(entry => entry.month == month).sum(entry => entry.amount)
          - reworked.schedule.filter(row => row.month == month).sum(row => row.charge)
    }

    // A replacement has no cost in the ledger to begin with.
    listed = book.assets.filter(asset => asset.id == reworked.asset)[0].components
    opening = listed.first_where(component => component.id == reworked.component)?.terms.cost else 0
    expect opening + debits(own, :cost)
      == if reworked.removed is none { reworked.terms.cost } else { 0 }

    after = depreciation.revise(closed.next_book).components[at]
    expect after.posted == reworked.terms.cost - reworked.final_book_value
    expect after.catch_ups == [] and after.disposals == [] and after.schedule == []
  }
}

test "the year's start changes no revision, and without one nothing goes to retained earnings" (
  estate: Estate,
) {
  with_years = estate.book()
  var without = copy with_years
  without.policy.year_starts = none
  expect depreciation.revise(without) == depreciation.revise(with_years)

  entries = closing.close(without, months_on(without, 120)).journal.entries
  expect not entries.any(entry => entry.lines.any(line => line.account is :retained_earnings))
}
