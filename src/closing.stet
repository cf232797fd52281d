// Closes months: turns what a revision books in them into a journal, and the next run's book.
import time { YearMonth }
import ./book { Book, Component, Posting }
import ./calendar { Period, month_of, period_of }
import ./card { Card }
import ./depreciation { Worked }
import ./hidden_total { Watch }
import ./journal { Entry, Journal }
import ./merging
import ./money { Money }
import ./movement { Figure, Movement, moved }
import ./policy { Policy }
import ./refusal { Refusal }
import ./register { Record }

pub data Closing { journal: Journal, next_book: Book }

// The ids of an asset and of its component.
type Name = (Text, Text)

// Closes the months from the open one to `through`. Fails with a Refusal if that's closed already,
// or if the book can't be revised.
pub fn close(book: Book, through: YearMonth) -> Closing {
  claim if period_of(through) < book.open_period() { fails }
  claim if succeeds {
    every entry in result.journal.entries {
      entry.balances() and entry.is_dated(book.open_period(), through)
    }
  }

  claim if succeeds and book.policy.merge_postings {
    every asset: Text, component: Component {
      if result.next_book.has(asset, component) {
        merging.are_few(component.posted, next_year_start(book.policy, through))
      }
    }
  }

  open = depreciation.first_open_period(book)
  records = register.records(book, open)
  all_worked = records.map(record => depreciation.rework(record, book.policy, open))
  if period_of(through) < open { fail Refusal { subject: :book, problem: :already_closed } }

  arrivals = arrivals_in(book, open)
  var entries = List<Entry>(), postings = Map<Name, List<Posting>>()
  for at, record in records {
    invariant if book.policy.merge_postings {
      every _, posted in postings {
        merging.are_few(posted, next_year_start(book.policy, through))
      }
    }

    name = (record.asset, record.component.id)
    card = fill_card(
      record,
      all_worked[at],
      copy arrivals.get(name),
      book.policy,
      open,
      through,
    ) catch problem {
      fail Refusal { subject: :component(record.asset, record.component.id), problem }
    }

    postings[name] = next_postings(card, book.policy, through)
    entries.append(card.entries)
  }

  entries.sort_by_int(entry => period_of(entry.month))
  Closing {
    journal: Journal { from: month_of(open), through, entries },
    next_book: next_book(book, postings, open, through),
  }
}

fn fill_card(
  record: Record,
  worked: Worked,
  take arrival: Movement?,
  policy: Policy,
  open: Period,
  through: YearMonth,
) -> Card {
  spec last = period_of(through)
  spec ledger = worked.ledger(record)
  spec charged = ledger.caught_up_by(last) + ledger.charged_before(last + 1)

  proved require worked.is_sound(open),
    open <= last,
    ledger.is_always_told_by(worked.movements, open)
  proved require if arrival is some(cost) { cost.is_sound(open) and cost.effect is :cost(_) }

  // The entries move the cost and the depreciation by just what the revision says, and the postings
  // grow by its charges and catch-ups.
  claim if succeeds {
    result.figure(:cost)
        == arrived(arrival, last)
          + ledger.terms_in(last).cost
          - ledger.opening_cost()
          - ledger.cost_removed_by(last)
      and result.figure(:depreciation) == charged - ledger.depreciation_removed_by(last)
      and result.figure(:posted)
        == record.component.posted.sum(posting => Money(posting.amount)) + charged
  }

  claim if succeeds {
    every entry in result.entries { entry.is_dated(open, through) }
  }

  watch = Watch.new(record, policy, open)
  var card = Card.new(policy, record.asset, record.component, worked.reworked.posted, watch)
  spec blank = card
  movements = movements_through(worked, arrival, through)
  for at, movement in movements {
    invariant every entry in card.entries { entry.is_dated(open, through) }
    invariant every figure: Figure {
      card.figure(figure)
        == blank.figure(figure) + movements[..at].sum(each => each.change_in(figure))
    }

    card.enter(movement)
  }

  card
}

spec fn arrived(arrival: Movement?, period: Int) -> Money {
  if arrival is some(cost) { moved([cost], :cost, period) } else { 0 }
}

fn next_postings(card: Card, policy: Policy, through: YearMonth) -> List<Posting> {
  claim merging.sum_of(result) == merging.sum_of(card.component.posted)

  if not policy.merge_postings { return card.component.posted }
  merging.merged(card.component.posted, card.watch.started, next_year_start(policy, through))
}

// The start of the next open month's year. The calendar's last month has no month after it.
fn next_year_start(policy: Policy, through: YearMonth) -> Period? {
  policy.year_start(try Period.of(period_of(through) + 1))
}

fn next_book(
  take book: Book,
  postings: Map<Name, List<Posting>>,
  open: Period,
  through: YearMonth,
) -> Book {
  claim every asset: Text, component: Component {
    if result.has(asset, component) { postings.get((asset, component.id)) == component.posted }
  }

  for at, edit asset in book.assets {
    invariant every done in book.assets[..at] {
      done.components.all(each => postings.get((done.id, each.id)) == each.posted)
    }

    for edit component in asset.components { repost(edit component, asset.id, postings) }
  }

  for at, edit event in book.events {
    invariant every done in book.events[..at] {
      if done.change is :removal(removal) and removal.replacement is some(each) {
        postings.get((done.asset, each.id)) == each.posted
      }
    }

    booked = event.booking_period(open)
    if booked <= period_of(through) { event.booked_in = month_of(booked) }

    // A replacement can be charged while its removal is still a forecast.
    if edit event.change is :removal(removal) and edit removal.replacement is some(replacement) {
      repost(edit replacement, event.asset, postings)
    }
  }

  book.closed_through = through
  book
}

fn repost(edit component: Component, asset: Str, postings: Map<Name, List<Posting>>) {
  component.posted = postings.get((asset, component.id)) else panic("every component has a record")
}

// The cost of each replacement whose removal is still to be booked.
fn arrivals_in(book: Book, open: Period) -> Map<Name, Movement> {
  claim every _, cost in result { cost.is_sound(open) and cost.effect is :cost(_) }

  var arrivals = Map<Name, Movement>()
  for event in book.events {
    if event.booked_in is none
        and event.change is :removal(removal)
        and removal.replacement is some(replacement) {
      arrivals[(event.asset, replacement.id)] = Movement {
        month: month_of(event.booking_period(open)),
        event: event.id,
        effect: :cost(replacement.terms.cost),
      }
    }
  }

  arrivals
}

// The sort is stable, so a month begins with a replacement's cost, and ends with the charge.
fn movements_through(
  worked: Worked,
  take arrival: Movement?,
  through: YearMonth,
) -> List<Movement> {
  claim every movement in result {
    period_of(movement.month) <= period_of(through)
      and (movement == arrival
        or worked.movements.has(movement)
        or (movement.effect is :charge(_)
          and worked.reworked.schedule.any(row => row.month == movement.month)))
  }

  claim every figure: Figure {
    result.sum(movement => movement.change_in(figure))
      == (if arrival is some(cost) { moved([cost], figure, period_of(through)) } else { Money(0) })
        + moved(worked.movements, figure, period_of(through))
        + if figure is :cost {
          Money(0)
        } else {
          worked.reworked.schedule.sum(row => if period_of(row.month) < period_of(through) + 1 {
            Money(row.charge)
          } else {
            Money(0)
          })
        }
  }

  var movements = List<Movement>()
  if arrival is some(cost) { movements.push(cost) }
  movements.extend(worked.movements)
  for row in worked.reworked.schedule {
    movements.push(Movement { month: row.month, event: none, effect: :charge(row.charge) })
  }

  movements.retain(movement => period_of(movement.month) <= period_of(through))
  movements.sort_by_int(movement => period_of(movement.month))
  movements
}
