// Revises a book. The library uses no files and no clock, so the same book always gives the same
// revision.
import ./account { Account }
import ./book { Book, Component }
import ./calendar { Period, month_of, period_of }
import ./history { History }
import ./movement { Movement }
import ./policy { Policy }
import ./promises
import ./refusal { Problem, Refusal }
import ./register { Record }
import ./revision { Revision, Reworked }

// Fails with a Refusal if any part of the book makes no sense.
pub fn revise(book: Book) -> Revision {
  claim if succeeds { period_of(result.open_month) == book.open_period() }
  claim if succeeds {
    every reworked in result.components {
      reworked.adds_up()
        and reworked.is_finished()
        and reworked.stops_at_removal()
        and reworked.starts_in(period_of(book.closed_through) + 1)
    }
  }

  // Every component and replacement is there, and keeps the promises about its own events.
  claim if succeeds {
    every asset: Text, component: Component {
      if book.has(asset, component) {
        any reworked in result.components {
          reworked.asset == asset
            and promises.are_kept(
              reworked,
              component,
              book.events_of(asset, component.id),
              book.open_period(),
            )
        }
      }
    }
  }

  // None is there twice, and there are no others.
  claim if succeeds {
    result.components.all_distinct(each => (each.asset, each.component))
  }

  claim if succeeds {
    every reworked in result.components {
      any component: Component {
        component.id == reworked.component and book.has(reworked.asset, component)
      }
    }
  }

  // Only a journal needs what was due in earlier years, and that takes replays of its own.
  policy = Policy { ..book.policy, year_starts: none }

  open = first_open_period(book)
  var components = List<Reworked>()
  records = register.records(book, open)
  for at, record in records {
    invariant components.size == at

    // Each result keeps the promises about its record, and `records` ties those to the book.
    invariant every i in 0..at {
      components[i].asset == records[i].asset
        and promises.are_kept(components[i], records[i].component, records[i].events(), open)
    }

    components.push(rework(record, policy, open).reworked)
  }

  Revision { open_month: month_of(open), components }
}

pub fn first_open_period(book: Book) -> Period {
  Period.of(period_of(book.closed_through) + 1)
    else fail Refusal { subject: :book, problem: :past_the_calendar }
}

// A component's revision, and the movements that it booked on the way, apart from its charges.
pub data Worked { reworked: Reworked, movements: List<Movement> }

pub spec fn Worked.is_sound(self, open: Int) -> Bool {
  @reworked.starts_in(open) and @movements.all(movement => movement.is_sound(open))
}

pub spec fn Worked.ledger(self, record: Record) -> promises.Ledger {
  promises.ledger_of(@reworked, record.component.terms, record.events())
}

// Each component is reworked alone, so nothing that happens to one can affect another.
pub fn rework(record: Record, policy: Policy, open: Period) -> Worked {
  proved require record.is_split()

  claim if succeeds {
    result.reworked.adds_up()
      and result.reworked.is_finished()
      and result.reworked.stops_at_removal()
      and result.reworked.starts_in(open)
  }

  claim if succeeds {
    result.reworked.asset == record.asset
      and promises.are_kept(result.reworked, record.component, record.events(), open)
  }

  claim if succeeds {
    result.is_sound(open) and result.ledger(record).is_always_told_by(result.movements, open)
  }

  var account = open_account(record, policy, open) catch Problem(problem) {
    fail Refusal { subject: :component(record.asset, record.component.id), problem }
  }

  for at, event in record.new_events {
    invariant account.is_on_course()
    invariant record.estimates_salvage() or not account.estimates_salvage()
    invariant account.ledger().events == record.booked_events + record.new_events[..at]

    // A late removal is decided already, and this loop goes on to record it.
    invariant if account.late_removal() is some(removal) { record.new_events.has(removal) }

    account.book(event) catch problem { fail event.refusal(problem) }
  }

  movements = account.movements
  Worked { reworked: account.finish(record.asset, record.component.id), movements }
}

fn open_account(record: Record, policy: Policy, open: Period) -> Account {
  proved require record.is_split()

  late_removal = copy record.new_events.first_where(event => event.is_late_removal(open))
  var history = History.new(record.component.terms, policy, late_removal)

  // These events' entries are in the ledger already, so they only shape what was due.
  for event in record.booked_events {
    invariant record.estimates_salvage() or not history.estimates_salvage()

    history.record(event, event.booking_period(open)) catch problem { fail event.refusal(problem) }
  }

  var account = Account.open(history, record.component.posted, open)
  account.review_postings()
  account
}
