// The library's entry point. It uses no files and no clock, so the same book always gives the same
// revision.
import ./account { Account }
import ./book { Book }
import ./calendar { Period, month_of, period_of }
import ./policy { Policy }
import ./refusal { Refusal, Subject }
import ./register { Record }
import ./revision { Revision, Reworked }

// Fails with a Refusal if any part of the book makes no sense.
pub fn revise(book: Book) -> Revision {
  open = Period.of(period_of(book.closed_through) + 1)
    else fail Refusal { subject: :book, problem: :past_the_calendar }

  var components = List<Reworked>()
  for record in register.records(book, open) { components.push(rework(record, book.policy, open)) }
  Revision { open_month: month_of(open), components }
}

// Each component is reworked alone, so nothing that happens to one can affect another.
fn rework(record: Record, policy: Policy, open: Period) -> Reworked {
  subject = Subject.component(record.asset, record.component.id)
  var account = Account.open(record.component, open) catch problem {
    fail Refusal { subject, problem }
  }

  // After a removal, charges were right to stop. A late one checks the postings against its own
  // date.
  if not record.events.any(event => event.is_late_removal(open)) {
    account.review_postings(policy) catch problem { fail Refusal { subject, problem } }
  }

  for event in record.events {
    account.advance(event.booking_period(open))
    account.book(event, policy) catch problem { fail event.refusal(problem) }
  }

  account.finish(record.asset, record.component.id)
}
