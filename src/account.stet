// One component's depreciation account, carried forward from its posted charges.
import ./book { Component }
import ./calendar { Period, month_of, period_count, period_of }
import ./money { Money, SignedAmount }
import ./position { Position }
import ./refusal { Problem }
import ./revision { Reworked, Row }

pub type Account {
  posted: Money,
  position: Position,
  now: Int,  // The first period that hasn't been charged.
  schedule: List<Row> = [],
}

pub fn Account.open(component: Component, open: Period) -> Account {
  component.terms.validate()
  posted = posted_total(component, open)
  Account { posted, position: Position { terms: component.terms, depreciation: posted }, now: open }
}

fn posted_total(component: Component, open: Period) -> SignedAmount {
  var total: SignedAmount = 0
  for posting in component.posted {
    if period_of(posting.month) >= open { fail Problem.posted_in_open_month }
    total = SignedAmount.of(total + posting.amount) else fail Problem.posted_too_much
  }

  total
}

// Schedules the charges for the periods before `until`.
fn Account.advance(edit self, until: Int) {
  require @now <= until <= period_count

  for period in max(@now, period_of(@position.terms.start))..until {
    if @position.remaining() == 0 { break }
    charge = @position.charge(period)
    if charge == 0 { continue }
    @schedule.push(Row { month: month_of(period), charge, book_value: @position.book_value() })
  }

  @now = until
}

// Schedules the rest of the component's life. If that's over, what's left goes into one month.
pub fn Account.finish(take self, asset: Str, component: Str) -> Reworked {
  @advance(max(@position.terms.end(), @now + 1))
  Reworked {
    asset,
    component,
    posted: @posted,
    terms: @position.terms,
    final_book_value: @position.book_value(),
    schedule: @schedule,
  }
}
