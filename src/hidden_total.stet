// The rule for a hidden total. One posting may bring forward the total of many months, and so hide
// what was charged in earlier years. If a book's postings may do that, a close refuses to split a
// catch-up by year. And a close never leaves them in a doubt that they weren't in before it.
import time { YearMonth }
import ./book { Posting }
import ./calendar { Period, period_of }
import ./policy { Policy }
import ./refusal { Problem }
import ./register { Record }

// Whether some of a component's postings may be for the years before `year_start`, though none says
// so. `started` is the earliest start that it was first recorded with or has been corrected to.
pub fn may_hide_a_total(postings: [Posting], started: Period, year_start: Period) -> Bool {
  started < year_start
    and not postings.is_empty()
    and not postings.any(posting => posting.counts_before(year_start))
}

// Applies the rule to one component, through a close.
pub type Watch {
  pub readonly started: Period,  // The earliest start that's been booked.
  doubted_year: Period? = none,  // The open year's start, if the book may hide a total before it.
}

pub fn Watch.new(record: Record, policy: Policy, open: Period) -> Watch {
  var watch = Watch { started: period_of(record.component.terms.start) }
  for event in record.booked_events {
    if event.change is :correction(correction) and correction.start is some(start) {
      watch.note_start(start)
    }
  }

  // In any later year, all the postings that the book came with count for the years before.
  if policy.year_start(open) is some(year_start)
      and may_hide_a_total(record.component.posted, watch.started, year_start) {
    watch.doubted_year = year_start
  }

  watch
}

// The component can have been charged under any start that's been booked, even one that's undone.
pub fn Watch.note_start(edit self, start: YearMonth) { @started = min(@started, period_of(start)) }

pub fn Watch.refuse_if_in_doubt(self, year_start: Period) {
  if @doubted_year == year_start { fail Problem.hidden_total }
}

// Having no postings, or a start in this year, shows that nothing was charged in earlier years. A
// close can take that sign away, by a first posting or an earlier start. It then says so outright,
// with a 0 for those years, so that closing in steps isn't refused where closing at once isn't.
pub fn Watch.keep_out_of_doubt(self, edit postings: List<Posting>, year_start: Period) {
  if @doubted_year is none and may_hide_a_total(postings, @started, year_start) {
    month = postings[0].month
    postings.insert(0, Posting { month, amount: 0, earlier_years: true })
  }
}
