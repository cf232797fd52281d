// Merges a component's postings into as few totals as a later close needs.
import time { YearMonth }
import ./book { Component, Posting }
import ./calendar { Period, period_of }
import ./money { Money, SignedAmount, max_amount }

// A later close asks what was charged before its year, and whether the postings show that. In the
// year that begins at `year_start`, that takes two totals at most. After it, all of them count.
pub fn merged(component: Component, year_start: Period?) -> List<Posting> {
  all = total_of(component.posted) else return []
  start = year_start else return [all.whole()]
  earlier = total_of(component.posted.filter(posting => posting.counts_before(start)))
    else return [all.whole()]

  // A 0 for earlier years only has a use if the component could have been charged in them.
  if earlier.cents == 0 and period_of(component.terms.start) >= start { return [all.whole()] }

  if total_of(component.posted.filter(posting => not posting.counts_before(start))) is some(current)
      and current.cents != 0 {
    return side_by_side(earlier.counted_before(start), current)
  }

  [all.counted_before(start).whole()]
}

// Only the total of all a component's postings is known to fit in 64 bits.
data Total { month: YearMonth, cents: i128, earlier_years: Bool = false }

fn total_of(postings: [Posting]) -> Total? {
  first = try postings.first()
  var total = Total { month: first.month, cents: 0 }
  for posting in postings {
    total.month = max(total.month, posting.month)
    total.cents += posting.amount.units
  }

  total
}

fn Total.counted_before(self, year_start: Period) -> Total {
  Total { ..self, earlier_years: period_of(@month) >= year_start }
}

fn Total.whole(self) -> Posting {
  amount = SignedAmount(Money.units(Int(@cents)))
  Posting { month: @month, amount, earlier_years: @earlier_years }
}

// Takes out as much as one posting can hold.
fn Total.take_part(edit self) -> Posting {
  part = Total { ..self, cents: @cents.clamp(-max_amount.units, max_amount.units) }
  @cents -= part.cents
  part.whole()
}

// This gives two postings, unless a total is more than the largest amount. The other then has the
// opposite sign, so taking their parts in turn keeps the running total in range.
fn side_by_side(first: Total, second: Total) -> List<Posting> {
  var earlier = first, current = second
  var postings: List<Posting> = [earlier.take_part()]
  while earlier.cents != 0 or current.cents != 0 {
    if current.cents != 0 { postings.push(current.take_part()) }
    if earlier.cents != 0 { postings.push(earlier.take_part()) }
  }

  postings
}
