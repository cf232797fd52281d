// Merges a component's postings into as few totals as a later close needs.
import time { YearMonth }
import ./book { Posting }
import ./calendar { Period, period_of }
import ./hidden_total { may_hide_a_total }
import ./money { Money, SignedAmount, max_amount }

// What the postings add up to, in cents.
pub spec fn sum_of(postings: [Posting]) -> Int { postings.sum(posting => posting.amount.units) }

// The part of that which counts for the years before the one that begins at `year_start`.
spec fn sum_before(postings: [Posting], year_start: Period) -> Int {
  postings.sum(posting => if posting.counts_before(year_start) { posting.amount.units } else { 0 })
}

spec fn fits(cents: Int) -> Bool { -max_amount.units <= cents <= max_amount.units }

// There's one at most, or with a year two, unless two couldn't hold the amounts.
pub spec fn are_few(postings: [Posting], year_start: Period?) -> Bool {
  start = year_start else return postings.size <= 1
  earlier = sum_before(postings, start)
  postings.size <= 2 or not fits(earlier) or not fits(sum_of(postings) - earlier)
}

// A later close asks what was charged before its year, and whether the postings show that. In the
// year that begins at `year_start`, that takes two totals at most. After it, all of them count.
pub fn merged(postings: [Posting], started: Period, year_start: Period?) -> List<Posting> {
  claim sum_of(result) == sum_of(postings)
  claim are_few(result, year_start)
  claim result.is_empty() == postings.is_empty()

  // A later catch-up is split by year as it would have been, or refused as it would have been.
  claim if year_start is some(start) {
    sum_before(result, start) == sum_before(postings, start)
      and may_hide_a_total(result, started, start) == may_hide_a_total(postings, started, start)
  }

  all = total_of(postings) else return []
  start = year_start else return [all.whole()]
  earlier =
    total_of(postings.filter(posting => posting.counts_before(start))) else return [all.whole()]

  // A 0 for earlier years only has a use if the component could have been charged in them.
  if earlier.cents == 0 and started >= start { return [all.whole()] }

  if total_of(postings.filter(posting => not posting.counts_before(start))) is some(current)
      and current.cents != 0 {
    return side_by_side(earlier.counted_before(start), current)
  }

  [all.counted_before(start).whole()]
}

// Only the total of all a component's postings is known to fit in 64 bits.
data Total { month: YearMonth, cents: i128, earlier_years: Bool = false }

spec fn Total.counts_before(self, year_start: Period) -> Bool {
  @earlier_years or period_of(@month) < year_start
}

fn total_of(postings: [Posting]) -> Total? {
  claim (result is none) == postings.is_empty()
  claim if result is some(total) {
    total.cents == sum_of(postings)
      and not total.earlier_years
      and postings.any(posting => posting.month == total.month)
      and postings.all(posting => period_of(posting.month) <= period_of(total.month))
  }

  first = try postings.first()
  var total = Total { month: first.month, cents: 0 }
  for at, posting in postings {
    invariant total.cents == sum_of(postings[..at])
    invariant postings.any(each => each.month == total.month)

    total.month = max(total.month, posting.month)
    total.cents += posting.amount.units
  }

  total
}

fn Total.counted_before(self, year_start: Period) -> Total {
  Total { ..self, earlier_years: period_of(@month) >= year_start }
}

fn Total.whole(self) -> Posting {
  amount = SignedAmount(Money.units(Int(@cents)))
  Posting { month: @month, amount, earlier_years: @earlier_years }
}

// Takes out as much as one posting can hold.
fn Total.take_part(edit self) -> Posting {
  part = Total { ..self, cents: @cents.clamp(-max_amount.units, max_amount.units) }
  @cents -= part.cents
  part.whole()
}

// This gives two postings, unless a total is more than the largest amount. The other then has the
// opposite sign, so taking their parts in turn keeps the running total in range.
fn side_by_side(first: Total, second: Total) -> List<Posting> {
  claim sum_of(result) == first.cents + second.cents
  claim result.size >= 1
    and result[0].month == first.month
    and result[0].earlier_years == first.earlier_years
  claim if fits(first.cents) and fits(second.cents) { result.size <= 2 }
  claim every start: Period {
    if first.counts_before(start) and not second.counts_before(start) {
      sum_before(result, start) == first.cents
    }
  }

  var earlier = first, current = second
  var postings: List<Posting> = [earlier.take_part()]
  while earlier.cents != 0 or current.cents != 0 {
    invariant sum_of(postings) + earlier.cents + current.cents == first.cents + second.cents
    invariant if fits(first.cents) and fits(second.cents) {
      earlier.cents == 0
        and fits(current.cents)
        and postings.size <= if current.cents == 0 { 2 } else { 1 }
    }

    invariant every start: Period {
      if first.counts_before(start) and not second.counts_before(start) {
        sum_before(postings, start) + earlier.cents == first.cents
      }
    }

    if current.cents != 0 { postings.push(current.take_part()) }
    if earlier.cents != 0 { postings.push(earlier.take_part()) }
  }

  postings
}
