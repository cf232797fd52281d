// The rule for which year an amount lands in. What belongs to the years before this one goes to
// retained earnings if it's material, and the rest of the amount stays in this year's profit.
//
// It takes two steps. As an account books a cause, its history says what was due in earlier years,
// and how much of a gain is theirs. A close then sets what was due against what's been posted.
import ./book { Posting }
import ./calendar { Period }
import ./hidden_total { Watch }
import ./history { History }
import ./money { Amount, Money, SignedAmount, max_amount }
import ./policy { Nature, Policy }
import ./refusal { Problem }
import ./revision { Cause }

// What was due before this year, and the book value that this left, as known at some moment.
pub data EarlierYears { year_start: Period, due: Money, book_value: Money }

// Returns none if the policy has no years. A credit for the future counts for the year that it's
// booked in, and so does what it takes back, so this year's are left out.
fn earlier_years(history: History, now: Period) -> EarlierYears? {
  year_start = try history.policy.year_start(now)
  position = history.position_before(year_start)
  EarlierYears { year_start, due: position.depreciation, book_value: position.book_value() }
}

// How far back a cause reaches.
pub type Reach =
  | this_year                       // All that it books is this year's.
  | any_year                        // It can find that earlier years were charged wrongly.
  | restates(before: EarlierYears)  // It can also change what was due in them.

// An event's reach has to be found before the event is recorded.
pub fn reach_of(cause: Cause, nature: Nature, history: History, now: Period) -> Reach {
  match nature {
    :estimate | :future_credit => :this_year
    :removal | :stranded_error => :any_year
    :error => if cause is :posted_charges { :any_year } else { restating(history, now) }
    :late_removal => restating(history.without_late_removal(), now)
  }
}

fn restating(without_cause: History, now: Period) -> Reach {
  :restates(earlier_years(without_cause, now) else return :this_year)
}

// All of an amount if it's material, or else 0. So nil moves nothing between years and gets no
// close refused, even under a materiality of 0.
fn material_part(amount: Money, policy: Policy) -> Money {
  if policy.is_material(amount) { amount } else { 0 }
}

// Catch-ups

// The years that a catch-up has a part for. It has one if it's material, or if its cause materially
// changes what was due in them, even with nothing to catch up.
pub fn to_catch_up(amount: Money, reach: Reach, history: History, now: Period) -> EarlierYears? {
  is_material = material_part(amount, history.policy) != 0
  match reach {
    :this_year => none
    :any_year => if is_material { earlier_years(history, now) } else { none }
    :restates(before) => {
      after = try earlier_years(history, now)
      added_due = material_part(after.due - before.due, history.policy)
      if is_material or added_due != 0 { after } else { none }
    }
  }
}

// What a catch-up sends to retained earnings: what was due in the years that it has a part for,
// less what's been posted for them. It's refused if the postings may not show that.
pub fn retained_catch_up(
  years: EarlierYears?,
  postings: [Posting],
  watch: Watch,
  policy: Policy,
) -> SignedAmount {
  earlier = years else return 0
  watch.refuse_if_in_doubt(earlier.year_start)

  // Only the total of all the postings is known to fit in 64 bits.
  var cents = i128(earlier.due.units)
  for posting in postings {
    if posting.counts_before(earlier.year_start) { cents -= posting.amount.units }
  }

  if cents.abs() > max_amount.units { fail Problem.too_much_to_post }
  material_part(Money.units(Int(cents)), policy)
}

// Gains and losses

// What a removal's gain sends to retained earnings: the proceeds, less the book value as this year
// began. What this year's credits for the future add to the gain stays in this year.
pub fn retained_gain(proceeds: Amount, history: History, now: Period) -> Money {
  earlier = years_with_removal(history, now) else return 0
  material_part(proceeds - earlier.book_value, history.policy)
}

// What a later adjustment to that gain sends there: how far its cause lowers that book value.
pub fn retained_adjustment(reach: Reach, history: History, now: Period) -> Money {
  :restates(before) = reach else return 0
  after = years_with_removal(history, now) else return 0
  material_part(before.book_value - after.book_value, history.policy)
}

// The earlier years, if the component's removal is dated in one of them.
fn years_with_removal(history: History, now: Period) -> EarlierYears? {
  removed = try history.removed
  if removed < try history.policy.year_start(now) { earlier_years(history, now) } else { none }
}
