// One component's depreciation account, carried forward from its posted charges.
import ./book { Component, Correction, Estimate, Event }
import ./calendar { Period, month_of, period_count, period_of }
import ./history { History }
import ./money { Amount, Money, SignedAmount }
import ./policy { Policy, Reason, spread_if_possible }
import ./position { Position }
import ./refusal { Problem }
import ./revision { CatchUp, Cause, Decision, Reworked, Row }

pub type Account {
  posted: Money,
  history: History,
  position: Position,  // What the ledger will show, once all that's below is booked.
  now: Int,            // The first period that hasn't been charged.
  decisions: List<Decision> = [],
  catch_ups: List<CatchUp> = [],
  schedule: List<Row> = [],
}

pub fn Account.open(component: Component, open: Period) -> Account {
  history = History.new(component.terms)
  posted = posted_total(component, open)
  position = Position { terms: component.terms, depreciation: posted }
  Account { posted, history, position, now: open }
}

fn posted_total(component: Component, open: Period) -> SignedAmount {
  var total: SignedAmount = 0
  for posting in component.posted {
    if period_of(posting.month) >= open { fail Problem.posted_in_open_month }
    total = SignedAmount.of(total + posting.amount) else fail Problem.posted_too_much
  }

  total
}

// Posted charges that differ from those that were due are an error, though no event reports it.
pub fn Account.review_postings(edit self, policy: Policy) {
  misstatement = @restate()
  if misstatement == 0 { return }

  reason = policy.judge_error(misstatement, @position.can_finish(@now))
  @decide(:posted_charges, reason, misstatement)
}

// Books an event in the current period.
pub fn Account.apply(edit self, event: Event, policy: Policy) {
  cause = Cause.event(event.id)
  match event.change {
    :estimate(estimate) => @change_estimate(cause, estimate)
    :correction(correction) => @correct(cause, correction, policy)
    :supplier_credit(credit) => @credit(cause, credit.amount, period_of(event.month), policy)
  }
}

fn Account.change_estimate(edit self, cause: Cause, estimate: Estimate) {
  terms = estimate.applied_to(@position.terms)
  terms.validate()
  @history.add_estimate(@now, estimate)
  @position.terms = terms
  @decide(cause, :changed_estimate, 0)
}

fn Account.correct(edit self, cause: Cause, correction: Correction, policy: Policy) {
  @history.correct(correction)
  misstatement = @restate()
  @decide(cause, policy.judge_error(misstatement, @position.can_finish(@now)), misstatement)
}

fn Account.credit(edit self, cause: Cause, amount: Amount, dated: Period, policy: Policy) {
  is_error = policy.is_credit_an_error(dated - period_of(@position.terms.start))
  if is_error { @history.backdate_credit(amount) } else { @history.add_credit(@now, amount) }

  misstatement = @restate()
  can_spread = @position.can_finish(@now)
  reason = if is_error {
    policy.judge_error(misstatement, can_spread)
  } else {
    spread_if_possible(:credit_for_future, misstatement, can_spread)
  }

  @decide(cause, reason, misstatement)
}

// Takes up the terms that the history now gives. Returns the depreciation that's due so far, less
// what's been charged.
fn Account.restate(edit self) -> Money {
  due = @history.replay(@now)
  due.terms.validate()
  @position.terms = due.terms
  due.depreciation - @position.depreciation
}

fn Account.decide(edit self, cause: Cause, reason: Reason, misstatement: Money) {
  month = month_of(@now)
  @decisions.push(Decision { cause, month, treatment: reason.treatment, reason })
  if reason.treatment is :future_only or misstatement == 0 { return }

  charged = @position.depreciation
  due = charged + misstatement
  @catch_ups.push(CatchUp { cause, month, charged, due, amount: misstatement })
  @position.depreciation = due
}

// Schedules the charges for the periods before `until`.
pub fn Account.advance(edit self, until: Int) {
  require @now <= until <= period_count

  for period in max(@now, period_of(@position.terms.start))..until {
    if @position.remaining() == 0 { break }
    charge = @position.charge(period)
    if charge == 0 { continue }
    @schedule.push(Row { month: month_of(period), charge, book_value: @position.book_value() })
  }

  @now = until
}

// Schedules the rest of the component's life. If that's over, what's left goes into one month.
pub fn Account.finish(take self, asset: Str, component: Str) -> Reworked {
  @advance(max(@position.terms.end(), @now + 1))
  Reworked {
    asset,
    component,
    posted: @posted,
    terms: @position.terms,
    final_book_value: @position.book_value(),
    decisions: @decisions,
    catch_ups: @catch_ups,
    schedule: @schedule,
  }
}
