// One component's depreciation account, carried forward from its posted charges.
import ./book { Component, Correction, Estimate, Event }
import ./calendar { Period, month_of, period_count, period_of }
import ./history { History }
import ./money { Amount, Money, SignedAmount }
import ./policy { Policy, Reason, judge_removal, spread_if_possible }
import ./position { Position }
import ./refusal { Problem }
import ./revision { CatchUp, Cause, Decision, Disposal, Reworked, Row }

pub type Account {
  posted: Money,
  history: History,
  position: Position,       // What the ledger will show, once all that's below is booked.
  now: Int,                 // The first period that hasn't been charged.
  removed: Period? = none,  // The first period that isn't charged, after a removal.
  decisions: List<Decision> = [],
  catch_ups: List<CatchUp> = [],
  disposals: List<Disposal> = [],
  schedule: List<Row> = [],
}

pub fn Account.open(component: Component, open: Period) -> Account {
  history = History.new(component.terms)
  posted = posted_total(component, open)
  position = Position { terms: component.terms, depreciation: posted }
  Account { posted, history, position, now: open }
}

fn posted_total(component: Component, open: Period) -> SignedAmount {
  var total: SignedAmount = 0
  for posting in component.posted {
    if period_of(posting.month) >= open { fail Problem.posted_in_open_month }
    total = SignedAmount.of(total + posting.amount) else fail Problem.posted_too_much
  }

  total
}

// Posted charges that differ from those that were due are an error, though no event reports it.
pub fn Account.review_postings(edit self, policy: Policy) {
  misstatement = @restate()
  if misstatement == 0 { return }

  reason = policy.judge_error(misstatement, @can_spread())
  @decide(:posted_charges, reason, misstatement)
}

// Books an event in the current period.
pub fn Account.apply(edit self, event: Event, policy: Policy) {
  cause = Cause.event(event.id)
  dated = period_of(event.month)
  match event.change {
    :estimate(estimate) => @change_estimate(cause, estimate)
    :correction(correction) => @correct(cause, correction, policy)
    :supplier_credit(credit) => @credit(cause, credit.amount, dated, policy)
    :removal(removal) => @remove(cause, removal.proceeds, dated)
  }
}

fn Account.change_estimate(edit self, cause: Cause, estimate: Estimate) {
  if @removed is not none { fail Problem.already_removed }
  terms = estimate.applied_to(@position.terms)
  terms.validate()
  @history.add_estimate(@now, estimate)
  @position.terms = terms
  @decide(cause, :changed_estimate, 0)
}

fn Account.correct(edit self, cause: Cause, correction: Correction, policy: Policy) {
  before = @position
  @history.correct(correction)
  misstatement = @restate()
  @decide(cause, policy.judge_error(misstatement, @can_spread()), misstatement)
  @adjust_disposal(cause, before)
}

fn Account.credit(edit self, cause: Cause, amount: Amount, dated: Period, policy: Policy) {
  before = @position
  is_error = policy.is_credit_an_error(dated - period_of(@position.terms.start))
  if is_error { @history.backdate_credit(amount) } else { @history.add_credit(@now, amount) }

  misstatement = @restate()
  reason = if is_error {
    policy.judge_error(misstatement, @can_spread())
  } else {
    spread_if_possible(:credit_for_future, misstatement, @can_spread())
  }

  @decide(cause, reason, misstatement)
  @adjust_disposal(cause, before)
}

fn Account.remove(edit self, cause: Cause, proceeds: Amount, dated: Period) {
  if @removed is not none { fail Problem.already_removed }
  if dated < period_of(@position.terms.start) { fail Problem.removed_before_start }

  @removed = dated
  misstatement = @restate()
  @decide(cause, judge_removal(misstatement, is_late: dated < @now), misstatement)
  @write_off(cause, @position.terms.cost, @position.depreciation, proceeds)
}

// A removed component's book value is already written off, so a change in it changes the gain.
fn Account.adjust_disposal(edit self, cause: Cause, before: Position) {
  cost = @position.terms.cost - before.terms.cost
  depreciation = @position.depreciation - before.depreciation
  if @removed is not none and (cost != 0 or depreciation != 0) {
    @write_off(cause, cost, depreciation, 0)
  }
}

fn Account.write_off(edit self, cause: Cause, cost: Money, depreciation: Money, proceeds: Amount) {
  gain = proceeds - (cost - depreciation)
  @disposals.push(Disposal { cause, month: month_of(@now), cost, depreciation, proceeds, gain })
}

fn Account.can_spread(self) -> Bool { @removed is none and @position.can_finish(@now) }

// Takes up the terms that the history now gives. Returns the depreciation that's due so far, less
// what's been charged.
fn Account.restate(edit self) -> Money {
  due = @history.replay(@removed else @now)
  due.terms.validate()
  @position.terms = due.terms
  due.depreciation - @position.depreciation
}

fn Account.decide(edit self, cause: Cause, reason: Reason, misstatement: Money) {
  month = month_of(@now)
  @decisions.push(Decision { cause, month, treatment: reason.treatment, reason })
  if reason.treatment is :future_only or misstatement == 0 { return }

  charged = @position.depreciation
  due = charged + misstatement
  @catch_ups.push(CatchUp { cause, month, charged, due, amount: misstatement })
  @position.depreciation = due
}

// Schedules the charges for the periods before `until`.
pub fn Account.advance(edit self, until: Int) {
  require @now <= until <= period_count

  for period in max(@now, period_of(@position.terms.start))..until {
    if @removed is not none or @position.remaining() == 0 { break }
    charge = @position.charge(period)
    if charge == 0 { continue }
    @schedule.push(Row { month: month_of(period), charge, book_value: @position.book_value() })
  }

  @now = until
}

// Schedules the rest of the component's life. If that's over, what's left goes into one month.
pub fn Account.finish(take self, asset: Str, component: Str) -> Reworked {
  @advance(max(@position.terms.end(), @now + 1))
  Reworked {
    asset,
    component,
    posted: @posted,
    terms: @position.terms,
    final_book_value: @position.book_value(),
    decisions: @decisions,
    catch_ups: @catch_ups,
    disposals: @disposals,
    schedule: @schedule,
    removed: @removed.map(period => month_of(period)),
  }
}
