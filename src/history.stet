// A component's past as it should have been, whatever was posted.
import ./book { Estimable, Estimate, Event }
import ./calendar { Period, period_of }
import ./money { Amount, Money }
import ./policy { Nature, Policy }
import ./position { Position }
import ./promises { Outlook }
import ./refusal { Problem }
import ./terms { Terms }

pub type History {
  pub readonly policy: Policy,
  original: Terms,
  steps: List<Step> = [],  // In order of time.
  estimated: EstimateDates = EstimateDates {},
  pub readonly removed: Period? = none,  // The first period that isn't charged, after a removal.
  pub readonly late_removal: Event?,     // A new removal in a closed month, which is known ahead.
  pub readonly first: ProofOnly<Terms>,
  pub readonly events: ProofOnly<List<Event>> = proof_only([]),
}
  claim @original == promises.corrected(@first, @events)
  claim @original.make_sense()
  claim credited(@steps) == promises.credits(@events)
  claim outlook(@steps) == promises.outlook(@events)
  claim every figure: Estimable, dated: Period {
    (dated < @estimated.of(figure)) == promises.is_outdated(@events, figure, dated)
  }
  claim if @estimated.salvage > 0 { @estimates_salvage() }
  claim (@removed is not none) == @events.any(event => event.change is :removal(_))
  claim every event in @events {
    if event.change is :removal(_) { @removed == period_of(event.month) }
  }

// A change that holds from one period on, unless it's a credit that counts as an error.
type Step { from: Period, change: StepChange }
type StepChange = estimate(Estimate) | credit(amount: Amount, dated: Period)

// The date of the estimate that stands for each figure. With none, it's the calendar's first month.
data EstimateDates { life_months: Period = 0, salvage: Period = 0, method: Period = 0 }

spec fn EstimateDates.of(self, figure: Estimable) -> Period {
  match figure {
    :life_months => @life_months
    :salvage => @salvage
    :method => @method
  }
}

fn EstimateDates.note(edit self, estimate: Estimate, dated: Period) {
  if estimate.life_months is not none { @life_months = dated }
  if estimate.salvage is not none { @salvage = dated }
  if estimate.method is not none { @method = dated }
}

pub spec fn History.estimates_salvage(self) -> Bool {
  @steps.any(step => step.change is :estimate(estimate) and estimate.salvage is not none)
}

// The depreciable cost, so long as the salvage value is the original one.
pub spec fn History.depreciable(self) -> Money { @original.depreciable() - credited(@steps) }

pub spec fn History.terms(self) -> Terms { promises.terms_after(@first, @events) }

spec fn outlook(steps: [Step]) -> Outlook {
  last = steps.last() else return Outlook {}
  before = outlook(steps[..steps.size - 1])
  if last.change is :estimate(estimate) { before.updated(estimate) } else { before }
}

spec fn credited(steps: [Step]) -> Money { steps.sum(step => step.credit()) }

spec fn Step.credit(self) -> Money {
  if @change is :credit(amount, _) { amount } else { 0 }
}

// The part of the credits in `steps` that counts as errors.
spec fn History.overpaid(self, steps: [Step]) -> Money {
  steps.sum(step => if step.change is :credit(amount, dated) and @is_credit_an_error(dated) {
    Money(amount)
  } else {
    Money(0)
  })
}

// A removal in a closed month is recorded after the events that are dated before it. It has
// happened already, though, so their catch-ups have to stop at it too.
pub fn History.new(original: Terms, policy: Policy, take late_removal: Event?) -> History {
  original.validate()
  History { policy, original, late_removal, first: proof_only(original) }
}

// The first period that isn't charged, after a removal that's recorded or known ahead.
pub fn History.stop(self) -> Period? {
  @removed else @late_removal.map(event => period_of(event.month))
}

// What kind of change an event is. The answer is the same just before and after it's recorded.
pub fn History.nature_of(self, event: Event) -> Nature {
  claim (result is :estimate) == (event.change is :estimate(_))

  match event.change {
    :estimate(_) => :estimate
    :correction(_) => :error
    :supplier_credit(_) if @is_credit_an_error(period_of(event.month)) => :error
    :supplier_credit(_) => :future_credit
    :removal(_) => :removal
  }
}

// This is asked afresh at each replay, since a corrected start moves the policy's window.
fn History.is_credit_an_error(self, dated: Period) -> Bool {
  @policy.is_credit_an_error(dated - period_of(@original.start))
}

// If an event is an estimate, its figures that no later-dated one has given, if there are any.
pub fn History.standing_figures(self, event: Event) -> Estimate? {
  :estimate(estimate) = event.change else return none
  dated = period_of(event.month)
  life_months = if dated < @estimated.life_months { none } else { estimate.life_months }
  salvage = if dated < @estimated.salvage { none } else { estimate.salvage }
  method = if dated < @estimated.method { none } else { estimate.method }
  if life_months is none and salvage is none and method is none { return none }
  Estimate { life_months, salvage, method }
}

pub fn History.without_late_removal(self) -> History { History { ..self, late_removal: none } }

// Adds an event that's booked in the period `booked`. An error rewrites the history from its
// beginning, even one that turns out to be immaterial. That way it's still counted when the next
// error is weighed.
pub fn History.record(edit self, event: Event, booked: Period) {
  claim @estimates_salvage() == ((old self).estimates_salvage() or event.estimates(:salvage))
    or fails
  claim if event.change is :estimate(_) { @depreciable() == (old self).depreciable() }
  claim if succeeds and event.change is :removal(_) { @removed == period_of(event.month) }
  claim @removed == old @removed
    or (event.change is :removal(_) and @removed == period_of(event.month))

  claim @first == old @first
  claim @events == old @events + [event] or (fails and @events == old @events)

  dated = period_of(event.month)
  match event.change {
    :estimate(_) => {
      if @removed is not none { fail Problem.already_removed }
      if @standing_figures(event) is some(estimate) {
        @steps.push(Step { from: booked, change: :estimate(estimate) })
        @estimated.note(estimate, dated)
      }
    }
    :correction(correction) => {
      // These are checked by themselves, since an estimate can hide them from the latest terms.
      corrected = correction.applied_to(@original)
      corrected.validate()
      @original = corrected
    }
    :supplier_credit(credit) => {
      @steps.push(Step { from: booked, change: :credit(credit.amount, dated) })
    }
    :removal(_) => {
      if @removed is not none { fail Problem.already_removed }
      @removed = dated
    }
  }

  @events = proof_only(@events + [event])
  if @removed is some(removed) and removed < period_of(@original.start) {
    fail Problem.removed_before_start
  }

  _ = @latest_terms()  // This fails if the event leaves terms that make no sense.
}

// A replay takes every step, and `until` only limits its charges. So one until period 0 gives the
// latest terms without the work of charging any month.
pub fn History.latest_terms(self) -> Terms { @replay(0).terms }

// Where the component would stand if every period before `until` had been charged correctly. The
// terms are the latest ones.
pub fn History.replay(self, until: Period) -> Position {
  claim if succeeds { result.terms == @terms() }
  claim if succeeds and not @estimates_salvage() {
    result.depreciation <= result.terms.depreciable() == @depreciable()
  }

  position = @replay_steps(@steps.size, until)
  position.terms.validate()
  position
}

// Where the component should have stood as `period` began, going by the errors that are known now.
// The estimates and the credits for the future that are booked from then on are left out.
pub fn History.position_before(self, period: Period) -> Position {
  @replay_steps(@steps.count(step => step.from < period), period)
}

// Replays the first `count` steps. A credit that's an error counts wherever it comes.
fn History.replay_steps(self, count: Size, until: Period) -> Position {
  require count <= @steps.size

  stop = min(until, @stop() else until)
  var position = @opening_position(), now: Period = 0
  for at, step in @steps[..count] {
    invariant position.terms.cost
      == @original.cost - @overpaid(@steps[at..]) - credited(@steps[..at])
    invariant position.terms
      == Terms { ..outlook(@steps[..at]).over(@original), cost: position.terms.cost }
    invariant if not @estimates_salvage() {
      position.terms.salvage == @original.salvage
        and position.depreciation <= max(position.terms.depreciable(), 0)
    }

    if step.change is :credit(_, dated) and @is_credit_an_error(dated) { continue }
    charge_between(edit position, now, min(step.from, stop))
    now = step.from
    match step.change {
      :estimate(estimate) => position.terms = estimate.applied_to(position.terms)
      :credit(amount, _) => position.credit(amount)
    }
  }

  charge_between(edit position, now, stop)
  position
}

// A credit that counts as an error was never part of the cost.
fn History.opening_position(self) -> Position {
  claim if succeeds {
    result.terms == Terms { ..@original, cost: result.terms.cost }
      and result.terms.cost == @original.cost - @overpaid(@steps)
      and result.depreciation == 0
  }

  var terms = @original
  for step in @steps {
    if step.change is :credit(amount, dated) and @is_credit_an_error(dated) {
      terms.cost = Amount.of(terms.cost - amount) else fail Problem.credits_above_cost
    }
  }

  Position { terms, depreciation: 0 }
}

fn charge_between(edit position: Position, from: Period, until: Period) {
  claim position.terms == old position.terms
  claim position.depreciation <= max(old position.depreciation, position.terms.depreciable())

  for period in max(from, period_of(position.terms.start))..until {
    if position.remaining() == 0 { break }
    _ = position.charge(period)
  }
}
