// A component's past as it should have been, whatever was posted.
import ./book { Estimate, Event }
import ./calendar { Period, period_of }
import ./money { Amount, Money }
import ./policy { Nature, Policy }
import ./position { Position }
import ./refusal { Problem }
import ./terms { Terms }

pub type History {
  original: Terms,
  steps: List<Step> = [],                // In order of time.
  pub readonly removed: Period? = none,  // The first period that isn't charged, after a removal.
}

// A change that holds from one period on.
type Step { from: Period, change: StepChange }
type StepChange = estimate(Estimate) | credit(Amount)

pub spec fn History.estimates_salvage(self) -> Bool {
  @steps.any(step => step.change is :estimate(estimate) and estimate.salvage is not none)
}

// The depreciable cost, so long as the salvage value is the original one.
pub spec fn History.depreciable(self) -> Money { @original.depreciable() - credited(@steps) }

spec fn credited(steps: [Step]) -> Money {
  steps.sum(step => if step.change is :credit(amount) { Money(amount) } else { Money(0) })
}

pub fn History.new(original: Terms) -> History {
  original.validate()
  History { original }
}

// Adds an event that's booked in the period `booked`, and says what kind of change it is. An error
// rewrites the history from its beginning, even one that turns out to be immaterial. That way it's
// still counted when the next error is weighed.
pub fn History.record(edit self, event: Event, booked: Period, policy: Policy) -> Nature {
  claim @estimates_salvage() == ((old self).estimates_salvage() or event.estimates_salvage())
    or fails
  claim if event.change is :estimate(_) { @depreciable() == (old self).depreciable() }
  claim if succeeds { (result is :estimate) == (event.change is :estimate(_)) }
  claim if succeeds and event.change is :removal(_) { @removed == period_of(event.month) }
  claim @removed == old @removed
    or (event.change is :removal(_) and @removed == period_of(event.month))

  dated = period_of(event.month)
  age = dated - period_of(@original.start)
  nature: Nature = match event.change {
    :estimate(estimate) => {
      if @removed is not none { fail Problem.already_removed }
      @steps.push(Step { from: booked, change: :estimate(estimate) })
      :estimate
    }
    :correction(correction) => {
      @original = correction.applied_to(@original)
      :error
    }
    :supplier_credit(credit) if policy.is_credit_an_error(age) => {
      @steps.insert(0, Step { from: 0, change: :credit(credit.amount) })
      :error
    }
    :supplier_credit(credit) => {
      @steps.push(Step { from: booked, change: :credit(credit.amount) })
      :future_credit
    }
    :removal(_) => {
      if @removed is not none { fail Problem.already_removed }
      if age < 0 { fail Problem.removed_before_start }
      @removed = dated
      if dated < booked { :late_removal } else { :removal }
    }
  }

  _ = @latest_terms()  // This fails if the event leaves terms that make no sense.
  nature
}

pub fn History.latest_terms(self) -> Terms { @replay(0).terms }

// Where the component would stand if every period before `until` had been charged correctly. The
// terms are the latest ones.
pub fn History.replay(self, until: Period) -> Position {
  claim if succeeds and not @estimates_salvage() {
    result.depreciation <= result.terms.depreciable() == @depreciable()
  }

  stop = min(until, @removed else until)
  var position = Position { terms: @original, depreciation: 0 }, now: Period = 0
  for at, step in @steps {
    invariant if not @estimates_salvage() {
      position.terms.depreciable() == @original.depreciable() - credited(@steps[..at])
        and position.depreciation <= max(position.terms.depreciable(), 0)
    }

    charge_between(edit position, now, min(step.from, stop))
    now = step.from
    match step.change {
      :estimate(estimate) => position.terms = estimate.applied_to(position.terms)
      :credit(amount) => position.credit(amount)
    }
  }

  charge_between(edit position, now, stop)
  position.terms.validate()
  position
}

fn charge_between(edit position: Position, from: Period, until: Period) {
  claim position.terms == old position.terms
  claim position.depreciation <= max(old position.depreciation, position.terms.depreciable())

  for period in max(from, period_of(position.terms.start))..until {
    if position.remaining() == 0 { break }
    _ = position.charge(period)
  }
}
