// A component's past as it should have been, whatever was posted.
import ./book { Estimate, Event }
import ./calendar { Period, period_of }
import ./money { Amount }
import ./policy { Nature, Policy }
import ./position { Position }
import ./refusal { Problem }
import ./terms { Terms }

pub type History {
  original: Terms,
  steps: List<Step> = [],                // In order of time.
  pub readonly removed: Period? = none,  // The first period that isn't charged, after a removal.
}

// A change that holds from one period on.
type Step { from: Period, change: StepChange }
type StepChange = estimate(Estimate) | credit(Amount)

pub fn History.new(original: Terms) -> History {
  original.validate()
  History { original }
}

// Adds an event that's booked in the period `booked`, and says what kind of change it is. An error
// rewrites the history from its beginning, even one that turns out to be immaterial. That way it's
// still counted when the next error is weighed.
pub fn History.record(edit self, event: Event, booked: Period, policy: Policy) -> Nature {
  dated = period_of(event.month)
  age = dated - period_of(@original.start)
  nature: Nature = match event.change {
    :estimate(estimate) => {
      if @removed is not none { fail Problem.already_removed }
      @steps.push(Step { from: booked, change: :estimate(estimate) })
      :estimate
    }
    :correction(correction) => {
      @original = correction.applied_to(@original)
      :error
    }
    :supplier_credit(credit) if policy.is_credit_an_error(age) => {
      @steps.insert(0, Step { from: 0, change: :credit(credit.amount) })
      :error
    }
    :supplier_credit(credit) => {
      @steps.push(Step { from: booked, change: :credit(credit.amount) })
      :future_credit
    }
    :removal(_) => {
      if @removed is not none { fail Problem.already_removed }
      if age < 0 { fail Problem.removed_before_start }
      @removed = dated
      if dated < booked { :late_removal } else { :removal }
    }
  }

  @latest_terms().validate()
  nature
}

pub fn History.latest_terms(self) -> Terms { @replay(0).terms }

// Where the component would stand if every period before `until` had been charged correctly. The
// terms are the latest ones.
pub fn History.replay(self, until: Period) -> Position {
  stop = min(until, @removed else until)
  var position = Position { terms: @original, depreciation: 0 }, now: Period = 0
  for step in @steps {
    charge_between(edit position, now, min(step.from, stop))
    now = step.from
    match step.change {
      :estimate(estimate) => position.terms = estimate.applied_to(position.terms)
      :credit(amount) => position.credit(amount)
    }
  }

  charge_between(edit position, now, stop)
  position
}

fn charge_between(edit position: Position, from: Period, until: Period) {
  for period in max(from, period_of(position.terms.start))..until {
    if position.remaining() == 0 { break }
    _ = position.charge(period)
  }
}
