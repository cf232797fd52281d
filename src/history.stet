// A component's past as it should have been, whatever was posted.
import ./book { Correction, Estimate }
import ./calendar { Period, period_of }
import ./money { Amount }
import ./position { Position }
import ./terms { Terms }

pub type History {
  original: Terms,
  changes: List<Step> = [],  // In order of time.
}

// A change that holds from one period on.
type Step { from: Period, change: StepChange }
type StepChange = estimate(Estimate) | credit(Amount)

pub fn History.new(original: Terms) -> History {
  original.validate()
  History { original }
}

pub fn History.add_estimate(edit self, from: Period, estimate: Estimate) {
  @changes.push(Step { from, change: :estimate(estimate) })
}

pub fn History.add_credit(edit self, from: Period, amount: Amount) {
  @changes.push(Step { from, change: :credit(amount) })
}

// Treats a credit as if it had come off the first invoice.
pub fn History.backdate_credit(edit self, amount: Amount) {
  @changes.insert(0, Step { from: 0, change: :credit(amount) })
}

pub fn History.correct(edit self, correction: Correction) {
  @original = correction.applied_to(@original)
}

// Where the component would stand if every period before `until` had been charged correctly. The
// terms are the latest ones.
pub fn History.replay(self, until: Period) -> Position {
  var position = Position { terms: @original, depreciation: 0 }, now: Period = 0
  for step in @changes {
    charge_between(edit position, now, min(step.from, until))
    now = step.from
    match step.change {
      :estimate(estimate) => position.terms = estimate.applied_to(position.terms)
      :credit(amount) => position.credit(amount)
    }
  }

  charge_between(edit position, now, until)
  position
}

fn charge_between(edit position: Position, from: Period, until: Period) {
  for period in max(from, period_of(position.terms.start))..until {
    if position.remaining() == 0 { break }
    _ = position.charge(period)
  }
}
