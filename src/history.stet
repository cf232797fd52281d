// A component's past as it should have been, whatever was posted.
import ./book { Correction, Estimate }
import ./calendar { Period, period_of }
import ./position { Position }
import ./terms { Terms }

pub type History {
  original: Terms,
  changes: List<Step> = [],  // In order of time.
}

// A change that holds from one period on.
type Step { from: Period, estimate: Estimate }

pub fn History.new(original: Terms) -> History {
  original.validate()
  History { original }
}

pub fn History.add_estimate(edit self, from: Period, estimate: Estimate) {
  @changes.push(Step { from, estimate })
}

pub fn History.correct(edit self, correction: Correction) {
  @original = correction.applied_to(@original)
}

// Where the component would stand if every period before `until` had been charged correctly. The
// terms are the latest ones.
pub fn History.replay(self, until: Period) -> Position {
  var position = Position { terms: @original, depreciation: 0 }, now: Period = 0
  for step in @changes {
    charge_between(edit position, now, min(step.from, until))
    now = step.from
    position.terms = step.estimate.applied_to(position.terms)
  }

  charge_between(edit position, now, until)
  position
}

fn charge_between(edit position: Position, from: Period, until: Period) {
  for period in max(from, period_of(position.terms.start))..until {
    if position.remaining() == 0 { break }
    _ = position.charge(period)
  }
}
