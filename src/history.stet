// A component's past as it should have been, whatever was posted.
import ./calendar { Period, period_of }
import ./position { Position }
import ./terms { Terms }

pub type History { original: Terms }

pub fn History.new(original: Terms) -> History {
  original.validate()
  History { original }
}

// Where the component would stand if every period before `until` had been charged correctly.
pub fn History.replay(self, until: Period) -> Position {
  var position = Position { terms: @original, depreciation: 0 }
  charge_through(edit position, period_of(@original.start), until)
  position
}

fn charge_through(edit position: Position, from: Period, until: Period) {
  for period in from..until {
    if position.remaining() == 0 { break }
    _ = position.charge(period)
  }
}
