// What a revision does to a component's figures, one step at a time. A journal needs the steps in
// their order, and the changes of cost, and a revision reports neither.
import time { YearMonth }
import ./calendar { Period, period_of }
import ./money { Amount, Money }
import ./revision { Disposal }

pub data Movement { month: YearMonth, event: Text?, effect: Effect }

pub spec fn Movement.is_sound(self, open: Int) -> Bool { @adds_up() and open <= period_of(@month) }

// A disposal's gain is its proceeds, less the book value that it writes off.
pub spec fn Movement.adds_up(self) -> Bool {
  :disposal(entry, _) = @effect else return true
  entry.gain == entry.proceeds - entry.cost + entry.depreciation
}

pub type Effect =
  | cost(Money)  // A negative amount lowers the cost.
  | catch_up(amount: Money, earlier: EarlierYears?)
  | disposal(entry: Disposal, is_for_earlier_years: Bool)
  | charge(Amount)

// What was due before this year, as known at a catch-up that needs an earlier part.
pub data EarlierYears { year_start: Period, due: Money }
