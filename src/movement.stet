// What a revision does to a component's figures, one step at a time. A journal needs the steps in
// their order, and the changes of cost, and a revision reports neither.
import time { YearMonth }
import ./calendar { Period }
import ./money { Amount, Money }
import ./revision { Disposal }

pub data Movement { month: YearMonth, event: Text?, effect: Effect }

pub type Effect =
  | cost(Money)  // A negative amount lowers the cost.
  | catch_up(amount: Money, earlier: EarlierYears?)
  | disposal(entry: Disposal, is_for_earlier_years: Bool)
  | charge(Amount)

// What was due before this year, as known at a catch-up that needs an earlier part.
pub data EarlierYears { year_start: Period, due: Money }
