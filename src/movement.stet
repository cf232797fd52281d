// What a revision does to a component's figures, one step at a time. A journal needs the steps in
// their order, and the changes of cost, and a revision reports neither.
import time { YearMonth }
import ./money { Amount, Money }
import ./revision { Disposal }

pub data Movement { month: YearMonth, event: Text?, effect: Effect }

pub type Effect =
  | cost(Money)  // A negative amount lowers the cost.
  | catch_up(Money)
  | disposal(Disposal)
  | charge(Amount)
