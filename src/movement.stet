// What a revision does to a component's figures, one step at a time. A journal needs the steps in
// their order, and the changes of cost, and a revision reports neither.
import time { YearMonth }
import ./calendar { period_of }
import ./money { Amount, Money }
import ./revision { Disposal }
import ./years { EarlierYears }

pub data Movement { month: YearMonth, event: Text?, effect: Effect }

pub spec fn Movement.is_sound(self, open: Int) -> Bool { @adds_up() and open <= period_of(@month) }

// A disposal's gain is its proceeds, less the book value that it writes off.
pub spec fn Movement.adds_up(self) -> Bool {
  :disposal(entry, _) = @effect else return true
  entry.gain == entry.proceeds - entry.cost + entry.depreciation
}

// A catch-up has `earlier` if it needs a part for those years. Its `start` is the component's, as
// it was known when the catch-up was worked out.
pub type Effect =
  | cost(Money)  // A negative amount lowers the cost.
  | catch_up(amount: Money, earlier: EarlierYears?, start: YearMonth)
  | disposal(entry: Disposal, retained: Money)  // That much of the gain is for earlier years.
  | charge(Amount)

// The figures that a movement can change. Only claims use these.
pub type Figure = cost | depreciation | posted

pub spec fn Movement.change_in(self, figure: Figure) -> Money {
  match @effect {
    :cost(amount) => if figure is :cost { amount } else { 0 }
    :catch_up(amount, _, _) => if figure is :cost { 0 } else { amount }
    :charge(amount) => if figure is :cost { 0 } else { Money(amount) }
    :disposal(entry, _) => match figure {
      :cost => -entry.cost
      :depreciation => -entry.depreciation
      :posted => 0
    }
  }
}

// How far the movements have changed a figure by the end of `period`.
pub spec fn moved(movements: [Movement], figure: Figure, period: Int) -> Money {
  movements.sum(each => if period_of(each.month) <= period {
    each.change_in(figure)
  } else {
    Money(0)
  })
}
