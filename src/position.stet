// Where a component stands at the start of a month.
import ./calendar { Period, period_of }
import ./money { Amount, Money }
import ./refusal { Problem }
import ./terms { Terms }

pub data Position {
  terms: Terms,
  depreciation: Money,  // All that's been charged so far.
}

pub fn Position.book_value(self) -> Money { @terms.cost - @depreciation }

// What's left to depreciate.
pub fn Position.remaining(self) -> Money { max(@book_value() - @terms.salvage, 0) }

// Whether the charges from `period` to the end of the life can lead from here to the salvage value.
pub fn Position.can_finish(self, period: Period) -> Bool {
  period < @terms.end() and @terms.salvage <= @book_value() <= @terms.cost
}

// Takes one month's charge, and returns it.
pub fn Position.charge(edit self, period: Period) -> Amount {
  charge = @terms.charge(period, @book_value())
  @depreciation += charge
  charge
}

// Lowers the cost. Whatever is more than the remaining amount has been depreciated already, and is
// taken back.
pub fn Position.credit(edit self, amount: Amount) {
  excess = max(amount - @remaining(), 0)
  @terms.cost = Amount.of(@terms.cost - amount) else fail Problem.credits_above_cost
  @depreciation = max(@depreciation - excess, 0)
}
