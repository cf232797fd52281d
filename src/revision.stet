// What the library returns.
import json { Json }
import time { YearMonth }
import ./calendar { period_of }
import ./money { Amount, Money }
import ./policy { Reason, Treatment }
import ./terms { Terms }

pub data Revision {
  open_month: YearMonth,  // The first month in which anything can be booked.
  components: List<Reworked>,
}

pub Revision is Json

pub data Reworked {
  asset: Text,
  component: Text,
  posted: Money,  // The total that was in the ledger already.
  decisions: List<Decision>,
  catch_ups: List<CatchUp>,
  disposals: List<Disposal>,
  schedule: List<Row>,
  removed: YearMonth?,
  terms: Terms,             // As they stand at the end of the schedule.
  final_book_value: Money,  // The cost, less all depreciation. A removal writes it off.
}

// Every cent of the cost is posted, caught up, scheduled or still in the book value.
pub spec fn Reworked.adds_up(self) -> Bool {
  @posted
      + @catch_ups.sum(entry => entry.amount)
      + @schedule.sum(row => row.charge)
      + @final_book_value
    == @terms.cost
}

// Nothing is left to depreciate.
pub spec fn Reworked.is_finished(self) -> Bool {
  @removed is not none or @final_book_value <= @terms.salvage
}

pub spec fn Reworked.ends_on_salvage(self) -> Bool {
  @removed is not none or @final_book_value == @terms.salvage
}

pub spec fn Reworked.stops_at_removal(self) -> Bool {
  removed = @removed else return true
  every row in @schedule { period_of(row.month) < period_of(removed) }
}

// Nothing is booked before the period `open`.
pub spec fn Reworked.starts_in(self, open: Int) -> Bool {
  @schedule.all(row => period_of(row.month) >= open)
    and @catch_ups.all(entry => period_of(entry.month) >= open)
    and @disposals.all(entry => period_of(entry.month) >= open)
}

// What a decision or an entry is about.
pub type Cause = posted_charges | event(Text)

pub data Decision { cause: Cause, month: YearMonth, treatment: Treatment, reason: Reason }

// An entry that brings the depreciation charged before `month` to what was due. A negative amount
// takes charges back. For an immaterial error, `due` is only as much as the salvage value allows.
pub data CatchUp { cause: Cause, month: YearMonth, charged: Money, due: Money, amount: Money }

// An entry that takes a cost and its depreciation off the books. A negative gain is a loss. If the
// cost or the terms change after the removal, another entry holds the differences.
pub data Disposal {
  cause: Cause,
  month: YearMonth,
  cost: Money,
  depreciation: Money,
  proceeds: Amount,
  gain: Money,
}

// A charge that's still to be posted, and the book value after it.
pub data Row { month: YearMonth, charge: Amount, book_value: Money }
