// What the library returns.
import json { Json }
import time { YearMonth }
import ./money { Amount, Money }
import ./policy { Reason, Treatment }
import ./terms { Terms }

pub data Revision {
  open_month: YearMonth,  // The first month in which anything can be booked.
  components: List<Reworked>,
}

pub Revision is Json

pub data Reworked {
  asset: Text,
  component: Text,
  posted: Money,  // The total that was in the ledger already.
  decisions: List<Decision>,
  catch_ups: List<CatchUp>,
  disposals: List<Disposal>,
  schedule: List<Row>,
  removed: YearMonth?,
  terms: Terms,             // As they stand at the end of the schedule.
  final_book_value: Money,  // The cost, less all depreciation. A removal writes it off.
}

// What a decision or an entry is about.
pub type Cause = posted_charges | event(Text)

pub data Decision { cause: Cause, month: YearMonth, treatment: Treatment, reason: Reason }

// An entry that brings the depreciation charged before `month` to what was due. A negative amount
// takes charges back.
pub data CatchUp { cause: Cause, month: YearMonth, charged: Money, due: Money, amount: Money }

// An entry that takes a cost and its depreciation off the books. A negative gain is a loss. If the
// cost or the terms change after the removal, another entry holds the differences.
pub data Disposal {
  cause: Cause,
  month: YearMonth,
  cost: Money,
  depreciation: Money,
  proceeds: Amount,
  gain: Money,
}

// A charge that's still to be posted, and the book value after it.
pub data Row { month: YearMonth, charge: Amount, book_value: Money }
