// What the library returns.
import json { Json }
import time { YearMonth }
import ./money { Amount, Money }
import ./terms { Terms }

pub data Revision {
  open_month: YearMonth,  // The first month in which anything can be booked.
  components: List<Reworked>,
}

pub Revision is Json

pub data Reworked {
  asset: Text,
  component: Text,
  posted: Money,  // The total that was in the ledger already.
  schedule: List<Row>,
  terms: Terms,             // As they stand at the end of the schedule.
  final_book_value: Money,  // The cost, less all depreciation.
}

// A charge that's still to be posted, and the book value after it.
pub data Row { month: YearMonth, charge: Amount, book_value: Money }
