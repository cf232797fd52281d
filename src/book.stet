// What a bookkeeper supplies.
import json { Json }
import time { YearMonth }
import ./money { SignedAmount }
import ./policy { Policy }
import ./terms { Terms }

pub data Book {
  closed_through: YearMonth,  // The last month whose charges are posted.
  policy: Policy,
  assets: List<Asset>,
}

pub Book is Json

pub data Asset { id: Text, components: List<Component> }

pub data Component {
  id: Text,
  terms: Terms,  // As they were first recorded.
  posted: List<Posting> = [],
}

// Depreciation that's in the ledger. A month may have several postings, and one posting may bring
// forward the total of many months.
pub data Posting { month: YearMonth, amount: SignedAmount }
