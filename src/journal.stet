// The ledger entries that close some months.
import json { Json }
import time { YearMonth }
import ./calendar { period_of }
import ./money { Money }

pub data Journal { from: YearMonth, through: YearMonth, entries: List<Entry> }

pub Journal is Json

pub data Entry {
  month: YearMonth,
  asset: Text,
  component: Text,
  kind: Kind,
  event: Text?,  // A charge has none, and nor has a catch-up of the posted charges.
  lines: List<Line>,
}

// It isn't empty, and its debits equal its credits.
pub spec fn Entry.balances(self) -> Bool {
  not @lines.is_empty()
    and @lines.sum(line => Money(line.debit else 0))
      == @lines.sum(line => Money(line.credit else 0))
}

pub spec fn Entry.is_dated(self, open: Int, through: YearMonth) -> Bool {
  open <= period_of(@month) <= period_of(through)
}

pub type Kind = cost | catch_up | disposal | charge

pub type LedgerAccount =
  | cost
  | accumulated_depreciation
  | expense
  | gain_or_loss
  | retained_earnings
  | clearing

pub type Positive = Money where it > 0

pub data Line { account: LedgerAccount, debit: Positive? = none, credit: Positive? = none }
  where (debit is none) != (credit is none)

// The debit, or the credit as a negative amount.
pub fn Line.amount(self) -> Money { Money(@debit else 0) - Money(@credit else 0) }

spec fn net_debit(lines: [Line], account: LedgerAccount) -> Money {
  lines.sum(line => if line.account == account {
    Money(line.debit else 0) - Money(line.credit else 0)
  } else {
    Money(0)
  })
}

// What the entries debit to an account, less what they credit.
pub spec fn debited(entries: [Entry], account: LedgerAccount) -> Money {
  entries.sum(entry => net_debit(entry.lines, account))
}

// Positive amounts are debits, and come first. Negative ones are credits, and zeros are left out.
pub fn lines(amounts: [(LedgerAccount, Money)]) -> List<Line> {
  claim result.sum(line => Money(line.debit else 0)) - result.sum(line => Money(line.credit else 0))
    == amounts.sum(each => each.1)
  claim every account: LedgerAccount {
    net_debit(result, account)
      == amounts.sum(each => if each.0 == account { each.1 } else { Money(0) })
  }

  var debits = List<Line>(), credits = List<Line>()
  for (account, amount) in amounts {
    if amount > 0 { debits.push(Line { account, debit: amount }) }
    if amount < 0 { credits.push(Line { account, credit: -amount }) }
  }

  debits + credits
}
