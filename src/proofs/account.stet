// Why the months that an account has scheduled stay right as it moves on.
part of account

proof fn later_event_keeps_rows(ledger: Ledger, event: Event) {
  require ledger.rows_are_right()
  require every row in ledger.schedule { not event.is_known_in(period_of(row.month)) }
  claim Ledger { ..ledger, events: ledger.events + [event] }.rows_are_right()
}

proof fn later_catch_up_keeps_rows(ledger: Ledger, entry: CatchUp) {
  require ledger.rows_are_right()
  require every row in ledger.schedule { period_of(row.month) < period_of(entry.month) }
  claim Ledger { ..ledger, catch_ups: ledger.catch_ups + [entry] }.rows_are_right()
}

proof fn next_row_is_right(ledger: Ledger, row: Row) {
  spec terms = promises.terms_after(ledger.first, ledger.events)
  spec depreciation = ledger.posted
    + ledger.catch_ups.sum(entry => entry.amount)
    + ledger.schedule.sum(each => each.charge)

  require ledger.rows_are_right()
  require every event in ledger.events { event.is_known_in(period_of(row.month)) }
  require every entry in ledger.catch_ups { period_of(entry.month) <= period_of(row.month) }
  require terms.salvage <= row.book_value == terms.cost - depreciation - row.charge

  claim Ledger { ..ledger, schedule: ledger.schedule + [row] }.rows_are_right()
}
