// Why the months that an account has scheduled stay right as it moves on.
part of account

proof fn later_catch_up_keeps_rows(ledger: Ledger, entry: CatchUp) {
  require ledger.rows_are_right()
  require every row in ledger.schedule { period_of(row.month) < period_of(entry.month) }
  claim Ledger { ..ledger, catch_ups: ledger.catch_ups + [entry] }.rows_are_right()
}

proof fn later_event_keeps_charges(ledger: Ledger, event: Event, open: Int, now: Int) {
  spec after = Ledger { ..ledger, events: ledger.events + [event] }

  require ledger.charges_are_right(open, now)
  require now == open or not event.is_known_in(now - 1)

  claim after.charges_are_right(open, now)
}

// Nothing in the ledger is later than the start of `period`.
spec fn is_at(ledger: Ledger, period: Int) -> Bool {
  ledger.events.all(event => event.is_known_in(period))
    and ledger.catch_ups.all(entry => period_of(entry.month) <= period)
    and ledger.schedule.all(row => period_of(row.month) < period)
}

spec fn latest_terms(ledger: Ledger) -> Terms { promises.terms_after(ledger.first, ledger.events) }

spec fn latest_value(ledger: Ledger) -> Money {
  latest_terms(ledger).cost
    - ledger.posted
    - ledger.catch_ups.sum(entry => entry.amount)
    - ledger.schedule.sum(row => row.charge)
}

spec fn next_charge(ledger: Ledger, period: Int) -> Money {
  if ledger.events.any(event => event.change is :removal(_)) { return 0 }
  latest_terms(ledger).charge_due(period, latest_value(ledger))
}

proof fn all_counts(ledger: Ledger, period: Int) {
  require is_at(ledger, period)
  claim ledger.terms_in(period) == latest_terms(ledger)
  claim ledger.caught_up_by(period) == ledger.catch_ups.sum(entry => entry.amount)
  claim ledger.charged_before(period) == ledger.schedule.sum(row => row.charge)
}

proof fn next_row_is_right(ledger: Ledger, row: Row) {
  require ledger.rows_are_right(), is_at(ledger, period_of(row.month))
  require latest_terms(ledger).salvage <= row.book_value == latest_value(ledger) - row.charge
  claim Ledger { ..ledger, schedule: ledger.schedule + [row] }.rows_are_right()
}

proof fn next_charge_is_right(ledger: Ledger, row: Row, open: Int) {
  spec now = period_of(row.month)
  spec after = Ledger { ..ledger, schedule: ledger.schedule + [row] }

  require ledger.charges_are_right(open, now), is_at(ledger, now)
  require row.charge == next_charge(ledger, now)

  claim after.charges_are_right(open, now + 1)
  all_counts(ledger, now)
}

proof fn idle_months_are_right(ledger: Ledger, open: Int, now: Int, until: Int) {
  require ledger.charges_are_right(open, now), is_at(ledger, now)
  require every period in now..until { next_charge(ledger, period) == 0 }
  claim ledger.charges_are_right(open, until)
  prove every period in now..until { ledger.is_charged_rightly(period) } by {
    all_counts(ledger, period)
  }
}

proof fn later_row_keeps_catch_ups(ledger: Ledger, row: Row) {
  require ledger.catch_ups_add_up(), is_at(ledger, period_of(row.month))
  claim Ledger { ..ledger, schedule: ledger.schedule + [row] }.catch_ups_add_up()
}
