# Revised asset depreciation

Depreciation spreads an asset's cost over its working life, and the first figures rarely hold. A cost
is corrected, a supplier gives a credit, a life is estimated again, or a roof is replaced. This library
works out what a bookkeeper should book for each of those, and keeps errors in the past apart from
changed expectations about the future. A small command drives it.

You give it a *book*, which lists your assets, the charges that you've posted, your policy and any
events. Its main job is to *close* months, which gives their journal and the book for the next run. It
can also *revise* a book, which reports each component's catch-ups, gains or losses and new schedule.

## Closing a month

**1. Write the book.** In [examples/van.json](examples/van.json), a van that cost 12,000 is depreciated
over 24 months. The year 2026 is closed, with 6,000 posted.

```json
{
  "closed_through": "2026-12",
  "policy": {"materiality": 100, "supplier_credits": "future_only", "year_starts": 1},
  "assets": [{"id": "van", "components": [{
    "id": "body",
    "terms": {"cost": 12000, "start": "2026-01", "life_months": 24, "method": "straight_line"},
    "posted": [{"month": "2026-12", "amount": 6000}]
  }]}]
}
```

**2. Print January's journal,** and post it to your ledger.

```sh
stet build
tmp/main examples/van.json --close 2027-01
```

```text
The journal is for 2027-01 to 2027-01.

2027-01

  Component  Entry   For  Account                    Debit  Credit
  van/body   charge       expense                   500.00
                          accumulated depreciation          500.00

  Total                      Debit  Credit
  accumulated depreciation          500.00
  expense                   500.00
```

**3. Save the next book.** The command changes no file, so you choose where that goes.

```sh
tmp/main examples/van.json --close 2027-01 --format book > tmp/next.json
```

It has January closed, and January's charge among its postings.

```json
{
  "closed_through": "2027-01",
  "policy": {
    "materiality": 100.00,
    "supplier_credits": "future_only",
    "year_starts": 1
  },
  "assets": [
    {
      "id": "van",
      "components": [
        {
          "id": "body",
          "terms": {
            "cost": 12000.00,
            "salvage": 0.00,
            "start": "2026-01",
            "life_months": 24,
            "method": "straight_line"
          },
          "posted": [
            {
              "month": "2026-12",
              "amount": 6000.00,
              "earlier_years": false
            },
            {
              "month": "2027-01",
              "amount": 500.00,
              "earlier_years": false
            }
          ]
        }
      ]
    }
  ],
  "events": []
}
```

**4. Add what happens next.** In February, an invoice shows that the van really cost 14,400. Leave the
terms alone, and replace `"events": []` in tmp/next.json with this:

```json
"events": [
  {"id": "invoice", "asset": "van", "component": "body", "month": "2027-02",
   "change": {"type": "correction", "cost": 14400}}
]
```

Then close February from that book.

```sh
tmp/main tmp/next.json --close 2027-02
```

```text
The journal is for 2027-02 to 2027-02.

2027-02

  Component  Entry     For      Account                      Debit    Credit
  van/body   cost      invoice  cost                      2,400.00
                                clearing                            2,400.00
  van/body   catch-up  invoice  retained earnings         1,200.00
                                expense                     100.00
                                accumulated depreciation            1,300.00
  van/body   charge             expense                     600.00
                                accumulated depreciation              600.00

  Total                        Debit    Credit
  cost                      2,400.00
  accumulated depreciation            1,900.00
  expense                     700.00
  retained earnings         1,200.00
  clearing                            2,400.00
```

Each month should have been charged 600 and not 500, so 13 months are caught up. The 1,200 for 2026
goes to retained earnings, and January's 100 is this year's expense.

## Other ways to run it

Without `--close`, the command revises the book and prints a report.

```sh
tmp/main examples/depot.json                   # the report, with schedules by year
tmp/main examples/depot.json --format monthly  # the same, month by month
tmp/main - --format json < examples/depot.json
tmp/main examples/depot.json --close 2027-04 --format json
```

[examples/depot.json](examples/depot.json) has a credit, a longer life and a replaced roof.
[examples/depot.txt](examples/depot.txt) is its report, and
[examples/depot-journal.txt](examples/depot-journal.txt) is its journal through 2027-04.

The command exits with 1 if the book or the close is refused, with 2 for a wrong option or a file that
can't be read, and with 3 if output was lost.

To use the library, build a `Book` (src/book.stet) as records or read it from JSON. `revise(book)` in
src/depreciation.stet returns a `Revision`, and `close(book, month)` in src/closing.stet returns the
`journal` and the `next_book`. Both can fail with a `Refusal`, which names what's at fault.

```stet
import json
import ./book { Book }
import ./depreciation

fn print_catch_ups(source: Str) {
  revision = depreciation.revise(json.decode_strict<Book>(source))
  for reworked in revision.components {
    for entry in reworked.catch_ups { Console.print("{reworked.component}: {entry.amount}") }
  }
}
```

## What a book holds

Months are written `2027-01`, and amounts are exact to the cent.

- **`closed_through`** is the last month whose charges are posted. The next is the *open month*.
- **`policy.materiality`** is the size at which an error is *material*. One that misstates depreciation
  by this much or more is caught up at once, and a smaller one is spread over the remaining life.
- **`policy.supplier_credits`** is `"correct_history"`, `"future_only"`, or
  `{"correct_within_months": 12}`, which treats a credit as an error if it's dated before the end of
  the component's twelfth month.
- **`policy.year_starts`** is the month, from 1 to 12, that begins the financial year. Only closing
  uses it, and without it nothing goes to retained earnings.
- **`policy.merge_postings`** is `true` to keep the next book short. It's `false` if left out, and only
  closing uses it.
- **`assets`** have an `id` and `components`. A component has an `id`, its `terms` as they were first
  recorded, and the depreciation that's `posted`, month by month or as totals. **Split a total at the
  year's start,** since a posting counts for the year of its month. One that's marked
  `"earlier_years": true` counts for the years before.
- **`terms`** are `cost`, `salvage` (0 if left out), `start`, `life_months` and `method`, which is
  `straight_line`, `sum_of_years_digits`, `declining_150` or `double_declining`.
- **`events`** have an `id`, an `asset`, a `component`, the `month` when they happen, and a `change`
  with one of these types.

| `type` | Fields | What it does |
|-|-|-|
| `estimate` | any of `life_months` (the whole life), `salvage`, `method` | It affects only the future, whatever the policy. |
| `correction` | any of the terms, as they should first have been | It's an error, and is weighed by materiality. |
| `supplier_credit` | `amount` | It lowers the cost, as an error or for the future, by the policy. |
| `removal` | `proceeds` (0 if left out), and an optional `replacement` component | It stops the charges, and gives a gain or a loss. |

For each of life, salvage value and method, the latest-dated estimate that gives it stands, whichever
was booked first. So an old estimate that's reported late changes only what no newer one gave.

Posted charges are always checked against those that were due, and a difference is an error too.

## What a close gives

A close runs from the open month through the month that you name, which can't be closed already. Each
entry of its journal has a `month`, an `asset`, a `component`, a `kind`, any `event`, and `lines`. A
line has an `account`, and a positive `debit` or `credit`. A negative amount swaps the sides below.

| `kind` | Debits | Credits |
|-|-|-|
| `cost`, for a correction, a supplier credit or a replacement | `cost` | `clearing` |
| `catch_up` or `charge` | `expense` | `accumulated_depreciation` |
| `disposal`, or its later adjustment | `accumulated_depreciation`, proceeds to `clearing`, and a loss to `gain_or_loss` | `cost` |

**Earlier years.** With `year_starts`, `retained_earnings` takes the part of a catch-up, a gain or a
loss that belongs to earlier years, if that part is material. The rest stays in this year's profit. So
an error that the revision calls immaterial can still move money between years in the journal. A credit
for the future counts for the year that it's booked in, whatever its date.

**Hidden totals.** If a component started before this year but all its postings count for this year,
one of them may be a total that spans two years. A close that has to split its catch-up by year is then
refused. Split the total, or post 0 for an earlier year if nothing was charged then.

**The next book** has `closed_through` moved on, the journal's charges and catch-ups in `posted`, and
a `booked_in` on each event that's been booked. Later events stay forecasts. Add new events to it, and
leave the terms and the old events alone.

**Merging.** With `"merge_postings": true`, the next book has each component's postings, old and new,
merged into as few totals as will do. Each is dated in the latest month that it replaces. Without
`year_starts` that's one total, and with it there can be two until the year is closed: one for earlier
years and one for this year. The journal is the same either way, and the next book keeps the setting.

[NOTES.md](NOTES.md) has the finer rules.

## Limits

These come from what the program can express:
- Amounts go up to 10^15, and the calendar ends with the year 9999.
- Part of a component can't be removed, and an improvement has to be a new component.
- Declining balance compounds monthly, so a ledger on the yearly rule shows a difference.
- No event corrects a sale's proceeds or lowers a credit, and an edit to a booked event isn't noticed
  as such.
- A sale that's dated before the recorded start is refused, unless the start's correction comes before
  it.

These mistakes give a wrong answer, with no warning:
- Any posting for an earlier year lets a total that spans two years through.
- A removal's write-off mustn't be listed as a posting, or its depreciation is charged again.
- A corrected cost is the cost before credits, and not the one that the report shows. If you give that
  one, the credits come off twice.
- If you keep a book by hand, an event without its `booked_in` is taken as new, and is booked again.
- After merging, the journals are the only record of each month's charge, so keep them. If you then add
  or change `year_starts`, you have to split the totals at the new year's start, from the journals.

These answers may surprise you:
- An error's catch-up may pass a later salvage estimate, since those months were due under the old
  value.
- A booked removal's gain is taken to have been right, so a difference in its postings is only caught
  up. If the write-off was wrong too, as after a change to the rule for credits, you have to adjust the
  gain by hand.
- Each event's change to earlier years is weighed by itself. So several immaterial ones can together
  leave more than the materiality in the wrong year.

## What's proved, and what's only tested

What's *proved* is checked by the compiler for every book. What's *tested* is tried on examples and on
generated books, often against a slow model of the rules. `stet prove` runs the proofs, and
`stet test --scripts` runs the tests.

In short, it's proved that a revision accounts for every cent of the cost, that each scheduled charge
follows its method, and that every journal entry balances. **The size of a catch-up, the year that an
amount lands in, and when a book is refused are only tested.** The proofs take each catch-up's size as
it comes, and the book values, charges and gains after it rest on that. They also share the code's
numbering of months. Arithmetic is checked for overflow at run time.

### Proved of every revision
src/promises.stet spells most of these out.

- **Nothing is lost.** Every component and replacement is there exactly once, and there are no others.
  Its posted total is the book's. That, its catch-ups, its scheduled charges and its final book value
  add up to its cost.
- **The terms follow the events.** A component ends with the terms that its own events give it. There,
  and in each open month, the latest-dated estimate of each figure stands, of those booked by then. Its
  terms as corrected have a salvage value of no more than the cost, and end by the year 9999.
- **Each charge follows the method.** From the open month on, each month is charged what the method
  gives, to the cent, for the book value and the terms that hold then. No month is skipped, and a later
  estimate has no say in those terms.
- **A schedule stops at the salvage value.** Each row shows that month's cost less all depreciation so
  far, and that's never under that month's salvage value. Unless a component is removed, nothing is
  left to depreciate at the end. If it has no salvage estimate, it ends exactly on its salvage value,
  or at or above that if it's removed.
- **A removal stops just its own component.** No charge is scheduled for it in or after that month, and
  a component that isn't removed has no disposal.
- **A new removal writes everything off.** It has a disposal in the month that it's booked in. With any
  adjustments in the same revision, that takes off all the cost and depreciation, and the gain is the
  proceeds less the final book value.
- **Every new event has a decision,** and an estimate's is for the future only. A catch-up starts from
  the total that's been charged before it, and always comes with a decision to correct history.
- **The past is left alone.** No charge, catch-up or disposal is dated in a closed month. No catch-up
  or disposal is put down to an estimate, or to an event that's marked as booked.

### Proved of every close
- It refuses a month that's closed already.
- Every entry has lines, its debits equal its credits, and it's dated in a month that's being closed.
- With merging on, each component and replacement in the next book has at most one posting, or two
  with `year_starts`. There are more only if this year's total, or the earlier years', is over 10^15.

### Proved of one inner step, and only tested of a whole revision or close

| This is proved of the step | This, which it relies on, is only tested |
|-|-|
| In total, a component's entries move its cost and its accumulated depreciation by just what its revision says of the months that are closed. Its postings grow by those charges and catch-ups. | Finding a replacement's cost, and gathering the components into the journal and the next book |
| Merging keeps what the postings add up to, in all and for earlier years. It leaves none just if there were none, and doesn't change whether they may hide a total. | Finding the year's start, and the component's earliest start |
| If the remaining life can absorb an error, the error corrects history just when it's material. | Whether the life can absorb it |
| An estimate never adds depreciation for past months. Only a new salvage value can take some back, and then just to what was due without that estimate. | Working out what was due |
| No catch-up charges past the salvage value, unless it's material or the component is removed. | |

### Only tested
- **Catch-ups.** The slow model checks when there's one and its size, which credits are errors, and
  which estimates count for closed months. After a catch-up, a book has the schedule and the total gain
  of one that was right from the first, but for an immaterial amount past a salvage estimate. A posted
  revision isn't booked again.
- **Estimates.** Adding one changes no earlier entry. A schedule ends on a new salvage value, if the
  book value was at least that.
- **Removals.** No catch-up charges a month from the removal on, however late that's reported. A late
  removal answers for what was posted, and each other event only for what it changes. Adjusting a
  removal that an earlier run booked is only tested too.
- **Several components.** Each comes out as it would by itself.
- **The journal.** The slow model checks the order of one component's entries and their accounts, also
  when events are reported late. Closing in steps gives the same journal as closing at once, and with
  merging off, the same book. A book that's closed to its end has nothing left to book.
- **Earlier years.** After a correction or a late sale, this year's expense, gain or loss and retained
  earnings are those of a book that was right from the first, but for immaterial amounts. With one
  total in place of its postings, a book has the same journal or is refused. `year_starts` changes no
  revision, and nothing goes to retained earnings without it.
- **Merging.** It changes no revision, journal or refusal, then or later, and nothing else in the book.
  The slow model checks the totals' dates and marks, and that fewer wouldn't do.
- **Refusals.** The slow model checks which figures and events are refused, and when postings may hide
  a total. A close gives a book that can be revised, and refuses a book that can't be.

Only examples cover the other refusals, such as those for ids, the reasons that decisions give, the
JSON and the reports.
