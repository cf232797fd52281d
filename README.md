# Revised asset depreciation

A library that reworks depreciation after cost corrections, supplier credits, new estimates and
replaced components, with a small command that drives it. You give it a *book*: assets, their posted
charges, a policy and events. For each component, it says whether each event corrects history or
affects only the future, and returns catch-up entries, gains or losses on disposal and a new schedule.
It can also *close* months, which gives their journal and the book for the next run.

## The command

    stet build
    tmp/main examples/depot.json                   # a report, with schedules by year
    tmp/main examples/depot.json --format monthly  # the same, month by month
    tmp/main - --format json < examples/depot.json
    tmp/main examples/depot.json --close 2027-04   # the journal, with totals for each month
    tmp/main examples/depot.json --close 2027-04 --format json
    tmp/main examples/depot.json --close 2027-04 --format book > next.json

[examples/depot.txt](examples/depot.txt) is the report for [examples/depot.json](examples/depot.json),
and [examples/depot-journal.txt](examples/depot-journal.txt) is its journal through 2027-04.
The command changes no file. It exits with 1 if the book or the close is refused, with 2 for a wrong
option or a file that can't be read, and with 3 if output was lost.

## The library

`revise` in src/depreciation.stet takes a `Book` (src/book.stet) and returns a `Revision`
(src/revision.stet), or fails with a `Refusal` that names the event or component at fault. Build the
book as records, or read it from JSON:

    import json
    import ./book { Book }
    import ./depreciation

    fn print_catch_ups(source: Str) {
      revision = depreciation.revise(json.decode_strict<Book>(source))
      for reworked in revision.components {
        for entry in reworked.catch_ups { Console.print("{reworked.component}: {entry.amount}") }
      }
    }

`close(book, month)` in src/closing.stet returns a `Closing`, which has the `journal`
(src/journal.stet) and the `next_book`. It fails with a `Refusal` too.

## A book

Months are written `2027-01`. Amounts are exact to the cent, and go up to 10^15.

- **`closed_through`** is the last month whose charges are posted. The next is the *open month*.
- **`policy.materiality`**: an error that misstates depreciation by this much or more is caught up at
  once. A smaller one is spread over the remaining life.
- **`policy.supplier_credits`** is `"correct_history"`, `"future_only"`, or
  `{"correct_within_months": 12}`, which treats a credit as an error if it's dated before the end of
  the component's twelfth month.
- **`policy.year_starts`** is the month, from 1 to 12, that begins the financial year. Only closing
  uses it, and without it nothing goes to retained earnings.
- **`policy.merge_postings`** is `true` to keep the next book short, as described under Closing. It's
  `false` if left out. Revising takes no notice of it.
- **`assets`** have an `id` and `components`. A component has an `id`, its `terms` as they were first
  recorded, and the depreciation that's `posted`, month by month or as totals. **Split a total at the
  year's start,** since a posting counts for the year of its month. One that's marked
  `"earlier_years": true` counts for the years before.
- **`terms`** are `cost`, `salvage` (0 if left out), `start`, `life_months` and `method`, which is
  `straight_line`, `sum_of_years_digits`, `declining_150` or `double_declining`.
- **`events`** have an `id`, an `asset`, a `component`, the `month` when they happen, and a `change`:

| `type` | Fields | What it does |
|-|-|-|
| `estimate` | any of `life_months` (the whole life), `salvage`, `method` | Affects only the future. |
| `correction` | any of the terms, as they should first have been | Is an error, weighed by materiality. |
| `supplier_credit` | `amount` | Lowers the cost, as an error or for the future, by the policy. |
| `removal` | `proceeds` (0 if left out), and an optional `replacement` component | Stops the charges, and gives a gain or a loss. |

For each of life, salvage value and method, the latest-dated estimate that gives it stands, whichever
was booked first. So an old estimate that's reported late changes only what no newer one gave.

Posted charges are always checked against those that were due, and a difference is an error too.

An error's catch-up may pass a later salvage estimate, since those months were due under the old
value. And a booked removal's gain is taken to have been right: a difference that's found in its
postings is caught up, but doesn't change the gain.

## Closing

A close runs from the open month through the month that you name, which can't be closed already. Each
entry of its journal has a `month`, an `asset`, a `component`, a `kind`, any `event`, and `lines`. A
line has an `account`, and a positive `debit` or `credit`. A negative amount swaps the sides below.

| `kind` | Debits | Credits |
|-|-|-|
| `cost`, for a correction, a supplier credit or a replacement | `cost` | `clearing` |
| `catch_up` or `charge` | `expense` | `accumulated_depreciation` |
| `disposal`, or its later adjustment | `accumulated_depreciation`, proceeds to `clearing`, and a loss to `gain_or_loss` | `cost` |

With `year_starts`, `retained_earnings` takes what belongs to earlier years, if that's material.

A catch-up has a part for those years if it's material itself, or if its correction, credit or late
removal materially changes what was due in them. Expense takes the rest. So **an error that the
revision calls immaterial can still move money between years in the journal.** Its `catch_up` entry
moves accumulated depreciation only by what the revision says, which may be nothing.

A credit for the future counts for the year that it's booked in, whatever its date. So if a removal is
dated before this year, the part of a gain, loss or adjustment that comes from this year's credits for
the future stays in `gain_or_loss`. The rest belongs to earlier years, and is weighed by itself. When an
error only moves money between those parts, the journal has a `disposal` though the revision has none.

If a catch-up needs an earlier part, and the component started before this year but all its postings
count for this year, the close is refused. That goes by its start as first recorded, and by any
correction that's marked as booked. Split the total, or post 0 for an earlier year if nothing was
charged then. A close adds that 0 to the next book itself, where it knows that nothing was.

**The next book** has `closed_through` moved on, the journal's charges and catch-ups in `posted`, and
a `booked_in` on each event that's been booked. Later events stay forecasts. Add new events to it, and
leave the terms and the old events alone. If you keep a book by hand instead, an event without its
`booked_in` is taken as new, and is booked again.

**With `"merge_postings": true`** in the policy, the next book has each component's postings, old and
new, merged into as few totals as will do. Each is dated in the latest month that it replaces. The
journal is the same either way, and the next book keeps the setting. **The journals are then the only
record of each month's charge,** so keep them.

Without `year_starts`, that's one total. With it, there can be two until the year is closed: one for
earlier years and one for this year, which a later catch-up needs to tell apart. So if you add or
change `year_starts` after merging, split the totals at the new year's start, from the journals.

[NOTES.md](NOTES.md) has the finer rules.

## What's proved, and what's tested

These are proved for every revision that `revise` returns, against the book that it was given. The
claims are on `revise`, and src/promises.stet spells most of them out.
- Every component and replacement is there exactly once, and there are no others.
- A component ends with the terms that its own events give it. Its posted total is the book's, and
  that, its catch-ups, its scheduled charges and its final book value add up to its cost.
- In the terms that it ends with, and in each open month's, the latest-dated estimate of each figure
  stands, of those booked by then. That what was due for closed months follows this is only tested.
- Its terms as corrected have a salvage value of no more than the cost, and end by the year 9999.
- From the open month on, each month is charged what the method gives, to the cent, for the book value
  and the terms that hold then. No month is skipped, and a later estimate has no say in those terms.
- Each row shows that month's cost less all depreciation so far, and that's never under the salvage
  value that holds in that month.
- Unless a component is removed, its schedule leaves nothing to depreciate. If it has no salvage
  estimate, it ends exactly on its salvage value, or at or above that if it's removed.
- No charge is scheduled in or after the month of a component's removal, and another component's
  removal doesn't stop its charges.
- A new removal has a disposal in the month that it's booked in. With any adjustments in the same
  revision, that writes off all the cost and depreciation, and the gain is the proceeds less the final
  book value. Adjusting a removal that an earlier run booked is only tested.
- A component that isn't removed has no disposal.
- Every new event has a decision, and an estimate's is for the future only. No catch-up or disposal is
  put down to an estimate, or to an event that's marked as booked.
- A catch-up starts from the total that's been charged before it, and always comes with a decision to
  correct history.
- No charge, catch-up or disposal is dated in a closed month.

**The proofs take each catch-up's size as it comes,** and the book values, charges and gains after it
rest on that. They also say nothing of when a book is refused, and they share the code's numbering of
months.

These are proved of `close`:
- It refuses a month that's closed already. When else it refuses is only tested.
- Every entry has lines, its debits equal its credits, and it's dated in a month that's being closed.
- With merging on, each component and replacement in the next book has at most one posting, or two
  with `year_starts`. There are more only if this year's total, or the earlier years', is over 10^15.

**Whether an amount goes to this year's profit or to retained earnings isn't proved.** It's tested,
as listed below.

These are proved of one inner step, and only tested of a whole revision or close:
- In total, a component's entries move its cost and its accumulated depreciation by just what its
  revision says of the months that are closed, and its postings grow by those charges and catch-ups.
  Finding a replacement's cost, and gathering the components into the journal and the next book, are
  only tested.
- Merging keeps what a component's postings add up to, both in all and for earlier years. It leaves a
  component with no postings just if it had none. Postings that need splitting at the year's start
  still do after merging, and no others do. Finding the year's start, and the component's earliest
  start, is only tested.
- If the remaining life can absorb an error, the error corrects history just when it's material.
  Whether the life can absorb it is only tested.
- An estimate never adds depreciation for past months. Only a new salvage value can take some back,
  and then just to what was due without that estimate. Working out what was due is only tested.
- No catch-up charges past the salvage value, unless it's material or the component is removed. Those
  two can, under a salvage estimate.

These are only tested, by examples and on generated books:
- When there's a catch-up, and its size. A slow model checks those, which credits are errors, which
  figures and events are refused, and where a component with a new salvage value ends.
- That after a catch-up, a book has the schedule and the total gain that it would have had if it were
  recorded rightly from the first. The schedule is the same even if an earlier run booked the other
  events. A catch-up that would pass a salvage estimate may stop short by an immaterial amount.
- That a schedule ends on a new salvage value, if the book value was at least that.
- That no catch-up charges a month from the removal on, however late that's reported.
- That a late removal answers for what was posted, and each other event only for what it changes.
- That adding an estimate changes no earlier entry, and so no earlier book value.
- That a posted revision isn't booked again.
- That among several assets, components and replacements, each comes out as it would by itself.
- That closing in steps gives the same journal and the same book as closing at once, and that a book
  which is closed to its end has nothing left to book. The books are compared with merging off.
- That merging at each close changes no revision, journal or refusal, then or later, and nothing else
  in the book. The slow model checks the totals' dates and marks, and that fewer wouldn't do.
- The order of a journal's entries, and their other accounts. The slow model checks those for one
  component, with what goes to retained earnings and when postings may hide a total. It also takes
  events that are reported late, between closes.
- That after a correction or a late sale, this year's expense, gain or loss and retained earnings are
  those of a book that was right from the first. Each event may leave an immaterial amount in the
  wrong year, so several together can leave more than the materiality.
- That with one total in place of its postings, a book has the same journal or is refused, even if its
  start was corrected.
- That `year_starts` changes no revision, and that nothing goes to retained earnings without it.
- That a close gives a book that can be revised, and refuses a book that can't be.

Only examples cover the other refusals, such as those for ids, the reasons that decisions give, the
JSON and the reports. Arithmetic is checked for overflow at run time.
