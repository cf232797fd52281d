# Notes

## Open questions about the spec
None.

## Rules that must always hold
1. A changed estimate never alters earlier periods.
2. Depreciation never takes a component below its salvage value. The only exception is an error that's
   caught up past a later salvage estimate.
3. A finished schedule uses up the depreciable cost to the cent, unless the book value is under a
   salvage estimate.
4. A removed component stops depreciating, in its schedule and in its catch-ups, while the rest of
   the asset continues.
5. After a catch-up, the books stand where they would have if the error had never been made, except
   that an immaterial one stops at the salvage value.
6. Nothing is booked twice, or into a closed month.
7. Closing in steps, each from the last one's book, gives the same journal as closing at once.
   Nothing is lost.
8. Every entry balances, and the journal moves each component's cost and depreciation by just what
   its revision says.
9. Merging never changes what a component's postings add up to.
10. With merging on, a component's list of postings stays short, however many months are closed.
11. After a correction or a late sale, this year's profit and retained earnings stand as if the book
    had been right from the first, but for immaterial amounts.
12. An estimate never overrides a figure from a later-dated one.

## Other rules

### Charges
- Periods are whole months. The start month is charged in full, and the month of a removal isn't.
- A month's charge is a share of what's left, rounded half up, so straight-line charges can differ by
  a cent. A month with no charge has no row.
- Declining balance takes 150% or 200% of one over the whole life in months. It switches to straight
  line once that's more.
- Sum of the years' digits counts years back from the end of the life, so a part year comes first.
- If a new life is already over, what's left is charged in the event's month.
- If a new salvage estimate is above the book value, the charges stop, and the book value stays where
  it is, as in IAS 16. A later correction or credit can leave it under that value too.

### Events
- An event takes effect before its month's charge. One that's dated in a closed month is booked in
  the open month, and one that's dated later is booked then, as a forecast.
- Events go by the month that they're booked in, then by their own month, then by their place in the
  list. So the correction that's booked last stands, whatever its date, and so does the last of several
  estimates with one date.
- A figure that's already outdated when it's booked has no effect, and isn't checked, though its
  estimate still gets a decision. What a book was charged by such a figure is a difference in its
  postings.
- Credits are judged by the policy that's supplied now, with its window counted from the corrected
  start. So correcting a start can turn an earlier credit into an error, or the other way, and the
  correction's catch-up includes that. Changing the rule shows up as a difference in the postings.
- A credit for the future takes back the part that's more than what's left to depreciate.

### Catch-ups
- In a revision, a catch-up is one amount. Only the journal splits it by year.
- What was due is worked out with corrected terms, but with each estimate only from the month that it
  was booked in. A correction doesn't override a later estimate.
- Materiality is weighed against a component's whole difference between due and charged, so small
  errors add up. What isn't caught up is reported in each run until it's gone.
- An error of any size is caught up if the component is removed, its life is over, or the book value
  as charged is under the salvage value or above the cost. That includes a small overcharge that a new
  salvage value would leave under it, which is taken back first, under the old terms, and reported
  against the posted charges.
- Only a material error, or any error at a removal, is caught up past a salvage estimate, and then in
  full. Any other undercharge is made up only as far as the salvage value.

### Removals
- A removal first catches up any difference, such as charges that were posted after it, and then
  works out the gain. A later correction or credit gives another disposal entry with the differences.
- A removal that's reported late is decided first, and any difference in the posted charges is put
  down to it, even a month that was missed. The events that are dated before it are then caught up,
  however small, for what they change up to the removal. The write-off comes after them, and is of the
  cost that they and any earlier credits leave.
- A replacement may start before the removal that brings it in. It's charged from its own start,
  beside the old component, and closed months are caught up even if the removal is only a forecast. It
  can have events only after that removal.

### Refusals
- The whole book is refused for an id that's unknown or used twice, credits above the cost, a posting
  or a `booked_in` in a month that isn't closed, a `booked_in` before its event, a start that's
  corrected to after the removal, an estimate or a removal after a removal, or a life that runs past
  the calendar. The command also refuses a field that it doesn't know.
- A book is refused if the salvage value is above the cost, in the corrected terms by themselves or
  with the credits and the latest estimates. So even a full refund after a removal is refused, until
  the salvage value is corrected. But the cost may be under a salvage value that an estimate has since
  replaced, and nothing is then due for the months that had that value. A corrected cost still can't
  be under the first salvage value, unless that's corrected with it.
- A close is refused if one of its postings, or a component's running total of them, would be more
  than the largest amount, since the next book couldn't be used. That's so with merging on too.
- The calendar's last month can be closed, though the next book then has no open month to revise.

### The journal
- Entries go by month, then by the revision's order of components, then as the revision books them,
  with a cost before its catch-up, and the charge last. An entry's debits come before its credits.
- A replacement's cost is an entry of the replacement, for the removal that brings it in. It's the
  first of that month's, and is the cost as first recorded.

### Earlier years
- A material catch-up has an earlier part, unless it's what a credit for the future takes back, which
  counts for the same year as the credit. A correction, a credit that's an error or a late removal also
  has one if it materially changes what was due before this year, even if its catch-up is immaterial or
  nil. Here 0 is never material.
- The earlier part is what was due before this year, as known at that catch-up, less what's been
  charged for that time. If it goes to retained earnings, it has its own posting in the next book,
  marked `earlier_years`.
- If a removal is dated before this year, its gain, loss or adjustment belongs to earlier years, but
  for what comes from this year's credits for the future. The earlier part is weighed by itself, even
  when the two cancel. So the journal can have a disposal where the revision has none.

### Hidden totals
- A component started before this year if it was first recorded so, or if any correction that's marked
  as booked says so, even one that's been undone. One with no postings hides nothing.
- A close never makes postings look as if they hide a total. If a first posting or a corrected start
  would, it puts a marked posting of 0 first, in the first posting's month. If they looked so already,
  it adds none.

### Merging
- Totals "will do" if every later close gives the same journal, or the same refusal, as it would
  without merging (rule 7). The years that count as earlier are those before the next open month's,
  and their total comes first. It's marked `earlier_years` just if it's dated in this year.
- If one of the two totals is 0, it's merged into the other. But a 0 for earlier years stays if the
  component started before this year, going by the next book, since it shows that nothing is hidden.
  So closing in steps can date a total later than closing at once does, though the amounts agree.
- A total that's more than the largest amount is written in as few parts as will hold it.
- The next book leaves `merge_postings` out if it's false. A null is refused.
