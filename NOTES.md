# Notes

## Open questions about the spec
- **What if a new salvage estimate is above the book value?** Two rules meet here. Ending on exactly
  the new depreciable cost would mean taking back earlier charges, which an estimate may never do.
  So the charges stop, and the book value stays where it is, under the new salvage value, as in
  IAS 16. A later correction or credit can leave it under that value too.
- **May a material error be caught up past a later salvage estimate?** The months before the estimate
  were due under the old salvage value, and to cap them would let the estimate alter earlier periods.
  So the error is caught up in full, as is any error at a removal, and the book value can fall under
  the estimate. The other way is to stop at the estimate, and leave a material error uncorrected.
- **May a small overcharge be taken back because of an estimate?** If it leaves the book value under a
  new salvage value, no charges are left to absorb it. So it's taken back first, under the old terms,
  and reported against the posted charges. The other way is to leave it in the books for good.
- **Should a difference in the postings change the gain of a removal that's already booked?** The book
  doesn't say what was written off, so that's taken to have been right, and the difference is only
  caught up. If the write-off was wrong too, as after a change to the rule for credits, the gain has
  to be adjusted by hand. The other way is for a booked removal to give the amount written off.
- **What if a credit leaves the cost under the salvage value?** The book is refused, even for a full
  refund after a removal, until the salvage value is corrected. The other way is to lower it too.
- **May a replacement start before the removal that brings it in?** It's charged from its own start,
  beside the old component, and closed months are caught up even if the removal is only a forecast.
  The other way is to refuse that.
- **What does a policy hold?** The spec doesn't say. Here it has a materiality threshold for errors,
  and a rule for supplier credits. No policy can make an estimate correct history.
- **Where does a catch-up go?** It's one amount, booked in an open month. It isn't split by
  financial year, and no closed month is restated.

## Rules that must always hold
1. A changed estimate never alters earlier periods.
2. Depreciation never takes a component below its salvage value. The second open question has the
   only exception.
3. A finished schedule uses up the depreciable cost to the cent, unless the book value is under a
   salvage estimate, as in the first two open questions.
4. A removed component stops depreciating, in its schedule and in its catch-ups, while the rest of
   the asset continues.
5. After a catch-up, the books stand where they would have if the error had never been made, except
   that an immaterial one stops at the salvage value.
6. Nothing is booked twice, or into a closed month.

## Other rules
- Periods are whole months. The start month is charged in full, and the month of a removal isn't.
- A month's charge is a share of what's left, rounded half up, so straight-line charges can differ by
  a cent. A month with no charge has no row.
- Declining balance compounds monthly, at 150% or 200% of one over the whole life in months. It
  switches to straight line once that's more.
- Sum of the years' digits counts years back from the end of the life, so a part year comes first.
- An event takes effect before its month's charge. One that's dated in a closed month is booked in
  the open month, and one that's dated later is booked then, as a forecast.
- Events go by the month that they're booked in, then by their own month, then by their place in the
  list. A replacement can have events only after the removal that brings it in.
- If a new life is already over, what's left is charged in the event's month.
- What was due is worked out with corrected terms, but with each estimate only from the month that it
  was booked in. A correction doesn't override a later estimate or undo a credit.
- The policy's window for credits is counted from the corrected start. So correcting a start can turn
  an earlier credit into an error, or the other way, and the correction's catch-up includes that.
- Materiality is weighed against a component's whole difference between due and charged, so small
  errors add up. One that's being spread is reported in each run until it's gone.
- An error of any size is caught up if the component is removed, its life is over, or the book value
  as charged is under the salvage value or above the cost. Until a removal, though, an immaterial
  undercharge is made up only as far as the salvage value. The rest is reported in each run.
- A credit for the future takes back the part that's more than what's left to depreciate.
- A removal first catches up any difference, such as charges that were posted after it, and then
  works out the gain. A later correction or credit gives another disposal entry with the differences.
- A removal that's reported late is decided first, and any difference in the posted charges is put
  down to it, even a month that was missed. The events that are dated before it are then caught up,
  however small, for what they change up to the removal. The write-off comes after them.
- Booked credits are judged by the policy that's supplied now, so changing that rule shows up as a
  difference in the posted charges.
- Corrected terms have to make sense by themselves, and with the credits and the latest estimates.
  A correction or a credit may leave the cost under a salvage value that an estimate has since
  replaced, and nothing is then due for the months that had that value. But a corrected cost can't be
  under the first salvage value, unless that's corrected with it.
- The whole book is refused for an id that's unknown or used twice, a salvage value above the cost,
  credits above the cost, a posting or a `booked_in` in a month that isn't closed, a `booked_in`
  before its event, a removal before the start (even a corrected one), an estimate or a removal after
  a removal, or a life that runs past the year 9999. The command also refuses a field that it doesn't
  know.
