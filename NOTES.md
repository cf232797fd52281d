# Notes

## Open questions about the spec
- **What if a new salvage estimate is above the book value?** Two rules meet here. Ending on exactly
  the new depreciable cost would mean taking back earlier charges, which an estimate may never do.
  So the charges stop, and the book value stays where it is, under the new salvage value, as in
  IAS 16. This is the one case where a schedule doesn't end on the salvage value.
- **What does a policy hold?** The spec doesn't say. Here it has a materiality threshold for errors,
  and a rule for supplier credits. No policy can make an estimate correct history.
- **Where does a catch-up go?** It's one amount, booked in an open month. It isn't split by
  financial year, and no closed month is restated.

## Rules that must always hold
1. A changed estimate never alters earlier periods.
2. Depreciation never takes a component below its salvage value.
3. A finished schedule uses up the depreciable cost to the cent.
4. A removed component stops depreciating, while the rest of the asset continues.
5. After a catch-up, the books stand where they would have if the error had never been made.
6. Nothing is booked twice, or into a closed month.
