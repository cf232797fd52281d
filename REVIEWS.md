# Reviews
The bug below, and cases 3, 9, 10, 11 and 14, have since been fixed.

## 2027-01-06, at 6d18f35
One bug was found.

### Bug: a correction after last year's sale counts this year's credit twice, or not at all
A van is sold in 2026, a credit for the future comes in 2027, and then the van's life is corrected.
Run this book with `--close 2027-03`:

    {"closed_through": "2026-09",
     "policy": {"materiality": 100, "supplier_credits": "future_only", "year_starts": 1},
     "assets": [{"id": "a", "components": [{"id": "van",
       "terms": {"cost": 12000, "start": "2025-01", "life_months": 60, "method": "straight_line"},
       "posted": [{"month": "2026-09", "amount": 4200}]}]}],
     "events": [
       {"id": "sale", "asset": "a", "component": "van", "month": "2026-10",
        "change": {"type": "removal", "proceeds": 5000}},
       {"id": "refund", "asset": "a", "component": "van", "month": "2027-02",
        "change": {"type": "supplier_credit", "amount": 1000}},
       {"id": "fix", "asset": "a", "component": "van", "month": "2027-03",
        "change": {"type": "correction", "life_months": 12}}]}

**The right answer:** the credit of 1,000 adds 1,000 to 2027's profit, and the lines for retained
earnings add up to 0. Whatever its life, the van had cost 7,000 by the end of 2026. NOTES.md's rule 5
says that the books stand where they would have without the error, and the program gives just this
answer for the book that's right from the first (a life of 12, 12,000 posted, and no correction).

**What it did:** February credits gain or loss 1,000, and March credits expense another 1,000. March
also debits retained earnings 7,800 and credits it 6,800. So 2027's profit gains **2,000**, and
retained earnings lose 1,000. It exits with 0, and gives no warning.

**The other way round** (a life of 12 with 12,000 posted, corrected to 60), 2027's profit gains
**nothing**, and the 1,000 ends up in retained earnings. It should again be 1,000 and 0.

Closing in steps gives the same. Each of March's entries, taken alone, follows its rule under Closing
in NOTES.md, so those rules and rule 5 disagree here.

### For the owner to decide
The program does each of these as README.md or NOTES.md says, but each could hurt a user. Unless the
case says otherwise, the component costs 12,000 from 2026-01 over 24 months, straight line, and the
materiality is 100.

1. **Changing `year_starts` after merging gives a wrong split, with no warning.** Close through 2027-06
   with `year_starts` 1, change that to 4, and correct the cost to 14,400. Retained earnings get 3,000
   and expense -1,200. Without merging, they get 1,500 and 300.
2. **Any posting for an earlier year lets a total that spans two years through.** With `year_starts` 1,
   post 500 in 2026-01 and 6,500 in 2027-02, and correct the cost to 14,400 in 2027-03. Retained
   earnings get 6,700 and expense -5,300, with no warning. It should be 1,200 and 200.
3. **An error that cancels out across the years is called immaterial.** Take 120,000 from 2025-07 over
   24 months, fully posted through 2027-06, with `year_starts` 1, and correct the life to 12. There's
   no entry, so 30,000 stays in the wrong year's expense. A month earlier, it goes to retained earnings.
4. **Changing the rule for credits leaves a balance on a component that's gone.** Close 2026 with a
   credit for the future of 2,400 in July and a removal in October, and change the rule to
   `correct_history`. January debits accumulated depreciation and credits expense 500.01. Nothing in
   the journal says that the loss now has to be adjusted by hand.
5. **A book that's kept by hand can be booked twice, with no warning.** A sale without its `booked_in`
   is written off again. And if a booked removal's write-off is listed as a negative posting, all the
   component's depreciation is charged again.
6. **A replacement is charged while its removal is only a forecast.** One of 24,000 from 2026-10 over 24
   months, for a removal in 2027-06, is charged 4,000 in 2027-01, before the journal has its cost.
7. **A catch-up can pass a salvage estimate,** though SPEC.md says "never". Estimate 5,000 in 2027-01,
   and correct the life to 12 in 2027-02. The book value goes to 0, and the report says so. The owner
   accepted this in the ticket for closing, along with the rules behind 4, 6 and 8.
8. **A full refund on a scrapped component refuses the whole book** if it had a salvage value.

### What was tried
- 6,000 generated books, with all the methods, events and policies, and amounts up to 10^15. Of those,
  454 were refused. For the rest, the journal's balances matched the revision, and closing in steps
  matched closing at once. With late events added between closes, merging changed no journal, refusal
  or sum, and left two postings at most.
- 6,000 books that were recorded wrongly, closed and then corrected, each compared with the right book
  by account and by year. 27 differed. All of them had a credit this year after an earlier year's
  removal, as in the bug.
- Odd numbers, months, ids and options; repeated and unknown fields; a file that's empty, cut short,
  doubled or linked; a full disk; the next book piped back in; the calendar's last month; and
  README.md's example of the library. Nothing was wrong, and nothing panicked.
- 50,000 components with lives of 40 years (about 1 GB of memory), 20,000 events on one component,
  30,000 replacements in a chain, and 500,000 postings. Each took under 3 seconds.

## 2027-01-06, a second review, at 6f91fb3
No new bug was found. The one above is still there.

### For the owner to decide
Each of these follows NOTES.md, but could hurt a user. The numbers and the component go on from the
list above. Here `year_starts` is 1, and credits are for the future only.

9. **A component that was sold last year can keep this year's charges.** This follows from 3. Start in
   2025-07, post 9,000 in 2026-12 and 3,000 in 2027-06, and close 2027-07 with the life corrected to
   12. Then report a sale for 5,000, dated 2026-10. The 3,000 stays in 2027's expense, with no warning.
   If the sale is reported in the same run as the correction, the 3,000 is taken back.
10. **A wrong start lets a total that spans two years through.** Record the start as 2027-01, with a
    correction to 2026-01 that's booked in 2027-03, and post 9,000 by hand in 2027-06. Correct the cost
    to 14,400 in 2027-07. Retained earnings get 7,200 and expense -5,400, where 1,200 and 600 are right.
    README.md promises a refusal if the component "started before this year". Only NOTES.md says that
    this means the start as first recorded.
11. **An old estimate that's reported late overrides a newer one.** Close 2026 with a life of 60,
    estimated in September. Then add an estimate of 12, dated 2026-03. January charges all 7,384.60
    that's left, in place of 153.85. If both are reported in one run, September's wins.
12. **No event corrects a sale's proceeds or lowers a credit, and editing a booked one isn't noticed.**
    Close 2027-01 with a sale for 500, and change that to 5,000: no entry follows. Or close it with a
    credit of 3,000, and change that to 300: the journals leave the cost at 9,000, but depreciation
    runs to 11,700. README.md says to leave old events alone, but gives no other way.
13. **Correcting to the cost that the report shows takes a credit off twice.** After a credit of 3,000,
    the report says "cost 9,000.00". A correction to 9,000 then lowers the cost to 6,000.
14. **A sale that's reported late takes this year's credit out of this year's profit.** Book a credit
    of 1,000, dated 2027-02, and then report a sale dated 2026-10. All 1,000 goes to retained earnings.
    If the sale is reported first, it's 2027's gain. The owner accepted this rule in the ticket for
    merging, but the credit in that ticket's case is dated last year, before the sale.
15. **A late sale can be refused for a start that the same book corrects.** Record the start as 2026-09.
    In 2027-01, correct it to 2025-09 and report a sale dated 2026-06. The book is refused as "removed
    before its start", until the correction is dated before the sale.

### What was tried
- 4,000 components, each closed month by month for three years, with late, current and forecast events
  added between closes, against a separate model written for this review. Costs went from 15 cents to
  10^14, and materiality from 0 to more than the cost. Depreciation always stayed between 0 and the
  cost, and within materiality of what was due. A removal left no balance, and each month matched
  closing at once.
- The yearly and monthly reports and the text journal of those books, against their JSON. Every figure,
  total, and debit or credit column agreed.
- 10,000 sales with replacements, reported up to 26 months late and on time, compared by account and
  by year. 360 differed. Of those, 357 had a credit this year after an earlier year's sale, as in the
  bug above and in 14. The other three were case 9.
- 2,893 edits of a next book, with each field in turn dropped, repeated or given an odd value, and an
  unknown field in each object. None panicked, and each refusal printed no output. Ids with quotes,
  backslashes, control characters and other scripts came back unchanged.
- The ticket's 9,000 components, all in one asset, closed for five years without merging, and then for
  five more from that 76 MB book. The first close's 567,000 entries were in order. Each run took under
  2 seconds and 500 MB. A pipe that was silent for 40 seconds was still read.
